// What the page says about a bout.
import ../rules/game { Crust, Game, Move }
import ../rules/grid { Corner }
import ../rules/village { Landmark }
import ./bout { Bout, Turn }

const landmark_names = [
  "red house", "blue house", "yellow house", "pink house", "green house", "bakery", "pond",
]

// What a screen reader says of a move that's marked in red.
pub const caution = "This leaves the baker trapped."

// The goose's turns are counted down once the baker has taken this many.
const countdown_start = 50

const cold_bread = "The bread has gone cold"

pub fn landmark_name(landmark: Landmark) -> Str { landmark_names[landmark] }

pub fn headline(bout: Bout) -> Str {
  if bout.game.is_draw() { return cold_bread }
  if bout.automatic_move() is not none { return "The goose follows the crust…" }
  match (bout.game.winner(), bout.game.turn, bout.awaits_person()) {
    (some(:baker), _, _) => "Every loaf delivered!"
    (some(:goose), _, _) => "The baker is caught!"
    (none, :baker, true) => "Your move, baker"
    (none, :goose, true) => "Your move, goose"
    (none, :baker, false) => "The baker hurries on…"
    (none, :goose, false) => "The goose is coming…"
  }
}

// `catch_in` is the shading of the baker's own corner.
pub fn verdict(bout: Bout, catch_in: Int?) -> Text {
  if bout.game.is_draw() { return draw_words(bout.game) }
  if bout.game.winner() is some(winner) {
    return "The {winner.name} wins in {bout.game.turns_taken(winner).with_noun("turn", "turns")}."
  }

  turns = catch_in else return "With the gates as they stand, the baker can get away."
  "Trapped! With the gates as they stand, the goose can catch him in {turns.with_noun("turn", "turns")}."
}

// The lure and the countdown share one line, so that neither moves the buttons.
pub fn reminder(game: Game) -> Text? {
  if game.is_over() { return none }
  left = "{game.turns_left(:goose).with_noun("turn", "turns")} left"
  match (game.is_lured(), game.turns_taken(:baker) >= countdown_start) {
    (true, true) => "The goose is lured, with {left}."
    (true, false) => "The goose is lured."
    (false, true) => "The goose has {left}."
    (false, false) => none
  }
}

// What a screen reader says of the crust in the tally.
pub table crust_words(crust: Crust) -> Str {
  :in_basket    => "In the basket"
  :on_ground(_) => "Tossed"
  :eaten        => "Eaten"
}

// The last word on a bout that has ended. Par only counts against the computer's goose, and without
// the crust.
pub fn epilogue(bout: Bout, par: Int?) -> Text {
  if bout.game.is_draw() { return "{cold_bread}. {draw_words(bout.game)}" }
  if bout.game.winner() == :goose {
    return "The goose waddles off with {bout.game.loaves.with_noun("loaf", "loaves")}."
  }

  cheer = "The whole village has its bread"
  if bout.game.crust != :in_basket { return "{cheer}, and the baker used the crust." }
  if bout.side != :baker { return "{cheer}." }
  over = bout.game.turns_taken(:baker) - (par else return "{cheer}.")
  if over == 0 { return "{cheer}, right on par." }
  "{cheer}, {over.abs()} {if over < 0 { "under" } else { "over" }} par."
}

fn draw_words(game: Game) -> Text {
  "It's a draw, with {game.loaves.with_noun("loaf", "loaves")} left."
}

// What the control for a move is called.
pub fn label(game: Game, move: Move) -> Text {
  match move {
    :step(to) if to == game.baker => "Catch the baker"
    :step(to) => "Step {heading(game, to)}"
    :step_and_shut(to) => "Step {heading(game, to)} and shut the gate"
    :toss(to) => "Toss the crust to {grid.name(to)}"
    :honk(lane) => "Honk open the gate at {lane.name()}"
    :eat => "Eat"
    :wait => "Wait"
  }
}

pub fn report(turn: Turn) -> Text {
  game = turn.before
  deed = match turn.move {
    :step(to) if to == game.baker => "pounced"
    :step(to) => "went {heading(game, to)}"
    :step_and_shut(_) => "shut a gate behind him"
    :toss(to) => "tossed the crust to {grid.name(to)}"
    :honk(_) => "honked a gate open"
    :eat => "ate the crust"
    :wait => "waited"
  }

  if turn.is_delivery() and game.village.house_at(game.after(turn.move).baker) is some(house) {
    return "The baker {deed} and fed the {landmark_name(house)}."
  }

  "The {game.turn.name} {deed}."
}

fn heading(game: Game, to: Corner) -> Text {
  (grid.direction_between(game.mover(), to) else panic("a step is to a neighbor")).name
}
