// The bout that's being played, and the computer's part in it.
import ../computer/atlas { Atlas }
import ../computer/baker
import ../computer/goose
import ../computer/observations { Observations }
import ../computer/planner
import ../rules/game { Game, Move }
import ./sounds
import ./hints { Adviser, Hint }
import ../rules/village { Village }
import ../villages/address
import ./bout { Bout, Side }

// This lets one piece finish moving before the other sets off.
const computer_pause = 450ms

// The search for par takes a moment, so a village is drawn before it starts.
const par_pause = 400ms

pub var bout = Bout(address.linked_village(), :baker)
pub live village = @bout.village()

// The turns in the best round that the planner finds against the computer's goose.
pub var par: Int? = none

var adviser = Adviser()
var last_hint: Hint? = none

// A hint only shows in the position that it was given for.
pub live hint = if @last_hint?.game == @bout.game and @bout.awaits_person() {
  @last_hint
} else {
  none
}

// While he's aiming, the baker's rings are for tossing the crust.
pub var is_aiming = false
pub live can_toss = @bout.awaits_person() and @bout.game.moves().any(move => move is :toss(_))

// One button stands for both of these, though the goose always eats without a press.
pub live wait_or_eat = if @bout.game.allows(:eat) { Move.eat } else { Move.wait }

pub fn start_in(village: Village) {
  if village != @village { @par = none }
  @bout = Bout(village, @bout.side)
  @last_hint = none
  stop_aiming()
}

pub fn start_over() { start_in(@village) }

pub fn change_side(side: Side) {
  if side == @bout.side { return }
  @bout = Bout(@village, side)
  stop_aiming()
}

// A person's move. It's ignored if it isn't their turn, or isn't allowed.
pub fn attempt(move: Move) {
  if @bout.awaits_person() { play(move) }
}

pub fn undo() {
  @bout.undo()
  stop_aiming()
}

pub fn toggle_aim() { @is_aiming = @can_toss and not @is_aiming }

pub fn stop_aiming() { @is_aiming = false }

pub fn ask_for_hint() {
  if not @bout.awaits_person() { return }
  @last_hint = @adviser.advise(@bout.game)

  // The ring that it points to has to be on show.
  @is_aiming = @last_hint?.move is some(:toss(_))
}

fn play(move: Move) {
  if not @bout.play(move) { return }
  stop_aiming()
  if @bout.turns.last() is some(turn) { sounds.announce(turn) }
}

// Makes the computer's move or a lured goose's, if one is due. The chase's panel calls this, so
// that the chase stands still while someone is drawing.
pub fn make_due_move() {
  await sleep(computer_pause)
  if @bout.awaits_computer() {
    play(computer_choice())
  } else if @bout.automatic_move() is some(move) {
    play(move)
  }
}

fn computer_choice() -> Move {
  var atlas = Atlas()
  match @bout.game.turn {
    :baker => baker.choose(@bout.game, Observations(@bout), edit atlas)
    :goose => goose.choose(@bout.game, edit atlas)
  }
}

// The chase's panel calls this, so that no search holds up someone who's drawing.
pub fn find_par() {
  await sleep(par_pause)
  if @par is none { @par = planner.winning_moves(Game(@village))?.size }
}
