// The rules are proved of a `Game`. These check that the page shows that game, and that its
// controls make the moves that they name.
import random
import test_tabs { BrowserTab, css, open_tab }
import ../rules/game { turn_limit }
import ../rules/grid { Corner }
import ../rules/samples { hamlet, pave, scribble }
import ../rules/traps { leaves_baker_trapped, shading }
import ../screen { expect_map, expect_only, open_village, wait_out_pause }

with test_tabs

// A step's name and its key, by how much it adds to the corner's number.
fn heading(from: Corner, to: Corner) -> (Str, Str) {
  match to - from {
    -7 => ("northwest", "w")
    -6 => ("northeast", "e")
    -1 => ("west", "a")
    1 => ("east", "d")
    6 => ("southwest", "z")
    else => ("southeast", "x")
  }
}

fn control_for(game: Game, move: Move) -> Text {
  match move {
    :step(to) if to == game.baker => "Catch the baker"
    :step(to) => "Step {heading(game.mover(), to).0}"
    :step_and_shut(to) => "Step {heading(game.mover(), to).0} and shut the gate"
    :toss(to) => "Toss the crust to {grid.name(to)}"
    :honk(lane) => "Honk open the gate at {lane.name()}"
    :eat => "Eat"
    :wait => "Wait"
  }
}

fn make_move(tab: BrowserTab, game: Game, move: Move, by_key: Bool) {
  if move is :toss(_) {
    if by_key { tab.press("t") } else { tab.click("Toss") }
    expect_rings(tab, game, game.moves().filter(it => it is :toss(_) | :wait))
  }

  match move {
    :step(to) if by_key => tab.press(heading(game.mover(), to).1)
    :step_and_shut(to) if by_key => tab.press("shift+{heading(game.mover(), to).1}")
    :wait if by_key => tab.press("s")
    else => tab.click(control_for(game, move))
  }
}

// The map has a ring for each of these moves, and for no other.
fn expect_rings(tab: BrowserTab, game: Game, moves: [Move]) {
  rings = moves.filter(move => move is not :wait | :eat).map(move => {
    color = if leaves_baker_trapped(game, move) { ".risky" } else { ":not(.risky)" }
    ".move{color}[aria-label='{control_for(game, move)}']"
  })

  expect_only(tab, ".move", rings)

  // Whatever kind of control a move has, it warns of a trap just when there is one.
  risky = moves.filter(move => leaves_baker_trapped(game, move))
  warned =
    moves.filter(move => tab.attribute(control_for(game, move), "aria-description") is not none)
  expect warned == risky
  expect tab.count(css(".risky")) == risky.size
}

// The page moves a lured goose that has no choice.
fn needs_no_press(game: Game) -> Bool {
  game.turn == :goose and game.is_lured() and game.moves().size == 1
}

fn expect_chase(tab: BrowserTab, game: Game) {
  expect_map(tab, game)
  expect tab.count(css(".basket .gone")) == 5 - game.loaves
  expect (tab.count(css(".spare .gone")) == 0) == (game.crust == :in_basket)
  expect tab.has_text(css(".verdict"), "lured") == (game.is_lured() and not game.is_over())
  expect tab.is_visible("The goose follows the crust…") == needs_no_press(game)
  offered = if needs_no_press(game) { List<Move>() } else { game.moves() }
  expect_rings(tab, game, offered.filter(move => move is not :toss(_)))

  buttons = [
    ("Wait", offered.has(:wait)),
    ("Eat", false),
    ("Toss", offered.any(move => move is :toss(_))),
    ("Hint", not offered.is_empty()),
  ]
  for (name, is_allowed) in buttons {
    expect (name, tab.is_visible(name) and tab.is_enabled(name)) == (name, is_allowed)
  }

  verdict = match (game.winner(), shading(game)[game.baker]) {
    (some(winner), _) => "The {winner.name} wins"
    (none, some(turns)) => "can catch him in {turns} turn"
    (none, none) => "the baker can get away"
  }

  expect tab.has_text(css(".verdict"), verdict)
}

// Plays and undoes at random, checks the page at each step, and returns the moves that were made.
fn random_bout(seed: u32, steps: Int, may_toss: Bool) -> List<Move> {
  var rng = random.new(seed)
  var game = Game(scribble(seed))
  var earlier = List<Game>()
  var made = List<Move>()
  tab = open_village(game.village)
  if tab.is_visible("Mute") { tab.click("Mute") }
  screen.play(tab, ["Both"])
  for _ in 0..steps {
    if game.is_over() or rng.below(6) == 0 {
      tab.press("ctrl+z")
      game = earlier.pop() else game
    } else {
      // A scribble has many shut gates, and the goose would do little else but honk at them.
      may_honk = rng.below(3) == 0

      moves = game.moves()
        .filter(it => (may_honk or it is not :honk(_)) and (may_toss or it is not :toss(_)))
      move = rng.choice(moves) else panic("there's always a move")
      by_key = rng.below(2) == 0
      if needs_no_press(game) {
        wait_out_pause()
      } else {
        make_move(tab, game, move, by_key: by_key)
        earlier.push(game)
      }

      made.push(move)
      game = game.after(move)
    }

    expect_chase(tab, game)
  }

  made
}

test "through a random bout with undos, the page agrees with a plain list of games" {
  set_time_limit(8m)
  made = random_bout(u32(each(0..4)), 60, may_toss: false)
  expect made.any(move => move is :step_and_shut(_)) and made.any(move => move is :honk(_))
}

test "so it does when the crust is tossed and eaten" {
  set_time_limit(8m)
  made = [u32(0), 1, 2, 3].flat_map(seed => random_bout(seed, 24, may_toss: true))
  expect made.any(move => move is :toss(_)) and made.has(:eat)
}

test "starting over, changing sides or reloading puts back the gates and the loaves" {
  tab = open_village(hamlet())
  screen.play(tab, ["Mute", "Both", "Step east and shut the gate", "Wait", "Step northwest"])
  expect tab.count(css(".board .shut")) == 1 and tab.count(css(".fed")) == 1
  match each("Start over", "Baker", "reload") {
    "reload" => tab.reload()
    control => tab.click(control)
  }

  expect_chase(tab, Game(hamlet()))
}

// Plays the goose by pressing these keys in turn, and returns the verdict at the end.
fn verdict_after_pacing(tab: BrowserTab, keys: [Str]) -> List<Text> {
  screen.play(tab, ["Mute", "Goose"])
  for turn in 0..turn_limit {
    if tab.count(css(".ending")) > 0 { break }
    tab.press(keys[turn % keys.size])
    wait_out_pause()
  }

  tab.texts(css(".verdict"))
}

test "the computer's baker doesn't wait for the goose to open a gate" {
  set_time_limit(2m)
  tab = open_tab("/?village=HGNOTAfxBBBBRFEEEAQBAAAAAAAAAAAQ")
  expect verdict_after_pacing(tab, ["a", "d"]) == ["The baker wins in 15 turns."]
}

test "nor for a goose that paces beside the short way to go off, if there's a long one" {
  set_time_limit(2m)
  var place = Village.on_grass([4, 5, 11, 12, 18, 0, 9]) else panic("the sites are distinct")
  pave(edit place, [16, 9, 3, 2, 1, 0, 6, 13, 19, 26, 27, 28, 29, 30, 31, 25, 18, 12, 5, 4, 3])
  pave(edit place, [5, 11])
  expect verdict_after_pacing(open_village(place), ["x", "w"])
    .join("")
    .starts_with("The baker wins")
}
