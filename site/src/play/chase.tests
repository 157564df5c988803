// The rules are proved of a `Game`. These check that the page shows that game, and that its
// controls make the moves that they name.
import random
import test_tabs { BrowserTab, css, open_tab }
import ../rules/game { Game }
import ../rules/samples { scribble }
import ../screen {
  control_for, expect_chase, expect_rings, heading, needs_no_press, open_hamlet, open_village,
  pieces, wait_out_pause,
}

with test_tabs

fn make_move(tab: BrowserTab, game: Game, move: Move, by_key: Bool) {
  if move is :toss(_) {
    if by_key { tab.press("t") } else { tab.click("Toss") }
    expect_rings(tab, game, game.moves().filter(it => it is :toss(_) | :wait))
  }

  match move {
    :step(to) if by_key => tab.press(heading(game.mover(), to).1)
    :step_and_shut(to) if by_key => tab.press("shift+{heading(game.mover(), to).1}")
    :wait if by_key => tab.press("s")
    else => tab.click(control_for(game, move))
  }
}

// Plays and undoes at random, checks the page at each step, and returns the moves that were made.
fn random_bout(seed: u32, steps: Int, may_toss: Bool) -> List<Move> {
  var rng = random.new(seed)
  var game = Game(scribble(seed))
  var earlier = List<Game>()
  var made = List<Move>()
  tab = open_village(game.village)
  if tab.is_visible("Mute") { tab.click("Mute") }
  screen.play(tab, ["Both"])
  for _ in 0..steps {
    if game.is_over() or rng.below(6) == 0 {
      tab.press("ctrl+z")
      game = earlier.pop() else game
    } else {
      // A scribble has many shut gates, and the goose would do little else but honk at them.
      may_honk = rng.below(3) == 0

      moves = game.moves()
        .filter(it => (may_honk or it is not :honk(_)) and (may_toss or it is not :toss(_)))
      move = rng.choice(moves) else panic("there's always a move")
      by_key = rng.below(2) == 0
      if needs_no_press(game) {
        wait_out_pause()
      } else {
        make_move(tab, game, move, by_key: by_key)
        earlier.push(game)
      }

      made.push(move)
      game = game.after(move)
    }

    expect_chase(tab, game)
  }

  made
}

test "through a random bout with undos, the page agrees with a plain list of games" {
  set_time_limit(8m)
  made = random_bout(u32(each(0..4)), 60, may_toss: false)
  expect made.any(move => move is :step_and_shut(_)) and made.any(move => move is :honk(_))
}

test "so it does when the crust is tossed and eaten" {
  set_time_limit(8m)
  made = [u32(0), 1, 2, 3].flat_map(seed => random_bout(seed, 24, may_toss: true))
  expect made.any(move => move is :toss(_)) and made.has(:eat)
}

test "the goose replies to a step, and the baker can't move meanwhile" {
  tab = open_tab("/")
  tab.click("Step southeast")
  expect pieces(tab) == "C2 A4" and tab.is_visible("The goose is coming…")
  expect tab.count(css(".move")) == 0 and tab.is_disabled("Wait")
  wait_out_pause()
  expect pieces(tab) == "C2 B4" and tab.is_visible("The goose went southwest.")
  expect tab.texts(css(".turns")) == ["1 of 60"]
}

test "a gate that's shut bars the way back, until the goose honks" {
  tab = open_tab("/")
  screen.play(tab, ["Both", "Step southwest and shut the gate", "Wait"])
  expect tab.count(css("[data-gate=B2-C1] .shut")) == 1 and not tab.is_visible("Step northeast")
  screen.play(tab, ["Wait", "Honk open the gate at B2-C1"])
  expect tab.count(css(".board .shut")) == 0 and tab.is_visible("Step northeast")
  expect pieces(tab) == "C1 A4" and tab.count(css(".honk")) == 1
}

test "the house that he calls at is the one that's fed, and it takes only one loaf" {
  tab = open_hamlet()
  screen.play(tab, ["Both", "Step northeast", "Wait", "Step southwest", "Wait", "Step northeast"])
  expect tab.count(css(".fed")) == 1 and tab.count(css("[data-site=B3] .fed")) == 1
  expect tab.attribute(css(".basket"), "aria-label") == "4 loaves left"
}
