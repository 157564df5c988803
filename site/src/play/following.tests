// A lured goose that walks to the crust by itself. These are played as Both in the first village
// unless they say otherwise.
import test_tabs { css, open_tab, wait }
import ../rules/samples { hamlet, lane }
import ../screen {
  crust, expect_moves, open_for_two, open_village, pause, pieces, play, press_each, shaded,
  standing, toss, wait_out_pause,
}

with test_tabs

test "the goose takes one step after the computer's pause, and then it's the baker's move" {
  tab = open_for_two()
  toss(tab, "C2")
  tab.press("s")
  wait(pause - 10ms)
  expect standing(tab) == ["B2 A4", "The goose follows the crust…", "1 of 60"]
  wait(20ms)
  expect pieces(tab) == "B2 B4" and tab.is_visible("The goose went southwest.")
  expect shaded(tab) == "A3:1 A4:1 B3:1 B5:1 C4:1 E1:5 E2:5"
  wait(5s)
  expect standing(tab) == ["B2 B4", "Your move, baker", "1 of 60"]
}

test "during the pause there are no rings, and no button or key makes a move" {
  tab = open_for_two()
  toss(tab, "C2")
  before = tab.screen()
  expect tab.count(css(".move")) == 0
  for button in ["Wait", "Toss", "Hint"] {
    expect tab.is_disabled(button)
    tab.press_in(button, "enter")
  }

  press_each(tab, "weadzxsth?")
  tab.press("shift+z")
  expect pieces(tab) == "B2 A4" and tab.screen() == before
}

test "the goose walks to the crust and eats it, and then waits for its player" {
  tab = open_for_two()
  toss(tab, "C2")
  wait_out_pause()
  for corner in ["B4", "B3", "C2"] {
    expect pieces(tab) == "B2 {corner}" and crust(tab) == "Tossed C2"
    play(tab, ["Wait"])
  }

  expect crust(tab) == "Eaten" and tab.is_visible("The goose ate the crust.")
  expect shaded(tab) == "B1:2 B3:1 C1:1 D1:2 D2:1 D3:1 E1:2 E2:2"
  tab.click("Wait")
  wait(5s)
  expect standing(tab) == ["B2 C2", "Your move, goose", "5 of 60"]
}

test "the page's moves use the goose's last turns, and it stops at the draw" {
  set_time_limit(2m)
  tab = open_for_two(waits: 58)
  toss(tab, "C2")
  wait_out_pause()
  expect pieces(tab) == "B2 B4" and tab.is_visible("The goose is lured, with 1 turn left.")
  tab.click("Wait")
  wait(5s)
  expect crust(tab) == "Tossed C2"
  expect standing(tab) == ["B2 B3", "The bread has gone cold", "60 of 60"]
}

test "the computer's baker has his turns between those of a person's lured goose" {
  set_time_limit(2m)
  tab = open_tab("/?village=fdFADUPFVQVQFJRQBJVEFRQmZElURRQE")
  play(tab, ["Mute", "Goose", "Wait", "Wait", "Wait", "Wait", "Wait"])
  expect tab.is_visible("The baker tossed the crust to B2.")
  expect standing(tab) == ["A3 C3", "The goose follows the crust…", "6 of 60"]
  for corners in ["A3 D3", "B4 D3", "B4 C2", "A4 C2", "A4 B2", "A5 B2", "A5 B2", "B6 B2"] {
    wait(pause)
    expect pieces(tab) == corners
  }

  wait(5s)
  expect crust(tab) == "Eaten" and standing(tab) == ["B6 B2", "Your move, goose", "10 of 60"]

  // The goose's fifth wait was the last move that its player chose.
  tab.click("Undo")
  wait(5s)
  expect crust(tab) == "In the basket" and standing(tab) == ["A3 C3", "Your move, goose", "5 of 60"]
}

test "Undo goes back past the page's moves, so they aren't made again" {
  tab = open_for_two()
  toss(tab, "C2")
  wait_out_pause()
  play(tab, ["Wait"])
  for (corners, turns) in [("B2 B4", "1 of 60"), ("B2 A4", "0 of 60")] {
    tab.click("Undo")
    wait(5s)
    expect standing(tab) == [corners, "Your move, baker", turns]
  }
}

test "a lured goose that could catch him instead waits for its player" {
  tab = open_for_two()
  toss(tab, "D3")
  wait_out_pause()
  play(tab, ["Wait", "Wait", "Wait"])
  wait(5s)
  expect standing(tab) == ["B2 C2", "Your move, goose", "4 of 60"]
  expect_moves(tab, ["Step southeast", "Catch the baker"])
  play(tab, ["Hint", css(".hinted")])
  expect tab.is_visible("The baker is caught!")
}

test "a lured goose with two shortest ways waits for its player, and then goes on by itself" {
  (step, corner) = each(("Step northwest", "B3"), ("Step southwest", "D3"))
  var village = hamlet()
  village.set_street(lane(14, 15), :shut_gate)
  tab = open_village(village)
  play(tab, ["Mute", "Both", "Toss", "Toss the crust to B1", "Step west", "Wait"])
  wait(5s)
  expect_moves(tab, ["Step northwest", "Step southwest"])
  tab.click(step)
  expect pieces(tab) == "C1 {corner}"
  play(tab, ["Wait"])
  expect pieces(tab) == "C1 C2"
}

test "the goose catches a baker who stands in its only way" {
  tab = open_village(hamlet())
  play(tab, ["Mute", "Both", "Toss", "Toss the crust to C1", "Step east"])
  expect tab.texts(css(".latest, .verdict")) == ["The goose pounced.", "The goose wins in 2 turns."]
  expect tab.count(css(".honk")) == 1
}

test "the computer's lured goose is still announced as the computer's" {
  tab = open_tab("/")
  toss(tab, "C2")
  expect standing(tab) == ["B2 A4", "The goose is coming…", "1 of 60"]
}
