// "Each side has 60 turns", as the page shows it.
import test_tabs { BrowserTab, css, wait }
import ../rules/samples { hamlet }
import ../rules/village { pond }
import ../screen {
  expect_draw, expect_only, first_traps, open_for_two, open_village, pieces, play, portraits,
  press_each, shaded,
}

with test_tabs

test "the goose's 60th wait is a draw, and Undo gives it that turn again" {
  set_time_limit(2m)
  tab = open_for_two(waits: 60)
  expect_draw(tab, "5 loaves")
  drawn = tab.screen()
  press_each(tab, "sxh?")
  expect tab.screen() == drawn

  tab.click("Undo")
  expect tab.is_visible("Your move, goose") and tab.count(css(".ending")) == 0
  expect shaded(tab) == "A5:1 B4:1"
  tab.click("Step southwest")
  expect_draw(tab, "5 loaves")
}

// He walks C1, D2, E1, D2, C2, D3, E3, D4, C4, D5, E5, E6, D6, C5, B6, B7, while the goose waits.
const round = "zsxszsesesxsxsesesxsxsdswswsesds"

test "the fifth loaf wins on the baker's 60th turn" {
  set_time_limit(2m)
  tab = open_for_two(waits: 44)
  press_each(tab, round)
  expect pieces(tab) == "B7 A4" and tab.is_visible("The baker wins in 60 turns.")
  expect portraits(tab) == ["baker", "baker"]
}

test "a baker who needs a 61st turn draws" {
  set_time_limit(2m)
  tab = open_for_two(waits: 45)
  press_each(tab, round)
  expect pieces(tab) == "B6 A4"
  expect_draw(tab, "1 loaf")
}

// It walks B4, B3, C2, B2, while the baker waits.
const pounce = "szsaszsw"

test "a catch wins on the goose's 60th turn" {
  set_time_limit(2m)
  tab = open_for_two(waits: 56)
  press_each(tab, pounce)
  expect pieces(tab) == "B2 B2" and tab.is_visible("The goose wins in 60 turns.")
  expect portraits(tab) == ["goose", "goose"] and tab.count(css(".honk")) == 1
}

test "a goose that needs a 61st turn draws" {
  set_time_limit(2m)
  tab = open_for_two(waits: 57)
  press_each(tab, pounce)
  expect pieces(tab) == "B2 C2"
  expect_draw(tab, "5 loaves")
}

test "a honk on the last turn opens its gate, and doesn't look like a win" {
  set_time_limit(2m)
  tab = open_for_two(waits: 59)
  play(tab, ["Step southwest and shut the gate", "Honk open the gate at B2-C1"])
  expect tab.count(css(".board .shut")) == 0 and tab.is_visible("The goose honked a gate open.")
  expect_draw(tab, "5 loaves")
}

test "a house that's cut off means a draw, and the computer's baker stops" {
  set_time_limit(2m)
  var village = hamlet()
  village.move_landmark(0, 31)
  village.move_landmark(pond, 30)
  tab = open_village(village)
  play(tab, ["Mute", "Goose"] + List<Str>.filled(59, "Wait"))
  expect tab.is_visible("Your move, goose")
  tab.click("Wait")
  expect tab.is_visible("The bread has gone cold")
  drawn = (pieces(tab), tab.screen())
  wait(5s)
  expect (pieces(tab), tab.screen()) == drawn
  tab.click("Undo")
  expect tab.is_visible("Your move, goose")
}

test "a trap is unshaded once the goose has too few turns for it" {
  set_time_limit(2m)
  tab = open_for_two(waits: 55)
  expect shaded(tab) == first_traps
  for traps in ["A5:1 A6:2 B4:1 B7:3", "A5:1 A6:2 B4:1 B7:3", "A5:1 A6:2 B4:1", "A5:1 B4:1"] {
    press_each(tab, "ss")
    expect shaded(tab) == traps
  }

  press_each(tab, "s")
  expect shaded(tab) == "A5:1 B4:1"
}

test "a move is red, and leaves him trapped, only if the catch would come in time" {
  set_time_limit(2m)
  (turns, red) = each((52, 3), (53, 2), (54, 0))
  tab = open_for_two(waits: turns)
  press_each(tab, "xszs")
  expect pieces(tab) == "D2 A4"
  moves = ["Step southwest", "Step southeast", "Step southeast and shut the gate"]
  expect_only(tab, ".risky", moves[..red].map(move => ".risky[aria-label='{move}']"))
  tab.click(moves[2])
  expect tab.has_text(css(".verdict"), "Trapped!") == (red == 3)
}

test "while drawing, the goose has all 60 turns, and the chase keeps its own count" {
  set_time_limit(2m)
  tab = open_for_two(waits: 59)
  tab.click("Draw a village")
  expect shaded(tab) == first_traps
  tab.click("Chase")
  expect shaded(tab) == "A5:1 B4:1"
}

fn clock(tab: BrowserTab) -> List<Text> { tab.texts(css("[role=status] .reminder, .turns")) }

test "the status counts the goose's turns down from the baker's 50th" {
  set_time_limit(2m)
  tab = open_for_two(waits: 49)
  expect clock(tab) == ["49 of 60"]
  press_each(tab, "s")
  expect clock(tab) == ["The goose has 11 turns left.", "50 of 60"]
  press_each(tab, "s")
  expect clock(tab) == ["The goose has 10 turns left.", "50 of 60"]
  press_each(tab, "ss".repeat(9) + "s")
  expect clock(tab) == ["The goose has 1 turn left.", "60 of 60"]
}
