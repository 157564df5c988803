// "Each side has 60 turns", as the page shows it.
import test_tabs { BrowserTab, css, wait }
import ../rules/samples { hamlet }
import ../rules/village { pond }
import ../screen {
  expect_only, first_traps, open_for_two, open_village, pieces, play, press_each, shaded,
  wait_out_pause,
}

with test_tabs

fn portraits(tab: BrowserTab) -> List<Text> {
  [".news", ".ending"].map(
    place => tab.attribute(css("{place} [data-portrait]"), "data-portrait") else "?"
  )
}

fn expect_draw(tab: BrowserTab, loaves: Str) {
  words = "It's a draw, with {loaves} left."
  expect tab.texts(css(".news h2, .verdict")) == ["The bread has gone cold", words]
  expect tab.texts(css(".ending p")) == ["The bread has gone cold. {words}"]
  expect portraits(tab) == ["loaf", "loaf"] and tab.texts(css(".turns")) == ["60 of 60"]
  expect tab.count(css("[data-trap], .move, .risky, .trapped, .honk")) == 0
  expect tab.count(css(".verdict.drawn")) == 1
  expect tab.is_disabled("Wait") and tab.is_disabled("Hint")
}

test "the goose's 60th wait is a draw, and Undo gives it that turn again" {
  set_time_limit(2m)
  tab = open_for_two(waits: 60)
  expect_draw(tab, "5 loaves")
  drawn = tab.screen()
  press_each(tab, "sxh?")
  expect tab.screen() == drawn

  tab.click("Undo")
  expect tab.is_visible("Your move, goose") and tab.count(css(".ending")) == 0
  expect shaded(tab) == "A5:1 B4:1"
  tab.click("Step southwest")
  expect_draw(tab, "5 loaves")
}

// He walks C1, D2, E1, D2, C2, D3, E3, D4, C4, D5, E5, E6, D6, C5, B6, B7, while the goose waits.
const round = "zsxszsesesxsxsesesxsxsdswswsesds"

test "the fifth loaf wins on the baker's 60th turn" {
  set_time_limit(2m)
  tab = open_for_two(waits: 44)
  press_each(tab, round)
  expect pieces(tab) == "B7 A4" and tab.is_visible("The baker wins in 60 turns.")
  expect portraits(tab) == ["baker", "baker"]
}

test "a baker who needs a 61st turn draws" {
  set_time_limit(2m)
  tab = open_for_two(waits: 45)
  press_each(tab, round)
  expect pieces(tab) == "B6 A4"
  expect_draw(tab, "1 loaf")
}

// It walks B4, B3, C2, B2, while the baker waits.
const pounce = "szsaszsw"

test "a catch wins on the goose's 60th turn" {
  set_time_limit(2m)
  tab = open_for_two(waits: 56)
  press_each(tab, pounce)
  expect pieces(tab) == "B2 B2" and tab.is_visible("The goose wins in 60 turns.")
  expect portraits(tab) == ["goose", "goose"] and tab.count(css(".honk")) == 1
}

test "a goose that needs a 61st turn draws" {
  set_time_limit(2m)
  tab = open_for_two(waits: 57)
  press_each(tab, pounce)
  expect pieces(tab) == "B2 C2"
  expect_draw(tab, "5 loaves")
}

test "a honk on the last turn opens its gate, and doesn't look like a win" {
  set_time_limit(2m)
  tab = open_for_two(waits: 59)
  play(tab, ["Step southwest and shut the gate", "Honk open the gate at B2-C1"])
  expect tab.count(css(".board .shut")) == 0 and tab.is_visible("The goose honked a gate open.")
  expect_draw(tab, "5 loaves")
}

test "a house that's cut off means a draw, and the computer's baker stops" {
  set_time_limit(2m)
  var village = hamlet()
  village.move_landmark(0, 31)
  village.move_landmark(pond, 30)
  tab = open_village(village)
  play(tab, ["Mute", "Goose"] + List<Str>.filled(59, "Wait"))
  expect tab.is_visible("Your move, goose")
  tab.click("Wait")
  expect tab.is_visible("The bread has gone cold")
  drawn = (pieces(tab), tab.screen())
  wait(5s)
  expect (pieces(tab), tab.screen()) == drawn
  tab.click("Undo")
  expect tab.is_visible("Your move, goose")
}

test "a trap is unshaded once the goose has too few turns for it" {
  set_time_limit(2m)
  tab = open_for_two(waits: 55)
  expect shaded(tab) == first_traps
  for traps in ["A5:1 A6:2 B4:1 B7:3", "A5:1 A6:2 B4:1 B7:3", "A5:1 A6:2 B4:1", "A5:1 B4:1"] {
    press_each(tab, "ss")
    expect shaded(tab) == traps
  }

  press_each(tab, "s")
  expect shaded(tab) == "A5:1 B4:1"
}

test "a move is red, and leaves him trapped, only if the catch would come in time" {
  set_time_limit(2m)
  (turns, red) = each((52, 3), (53, 2), (54, 0))
  tab = open_for_two(waits: turns)
  press_each(tab, "xszs")
  expect pieces(tab) == "D2 A4"
  moves = ["Step southwest", "Step southeast", "Step southeast and shut the gate"]
  expect_only(tab, ".risky", moves[..red].map(move => ".risky[aria-label='{move}']"))
  tab.click(moves[2])
  expect tab.has_text(css(".verdict"), "Trapped!") == (red == 3)
}

test "while drawing, the goose has all 60 turns, and the chase keeps its own count" {
  set_time_limit(2m)
  tab = open_for_two(waits: 59)
  tab.click("Draw a village")
  expect shaded(tab) == first_traps
  tab.click("Chase")
  expect shaded(tab) == "A5:1 B4:1"
}

test "a hint says that no win was found once the round no longer fits" {
  set_time_limit(2m)
  tab = open_for_two(waits: 35)

  // The crust would make a shorter round, so the goose eats it and goes back to the pond.
  play(tab, ["Toss", "Toss the crust to B3", "Wait", "Wait"])
  press_each(tab, "sdse")
  tab.click("Hint")
  expect tab.is_visible("Hint: Step southeast.")
  press_each(tab, "ss")
  expect tab.count(css(".hinted")) == 0
  tab.click("Hint")
  expect tab.has_text(css(".latest"), "No win found from here.")
  press_each(tab, "ss".repeat(9) + "?")
  expect tab.has_text(css(".latest"), "No win found from here.")
}

fn clock(tab: BrowserTab) -> List<Text> { tab.texts(css("[role=status] .reminder, .turns")) }

test "the status counts the goose's turns down from the baker's 50th" {
  set_time_limit(2m)
  tab = open_for_two(waits: 49)
  expect clock(tab) == ["49 of 60"]
  press_each(tab, "s")
  expect clock(tab) == ["The goose has 11 turns left.", "50 of 60"]
  press_each(tab, "s")
  expect clock(tab) == ["The goose has 10 turns left.", "50 of 60"]
  press_each(tab, "ss".repeat(9) + "s")
  expect clock(tab) == ["The goose has 1 turn left.", "60 of 60"]
}

test "the countdown doesn't move the buttons, even beside a warning" {
  set_time_limit(2m)
  tab = open_for_two(waits: 49)
  top = tab.bounding_box("Wait").y
  press_each(tab, "xszsz")
  expect tab.has_text(css(".verdict"), "Trapped!") and tab.count(css(".reminder")) == 1
  expect tab.bounding_box("Wait").y == top
}

// He goes C1, D1 and waits twice, while the goose goes B4, B3, C2, D2. Then he asks for a hint.
fn open_at_bay(waits: Size) -> BrowserTab {
  tab = open_for_two(waits: waits)
  press_each(tab, "zzzaszsz")
  expect pieces(tab) == "D1 D2"
  tab.click("Hint")
  tab
}

test "a hint that has found no win gives a toss that forces a draw, and not a red move" {
  set_time_limit(2m)
  (waits, corners) = each((54, "C1 C2"), (53, "C2"))
  tab = open_at_bay(waits)
  tosses = corners.words().list().map(corner => "Toss the crust to {corner}")
  expect tosses.any(
    toss => tab.texts(css(".latest")) == ["No win found from here. {toss}, or undo."]
  )
  expect tosses.has(tab.name_of(css(".hinted:not(.risky)")))
  while tab.count(css(".ending")) == 0 {
    if tab.is_disabled("Hint") {
      wait_out_pause()
    } else {
      tab.click("Hint")
      tab.click(if tab.count(css(".hinted")) == 1 { css(".hinted") } else { "Wait" })
    }
  }

  expect_draw(tab, "5 loaves")
}

test "a hint still gives a move when all of them are red" {
  set_time_limit(2m)
  tab = open_at_bay(52)
  expect tab.texts(css(".latest")) == ["No win found from here. Wait, or undo."]
  expect tab.texts(css(".buttons .risky")) == ["Wait"]
  for _ in 0..2 {
    expect tab.count(css(".move")) > 0 and tab.count(css(".move:not(.risky)")) == 0
    tab.click("Toss")
  }
}
