// The crust, as the page shows it. These are played in the first village unless they say otherwise.
import test_tabs { BrowserTab, css, open_blank_tab, open_tab, wait }
import ../screen {
  crust, expect_moves, gap, open_for_two, open_hamlet, pieces, play, press_each, shaded, toss,
  wait_out_pause,
}
import ../rules/grid

with test_tabs

// The goose has only one move, so there's nothing to press, and the page makes it.
fn expect_goose_to_follow(tab: BrowserTab, deed: Str) {
  expect_moves(tab, [])
  expect tab.is_visible("The goose follows the crust…")
  wait_out_pause()
  expect tab.texts(css(".latest")) == ["The goose {deed}."]
}

// The corners that have a ring for a toss, when there are no other rings.
fn tosses(tab: BrowserTab, kind: Str = ".move") -> Text {
  corners = grid.all_corners.map(grid.name)
    .filter(corner => tab.count(css("{kind}[aria-label='Toss the crust to {corner}']")) == 1)
  expect tab.count(css(".move")) == corners.size
  corners.join(" ")
}

test "Toss offers the corners within two streets, and canceling costs nothing" {
  tab = open_for_two()
  before = tab.screen()
  tab.click("Toss")
  expect tosses(tab) == "A1 A2 B1 B3 C1 C2 D1 D2 D3"
  match each("escape", "t", "Toss") {
    "Toss" => tab.click("Toss")
    chord => tab.press(chord)
  }

  expect tab.screen() == before and tab.texts(css(".turns")) == ["0 of 60"]
}

test "a shut gate is no way for a toss" {
  (step, offered) = each(
    ("Step southwest and shut the gate", "B1 B2 B3 C2 D1 D2 D3 E1 E2"),
    ("Step southwest", "A1 B1 B2 B3 C2 D1 D2 D3 E1 E2"),
  )
  tab = open_for_two()
  play(tab, [step, "Wait", "Toss"])
  expect tosses(tab) == offered
}

test "a crust on a doorstep lures the goose there, and doesn't feed the house" {
  tab = open_for_two()
  toss(tab, "D3")
  expect tab.texts(css(".latest, .reminder"))
    == ["The baker tossed the crust to D3.", "The goose is lured."]
  expect tab.attribute(css(".basket"), "aria-label") == "5 loaves left"
  expect crust(tab) == "Tossed D3" and shaded(tab) == "A5:1 B4:1"
  expect (tab.attribute(css(".board > svg"), "aria-label") else "").contains("The crust is at D3.")
  press_each(tab, "s")
  expect_goose_to_follow(tab, "went southwest")
  expect pieces(tab) == "B2 B4" and shaded(tab) == "A3:1 A4:1 B3:1 B5:1 C4:1 E1:7 E2:7"
  play(tab, ["Wait", "Wait", "Wait"])
  expect pieces(tab) == "B2 C2"
  expect_moves(tab, ["Step southeast", "Catch the baker"])
  tab.click("Step southeast")
  expect shaded(tab) == "D1:4 D2:4 E1:4 E2:4" and tab.count(css(".fed")) == 0
}

test "a goose on the crust can only eat, and Undo and Start over put the crust back" {
  tab = open_for_two()
  toss(tab, "C2")
  wait_out_pause()
  play(tab, ["Wait", "Wait"])
  expect pieces(tab) == "B2 C2" and shaded(tab) == "B1:3 C1:3 D1:3 D2:3 E1:3 E2:3"
  tab.press_in("Wait", "enter")
  tab.press_in("Eat", each("enter", "s"))
  expect_goose_to_follow(tab, "ate the crust")
  expect crust(tab) == "Eaten" and tab.is_disabled("Toss") and tab.is_focused("Wait")
  expect tab.texts(css(".latest, .reminder")) == ["The goose ate the crust."]
  expect shaded(tab) == "B1:2 B3:1 C1:1 D1:2 D2:1 D3:1 E1:2 E2:2"
  tab.click("Undo")
  expect crust(tab) == "Tossed C2"
  tab.click("Start over")
  expect crust(tab) == "In the basket" and tab.is_enabled("Toss")
}

test "every toss is red when the goose is a step away" {
  tab = open_for_two()
  press_each(tab, "szsaszt")
  expect tosses(tab, kind: ".risky") == "A1 A2 B1 B3 C1 D1 D2 D3"
}

test "the crust draws a sitting goose off the last doorstep" {
  tab = open_for_two()

  // His fifteen steps to C4 alternate with the goose's three to B7, and then with its waits.
  press_each(tab, "zdxxzdeses" + "xsxsesesxs" + "xsdswswsas")
  expect pieces(tab) == "C4 B7" and tab.count(css(".fed")) == 4
  toss(tab, "B5")
  for (reply, step) in [("went west", "Wait"), ("went northwest", "Step east")] {
    expect_goose_to_follow(tab, reply)
    tab.click(step)
  }

  expect_goose_to_follow(tab, "went southwest")
  expect pieces(tab) == "C5 B5" and shaded(tab) == ""
  play(tab, ["Step northeast", "Step east"])
  expect pieces(tab) == "B7 B5" and tab.is_visible("The baker wins in 20 turns.")
  expect tab.has_text(css(".ending"), "used the crust")
}

test "a goose that's shut in is free until it honks its way out" {
  tab = open_for_two(address: "/?village=MVafXHDRBUPWRhVFSUQFFUVYAkQUkREU")
  toss(tab, "C2")
  wait(5s)
  expect tab.is_visible("Your move, goose")
  expect_moves(tab, ["Wait", "Honk open the gate at A4-A5", "Honk open the gate at A4-B4"])
  expect tab.count(css(".reminder")) == 0
  play(tab, ["Honk open the gate at A4-B4"])
  tab.click("Wait")
  expect tab.is_visible("The goose is lured.")
  expect_goose_to_follow(tab, "went southwest")
  expect pieces(tab) == "B2 B4"
}

test "a win after a toss says that he used the crust, and nothing of par" {
  set_time_limit(2m)
  tab = open_tab("/?village=MVafXHDRBUAWRhVFSUQFFUVYAkQUkREU")
  play(tab, ["Mute"])
  toss(tab, "D3")
  wait_out_pause()
  for letter in "zxzeexxeexxdwwed".chars {
    tab.press("{letter}")
    wait_out_pause()
  }

  expect crust(tab) == "Tossed D3" and tab.texts(css(".par")) != ["–"]
  expect tab.texts(css(".verdict")) == ["The baker wins in 17 turns."]
  expect tab.texts(css(".ending p"))
    == ["The whole village has its bread, and the baker used the crust."]
}

test "the computer's goose goes to the crust and eats it" {
  tab = open_tab("/")
  play(tab, ["Mute"])
  toss(tab, "B3")
  wait_out_pause()
  play(tab, ["Wait", "Wait"])
  expect pieces(tab) == "B2 B3" and tab.is_visible("The goose ate the crust.")
}

test "only a person who has the baker's turn can aim" {
  tab = open_tab("/")
  tab.click("Mute")
  tab.click(each("Goose", "Step west"))
  tab.press("t")
  expect tab.is_disabled("Toss")
  wait_out_pause()
  expect tab.count(css(".toss")) == 0 and tab.count(css(".move")) > 0
}

test "the keyboard alone can toss, and a step's key does nothing meanwhile" {
  tab = open_for_two()
  press_each(tab, "ta")
  expect pieces(tab) == "B2 A4" and tab.is_focused("Toss the crust to A1")
  for chord in ["tab", "enter"] { tab.press(chord) }
  wait_out_pause()
  expect crust(tab) == "Tossed A2" and pieces(tab) == "B2 B4"
  tab.press("z")
  expect pieces(tab) == "C1 B4"
}

test "a finger alone can toss, on a phone" {
  tab = open_blank_tab()
  tab.add_touch_screen()
  tab.resize(390, 800)
  tab.visit("/")
  for control in ["Mute", "Toss", "Toss", "Toss", "Toss the crust to D3"] { tab.tap(control) }
  expect crust(tab) == "Tossed D3" and not tab.overflows_horizontally(css("html"))
}

test "the crust hides no trap's number, even one that has moved aside for the baker" {
  tab = open_hamlet()
  play(tab, ["Mute", "Both", "Step west", "Wait", "Step northwest", "Wait"])
  toss(tab, "A1")
  wait_out_pause()
  expect gap(tab, "[data-crust=A1]", "[data-trap=A1] .count") > 0.0
  tab.click("Step northeast")
  wait(400ms)
  expect gap(tab, "[data-crust=A1]", "[data-trap=A1] .count") > 0.0
  expect pieces(tab) == "A1 C4"
}
