import test_tabs { BrowserTab, css, open_tab }
import ./map/layout { Point }
import ./screen { first_traps, open_hamlet, pieces, play, shaded, wait_out_pause }

with test_tabs

test "the first screen has a village to play in" {
  tab = open_tab("/")
  expect tab.count(css(".board .house")) == 5 and tab.count(css(".board .gate")) == 6
  expect pieces(tab) == "B2 A4"
  expect shaded(tab) == first_traps
}

test "the goose replies to a step, and the baker can't move meanwhile" {
  tab = open_tab("/")
  tab.click("Step southeast")
  expect pieces(tab) == "C2 A4" and tab.is_visible("The goose is coming…")
  expect tab.count(css(".move")) == 0 and tab.is_disabled("Wait")
  wait_out_pause()
  expect pieces(tab) == "C2 B4" and tab.is_visible("The goose went southwest.")
  expect tab.texts(css(".turns")) == ["1 of 60"]
}

test "a baker who dawdles is warned, and then caught" {
  tab = open_tab("/")
  play(tab, ["Step southwest", "Step southwest", "Wait", "Wait"])
  expect pieces(tab) == "D1 C1"
  expect tab.is_visible("Trapped! With the gates as they stand, the goose can catch him in 1 turn.")
  play(tab, ["Wait"])
  expect pieces(tab) == "D1 D1" and tab.is_visible("The goose waddles off with 5 loaves.")
  tab.click("Play again")
  expect pieces(tab) == "B2 A4" and not tab.is_visible("Play again")
}

test "a gate that's shut bars the way back, until the goose honks" {
  tab = open_tab("/")
  play(tab, ["Both", "Step southwest and shut the gate", "Wait"])
  expect tab.count(css("[data-gate=B2-C1] .shut")) == 1 and not tab.is_visible("Step northeast")
  play(tab, ["Wait", "Honk open the gate at B2-C1"])
  expect tab.count(css(".board .shut")) == 0 and tab.is_visible("Step northeast")
  expect pieces(tab) == "C1 A4" and tab.count(css(".honk")) == 1
}

test "the sound stays off after a reload" {
  tab = open_tab("/")
  tab.click("Mute")
  tab.reload()
  tab.click("Unmute")
  expect tab.is_visible("Mute")
}

test "the shading and the warnings follow the gates" {
  tab = open_hamlet()
  play(tab, ["Both", "Step east", "Step west"])

  // Of the baker's four moves, only the one that shuts the gate keeps a loop.
  expect tab.count(css(".move")) == 4 and tab.texts(css(".move:not(.risky)")) == ["Shut"]
  play(tab, ["Step west and shut the gate"])
  expect shaded(tab) == "A1:6 B1:6 C3:1 C5:1"
  play(tab, ["Honk open the gate at C2-C3"])
  expect shaded(tab) == "A1:5 B1:5 B3:2 C1:5 C2:5 C3:1 C5:1 D3:2"
  play(tab, ["Undo"])
  expect shaded(tab) == "A1:6 B1:6 C3:1 C5:1"
  play(tab, ["Start over"])
  expect tab.count(css(".board .shut")) == 0
}

test "waiting is marked in red when the baker has to run" {
  tab = open_hamlet()
  play(tab, ["Both", "Step east and shut the gate", "Step west"])

  // The goose is a step away, but his corner isn't shaded, since he can still get to the loop.
  expect pieces(tab) == "C3 C4" and tab.count(css("[data-trap=C3]")) == 0
  expect tab.attribute("Wait", "aria-description") == "This leaves the baker trapped."
  expect tab.texts(css(".buttons .risky")) == ["Wait"]
}

test "none of the goose's moves is marked in red, even one that traps the baker" {
  tab = open_hamlet()
  play(tab, ["Both", "Step east", "Step west"])
  expect tab.attribute("Step west", "aria-description") == "This leaves the baker trapped."
  play(tab, ["Step west and shut the gate"])
  expect tab.count(css(".move")) == 3 and tab.count(css(".risky, .move[aria-description]")) == 0
  play(tab, ["Honk open the gate at C2-C3"])
  expect tab.count(css(".verdict.trapped")) == 1
}

test "on a phone, the map and the buttons fit the screen together" {
  tab = open_tab("/")
  tab.resize(390, 800)
  tab.click(each("Chase", "Draw a village"))
  expect not tab.overflows_horizontally(css("html"))
  undo = tab.bounding_box("Undo")
  expect undo.y + undo.height < 800.0
}

test "a village with a gate on every lane can be played" {
  set_time_limit(2m)

  // In a link, "q" is three open gates and "_" is three shut ones.
  tab = open_tab("/?village=AFaefGM{each("q", "_").repeat(25)}")
  play(tab, ["Hint", "Wait"])
  expect tab.count(css(".board .gate")) == 75 and tab.is_visible("Your move, baker")
}

test "pressing things at random breaks nothing" {
  set_time_limit(2m)
  open_hamlet().run_random_steps(60)
}

fn middle_of(tab: BrowserTab, target: Str) -> Point {
  box = tab.bounding_box(target)
  Point { x: box.x + box.width / 2.0, y: box.y + box.height / 2.0 }
}

test "each ring lies over the corner or the gate that it stands for" {
  tab = open_hamlet()
  for (ring, spot) in [
    ("Step west", "[data-trap=C1]"),
    ("Step southeast", "[data-trap=D3]"),
    ("Step east and shut the gate", "[data-gate=C2-C3]"),
  ] {
    expect middle_of(tab, ring).distance_to(middle_of(tab, css(spot))) < 10.0
  }
}

// The other tests find things by the names of their corners, and not by where they are.
test "each piece, trap and landmark is drawn at the corner that it's named for" {
  tab = open_hamlet()
  for (role, place) in [("baker", "280px 378px"), ("goose", "692px 372px")] {
    expect (tab.attribute(css("[data-role={role}]"), "style") else "").contains(place)
  }

  expect tab.attribute(css("[data-trap=C2]"), "transform") == "translate(280 378)"
  expect tab.attribute(css("[data-site=C2]"), "transform") == "translate(280 326)"
  expect tab.attribute(css("[data-site=C5]"), "transform") == "translate(692 320)"
}

test "the house that he calls at is the one that's fed, and it takes only one loaf" {
  tab = open_hamlet()
  play(tab, ["Both", "Step northeast", "Wait", "Step southwest", "Wait", "Step northeast"])
  expect tab.count(css(".fed")) == 1 and tab.count(css("[data-site=B3] .fed")) == 1
  expect tab.attribute(css(".basket"), "aria-label") == "4 loaves left"
}
