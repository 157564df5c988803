// The shading and the red marks during a chase. limit.tests has what the last turns do to them, and
// draw/reshading.tests what an edit does.
import test_tabs { css, open_tab }
import ../screen { open_hamlet, pieces, play, shaded }

with test_tabs

test "a baker who dawdles is warned, and then caught" {
  tab = open_tab("/")
  play(tab, ["Step southwest", "Step southwest", "Wait", "Wait"])
  expect pieces(tab) == "D1 C1"
  expect tab.is_visible("Trapped! With the gates as they stand, the goose can catch him in 1 turn.")
  play(tab, ["Wait"])
  expect pieces(tab) == "D1 D1" and tab.is_visible("The goose waddles off with 5 loaves.")
  tab.click("Play again")
  expect pieces(tab) == "B2 A4" and not tab.is_visible("Play again")
}

test "the shading and the warnings follow the gates" {
  tab = open_hamlet()
  play(tab, ["Both", "Step east", "Step west"])

  // Of the baker's four moves, only the one that shuts the gate keeps a loop.
  expect tab.count(css(".move")) == 4 and tab.texts(css(".move:not(.risky)")) == ["Shut"]
  play(tab, ["Step west and shut the gate"])
  expect shaded(tab) == "A1:6 B1:6 C3:1 C5:1"
  play(tab, ["Honk open the gate at C2-C3"])
  expect shaded(tab) == "A1:5 B1:5 B3:2 C1:5 C2:5 C3:1 C5:1 D3:2"
  play(tab, ["Undo"])
  expect shaded(tab) == "A1:6 B1:6 C3:1 C5:1"
  play(tab, ["Start over"])
  expect tab.count(css(".board .shut")) == 0
}

test "waiting is marked in red when the baker has to run" {
  tab = open_hamlet()
  play(tab, ["Both", "Step east and shut the gate", "Step west"])

  // The goose is a step away, but his corner isn't shaded, since he can still get to the loop.
  expect pieces(tab) == "C3 C4" and tab.count(css("[data-trap=C3]")) == 0
  expect tab.attribute("Wait", "aria-description") == "This leaves the baker trapped."
  expect tab.texts(css(".buttons .risky")) == ["Wait"]
}

test "none of the goose's moves is marked in red, even one that traps the baker" {
  tab = open_hamlet()
  play(tab, ["Both", "Step east", "Step west"])
  expect tab.attribute("Step west", "aria-description") == "This leaves the baker trapped."
  play(tab, ["Step west and shut the gate"])
  expect tab.count(css(".move")) == 3 and tab.count(css(".risky, .move[aria-description]")) == 0
  play(tab, ["Honk open the gate at C2-C3"])
  expect tab.count(css(".verdict.trapped")) == 1
}
