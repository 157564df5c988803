// The chase stands still while Draw a village is showing.
import test_tabs { BrowserTab, css, open_tab, wait }
import ../play/crust { crust, open_for_two, toss }
import ../screen { pieces, play }

with test_tabs

// Where the pieces are, whose move it is, and the tally of turns.
fn standing(tab: BrowserTab) -> List<Text> { [pieces(tab)] + tab.texts(css(".news h2, .turns")) }

test "the computer's baker makes no delivery after an edit, until the chase is back" {
  set_time_limit(2m)
  tab = open_tab("/?village=OVafXHDRBUFWRhVFSUQFFUVYAkQUkREU")
  play(tab, ["Goose", "Draw a village"])
  for (lane, pause) in [("D1-D2", 2s), ("D1-E1", 5s)] {
    tab.click("Grass {lane}")
    wait(pause)
  }

  tab.click("Play in this village")
  wait(400ms)
  expect standing(tab) == ["B2 A4", "The baker hurries on…", "0 of 60"]
  wait(100ms)
  expect standing(tab) == ["C2 A4", "Your move, goose", "1 of 60"] and tab.count(css(".fed")) == 1
}

test "a lured goose takes its step only once the chase is back, after a whole pause" {
  tab = open_for_two()
  toss(tab, "C2")
  wait(300ms)
  tab.click("Draw a village")
  wait(5s)
  tab.click("Chase")
  wait(440ms)
  expect pieces(tab) == "B2 A4" and crust(tab) == "Tossed C2"
  wait(20ms)
  expect standing(tab) == ["B2 B4", "Your move, baker", "1 of 60"]
}
