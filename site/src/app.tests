// The page as a whole.
import test_tabs { css, open_tab }
import ./screen { first_traps, open_hamlet, pieces, play, shaded, wait_out_pause }

with test_tabs

test "the first screen has a village to play in" {
  tab = open_tab("/")
  expect tab.count(css(".board .house")) == 5 and tab.count(css(".board .gate")) == 6
  expect pieces(tab) == "B2 A4"
  expect shaded(tab) == first_traps
}

test "the first few moves go as README.md says" {
  tab = open_tab("/")
  expect tab.is_visible("Long Bramblethorpe") and tab.count(css("[data-trap]")) == 6
  play(tab, ["Step southeast"])
  expect tab.is_visible("The goose went southwest.") and tab.count(css("[data-trap]")) == 9
  tab.click("Step southeast")
  expect tab.is_visible("The baker went southeast and fed the blue house.")
  expect tab.attribute(css(".basket"), "aria-label") == "4 loaves left"
  wait_out_pause()
  expect tab.is_visible("The goose went west.") and tab.name_of(css(".risky")) == "Step northwest"
  tab.click("Hint")
  expect tab.is_visible("Hint: Step southeast.") and tab.name_of(css(".hinted")) == "Step southeast"
}

test "a village with a gate on every lane can be played" {
  set_time_limit(2m)

  // In a link, "q" is three open gates and "_" is three shut ones.
  tab = open_tab("/?village=AFaefGM{each("q", "_").repeat(25)}")
  play(tab, ["Hint", "Wait"])
  expect tab.count(css(".board .gate")) == 75 and tab.is_visible("Your move, baker")
}

test "pressing things at random breaks nothing" {
  set_time_limit(2m)
  open_hamlet().run_random_steps(60)
}
