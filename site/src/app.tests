// The page as a whole.
import test_tabs { css, open_tab }
import ./screen { first_traps, open_hamlet, pieces, play, shaded }

with test_tabs

test "the first screen has a village to play in" {
  tab = open_tab("/")
  expect tab.count(css(".board .house")) == 5 and tab.count(css(".board .gate")) == 6
  expect pieces(tab) == "B2 A4"
  expect shaded(tab) == first_traps
}

test "a village with a gate on every lane can be played" {
  set_time_limit(2m)

  // In a link, "q" is three open gates and "_" is three shut ones.
  tab = open_tab("/?village=AFaefGM{each("q", "_").repeat(25)}")
  play(tab, ["Hint", "Wait"])
  expect tab.count(css(".board .gate")) == 75 and tab.is_visible("Your move, baker")
}

test "pressing things at random breaks nothing" {
  set_time_limit(2m)
  open_hamlet().run_random_steps(60)
}
