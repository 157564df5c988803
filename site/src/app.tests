import test_tabs { css, open_tab, wait }
import ./screen { pieces, play, shaded }

with test_tabs

test "the first screen has a village to play in" {
  tab = open_tab("/")
  expect tab.count(css(".board .house")) == 5 and tab.count(css(".board .gate")) == 6
  expect pieces(tab) == "B2 A4"
  expect shaded(tab) == "A5:1 A6:2 B4:1 B7:3 E1:5 E2:5"
}

test "the goose replies to a step, and the baker can't move meanwhile" {
  tab = open_tab("/")
  tab.click("Step southeast")
  expect pieces(tab) == "C2 A4" and tab.is_visible("The goose is coming…")
  expect tab.count(css(".move")) == 0 and tab.is_disabled("Wait")
  wait(500ms)
  expect pieces(tab) == "C2 B4" and tab.is_visible("The goose went southwest.")
  expect tab.texts(css(".turns")) == ["1"]
}

test "going back while the goose is thinking cancels its move" {
  tab = open_tab("/")
  tab.click("Step southeast")
  tab.click(each("Undo", "Start over", "Both"))
  wait(2s)
  expect pieces(tab) == "B2 A4" and tab.is_visible("Your move, baker")
}

test "choosing the same side again doesn't end the game" {
  tab = open_tab("/")
  play(tab, ["Step southeast", "Baker"])
  expect pieces(tab) == "C2 B4"
}

test "the computer opens when the person is the goose, and again after starting over" {
  tab = open_tab("/")
  for control in ["Goose", "Start over"] {
    play(tab, [control])
    expect tab.is_visible("Your move, goose") and tab.texts(css(".turns")) == ["1"]
  }
}

test "following the hints delivers every loaf, in par" {
  set_time_limit(2m)
  tab = open_tab("/")
  for _ in 0..20 {
    tab.click("Hint")
    play(tab, [if tab.is_visible("Hint: Wait.") { "Wait" } else { css(".hinted") }])
    expect tab.count(css(".basket .gone")) == tab.count(css(".house.fed"))
  }

  expect tab.texts(css(".turns, .par")) == ["20", "20"]
  expect tab.count(css(".house.fed")) == 5
  expect tab.texts(css(".verdict")) == ["The baker wins in 20 turns."]
  expect tab.is_disabled("Hint") and tab.count(css(".move")) == 0
}

test "a hint goes once a move is made, and owns up when there's no win" {
  tab = open_tab("/")
  tab.click("Hint")
  expect tab.count(css(".hinted")) == 1
  play(tab, ["Step southwest"])
  expect tab.count(css(".hinted")) == 0
  play(tab, ["Step southwest", "Wait", "Wait", "Hint"])
  expect tab.is_visible("No win found from here. Wait, or undo.")
}
