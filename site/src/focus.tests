// The focus stays where the person put it, even on a button that can't be pressed just now.
import test_tabs { BrowserTab, css, wait }
import ./rules/samples { town }
import ./screen { open_hamlet, open_village, play, wait_out_pause }

with test_tabs

// Presses each key with the focus on one button, and then lets the computer reply.
fn expect_focus_to_stay(tab: BrowserTab, button: Str, keys: [Str]) {
  tab.focus(button)
  for chord in keys {
    tab.press(chord)
    expect (button, tab.is_focused(button)) == (button, true)
    wait_out_pause()
    expect (button, tab.is_focused(button)) == (button, true)
  }
}

test "each of the chase's buttons keeps the focus through moves, replies and undos" {
  set_time_limit(2m)
  tab = open_village(town())
  play(tab, ["Mute", each("Baker", "Goose", "Both")])
  buttons = tab.texts(css(".buttons button"))
  expect buttons.size == 5
  for button in buttons {
    play(tab, ["Wait"])
    expect_focus_to_stay(tab, button, ["enter", "s", "ctrl+z", "ctrl+z", "ctrl+z"])
  }
}

test "each of the drawing's buttons keeps the focus through undos and redos" {
  set_time_limit(2m)
  tab = open_village(town())
  play(tab, ["Draw a village", "Grass E2-E3"])
  tab.visit("/")
  play(tab, ["Draw a village"])
  expect_focus_to_stay(tab, "Last drawing", ["enter"])
  expect_focus_to_stay(tab, "Undo", ["enter", "ctrl+shift+z", "ctrl+z"])
  expect_focus_to_stay(tab, "Redo", ["enter", "ctrl+z", "ctrl+shift+z"])
}

test "the turn's coming back doesn't take the focus from where the person has moved it" {
  tab = open_village(town())
  play(tab, ["Mute", each("Baker", "Goose")])
  tab.press_in("Wait", "enter")
  tab.focus("Copy link")
  wait_out_pause()
  expect tab.is_enabled("Wait") and tab.is_focused("Copy link")
}

test "pressing Enter again too soon, or holding it, takes no second turn" {
  tab = open_village(town())
  play(tab, ["Mute"])
  tab.press_in("Wait", "enter")
  tab.key_down("enter")
  for _ in 0..4 {
    wait(300ms)
    tab.key_repeat("enter")
  }

  expect tab.is_visible("Your move, baker") and tab.texts(css(".turns")) == ["1 of 60"]
}

test "Wait still has the focus when the computer has replied" {
  tab = open_village(town())
  tab.press_in("Wait", "enter")
  wait_out_pause()
  expect tab.is_visible("The goose went southwest.") and tab.is_focused("Wait")
  tab.press("enter")
  expect tab.texts(css(".turns")) == ["2 of 60"]
}

test "holding Enter on Wait doesn't take the goose's turn too" {
  tab = open_hamlet()
  tab.click("Both")
  tab.focus("Wait")
  tab.key_down("enter")
  tab.key_repeat("enter")
  expect tab.is_visible("Your move, goose")
}
