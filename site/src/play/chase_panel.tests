// The buttons stay where they are, whatever the status says.
import test_tabs { css }
import ../screen { open_for_two, press_each, toss }

with test_tabs

test "the lure doesn't move the buttons, even beside a warning and the countdown" {
  set_time_limit(2m)
  tab = open_for_two()
  top = tab.bounding_box("Wait").y
  press_each(tab, "ss".repeat(50) + "szsasz")
  toss(tab, "D3")
  expect tab.has_text(css(".verdict"), "Trapped!")
  expect tab.texts(css(".reminder")) == ["The goose is lured, with 7 turns left."]
  expect tab.bounding_box("Wait").y == top
}

test "the countdown doesn't move the buttons, even beside a warning" {
  set_time_limit(2m)
  tab = open_for_two(waits: 49)
  top = tab.bounding_box("Wait").y
  press_each(tab, "xszsz")
  expect tab.has_text(css(".verdict"), "Trapped!") and tab.count(css(".reminder")) == 1
  expect tab.bounding_box("Wait").y == top
}

test "the heading doesn't move the buttons" {
  set_time_limit(2m)
  tab = open_for_two()
  tab.resize(each(360, 390, 900, 1280), 800)
  tab.click("Toss")
  top = tab.bounding_box("Wait").y - tab.bounding_box(css(".news")).y
  tab.click("Toss the crust to C2")
  expect tab.is_visible("The goose follows the crust…")
  expect tab.bounding_box("Wait").y - tab.bounding_box(css(".news")).y == top
}
