import test_tabs { css, open_tab }

test "the first screen has a village to play in" with test_tabs {
  tab = open_tab("/")
  expect tab.count(css(".board .house")) == 5 and tab.count(css(".board .gate")) == 6
  expect tab.count(css(".board .trap")) == 6
}
