import test_tabs { css, open_tab, wait }
import ../screen { open_hamlet, pieces, shaded }

with test_tabs

test "a new village starts a new game, and is still there after a reload" {
  set_time_limit(2m)
  tab = open_tab("/")
  first = shaded(tab)
  tab.click("Wait")
  tab.click("New village")
  wait(1s)
  second = shaded(tab)
  expect second != first and tab.texts(css(".turns")) == ["0"]
  tab.reload()
  expect shaded(tab) == second
}

test "a copied link opens the village as it was before the chase" {
  tab = open_hamlet()
  tab.click("Step east and shut the gate")
  tab.click("Copy link")
  (_, query) = (tab.copied() else "").cut('?')
  friend = open_tab("/?{query else ""}", browser: "friend")
  expect pieces(friend) == "C2 C5" and friend.count(css(".board .gate:not(.shut)")) == 1
}

test "a damaged link says so, and still gives a game" {
  tab = open_tab("/?village=nonsense")
  expect tab.is_visible("That link's map is damaged, so here is another village.")
  expect pieces(tab) == "B2 A4"
}
