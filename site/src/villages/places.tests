import test_tabs { css, open_tab, wait }
import ../rules/game { Game }
import ../rules/grid { Corner }
import ../rules/samples { hamlet, town }
import ../screen { expect_map, open_hamlet, pieces, play, point_at, shaded, standing }

with test_tabs

test "a new village starts a new game, and is still there after a reload" {
  set_time_limit(2m)
  tab = open_tab("/")
  first = shaded(tab)
  tab.click("Wait")
  tab.click("New village")
  wait(1s)
  second = shaded(tab)
  expect second != first and tab.texts(css(".turns")) == ["0 of 60"]
  tab.reload()
  expect shaded(tab) == second
}

test "the end card leads to a new village, which isn't a drawing and can be undone" {
  set_time_limit(2m)
  tab = open_tab("/")
  expect tab.is_visible("Long Bramblethorpe")
  play(tab, ["Step southwest", "Step southwest", "Wait", "Wait", "Wait"])
  expect pieces(tab) == "D1 D1"
  (card, map) = (tab.bounding_box(css(".ending")), tab.bounding_box(css(".board")))
  expect map.y <= card.y and card.y + card.height <= map.y + map.height / 2.0

  play(tab, ["Next village"])
  next = postcode.decode(tab.address().cut('=').1 else "") else panic("the address names a village")
  expect next != town() and tab.count(css(".ending")) == 0
  expect_map(tab, Game(next))
  expect standing(tab)[1..] == ["Your move, baker", "0 of 60"]
  expect tab.stored(:local, "drawing") is none

  play(tab, ["Draw a village", "Undo"])
  expect_map(tab, Game(town()))
  expect tab.is_visible("Long Bramblethorpe")
}

test "a copied link opens the village as it was before the chase" {
  tab = open_hamlet()
  tab.click("Step east and shut the gate")
  tab.click("Copy link")
  (_, query) = (tab.copied() else "").cut('?')
  friend = open_tab("/?{query else ""}", browser: "friend")
  expect pieces(friend) == "C2 C5" and friend.count(css(".board .gate:not(.shut)")) == 1
}

test "a damaged link says so, and still gives a game" {
  tab = open_tab("/?village=nonsense")
  expect tab.is_visible("That link's map is damaged, so here is another village.")
  expect pieces(tab) == "B2 A4"
}

fn paved(take village: Village, path: [Corner]) -> Village {
  samples.pave(edit village, path)
  village
}

// What someone finds under "Last drawing" on their next visit.
fn expect_last_drawing(village: Village) {
  later = open_tab("/")
  play(later, ["Draw a village", "Last drawing"])
  expect_map(later, Game(village))
}

test "a drawing that's cleared after a reload is kept again once that's undone" {
  tab = open_hamlet()
  play(tab, ["Draw a village", "Grass A1-A2"])
  tab.reload()
  play(tab, ["Draw a village", "Clear streets", "Undo"])
  expect_last_drawing(paved(hamlet(), [0, 1]))
}

test "undoing a stray mark on another village brings back the last drawing" {
  tab = open_hamlet()
  play(tab, ["Draw a village", "Grass A1-A2"])
  tab.visit("/")
  play(tab, ["Draw a village", "Grass E2-E3", "Undo"])
  expect_last_drawing(paved(hamlet(), [0, 1]))
}

test "undo leaves alone a drawing that another tab has saved since" {
  (tab, other) = (open_hamlet(), open_tab("/"))
  play(tab, ["Draw a village", "Grass A1-A2", "Grass A2-A3"])
  play(other, ["Draw a village", "Grass E2-E3"])
  other.close()
  tab.click("Undo")
  expect_last_drawing(paved(town(), [27, 28]))
}

test "undoing a stroke of several streets brings back the drawing from before all of them" {
  tab = open_hamlet()
  play(tab, ["Draw a village", "Grass A1-A2"])
  point_at(tab, 2)
  tab.pointer_down()
  for corner in 3..=5 { point_at(tab, corner) }
  tab.pointer_up()
  expect tab.is_visible("Street A3-A4") and tab.is_visible("Street A5-A6")
  tab.click("Undo")
  expect_last_drawing(paved(hamlet(), [0, 1]))
}

test "a new village doesn't take the drawing's place when it's undone and redone" {
  set_time_limit(2m)
  tab = open_hamlet()
  play(tab, ["Draw a village", "Grass A1-A2", "New village", "Undo", "Redo"])
  expect_last_drawing(paved(hamlet(), [0, 1]))
}

test "with the storage full, the page says so, and drawing and undoing still work" {
  tab = open_hamlet()
  tab.set_storage_full(true)
  play(tab, ["Draw a village", "Grass A1-A2"])
  expect tab.has_text(css("[role=alert]"), "couldn't be saved")
  expect_map(tab, Game(paved(hamlet(), [0, 1])))
  tab.click("Undo")
  expect_map(tab, Game(hamlet()))
}

test "a saved drawing that can't be read isn't offered, and doesn't stop the next being kept" {
  tab = open_hamlet()
  tab.store(:local, "drawing", each("not JSON", `"not a village"`))
  tab.click("Draw a village")
  expect tab.is_disabled("Last drawing")
  tab.click("Grass A1-A2")
  expect_last_drawing(paved(hamlet(), [0, 1]))
}

test "going back within the page doesn't leave an old map in the address" {
  tab = open_hamlet()
  tab.visit("{tab.address()}#map")
  play(tab, ["Draw a village", "Grass A1-A2"])
  tab.back()
  wait(1s)
  expect_map(tab, Game(paved(hamlet(), [0, 1])))
  tab.reload()
  expect_map(tab, Game(paved(hamlet(), [0, 1])))
}

test "a street that's erased just before a reload stays gone" {
  tab = open_tab("/")
  play(tab, ["Draw a village", "Erase"])
  tab.press_in("Street A4-A5", "enter")
  tab.reload()
  expect shaded(tab) == "B4:1 E1:5 E2:5"
  tab.click("Draw a village")
  expect tab.is_visible("Grass A4-A5")
}
