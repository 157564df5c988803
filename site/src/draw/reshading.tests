// "Editing a street clears and recomputes all shading": each way of editing, in villages that fill
// the grid, with the whole map read back after each edit.
import test_tabs { BrowserTab, css }
import ../rules/game { Game }
import ../rules/grid { Corner, Lane }
import ../rules/samples { lane, ribbon, town }
import ../rules/traps { shading }
import ../rules/village { Street, Village, pond }
import ../screen { expect_map, open_village, play, point_at, shaded }

with test_tabs

fn open_easel(village: Village) -> BrowserTab {
  tab = open_village(village)
  tab.click("Draw a village")
  tab
}

// The edit has to be one that changes the shading, or stale shading would pass.
fn expect_reshaded(tab: BrowserTab, edit village: Village, edited: Lane, street: Street) {
  stale = shading(Game(village))
  village.set_street(edited, street)
  expect shading(Game(village)) != stale
  expect_map(tab, Game(village))
}

test "a new street out of a dead end clears its shading, until a gate shuts it" {
  var village = town()
  tab = open_easel(village)
  expect shaded(tab) == "A5:1 A6:2 B4:1 B7:3 E1:5 E2:5"
  tab.click("Grass E2-E3")
  expect shaded(tab) == "A5:1 A6:2 B4:1 B7:3"
  expect_reshaded(tab, edit village, lane(27, 28), :paved)
  play(tab, ["Gate", "Street E2-E3", "Open gate E2-E3"])
  expect_reshaded(tab, edit village, lane(27, 28), :shut_gate)
}

test "the shading follows a stroke, street by street, before it's let go" {
  set_time_limit(2m)
  var village = town()
  tab = open_easel(village)
  point_at(tab, 12)
  tab.pointer_down()
  point_at(tab, 18)
  expect_reshaded(tab, edit village, lane(12, 18), :paved)
  tab.pointer_up()
  paved = copy village

  tab.click("Erase")
  point_at(tab, 4)
  tab.pointer_down()
  point_at(tab, 3)
  expect_reshaded(tab, edit village, lane(3, 4), :grass)
  point_at(tab, 9)
  expect_reshaded(tab, edit village, lane(3, 9), :grass)
  tab.pointer_up()

  // Those were the pond's only two streets.
  expect shaded(tab) == ""
  tab.click("Undo")
  expect_map(tab, Game(paved))
  tab.click("Undo")
  expect_map(tab, Game(town()))
}

test "the shading follows the pond" {
  var village = town()
  tab = open_easel(village)
  play(tab, ["Move", "Pick up the pond", "Put it at C3"])
  village.move_landmark(pond, 15)
  expect shading(Game(village)) != shading(Game(town()))
  expect_map(tab, Game(village))
}

test "the shading follows a house, though no street or piece has moved" {
  tab = open_easel(ribbon())

  // Unless he starts beside the goose, he outruns it to the last door.
  expect shaded(tab) == "A2:1"

  // Now he can't finish, and it walks him to the far end.
  play(tab, ["Move", "Pick up the red house", "Put it at A2"])
  expect tab.texts(css("[data-trap]")) == ["1"] + List<Text>.filled(30, "31")
  tab.click("Undo")
  expect shaded(tab) == "A2:1"
}
