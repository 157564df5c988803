// "Editing a street clears and recomputes all shading": each way of editing, in villages that fill
// the grid, with the whole map read back after each edit.
import random { Rng }
import test_tabs { BrowserTab, css, wait }
import ../play/commentary { landmark_name }
import ../rules/game { Game }
import ../rules/grid { Corner, Lane }
import ../rules/samples { lane, ribbon, scribble, town }
import ../rules/traps { shading }
import ../rules/village { Street, Village, landmark_count, pond }
import ../screen { expect_map, first_traps, open_easel, play, point_at, shaded }

with test_tabs

// The edit has to be one that changes the shading, or stale shading would pass.
fn expect_reshaded(tab: BrowserTab, edit village: Village, edited: Lane, street: Street) {
  stale = shading(Game(village))
  village.set_street(edited, street)
  expect shading(Game(village)) != stale
  expect_map(tab, Game(village))
}

test "a new street out of a dead end clears its shading, until a gate shuts it" {
  var village = town()
  tab = open_easel(village)
  expect shaded(tab) == first_traps
  tab.click("Grass E2-E3")
  expect shaded(tab) == "A5:1 A6:2 B4:1 B7:3"
  expect_reshaded(tab, edit village, lane(27, 28), :paved)
  play(tab, ["Gate", "Street E2-E3", "Open gate E2-E3"])
  expect_reshaded(tab, edit village, lane(27, 28), :shut_gate)
}

test "the shading follows a stroke, street by street, before it's let go" {
  set_time_limit(2m)
  var village = town()
  tab = open_easel(village)
  point_at(tab, 12)
  tab.pointer_down()
  point_at(tab, 18)
  expect_reshaded(tab, edit village, lane(12, 18), :paved)
  tab.pointer_up()
  paved = copy village

  tab.click("Erase")
  point_at(tab, 4)
  tab.pointer_down()
  point_at(tab, 3)
  expect_reshaded(tab, edit village, lane(3, 4), :grass)
  point_at(tab, 9)
  expect_reshaded(tab, edit village, lane(3, 9), :grass)
  tab.pointer_up()

  // Those were the pond's only two streets.
  expect shaded(tab) == ""
  tab.click("Undo")
  expect_map(tab, Game(paved))
  tab.click("Undo")
  expect_map(tab, Game(town()))
}

test "the shading follows the pond" {
  var village = town()
  tab = open_easel(village)
  play(tab, ["Move", "Pick up the pond", "Put it at C3"])
  village.move_landmark(pond, 15)
  expect shading(Game(village)) != shading(Game(town()))
  expect_map(tab, Game(village))
}

test "the shading follows a house, though no street or piece has moved" {
  tab = open_easel(ribbon())

  // Unless he starts beside the goose, he outruns it to the last door.
  expect shaded(tab) == "A2:1"

  // Now he can't finish, and it walks him to the far end.
  play(tab, ["Move", "Pick up the red house", "Put it at A2"])
  expect tab.texts(css("[data-trap]")) == ["1"] + List<Text>.filled(30, "31")
  tab.click("Undo")
  expect shaded(tab) == "A2:1"
}

type Edit = lay | erase | gate | move | undo | redo

// Edits the page, and returns the village that should result. It doesn't call the real tools.
fn edit_at_random(tab: BrowserTab, take village: Village, kind: Edit, edit rng: Rng) -> Village {
  if kind == :move {
    (landmark, corner) = (rng.below(landmark_count), rng.below(grid.corner_count))
    play(tab, ["Move", "Pick up the {landmark_name(landmark)}", "Put it at {grid.name(corner)}"])
    village.move_landmark(landmark, corner)
    return village
  }

  edited = grid.all_lanes[rng.below(grid.all_lanes.size)]
  (tool, street) = match (kind, village.street(edited)) {
    (:lay, :grass) => ("Street", Street.paved)
    (:lay, standing) => ("Street", standing)
    (:erase, _) => ("Erase", Street.grass)
    (_, :open_gate) => ("Gate", Street.shut_gate)
    (_, :shut_gate) => ("Gate", Street.paved)
    else => ("Gate", Street.open_gate)
  }

  tab.click(tool)
  tab.press_in(css(".dot[aria-label$='{edited.name()}']"), "enter")
  village.set_street(edited, street)
  village
}

test "through a random run of edits, undos and redos, the map agrees with a plain list of villages" {
  set_time_limit(2m)
  seed = u32(each(0..3))
  var rng = random.new(seed), versions: List<Village> = [scribble(seed)], at = 0
  tab = open_easel(versions[0])
  for _ in 0..30 {
    match Edit.all[rng.below(Edit.all.size)] {
      :undo => {
        tab.press("ctrl+z")
        at = max(at - 1, 0)
      }
      :redo => {
        tab.press("ctrl+shift+z")
        at = min(at + 1, versions.size - 1)
      }
      kind => {
        edited = edit_at_random(tab, versions[at], kind, edit rng)
        if edited != versions[at] {
          at += 1
          versions = versions[..at] + [edited]
        }
      }
    }

    expect_map(tab, Game(versions[at]))
    expect tab.is_disabled("Undo") == (at == 0)
    expect tab.is_disabled("Redo") == (at == versions.size - 1)
  }

  // The address has kept up, and the chase opens on the same map.
  wait(1s)
  tab.reload()
  expect_map(tab, Game(versions[at]))
}
