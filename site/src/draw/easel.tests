import test_tabs { css, open_tab, wait }
import ../rules/game { Game }
import ../rules/samples { hamlet, played, town }
import ../screen {
  brush_point, expect_map, open_easel, open_hamlet, pieces, play, point_at, shaded,
}

with test_tabs

const hamlet_traps = "A1:6 B1:6 B3:6 C1:6 C2:6 C3:6 C4:1 D3:6"

test "editing a street clears the shading and works it out again" {
  tab = open_easel(hamlet())
  expect shaded(tab) == hamlet_traps
  play(tab, ["Erase", "Open gate C2-C3"])
  expect shaded(tab) == "A1:7 C4:1"
  play(tab, ["Street C4-C5"])
  expect shaded(tab) == "" and tab.is_visible("Cut off from the bakery: pond.")
  play(tab, ["Undo", "Undo"])
  expect shaded(tab) == hamlet_traps and tab.is_disabled("Undo")
  play(tab, ["Redo", "Play in this village"])
  expect shaded(tab) == "A1:7 C4:1" and not tab.is_visible("Step east")
}

test "a gate is shut, taken down and hung again" {
  tab = open_easel(hamlet())
  play(tab, ["Gate", "Open gate C2-C3"])
  expect shaded(tab) == "A1:7 C4:1" and tab.count(css(".board .shut")) == 1
  play(tab, ["Shut gate C2-C3"])
  expect shaded(tab) == hamlet_traps and tab.count(css(".board .gate")) == 0
  play(tab, ["Street C2-C3"])
  expect tab.count(css(".board .gate")) == 1
}

test "a stroke lays streets until it's let go, and is one step to undo" {
  tab = open_easel(hamlet())
  point_at(tab, 0)
  tab.pointer_down()
  point_at(tab, 2)
  point_at(tab, 3)
  tab.pointer_up()
  point_at(tab, 4)
  expect ["Street A1-A2", "Street A2-A3", "Street A3-A4", "Grass A4-A5"].all(
    it => tab.is_visible(it)
  )
  tab.click("Undo")
  expect tab.is_visible("Grass A1-A2") and tab.is_disabled("Undo")
}

test "only the streets that have been laid are paved in the picture" {
  tab = open_easel(hamlet())
  play(tab, ["Clear streets", "Grass A1-A2"])
  expect tab.attribute(css(".streets[stroke='#f3e4bb']"), "d") == "M132 125L275 133"
}

test "moving the pond moves the goose, and a move that's left half done is dropped" {
  tab = open_easel(hamlet())
  play(tab, ["Move", "Pick up the pond", "Put it at C4"])
  expect pieces(tab) == "C2 C4"
  play(tab, ["Pick up the bakery", "Chase", "Draw a village"])
  expect not tab.is_visible("Put it at C4") and pieces(tab) == "C2 C4"
}

test "the pond changes places with the bakery, in one step to undo" {
  tab = open_easel(town())
  play(tab, ["Move", "Pick up the pond"])
  expect tab.is_visible("Now press a corner for the pond.")
  tab.click("Put it at B2")
  expect pieces(tab) == "A4 B2" and shaded(tab) == "A1:1 B1:1 C1:1 C2:1 D1:2 D2:3 E1:3 E2:3"
  tab.click("Undo")
  expect_map(tab, Game(town()))
  expect tab.is_disabled("Undo")
}

test "the warning tells a house that's cut off from one that's behind shut gates" {
  tab = open_easel(town())
  play(tab, ["Erase", "Street B6-B7", "Gate"])
  play(tab, ["Street D2-E1", "Open gate D2-E1", "Open gate D2-E2"])
  expect tab.texts(css(".warning")) == [
    "Cut off from the bakery: red house. Behind a gate that only the goose can open: yellow house.",
  ]
  expect shaded(tab) == "A5:1 A6:2 B4:1"
}

test "the drawing shows the village, and not the gates, loaves or traps of a chase in it" {
  tab = open_hamlet()
  play(tab, ["Both", "Step east and shut the gate", "Step west", "Step northwest"])
  in_progress = played(hamlet(), [:step_and_shut(15), :step(16), :step(8)])
  expect shaded(tab) != hamlet_traps
  tab.click("Draw a village")
  expect shaded(tab) == hamlet_traps and tab.is_visible("Open gate C2-C3")
  expect_map(tab, Game(hamlet()))
  tab.click("Chase")
  expect_map(tab, in_progress)
}

test "an edit drops the old par" {
  tab = open_tab("/")
  wait(1s)
  expect tab.texts(css(".par")) == ["20"]
  play(tab, ["Draw a village", "Clear streets", "Chase", "Wait", "Hint"])
  expect tab.texts(css(".par")) == ["–"] and tab.count(css(".move")) == 0
}

test "a drawing outlasts a new village and a closed tab" {
  set_time_limit(2m)
  tab = open_easel(hamlet())
  expect tab.is_disabled("Last drawing")
  play(tab, ["Erase", "Open gate C2-C3", "New village"])
  tab.close()
  later = open_tab("/")
  play(later, ["Draw a village", "Last drawing"])
  expect shaded(later) == "A1:7 C4:1"
}

test "a second finger doesn't pave the ground between the two" {
  tab = open_easel(hamlet())
  (left, right) = (brush_point(tab, 0), brush_point(tab, 3))
  tab.finger_down(css(".brush"), left.x, left.y)
  tab.finger_down(css(".brush"), right.x, right.y, finger: 2)
  tab.finger_move(css(".brush"), left.x - 20.0, left.y)
  expect tab.is_disabled("Undo")
}

test "undoing in the middle of a stroke ends the stroke" {
  tab = open_easel(hamlet())
  point_at(tab, 0)
  tab.pointer_down()
  point_at(tab, 1)
  expect tab.is_visible("Street A1-A2")
  tab.press("ctrl+z")
  point_at(tab, 2)
  expect tab.is_visible("Grass A1-A2") and tab.is_visible("Grass A2-A3")
}
