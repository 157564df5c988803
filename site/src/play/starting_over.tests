// What starts the chase over, and what that puts back.
import test_tabs { BrowserTab, css, open_tab, wait }
import ../rules/game { Game }
import ../rules/samples { hamlet, lane }
import ../screen {
  crust, expect_chase, expect_map, first_traps, hang_a_gate, open_for_two, open_hamlet,
  open_village, pieces, play, point_at, press_each, shaded, standing, toss,
}

with test_tabs

// Starts over by pressing the control with this name, or by "edit" or "reload".
fn start_over_by(tab: BrowserTab, way: Str) {
  match way {
    "edit" => {
      tab.click("Draw a village")
      hang_a_gate(tab)
      tab.click("Chase")
    }
    "reload" => tab.reload()
    control => tab.click(control)
  }
}

test "starting over, changing sides or reloading puts back the gates and the loaves" {
  tab = open_village(hamlet())
  play(tab, ["Mute", "Both", "Step east and shut the gate", "Wait", "Step northwest"])
  expect tab.count(css(".board .shut")) == 1 and tab.count(css(".fed")) == 1
  start_over_by(tab, each("Start over", "Baker", "reload"))
  expect_chase(tab, Game(hamlet()))
}

test "whatever starts the chase over puts the crust back, and ends his aim" {
  set_time_limit(2m)
  tab = open_for_two()
  press_each(tab, "sst")
  if each(true, false) { tab.click("Toss the crust to C2") }
  start_over_by(tab, each("Start over", "Baker", "edit", "reload"))
  expect crust(tab) == "In the basket" and tab.is_visible("Step west")
}

test "whatever starts the chase over gives back all 60 turns" {
  set_time_limit(2m)
  tab = open_for_two(waits: 60)
  start_over_by(tab, each("Start over", "Play again", "Baker", "edit"))
  expect tab.texts(css(".reminder, .turns")) == ["0 of 60"] and shaded(tab) == first_traps
}

test "going back while the goose is thinking cancels its move" {
  tab = open_tab("/")
  tab.click("Step southeast")
  tab.click(each("Undo", "Start over", "Both"))
  wait(2s)
  expect pieces(tab) == "B2 A4" and tab.is_visible("Your move, baker")
}

test "a lured goose's move isn't made if the chase starts over, or the toss is undone, during the pause" {
  set_time_limit(2m)
  tab = open_for_two()
  toss(tab, "C2")
  wait(300ms)
  start_over_by(tab, each("Start over", "Undo", "Baker", "edit"))
  wait(5s)
  expect crust(tab) == "In the basket"
  expect standing(tab) == ["B2 A4", "Your move, baker", "0 of 60"]
}

test "a toss in the new chase gets a whole pause of its own" {
  tab = open_for_two()
  toss(tab, "C2")
  wait(300ms)
  for control in ["Start over", "Toss", "Toss the crust to C2"] { tab.click(control) }
  wait(300ms)
  expect pieces(tab) == "B2 A4"
  wait(200ms)
  expect pieces(tab) == "B2 B4"
}

test "the computer opens when the person is the goose, and again after starting over" {
  tab = open_tab("/")
  for control in ["Goose", "Start over"] {
    play(tab, [control])
    expect tab.is_visible("Your move, goose") and tab.texts(css(".turns")) == ["1 of 60"]
  }
}

test "choosing the same side again doesn't end the game" {
  tab = open_tab("/")
  play(tab, ["Step southeast", "Baker"])
  expect pieces(tab) == "C2 B4"
}

test "looking at the drawing tools keeps the chase, and an edit starts it over" {
  tab = open_hamlet()
  play(tab, ["Step west", "Draw a village", "Street C1-C2", "Chase"])
  expect pieces(tab) == "C1 C4" and tab.count(css("[data-site=C1] .fed")) == 1
  play(tab, ["Draw a village", "Grass A1-A2", "Chase"])
  expect pieces(tab) == "C2 C5" and tab.count(css(".fed")) == 0
}

test "a gate that was shut in the chase isn't left shut by an edit, however the edit is made" {
  tab = open_hamlet()
  play(tab, ["Both", "Step east and shut the gate", "Draw a village"])
  var village = hamlet()
  match each("key", "stroke", "move") {
    "key" => {
      tab.press_in("Grass A1-A2", "enter")
      village.set_street(lane(0, 1), :paved)
    }
    "stroke" => {
      point_at(tab, 0)
      tab.pointer_down()
      point_at(tab, 1)
      tab.pointer_up()
      village.set_street(lane(0, 1), :paved)
    }
    else => {
      play(tab, ["Move", "Pick up the red house", "Put it at C4"])
      village.move_landmark(0, 16)
    }
  }

  tab.click("Chase")
  expect_map(tab, Game(village))
}
