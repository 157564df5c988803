// The chase stands still while Draw a village is showing.
import test_tabs { BrowserTab, css, open_tab, wait }
import ../screen {
  crust, hang_a_gate, open_for_two, pause, pieces, play, press_each, standing, toss,
}

with test_tabs

test "the computer's baker makes no delivery after an edit, until the chase is back" {
  set_time_limit(2m)
  tab = open_tab("/?village=OVafXHDRBUFWRhVFSUQFFUVYAkQUkREU")
  play(tab, ["Goose", "Draw a village"])
  for (lane, time) in [("D1-D2", 2s), ("D1-E1", 5s)] {
    tab.click("Grass {lane}")
    wait(time)
  }

  tab.click("Play in this village")
  wait(pause - 50ms)
  expect standing(tab) == ["B2 A4", "The baker hurries on…", "0 of 60"]
  wait(100ms)
  expect standing(tab) == ["C2 A4", "Your move, goose", "1 of 60"] and tab.count(css(".fed")) == 1
}

test "a lured goose takes its step only once the chase is back, after a whole pause" {
  tab = open_for_two()
  toss(tab, "C2")
  wait(300ms)
  tab.click("Draw a village")
  wait(5s)
  tab.click("Chase")
  wait(pause - 10ms)
  expect pieces(tab) == "B2 A4" and crust(tab) == "Tossed C2"
  wait(20ms)
  expect standing(tab) == ["B2 B4", "Your move, baker", "1 of 60"]
}

// Each of these leaves a move due: the computer's baker's, its goose's, or a lured goose's.
const ways_to_a_pause: List<List<Text>> = [
  ["Goose"],
  ["Goose", "Wait"],
  ["Wait"],
  ["Toss", "Toss the crust to C2"],
  ["Both", "Toss", "Toss the crust to C2"],
]

type Doing = look | press_keys | edit_street | edit_and_undo | clear

// Does something at the easel, and returns whether that starts the chase over.
fn draw(tab: BrowserTab, doing: Doing) -> Bool {
  match doing {
    :look => tab.click("Move")
    :press_keys => press_each(tab, "weadzxsth?")
    :edit_street | :edit_and_undo => {
      hang_a_gate(tab)
      if doing == :edit_and_undo { play(tab, ["Undo"]) }
    }
    :clear => tab.click("Clear streets")
  }

  doing is not :look | :press_keys
}

test "whoever is due, and whatever is done at the easel, the move is made only after coming back" {
  set_time_limit(4m)
  (controls, doing) = (each(ways_to_a_pause), each(Doing.all))
  tab = open_tab("/")
  play(tab, ["Mute"])
  play(tab, controls[..controls.size - 1].map(control => control[..]))
  tab.click(controls[controls.size - 1])
  before = standing(tab)
  wait(pause - 50ms)
  tab.click("Draw a village")
  starts_over = draw(tab, doing)
  wait(5s)
  tab.click("Chase")
  wait(pause - 10ms)
  back = standing(tab)
  if starts_over {
    expect (back[0], back[2]) == ("B2 A4", "0 of 60")
  } else {
    expect back == before
  }

  // In a new chase, a move is due only if the computer is the baker.
  wait(20ms)
  expect (standing(tab) != back) == (not starts_over or controls[0] == "Goose")
  expect tab.has_text(css(".news h2"), "Your move")
}
