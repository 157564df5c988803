import test_tabs { css, wait }
import ../rules/samples { hamlet, lane, played }
import ../screen { expect_map, open_hamlet, open_village, pieces, play }

with test_tabs

test "the keys step, shut, honk and undo" {
  tab = open_hamlet()
  tab.click("Both")
  tab.press("shift+d")
  expect pieces(tab) == "C3 C5" and tab.count(css(".board .shut")) == 1
  tab.press("h")
  expect tab.count(css(".board .shut")) == 0
  for letter in ["w", "s", "z", "s", "x", "a"] { tab.press(letter) }
  expect pieces(tab) == "D3 C4" and tab.attribute(css(".basket"), "aria-label") == "3 loaves left"
  tab.press("ctrl+z")
  expect pieces(tab) == "D3 C5"
}

test "the honk key opens the shut gate that's nearest the goose" {
  var village = hamlet()
  for gate in [lane(0, 6), lane(15, 16), lane(30, 31)] { village.set_street(gate, :shut_gate) }
  tab = open_village(village)
  tab.click("Both")
  for letter in ["s", "h"] { tab.press(letter) }
  expect_map(tab, played(village, [:wait, :honk(lane(15, 16))]))
}

test "no key goes through a shut gate, or over the grass" {
  tab = open_hamlet()
  tab.click("Both")
  for letter in ["shift+d", "s", "a", "shift+a", "e", "h"] { tab.press(letter) }
  expect pieces(tab) == "C3 C5" and tab.is_visible("Your move, baker")
}

test "a key that's pressed on the computer's turn doesn't move the goose" {
  tab = open_hamlet()
  tab.press("a")
  tab.press("a")
  expect pieces(tab) == "C1 C5"
  wait(2s)
  expect pieces(tab) == "C1 C4"
}

test "the keys don't play while the rules or the drawing tools are open" {
  (open, close) = each(("How to play", "Got it"), ("Draw a village", "Chase"))
  tab = open_hamlet()
  tab.click(open)
  tab.press("a")
  tab.click(close)
  expect pieces(tab) == "C2 C5"
}

test "a key that the baker holds down doesn't take the goose's turn too" {
  tab = open_hamlet()
  tab.click("Both")
  tab.key_down("a")
  tab.key_repeat("a")
  expect pieces(tab) == "C1 C5" and tab.is_visible("Your move, goose")
}

test "holding any key but Undo's does no more than pressing it once, whoever is playing" {
  set_time_limit(2m)

  // Every lane has a street, and both start in the middle, so that each key has somewhere to go.
  var village = hamlet()
  for street in village.lanes_with(:grass) { village.set_street(street, :paved) }
  for gate in [lane(0, 1), lane(30, 31)] { village.set_street(gate, :shut_gate) }
  tab = open_village(village)
  play(tab, ["Mute", each("Baker", "Goose", "Both")])
  for command in commands.filter(command => command.id != :undo) {
    chord = command.keys.split('+').list()
    for part in chord { tab.key_down(part) }

    // That's time for the computer to reply, and for its honk to go.
    wait(2s)
    after_one_press = tab.screen()
    tab.key_repeat(chord[chord.size - 1])
    wait(1s)
    expect tab.screen() == after_one_press
    for part in reverse chord { tab.key_up(part) }
    if tab.is_enabled("Start over") { play(tab, ["Start over"]) }
  }
}

test "holding Undo's keys goes on taking moves back" {
  tab = open_hamlet()
  play(tab, ["Mute", "Both", "Step west", "Step west"])
  for part in ["ctrl", "z"] { tab.key_down(part) }
  expect pieces(tab) == "C1 C5"
  tab.key_repeat("z")
  expect pieces(tab) == "C2 C5"
}
