// "The browser keeps your last drawing" and "the address holds the whole map", through every way of
// changing the village.
import json
import random { Rng }
import test_tabs { BrowserTab, becomes_true, css, wait }
import ../rules/game { Game }
import ../rules/grid
import ../rules/postcode
import ../rules/samples { hamlet }
import ../screen { expect_map, open_village, play, point_at }

with test_tabs

type Deed = mark | stroke | move | clear | reopen | generate | undo | redo | reload | follow_link

// The quick deeds. Making up a village is slow, and a stroke needs a real browser.
const deeds: List<Deed> = [
  :mark, :mark, :mark, :clear, :reopen, :undo, :undo, :undo, :redo, :redo, :reload, :follow_link,
]

// It returns as soon as the map has changed.
fn perform(tab: BrowserTab, deed: Deed, edit rng: Rng) {
  play(tab, ["Draw a village", "Gate"])
  match deed {
    :mark => {
      lane = grid.all_lanes[rng.below(grid.all_lanes.size)]
      tab.press_in(css(".dot[aria-label$='{lane.name()}']"), "enter")
    }
    :stroke => {
      tab.click("Street")
      point_at(tab, rng.below(grid.corner_count))
      tab.pointer_down()
      point_at(tab, rng.below(grid.corner_count))
      tab.pointer_up()
    }
    :move => {
      play(tab, ["Move", "Pick up the pond"])
      tab.click("Put it at {grid.name(rng.below(grid.corner_count))}")
    }
    :clear => tab.click("Clear streets")
    :reopen => if tab.is_enabled("Last drawing") { tab.click("Last drawing") }
    :generate => {
      tab.click("New village")
      expect becomes_true(1s, () => tab.attribute("New village", "aria-busy") != "true")
    }
    :undo => tab.press("ctrl+z")
    :redo => tab.press("ctrl+shift+z")
    :reload => tab.reload()
    :follow_link => tab.visit("/?village={postcode.encode(hamlet())}")
  }
}

fn shown(tab: BrowserTab) -> Text {
  (address, _) = tab.address().cut('#')
  address.cut('=').1 else panic("it names a village")
}

fn kept(tab: BrowserTab) -> Text {
  json.decode<Text>(tab.stored(:local, "drawing") else return "")
}

data Change { is_drawn: Bool, kept_before: Text }
data Changes { done: List<Change> = [], undone: List<Change> = [] }

test "only drawing replaces the kept drawing, and undoing that gives back what it replaced" {
  set_time_limit(8m)
  var rng = random.new(u32(each(0..3)))
  var histories = [Changes {}, Changes {}]
  tabs = [open_village(hamlet()), open_village(hamlet())]
  for step in 0..60 {
    which = rng.below(2)
    tab = tabs[which]
    edit history = histories[which]
    deed = if step % 30 == 10 { :generate } else { deeds[rng.below(deeds.size)] }
    (shown_before, kept_before) = (shown(tab), kept(tab))
    perform(tab, deed, edit rng)

    var expected = copy kept_before
    match deed {
      :reload | :follow_link => history = Changes {}
      :undo => if history.done.pop() is some(change) {
        // If something else has been kept since, that's the other tab's, and it stays.
        if change.is_drawn and kept_before == shown_before { expected = change.kept_before }
        history.undone.push(change)
      }
      :redo => if history.undone.pop() is some(change) {
        if change.is_drawn { expected = shown(tab) }
        history.done.push(Change { ..change, kept_before })
      }
      else => if shown(tab) != shown_before {
        if deed != :generate { expected = shown(tab) }
        history.done.push(Change { is_drawn: deed != :generate, kept_before })
        history.undone.clear()
      }
    }

    expect (deed, kept(tab)) == (deed, expected)
  }
}

fn expect_address_holds_map(tab: BrowserTab) {
  expect_map(tab, Game(postcode.decode(shown(tab)) else panic("it's a whole village")))
}

test "the address holds the map as soon as it has changed, whatever changed it" {
  set_time_limit(8m)
  var rng = random.new(u32(each(0..2)))
  tab = open_village(hamlet())
  for deed in rng.sample(Deed.all, Deed.all.size) {
    for part in [deed, :undo, :redo] {
      perform(tab, part, edit rng)
      expect_address_holds_map(tab)
    }
  }
}

test "the address keeps up with 45 edits in a burst, and catches up with any more" {
  set_time_limit(2m)
  tab = open_village(hamlet())
  play(tab, ["Draw a village", "Gate"])
  for count, lane in grid.all_lanes {
    before = shown(tab)
    tab.press_in(css(".dot[aria-label$='{lane.name()}']"), "enter")
    if count < 45 { expect shown(tab) != before and shown(tab) == kept(tab) }
  }

  wait(600ms)
  expect_address_holds_map(tab)

  // A map that was undone before the address could take it mustn't turn up there later.
  for chord in ["ctrl+z", "ctrl+shift+z", "ctrl+z", "ctrl+shift+z"] { tab.press(chord) }
  wait(600ms)
  expect_address_holds_map(tab)
}

test "the address holds the map that's on show, whichever of the two has changed" {
  set_time_limit(2m)
  var rng = random.new(u32(each(0..2)))
  tab = open_village(hamlet())
  var (entries_behind, entries_ahead) = (0, 0)
  for step in 0..30 {
    match rng.below(5) {
      0 => {
        tab.visit("/?village={shown(tab)}#{step}")
        (entries_behind, entries_ahead) = (entries_behind + 1, 0)
      }
      1 if entries_behind > 0 => {
        tab.back()
        (entries_behind, entries_ahead) = (entries_behind - 1, entries_ahead + 1)
      }
      2 if entries_ahead > 0 => {
        tab.forward()
        (entries_behind, entries_ahead) = (entries_behind + 1, entries_ahead - 1)
      }
      else => {
        deed = deeds[rng.below(deeds.size)]
        perform(tab, deed, edit rng)
        if deed == :follow_link { entries_ahead = 0 }
      }
    }

    expect_address_holds_map(tab)
  }
}
