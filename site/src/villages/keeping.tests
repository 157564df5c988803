// "The browser keeps your last drawing", through every way of changing the village, in two tabs.
import json
import random { Rng }
import test_tabs { BrowserTab, css, wait }
import ../rules/grid
import ../rules/postcode
import ../rules/samples { hamlet }
import ../screen { open_village, play }

with test_tabs

type Deed = mark | clear | reopen | generate | undo | redo | reload | follow_link

// Making up a village is slow, so it's left out of these, and each run does it twice.
const deeds: List<Deed> = [
  :mark, :mark, :mark, :clear, :reopen, :undo, :undo, :undo, :redo, :redo, :reload, :follow_link,
]

fn perform(tab: BrowserTab, deed: Deed, edit rng: Rng) {
  play(tab, ["Draw a village", "Gate"])
  match deed {
    :mark => {
      lane = grid.all_lanes[rng.below(grid.all_lanes.size)]
      tab.press_in(css(".dot[aria-label$='{lane.name()}']"), "enter")
    }
    :clear => tab.click("Clear streets")
    :reopen => if tab.is_enabled("Last drawing") { tab.click("Last drawing") }
    :generate => tab.click("New village")
    :undo => tab.press("ctrl+z")
    :redo => tab.press("ctrl+shift+z")
    :reload => tab.reload()
    :follow_link => tab.visit("/?village={postcode.encode(hamlet())}")
  }

  wait(500ms)
}

fn shown(tab: BrowserTab) -> Text { tab.address().cut('=').1 else panic("it names a village") }

fn kept(tab: BrowserTab) -> Text {
  json.decode<Text>(tab.stored(:local, "drawing") else return "")
}

data Change { is_drawn: Bool, kept_before: Text }
data Changes { done: List<Change> = [], undone: List<Change> = [] }

test "only drawing replaces the kept drawing, and undoing that gives back what it replaced" {
  set_time_limit(2m)
  var rng = random.new(u32(each(0..3)))
  var histories = [Changes {}, Changes {}]
  tabs = [open_village(hamlet()), open_village(hamlet())]
  for step in 0..60 {
    which = rng.below(2)
    tab = tabs[which]
    edit history = histories[which]
    deed = if step % 30 == 10 { :generate } else { deeds[rng.below(deeds.size)] }
    (shown_before, kept_before) = (shown(tab), kept(tab))
    perform(tab, deed, edit rng)

    var expected = copy kept_before
    match deed {
      :reload | :follow_link => history = Changes {}
      :undo => if history.done.pop() is some(change) {
        // If something else has been kept since, that's the other tab's, and it stays.
        if change.is_drawn and kept_before == shown_before { expected = change.kept_before }
        history.undone.push(change)
      }
      :redo => if history.undone.pop() is some(change) {
        if change.is_drawn { expected = shown(tab) }
        history.done.push(Change { ..change, kept_before })
      }
      else => if shown(tab) != shown_before {
        if deed != :generate { expected = shown(tab) }
        history.done.push(Change { is_drawn: deed != :generate, kept_before })
        history.undone.clear()
      }
    }

    expect (deed, kept(tab)) == (deed, expected)
  }
}
