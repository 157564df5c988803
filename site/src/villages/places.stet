// Which village the page shows. The address holds the whole map, so a reload or a link keeps it.
import browser
import router
import storage
import extra/undo { History }
import widgets/toasts
import ../rules/village { Village }
import ../computer/generator
import ../play/chase
import ../rules/postcode

// Browsers limit how often an address may change, so a burst of edits makes only one change.
const address_pause = 300ms

// This gives the page time to say that it's busy.
const paint_pause = 50ms

pub live name = postcode.place_name(chase.village)

// Only what someone drew is saved, so a generated village never takes a drawing's place.
data Version { village: Village, is_drawn: Bool }

var history = History<Version>.new()
var is_drawn = false
live drawing = storage.slot<Text>("drawing", "")

pub live can_undo = @history.can_undo()
pub live can_redo = @history.can_redo()

pub live has_other_drawing =
  postcode.decode(@drawing.value) is some(saved) and saved != chase.village

fn current() -> Version { Version { village: chase.village, is_drawn: @is_drawn } }

fn show(version: Version) {
  @is_drawn = version.is_drawn
  chase.start_in(version.village)
  if version.is_drawn { @drawing.set(postcode.encode(version.village)) }
}

// Shows an edited village. If nothing has changed, the chase carries on.
pub fn revise(village: Village, joins_last_step: Bool = false) {
  if village == chase.village { return }
  if not joins_last_step { @history.record(current()) }
  show(Version { village, is_drawn: true })
}

pub fn go_back() {
  var version = current()
  if @history.undo(edit version) { show(version) }
}

pub fn go_forward() {
  var version = current()
  if @history.redo(edit version) { show(version) }
}

pub fn reopen_drawing() { revise(postcode.decode(@drawing.value) else return) }

task keep_address {
  restart on chase.village

  await sleep(address_pause)
  if chase.village != chase.linked_village() {
    router.replace("?village={postcode.encode(chase.village)}")
  }
}

task report_damaged_link {
  if router.query("village") is some(code) and postcode.decode(code) is none {
    toasts.show("That link's map is damaged, so here is another village.", kind: :warning)
  }
}

pub action find_new_village() {
  skip if running

  await sleep(paint_pause)
  seed = u32(Random.below(u32.max_value()))
  @history.record(current())
  show(Version { village: generator.generate(seed), is_drawn: false })
}

pub action copy_link() {
  skip if running

  link = "{window.origin}{window.location.pathname}?village={postcode.encode(chase.village)}"
  if await Clipboard.write(link) {
    toasts.show("Copied a link to this village.", kind: :success)
  } else {
    toasts.show("This browser wouldn't copy it. The address bar has the same link.", kind: :warning)
  }
}
