// Which village the page shows, the ones before it, and the saved drawing.
import router
import storage
import extra/undo { History }
import widgets/toasts
import ../rules/village { Village }
import ../computer/generator
import ../play/chase
import ../rules/postcode
import ./address

// This gives the page time to say that it's busy.
const paint_pause = 50ms

pub live name = postcode.place_name(chase.village)

// Only what someone drew is saved, so a generated village never takes a drawing's place. A drawn
// version remembers the saved text that it replaced, and any other has none.
data Version { village: Village, replaced: Text? }

var history = History<Version>.new()
var replaced: Text? = none
live drawing = storage.slot<Text>("drawing", "")

pub live can_undo = @history.can_undo()
pub live can_redo = @history.can_redo()

pub live has_other_drawing =
  postcode.decode(@drawing.value) is some(saved) and saved != chase.village

fn current() -> Version { Version { village: chase.village, replaced: @replaced } }

fn show(version: Version) {
  @replaced = version.replaced
  chase.start_in(version.village)
  address.update(chase.village)
}

fn save_and_show(village: Village) {
  code = postcode.encode(village)
  show(Version { village, replaced: @drawing.change(it => replace(edit it, code)) })
}

// Gives back the drawing that the one on show replaced, unless another tab has saved one since.
fn take_back_save() {
  earlier = @replaced else return
  code = postcode.encode(chase.village)
  @drawing.change(it => if it == code { it = earlier })
}

// Shows an edited village. If nothing has changed, the chase carries on.
pub fn revise(village: Village, joins_last_step: Bool = false) {
  if village == chase.village { return }
  if joins_last_step { take_back_save() } else { @history.record(current()) }
  save_and_show(village)
}

pub fn go_back() {
  var version = current()
  if not @history.undo(edit version) { return }
  take_back_save()
  show(version)
}

pub fn go_forward() {
  var version = current()
  if not @history.redo(edit version) { return }
  if version.replaced is none { show(version) } else { save_and_show(version.village) }
}

pub fn reopen_drawing() { revise(postcode.decode(@drawing.value) else return) }

// Back and Forward can change the address without loading the page.
task keep_address {
  restart on router.url

  address.update(chase.village)
}

task report_damaged_link {
  if address.is_damaged() {
    toasts.show("That link's map is damaged, so here is another village.", kind: :warning)
  }
}

pub action find_new_village() {
  skip if running

  await sleep(paint_pause)
  seed = u32(Random.below(u32.max_value()))
  @history.record(current())
  show(Version { village: generator.generate(seed), replaced: none })
}

pub action copy_link() {
  skip if running

  if await Clipboard.write(address.link_to(chase.village)) {
    toasts.show("Copied a link to this village.", kind: :success)
  } else {
    toasts.show("This browser wouldn't copy it. The address bar has the same link.", kind: :warning)
  }
}
