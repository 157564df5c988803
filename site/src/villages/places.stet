// Which village the page shows. The address holds the whole map, so a reload or a link keeps it.
import browser
import router
import widgets/toasts
import ../computer/generator
import ../play/chase
import ../rules/postcode

// Browsers limit how often an address may change, so a burst of edits makes only one change.
const address_pause = 300ms

// This gives the page time to say that it's busy.
const paint_pause = 50ms

pub live name = postcode.place_name(chase.village)

task keep_address {
  restart on chase.village

  await sleep(address_pause)
  if chase.village != chase.linked_village() {
    router.replace("?village={postcode.encode(chase.village)}")
  }
}

task report_damaged_link {
  if router.query("village") is some(code) and postcode.decode(code) is none {
    toasts.show("That link's map is damaged, so here is another village.", kind: :warning)
  }
}

pub action find_new_village() {
  skip if running

  await sleep(paint_pause)
  chase.start_in(generator.generate(u32(Random.below(u32.max_value()))))
}

pub action copy_link() {
  skip if running

  link = "{window.origin}{window.location.pathname}?village={postcode.encode(chase.village)}"
  if await Clipboard.write(link) {
    toasts.show("Copied a link to this village.", kind: :success)
  } else {
    toasts.show("This browser wouldn't copy it. The address bar has the same link.", kind: :warning)
  }
}
