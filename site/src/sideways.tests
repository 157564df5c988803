// A phone that's held sideways, where a swipe on the map would draw.
import test_tabs { BrowserTab, css, open_blank_tab, wait }
import ./map/layout { position }

with test_tabs

data Phone { tab: BrowserTab, width: F64, height: F64 }

fn open_phone(width: Int, height: Int) -> Phone {
  tab = open_blank_tab()
  tab.add_touch_screen()
  tab.resize(width, height)
  tab.visit("/")
  Phone { tab, width: F64(width), height: F64(height) }
}

fn Phone.shows_all_of(self, target: Str) -> Bool {
  box = @tab.bounding_box(target)
  0.0 <= box.x <= @width - box.width and 0.0 <= box.y <= @height - box.height
}

// Swipes up or down, well clear of the map and of the screen's edge, until the control shows.
fn Phone.reach(self, control: Str) {
  for _ in 0..8 {
    expect @shows_all_of(css(".board"))
    if @shows_all_of(control) { return }
    (map, page) = (@tab.bounding_box(css(".board")), @tab.bounding_box(css("main")))
    expect map.x + map.width < @width - 200.0
    (x, y) = (@width - 100.0, @height / 2.0 - page.y)
    @tab.finger_down(css("main"), x, y)
    @tab.finger_move(
      css("main"),
      x,
      y + if @tab.bounding_box(control).y < 0.0 { 140.0 } else { -140.0 },
    )
    @tab.finger_up()
  }

  expect (control, @shows_all_of(control)) == (control, true)
}

test "getting to the tools leaves the drawing alone, and a stroke on the map still draws" {
  set_time_limit(2m)
  (width, height) = each((844, 390), (667, 375), (568, 320))
  phone = open_phone(width, height)
  tab = phone.tab
  phone.reach("Draw a village")
  tab.tap("Draw a village")
  for control in ["Erase", "Undo", "Play in this village", "Street"] { phone.reach(control) }
  expect tab.address() == "/" and tab.stored(:local, "drawing") is none
  expect tab.is_disabled("Undo") and tab.is_visible("Grass A3-A4")

  scale = tab.bounding_box(css(".brush")).width / layout.width
  tab.finger_down(css(".brush"), position(2).x * scale, position(2).y * scale)
  tab.finger_move(css(".brush"), position(3).x * scale, position(3).y * scale)
  tab.finger_up()
  expect tab.is_visible("Street A3-A4") and tab.stored(:local, "drawing") is not none
}
