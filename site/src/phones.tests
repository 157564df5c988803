// The layout on a phone. If it's held sideways, a swipe on the map would draw.
import test_tabs { BrowserTab, css, open_blank_tab, open_tab }
import ./screen { brush_point }

with test_tabs

data Phone { tab: BrowserTab, width: F64, height: F64 }

fn open_phone(width: Int, height: Int) -> Phone {
  tab = open_blank_tab()
  tab.add_touch_screen()
  tab.resize(width, height)
  tab.visit("/")
  Phone { tab, width: F64(width), height: F64(height) }
}

fn Phone.shows_all_of(self, target: Str) -> Bool {
  box = @tab.bounding_box(target)
  0.0 <= box.x <= @width - box.width and 0.0 <= box.y <= @height - box.height
}

// Swipes up or down, well clear of the map and of the screen's edge, until the control shows.
fn Phone.reach(self, control: Str) {
  for _ in 0..8 {
    expect @shows_all_of(css(".board"))
    if @shows_all_of(control) { return }
    (map, page) = (@tab.bounding_box(css(".board")), @tab.bounding_box(css("main")))
    expect map.x + map.width < @width - 200.0
    (x, y) = (@width - 100.0, @height / 2.0 - page.y)
    travel = @height * if @tab.bounding_box(control).y < 0.0 { 0.45 } else { -0.45 }
    @tab.finger_down(css("main"), x, y)
    @tab.finger_move(css("main"), x, y + travel)
    @tab.finger_up()
  }

  expect (control, @shows_all_of(control)) == (control, true)
}

test "getting to the tools leaves the drawing alone, and a stroke on the map still draws" {
  set_time_limit(2m)
  (width, height) = each((844, 390), (667, 375), (568, 320))
  phone = open_phone(width, height)
  tab = phone.tab
  phone.reach("Draw a village")
  tab.tap("Draw a village")
  for control in ["Erase", "Undo", "Play in this village", "Street"] { phone.reach(control) }
  expect tab.address() == "/" and tab.stored(:local, "drawing") is none
  expect tab.is_disabled("Undo") and tab.is_visible("Grass A3-A4")

  (from, to) = (brush_point(tab, 2), brush_point(tab, 3))
  tab.finger_down(css(".brush"), from.x, from.y)
  tab.finger_move(css(".brush"), to.x, to.y)
  tab.finger_up()
  expect tab.is_visible("Street A3-A4") and tab.stored(:local, "drawing") is not none
}

// The short ones are phones whose browser shows its bars.
test "any sideways phone shows the whole map, however far it's scrolled to reach each button" {
  set_time_limit(4m)
  (width, height) = each((568, 320), (568, 260), (640, 360), (844, 390), (956, 440), (1096, 411))
  phone = open_phone(width, height)
  tab = phone.tab
  for mode in ["Chase", "Draw a village"] {
    phone.reach(mode)
    tab.tap(mode)
    expect not tab.overflows_horizontally(css("html, aside, aside button"))

    // The map is no smaller than on the smallest upright phone.
    expect tab.bounding_box(css(".board")).width >= 300.0
    buttons = tab.texts(css("aside button")) + ["Copy link", "New village", "How to play", "Mute"]
    for button in buttons {
      phone.reach(button)
      expect not tab.bounding_box(button).overlaps(tab.bounding_box(css(".board")))
    }
  }

  expect tab.is_disabled("Undo") and tab.stored(:local, "drawing") is none
}

test "an upright phone and a desktop keep the map under the heading, even in a short window" {
  set_time_limit(2m)
  tab = open_tab("/")
  for (width, height, map_width) in [(320, 568, 304), (390, 844, 374), (1280, 480, 544)] {
    tab.resize(width, height)
    (map, heading) = (tab.bounding_box(css(".board")), tab.bounding_box(css("h1")))
    expect map.width == F64(map_width) and map.y > heading.y + heading.height
  }
}

test "on a phone, the map and the buttons fit the screen together" {
  tab = open_tab("/")
  tab.resize(390, 800)
  tab.click(each("Chase", "Draw a village"))
  expect not tab.overflows_horizontally(css("html"))
  undo = tab.bounding_box("Undo")
  expect undo.y + undo.height < 800.0
}
