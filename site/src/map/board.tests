// Where things are drawn on the map.
import test_tabs { BrowserTab, css }
import ./layout { Point }
import ../screen { open_hamlet }

with test_tabs

fn middle_of(tab: BrowserTab, target: Str) -> Point {
  box = tab.bounding_box(target)
  Point { x: box.x + box.width / 2.0, y: box.y + box.height / 2.0 }
}

test "each ring lies over the corner or the gate that it stands for" {
  tab = open_hamlet()
  for (ring, spot) in [
    ("Step west", "[data-trap=C1]"),
    ("Step southeast", "[data-trap=D3]"),
    ("Step east and shut the gate", "[data-gate=C2-C3]"),
  ] {
    expect middle_of(tab, ring).distance_to(middle_of(tab, css(spot))) < 10.0
  }
}

// The other tests find things by the names of their corners, and not by where they are.
test "each piece, trap and landmark is drawn at the corner that it's named for" {
  tab = open_hamlet()
  for (role, place) in [("baker", "280px 378px"), ("goose", "692px 372px")] {
    expect (tab.attribute(css("[data-role={role}]"), "style") else "").contains(place)
  }

  expect tab.attribute(css("[data-trap=C2]"), "transform") == "translate(280 378)"
  expect tab.attribute(css("[data-site=C2]"), "transform") == "translate(280 326)"
  expect tab.attribute(css("[data-site=C5]"), "transform") == "translate(692 320)"
}
