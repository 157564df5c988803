import test_tabs { BrowserTab, css }
import ../rules/samples { generated, hamlet, lane }
import ../rules/village { Village }
import ../screen { gap, open_village, pieces, play }

with test_tabs

// Every lane has a street, so the baker at C2 has a ring in each direction.
fn paved() -> Village {
  var village = hamlet()
  for street in grid.all_lanes { village.set_street(street, :paved) }
  village
}

fn expect_tag_to_be_clear(tab: BrowserTab, gate: Lane) {
  tag = ".at-gate span"
  expect tab.count(css("{tag}[data-side]")) == 1
  expect gap(tab, tag, "[data-gate={gate.name()}]") > 0.0

  // A ring is round, and has a white rim of about a pixel.
  box = tab.bounding_box(css(tag))
  for way in grid.Direction.all {
    ring = tab.bounding_box("Step {way.name}")
    center = Point { x: ring.x + ring.width / 2.0, y: ring.y + ring.height / 2.0 }
    nearest = Point {
      x: center.x.clamp(box.x, box.x + box.width),
      y: center.y.clamp(box.y, box.y + box.height),
    }

    expect nearest.distance_to(center) > ring.width / 2.0 + 1.0
  }
}

test "on a phone, a gate's tag is clear of the gate and of every ring, and can be pressed" {
  set_time_limit(8m)
  to = each(grid.neighbors[14])
  var village = paved()
  village.set_street(lane(14, to), :open_gate)
  tab = open_village(village)
  play(tab, ["Mute", "Both"])
  for width in [320, 390] {
    tab.resize(width, 800)
    expect_tag_to_be_clear(tab, lane(14, to))
  }

  tab.click(css(".at-gate span"))
  expect pieces(tab) == "{grid.name(to)} C5" and tab.texts(css(".at-gate span")) == ["Honk"]
  expect gap(tab, ".at-gate span", "[data-gate]") > 0.0
}

test "a tag keeps off other gates, other tags and the edge of the map" {
  var village = paved()
  gates = [lane(7, 14), lane(8, 14), lane(8, 15), lane(0, 6), lane(30, 31)]
  for gate in gates { village.set_street(gate, :shut_gate) }
  found = sides(Game(village), gates)
  expect gates.map(gate => found.get(gate)) == [:left, none, :right, :right, :above]
}

test "each gate of a generated village has room for a tag" {
  for village in generated() {
    for gate in village.lanes_with(:open_gate) { expect sides(Game(village), [gate]).has(gate) }
  }
}
