import ../map/layout { position }
import ../rules/grid { Corner }
import ../rules/samples { hamlet, lane, scribble }
import ../rules/village { house_count }

test "a stroke along a lane touches that lane alone" {
  for street in grid.all_lanes {
    expect lanes_brushed(position(street.low), position(street.high)) == [street]
  }
}

test "a fast stroke misses nothing" {
  expect lanes_brushed(position(0), position(3)) == [lane(0, 1), lane(1, 2), lane(2, 3)]
}

test "paving over a gate leaves it standing" {
  expect Tool.street.applied(hamlet(), [lane(14, 15)]) == hamlet()
}

test "the warning names all that's cut off" {
  expect warning(hamlet()) is none
  broken = Tool.erase.applied(hamlet(), [lane(6, 13), lane(16, 17)])
  expect warning(broken) == "Cut off from the bakery: pink house, green house, pond."
}

test "the warning names a house that's behind a shut gate" {
  var village = hamlet()
  village.set_street(lane(0, 6), :shut_gate)
  expect warning(village) == "Behind a gate that only the goose can open: green house."
}

test "a shut gate in front of the pond gets no warning, since the goose can honk" {
  var village = hamlet()
  village.set_street(lane(16, 17), :shut_gate)
  expect warning(village) is none
}

test "a house is named in the warning just when the baker can't walk to it" (seed: u32) {
  village = scribble(seed)
  var reached: List<Corner> = [village.sites[bakery]]
  for _ in 0..grid.corner_count {
    reached = grid.all_corners.filter(to => reached.any(from => village.is_within_a_step(from, to)))
  }

  words = warning(village) else ""
  for house in 0..house_count {
    expect words.contains(landmark_name(house)) == not reached.has(village.sites[house])
  }
}
