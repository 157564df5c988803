fn meadow() -> Village {
  Village.on_grass([0, 1, 2, 3, 4, 5, 6]) else panic("the sites are distinct")
}

expect Village.on_grass([0, 1, 2, 3, 4, 5]) is none
expect Village.on_grass([0, 1, 2, 3, 4, 5, 0]) is none

test "a street is laid in both directions, and nowhere else" {
  var village = meadow()
  village.set_street(Lane { low: 1, high: 8 }, :open_gate)
  expect village.street_between(1, 8) == :open_gate and village.street_between(8, 1) == :open_gate
  expect grid.all_lanes.count(lane => village.street(lane) != :grass) == 1
}

test "the bakery and the pond aren't houses" {
  expect meadow().house_at(4) == 4
  expect meadow().house_at(each(5, 6, 7)) is none
}

test "a landmark that's moved onto another changes places with it" {
  var village = meadow()
  village.move_landmark(pond, 20)
  village.move_landmark(bakery, 0)
  expect village.sites == [5, 1, 2, 3, 4, 0, 20]
}
