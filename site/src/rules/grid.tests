expect [name(0), name(5), name(6), name(12), name(15), name(31)]
  == ["A1", "A6", "B1", "B7", "C3", "E6"]

// There are 27 lanes along the rows, and 12 in each of the four gaps between them.
expect all_lanes.size == 75

test "a corner in the middle has a neighbor each way" {
  expect Direction.all.filter_map(direction => neighbor(15, direction)) == [8, 9, 14, 16, 21, 22]
}

test "the grid doesn't wrap round at its edges" {
  expect Direction.all.filter_map(direction => neighbor(6, direction)) == [0, 7, 13]
  expect Direction.all.filter_map(direction => neighbor(12, direction)) == [5, 11, 18]
  expect lane_between(5, 6) is none and lane_between(6, 12) is none
}

test "a lane is the same from either end" (a: Corner, b: Corner) {
  expect lane_between(a, b) == lane_between(b, a)
}
