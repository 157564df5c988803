import ../rules/samples

test "a generated village is joined up, has its gates open, and can be won" {
  set_time_limit(2m)
  village = generate(each(1, 2, 3, 4_294_967_295))
  expect distances(village, from: 0, shut_gates: :ignored).all(steps => steps < unreachable)
  expect village.lanes_with(:open_gate).size == 6 and village.lanes_with(:shut_gate) == []
  expect planner.winning_moves(Game(village)) is not none
}

test "a seed always gives the same village, and another seed gives another" {
  set_time_limit(2m)
  village = generate(1)
  expect generate(1) == village and generate(2) != village
  expect village == samples.generated()[1]
}
