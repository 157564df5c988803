import ../rules/samples { hamlet, lane }

// With the hamlet's gate shut, the way from 14 to 15 is through it, or round by 8 or by 21.
fn across_gate(shut_gates: ShutGates, corners: Corners) -> Int {
  var village = hamlet()
  village.set_street(lane(14, 15), :shut_gate)
  distances(village, from: 14, shut_gates: shut_gates, corners: corners)[15]
}

test "a shut gate can be ignored, paid for or impassable" {
  expect across_gate(:ignored, :all_alike) == 1
  expect across_gate(:impassable, :all_alike) == 2
  expect across_gate(:extra_cost(5), :all_alike) == 2
  expect across_gate(:extra_cost(5), :forbidden([8, 21])) == 6
}

test "a route never steps onto a forbidden corner, and pays for a discouraged one" {
  expect across_gate(:impassable, :forbidden([8, 21])) == unreachable
  expect across_gate(:impassable, :forbidden([8, 14])) == 2
  expect across_gate(:impassable, :discouraged([8, 21], extra_cost: 3)) == 5
}
