import ../computer/routes { distances, unreachable }
import ./samples { hamlet, lane, ribbon, scribble }

test "a shut gate makes the way longer, and there's none from the grass" {
  var village = hamlet()
  expect Trail(village, 13).steps_from(17) == 4
  village.set_street(lane(14, 15), :shut_gate)
  trail = Trail(village, 13)
  expect trail.steps_from(17) == 5 and trail.steps_from(13) == 0 and trail.steps_from(31) is none
}

test "a way can pass every corner" { expect Trail(ribbon(), 31).steps_from(0) == 31 }

test "the steps agree with the computer's own measure of the streets" (seed: u32, goal: Corner) {
  village = scribble(seed)
  trail = Trail(village, goal)
  for from, steps in distances(village, goal, shut_gates: :impassable) {
    expect (trail.steps_from(from) else unreachable) == steps
  }
}
