import ./deliveries { nobody }
import ./samples { hamlet, lane }

test "an open gate cuts the loop into two triangles, and neither is an escape" {
  // The goose walks to 15 and 14, and then down the tail to 13, 6 and 0.
  expect solve(hamlet()).turns_to_catch(nobody, 14, 16) == 5
}

test "shutting the gate makes a loop that the baker can circle for ever" {
  var village = hamlet()
  village.set_street(lane(14, 15), :shut_gate)
  expect solve(village).turns_to_catch(nobody, 14, 16) is none
}

test "a dead end isn't a trap if the last house is at the bottom of it" {
  solution = solve(hamlet())
  expect solution.turns_to_catch(0b01111, 6, 14) is none
  expect solution.turns_to_catch(0b01110, 6, 14) == 3
}
