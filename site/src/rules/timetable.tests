import ./deliveries { nobody }
import ./samples { hamlet }
import ./solver { solve }

// In the hamlet with its gate open, the goose is to move and the baker can't get away.
fn turns_needed(crust: Corner?, baker: Corner, goose: Corner) -> Turns? {
  Timetable(solve(hamlet()), crust, goose).turns_to_catch(nobody, baker, goose)
}

test "a crust that's out of the goose's reach changes nothing" {
  expect turns_needed(each(none, some(31)), 14, 16) == 5
}

test "a crust that's on the goose's way costs it the turn that it takes to eat" {
  expect turns_needed(none, 0, 15) == 4 and turns_needed(14, 0, 15) == 5
}

test "a crust that's out of its way costs it the walk there and back too" {
  expect turns_needed(none, 0, 16) == 5 and turns_needed(17, 0, 16) == 8
}

test "a lured goose catches a baker who's a step away, unless it's on the crust" {
  expect turns_needed(15, 17, 16) == 1 and turns_needed(16, 17, 16) == 2
}
