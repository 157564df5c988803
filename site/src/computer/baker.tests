import ../rules/samples { hamlet, played }
import ../rules/village { Village }

fn choice(game: Game, idle_turns: Size) -> Move {
  var atlas = Atlas()
  choose(game, idle_turns, edit atlas)
}

expect [foresight(0), foresight(2), foresight(10), foresight(500)] == [6, 5, 1, 1]

test "he shuts a gate to keep a loop, and passes up a door to do it" {
  expect choice(played(hamlet(), [:step(15), :step(16)]), 0) == :step_and_shut(14)
}

test "once the bread is cold, he risks the door" {
  expect choice(played(hamlet(), [:step(15), :step(16)]), 20) == :step(8)
}

test "however cold the bread is, he doesn't stop beside the goose" {
  game = played(hamlet(), [:step(13), :step(16), :step(14), :step(15)])
  expect choice(game, 500) == :step(13)
}

test "he doesn't shut himself off from a house just to hold the goose up" {
  // The gate is the only way between the two halves, and the goose and one house are east of it.
  var village = Village.on_grass([14, 13, 6, 0, 25, 15, 18]) else panic("the sites are distinct")
  samples.pave(edit village, [0, 6, 13, 14, 15, 16, 17, 18, 25])
  village.set_street(samples.lane(14, 15), :open_gate)
  expect choice(Game(village), 20) == :step(14)
}
