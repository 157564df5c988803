import random
import ../rules/samples { MoveCount, hamlet, lane, played, wandered }
import ../rules/traps { shading }

fn choice(game: Game) -> Move {
  var atlas = Atlas()
  choose(game, edit atlas)
}

test "it catches a baker who's a step away" {
  expect choice(played(hamlet(), [:step(15), :step(16), :wait])) == :step(15)
}

test "it honks a gate open to spoil his loop" {
  expect choice(played(hamlet(), [:step(15), :step(16), :step_and_shut(14)])) == :honk(lane(14, 15))
}

test "it keeps the shading's promise, against a baker who leaves the gates alone" (
  seed: u32,
  moves: MoveCount,
) {
  var game = wandered(seed, moves), atlas = Atlas(), rng = random.new(seed)
  var turns_to_catch = shading(game)[game.baker] else return
  while not game.is_over() {
    if game.turn == :goose {
      game = game.after(choose(game, edit atlas))
      turns_to_catch -= 1
      expect turns_to_catch >= 0
    } else {
      game = game.after(rng.choice(game.moves().filter(move => move is :step(_))) else :wait)
    }
  }

  expect game.winner() == :goose
}
