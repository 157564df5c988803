import random
import ./samples { MoveCount, hamlet, lane, played, waits, wandered }

test "the baker moves first, and then they take turns" {
  game = played(hamlet(), [:step(13), :step(16), :wait])
  expect (game.baker, game.goose, game.turn) == (13, 16, :goose)
}

test "a shut gate stops both of them, until the goose spends a turn honking it open" {
  var game = played(hamlet(), [:step(15), :step(16), :step_and_shut(14), :step(15), :wait])
  expect not game.play(:step(14))
  expect game.play(:honk(lane(14, 15)))
  expect (game.goose, game.turn) == (15, :baker)
  expect game.after(:wait).after(:step(14)).winner() == :goose

  shut_out = played(hamlet(), [:step_and_shut(15), :wait])
  expect shut_out.moves() == [:step(8), :step(16), :step(21), :wait]
}

test "only the baker shuts gates" {
  game = played(hamlet(), [:step(13), :step(16), :wait, :step(15), :wait])
  expect game.allows(:step(14)) and not game.allows(:step_and_shut(14))
}

test "the baker can't walk into the goose" {
  expect not played(hamlet(), [:step(15), :step(16)]).allows(:step(16))
}

test "nor can he walk into it through a gate, whether or not he shuts it" {
  game = played(hamlet(), [:wait, :step(16), :wait, :step(15)])
  expect game.moves() == [:step(8), :step(13), :step(21), :wait]
}

test "only the goose honks, and only at a shut gate" {
  honk = Move.honk(lane(14, 15))
  expect played(hamlet(), [:step_and_shut(15)]).moves() == [:step(16), honk, :wait]
  expect not played(hamlet(), [:step_and_shut(15), :wait]).allows(honk)
  expect not played(hamlet(), [:wait]).allows(honk)
}

test "a house takes one loaf, however often the baker calls" {
  expect played(hamlet(), [:step(8), :wait, :wait, :wait, :step(14), :wait, :step(8)]).loaves == 4
}

test "the fifth loaf wins, and ends the game" {
  var game = Game(hamlet())
  route: List<Corner> = [8, 14, 21, 14, 13, 6]
  for corner in route { game = game.after(:step(corner)).after(:wait) }
  expect game.winner() is none
  expect game.after(:step(0)).winner() == :baker
  expect game.after(:step(0)).moves() == []
}

test "a catch ends the game" {
  game = played(hamlet(), [:step_and_shut(15), :step(16), :wait, :step(15)])
  expect game.winner() == :goose and game.moves() == []
}

test "every allowed move is listed" (seed: u32, turns: MoveCount) {
  game = wandered(seed, turns)
  steps = grid.all_corners.flat_map(to => [Move.step(to), Move.step_and_shut(to)])
  every_move = steps + grid.all_lanes.map(gate => Move.honk(gate)) + [Move.wait]
  expect game.moves() == every_move.filter(move => game.allows(move))
}

test "a step, a shut, a honk and a wait each use one turn, and a refused move uses none" {
  var game = played(hamlet(), [:step_and_shut(15), :honk(lane(14, 15)), :step(8), :wait, :wait])
  expect not game.play(:step(0))
  expect (game.turns_taken(:baker), game.turns_taken(:goose)) == (3, 2)
}

test "a position that comes round again is the same position, in a later game" {
  later = played(hamlet(), [:wait, :wait])
  expect later != Game(hamlet()) and later.position() == Game(hamlet()).position()
}

test "the goose's 60th turn ends in a draw, and nobody moves after it" {
  var game = played(hamlet(), waits(59) + [Move.wait])
  expect not game.is_over() and (game.turns_left(:baker), game.turns_left(:goose)) == (0, 1)
  expect game.play(each(Move.wait, Move.step(16)))
  expect game.is_draw() and game.winner() is none and game.moves() == []
}

test "random moves always come to exactly one ending, within 60 turns each" (seed: u32) {
  var rng = random.new(seed), game = Game(samples.scribble(seed)), made = 0
  while rng.choice(game.moves()) is some(move) {
    game = game.after(move)
    made += 1
    expect made <= 120
  }

  expect game.is_over()
  expect [game.loaves == 0, game.baker == game.goose, game.is_draw()].count(it => it) == 1
  expect made == 120 or not game.is_draw()
}
