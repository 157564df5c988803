import random
import ../computer/routes { distances, unreachable }
import ./samples { MoveCount, hamlet, lane, played, waits, wandered }

fn tosses(corners: [Corner]) -> List<Move> { corners.map(to => Move.toss(to)) }

test "the baker moves first, and then they take turns" {
  game = played(hamlet(), [:step(13), :step(16), :wait])
  expect (game.baker, game.goose, game.turn) == (13, 16, :goose)
}

test "a shut gate stops both of them, until the goose spends a turn honking it open" {
  var game = played(hamlet(), [:step(15), :step(16), :step_and_shut(14), :step(15), :wait])
  expect not game.play(:step(14))
  expect game.play(:honk(lane(14, 15)))
  expect (game.goose, game.turn) == (15, :baker)
  expect game.after(:wait).after(:step(14)).winner() == :goose

  shut_out = played(hamlet(), [:step_and_shut(15), :wait])
  expect shut_out.moves()
    == [Move.step(8), Move.step(16), Move.step(21), Move.wait] + tosses([8, 14, 16, 21])
}

test "only the baker shuts gates" {
  game = played(hamlet(), [:step(13), :step(16), :wait, :step(15), :wait])
  expect game.allows(:step(14)) and not game.allows(:step_and_shut(14))
}

test "the baker can't walk into the goose" {
  expect not played(hamlet(), [:step(15), :step(16)]).allows(:step(16))
}

test "nor can he walk into it through a gate, whether or not he shuts it" {
  game = played(hamlet(), [:wait, :step(16), :wait, :step(15)])
  expect game.moves()
    == [Move.step(8), Move.step(13), Move.step(21), Move.wait] + tosses([6, 8, 13, 16, 21])
}

test "only the goose honks, and only at a shut gate" {
  honk = Move.honk(lane(14, 15))
  expect played(hamlet(), [:step_and_shut(15)]).moves() == [:step(16), honk, :wait]
  expect not played(hamlet(), [:step_and_shut(15), :wait]).allows(honk)
  expect not played(hamlet(), [:wait]).allows(honk)
}

test "a house takes one loaf, however often the baker calls" {
  expect played(hamlet(), [:step(8), :wait, :wait, :wait, :step(14), :wait, :step(8)]).loaves == 4
}

test "the fifth loaf wins, and ends the game" {
  var game = Game(hamlet())
  route: List<Corner> = [8, 14, 21, 14, 13, 6]
  for corner in route { game = game.after(:step(corner)).after(:wait) }
  expect game.winner() is none
  expect game.after(:step(0)).winner() == :baker
  expect game.after(:step(0)).moves() == []
}

test "a catch ends the game" {
  game = played(hamlet(), [:step_and_shut(15), :step(16), :wait, :step(15)])
  expect game.winner() == :goose and game.moves() == []
}

test "every allowed move is listed" (seed: u32, turns: MoveCount) {
  game = wandered(seed, turns)
  steps = grid.all_corners.flat_map(to => [Move.step(to), Move.step_and_shut(to)])
  every_move = steps
    + grid.all_lanes.map(gate => Move.honk(gate))
    + [Move.eat, Move.wait]
    + tosses(grid.all_corners)
  expect game.moves() == every_move.filter(move => game.allows(move))
}

test "a step, a shut, a honk and a wait each use one turn, and a refused move uses none" {
  var game = played(hamlet(), [:step_and_shut(15), :honk(lane(14, 15)), :step(8), :wait, :wait])
  expect not game.play(:step(0))
  expect (game.turns_taken(:baker), game.turns_taken(:goose)) == (3, 2)
}

test "a position that comes round again is the same position, in a later game" {
  later = played(hamlet(), [:wait, :wait])
  expect later != Game(hamlet()) and later.position() == Game(hamlet()).position()
}

test "the goose's 60th turn ends in a draw, and nobody moves after it" {
  var game = played(hamlet(), waits(59) + [Move.wait])
  expect not game.is_over() and (game.turns_left(:baker), game.turns_left(:goose)) == (0, 1)
  expect game.play(each(Move.wait, Move.step(16)))
  expect game.is_draw() and game.winner() is none and game.moves() == []
}

test "random moves always come to exactly one ending, within 60 turns each" (seed: u32) {
  var rng = random.new(seed), game = Game(samples.scribble(seed)), made = 0
  while rng.choice(game.moves()) is some(move) {
    game = game.after(move)
    made += 1
    expect made <= 120
  }

  expect game.is_over()
  expect [game.loaves == 0, game.baker == game.goose, game.is_draw()].count(it => it) == 1
  expect made == 120 or not game.is_draw()
}

test "the crust can't be tossed through a shut gate, or a second time" {
  var village = hamlet()
  village.set_street(lane(6, 13), :shut_gate)
  village.set_street(lane(14, 15), :shut_gate)
  expect Game(village).moves().filter(move => move is :toss(_)) == tosses([8, 13, 15, 21])
  expect played(village, [:toss(13), :step(16)]).moves().all(move => move is not :toss(_))
}

test "a toss and a meal each use a turn, and the crust feeds no house" {
  game = played(hamlet(), [:toss(8), :step(16), :step(13), :step(15), :wait, :step(8), :wait, :eat])
  expect (game.turns_taken(:baker), game.turns_taken(:goose)) == (4, 4)
  expect game.crust == :eaten and game.loaves == 4 and not is_fed(game.fed, 0)
}

test "he can step on the crust, and it stays there" {
  game = played(hamlet(), [:toss(13), :step(16), :step(13), :step(15), :step(6)])
  expect game.crust == :on_ground(13)
}

test "a lured goose chooses among the shortest ways, and can't wait or honk" {
  var village = hamlet()
  village.set_street(lane(14, 15), :shut_gate)
  game = played(village, [:toss(6), :step(16), :step(13), :step(15), :wait])
  expect game.moves() == [:step(8), :step(21)]
}

test "a lured goose may catch him instead, but on the crust it can only eat" {
  game = played(hamlet(), [:toss(8), :step(16), :wait, :step(15), :wait])
  expect game.moves() == [:step(8), :step(14)]
  fed = game.after(:step(8)).after(:wait)
  expect fed.moves() == [:eat]
  expect fed.after(:eat).after(:wait).moves() == [:step(14), :step(15), :wait]
}

test "shutting the goose away from the crust frees it, until it honks" {
  var village = hamlet()
  village.set_street(lane(13, 14), :open_gate)
  game = played(village, [:toss(6), :step(16), :step_and_shut(13)])
  honk = Move.honk(lane(13, 14))
  expect not game.is_lured() and game.moves() == [:step(15), :step(17), honk, :wait]
  expect game.after(honk).after(:wait).moves() == [:step(15)]
}

test "a lured goose has just the moves that a separate measure of the streets gives it" (
  seed: u32,
  turns: MoveCount,
) {
  game = wandered(seed, turns)
  :on_ground(crust) = game.crust else return
  steps = distances(game.village, crust, shut_gates: :impassable)
  expect game.is_lured() == (steps[game.goose] < unreachable)
  if game.turn == :baker or not game.is_lured() { return }
  ways = grid.neighbors[game.goose].filter(to => {
    game.village.is_within_a_step(game.goose, to)
      and (to == game.baker or steps[to] < steps[game.goose])
  })

  expect game.moves()
    == if game.goose == crust { [Move.eat] } else { ways.map(to => Move.step(to)) }
}

test "a lured goose's only move is forced, whether it's a step, a meal or a catch" {
  expect played(hamlet(), [:toss(16)]).forced_move() == :step(16)
  expect played(hamlet(), [:toss(16), :step(16), :wait]).forced_move() == :eat
  expect played(hamlet(), [:toss(13), :step(16), :step(15)]).forced_move() == :step(15)
}

test "no move is forced on a lured goose that has two ways, or a step and a catch" {
  var village = hamlet()
  expect played(village, [:toss(8), :step(16), :wait, :step(15), :wait]).forced_move() is none
  village.set_street(lane(14, 15), :shut_gate)
  expect played(village, [:toss(6), :step(16), :step(13), :step(15), :wait]).forced_move() is none
}

test "no move is forced on someone who isn't lured, even if they can only wait" {
  var village = hamlet()
  for street in [lane(16, 17), lane(8, 14), lane(14, 15), lane(14, 21)] {
    village.set_street(street, :grass)
  }

  stranded = played(village, [:toss(6)])
  expect stranded.moves() == [:wait] and stranded.forced_move() is none
  village.set_street(lane(13, 14), :grass)
  expect Game(village).moves() == [:wait] and Game(village).forced_move() is none
}
