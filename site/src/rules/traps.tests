import ./game { Position }
import ./samples { MoveCount, hamlet, plain_moves, played, waits, wandered }
import ./village { Village }

fn shaded(game: Game) -> List<(Int, Int)> {
  turns = shading(game)
  grid.all_corners.filter_map(corner => (Int(corner), try turns[corner]))
}

test "with the gate open, every corner of the hamlet is a trap" {
  game = played(hamlet(), [:wait, :step(16)])

  // From 15, the goose covers both ways out of 8 and 21.
  expect shaded(game) == [(0, 5), (6, 5), (8, 2), (13, 5), (14, 5), (15, 1), (17, 1), (21, 2)]
}

test "with the gate shut, only corners too far from the loop, or too near the goose, are traps" {
  game = played(hamlet(), [:step(15), :step(16), :step_and_shut(14)])
  expect shaded(game) == [(0, 6), (6, 6), (15, 1), (17, 1)]
}

test "the baker's own corner isn't shaded while he still has time to run" {
  game = played(hamlet(), [:step_and_shut(15), :step(16)])
  expect shading(game)[15] is none
  expect shading(game.after(:wait))[15] == 1
}

test "nothing is shaded once the game is over" {
  expect shaded(played(hamlet(), [:step(15), :step(16), :wait, :step(15)])) == []
}

// Plays out every line by the game's own rules, sharing nothing with the solver or its definition.
fn ends_in_a_catch(game: Game, turns: Int) -> Bool {
  if game.is_over() { return game.winner() == :goose }
  if turns == 0 { return false }
  moves = plain_moves(game)
  match game.turn {
    :goose => moves.any(move => ends_in_a_catch(game.after(move), turns - 1))
    :baker => moves.all(move => ends_in_a_catch(game.after(move), turns))
  }
}

test "the shading agrees with playing the game out" (seed: u32, moves: MoveCount) {
  game = wandered(seed, moves)
  traps = shading(game)
  for turns in 1..=3 {
    expect ends_in_a_catch(game, turns) == (traps[game.baker] is some(needed) and needed <= turns)
    for move in game.moves() {
      if game.turn == :baker and move is :step(to) {
        expect ends_in_a_catch(game.after(move), turns)
          == (traps[to] is some(needed) and needed <= turns)
      }
    }
  }
}

// Every position that can come about in a village, with the shortest game to reach it and its
// shading.
fn every_position(village: Village) -> Map<Position, (Game, List<Int?>)> {
  var found = Map<Position, (Game, List<Int?>)>(), pending = Deque<Game>()
  pending.push_back(Game(village))
  while pending.pop_front() is some(game) {
    if found.has(game.position()) { continue }
    found[game.position()] = (game, shading(game))
    for move in game.moves() { pending.push_back(game.after(move)) }
  }

  found
}

// Random games seldom get as far as the last loaf, and three turns don't reach the end of a long
// trap.
test "in every position of the hamlet, the shading follows from the shading a move later" {
  set_time_limit(8m)
  positions = every_position(hamlet())
  expect positions.any((_, found) => found.0.winner() == :baker)
  expect positions.any((_, found) => found.0.allows(:eat))
  for _, (game, traps) in positions {
    if game.is_over() { continue }
    var outcomes = List<Int?>()
    for move in plain_moves(game) {
      next = game.after(move)
      (_, later) = positions.get(next.position()) else panic("every position was found")
      outcomes.push(if next.winner() == :goose { 0 } else { later[next.baker] })
      if game.turn == :baker and move is :step(to) { expect traps[to] == later[to] }
    }

    catches = outcomes.filter_map(turns => turns)
    expect traps[game.baker] == match game.turn {
      :goose => catches.min().map(turns => turns + 1)
      :baker => if outcomes.has(none) { none } else { catches.max() }
    }
  }
}

// The fewest turns in which the goose can force a catch, by playing out what's left of the game.
fn catch_before_the_end(game: Game, edit known: Map<Game, Int?>) -> Int? {
  if game.is_over() {
    return if game.winner() == :goose { 0 } else { none }
  }

  if known.get(game) is some(turns) { return turns }
  outcomes = plain_moves(game).map(move => catch_before_the_end(game.after(move), edit known))
  catches = outcomes.filter_map(turns => turns)
  turns = match game.turn {
    :goose => catches.min().map(later => later + 1)
    :baker => if outcomes.has(none) { none } else { catches.max() }
  }

  known[game] = turns
  turns
}

test "through the hamlet's last turns, the shading and the red agree with playing to the end" {
  set_time_limit(8m)
  var known = Map<Game, Int?>()
  _ = catch_before_the_end(played(hamlet(), waits(53) + [Move.step_and_shut(15)]), edit known)
  _ = catch_before_the_end(played(hamlet(), waits(53)), edit known)
  expect known.any((_, turns) => turns == 6) and known.any((_, turns) => turns is none)
  for game in known.keys() {
    expect shading(game)[game.baker] == catch_before_the_end(game, edit known)
    if game.turn == :goose { continue }
    for move in game.moves() {
      turns = catch_before_the_end(game.after(move), edit known)
      expect leaves_baker_trapped(game, move) == (turns is not none)
      if move is :step(to) { expect shading(game)[to] == turns }
    }
  }
}
