import ../rules/samples { hamlet, scribble }
import ../rules/village { pond }

test "the hamlet can be won if the goose starts five steps away, but not four" {
  var village = hamlet()
  samples.pave(edit village, [17, 18, 25])
  village.move_landmark(pond, 18)
  expect winning_moves(Game(village)) is none

  village.move_landmark(pond, 25)
  moves = winning_moves(Game(village)) else panic("it can be won")
  expect moves.size == 7 and moves[4..] == [:step(13), :step(6), :step(0)]
}

test "it finds nothing if a house is cut off" {
  var village = hamlet()
  village.move_landmark(0, 31)
  expect winning_moves(Game(village)) is none
}

test "whatever it finds does win" {
  var wins = 0
  for seed in 0..8 {
    var game = Game(scribble(u32(seed))), atlas = Atlas()
    moves = winning_moves(game) else continue
    for move in moves {
      game = game.after(move)
      if not game.is_over() { game = game.after(goose.choose(game, edit atlas)) }
    }

    expect game.winner() == :baker
    wins += 1
  }

  expect wins > 0
}
