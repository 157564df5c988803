import ../rules/game { Role }
import ../rules/samples { played, scribble, town, waits }

// In five turns each, the crust is tossed and eaten, and the goose goes back to the pond.
const spent_crust: List<Move> = [
  :toss(8), :step(9), :wait, :step(8), :wait, :eat, :wait, :step(9), :wait, :step(3),
]

// Par in the town is 20, so after 40 turns each there's just time for it.
test "a hint's round wins even on the last turn, and isn't offered a turn later" {
  set_time_limit(2m)
  var adviser = Adviser(), game = played(town(), spent_crust + waits(35))
  while not game.is_over() {
    hint = adviser.advise(game)
    expect not hint.is_last_resort

    // The adviser has this very position in its plan, but he has lost a turn.
    if game.turn == :baker {
      var same_adviser = copy adviser
      late = game.after(:wait).after(:wait)
      expect late.is_over() or same_adviser.advise(late).is_last_resort
    }

    game = game.after(hint.move)
  }

  expect game.winner() == :baker and game.turns_taken(:baker) == 60
}

// The moves that both sides make by following their hints to the end, and who wins.
fn followed(edit adviser: Adviser, start: Game) -> (List<Move>, Role?) {
  var game = copy start, moves = List<Move>()
  while not game.is_over() {
    hint = adviser.advise(game)
    expect not hint.is_last_resort
    moves.push(hint.move)
    game = game.after(hint.move)
  }

  (moves, game.winner())
}

test "a round has a toss only when there's none without, whatever was offered before" {
  set_time_limit(2m)
  var adviser = Adviser()

  // With the crust, the town can be won in 17 turns.
  for (turns_gone, tosses) in [(43, 1), (40, 0)] {
    (moves, winner) = followed(edit adviser, played(town(), waits(turns_gone)))
    expect winner == :baker and moves.count(move => move is :toss(_)) == tosses
  }
}

test "a remembered round with a toss gives way to one without, once there's time for that" {
  set_time_limit(2m)
  var adviser = Adviser()
  _ = adviser.advise(played(town(), waits(43)))
  (moves, winner) = followed(edit adviser, Game(town()))
  expect winner == :baker and moves.size == 39 and moves.all(move => move is not :toss(_))
}

test "a round with a toss isn't offered once it no longer fits" {
  set_time_limit(2m)
  var adviser = Adviser()
  expect not adviser.advise(played(town(), waits(43))).is_last_resort
  expect adviser.advise(played(town(), waits(44))).is_last_resort
}

test "a hint keeps out of a trap that's too slow for the computer's baker to notice" {
  set_time_limit(2m)
  game = Game(scribble(each(33, 170)))
  var adviser = Adviser(), atlas = Atlas()
  expect leaves_baker_trapped(game, baker.choose(game, 0, edit atlas))
  hint = adviser.advise(game)
  expect hint.is_last_resort and not leaves_baker_trapped(game, hint.move)
}
