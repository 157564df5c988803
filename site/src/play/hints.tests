import ../rules/samples { played, town, waits }

// Par in the town is 20, so after 40 waits each there's just time for it.
test "a hint's round wins even on the last turn, and isn't offered a turn later" {
  set_time_limit(2m)
  var adviser = Adviser(), game = played(town(), waits(40))
  while not game.is_over() {
    hint = adviser.advise(game)
    expect not hint.is_last_resort

    // The adviser has this very position in its plan, but he has lost a turn.
    if game.turn == :baker {
      var same_adviser = copy adviser
      late = game.after(:wait).after(:wait)
      expect late.is_over() or same_adviser.advise(late).is_last_resort
    }

    game = game.after(hint.move)
  }

  expect game.winner() == :baker and game.turns_taken(:baker) == 60
}
