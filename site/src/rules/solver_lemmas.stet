// Why the solver may stop at the first round that adds nothing.
part of solver

proof fn last_round_is_enough(village: Village, last: Int) {
  require last >= 0 and has_settled(village, last)
  claim every turns: Size {
    wins_no_more(village, turns, last) and corners_no_more(village, turns, last)
  }

  prove every turns: Size {
    wins_no_more(village, turns, last) and corners_no_more(village, turns, last)
  } by {
    round_is_within_last(village, turns, last)
  }
}

proof fn round_is_within_last(village: Village, turns: Int, last: Int) {
  require turns >= 0 and last >= 0 and has_settled(village, last)
  claim wins_no_more(village, turns, last) and corners_no_more(village, turns, last)

  if turns > 0 {
    round_is_within_last(village, turns - 1, last)
    prove wins_no_more(village, turns, last + 1)
  }
}

// Wherever the baker is cornered in `turns`, he's cornered in `limit`.
spec fn corners_no_more(village: Village, turns: Int, limit: Int) -> Bool {
  every fed: Fed {
    every baker: Corner {
      every goose: Corner {
        if baker_is_cornered(village, fed, baker, goose, turns) {
          baker_is_cornered(village, fed, baker, goose, limit)
        }
      }
    }
  }
}
