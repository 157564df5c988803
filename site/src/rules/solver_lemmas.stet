// Why the solver may stop at the first round that adds nothing, and why it comes to one.
part of solver

proof fn last_round_is_enough(village: Village, last: Int) {
  require last >= 0 and has_settled(village, last)
  claim every turns: Size {
    wins_no_more(village, turns, last) and corners_no_more(village, turns, last)
  }

  prove every turns: Size {
    wins_no_more(village, turns, last) and corners_no_more(village, turns, last)
  } by {
    round_is_within_last(village, turns, last)
  }
}

proof fn round_is_within_last(village: Village, turns: Int, last: Int) {
  require turns >= 0 and last >= 0 and has_settled(village, last)
  claim wins_no_more(village, turns, last) and corners_no_more(village, turns, last)

  if turns > 0 {
    round_is_within_last(village, turns - 1, last)
    prove wins_no_more(village, turns, last + 1)
  }
}

// Wherever the baker is cornered in `turns`, he's cornered in `limit`.
spec fn corners_no_more(village: Village, turns: Int, limit: Int) -> Bool {
  every fed: Fed {
    every baker: Corner {
      every goose: Corner {
        if baker_is_cornered(village, none, fed, baker, goose, turns) {
          baker_is_cornered(village, none, fed, baker, goose, limit)
        }
      }
    }
  }
}

spec fn room_in_layer(layer: [CornerSet]) -> Int {
  claim result >= 0

  layer.sum(corners => corners.room())
}

spec fn room_in_round(round: [List<CornerSet>]) -> Int {
  claim result >= 0

  round.sum(layer => room_in_layer(layer))
}

proof fn an_extra_turn_loses_nothing(village: Village, turns: Int) {
  require turns >= 0
  claim wins_no_more(village, turns, turns + 1) and corners_no_more(village, turns, turns + 1)

  if turns > 0 { an_extra_turn_loses_nothing(village, turns - 1) }
}

pub proof fn more_turns_lose_nothing(village: Village, few: Int, many: Int) {
  require 0 <= few <= many
  claim wins_no_more(village, few, many)

  if few < many {
    more_turns_lose_nothing(village, few, many - 1)
    an_extra_turn_loses_nothing(village, many - 1)
  }
}

proof fn a_new_layer_takes_room(last: [CornerSet], next: [CornerSet]) {
  require last.size == next.size and every at in 0..last.size { last[at].is_within(next[at]) }
  claim room_in_layer(next) <= room_in_layer(last)
  claim next == last or room_in_layer(next) < room_in_layer(last)

  if last.size > 0 {
    end = last.size - 1
    corner_set.growing_takes_room(last[end], next[end])
    a_new_layer_takes_room(last[..end], next[..end])
  }
}

proof fn a_new_round_takes_room(
  last: [List<CornerSet>],
  next: [List<CornerSet>],
  village: Village,
  turns: Int,
) {
  require turns >= 0 and last.size == next.size and last.size <= fed_count
  require every fed: Fed {
    if fed < last.size {
      is_layer(last[fed], village, fed, turns) and is_layer(next[fed], village, fed, turns + 1)
    }
  }

  claim room_in_round(next) <= room_in_round(last)
  claim next == last or room_in_round(next) < room_in_round(last)

  if last.size > 0 {
    end = last.size - 1
    an_extra_turn_loses_nothing(village, turns)
    a_new_layer_takes_room(last[end], next[end])
    a_new_round_takes_room(last[..end], next[..end], village, turns)
  }
}
