// Solves the chase for one arrangement of the gates, with no crust on the ground, by working
// backward from the catch.
//
// Round n holds every position from which the goose, moving next, can force a catch within n turns.
// Each round follows from the last, and once a round adds nothing, no later one could.
import ./corner_set { CornerSet }
import ./deliveries { Fed, after_visit, everybody, fed_count }
import ./grid { Corner, corner_count }
import ./pursuit { baker_is_cornered, goose_can_force }
import ./survey { Survey }
import ./village { Village }

part solver_lemmas

// The goose's winning corners, by who has been fed and then by where the baker is.
type Round = List<List<CornerSet>>

pub type Solution {
  pub readonly village: Village,
  pub readonly survey: Survey,
  rounds: List<Round>,
}
  claim @survey.describes(@village) and @rounds.size > 0
  claim every turns in 0..@rounds.size { is_round(@rounds[turns], @village, turns) }
  claim has_settled(@village, @rounds.size - 1)

spec fn is_round(round: [List<CornerSet>], village: Village, turns: Int) -> Bool {
  round.size == fed_count and every fed: Fed { is_layer(round[fed], village, fed, turns) }
}

spec fn is_layer(layer: [CornerSet], village: Village, fed: Fed, turns: Int) -> Bool {
  layer.size == corner_count and every baker: Corner {
    every goose: Corner {
      layer[baker].has(goose) == goose_can_force(village, none, fed, baker, goose, turns)
    }
  }
}

// Wherever the goose can force a catch in `turns`, it can in `limit`.
spec fn wins_no_more(village: Village, turns: Int, limit: Int) -> Bool {
  every fed: Fed {
    every baker: Corner {
      every goose: Corner {
        if goose_can_force(village, none, fed, baker, goose, turns) {
          goose_can_force(village, none, fed, baker, goose, limit)
        }
      }
    }
  }
}

spec fn has_settled(village: Village, turns: Int) -> Bool {
  wins_no_more(village, turns + 1, turns)
}

pub fn solve(village: Village) -> Solution {
  claim identical(result.village, village)
  claim terminates

  survey = Survey(village)
  var rounds: List<Round> = [List.filled(fed_count, List.filled(corner_count, CornerSet.empty()))]
  loop {
    invariant rounds.size > 0
    invariant every turns in 0..rounds.size { is_round(rounds[turns], village, turns) }
    decreases room_in_round(rounds[rounds.size - 1])

    last = rounds.size - 1
    next = next_round(survey, rounds[last], proof_only(village), proof_only(last))
    if next == rounds[last] { return Solution { village, survey, rounds } }
    proof a_new_round_takes_room(rounds[last], next, village, last)
    rounds.push(next)
  }
}

fn next_round(
  survey: Survey,
  last: Round,
  village: ProofOnly<Village>,
  turns: ProofOnly<Int>,
) -> Round {
  proved require turns >= 0 and survey.describes(village) and is_round(last, village, turns)
  claim is_round(result, village, turns + 1)

  List.filled_by(
    fed_count,
    fed => List.filled_by(
      corner_count,
      baker => winning_corners(survey, last, u8(fed), baker, village, turns),
    ),
  )
}

// The corners from which the goose can either reach the baker or corner him.
fn winning_corners(
  survey: Survey,
  last: Round,
  fed: Fed,
  baker: Corner,
  village: ProofOnly<Village>,
  turns: ProofOnly<Int>,
) -> CornerSet {
  proved require turns >= 0 and survey.describes(village) and is_round(last, village, turns)
  claim every goose: Corner {
    result.has(goose) == goose_can_force(village, none, fed, baker, goose, turns + 1)
  }

  if fed == everybody { return CornerSet.empty() }
  within_a_step_of(survey, cornering_corners(survey, last, fed, baker, village, turns).plus(baker))
}

// The corners where the goose wins even though it's the baker's turn.
fn cornering_corners(
  survey: Survey,
  last: Round,
  fed: Fed,
  baker: Corner,
  village: ProofOnly<Village>,
  turns: ProofOnly<Int>,
) -> CornerSet {
  proved require turns >= 0 and survey.describes(village) and is_round(last, village, turns)
  claim every goose: Corner {
    result.has(goose) == baker_is_cornered(village, none, fed, baker, goose, turns)
  }

  var corners = CornerSet.full()
  exits = survey.exits[baker].list
  for at, to in exits {
    invariant every goose: Corner {
      corners.has(goose) == every tried in exits[..at] {
        tried == goose
          or goose_can_force(village, none, after_visit(village, fed, tried), tried, goose, turns)
      }
    }

    corners = corners.intersection(last[survey.visits[fed][to]][to].plus(to))
  }

  corners
}

fn within_a_step_of(survey: Survey, targets: CornerSet) -> CornerSet {
  proved require survey.exits.size == corner_count
  claim every from: Corner { result.has(from) == survey.exits[from].set.overlaps(targets) }

  var corners = CornerSet.empty()
  for from in 0..corner_count {
    if survey.exits[from].set.overlaps(targets) { corners = corners.plus(from) }
  }

  corners
}

// The fewest turns in which the goose, moving next, can force a catch. It's none if it never can.
pub fn Solution.turns_to_catch(self, fed: Fed, baker: Corner, goose: Corner) -> Int? {
  claim if result is some(turns) { goose_can_force(@village, none, fed, baker, goose, turns) }
  claim every turns: Size {
    if goose_can_force(@village, none, fed, baker, goose, turns) {
      result is some(fewest) and fewest <= turns
    }
  }

  proof last_round_is_enough(@village, @rounds.size - 1)
  @rounds.find_where(round => round[fed][baker].has(goose))
}

// The same, when it's the baker who moves next.
pub fn Solution.turns_to_catch_after_his_move(
  self,
  fed: Fed,
  baker: Corner,
  goose: Corner,
) -> Int? {
  claim if result is some(turns) { baker_is_cornered(@village, none, fed, baker, goose, turns) }
  claim every turns: Size {
    if baker_is_cornered(@village, none, fed, baker, goose, turns) {
      result is some(fewest) and fewest <= turns
    }
  }

  proof last_round_is_enough(@village, @rounds.size - 1)
  for turns, round in @rounds {
    corners = cornering_corners(@survey, round, fed, baker, proof_only(@village), proof_only(turns))
    if corners.has(goose) { return turns }
  }

  none
}
