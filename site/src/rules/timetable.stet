// How soon the goose can force a catch, allowing for a crust on the ground.
//
// A lured goose gets nearer the crust on each turn, and once it has eaten, the solver's answers
// hold again. So this starts from those, and works outward from the crust as far as the goose.
import ./deliveries { Fed, after_visit, everybody, fed_count }
import ./game { turn_limit }
import ./grid { Corner, corner_count }
import ./pursuit { baker_is_cornered, goose_can_force, obeys }
import ./solver { Solution }
import ./survey { Survey }
import ./trail { Trail, can_reach, no_step_leads_into_reach }
import ./village { Village }

part timetable_lemmas

// No game lasts long enough for a slower catch to count.
pub type Turns = Int where 0 <= it <= turn_limit

// The fewest turns that the goose needs from one corner, moving next, by who has been fed and then
// by where the baker is.
type Sheet = List<List<Turns?>>

// It has a sheet for each of the goose's corners that it covers, and the others are empty.
pub type Timetable {
  pub readonly village: ProofOnly<Village>,
  pub readonly crust: Corner?,
  sheets: List<Sheet>,
}
  claim are_sheets(@sheets, @village, @crust)

pub spec fn is_enough(turns: Int, fewest: Turns?) -> Bool {
  fewest is some(needed) and needed <= turns
}

spec fn are_sheets(sheets: [Sheet], village: Village, crust: Corner?) -> Bool {
  sheets.size == corner_count and every goose: Corner {
    sheets[goose].is_empty() or is_sheet(sheets[goose], village, crust, goose)
  }
}

spec fn is_sheet(sheet: [List<Turns?>], village: Village, crust: Corner?, goose: Corner) -> Bool {
  sheet.size == fed_count and every fed: Fed { is_row(sheet[fed], village, crust, fed, goose) }
}

spec fn is_row(row: [Turns?], village: Village, crust: Corner?, fed: Fed, goose: Corner) -> Bool {
  row.size == corner_count
    and every baker: Corner { is_fewest(row[baker], village, crust, fed, baker, goose) }
}

spec fn is_fewest(
  fewest: Turns?,
  village: Village,
  crust: Corner?,
  fed: Fed,
  baker: Corner,
  goose: Corner,
) -> Bool {
  every turns: Turns {
    goose_can_force(village, crust, fed, baker, goose, turns) == is_enough(turns, fewest)
  }
}

pub fn Timetable.new(solution: Solution, crust: Corner?, goose: Corner) -> Timetable {
  claim identical(result.village, solution.village)
  claim result.crust == crust and result.covers(goose)

  if crust is some(goal) {
    trail = Trail(solution.village, goal)
    if trail.steps_from(goose) is some(distance) {
      return Timetable {
        village: proof_only(solution.village),
        crust,
        sheets: lured_sheets(solution, trail, distance),
      }
    }

    proof a_crust_out_of_reach_changes_nothing(trail)
  }

  var sheets = List<Sheet>.filled(corner_count, [])
  sheets[goose] = free_sheet(solution, goose)
  Timetable { village: proof_only(solution.village), crust, sheets }
}

pub fn Timetable.covers(self, goose: Corner) -> Bool { not @sheets[goose].is_empty() }

fn free_sheet(solution: Solution, goose: Corner) -> Sheet {
  claim is_sheet(result, solution.village, none, goose)

  List.filled_by(
    fed_count,
    fed => List.filled_by(corner_count, baker => free_turns(solution, u8(fed), baker, goose)),
  )
}

fn free_turns(solution: Solution, fed: Fed, baker: Corner, goose: Corner) -> Turns? {
  claim is_fewest(result, solution.village, none, fed, baker, goose)

  fewest = try solution.turns_to_catch(fed, baker, goose)
  prove every turns: Turns {
    if fewest <= turns {
      goose_can_force(solution.village, none, fed, baker, goose, turns)
    }
  } by {
    solver.more_turns_lose_nothing(solution.village, fewest, turns)
  }

  Turns.of(fewest)
}

// These cover each corner that's no farther than this from the crust.
fn lured_sheets(solution: Solution, trail: Trail, distance: Size) -> List<Sheet> {
  proved require identical(trail.village, solution.village)
  claim are_sheets(result, solution.village, trail.goal) and reach_to(result, trail, distance)

  var sheets = List<Sheet>.filled(corner_count, [])
  sheets[trail.goal] = meal_sheet(solution, trail.goal)
  for steps in 0..distance {
    invariant are_sheets(sheets, solution.village, trail.goal) and reach_to(sheets, trail, steps)

    for from in 0..corner_count {
      invariant are_sheets(sheets, solution.village, trail.goal) and reach_to(sheets, trail, steps)
      invariant every done: Corner {
        if done < from and trail.steps_from(done) == steps + 1 { not sheets[done].is_empty() }
      }

      if trail.steps_from(from) == steps + 1 {
        sheets[from] = step_sheet(solution.survey, trail, sheets, from)
      }
    }
  }

  sheets
}

spec fn reach_to(sheets: [Sheet], trail: Trail, distance: Int) -> Bool {
  sheets.size == corner_count and every goose: Corner {
    if trail.steps_from(goose) is some(steps) and steps <= distance { not sheets[goose].is_empty() }
  }
}

// The goose is on the crust, and spends a turn eating it.
fn meal_sheet(solution: Solution, crust: Corner) -> Sheet {
  claim is_sheet(result, solution.village, crust, crust)

  free = free_sheet(solution, crust)
  village: ProofOnly<Village> = proof_only(solution.village)
  List.filled_by(
    fed_count,
    fed => List.filled_by(
      corner_count,
      baker => meal_turns(solution.survey, free, u8(fed), baker, crust, village),
    ),
  )
}

fn meal_turns(
  survey: Survey,
  free: Sheet,
  fed: Fed,
  baker: Corner,
  crust: Corner,
  village: ProofOnly<Village>,
) -> Turns? {
  proved require survey.describes(village) and is_sheet(free, village, none, crust)
  claim is_fewest(result, village, crust, fed, baker, crust)

  if fed == everybody { return none }
  Turns.of(1 + try best_escape(survey, free, fed, baker, crust, village, proof_only(none)))
}

// The goose is on its way, and `sheets` covers each corner that's a step nearer.
fn step_sheet(survey: Survey, trail: Trail, sheets: [Sheet], goose: Corner) -> Sheet {
  proved require survey.describes(trail.village) and are_sheets(sheets, trail.village, trail.goal)
  proved require trail.steps_from(goose) is some(steps)
    and steps > 0
    and reach_to(sheets, trail, steps - 1)
  claim is_sheet(result, trail.village, trail.goal, goose)

  nearer = survey.exits[goose].list.filter(to => trail.leads(goose, to))
  prove are_ways(nearer, trail.village, trail.goal, goose)
  prove every to in nearer { is_sheet(sheets[to], trail.village, trail.goal, to) }
  List.filled_by(
    fed_count,
    fed => List.filled_by(
      corner_count,
      baker => step_turns(survey, sheets, nearer, u8(fed), baker, goose, trail.village, trail.goal),
    ),
  )
}

// These are just the steps that the crust leaves the goose.
spec fn are_ways(ways: [Corner], village: Village, crust: Corner, goose: Corner) -> Bool {
  crust != goose and every to: Corner {
    ways.has(to) == (village.is_within_a_step(goose, to) and obeys(village, crust, goose, to))
  }
}

fn step_turns(
  survey: Survey,
  sheets: [Sheet],
  ways: [Corner],
  fed: Fed,
  baker: Corner,
  goose: Corner,
  village: ProofOnly<Village>,
  crust: Corner,
) -> Turns? {
  proved require survey.describes(village) and are_ways(ways, village, crust, goose)
  proved require sheets.size == corner_count
    and every to in ways { is_sheet(sheets[to], village, crust, to) }
  claim is_fewest(result, village, crust, fed, baker, goose)

  if fed == everybody { return none }
  if survey.exits[goose].set.has(baker) { return 1 }
  var fewest: Turns? = none
  for at, to in ways {
    invariant every turns: Turns {
      is_enough(turns, fewest)
        == any tried in ways[..at] { baker_is_cornered(village, crust, fed, baker, tried, turns) }
    }

    needed =
      best_escape(survey, sheets[to], fed, baker, to, village, proof_only(crust)) else continue
    fewest = min(needed, fewest else needed)
  }

  Turns.of(1 + try fewest)
}

// The turns that the goose needs if the baker moves next, and holds out as long as he can.
fn best_escape(
  survey: Survey,
  sheet: Sheet,
  fed: Fed,
  baker: Corner,
  goose: Corner,
  village: ProofOnly<Village>,
  crust: ProofOnly<Corner?>,
) -> Turns? {
  proved require survey.describes(village) and is_sheet(sheet, village, crust, goose)
  claim every turns: Turns {
    baker_is_cornered(village, crust, fed, baker, goose, turns) == is_enough(turns, result)
  }

  var most: Turns = 0
  exits = survey.exits[baker].list
  for at, to in exits {
    invariant every turns: Turns {
      (most <= turns) == every tried in exits[..at] {
        tried == goose
          or goose_can_force(village, crust, after_visit(village, fed, tried), tried, goose, turns)
      }
    }

    if to != goose { most = max(most, try sheet[survey.visits[fed][to]][to]) }
  }

  most
}

// The fewest turns in which the goose, moving next, can force a catch.
pub fn Timetable.turns_to_catch(self, fed: Fed, baker: Corner, goose: Corner) -> Turns? {
  require @covers(goose)
  claim every turns: Turns {
    goose_can_force(@village, @crust, fed, baker, goose, turns) == is_enough(turns, result)
  }

  @sheets[goose][fed][baker]
}

// The same, when it's the baker who moves next.
pub fn Timetable.turns_to_catch_after_his_move(
  self,
  survey: Survey,
  fed: Fed,
  baker: Corner,
  goose: Corner,
) -> Turns? {
  require @covers(goose)
  proved require survey.describes(@village)
  claim every turns: Turns {
    baker_is_cornered(@village, @crust, fed, baker, goose, turns) == is_enough(turns, result)
  }

  best_escape(survey, @sheets[goose], fed, baker, goose, @village, proof_only(@crust))
}
