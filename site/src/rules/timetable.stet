// How soon the goose can force a catch, allowing for a crust on the ground.
//
// A lured goose gets nearer the crust on each turn, and once it has eaten, the solver's answers
// hold again. So this starts from those, and works outward from the crust as far as the goose.
import ./deliveries { Fed, after_visit, everybody, fed_count }
import ./game { turn_limit }
import ./grid { Corner, corner_count }
import ./pursuit { baker_is_cornered, goose_can_force }
import ./solver { Solution }
import ./survey { Survey }
import ./trail { Trail, can_reach, is_a_step_nearer }
import ./village { Village }

// No game lasts long enough for a slower catch to count.
pub type Turns = Int where 0 <= it <= turn_limit

// The fewest turns that the goose needs from one corner, moving next, by who has been fed and then
// by where the baker is.
type Sheet = List<List<Turns?>>

// It has a sheet for each of the goose's corners that it covers, and the others are empty.
pub type Timetable {
  pub readonly village: ProofOnly<Village>,
  pub readonly crust: Corner?,
  sheets: List<Sheet>,
}
  claim are_sheets(@sheets, @village, @crust)

pub spec fn is_enough(turns: Int, fewest: Turns?) -> Bool {
  fewest is some(needed) and needed <= turns
}

spec fn are_sheets(sheets: [Sheet], village: Village, crust: Corner?) -> Bool {
  sheets.size == corner_count and every goose: Corner {
    sheets[goose].is_empty() or is_sheet(sheets[goose], village, crust, goose)
  }
}

spec fn is_sheet(sheet: [List<Turns?>], village: Village, crust: Corner?, goose: Corner) -> Bool {
  sheet.size == fed_count and every fed: Fed { is_row(sheet[fed], village, crust, fed, goose) }
}

spec fn is_row(row: [Turns?], village: Village, crust: Corner?, fed: Fed, goose: Corner) -> Bool {
  row.size == corner_count
    and every baker: Corner { is_fewest(row[baker], village, crust, fed, baker, goose) }
}

spec fn is_fewest(
  fewest: Turns?,
  village: Village,
  crust: Corner?,
  fed: Fed,
  baker: Corner,
  goose: Corner,
) -> Bool {
  every turns: Turns {
    goose_can_force(village, crust, fed, baker, goose, turns) == is_enough(turns, fewest)
  }
}

pub fn Timetable.new(solution: Solution, crust: Corner?, goose: Corner) -> Timetable {
  claim identical(result.village, solution.village)
  claim result.crust == crust and result.covers(goose)

  if crust is some(goal) {
    trail = Trail(solution.village, goal)
    if trail.steps_from(goose) is some(distance) {
      return Timetable {
        village: proof_only(solution.village),
        crust,
        sheets: lured_sheets(solution, trail, distance),
      }
    }
  }

  var sheets = List<Sheet>.filled(corner_count, [])
  sheets[goose] = free_sheet(solution, goose)
  Timetable { village: proof_only(solution.village), crust, sheets }
}

pub fn Timetable.covers(self, goose: Corner) -> Bool { not @sheets[goose].is_empty() }

fn free_sheet(solution: Solution, goose: Corner) -> Sheet {
  claim is_sheet(result, solution.village, none, goose)

  List.filled_by(
    fed_count,
    fed => List.filled_by(corner_count, baker => free_turns(solution, u8(fed), baker, goose)),
  )
}

fn free_turns(solution: Solution, fed: Fed, baker: Corner, goose: Corner) -> Turns? {
  claim is_fewest(result, solution.village, none, fed, baker, goose)

  Turns.of(try solution.turns_to_catch(fed, baker, goose))
}

// These cover each corner that's no farther than this from the crust.
fn lured_sheets(solution: Solution, trail: Trail, distance: Size) -> List<Sheet> {
  var sheets = List<Sheet>.filled(corner_count, [])
  sheets[trail.goal] = meal_sheet(solution, trail.goal)
  for steps in 0..distance {
    for from in 0..corner_count {
      if trail.steps_from(from) == steps + 1 {
        sheets[from] = step_sheet(solution, trail, sheets, from)
      }
    }
  }

  sheets
}

// The goose is on the crust, and spends a turn eating it.
fn meal_sheet(solution: Solution, crust: Corner) -> Sheet {
  claim is_sheet(result, solution.village, crust, crust)

  free = free_sheet(solution, crust)
  List.filled_by(fed_count, fed => List.filled_by(corner_count, baker => {
    if fed == everybody { return none }
    Turns.of(1 + try best_escape(solution.survey, free, u8(fed), baker, crust))
  }))
}

// The goose is on its way, and `sheets` covers each corner that's a step nearer.
fn step_sheet(solution: Solution, trail: Trail, sheets: [Sheet], goose: Corner) -> Sheet {
  exits = solution.survey.exits[goose]
  nearer = exits.list.filter(to => trail.leads(goose, to))
  List.filled_by(fed_count, fed => List.filled_by(corner_count, baker => {
    if fed == everybody { return none }
    if exits.set.has(baker) { return 1 }
    Turns.of(1 + try best_step(solution.survey, sheets, u8(fed), baker, nearer))
  }))
}

// The turns that the goose still needs after the best of these steps.
fn best_step(survey: Survey, sheets: [Sheet], fed: Fed, baker: Corner, steps: [Corner]) -> Turns? {
  var fewest: Turns? = none
  for to in steps {
    turns = best_escape(survey, sheets[to], fed, baker, to) else continue
    fewest = min(turns, fewest else turns)
  }

  fewest
}

// The turns that the goose needs if the baker moves next, and holds out as long as he can.
fn best_escape(survey: Survey, sheet: Sheet, fed: Fed, baker: Corner, goose: Corner) -> Turns? {
  var most: Turns = 0
  for to in survey.exits[baker].list {
    if to != goose { most = max(most, try sheet[survey.visits[fed][to]][to]) }
  }

  most
}

// The fewest turns in which the goose, moving next, can force a catch.
pub fn Timetable.turns_to_catch(self, fed: Fed, baker: Corner, goose: Corner) -> Turns? {
  require @covers(goose)
  claim every turns: Turns {
    goose_can_force(@village, @crust, fed, baker, goose, turns) == is_enough(turns, result)
  }

  @sheets[goose][fed][baker]
}

// The same, when it's the baker who moves next.
pub fn Timetable.turns_left(
  self,
  survey: Survey,
  fed: Fed,
  baker: Corner,
  goose: Corner,
) -> Turns? {
  require @covers(goose)
  claim if survey.describes(@village) {
    every turns: Turns {
      baker_is_cornered(@village, @crust, fed, baker, goose, turns) == is_enough(turns, result)
    }
  }

  best_escape(survey, @sheets[goose], fed, baker, goose)
}
