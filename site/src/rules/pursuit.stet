// What it means for the goose to force a catch "with the gates and the crust as they stand": each
// of them may step or wait, a lured goose goes to the crust and eats it, and nobody shuts a gate,
// honks or tosses. This is never run. The solver is proved against it.
//
// `crust` is the corner that the crust lies on, or none if it isn't on the ground.
import ./deliveries { Fed, after_visit, everybody }
import ./grid { Corner }
import ./trail { can_reach, is_a_step_nearer }
import ./village { Village }

// It's the goose's turn, and it can catch the baker within this many turns, whatever he does. Once
// he has delivered his last loaf, it's too late.
pub spec fn goose_can_force(
  village: Village,
  crust: Corner?,
  fed: Fed,
  baker: Corner,
  goose: Corner,
  turns: Int,
) -> Bool {
  decreases (turns, 0)

  if turns <= 0 or fed == everybody { return false }
  if crust == goose {
    return baker_is_cornered(village, none, fed, baker, goose, turns - 1)
  }

  any to: Corner {
    village.is_within_a_step(goose, to)
      and (to == baker
        or (obeys(village, crust, goose, to)
          and baker_is_cornered(village, crust, fed, baker, to, turns - 1)))
  }
}

// It's the baker's turn, and wherever he goes, the goose can then force a catch in this many turns.
pub spec fn baker_is_cornered(
  village: Village,
  crust: Corner?,
  fed: Fed,
  baker: Corner,
  goose: Corner,
  turns: Int,
) -> Bool {
  decreases (turns, 1)

  turns >= 0 and every to: Corner {
    if village.is_within_a_step(baker, to) and to != goose {
      goose_can_force(village, crust, after_visit(village, fed, to), to, goose, turns)
    }
  }
}

// A goose that could walk to the crust has to get a step nearer to it.
pub spec fn obeys(village: Village, crust: Corner?, from: Corner, to: Corner) -> Bool {
  goal = crust else return true
  not can_reach(village, from, goal) or is_a_step_nearer(village, from, to, goal)
}
