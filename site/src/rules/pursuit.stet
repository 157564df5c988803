// What it means for the goose to force a catch "with the gates as they stand": each of them may
// step or wait, and nobody shuts a gate or honks. This is never run. The solver is proved against
// it.
import ./deliveries { Fed, after_visit, everybody }
import ./grid { Corner }
import ./village { Village }

// It's the goose's turn, and it can catch the baker within this many turns, whatever he does. Once
// he has delivered his last loaf, it's too late.
pub spec fn goose_can_force(
  village: Village,
  fed: Fed,
  baker: Corner,
  goose: Corner,
  turns: Int,
) -> Bool {
  decreases (turns, 0)

  turns > 0 and fed != everybody and any to: Corner {
    village.is_within_a_step(goose, to)
      and (to == baker or baker_is_cornered(village, fed, baker, to, turns - 1))
  }
}

// It's the baker's turn, and wherever he goes, the goose can then force a catch in this many turns.
pub spec fn baker_is_cornered(
  village: Village,
  fed: Fed,
  baker: Corner,
  goose: Corner,
  turns: Int,
) -> Bool {
  decreases (turns, 1)

  turns >= 0 and every to: Corner {
    if village.is_within_a_step(baker, to) and to != goose {
      goose_can_force(village, after_visit(village, fed, to), to, goose, turns)
    }
  }
}
