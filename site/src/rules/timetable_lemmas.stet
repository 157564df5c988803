// Why the solver's answers hold for a goose that can't walk to the crust.
part of timetable

proof fn a_crust_out_of_reach_changes_nothing(trail: Trail) {
  claim every turns: Turns { is_ignored(trail.village, trail.goal, turns) }

  prove every turns: Turns { is_ignored(trail.village, trail.goal, turns) } by {
    stays_ignored(trail, turns)
  }
}

// Wherever the goose can't reach the crust, it can force just what it could with none.
spec fn is_ignored(village: Village, crust: Corner, turns: Int) -> Bool {
  every goose: Corner {
    every fed: Fed {
      every baker: Corner {
        can_reach(village, goose, crust)
          or goose_can_force(village, crust, fed, baker, goose, turns)
            == goose_can_force(village, none, fed, baker, goose, turns)
      }
    }
  }
}

proof fn stays_ignored(trail: Trail, turns: Int) {
  require turns >= 0
  claim is_ignored(trail.village, trail.goal, turns)

  if turns > 0 {
    stays_ignored(trail, turns - 1)
    no_step_leads_into_reach(trail)
    prove every goose: Corner {
      every fed: Fed {
        every baker: Corner {
          can_reach(trail.village, goose, trail.goal)
            or baker_is_cornered(trail.village, trail.goal, fed, baker, goose, turns - 1)
              == baker_is_cornered(trail.village, none, fed, baker, goose, turns - 1)
        }
      }
    }
  }
}
