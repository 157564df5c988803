// Which corners are shaded. Nothing is kept from one call to the next, so shading can't outlive the
// streets, gates and crust that it was worked out for.
import ./deliveries { after_visit }
import ./game { Game, Move }
import ./grid { Corner, corner_count }
import ./pursuit { baker_is_cornered, goose_can_force }
import ./solver { solve }
import ./survey { Survey }
import ./timetable { Timetable }

// With the baker on this corner, the goose can force a catch within this many turns, and has that
// many left. He's taken to have just stepped there, unless he's there already and it's his turn,
// when he may still run.
pub spec fn is_trap(game: Game, corner: Corner, turns: Int) -> Bool {
  if game.is_over() or corner == game.goose or turns > game.turns_left(:goose) { return false }
  if corner == game.baker and game.turn == :baker {
    return baker_is_cornered(game.village, game.crust_corner(), game.fed, corner, game.goose, turns)
  }

  goose_can_force(
    game.village,
    game.crust_corner(),
    after_visit(game.village, game.fed, corner),
    corner,
    game.goose,
    turns,
  )
}

// For each corner, the fewest turns that the goose needs, or none if the corner isn't a trap.
pub fn shading(game: Game) -> List<Int?> {
  claim terminates
  claim never panics
  claim result.size == corner_count

  // A corner is shaded only when the goose can force a catch.
  claim every corner: Corner {
    if result[corner] is some(turns) { is_trap(game, corner, turns) }
  }

  // No trap is left looking safe, or looking slower than it is.
  claim every corner: Corner {
    every turns: Size {
      if is_trap(game, corner, turns) { result[corner] is some(fewest) and fewest <= turns }
    }
  }

  // No number promises a catch after the goose's 60th turn, and nothing is shaded once it's over.
  claim every corner: Corner {
    if result[corner] is some(turns) {
      not game.is_over() and turns >= 1 and game.turns_taken(:goose) + turns <= 60
    }
  }

  solution = solve(game.village)
  timetable = Timetable(solution, game.crust_corner(), game.goose)
  List.filled_by(corner_count, corner => trap_at(game, solution.survey, timetable, corner))
}

fn trap_at(game: Game, survey: Survey, timetable: Timetable, corner: Corner) -> Int? {
  proved require survey.describes(game.village) and identical(timetable.village, game.village)
  proved require timetable.crust == game.crust_corner() and timetable.covers(game.goose)
  claim if result is some(turns) { is_trap(game, corner, turns) }
  claim every turns: Size {
    if is_trap(game, corner, turns) { result is some(fewest) and fewest <= turns }
  }

  if game.is_over() or corner == game.goose { return none }
  needed = try if corner == game.baker and game.turn == :baker {
    timetable.turns_to_catch_after_his_move(survey, game.fed, corner, game.goose)
  } else {
    timetable.turns_to_catch(after_visit(game.village, game.fed, corner), corner, game.goose)
  }

  if needed <= game.turns_left(:goose) { needed } else { none }
}

// Whether a move is marked in red.
pub fn leaves_baker_trapped(game: Game, move: Move) -> Bool {
  require game.allows(move)
  claim terminates
  claim never panics

  // A trap is what the goose wants, so it's never warned off one.
  claim if game.turn == :goose { not result }

  // The baker is warned just when the goose could force a catch in time, with the gates and the
  // crust as he leaves them.
  claim if game.turn == :baker { result == is_lost(game.after(move)) }

  next = game.after(move)
  game.turn == :baker and shading(next)[next.baker] is not none
}

spec fn is_lost(game: Game) -> Bool {
  any turns: Size {
    turns <= game.turns_left(:goose)
      and goose_can_force(
        game.village,
        game.crust_corner(),
        game.fed,
        game.baker,
        game.goose,
        turns,
      )
  }
}
