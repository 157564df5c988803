// The computer's baker. A perfect one would circle a loop for ever, so this one gets careless as
// his bread cools, and that's the goose's chance.
import ../rules/game { Game, Move }
import ../rules/grid
import ./atlas { Atlas }
import ./routes { distances, hungry_doors, unreachable }

const keenest_foresight = 6
const turns_to_lose_foresight = 2

// He'll go this much farther to stay clear of the goose, or of a gate that he can't open.
const detour = 6

// He notices a trap if it would close within this many of the goose's turns. `idle_turns` is how
// many turns he has had since his last delivery.
pub fn foresight(idle_turns: Size) -> Int {
  max(1, keenest_foresight - idle_turns / turns_to_lose_foresight)
}

// He keeps out of the traps that he notices, heads for the nearest door, and shuts a gate if that
// holds the goose up and costs him nothing.
pub fn choose(game: Game, idle_turns: Size, edit atlas: Atlas) -> Move {
  require game.turn == :baker and not game.is_over()

  // A move that was refused would leave the person waiting for ever.
  claim game.allows(result)

  best = game.moves().filter(move => move is not :toss(_)).min_by(move => {
    next = game.after(move)
    outlook = atlas.outlook(next)
    fright = outlook.catch_in.map(turns => max(0, foresight(idle_turns) + 1 - turns)) else 0
    (fright, doors_cut_off(next), next.loaves, way_to_next_door(next), -outlook.lead)
  })

  best else panic("waiting is always allowed")
}

// The doors that he can't reach unless the goose chooses to open a gate.
fn doors_cut_off(game: Game) -> Int {
  costs = distances(game.village, game.baker, unreachable)
  hungry_doors(game).count(door => costs[door] == unreachable)
}

fn way_to_next_door(game: Game) -> Int {
  guarded = grid.all_corners.filter(corner => game.village.is_within_a_step(game.goose, corner))
  costs = distances(game.village, game.baker, detour, avoiding: guarded)
  hungry_doors(game).map(door => costs[door]).min() else 0
}
