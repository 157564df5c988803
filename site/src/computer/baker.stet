// The computer's baker. A perfect one would circle a loop for ever, so this one gets careless as
// his bread cools, and that's the goose's chance.
import ../rules/game { Game, Move }
import ../rules/grid { Corner }
import ./atlas { Atlas, Outlook }
import ./routes { distances, hungry_doors, unreachable }
import ./sitter

const keenest_foresight = 6
const turns_to_lose_foresight = 2

// If no way is clear of the goose, he'll go this much farther to miss a corner that it guards.
const detour = 6

// This is more than any open way costs, so he only goes to wait at a gate if there's none.
const gate_cost = grid.corner_count * (1 + detour)

// He notices a trap if it would close within this many of the goose's turns. `idle_turns` is how
// many turns he has had since his last delivery.
pub fn foresight(idle_turns: Size) -> Int {
  max(1, keenest_foresight - idle_turns / turns_to_lose_foresight)
}

// He takes each move as it comes while he has a clear way to a door. When he hasn't, he plans his
// way round a goose that's sitting at `post`, with the crust if he needs it.
pub fn choose(
  game: Game,
  idle_turns: Size,
  edit atlas: Atlas,
  post: Corner? = none,
  haunts: [Corner] = [],
) -> Move {
  require game.turn == :baker and not game.is_over()

  // A move that was refused would leave the person waiting for ever.
  claim game.allows(result)

  if post is some(corner) {
    // While the goose is drawn off, he has no time to be careful.
    is_racing = game.is_lured() or game.goose != corner

    // The plan may begin with another door, and he'd dither if the goose only waited now and then.
    needs_plan = is_racing or clear_way_to_next_door(game, haunts) == unreachable
    if needs_plan and sitter.way_round(game, corner) is some(move) and game.allows(move) {
      if is_racing or move is :toss(_) { return move }
      if fright(atlas.outlook(game.after(move)), idle_turns) == 0 { return move }
    }
  }

  best_of(game.moves(), game, idle_turns, edit atlas, haunts: haunts)
}

// He keeps out of the traps that he notices, heads for the nearest door, and shuts a gate if that
// holds the goose up and costs him nothing. He tosses the crust to get out of a trap.
pub fn best_of(
  moves: [Move],
  game: Game,
  idle_turns: Size,
  edit atlas: Atlas,
  haunts: [Corner] = [],
) -> Move {
  require not moves.is_empty()
  claim moves.has(result)

  best = moves.filter(move => move is not :toss(_)).min_by(move => {
    next = game.after(move)
    outlook = atlas.outlook(next)
    (
      fright(outlook, idle_turns),
      doors_cut_off(next),
      next.loaves,
      clear_way_to_next_door(next, haunts),
      way_to_next_door(next),
      -outlook.lead,
    )
  }) else moves[0]

  if fright(atlas.outlook(game.after(best)), idle_turns) == 0 { return best }
  moves.first_where(move => move is :toss(_) and atlas.outlook(game.after(move)).catch_in is none)
    else best
}

fn fright(outlook: Outlook, idle_turns: Size) -> Int {
  outlook.catch_in.map(turns => max(0, foresight(idle_turns) + 1 - turns)) else 0
}

// The doors that he can't reach unless the goose chooses to open a gate.
fn doors_cut_off(game: Game) -> Int {
  costs = distances(game.village, game.baker, shut_gates: :impassable)
  hungry_doors(game).count(door => costs[door] == unreachable)
}

// An open way that never comes within a step of the goose or its haunts, however long it is. If he
// only minded where the goose is now, he'd turn back each time that it paced.
fn clear_way_to_next_door(game: Game, haunts: [Corner]) -> Int {
  guarded = within_a_step(game, haunts + [game.goose])
  next_door(
    game,
    distances(game.village, game.baker, shut_gates: :impassable, corners: :forbidden(guarded)),
  )
}

fn way_to_next_door(game: Game) -> Int {
  guarded = within_a_step(game, [game.goose])
  next_door(
    game,
    distances(
      game.village,
      game.baker,
      shut_gates: :extra_cost(gate_cost),
      corners: :discouraged(guarded, extra_cost: detour),
    ),
  )
}

fn within_a_step(game: Game, corners: [Corner]) -> List<Corner> {
  grid.all_corners.filter(to => corners.any(from => game.village.is_within_a_step(from, to)))
}

fn next_door(game: Game, costs: [Int]) -> Int {
  hungry_doors(game).map(door => costs[door]).min() else 0
}
