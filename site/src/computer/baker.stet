// The computer's baker. A perfect one would circle a loop for ever, so this one gets careless as
// his bread cools, and that's the goose's chance.
import ../rules/game { Game, Move }
import ../rules/grid { Corner }
import ./atlas { Atlas, Outlook }
import ./observations { Observations }
import ./routes { Corners, ShutGates, distances, hungry_doors, unreachable }
import ./sitter

const keenest_foresight = 6
const turns_to_lose_foresight = 2

// If no way is clear of the goose, he'll go this much farther to miss a corner that it guards.
const detour = 6

// This is more than any open way costs, so he only goes to wait at a gate if there's none.
const gate_cost = grid.corner_count * (1 + detour)

// He notices a trap if it would close within this many of the goose's turns.
pub fn foresight(idle_turns: Size) -> Int {
  max(1, keenest_foresight - idle_turns / turns_to_lose_foresight)
}

pub fn choose(game: Game, seen: Observations, edit atlas: Atlas) -> Move {
  require game.turn == :baker and not game.is_over()

  // A move that was refused would leave the person waiting for ever.
  claim game.allows(result)

  planned_move(game, seen, edit atlas) else best_of(game.moves(), game, seen, edit atlas)
}

// The next move of a plan to get round a goose that sits at a post, with the crust if he needs it.
// Returns none if he has no such plan, or does better to take each move as it comes.
fn planned_move(game: Game, seen: Observations, edit atlas: Atlas) -> Move? {
  require game.turn == :baker and not game.is_over()
  claim if result is some(move) { game.allows(move) }

  post = try seen.post
  is_racing = game.is_lured() or game.goose != post

  // A clear way comes first. The plan may begin with another door, and he'd dither between the two
  // if the goose only waited now and then.
  if not is_racing and clear_distance(game, seen.haunts) != unreachable { return none }

  move = try sitter.way_round(game, post)
  if not game.allows(move) { return none }

  // While the goose is drawn off, or to draw it off, he has no time to be careful.
  if is_racing or move is :toss(_) { return move }
  if fright(atlas.outlook(game.after(move)), seen) == 0 { move } else { none }
}

// How a move leaves him. Less is better, and each field only breaks a tie in those above it.
data Rank {
  // He keeps out of the traps that he notices.
  fright: Int,
  // He doesn't shut himself off from a house.
  doors_cut_off: Int,
  // He delivers if he can.
  loaves: Int,
  // He takes a way that's clear of the goose, however long it is.
  clear_distance: Int,
  // Failing that, he tries an open way past the goose, and last of all one through a shut gate.
  risky_distance: Int,
  // If it costs him nothing, he lengthens his lead, as by shutting a gate.
  minus_lead: Int,
}

Rank is Ordered

fn rank(next: Game, seen: Observations, edit atlas: Atlas) -> Rank {
  outlook = atlas.outlook(next)
  Rank {
    fright: fright(outlook, seen),
    doors_cut_off: doors_cut_off(next),
    loaves: next.loaves,
    clear_distance: clear_distance(next, seen.haunts),
    risky_distance: risky_distance(next),
    minus_lead: -outlook.lead,
  }
}

// The move that ranks best. He keeps the crust, unless that move leaves him in a trap that he
// notices and a toss would get him clear out of it.
pub fn best_of(moves: [Move], game: Game, seen: Observations, edit atlas: Atlas) -> Move {
  require not moves.is_empty()
  claim moves.has(result)

  without_tosses = moves.filter(move => move is not :toss(_))
  best = without_tosses.min_by(move => rank(game.after(move), seen, edit atlas)) else moves[0]
  if fright(atlas.outlook(game.after(best)), seen) == 0 { return best }
  moves.first_where(move => move is :toss(_) and atlas.outlook(game.after(move)).catch_in is none)
    else best
}

// It's 0 unless he notices a trap, and greater the sooner that would close. He doesn't ask whether
// the goose has the turns left for it.
fn fright(outlook: Outlook, seen: Observations) -> Int {
  outlook.catch_in.map(turns => max(0, foresight(seen.idle_turns) + 1 - turns)) else 0
}

// The doors that he can't reach unless the goose chooses to open a gate.
fn doors_cut_off(game: Game) -> Int {
  costs = distances(game.village, game.baker, shut_gates: :impassable)
  hungry_doors(game).count(door => costs[door] == unreachable)
}

// How far a waiting house is by an open way that never comes within a step of the goose or its
// haunts. If he only minded where the goose is now, he'd turn back each time that it paced.
fn clear_distance(game: Game, haunts: [Corner]) -> Int {
  guarded = within_a_step(game, haunts + [game.goose])
  distance_to_nearest_door(game, shut_gates: :impassable, corners: :forbidden(guarded))
}

// How far one is by any street, with extra for each shut gate and each corner beside the goose.
fn risky_distance(game: Game) -> Int {
  guarded = within_a_step(game, [game.goose])
  distance_to_nearest_door(
    game,
    shut_gates: :extra_cost(gate_cost),
    corners: :discouraged(guarded, extra_cost: detour),
  )
}

// It's 0 once every house is fed.
fn distance_to_nearest_door(game: Game, shut_gates: ShutGates, corners: Corners) -> Int {
  costs = distances(game.village, game.baker, shut_gates, corners)
  hungry_doors(game).map(door => costs[door]).min() else 0
}

fn within_a_step(game: Game, corners: [Corner]) -> List<Corner> {
  grid.all_corners.filter(to => corners.any(from => game.village.is_within_a_step(from, to)))
}
