// Shortest ways through the streets.
import ../rules/deliveries { is_fed }
import ../rules/game { Game }
import ../rules/grid { Corner, corner_count }
import ../rules/village { Village, house_count }

// This is longer than any real route.
pub const unreachable = 10_000

// The cost of getting from one corner to each. A step costs one, `gate_cost` more if it's
// through a shut gate, and `detour` more if it's onto a corner in `avoiding`.
pub fn distances(
  village: Village,
  from: Corner,
  gate_cost: Size,
  avoiding: [Corner] = [],
  detour: Size = unreachable,
) -> List<Int> {
  var costs = List.filled(corner_count, unreachable), pending = Deque<Corner>()
  costs[from] = 0
  pending.push_back(from)
  while pending.pop_front() is some(corner) {
    for next in grid.neighbors[corner] {
      street = village.street_between(corner, next)
      if street == :grass { continue }
      var cost = costs[corner] + 1
      if street == :shut_gate { cost += gate_cost }
      if avoiding.has(next) { cost += detour }
      if cost < costs[next] {
        costs[next] = cost
        pending.push_back(next)
      }
    }
  }

  costs
}

// The corners of the houses that are still waiting for bread.
pub fn hungry_doors(game: Game) -> List<Corner> {
  var doors = List<Corner>()
  for house in 0..house_count {
    if not is_fed(game.fed, house) { doors.push(game.village.sites[house]) }
  }

  doors
}
