// Shortest ways through the streets.
import ../rules/deliveries { is_fed }
import ../rules/game { Game }
import ../rules/grid { Corner, corner_count }
import ../rules/village { Village, house_count }

// This stands for the cost of a corner that no route leads to, and is more than any real cost.
pub const unreachable = 10_000

// What a route makes of a shut gate.
pub type ShutGates = ignored | extra_cost(Size) | impassable

// What a route makes of stepping onto certain corners. It may start on one.
pub type Corners = all_alike | forbidden(List<Corner>) | discouraged(List<Corner>, extra_cost: Size)

// The least cost of getting from one corner to each. A plain step costs one.
pub fn distances(
  village: Village,
  from: Corner,
  shut_gates: ShutGates,
  corners: Corners = :all_alike,
) -> List<Int> {
  var costs = List.filled(corner_count, unreachable), pending = Deque<Corner>()
  costs[from] = 0
  pending.push_back(from)
  while pending.pop_front() is some(corner) {
    for next in grid.neighbors[corner] {
      street = village.street_between(corner, next)
      if street == :grass { continue }
      var cost = costs[corner] + 1
      if street == :shut_gate {
        match shut_gates {
          :ignored => {}
          :extra_cost(extra) => cost += extra
          :impassable => continue
        }
      }

      match corners {
        :all_alike => {}
        :forbidden(listed) => if listed.has(next) { continue }
        :discouraged(listed, extra) => if listed.has(next) { cost += extra }
      }

      if cost < costs[next] {
        costs[next] = cost
        pending.push_back(next)
      }
    }
  }

  costs
}

// The corners of the houses that are still waiting for bread.
pub fn hungry_doors(game: Game) -> List<Corner> {
  var doors = List<Corner>()
  for house in 0..house_count {
    if not is_fed(game.fed, house) { doors.push(game.village.sites[house]) }
  }

  doors
}
