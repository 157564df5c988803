// Every village is laid out on the same grid of triangles, so lanes never cross.
//
//      0   1   2   3   4   5
//    6   7   8   9  10  11  12
//     13  14  15  16  17  18
//   19  20  21  22  23  24  25
//     26  27  28  29  30  31

pub const corner_count = 32

// A corner owns the three lanes that lead east, southwest and southeast from it.
pub const slot_count = 3 * corner_count

// A short row and a long one together, measured in half lanes.
const columns = 13

pub type Corner = Int where 0 <= it < corner_count

pub table Direction | across: Int | down: Int {
  northwest         | -1          | -1
  northeast         | 1           | -1
  west              | -2          | 0
  east              | 2           | 0
  southwest         | -1          | 1
  southeast         | 1           | 1
}

pub fn row(corner: Corner) -> Int { (2 * corner + 1) / columns }

// Columns are half a lane apart, since each row is staggered against the last.
pub fn column(corner: Corner) -> Int { (2 * corner + 1) % columns }

pub fn are_neighbors(a: Corner, b: Corner) -> Bool {
  across = (column(a) - column(b)).abs()
  down = (row(a) - row(b)).abs()
  (across == 2 and down == 0) or (across == 1 and down == 1)
}

// A place where a street can run. It's the same lane from either end.
pub data Lane { low: Corner, high: Corner } where low < high and are_neighbors(low, high)

pub fn lane_between(a: Corner, b: Corner) -> Lane? {
  claim (result is not none) == are_neighbors(a, b)
  claim if result is some(lane) { lane.joins(a, b) }

  if not are_neighbors(a, b) { return none }
  Lane { low: min(a, b), high: max(a, b) }
}

pub fn Lane.joins(self, a: Corner, b: Corner) -> Bool {
  (@low == a and @high == b) or (@low == b and @high == a)
}

// The lane's position in a list that has something for each lane.
pub fn Lane.slot(self) -> Int {
  claim 0 <= result < slot_count

  3 * @low + match @high - @low {
    1 => 0
    6 => 1
    else => 2
  }
}

pub proof fn slots_are_distinct(a: Lane, b: Lane) { claim (a.slot() == b.slot()) == (a == b) }

pub const all_corners: List<Corner> = list_corners()
pub const all_lanes: List<Lane> = list_lanes()

pub const neighbors: List<List<Corner>> =
  all_corners.map(a => all_corners.filter(b => are_neighbors(a, b)))

// Where each slot's lane is in `all_lanes`, which tells the proof where to look.
const lane_positions: List<Int> =
  List.filled_by(slot_count, slot => all_lanes.count(lane => lane.slot() < slot))

pub proof fn lists_are_complete() {
  claim every lane: Lane { all_lanes.has(lane) } by {
    prove 0 <= lane_positions[lane.slot()] < all_lanes.size
    prove all_lanes[lane_positions[lane.slot()]] == lane
  }

  claim neighbors.size == corner_count
  claim every a: Corner {
    every b: Corner { neighbors[a].has(b) == are_neighbors(a, b) }
  }
}

fn list_corners() -> List<Corner> {
  var corners = List<Corner>()
  for corner in 0..corner_count { corners.push(corner) }
  corners
}

fn list_lanes() -> List<Lane> {
  all_corners.flat_map(low => all_corners[low..].filter_map(high => lane_between(low, high)))
}

// Returns none at the edge of the grid.
pub fn neighbor(from: Corner, direction: Direction) -> Corner? {
  all_corners.first_where(to => direction_between(from, to) == direction)
}

pub fn direction_between(from: Corner, to: Corner) -> Direction? {
  (across, down) = (column(to) - column(from), row(to) - row(from))
  Direction.all.first_where(direction => direction.across == across and direction.down == down)
}

// A letter for the row and a number along it, from "A1" to "E6".
pub fn name(corner: Corner) -> Text {
  letter = ["A", "B", "C", "D", "E"][row(corner)]
  "{letter}{column(corner) / 2 + 1}"
}

pub fn Lane.name(self) -> Text { "{name(@low)}-{name(@high)}" }
