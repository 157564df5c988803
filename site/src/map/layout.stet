// Where things are in the picture.
import ../rules/grid { Corner, Lane }

pub const width = 980.0
pub const height = 690.0

const column_width = 70.0
const row_height = 123.0

pub data Point { x: F64, y: F64 }

pub fn Point.distance_to(self, other: Point) -> F64 { (other.x - @x).hypot(other.y - @y) }

pub fn Point.toward(self, other: Point, fraction: F64) -> Point {
  Point { x: @x + (other.x - @x) * fraction, y: @y + (other.y - @y) * fraction }
}

pub fn Point.percent_across(self) -> F64 { @x / width * 100.0 }

pub fn Point.percent_down(self) -> F64 { @y / height * 100.0 }

// Each corner is nudged off the grid, so the village looks as if it grew.
pub fn position(corner: Corner) -> Point {
  Point {
    x: 70.0 + column_width * F64(grid.column(corner)) + F64(corner * 37 % 17 - 8),
    y: 132.0 + row_height * F64(grid.row(corner)) + F64(corner * 53 % 15 - 7),
  }
}

pub fn middle(lane: Lane) -> Point { position(lane.low).toward(position(lane.high), 0.5) }

// SVG path data with a line for each lane.
pub fn outline(lanes: [Lane]) -> Text {
  lines = lanes.map(lane => {
    (from, to) = (position(lane.low), position(lane.high))
    "M{from.x.to_fixed(0)} {from.y.to_fixed(0)}L{to.x.to_fixed(0)} {to.y.to_fixed(0)}"
  })

  lines.join("")
}
