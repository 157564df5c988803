// Where the tag of a gate's control goes. On a phone a tag is larger than its gate, so it stands to
// one side, between the rows of rings.
import ../map/layout { Point, middle, position }
import ../rules/game { Game }
import ../rules/grid { Lane }

// The numbers say about where the middle of a phone's tag is, from the middle of its lane.
pub table TagSide | across: F64 | down: F64 {
  left            | -70.0       | 0.0
  right           | 70.0        | 0.0
  below           | 0.0         | 50.0
  above           | 0.0         | -60.0
}

// How far the middle of a tag has to be from a gate's or another tag's, across or else down.
const gate_room = Point { x: 55.0, y: 45.0 }
const tag_room = Point { x: 85.0, y: 45.0 }

// Gives a side to each of these gates that has room on one.
pub fn sides(game: Game, tagged: [Lane]) -> Map<Lane, TagSide> {
  gates = game.village.lanes_with(:open_gate) + game.village.lanes_with(:shut_gate)
  var sides = Map<Lane, TagSide>()
  for lane in tagged {
    is_level = grid.row(lane.low) == grid.row(lane.high)
    choices: List<TagSide> = if is_level { [:below, :above] } else { [:left, :right] }
    free = choices.filter(side => {
      at = spot(lane, side)
      is_on_map(at)
        and gates.all(gate => gate == lane or are_apart(at, middle(gate), gate_room))
        and sides.all((other, its_side) => are_apart(at, spot(other, its_side), tag_room))
    })

    // The side that's away from the mover leaves more room for the tags of other gates.
    sides[lane] =
      free.max_by(side => spot(lane, side).distance_to(position(game.mover()))) else continue
  }

  sides
}

fn spot(lane: Lane, side: TagSide) -> Point {
  Point { x: middle(lane).x + side.across, y: middle(lane).y + side.down }
}

fn is_on_map(at: Point) -> Bool {
  gate_room.x < at.x < layout.width - gate_room.x and at.y < layout.height - gate_room.y
}

fn are_apart(a: Point, b: Point, room: Point) -> Bool {
  (a.x - b.x).abs() > room.x or (a.y - b.y).abs() > room.y
}
