// The streets and their gates.
import ../rules/grid { Direction, Lane }
import ../rules/village { Village }
import ./layout { middle, outline, position }

// Everywhere that a street could run.
pub view Guides() {
  <path d={outline(grid.all_lanes)} stroke="#fffa" stroke-width="3" stroke-dasharray="7 7"/>
}

pub view Streets(village: Village) {
  live lanes = grid.all_lanes.filter(lane => village.street(lane) != :grass)

  // A corner with no street is a worn patch of grass, which shows where one could start.
  for corner in grid.all_corners {
    <circle cx={position(corner).x} cy={position(corner).y} r="13" fill="#dbe6ad"/>
  }

  // All the verges go down before any paving, so that streets merge where they meet.
  <Paving lanes={@lanes} color="#b7a26c" margin={2.5}/>
  <Paving lanes={@lanes} color="#f3e4bb" margin={0.0}/>
}

view Paving(lanes: [Lane], color: Literal, margin: F64) {
  <path class="streets" d={outline(lanes)} stroke={color} stroke-width={19.0 + 2.0 * margin}/>
  for corner in grid.all_corners {
    if not lanes.any(lane => lane.low == corner or lane.high == corner) { continue }
    <circle cx={position(corner).x} cy={position(corner).y} r={20.0 + margin} fill={color}/>
  }
}

pub view Gates(village: Village) {
  for lane in grid.all_lanes key lane.slot() {
    street = village.street(lane)
    if street is :grass | :paved { continue }
    at = middle(lane)
    (across, down) = slant(grid.direction_between(lane.low, lane.high))
    <g transform="matrix({across} {down} 0 1 {at.x} {at.y + 6.0})" data-gate={lane.name()}>
      <Gate is_shut={street == :shut_gate}/>
    </g>
  }
}

// A gate's posts stay upright, and the line between them slants so as to cross the street.
fn slant(street_direction: Direction?) -> (F64, F64) {
  match street_direction {
    some(:southeast) => (0.95, -0.3)
    some(:southwest) => (0.95, 0.3)
    else => (0.72, 0.72)
  }
}

pub view Gate(is_shut: Bool) {
  <g class="gate" class.shut={is_shut} stroke="#43302b" stroke-width="1.4" stroke-linejoin="round">
    for side in [1, -1] {
      <g transform="scale({side} 1) translate(-19 0)">
        <g class="leaf" stroke-width="0.9">
          <path d="M0-15h19v10h-19z"/>
          <path d="M4 0v-18l2.5-3l2.5 3v18zM9 0v-20l2.5-3l2.5 3v20zM14 0v-22l2.5-3l2.5 3v22z"/>
        </g>
        <path d="M-3 2v-24h6v24z" fill="#9a6a42"/>
        <circle cy="-24" r="4" fill="#9a6a42"/>
      </g>
    }
  </g>
}
