// Trees, sheep and flowers, which have no part in the game. They fill the gaps between the lanes.
import ../rules/grid
import ../rules/village { Village }
import ./layout { Point, middle, position }

pub view Scenery(village: Village) {
  <g fill="#bad98a">
    <ellipse cx="230" cy="190" rx="270" ry="150"/>
    <ellipse cx="740" cy="500" rx="300" ry="160"/>
    <ellipse cx="820" cy="60" rx="170" ry="90"/>
    <ellipse cx="110" cy="650" rx="200" ry="90"/>
  </g>

  gates = (village.lanes_with(:open_gate) + village.lanes_with(:shut_gate)).map(middle)

  for corner in grid.all_corners {
    at = position(corner)
    (above, below) = (Point { ..at, y: at.y - 80.0 }, Point { ..at, y: at.y + 82.0 })
    if village.landmark_at(corner) is none and is_clear_of(gates, above) {
      <Ornament at={above} kind={corner * 7 % 11}/>
    }
    if grid.neighbor(corner, :southeast) is not none and is_clear_of(gates, below) {
      <Ornament at={below} kind={corner * 5 % 17}/>
    }
  }
}

fn is_clear_of(gates: [Point], spot: Point) -> Bool {
  gates.all(gate => gate.distance_to(spot) > 56.0)
}

view Ornament(at: Point, kind: Int) {
  <g transform="translate({at.x} {at.y})">
    match kind {
      0 | 5 => <Tree leaves="#6ca556" fruit="#6ca556"/>
      1 => <Tree leaves="#7fb257" fruit="#dd6a50"/>
      2 | 7 => <Flowers/>
      3 => <Sheep/>
      4 | 6 | 8 => <path
        d="M-9 4l-3-7M-6 4v-9M-3 4l3-7M9 10l-2-6M12 10l2-7"
        stroke="#86b25f"
        stroke-width="2"
        stroke-linecap="round"
      />
      else => {}
    }
  </g>
}

view Tree(leaves: Literal, fruit: Literal) {
  <ellipse cy="19" rx="15" ry="4" fill="#0002"/>
  <path d="M0 5v14" stroke="#8a6543" stroke-width="5"/>
  <path d="M-11 10c-13-2-12-16-4-18c0-18 28-18 29-1c10 3 9 18-3 19z" fill={leaves}/>
  <path d="M-9-9q3-8 11-7" fill="none" stroke="#fff4" stroke-width="3" stroke-linecap="round"/>
  <path d="M-9 2h0M3-6h0M10 3h0" stroke={fruit} stroke-width="5" stroke-linecap="round"/>
}

view Flowers() {
  <g stroke-linecap="round">
    <path d="M-11 2h0M3-8h0M9 7h0" stroke="#fffdf2" stroke-width="9"/>
    <path d="M-11 2h0M3-8h0M9 7h0" stroke="#f0bf3a" stroke-width="3.5"/>
  </g>
}

view Sheep() {
  <path d="M-6 5v7M5 5v7" stroke="#6b625b" stroke-width="2.5" stroke-linecap="round"/>
  <path d="M-8 7c-8-1-7-11-1-11c2-6 8-5 9-3c4-3 9-1 9 3c6 2 4 11-2 11z" fill="#efead8"/>
  <ellipse cx="-12" cy="2" rx="4" ry="5" fill="#6b625b"/>
}
