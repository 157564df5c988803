// What's laid over the map while someone is drawing.
import ../map/layout { Point, middle, position }
import ../map/target { Target }
import ../play/chase
import ../play/commentary { landmark_name }
import ../rules/grid
import ../rules/village { Street }
import ./easel

table describe(street: Street) -> Str {
  :grass     => "Grass"
  :paved     => "Street"
  :open_gate => "Open gate"
  :shut_gate => "Shut gate"
}

pub view DrawTargets() {
  if easel.tool.is_brush() {
    <div
      class="brush"
      on.pointerdown={if event.button == 0 { easel.begin_stroke(event.id, point_of(event)) }}
      on.pointermove={easel.extend_stroke(event.id, point_of(event))}
      on.pointerup={easel.end_stroke(event.id)}
      on.pointercancel={easel.end_stroke(event.id)}
    >
      <LaneTargets/>
    </div>
  } else if easel.tool == :gate {
    <LaneTargets/>
  } else {
    <CornerTargets/>
  }
}

fn point_of(event: PointerEvent) -> Point {
  Point { x: event.x * layout.width / event.width, y: event.y * layout.height / event.height }
}

view LaneTargets() {
  for lane in grid.all_lanes key lane.slot() {
    <Target
      at={middle(lane)}
      class="dot"
      aria-label="{describe(chase.village.street(lane))} {lane.name()}"
      on.click={easel.press_lane(lane)}
    ></Target>
  }
}

view CornerTargets() {
  for corner in grid.all_corners {
    occupant = chase.village.landmark_at(corner)
    if easel.held is none and occupant is none { continue }
    label = match (easel.held, occupant) {
      (none, some(landmark)) => "Pick up the {landmark_name(landmark)}"
      else => "Put it at {grid.name(corner)}"
    }
    <Target
      at={position(corner)}
      class="plot"
      class.built={occupant is not none}
      class.held={occupant == easel.held}
      aria-label={label}
      on.click={easel.press_corner(corner)}
    ></Target>
  }
}
