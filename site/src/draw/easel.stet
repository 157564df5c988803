// The state of the drawing tools. Each edit goes straight into the village that's being played.
import widgets/shortcuts { Command }
import ../map/layout { Point }
import ../play/chase
import ../rules/grid { Corner, Lane }
import ../rules/village { Landmark }
import ../villages/places
import ./tools { Tool, lanes_brushed }

pub type Action = undo | redo

pub const commands: List<Command<Action>> = [
  Command { id: Action.undo, label: "Undo", keys: "mod+z" },
  Command { id: Action.redo, label: "Redo", keys: "mod+shift+z" },
]

data Stroke { pointer: Int, last: Point, has_marked: Bool = false }

pub var tool = Tool.street
pub var held: Landmark? = none
var stroke: Stroke? = none

pub fn pick(chosen: Tool) {
  put_down()
  @tool = chosen
}

// Ends whatever was half done.
pub fn put_down() {
  @held = none
  @stroke = none
}

pub fn run(chosen: Action) {
  put_down()
  match chosen {
    :undo => places.go_back()
    :redo => places.go_forward()
  }
}

pub fn press_lane(lane: Lane) { places.revise(@tool.applied(chase.village, [lane])) }

pub fn clear_streets() {
  places.revise(Tool.erase.applied(chase.village, grid.all_lanes))
}

// The first press picks a landmark up, and the second puts it down.
pub fn press_corner(corner: Corner) {
  var village = copy chase.village
  if @held is some(landmark) {
    village.move_landmark(landmark, corner)
    places.revise(village)
    @held = none
  } else {
    @held = village.landmark_at(corner)
  }
}

pub fn begin_stroke(pointer: Int, at: Point) {
  @stroke = Stroke { pointer, last: at }
  extend_stroke(pointer, at)
}

// However many streets a stroke marks, it's one step to undo.
pub fn extend_stroke(pointer: Int, to: Point) {
  so_far = @stroke else return
  if so_far.pointer != pointer { return }
  village = @tool.applied(chase.village, lanes_brushed(so_far.last, to))
  @stroke = Stroke { pointer, last: to, has_marked: so_far.has_marked or village != chase.village }
  places.revise(village, joins_last_step: so_far.has_marked)
}

pub fn end_stroke(pointer: Int) {
  if @stroke?.pointer == pointer { @stroke = none }
}
