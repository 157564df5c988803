// What each drawing tool does to a village.
import ../computer/routes { distances, unreachable }
import ../map/layout { Point, middle }
import ../play/commentary { landmark_name }
import ../rules/grid { Lane }
import ../rules/village { Street, Village, bakery, landmark_count, pond }

// This is under half the gap between a lane and the middle of the next, so a stroke may wobble.
const brush_radius = 30.0
const brush_spacing = 10.0

pub table Tool | label: Str | advice: Str {
  street       | "Street"   | "Drag from corner to corner to lay streets, or press a dot."
  erase        | "Erase"    | "Drag over streets, or press one, to grass them over."
  gate         | "Gate"     | "Press a street to hang a gate, again to shut it, and again to take it down."
  move         | "Move"     | "Press a house, the bakery or the pond, and then the corner for it."
}

pub fn Tool.is_brush(self) -> Bool { self is :street | :erase }

table worked(tool: Tool, street: Street) -> Street {
  :street | :grass           => :paved
  :erase  | _                => :grass
  :gate   | :grass or :paved => :open_gate
  :gate   | :open_gate       => :shut_gate
  :gate   | :shut_gate       => :paved
  _       | _                => street
}

// The eraser leaves nothing behind, and laying a street never takes down or opens a gate.
claim every street: Street { worked(:erase, street) == :grass }

claim every street: Street {
  worked(:street, street) == if street == :grass { :paved } else { street }
}

pub fn Tool.applied(self, take village: Village, lanes: [Lane]) -> Village {
  // A tool touches only the lanes that it's used on.
  claim result.sites == old village.sites
  claim every lane: Lane {
    lanes.has(lane) or result.street(lane) == (old village).street(lane)
  }

  // It does its work on each of those. A brush may pass over one twice, to no more effect.
  claim if @is_brush() or lanes.size == 1 {
    every lane in lanes {
      result.street(lane) == worked(self, (old village).street(lane))
    }
  }

  for lane in lanes { village.set_street(lane, worked(self, village.street(lane))) }
  village
}

// The lanes that a brush touches on its way, however fast it goes.
pub fn lanes_brushed(from: Point, to: Point) -> List<Lane> {
  steps = (from.distance_to(to) / brush_spacing).to_int_clamped(1, 1000)
  dabs = List.filled_by(steps + 1, step => from.toward(to, F64(step) / F64(steps)))
  grid.all_lanes.filter(lane => dabs.any(dab => dab.distance_to(middle(lane)) < brush_radius))
}

// Says so if something has no street to the bakery, or the baker needs a honk to get to a house.
pub fn warning(village: Village) -> Text? {
  by_street = distances(village, village.sites[bakery], shut_gates: :ignored)
  on_foot = distances(village, village.sites[bakery], shut_gates: :impassable)
  var cut_off = List<Text>(), shut_off = List<Text>()
  for landmark in 0..landmark_count {
    site = village.sites[landmark]
    if by_street[site] == unreachable {
      cut_off.push(landmark_name(landmark))
    } else if on_foot[site] == unreachable and landmark != pond {
      shut_off.push(landmark_name(landmark))
    }
  }

  var sentences = List<Text>()
  if not cut_off.is_empty() {
    sentences.push("Cut off from the bakery: {cut_off.join(", ")}.")
  }

  if not shut_off.is_empty() {
    sentences.push("Behind a gate that only the goose can open: {shut_off.join(", ")}.")
  }

  if sentences.is_empty() { none } else { sentences.join(" ") }
}
