// Makes up a village. The same seed always gives the same one.
import random { Rng }
import ../rules/game { Game }
import ../rules/grid { Corner, Lane }
import ../rules/traps { shading }
import ../rules/village { Village, bakery, landmark_count, pond }
import ./planner
import ./routes { distances, unreachable }

// Loops help the baker. Shortcuts close triangles, which help the goose to head him off.
const loop_count = 7
const shortcut_count = 9
const gate_count = 6

// One house is down a dead end, the bakery is at a crossroads, and the pond is out of the way.
const streets_wanted = [1, 2, 2, 2, 3, 4, 1]

// The baker can beat the computer's goose there, and the way that was found shuts a gate.
pub fn generate(seed: u32) -> Village {
  var rng = random.new(seed)
  loop {
    village = sketch(edit rng)
    if is_good_sport(village) { return village }
  }
}

fn is_good_sport(village: Village) -> Bool {
  game = Game(village)
  traps = shading(game)
  if traps[game.baker] is not none or traps.count(trap => trap is not none) is not 5..=14 {
    return false
  }

  moves = planner.winning_moves(game) else return false
  moves.any(move => move is :step_and_shut(_))
}

fn sketch(edit rng: Rng) -> Village {
  var village = Village.on_grass(rng.sample(grid.all_corners, landmark_count))
    else panic("a sample has no repeats")
  join_corners(edit village, edit rng)
  for _ in 0..loop_count { add_street(edit village, edit rng, is_shortcut: false) }
  for _ in 0..shortcut_count { add_street(edit village, edit rng, is_shortcut: true) }
  hang_gates(edit village, edit rng)
  place_landmarks(edit village, edit rng)
  village
}

fn join_corners(edit village: Village, edit rng: Rng) {
  for lane in rng.sample(grid.all_lanes, grid.all_lanes.size) {
    if distances(village, lane.low, shut_gates: :ignored)[lane.high] == unreachable {
      village.set_street(lane, :paved)
    }
  }
}

fn add_street(edit village: Village, edit rng: Rng, is_shortcut: Bool) {
  choices = village.lanes_with(:grass).filter(lane => {
    busiest_end = max(street_count(village, lane.low), street_count(village, lane.high))
    if is_shortcut {
      triangle_count(village, lane) > 0 and busiest_end < 5
    } else {
      triangle_count(village, lane) == 0 and busiest_end < 4
    }
  })

  if rng.choice(choices) is some(lane) { village.set_street(lane, :paved) }
}

// A gate matters most on a shortcut, where shutting it turns triangles into a loop.
fn hang_gates(edit village: Village, edit rng: Rng) {
  var streets = village.lanes_with(:paved), gated = List<Corner>()
  rng.shuffle(edit streets)
  streets.sort_by(lane => -triangle_count(village, lane))
  for lane in streets {
    if gated.size < 2 * gate_count and not gated.has(lane.low) and not gated.has(lane.high) {
      village.set_street(lane, :open_gate)
      gated.extend([lane.low, lane.high])
    }
  }
}

// Each landmark keeps apart from the others, on a corner with about as many streets as it wants.
fn place_landmarks(edit village: Village, edit rng: Rng) {
  var free = rng.sample(grid.all_corners, grid.corner_count), taken = List<Corner>()
  for landmark, wanted in streets_wanted {
    free.sort_by(corner => {
      is_crowded = taken.any(site => grid.are_neighbors(site, corner))
      (
        is_crowded or has_gate_behind(village, corner),
        (street_count(village, corner) - wanted).abs(),
      )
    })

    site = free.remove(0)
    village.move_landmark(landmark, site)
    taken.push(site)
  }
}

// A landmark is drawn north of its corner, where it would overlap such a gate.
fn has_gate_behind(village: Village, corner: Corner) -> Bool {
  grid.neighbors[corner].any(other => {
    grid.row(other) < grid.row(corner) and village.street_between(corner, other) == :open_gate
  })
}

fn street_count(village: Village, corner: Corner) -> Int {
  grid.neighbors[corner].count(other => village.street_between(corner, other) != :grass)
}

fn triangle_count(village: Village, lane: Lane) -> Int {
  grid.all_corners.count(
    tip => village.street_between(lane.low, tip) != :grass
      and village.street_between(lane.high, tip) != :grass
  )
}
