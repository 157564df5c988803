// Shortest ways to one corner, with the gates as they stand. A lured goose follows them.
import ./corner_set { CornerSet }
import ./grid { Corner, corner_count }
import ./village { Village }

// Someone could get there in this many steps or fewer, passing no shut gate.
pub spec fn can_walk(village: Village, from: Corner, goal: Corner, steps: Int) -> Bool {
  decreases steps

  if steps <= 0 { return steps == 0 and from == goal }
  any next: Corner {
    village.is_within_a_step(from, next) and can_walk(village, next, goal, steps - 1)
  }
}

pub spec fn can_reach(village: Village, from: Corner, goal: Corner) -> Bool {
  any steps: Size { can_walk(village, from, goal, steps) }
}

spec fn is_distance(village: Village, from: Corner, goal: Corner, steps: Int) -> Bool {
  can_walk(village, from, goal, steps) and not can_walk(village, from, goal, steps - 1)
}

// Going from one corner to the other is a step along a shortest way to the goal.
pub spec fn is_a_step_nearer(village: Village, from: Corner, to: Corner, goal: Corner) -> Bool {
  village.is_within_a_step(from, to) and any steps: Size {
    is_distance(village, from, goal, steps) and is_distance(village, to, goal, steps - 1)
  }
}

// Ring n holds the corners from which the goal is no more than n steps away.
pub type Trail {
  pub readonly village: ProofOnly<Village>,
  pub readonly goal: Corner,
  rings: List<CornerSet>,
}
  claim @rings.size > 0
  claim every steps in 0..@rings.size { is_ring(@rings[steps], @village, @goal, steps) }
  claim is_ring(@rings[@rings.size - 1], @village, @goal, @rings.size)

spec fn is_ring(ring: CornerSet, village: Village, goal: Corner, steps: Int) -> Bool {
  every from: Corner { ring.has(from) == can_walk(village, from, goal, steps) }
}

pub fn Trail.new(village: Village, goal: Corner) -> Trail {
  claim identical(result.village, village) and result.goal == goal
  claim terminates

  var rings: List<CornerSet> = [CornerSet.empty().plus(goal)]
  loop {
    invariant every steps in 0..rings.size { is_ring(rings[steps], village, goal, steps) }

    // This shows that the list can't outgrow its room, so claims that use a trail assume nothing.
    invariant rings.size + rings[rings.size - 1].room() <= 0x1_0000_0000
    decreases rings[rings.size - 1].room()

    last = rings[rings.size - 1]
    next = widened(village, last)
    if next == last { return Trail { village: proof_only(village), goal, rings } }
    rings.push(next)
  }
}

// These corners, and those that are a step from one of them.
fn widened(village: Village, corners: CornerSet) -> CornerSet {
  claim every from: Corner { result.has(from) == is_beside(village, from, corners) }

  var wider = corners
  for from in 0..corner_count {
    invariant every c: Corner {
      wider.has(c) == if c < from { is_beside(village, c, corners) } else { corners.has(c) }
    }

    if corners.has(from) { continue }
    if grid.neighbors[from].any(to => corners.has(to) and village.is_within_a_step(from, to)) {
      wider = wider.plus(from)
    }
  }

  wider
}

spec fn is_beside(village: Village, from: Corner, corners: CornerSet) -> Bool {
  any to: Corner { village.is_within_a_step(from, to) and corners.has(to) }
}

// The fewest steps from a corner to the goal, or none if there's no way.
pub fn Trail.steps_from(self, from: Corner) -> Size? {
  claim every steps: Size {
    can_walk(@village, from, @goal, steps) == (result is some(fewest) and fewest <= steps)
  }

  claim (result is not none) == can_reach(@village, from, @goal)
  claim (result == 0) == (from == @goal)
  claim if result is some(steps) { steps < @rings.size }

  prove every steps: Size {
    can_walk(@village, from, @goal, steps) == @rings[min(steps, @rings.size - 1)].has(from)
  } by {
    no_walk_leaves_the_rings(self, steps)
  }

  fewest = try @rings.find_where(ring => ring.has(from))
  prove every steps: Size {
    if fewest <= steps { can_walk(@village, from, @goal, steps) }
  } by {
    spare_steps_do_no_harm(@village, from, @goal, fewest, steps)
  }

  fewest
}

// Whether a step between two corners is along a shortest way to the goal.
pub fn Trail.leads(self, from: Corner, to: Corner) -> Bool {
  claim if (@village).is_within_a_step(from, to) {
    result == is_a_step_nearer(@village, from, to, @goal)
  }

  @steps_from(from) is some(steps) and @steps_from(to) == steps - 1
}

proof fn no_walk_leaves_the_rings(trail: Trail, steps: Int) {
  require steps >= 0
  claim is_ring(trail.rings[min(steps, trail.rings.size - 1)], trail.village, trail.goal, steps)

  if steps > trail.rings.size { no_walk_leaves_the_rings(trail, steps - 1) }
}

proof fn spare_steps_do_no_harm(village: Village, from: Corner, goal: Corner, few: Int, many: Int) {
  require 0 <= few <= many and can_walk(village, from, goal, few)
  claim can_walk(village, from, goal, many)

  if few < many { spare_steps_do_no_harm(village, from, goal, few, many - 1) }
}

// Someone who can reach the goal and isn't there yet can always get nearer.
pub proof fn a_way_goes_on(trail: Trail, from: Corner) {
  require from != trail.goal and can_reach(trail.village, from, trail.goal)
  claim any to: Corner { is_a_step_nearer(trail.village, from, to, trail.goal) }

  if trail.steps_from(from) is some(steps) {
    prove can_walk(trail.village, from, trail.goal, steps)
    prove every to: Corner {
      if trail.village.is_within_a_step(from, to)
          and can_walk(trail.village, to, trail.goal, steps - 1) {
        is_a_step_nearer(trail.village, from, to, trail.goal)
      }
    }
  }
}

// Someone who can't reach the goal still can't after a step.
pub proof fn no_step_leads_into_reach(trail: Trail) {
  claim can_reach(trail.village, trail.goal, trail.goal)
  claim every from: Corner {
    every to: Corner {
      if trail.village.is_within_a_step(from, to) and can_reach(trail.village, to, trail.goal) {
        can_reach(trail.village, from, trail.goal)
      }
    }
  } by {
    if trail.steps_from(to) is some(steps) {
      prove can_walk(trail.village, to, trail.goal, steps)
      prove can_walk(trail.village, from, trail.goal, steps + 1)
    }
  }

  prove can_walk(trail.village, trail.goal, trail.goal, 0)
}
