// A village: its streets and gates, and where its houses, its bakery and its pond stand.
import ./grid { Corner, Lane, lane_between, slot_count }

pub const house_count = 5

pub table Street | is_passable: Bool {
  grass          | false
  paved          | true
  open_gate      | true
  shut_gate      | false
}

// The houses are the first five landmarks. The baker starts at the next, and the goose at the last.
pub type Landmark = Int where 0 <= it < landmark_count
pub type House = Int where 0 <= it < house_count

pub const landmark_count = house_count + 2
pub const bakery: Landmark = house_count
pub const pond: Landmark = house_count + 1

pub type Village { streets: List<Street>, pub readonly sites: List<Corner> }
  claim @streets.size == slot_count and @sites.size == landmark_count
  claim are_distinct(@sites)

fn are_distinct(sites: [Corner]) -> Bool {
  claim result == every later in 0..sites.size {
    every earlier in 0..later { sites[earlier] != sites[later] }
  }

  for later, site in sites {
    if sites[..later].has(site) { return false }
  }

  true
}

// A village with no streets yet. Returns none unless each landmark is given a corner of its own.
pub fn Village.on_grass(sites: [Corner]) -> Village? {
  claim (result is not none) == (sites.size == landmark_count and are_distinct(sites))
  claim if result is some(village) {
    village.sites == sites and every lane: Lane { village.street(lane) == :grass }
  }

  if sites.size != landmark_count or not are_distinct(sites) { return none }
  Village { streets: List.filled(slot_count, Street.grass), sites }
}

pub fn Village.street(self, lane: Lane) -> Street { @streets[lane.slot()] }

pub fn Village.street_between(self, a: Corner, b: Corner) -> Street {
  claim grid.are_neighbors(a, b) or result == :grass
  claim every lane: Lane {
    if lane.joins(a, b) { result == @street(lane) }
  }

  @street(lane_between(a, b) else return :grass)
}

// Whether someone can get from one corner to the other in a turn, by stepping or by waiting.
pub fn Village.is_within_a_step(self, from: Corner, to: Corner) -> Bool {
  claim result == (from == to or @street_between(from, to) is :paved | :open_gate)

  from == to or @street_between(from, to).is_passable
}

pub fn Village.is_within_two_steps(self, from: Corner, to: Corner) -> Bool {
  claim result == any between: Corner {
    @is_within_a_step(from, between) and @is_within_a_step(between, to)
  }

  @is_within_a_step(from, to)
    or grid.neighbors[from].any(
      between => @is_within_a_step(from, between) and @is_within_a_step(between, to)
    )
}

pub fn Village.lanes_with(self, street: Street) -> List<Lane> {
  claim every lane: Lane { result.has(lane) == (@street(lane) == street) }

  proof grid.lists_are_complete()
  grid.all_lanes.filter(lane => @street(lane) == street)
}

pub fn Village.set_street(edit self, lane: Lane, street: Street) {
  claim @street(lane) == street and @sites == old @sites
  claim every other: Lane { other == lane or @street(other) == old @street(other) }

  @streets[lane.slot()] = street
}

pub fn Village.landmark_at(self, corner: Corner) -> Landmark? {
  claim every landmark: Landmark { (result == landmark) == (@sites[landmark] == corner) }

  Landmark.of(try @sites.find(corner))
}

pub fn Village.house_at(self, corner: Corner) -> House? {
  claim every house: House { (result == house) == (@sites[house] == corner) }

  House.of(try @landmark_at(corner))
}

// If another landmark is on that corner, the two change places.
pub fn Village.move_landmark(edit self, landmark: Landmark, to: Corner) {
  claim @sites[landmark] == to and @streets == old @streets
  claim every other: Landmark {
    if other != landmark {
      @sites[other]
        == if old @sites[other] == to { old @sites[landmark] } else { old @sites[other] }
    }
  }

  if @landmark_at(to) is some(other) { @sites.swap(landmark, other) } else { @sites[landmark] = to }
}
