// Which houses have had their loaf.
import ./grid { Corner }
import ./village { House, Village }

// Each house has a bit, so the solver can use the whole set as an index.
pub type Fed = u8 where it < fed_count

pub const fed_count = 32
pub const nobody: Fed = 0
pub const everybody: Fed = 31

pub fn is_fed(fed: Fed, house: House) -> Bool { ((fed >> house) & 1) == 1 }

pub fn hungry_count(fed: Fed) -> Int {
  claim (result == 0) == (fed == everybody)

  hunger(fed, 0) + hunger(fed, 1) + hunger(fed, 2) + hunger(fed, 3) + hunger(fed, 4)
}

fn hunger(fed: Fed, house: House) -> Int {
  if is_fed(fed, house) { 0 } else { 1 }
}

fn feed(fed: Fed, house: House) -> Fed {
  claim every other: House {
    is_fed(result, other) == (other == house or is_fed(fed, other))
  }

  claim hungry_count(result) == hungry_count(fed) - hunger(fed, house)
  claim (result == fed) == is_fed(fed, house)

  fed | (u8(1) << house)
}

// Who has been fed once the baker has called at this corner.
pub fn after_visit(village: Village, fed: Fed, corner: Corner) -> Fed {
  claim every house: House {
    is_fed(result, house) == (is_fed(fed, house) or village.sites[house] == corner)
  }

  claim result == fed or hungry_count(result) == hungry_count(fed) - 1

  feed(fed, village.house_at(corner) else return fed)
}
