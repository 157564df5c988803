// A set of corners in one word, so the solver can think about all of the goose's positions at once.
import ./grid { Corner }

pub type CornerSet { bits: u32 }

pub fn CornerSet.has(self, corner: Corner) -> Bool { ((@bits >> corner) & 1) == 1 }

pub fn CornerSet.empty() -> CornerSet {
  claim every corner: Corner { not result.has(corner) }

  CornerSet { bits: 0 }
}

pub fn CornerSet.full() -> CornerSet {
  claim every corner: Corner { result.has(corner) }

  CornerSet { bits: 0xffff_ffff }
}

pub fn CornerSet.plus(self, added: Corner) -> CornerSet {
  claim every corner: Corner { result.has(corner) == (corner == added or @has(corner)) }

  CornerSet { bits: @bits | (u32(1) << added) }
}

pub fn CornerSet.intersection(self, other: CornerSet) -> CornerSet {
  claim every corner: Corner { result.has(corner) == (@has(corner) and other.has(corner)) }

  CornerSet { bits: @bits & other.bits }
}

pub fn CornerSet.overlaps(self, other: CornerSet) -> Bool {
  claim result == any corner: Corner { @has(corner) and other.has(corner) }

  (@bits & other.bits) != 0
}

// A number that falls whenever the set grows, which shows that it can't grow for ever.
pub spec fn CornerSet.room(self) -> Int {
  claim result >= 0

  0xffff_ffff - Int(@bits)
}

pub spec fn CornerSet.is_within(self, other: CornerSet) -> Bool {
  every corner: Corner {
    if @has(corner) { other.has(corner) }
  }
}

pub proof fn growing_takes_room(before: CornerSet, after: CornerSet) {
  require before.is_within(after)
  claim before == after or after.room() < before.room()
}
