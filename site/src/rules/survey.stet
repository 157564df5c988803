// The facts about a village that the solver needs many thousands of times, worked out once.
import ./corner_set { CornerSet }
import ./deliveries { Fed, after_visit, fed_count }
import ./grid { Corner, corner_count }
import ./village { Village }

// The corners within a step of one corner, both to loop over and to test against.
pub data Exits { list: List<Corner>, set: CornerSet }

pub data Survey {
  exits: List<Exits>,
  // Who has been fed after a visit, by who had been fed before it and then by the corner.
  visits: List<List<Fed>>,
}

pub spec fn Exits.lead_from(self, village: Village, from: Corner) -> Bool {
  every to: Corner { @list.has(to) == village.is_within_a_step(from, to) }
    and every to: Corner { @set.has(to) == village.is_within_a_step(from, to) }
}

pub spec fn Survey.describes(self, village: Village) -> Bool {
  @exits.size == corner_count
    and @visits.size == fed_count
    and every from: Corner { @exits[from].lead_from(village, from) }
    and every fed: Fed { lists_visits(@visits[fed], village, fed) }
}

pub spec fn lists_visits(visits: [Fed], village: Village, fed: Fed) -> Bool {
  visits.size == corner_count and every to: Corner { visits[to] == after_visit(village, fed, to) }
}

pub fn Survey.new(village: Village) -> Survey {
  claim result.describes(village)

  Survey {
    exits: List.filled_by(corner_count, from => exits_from(village, from)),
    visits: List.filled_by(fed_count, fed => visits_after(village, u8(fed))),
  }
}

fn exits_from(village: Village, from: Corner) -> Exits {
  claim result.lead_from(village, from)

  var list = List<Corner>(), set = CornerSet.empty()
  for to in 0..corner_count {
    invariant every c: Corner {
      list.has(c) == (c < to and village.is_within_a_step(from, c))
    }

    invariant every c: Corner { set.has(c) == list.has(c) }

    if village.is_within_a_step(from, to) {
      list.push(to)
      set = set.plus(to)
    }
  }

  Exits { list, set }
}

fn visits_after(village: Village, fed: Fed) -> List<Fed> {
  claim lists_visits(result, village, fed)

  List.filled_by(corner_count, to => after_visit(village, fed, to))
}
