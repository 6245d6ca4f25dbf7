// Two to four designs that fall together. A race is only shown them at the moment that it starts.
import ./design { Design, are_alike }
import ./entrant { Entrant }
import ./standings { Finisher, Standing, is_ranked }

pub data Entry { name: Text, design: Design }

pub data Lane { name: Text, entrant: Entrant }

pub type TooFewDesigns {}

pub type Race { pub readonly lanes: List<Lane> }
  claim every method { @entries() == old @entries() }

pub fn Race.new(entries: [Entry]) -> Race {
  claim succeeds == any one in entries {
    any other in entries { not are_alike(one.design, other.design) }
  }

  claim if succeeds { result.entries() == without_twins(entries) }
  claim if succeeds {
    every lane in result.lanes { identical(lane.entrant, Entrant(lane.entrant.body.design)) }
  }

  field = without_twins(entries)
  if field.size < 2 { fail TooFewDesigns {} }
  var lanes = List<Lane>()
  for at, entry in field {
    invariant lanes.size == at and every i, lane in lanes {
      lane.name == field[i].name
        and lane.entrant.body.design == field[i].design
        and identical(lane.entrant, Entrant(lane.entrant.body.design))
    }

    lanes.push(Lane { name: entry.name, entrant: Entrant(entry.design) })
  }

  Race { lanes }
}

fn without_twins(entries: [Entry]) -> List<Entry> {
  claim every entry in entries {
    any kept in result { are_alike(kept.design, entry.design) }
  }

  claim every kept in result { entries.has(kept) }
  claim every later in 0..result.size {
    every earlier in 0..later { not are_alike(result[earlier].design, result[later].design) }
  }

  var field = List<Entry>()
  for entry in entries {
    if not field.any(other => are_alike(other.design, entry.design)) { field.push(entry) }
  }

  field
}

pub fn Race.entries(self) -> List<Entry> {
  @lanes.map(lane => Entry { name: lane.name, design: lane.entrant.body.design })
}

pub fn Race.tick(edit self) {
  // Each entrant goes on just as it would with no rivals.
  claim every i, earlier in old @lanes {
    identical(@lanes[i].entrant, after_a_tick(earlier.entrant))
  }

  for edit lane in @lanes { lane.entrant.tick() }
}

// This is for claims, which can't call a function that edits.
fn after_a_tick(take entrant: Entrant) -> Entrant {
  entrant.tick()
  entrant
}

// Every seed has landed, and its ribbon has faded.
pub fn Race.is_still(self) -> Bool {
  @lanes.all(lane => lane.entrant.flights.all(flight => flight.is_over()))
}

pub fn Race.airborne_count(self) -> Int {
  @lanes.sum(lane => lane.entrant.flights.count(flight => not flight.has_landed))
}

// There are none until every seed has landed.
pub fn Race.results(self) -> List<Standing>? {
  claim (result is none) == any lane in @lanes {
    any flight in lane.entrant.flights { not flight.has_landed }
  }

  claim if result is some(rows) {
    rows.size == @lanes.size and every row in rows {
      entrant = @lanes[row.finisher.lane].entrant
      row.finisher.design == entrant.body.design and row.finisher.figures == entrant.figures
    }
  }

  claim if result is some(rows) { is_ranked(rows) }

  var finishers = List<Finisher>()
  for i, lane in @lanes {
    figures = try lane.entrant.figures
    finishers.push(Finisher { lane: i, name: lane.name, design: lane.entrant.body.design, figures })
  }

  standings.rank(finishers)
}
