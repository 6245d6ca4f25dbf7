// Two to four designs that fall together. A race is only shown them at the moment that it starts.
import ./design { Design }
import ./entrant { Entrant }
import ./keeping { are_alike }
import ./standings { Finisher, Standing }

pub data Entry { name: Text, design: Design }

pub data Lane { name: Text, entrant: Entrant }

pub type TooFewDesigns {}

pub type Race { pub readonly lanes: List<Lane> }

pub fn Race.new(entries: [Entry]) -> Race {
  field = without_twins(entries)
  if field.size < 2 { fail TooFewDesigns {} }
  Race { lanes: field.map(entry => Lane { name: entry.name, entrant: Entrant(entry.design) }) }
}

fn without_twins(entries: [Entry]) -> List<Entry> {
  var field = List<Entry>()
  for entry in entries {
    if not field.any(other => are_alike(other.design, entry.design)) { field.push(entry) }
  }

  field
}

pub fn Race.entries(self) -> List<Entry> {
  @lanes.map(lane => Entry { name: lane.name, design: lane.entrant.body.design })
}

pub fn Race.tick(edit self) {
  for edit lane in @lanes { lane.entrant.tick() }
}

// Every seed has landed, and its ribbon has faded.
pub fn Race.is_still(self) -> Bool {
  @lanes.all(lane => lane.entrant.flights.all(flight => flight.is_over()))
}

pub fn Race.airborne_count(self) -> Int {
  @lanes.sum(lane => lane.entrant.flights.count(flight => not flight.has_landed))
}

// There are none until every seed has landed.
pub fn Race.results(self) -> List<Standing>? {
  var finishers = List<Finisher>()
  for i, lane in @lanes {
    figures = try lane.entrant.figures()
    finishers.push(Finisher { lane: i, name: lane.name, design: lane.entrant.body.design, figures })
  }

  standings.rank(finishers)
}
