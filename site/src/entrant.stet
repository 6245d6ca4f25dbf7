// One design's twelve seeds on the course. Nothing here can see a rival, the screen or a clock.
import ./body { Body }
import ./course
import ./design { Design }
import ./flight { Flight, tick_seconds }
import ./rotation { Fall }

// A number for each fall, in the order of `Fall.all`.
pub type ByFall = [Int; 3]

// These are rounded as the page shows them, and a race is judged by just that. Distances are in
// centimeters.
pub data Figures {
  distance: Int,
  shortest: Int,
  farthest: Int,
  tenths_aloft: Int,
  percents: ByFall,
}

pub type Entrant {
  pub readonly body: Body,
  pub readonly flights: List<Flight>,
  labeled_ticks: ByFall = [0; 3],
}

pub fn Entrant.new(seed: Design) -> Entrant {
  body = Body(seed)
  Entrant { flights: course.starts(body).map(start => Flight(start)), body }
}

pub fn Entrant.tick(edit self) {
  for edit flight in @flights {
    was_aloft = not flight.has_landed
    flight.tick(@body, course.breeze, :meadow)
    if was_aloft and flight.fall() is some(fall) { @labeled_ticks[Int(fall)] += 1 }
  }
}

pub fn Entrant.has_landed(self) -> Bool { @flights.all(flight => flight.has_landed) }

// There are none until every seed has landed.
pub fn Entrant.figures(self) -> Figures? {
  if not @has_landed() { return none }
  distances = @flights.map(flight => flight.motion.position.x)
  count = F64(@flights.size)
  Figures {
    distance: rounded(distances.sum() / count * 100.0),
    shortest: try distances.map(meters => rounded(meters * 100.0)).min(),
    farthest: try distances.map(meters => rounded(meters * 100.0)).max(),
    tenths_aloft: rounded(F64(@flights.sum(flight => flight.ticks)) / count * tick_seconds * 10.0),
    percents: percents_of(@labeled_ticks),
  }
}

fn rounded(amount: F64) -> Int {
  amount.round().to_int() else panic("a landed seed is somewhere")
}

// Each is rounded down, and the points that are left go to those that lost most by it.
fn percents_of(counts: ByFall) -> ByFall {
  total = counts[0] + counts[1] + counts[2]
  var percents: ByFall = [0; 3], lost: ByFall = [0; 3]
  for i in 0..3 {
    percents[i] = 100 * counts[i] / total
    lost[i] = 100 * counts[i] % total
  }

  left = 100 - percents[0] - percents[1] - percents[2]
  for i in 0..3 {
    ahead =
      [0, 1, 2].count(other => lost[other] > lost[i] or (lost[other] == lost[i] and other < i))
    if ahead < left { percents[i] += 1 }
  }

  percents
}

pub fn meters_text(centimeters: Int) -> Text { (F64(centimeters) / 100.0).to_fixed(2) }
