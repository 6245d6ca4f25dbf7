// One design's twelve seeds on the course. Nothing here can see a rival, the screen or a clock.
import ./body { Body }
import ./course
import ./design { Design }
import ./flight { Flight, flies_a_tick, stays_as_landed, tick_seconds }
import ./wind { Wind }

// A number for each fall, in the order of `Fall.all`.
pub type ByFall = [Int; 3]

// These are rounded as the page shows them, and a race is judged by just that. Distances are in
// centimeters.
pub data Figures {
  distance: Int,
  shortest: Int,
  farthest: Int,
  tenths_aloft: Int,
  percents: ByFall,
}

pub type Entrant {
  pub readonly body: Body,
  pub readonly flights: List<Flight>,
  pub readonly figures: Figures? = none,
  labeled_ticks: ByFall = [0; 3],
}
  claim (@figures is not none) == every flight in @flights { flight.has_landed }
  claim every method {
    identical(@body, old @body) and @flights.size == old @flights.size
  }

pub fn Entrant.new(seed: Design) -> Entrant {
  claim result.body.design == seed and result.flights.size == 12
  claim identical(result.body, Body(seed))
  claim every i, flight in result.flights {
    identical(flight, Flight(course.starts(result.body)[i]))
  }

  body = Body(seed)
  var flights = List<Flight>()
  for start in course.starts(body) { flights.push(Flight(start)) }
  Entrant { flights, body }
}

pub fn Entrant.tick(edit self) {
  claim every i, earlier in old @flights {
    flies_a_tick(earlier, @flights[i], @body, Wind(breeze: 2.0), :meadow)
      and stays_as_landed(earlier, @flights[i])
  }

  claim old @figures is none or @figures == old @figures
  claim if old @figures is none and @figures is some(figures) {
    figures == figures_of(@flights, @labeled_ticks)
  }

  for edit flight in @flights {
    was_aloft = not flight.has_landed
    flight.tick(@body, course.breeze, :meadow)
    if was_aloft and flight.fall() is some(fall) { @labeled_ticks[Int(fall)] += 1 }
  }

  if @figures is none and @flights.all(flight => flight.has_landed) {
    @figures = figures_of(@flights, @labeled_ticks)
  }
}

fn figures_of(flights: [Flight], labeled_ticks: ByFall) -> Figures {
  claim result.percents == percents_of(labeled_ticks)
  claim every flight in flights {
    result.shortest <= rounded(flight.motion.position.x * 100.0) <= result.farthest
  }

  count = F64(flights.size)
  centimeters = flights.map(flight => rounded(flight.motion.position.x * 100.0))
  (some(shortest), some(farthest)) =
    (centimeters.min(), centimeters.max()) else panic("an entrant has twelve seeds")
  Figures {
    distance: rounded(flights.sum(flight => flight.motion.position.x) / count * 100.0),
    shortest,
    farthest,
    tenths_aloft: rounded(F64(flights.sum(flight => flight.ticks)) / count * tick_seconds * 10.0),
    percents: percents_of(labeled_ticks),
  }
}

fn rounded(amount: F64) -> Int {
  amount.round().to_int() else panic("a landed seed is somewhere")
}

// Each is rounded down, and the points that are left go to those that lost most by it.
fn percents_of(counts: ByFall) -> ByFall {
  require counts[0] >= 0
    and counts[1] >= 0
    and counts[2] >= 0
    and counts[0] + counts[1] + counts[2] > 0

  spec whole = counts[0] + counts[1] + counts[2]
  claim result[0] + result[1] + result[2] == 100

  // Each is less than a point from the truth, so a fall that never happened has 0%.
  claim every i in 0..3 {
    (result[i] - 1) * whole < 100 * counts[i] < (result[i] + 1) * whole
  }

  total = counts[0] + counts[1] + counts[2]
  var percents: ByFall = [0; 3], lost: ByFall = [0; 3]
  for i in 0..3 {
    percents[i] = 100 * counts[i] / total
    lost[i] = 100 * counts[i] % total
  }

  left = 100 - percents[0] - percents[1] - percents[2]
  for i in 0..3 {
    ahead =
      [0, 1, 2].count(other => lost[other] > lost[i] or (lost[other] == lost[i] and other < i))
    if ahead < left { percents[i] += 1 }
  }

  percents
}
