// A handful of seeds of one design, thrown together.
import random { Rng }
import vectors { vec3 }
import extra/space { Quat }
import ./body { Body }
import ./design { Design }
import ./flight { Flight, flies_a_tick, stays_as_landed }
import ./geometry { Flat, Matrix, Vector }
import ./motion { Motion }
import ./rotation { Fall }
import ./wind { Wind }

pub type Handful = Int where 1 <= it <= 12

// `luck` decides how the seeds scatter as they leave the hand.
pub data Throw { from: Flat, velocity: Flat, count: Handful, luck: Int }

// A toss has its own body, with its own copy of the design. No other file can write to it, and
// nothing here does once the toss has been made.
pub type Toss {
  pub readonly number: Int,
  pub readonly throw: Throw,
  pub readonly body: Body,
  pub readonly flights: List<Flight>,
}
  claim every method { is_same_toss(old self, self) }

// It has the same seeds, of the same shape and weight, and those that had landed lie as they did.
pub spec fn is_same_toss(earlier: Toss, later: Toss) -> Bool {
  later.number == earlier.number
    and identical(later.throw, earlier.throw)
    and identical(later.body, earlier.body)
    and later.flights.size == earlier.flights.size
    and every i, flight in earlier.flights { stays_as_landed(flight, later.flights[i]) }
}

pub fn Toss.new(number: Int, seed: Design, throw: Throw) -> Toss {
  claim result.number == number and result.flights.size == throw.count
  claim identical(result.body, Body(seed))

  body = Body(seed)
  var rng = random.new(throw.luck), flights = List<Flight>()
  for i in 0..throw.count { flights.push(Flight(scatter(body, throw, i, edit rng))) }

  Toss { number, throw, body, flights }
}

pub fn Toss.tick(edit self, wind: Wind) {
  claim flies_by_own_body(old self, self, wind)

  for edit flight in @flights { flight.tick(@body, wind, :trees) }
}

pub spec fn flies_by_own_body(earlier: Toss, later: Toss, wind: Wind) -> Bool {
  later.flights.size == earlier.flights.size and every i, flight in earlier.flights {
    flies_a_tick(flight, later.flights[i], earlier.body, wind, :trees)
  }
}

pub fn Toss.count(self, fall: Fall) -> Size { @flights.count(flight => flight.fall() == fall) }

pub fn Toss.airborne_count(self) -> Size { @flights.count(flight => not flight.has_landed) }

// The seed to show up close, which is one that's in the air, or else the last to land.
pub fn Toss.featured(self) -> read Flight {
  claim any flight in @flights { identical(result, flight) }
  claim if result.has_landed {
    every flight in @flights { flight.has_landed and flight.ticks <= result.ticks }
  }

  @flights.max_by(flight => (not flight.has_landed, flight.ticks))
    else panic("a toss has at least one seed")
}

pub fn Toss.longest_seconds(self) -> F64 { @featured().seconds() }

// Each seed leaves the hand facing any way.
fn scatter(body: Body, throw: Throw, index: Int, edit rng: Rng) -> Motion {
  turn = Quat { parts: [rng.normal(), rng.normal(), rng.normal(), rng.normal()] }
  axes = Matrix.from_quat(turn.normalize() else Quat.identity())

  // A handful fans out evenly from left to right.
  across = F64(2 * index + 1) / F64(throw.count) - 1.0
  offset = vec3(across, 0.0, 0.0) + jitter(edit rng) * vec3(0.08, 1.0, 1.0)
  Motion {
    position: Vector.of(throw.from, 0.0) + offset * vec3(0.26, 0.06, 0.08),
    velocity: Vector.of(throw.velocity, 0.0) + offset * vec3(1.8, 0.7, 0.25),
    axes,
    angular_momentum: slight_turn(body, axes, edit rng),
  }
}

// The angular momentum of a slow turn, which is too little to count as a spin.
pub fn slight_turn(body: Body, axes: Matrix, edit rng: Rng) -> Vector {
  axes.apply(body.inertia.apply(jitter(edit rng) * 5.0))
}

fn jitter(edit rng: Rng) -> Vector { vec3(rng.float(), rng.float(), rng.float()) * 2.0 - 1.0 }
