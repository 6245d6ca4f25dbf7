import math { tau }
import random
import vectors { vec2, vec3 }
import extra/space
import ./design { Design }
import ./geometry { Matrix }
import ./presets { Preset }
import ./rotation { Rotation }
import ./toss { Throw, Toss }
import ./trees { Twig }
import ./helpers/designs { Bites, gnawed }
import ./helpers/tosses { lob }

// What someone would make of two frames of a film, taken a tick apart. It uses only which way the
// seed faces in each, and none of the meter's sums.
fn seen_between(before: Matrix, after: Matrix) -> Rotation {
  turn = (before.x.cross(after.x) + before.y.cross(after.y) + before.z.cross(after.z)) / 2.0
  shadow_turn = before.x.cross(after.x).y.atan2(before.x.xz().dot(after.x.xz()))
  counted_share = min(2.0 * after.x.xz().length_squared(), 1.0)
  Rotation {
    spin: counted_share * shadow_turn * 1080.0 / tau,
    tumble: turn.x.hypot(turn.z) * 1080.0 / tau,
    tilt: after.x.y,
  }
}

fn recent_average(film: [Rotation]) -> Rotation {
  var total = Rotation {}, weights = 0.0
  for age, frame in film.reversed() {
    weight = (-F64(age) / 1080.0 / 0.4).exp()
    total.spin += frame.spin * weight
    total.tumble += frame.tumble * weight
    total.tilt += frame.tilt * weight
    weights += weight
  }

  Rotation {
    spin: total.spin / weights,
    tumble: total.tumble / weights,
    tilt: total.tilt / weights,
  }
}

test "a seed's readings are those that a film of its flight would give" {
  thrown = Toss(1, Preset.all[each(0..5)].design(), lob(1, each(1, 2)))
  var flight = copy thrown.flights[0], film = List<Rotation>()
  while not flight.has_landed {
    before = flight.motion.axes
    flight.tick(thrown.body, Wind(), :trees)
    film.push(seen_between(before, flight.motion.axes))
    if film.size % 216 != 0 and not flight.has_landed { continue }

    (reading, seen) = (flight.meter.reading(), recent_average(film))
    expect reading.spin.is_near(seen.spin, 0.1)
    expect reading.tumble.is_near(seen.tumble, 0.1)
    expect reading.tilt.is_near(seen.tilt, 0.001)
  }
}

test "a dart that's flicked straight at a trunk doesn't come out of the other side" {
  throw = Throw { from: vec2(-1.0, 0.8), velocity: vec2(-6.0, 0.0), count: 1, luck: 2 }
  var thrown = Toss(1, Preset.dart.design(), throw)
  while thrown.airborne_count() > 0 {
    thrown.tick(Wind())

    // Near the ground, the left trunk is 24 cm thick.
    expect (thrown.flights[0].motion.position.xz() - vec2(-1.46, 0.0)).length() > 0.08
  }
}

// How far a seed's balance point is from the bark of the nearest piece, which is negative inside
// it.
fn Flight.clearance(self, wood: [Twig]) -> F64 {
  at = @motion.position
  wood.map(piece => (at - piece.nearest_point(at)).length() - piece.radius).min()
    else panic("there's some wood")
}

test "any seed that's flicked at wood 5 cm thick stays out of it, and still comes down" (
  seed: Design,
  bites: Bites,
  luck: u16,
) {
  var rng = random.new(luck)
  thick = trees.twigs.filter(piece => piece.radius >= 0.025)
  targets = thick.filter(piece => 1.0 < piece.to.y < 3.0)
  for _ in 0..6 {
    target = targets[rng.below(targets.size)].to
    near = thick.filter(piece => (piece.to - target).length() < 0.5)
    heading = space.direction(rng.float() * tau)
    throw = Throw { from: target.xy() - heading * 0.3, velocity: heading * 6.0, count: 1, luck }
    thrown = Toss(1, gnawed(seed, bites), throw)

    // The hand can let go of a seed inside a tree.
    var flight = copy thrown.flights[0], has_been_clear = false
    while not flight.has_landed {
      flight.tick(thrown.body, Wind(), :trees)
      clearance = flight.clearance(near)
      has_been_clear = has_been_clear or clearance > 0.02
      expect (clearance > -0.005 or not has_been_clear) and flight.seconds() < 15.0
    }
  }
}

test "in a meadow, a dart flies on through where the trunk would be" {
  throw = Throw { from: vec2(-1.0, 0.8), velocity: vec2(-6.0, 0.0), count: 1, luck: 2 }
  thrown = Toss(1, Preset.dart.design(), throw)
  var flight = copy thrown.flights[0]
  while not flight.has_landed { flight.tick(thrown.body, Wind(), :meadow) }
  expect flight.last_knock is none and flight.motion.position.x < -2.0
}

test "a breeze carries a seed just as if the ground slid by beneath still air" {
  thrown = Toss(1, Preset.maple.design(), lob(1, 1))
  start = thrown.flights[0].motion
  var blown = Flight(start)
  var slid = Flight(Motion { ..start, velocity: start.velocity - vec3(2.0, 0.0, 0.0) })
  for _ in 0..1080 {
    blown.tick(thrown.body, Wind(breeze: 2.0), :meadow)
    slid.tick(thrown.body, Wind(), :meadow)
  }

  expect (blown.motion.position - slid.motion.position - vec3(2.0, 0.0, 0.0)).length() < 1e-6
}
