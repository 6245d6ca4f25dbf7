import vectors { vec3 }

// Measures a second of made-up movement, which gives the spin and the wing's direction at a time.
fn measured(movement: fn(F64) -> (Vector, Vector)) -> Rotation {
  var meter = Meter()
  for i in 0..1000 {
    (spin, wing) = movement(F64(i) / 1000.0)
    meter.measure(spin, wing, 0.001)
  }

  meter.reading()
}

const level = vec3(1.0, 0.0, 0.0)
const up = vec3(0.0, 1.0, 0.0)

test "a level wing that sweeps around is a whirl, whichever way it goes" {
  turns = each(12.0, -12.0)
  rate = turns * tau
  rotation = measured(time => (up * rate, vec3((rate * time).cos(), 0.0, -(rate * time).sin())))
  expect rotation.spin.is_near(turns, 1e-9) and rotation.tumble == 0.0
  expect rotation.fall() == :whirl
}

test "rolling over and over is a flutter" {
  rotation = measured(_ => (level * 6.0 * tau, level))
  expect rotation.tumble.is_near(6.0, 1e-9) and rotation.fall() == :flutter
}

test "rocking to and fro is a flutter, even with a larger swing from side to side" {
  expect measured(time => ((level * 25.0 + up * 60.0) * (time * 50.0).sin(), level)).fall()
    == :flutter
}

test "drilling down nut first is a dive, however fast it turns" {
  rotation = measured(_ => (up * 200.0, up))
  expect rotation.spin == 0.0 and rotation.fall() == :dive
}

test "slicing down without turning is a dive" {
  expect measured(_ => (up * 2.0, level)).fall() == :dive
}

test "a dive that turns into a whirl is renamed" {
  expect measured(time => if time < 0.6 { (up, up) } else { (up * 70.0, level) }).fall() == :whirl
}

fn Meter.hold(edit self, spin: Vector, wing: Vector, milliseconds: Int) {
  for _ in 0..milliseconds { @measure(spin, wing, 0.001) }
}

const still = vec3(0.0, 0.0, 0.0)

// 0.368 is 1/e, and 0.135 is its square.
test "each reading fades to 37% in 0.4 s" {
  (milliseconds, left) = each((400, 0.368), (800, 0.135))
  var meter = Meter()
  meter.hold(vec3(0.0, 60.0, 20.0), vec3(0.8, 0.6, 0.0), 5000)
  before = meter.reading()
  meter.hold(still, level, milliseconds)
  after = meter.reading()
  expect (after.spin / before.spin).is_near(left, 0.002)
  expect (after.tumble / before.tumble).is_near(left, 0.002)
  expect (after.tilt / before.tilt).is_near(left, 0.002)
}

test "a flight's first moment is read at its full strength" {
  var meter = Meter()
  expect meter.reading() == Rotation { spin: 0.0, tumble: 0.0, tilt: 0.0 }
  scale = each(0.01, 1.0, 30.0)
  meter.hold(vec3(3.0, 7.0, -4.0) * tau * scale, level, 1)
  expect meter.reading().spin.is_near(7.0 * scale, 1e-9)
  expect meter.reading().tumble.is_near(5.0 * scale, 1e-9)
}

// Measures a wing that's raised above its nut, and goes around the vertical as a maple's does.
fn coning(degrees: Int, turns: F64) -> Rotation {
  (tilt, rate) = (F64(degrees).to_radians(), turns * tau)
  measured(time => {
    outward = vec3((rate * time).cos(), 0.0, -(rate * time).sin())
    (up * rate, outward * tilt.cos() + up * tilt.sin())
  })
}

test "a whirl becomes a dive once the wing is over 44° above the nut, and not below it" {
  (degrees, fall) = each((44, Fall.whirl), (45, Fall.dive), (-50, Fall.whirl))
  rotation = coning(degrees, 12.0)
  expect rotation.tilt_degrees() == degrees and rotation.fall() == fall
}

test "a raised wing is counted once for each time that it goes around" {
  turns = each(1.6, -12.0)
  rotation = coning(each(22, 44, -30), turns)
  expect rotation.spin.is_near(turns, 1e-9) and rotation.fall() == :whirl
}

test "a wing that's steeper than 45° counts for less" {
  expect coning(60, 12.0).spin.is_near(6.0, 1e-9)
}
