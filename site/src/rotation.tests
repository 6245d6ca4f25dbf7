import vectors { vec3 }

// Measures a second of made-up movement, which gives the spin and the wing's direction at a time.
fn measured(movement: fn(F64) -> (Vector, Vector)) -> Rotation {
  var meter = Meter()
  for i in 0..1000 {
    (spin, wing) = movement(F64(i) / 1000.0)
    meter.measure(spin, wing, 0.001)
  }

  meter.reading()
}

const level = vec3(1.0, 0.0, 0.0)
const up = vec3(0.0, 1.0, 0.0)

test "a level wing that sweeps around is a whirl, whichever way it goes" {
  turns = each(12.0, -12.0)
  rate = turns * tau
  rotation = measured(time => (up * rate, vec3((rate * time).cos(), 0.0, -(rate * time).sin())))
  expect rotation.spin.is_near(turns, 1e-9) and rotation.tumble == 0.0
  expect rotation.fall() == :whirl
}

test "rolling over and over is a flutter" {
  rotation = measured(_ => (level * 6.0 * tau, level))
  expect rotation.tumble.is_near(6.0, 1e-9) and rotation.fall() == :flutter
}

test "rocking to and fro is a flutter, even with a larger swing from side to side" {
  expect measured(time => ((level * 25.0 + up * 60.0) * (time * 50.0).sin(), level)).fall()
    == :flutter
}

test "drilling down nut first is a dive, however fast it turns" {
  rotation = measured(_ => (up * 200.0, up))
  expect rotation.spin == 0.0 and rotation.fall() == :dive
}

test "slicing down without turning is a dive" {
  expect measured(_ => (up * 2.0, level)).fall() == :dive
}

test "a dive that turns into a whirl is renamed" {
  expect measured(time => if time < 0.6 { (up, up) } else { (up * 70.0, level) }).fall() == :whirl
}
