import ./design { Design }
import ./presets { Preset }

// At 2 m/s, half the density times the area times the speed squared is 240 micronewtons.
const plate = Strip { center: vec3(0.02, 0.0, 0.0), area: 1e-4, chord: 0.01 }
const still = vec3(0.0, 0.0, 0.0)

test "a strip that falls flat is pushed straight up at its middle" {
  push = push_on(plate, Airflow { velocity: vec3(0.0, 0.0, -2.0), spin: still })
  expect (push.force - vec3(0.0, 0.0, 240e-6 * 2.18)).length() < 1e-12
  expect push.at == plate.center
}

test "a strip at 45 degrees has its greatest lift, an eighth of its chord from the middle" {
  heading = vec3(0.0, 1.0, -1.0).normalize_or_zero()
  upward = vec3(0.0, 1.0, 1.0).normalize_or_zero()
  push = push_on(plate, Airflow { velocity: heading * 2.0, spin: still })
  expect push.force.dot(upward).is_near(240e-6 * 1.6, 1e-12)
  expect push.force.dot(heading).is_near(-240e-6 * (1.05 + 0.08), 1e-12)
  expect push.at.y.is_near(0.00125, 1e-12)
}

test "a strip feels the wind that the seed's own spin makes" {
  spun = push_on(plate, Airflow { velocity: still, spin: vec3(0.0, 100.0, 0.0) })
  expect (spun.force - vec3(0.0, 0.0, 240e-6 * 2.18)).length() < 1e-12
}

test "holes weaken the push by just the area that they take" {
  lace = Body(Preset.lace.design())
  whole = Body(Design { ..lace.design, holes: [] })
  flow = Airflow { velocity: vec3(0.0, 0.0, -2.0), spin: still }
  lost_mm2 = whole.blade.square_mm() - lace.blade.square_mm()
  lost_force = load_on(whole, flow).force.z - load_on(lace, flow).force.z
  expect lost_mm2 > 70.0 and lost_force.is_near(lost_mm2 * 2.4e-6 * 2.18, 1e-10)
}

fn vector_of(parts: [i8; 3]) -> Vector { vec3(F64(parts[0]), F64(parts[1]), F64(parts[2])) }

test "still air never gives a seed energy" (seed: Design, velocity: [i8; 3], spin: [i8; 3]) {
  flow = Airflow { velocity: vector_of(velocity) / 16.0, spin: vector_of(spin) * 3.0 }
  load = load_on(Body(seed), flow)
  expect load.force.dot(flow.velocity) + load.torque.dot(flow.spin) <= 0.0
}
