import ./design { Design }
import ./presets { Preset }

// At 2 m/s, half the density times the area times the speed squared is 240 micronewtons.
const plate = Strip { center: vec3(0.02, 0.0, 0.0), area: 1e-4, chord: 0.01 }
const still = vec3(0.0, 0.0, 0.0)

test "a strip that falls flat is pushed straight up at its middle" {
  push = push_on(plate, Airflow { velocity: vec3(0.0, 0.0, -2.0), spin: still })
  expect (push.force - vec3(0.0, 0.0, 240e-6 * 2.18)).length() < 1e-12
  expect push.at == plate.center
}

test "a strip at 45 degrees has its greatest lift, an eighth of its chord from the middle" {
  heading = vec3(0.0, 1.0, -1.0).normalize_or_zero()
  upward = vec3(0.0, 1.0, 1.0).normalize_or_zero()
  push = push_on(plate, Airflow { velocity: heading * 2.0, spin: still })
  expect push.force.dot(upward).is_near(240e-6 * 1.6, 1e-12)
  expect push.force.dot(heading).is_near(-240e-6 * (1.05 + 0.08), 1e-12)
  expect push.at.y.is_near(0.00125, 1e-12)
}

test "a strip feels the wind that the seed's own spin makes" {
  spun = push_on(plate, Airflow { velocity: still, spin: vec3(0.0, 100.0, 0.0) })
  expect (spun.force - vec3(0.0, 0.0, 240e-6 * 2.18)).length() < 1e-12
}

test "holes weaken the push by just the area that they take" {
  lace = Body(Preset.lace.design())
  whole = Body(Design { ..lace.design, holes: [] })
  flow = Airflow { velocity: vec3(0.0, 0.0, -2.0), spin: still }
  lost_mm2 = whole.blade.square_mm() - lace.blade.square_mm()
  lost_force = load_on(whole, flow).force.z - load_on(lace, flow).force.z
  expect lost_mm2 > 70.0 and lost_force.is_near(lost_mm2 * 2.4e-6 * 2.18, 1e-10)
}

fn vector_of(parts: [i8; 3]) -> Vector { vec3(F64(parts[0]), F64(parts[1]), F64(parts[2])) }

test "still air never gives a seed energy" (seed: Design, velocity: [i8; 3], spin: [i8; 3]) {
  flow = Airflow { velocity: vector_of(velocity) / 16.0, spin: vector_of(spin) * 3.0 }
  load = load_on(Body(seed), flow)
  expect load.force.dot(flow.velocity) + load.torque.dot(flow.spin) <= 0.0
}

// The widest wing that can be drawn has a chord of 30 mm.
const chords = [0.002, 0.01, 0.03]

test "a strip that slices through the air feels only friction, a quarter chord toward that edge" {
  (chord, side) = (chords[each(0..3)], each(1.0, -1.0))
  flow = Airflow { velocity: vec3(0.0, 2.0 * side, 0.0), spin: still }
  push = push_on(Strip { ..plate, center: vec3(0.02, -0.004, 0.0), chord }, flow)
  expect (push.force - vec3(0.0, -240e-6 * 0.08 * side, 0.0)).length() < 1e-12
  expect (push.at - vec3(0.02, -0.004 + side * chord / 4.0, 0.0)).length() < 1e-12
}

test "a slow backspin lifts a strip, in proportion to its chord" {
  (chord, lift) = each((0.01, 0.72e-9), (0.03, 2.16e-9))
  side = each(1.0, -1.0)

  // The push acts on the axis of the roll here, so that the strip meets the air edge on.
  strip = Strip { ..plate, center: vec3(0.02, -chord / 4.0, 0.0), chord }
  flow = Airflow { velocity: vec3(0.0, 2.0, 0.0), spin: vec3(0.001 * side, 0.0, 0.0) }
  expect push_on(strip, flow).force.z.is_near(lift * side, 1e-13)
}

test "the air resists a strip's roll by the cube of its chord" {
  (chord, twist) = each((0.01, 3.75e-8), (0.03, 1.0125e-6))
  side = each(1.0, -1.0)
  flow = Airflow { velocity: still, spin: vec3(100.0 * side, 0.0, 0.0) }
  expect push_on(Strip { ..plate, chord }, flow).twist.is_near(-twist * side, 1e-15)
}

// Half the density times the area is 60e-6 kg/m, and the speed is 5 m/s.
test "air that runs along a strip adds to the push on its face" {
  push = push_on(plate, Airflow { velocity: vec3(each(4.0, -4.0), 0.0, -3.0), spin: still })
  expect push.force.z.is_near(60e-6 * (2.1 * 9.0 + 0.08 * 15.0 + 0.3 * 12.0), 1e-12)
  expect push.force.x.abs().is_near(60e-6 * 0.08 * 20.0, 1e-12)
}

// Nuts of 8 mg and 216 mg are 1.9 mm and 5.7 mm in radius.
test "a nut drags as a ball of its size does" {
  (nut, drag) = each((8, 13.61e-6), (216, 122.48e-6))
  body = Body(Design { ..Preset.maple.design(), nut })
  push = push_on_nut(body, Airflow { velocity: vec3(0.0, 0.0, -2.0), spin: still })
  expect (push.force - vec3(0.0, 0.0, drag)).length() < 1e-8 and push.at == body.nut_center

  swung = Airflow { velocity: still, spin: vec3(0.0, 2.0 / body.nut_center.x, 0.0) }
  expect (push_on_nut(body, swung).force - push.force).length() < 1e-12
}

test "a push grows with the strip's area and the square of the speed" (
  velocity: [i8; 3],
  spin: [i8; 3],
) {
  flow = Airflow { velocity: vector_of(velocity) / 64.0, spin: vector_of(spin) }
  faster = Airflow { velocity: flow.velocity * 5.0, spin: flow.spin * 5.0 }

  // The smallest strip is one cell, and the largest has 750.
  small = push_on(Strip { ..plate, area: 0.16e-6 }, flow)
  large = push_on(Strip { ..plate, area: 120e-6 }, faster)
  expect (large.force - small.force * 750.0 * 25.0).length() < 1e-9
  expect large.twist.is_near(small.twist * 750.0 * 25.0, 1e-12)
}
