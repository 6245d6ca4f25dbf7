import extra/space { Quat }
import ./design { Design, Rib, Spot, Tip }
import ./presets { Preset }

const still = vec3(0.0, 0.0, 0.0)

fn at_rest() -> Motion {
  axes = Matrix.from_quat(Quat.from_euler(:xyz, 1.1, 0.4, 0.3))
  Motion { position: still, velocity: still, axes, angular_momentum: still }
}

fn energy(motion: Motion, body: Body) -> F64 {
  body.kg * (gravity * motion.position.y + motion.velocity.length_squared() / 2.0)
    + motion.spin(body).dot(motion.angular_momentum) / 2.0
}

fn after_falling(body: Body, milliseconds: Int, wind: Vector = still) -> Motion {
  var motion = at_rest()
  for _ in 0..milliseconds { motion.advance(body, wind, 0.001) }
  motion
}

fn bitten_off_at(x: design.Coordinate, nut: design.NutWeight) -> Design {
  Design { ..Preset.maple.design(), nut, holes: [-60, -40, -20, 0, 20].map(y => Spot { x, y }) }
}

test "a nut with its wing bitten off falls almost as a stone does" {
  body = Body(bitten_off_at(4, 250))
  expect body.strips.is_empty()
  expect -1.226 < after_falling(body, 500).position.y < -1.15
}

// Real maple seeds come down at about a meter a second, turning 10 to 25 times a second.
test "a maple seed that's dropped from rest starts to spin, and sinks slowly" {
  body = Body(Preset.maple.design())
  motion = after_falling(body, 2500)
  expect -1.2 < motion.velocity.y < -0.6
  expect 10.0 < motion.spin(body).y.abs() / 6.283 < 25.0
}

test "an updraft that's faster than a seed sinks carries it up" {
  expect after_falling(Body(Preset.maple.design()), 2000, vec3(0.0, 2.0, 0.0)).position.y > 1.0
}

fn expect_energy_to_fall(seed: Design) {
  body = Body(seed)
  var motion = Motion { ..at_rest(), velocity: vec3(4.0, -7.0, 0.0) }
  for _ in 0..20 {
    before = energy(motion, body)
    for _ in 0..20 { motion.advance(body, still, 0.001) }
    expect energy(motion, body) < before
  }
}

test "any seed that's hurled through still air only loses energy" (seed: Design) {
  expect_energy_to_fall(seed)
}

test "so do the most extreme wings" {
  rib = each(Rib { front: 120, back: -180 }, Rib { front: 10, back: -10 })
  tip = Tip { x: each(200, 580), y: each(0, -180) }
  expect_energy_to_fall(Design { ribs: [rib; 4], tip, nut: each(5, 250) })
}

test "so does a stump of a wing" {
  expect_energy_to_fall(bitten_off_at(each(4, 24, 50), each(5, 250)))
}
