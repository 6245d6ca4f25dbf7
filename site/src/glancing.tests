import vectors { vec3 }
import ./geometry { Matrix }
import ./presets { Preset }

// This twig points at the viewer, through the origin.
const twig = Twig { from: vec3(0.0, 0.0, -0.08), to: vec3(0.0, 0.0, 0.08), radius: 0.01 }

// A seed that's falling at 2 m/s with its wing to the right, placed so that `point` is seen at
// `at`.
fn falling(point: Vector, at: Vector) -> Motion {
  Motion {
    position: at - point * 4.5,
    velocity: vec3(0.0, -2.0, 0.0),
    axes: Matrix.identity(),
    angular_momentum: vec3(0.0, 0.0, 0.0),
  }
}

test "a nut that strikes the left of a twig glances off to the left" {
  body = Body(Preset.maple.design())
  var motion = falling(body.nut_center, vec3(-0.015, 0.015, 0.0))
  expect glance_off([twig], body, edit motion) is not none
  expect motion.velocity.x < -0.5 and motion.velocity.y > -1.5
}

test "a wing that strikes a twig is knocked upward, and the seed gains no energy" {
  body = Body(Preset.maple.design())
  var motion = falling(body.far_end(), vec3(0.0, 0.02, 0.0))
  expect glance_off([twig], body, edit motion) is not none
  expect motion.spin(body).z > 10.0
  turning = motion.spin(body).dot(motion.angular_momentum) / body.kg
  expect motion.velocity.length_squared() + turning < 4.0
}

test "a seed is left alone if it passes beside or in front of a twig, or is leaving it" {
  body = Body(Preset.maple.design())
  at = each(vec3(0.05, 0.01, 0.0), vec3(0.0, 0.01, 0.15), vec3(0.0, -0.02, 0.0))
  var motion = falling(body.nut_center, at)
  expect glance_off([twig], body, edit motion) is none
  expect motion == falling(body.nut_center, at)
}

test "the quick test misses no part of any twig" {
  for piece in trees.twigs { expect piece.may_be_within(0.001, piece.to) }
}
