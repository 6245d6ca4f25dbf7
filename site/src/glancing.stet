// How a seed glances off a twig.
import vectors { vec3 }
import ./body { Body }
import ./geometry { Vector }
import ./motion { Motion }
import ./trees { Twig }

// At its true size a seed would be a speck beside the trees. So it's drawn this many times larger,
// and it touches whatever it's seen to touch.
pub const magnification = 4.5

// A twig gives way, so it takes only part of the speed that a wing strikes it with. A nut bounces.
const wing_rebound = 0.55
const nut_rebound = 1.4

// Where a point of the body appears in the world.
pub fn seen_at(motion: Motion, point: Vector) -> Vector {
  motion.position + motion.to_world(point) * magnification
}

// Whether `point` is farther from all of `wood` than the nut's radius, as that's seen.
pub spec fn is_clear_of(wood: [Twig], body: Body, point: Vector) -> Bool {
  every twig in wood {
    (point - twig.nearest_point(point)).length() > twig.radius + body.nut_radius * 4.5
  }
}

// A seed feels twigs at six points, from its nut to the far end of its wing.
pub spec fn is_spine_clear_of(wood: [Twig], body: Body, motion: Motion) -> Bool {
  every i in 0..=5 {
    point = body.nut_center + (body.far_end() - body.nut_center) * (F64(i) / 5.0)
    is_clear_of(wood, body, seen_at(motion, point))
  }
}

// Knocks the seed away from the first twig that it's moving into, and returns where they met.
pub fn glance_off(twigs: [Twig], body: Body, edit motion: Motion) -> Vector? {
  claim if result is none { identical(motion, old motion) }
  claim identical(motion.position, old motion.position) and identical(motion.axes, old motion.axes)
  claim if is_spine_clear_of(twigs, body, old motion) { result is none }

  spine = body.far_end() - body.nut_center
  reach = (spine.length() + body.nut_radius) * magnification
  for twig in twigs {
    if not twig.may_be_within(reach, motion.position) { continue }
    for i in 0..=5 {
      point = body.nut_center + spine * (F64(i) / 5.0)
      seen = seen_at(motion, point)
      gap = seen - twig.nearest_point(seen)
      if gap.length() > twig.radius + body.nut_radius * magnification { continue }
      rebound = if i == 0 { nut_rebound } else { wing_rebound }
      if knock(body, edit motion, point, gap.normalize_or_zero(), rebound) { return seen }
    }
  }

  none
}

// Keeps the seed's balance point out of the nearest bough, and returns where they met.
pub fn bounce_off(boughs: [Twig], body: Body, edit motion: Motion) -> Vector? {
  claim if result is none { identical(motion, old motion) }
  claim identical(motion.position, old motion.position) and identical(motion.axes, old motion.axes)
  claim if is_clear_of(boughs, body, old motion.position) { result is none }

  (at, reach) = (motion.position, body.nut_radius * magnification)
  near = boughs.filter(bough => bough.may_be_within(reach, at))
  nearest = try near.min_by(bough => bough.distance_to(at))
  gap = at - nearest.nearest_point(at)
  if gap.length() > nearest.radius + reach { return none }
  away = gap.normalize_or_zero()
  if knock(body, edit motion, vec3(0.0, 0.0, 0.0), away, nut_rebound) { at } else { none }
}

// Gives `point` an impulse along `away`, unless it's already moving that way.
fn knock(body: Body, edit motion: Motion, point: Vector, away: Vector, rebound: F64) -> Bool {
  arm = motion.to_world(point)
  closing_speed = -(motion.velocity + motion.spin(body).cross(arm)).dot(away)
  if closing_speed <= 0.0 { return false }

  leverage = motion.to_body(arm.cross(away))
  give = 1.0 / body.kg + leverage.dot(body.inverse_inertia.apply(leverage))
  impulse = away * (rebound * closing_speed / give)
  motion.velocity += impulse / body.kg
  motion.angular_momentum += arm.cross(impulse)
  true
}
