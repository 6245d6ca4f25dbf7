// The air's push on each part of a seed. Everything here is along the body's own axes, in meters,
// seconds and newtons.
//
// Each strip is treated as a flat plate in a steady wind, with coefficients of the size that's
// been measured on insect wings and maple seeds. No strip feels another's wake.
import math { pi }
import vectors { vec3 }
import ./body { Body, Strip }
import ./geometry { Vector }

const density = 1.2
const peak_lift = 1.6
const broadside_drag = 2.1
const skin_drag = 0.08
const lengthwise_lift = 0.3
const rolling_lift = 0.6
const rolling_drag = 2.0
const nut_drag = 0.5

// How the balance point moves through the air, and how the body turns, in radians a second.
pub data Airflow { velocity: Vector, spin: Vector }

// `twist` is a further torque about the wing's length.
pub data Push { force: Vector, at: Vector, twist: F64 = 0.0 }

pub data Load { force: Vector, torque: Vector }
Load is vector

pub fn load_on(body: Body, flow: Airflow) -> Load {
  claim identical(result, sum_of_pushes(push_on_nut(body, flow), body.strips, flow))

  var total = push_on_nut(body, flow).load()
  for strip in body.strips { total += push_on(strip, flow).load() }
  total
}

// The nut's push and each strip's, once each.
spec fn sum_of_pushes(on_nut: Push, strips: [Strip], flow: Airflow) -> Load {
  last = strips.last() else return about_balance_point(on_nut)
  sum_of_pushes(on_nut, strips[..strips.size - 1], flow) + about_balance_point(push_on(last, flow))
}

spec fn about_balance_point(push: Push) -> Load {
  Load { force: push.force, torque: push.at.cross(push.force) + vec3(push.twist, 0.0, 0.0) }
}

pub fn push_on(strip: Strip, flow: Airflow) -> Push {
  at = pressure_point(strip, flow.velocity_at(strip.center))
  velocity = flow.velocity_at(at)
  speed_across = (velocity.y * velocity.y + velocity.z * velocity.z).sqrt() + 1e-12
  (sine, cosine) = (velocity.z / speed_across, velocity.y / speed_across)
  roll = flow.spin.x

  // Lift is at right angles to the strip's motion, and drag is against it.
  lift = peak_lift * 2.0 * sine * cosine * speed_across - rolling_lift * strip.chord * roll
  drag = broadside_drag * sine * sine * speed_across
  friction = skin_drag * velocity.length()

  // Air that runs along the wing pushes it into line, as it does an arrow's feathers.
  feathering = lengthwise_lift * velocity.x.abs()

  scale = 0.5 * density * strip.area
  Push {
    force: vec3(
      -friction * velocity.x,
      lift * velocity.z - (drag + friction) * velocity.y,
      -lift * velocity.y - (drag + friction + feathering) * velocity.z,
    ) * scale,
    at,
    twist: -scale * rolling_drag * strip.chord * strip.chord * strip.chord / 32.0 * roll.abs()
      * roll,
  }
}

// The push acts at the middle of a strip that meets the air flat on. It moves a quarter of the
// chord toward whichever edge is leading as the strip turns to slice through the air.
fn pressure_point(strip: Strip, velocity: Vector) -> Vector {
  slicing = velocity.y / (velocity.y.abs() + velocity.z.abs() + 1e-12)
  vec3(strip.center.x, strip.center.y + slicing * strip.chord / 4.0, 0.0)
}

fn push_on_nut(body: Body, flow: Airflow) -> Push {
  velocity = flow.velocity_at(body.nut_center)
  area = pi * body.nut_radius * body.nut_radius
  Push {
    force: velocity * (-0.5 * density * nut_drag * area * velocity.length()),
    at: body.nut_center,
  }
}

fn Airflow.velocity_at(self, place: Vector) -> Vector { @velocity + @spin.cross(place) }

fn Push.load(self) -> Load {
  Load { force: @force, torque: @at.cross(@force) + vec3(@twist, 0.0, 0.0) }
}
