// How a rigid seed moves under gravity and the air's push. Nothing here tells a seed to whirl.
//
// The world is in meters, with x to the right, y up from the ground and z toward the viewer.
import vectors { vec3 }
import ./air { Airflow }
import ./body { Body }
import ./geometry { Matrix, Vector }

pub const gravity = 9.81

// The columns of `axes` are the body's own axes, so `axes.x` points from the nut along the wing.
pub data Motion { position: Vector, velocity: Vector, axes: Matrix, angular_momentum: Vector }
Motion is vector

pub fn Motion.to_world(self, along_body: Vector) -> Vector { @axes.apply(along_body) }

pub fn Motion.to_body(self, along_world: Vector) -> Vector {
  vec3(@axes.x.dot(along_world), @axes.y.dot(along_world), @axes.z.dot(along_world))
}

// The seed's angular velocity in the world, in radians a second.
pub fn Motion.spin(self, body: Body) -> Vector { @to_world(@body_spin(body)) }

fn Motion.body_spin(self, body: Body) -> Vector {
  body.inverse_inertia.apply(@to_body(@angular_momentum))
}

pub fn Motion.airflow(self, body: Body, wind: Vector) -> Airflow {
  Airflow { velocity: @to_body(@velocity - wind), spin: @body_spin(body) }
}

// Takes one Runge-Kutta step, which should be about a millisecond. A simpler method would make a
// narrow wing wobble by itself.
pub fn Motion.advance(edit self, body: Body, wind: Vector, seconds: F64) {
  claim identical(self, carried(old self, body, wind, seconds))

  first = @rate(body, wind)
  second = (self + first * (seconds / 2.0)).rate(body, wind)
  third = (self + second * (seconds / 2.0)).rate(body, wind)
  fourth = (self + third * seconds).rate(body, wind)
  self += (first + (second + third) * 2.0 + fourth) * (seconds / 6.0)
  @axes = squared_up(@axes)
}

// Where gravity and the air's load on `body` take a seed in one step, with no other force.
pub spec fn carried(start: Motion, body: Body, wind: Vector, seconds: F64) -> Motion {
  first = newtons_laws(start, body, wind)
  second = newtons_laws(start + first * (seconds / 2.0), body, wind)
  third = newtons_laws(start + second * (seconds / 2.0), body, wind)
  fourth = newtons_laws(start + third * seconds, body, wind)
  end = start + (first + (second + third) * 2.0 + fourth) * (seconds / 6.0)
  Motion { ..end, axes: squared_up(end.axes) }
}

spec fn newtons_laws(now: Motion, body: Body, wind: Vector) -> Motion {
  load = air.load_on(body, now.airflow(body, wind))
  (spin, axes) = (now.spin(body), now.axes)
  Motion {
    position: now.velocity,
    velocity: axes.apply(load.force) / body.kg - vec3(0.0, 9.81, 0.0),
    axes: Matrix { x: spin.cross(axes.x), y: spin.cross(axes.y), z: spin.cross(axes.z) },
    angular_momentum: axes.apply(load.torque),
  }
}

// How fast each field is changing.
fn Motion.rate(self, body: Body, wind: Vector) -> Motion {
  flow = @airflow(body, wind)
  load = air.load_on(body, flow)
  spin = @to_world(flow.spin)
  Motion {
    position: @velocity,
    velocity: @to_world(load.force) / body.kg - vec3(0.0, gravity, 0.0),
    axes: Matrix { x: spin.cross(@axes.x), y: spin.cross(@axes.y), z: spin.cross(@axes.z) },
    angular_momentum: @to_world(load.torque),
  }
}

// Takes out the slight stretch and shear that a step leaves in the axes.
fn squared_up(axes: Matrix) -> Matrix {
  x = axes.x.normalize_or_zero()
  z = x.cross(axes.y).normalize_or_zero()
  Matrix { x, y: z.cross(x), z }
}
