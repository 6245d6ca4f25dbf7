// How every entrant's seeds are dropped. The starting line is at x = 0.
import random
import vectors { vec3 }
import ./body { Body }
import ./geometry { Matrix, Vector }
import ./motion { Motion }
import ./toss { slight_turn }
import ./wind { Wind }

pub const seed_count = 12
pub const drop_height = 3.0
pub const breeze = Wind(breeze: 2.0)

pub fn starts(body: Body) -> List<Motion> {
  claim result.size == 12
  claim every start in result {
    identical(start.position, vec3(0.0, 3.0, 0.0))
      and identical(start.velocity, vec3(0.0, 0.0, 0.0))
  }

  var rng = random.new(1), motions = List<Motion>()
  for way in 0..seed_count {
    axes = facing(way)
    motions.push(Motion {
      position: vec3(0.0, drop_height, 0.0),
      velocity: vec3(0.0, 0.0, 0.0),
      axes,
      angular_momentum: slight_turn(body, axes, edit rng),
    })
  }

  motions
}

// The twelve ways are one way, turned by each of the turns that leave a tetrahedron looking the
// same. This first one has the wings point to the twelve corners of an icosahedron.
fn facing(way: Int) -> Matrix {
  x = vec3(0.0, 1.0, 1.618).normalize_or_zero()
  y = x.cross(vec3(1.0, 1.0, 0.0)).normalize_or_zero()
  Matrix { x: turned(x, way), y: turned(y, way), z: turned(x.cross(y), way) }
}

const half_turns = [
  vec3(1.0, 1.0, 1.0), vec3(1.0, -1.0, -1.0), vec3(-1.0, 1.0, -1.0), vec3(-1.0, -1.0, 1.0),
]

fn turned(axis: Vector, way: Int) -> Vector {
  third_turns = [axis, vec3(axis.y, axis.z, axis.x), vec3(axis.z, axis.x, axis.y)]
  third_turns[way % 3] * half_turns[way / 3]
}
