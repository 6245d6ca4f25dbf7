// The two maples that seeds fall through. They grow the same way on every visit.
import random { Rng }
import vectors { vec3 }
import extra/space/shapes
import ./geometry { Vector }

// One straight piece of a trunk, a limb or a twig.
pub data Twig { from: Vector, to: Vector, radius: F64 }

// A limb, before it has been bent and given its twigs.
data Limb { root: Vector, heading: Vector, length: F64, radius: F64 }

const piece_length = 0.16
const thinnest = 0.004

const trunks = [
  Limb { root: vec3(-1.495, 0.02, 0.0), heading: vec3(0.05, 1.0, 0.0), length: 6.0, radius: 0.13 },
  Limb { root: vec3(1.945, 0.02, 0.0), heading: vec3(-0.03, 1.0, 0.0), length: 5.0, radius: 0.085 },
]

const limbs = [
  Limb { root: vec3(-1.36, 2.75, 0.0), heading: vec3(1.0, 0.8, -0.3), length: 2.1, radius: 0.045 },
  Limb { root: vec3(-1.41, 1.8, 0.0), heading: vec3(1.0, 0.42, 0.0), length: 1.5, radius: 0.04 },
  Limb { root: vec3(-1.44, 1.05, 0.0), heading: vec3(1.0, 0.35, 0.05), length: 1.0, radius: 0.028 },
  Limb { root: vec3(-1.39, 2.2, 0.0), heading: vec3(-1.0, 0.8, 0.0), length: 1.5, radius: 0.04 },
  Limb { root: vec3(-1.43, 1.4, 0.0), heading: vec3(-1.0, 0.5, 0.0), length: 1.2, radius: 0.03 },
  Limb { root: vec3(1.91, 1.15, 0.0), heading: vec3(-1.0, 0.45, 0.0), length: 1.35, radius: 0.034 },
  Limb { root: vec3(1.89, 2.05, 0.0), heading: vec3(-1.0, 0.7, 0.0), length: 0.95, radius: 0.028 },
  Limb { root: vec3(1.9, 1.65, 0.0), heading: vec3(1.0, 0.7, 0.0), length: 1.2, radius: 0.03 },
  Limb { root: vec3(1.86, 2.8, 0.0), heading: vec3(1.0, 0.8, 0.0), length: 0.9, radius: 0.022 },
]

pub const twigs: List<Twig> = grow_trees()

// The trunks, and the limbs that are too thick to bend out of a seed's way.
pub const boughs: List<Twig> = twigs.filter(twig => twig.radius >= 0.025)

pub fn Twig.nearest_point(self, to: Vector) -> Vector {
  shapes.closest_point_on_segment(to, @from, @to)
}

// How far `point` is from the bark, which is negative inside it.
pub fn Twig.distance_to(self, point: Vector) -> F64 {
  (point - @nearest_point(point)).length() - @radius
}

// A quick test that's true of at least every twig that comes within `distance` of `point`.
pub fn Twig.may_be_within(self, distance: F64, point: Vector) -> Bool {
  reach = distance + piece_length + @radius
  (@from.y - point.y).abs() < reach and (@from.x - point.x).abs() < reach
}

fn grow_trees() -> List<Twig> {
  var grown = List<Twig>(), rng = random.new(11)
  for trunk in trunks {
    count = trunk.piece_count()
    step = trunk.heading.normalize_or_zero() * piece_length
    for i in 0..count {
      from = trunk.root + step * F64(i)
      grown.push(Twig { from, to: from + step, radius: trunk.radius_at(F64(i) / F64(count)) })
    }
  }

  for limb in limbs { grow(limb, edit grown, edit rng) }
  grown
}

// A limb wanders and droops a little, and puts out smaller limbs on alternate sides.
fn grow(limb: Limb, edit grown: List<Twig>, edit rng: Rng) {
  count = limb.piece_count()
  var from = limb.root, heading = limb.heading.normalize_or_zero()
  var side = if rng.chance(0.5) { 1.0 } else { -1.0 }
  for i in 0..count {
    along = F64(i) / F64(count)
    to = from + heading * piece_length
    grown.push(Twig { from, to, radius: limb.radius_at(along) })
    if 0 < i < count - 1 and rng.chance(0.92) {
      side = -side
      outward = vec3(-heading.y * side, heading.x * side, rng.normal() * 0.4) * 0.85
      length = max(limb.length * (1.0 - along) * 0.4, 0.2)
      radius = limb.radius_at(along) * 0.4
      grow(Limb { root: to, heading: heading + outward, length, radius }, edit grown, edit rng)
    }

    heading = (heading + vec3(0.0, rng.normal() * 0.11 - 0.04, 0.0)).normalize_or_zero()
    from = to
  }
}

fn Limb.piece_count(self) -> Int { (@length / piece_length).round().to_int_clamped(1, 100) }

fn Limb.radius_at(self, along: F64) -> F64 { thinnest + @radius * (1.0 - along) }
