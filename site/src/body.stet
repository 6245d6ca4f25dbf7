// A design as the physics sees it: a rigid body whose wing is a row of strips.
//
// Lengths are in meters from the balance point, along the design's own axes, and z stands out of
// the wing's face.
import vectors { vec3 }
import ./balance { Balance, Part }
import ./blade { Blade }
import ./design { Design, NutWeight, Spot }
import ./geometry { Matrix, Vector }

// In the design's units, this is 4 mm, and a whole number of cells.
pub const strip_width = 40

pub const meters_per_unit = 1e-4
const kg_per_unit = 1e-6 / F64(balance.units_per_mg)
const cell_side = F64(blade.cell_size) * meters_per_unit

// A nut is seen as an oval, which is this many times as long and as broad as its ball.
pub const nut_length = 1.15
pub const nut_breadth = 0.92

// A strip runs from the wing's front edge to its back, and its chord is its length that way.
pub data Strip { center: Vector, area: F64, chord: F64 }

// The fields can't be written elsewhere, so the only way to get a body is from a design.
pub type Body {
  pub readonly design: Design,
  pub readonly blade: Blade,
  pub readonly balance: Balance,
  pub readonly kg: F64,
  pub readonly inertia: Matrix,
  pub readonly inverse_inertia: Matrix,
  pub readonly strips: List<Strip>,
  pub readonly nut_center: Vector,
  pub readonly nut_radius: F64,
}

pub fn Body.new(seed: Design) -> Body {
  claim result.design == seed
  claim identical(result.blade, Blade(seed))
  claim result.balance == Balance(balance.parts_of(seed, result.blade))
  claim identical(result.strips, strips_of(result.blade.cells, result.balance))
  claim identical(result.kg, F64(result.balance.weight) * kg_per_unit)
  claim identical(
    result.inertia,
    inertia_of(balance.parts_of(seed, result.blade), result.balance, seed.nut),
  )
  claim identical(some(result.inverse_inertia), result.inertia.inverse())
  claim identical(result.nut_center, place(Spot { x: 0, y: 0 }, result.balance))
  claim identical(result.nut_radius, radius_of(seed.nut))

  // No seed balances behind its nut or beyond its tip, or weighs less than its nut alone.
  claim 0 <= result.balance.moment_x <= result.balance.weight * seed.tip.x
  claim result.balance.weight >= seed.nut * 10_000

  wing = Blade(seed)
  parts = balance.parts_of(seed, wing)
  point = Balance(parts)
  inertia = inertia_of(parts, point, seed.nut)
  Body {
    design: seed,
    kg: F64(point.weight) * kg_per_unit,
    inertia,
    inverse_inertia: inertia.inverse() else panic("the nut resists turning about every axis"),
    strips: strips_of(wing.cells, point),
    nut_center: place(Spot { x: 0, y: 0 }, point),
    nut_radius: radius_of(seed.nut),
    blade: wing,
    balance: point,
  }
}

// The middle of the farthest strip, or the nut if the whole wing has been bitten off.
pub fn Body.far_end(self) -> Vector { @strips.last()?.center else @nut_center }

// A bite that would miss the wing isn't taken, so it can't turn up later when the wing grows. Nor
// is one on the nut, which would hide the hole.
pub fn Body.can_be_bitten_at(self, spot: Spot) -> Bool {
  not @nut_covers(spot)
    and @blade.cells.any(cell => cell.is_within(design.hole_radius, spot) and not @nut_covers(cell))
}

fn Body.nut_covers(self, spot: Spot) -> Bool {
  (F64(spot.x) / nut_length).hypot(F64(spot.y) / nut_breadth) * meters_per_unit < @nut_radius
}

fn place(spot: Spot, point: Balance) -> Vector {
  vec3(F64(spot.x) - point.x(), F64(spot.y) - point.y(), 0.0) * meters_per_unit
}

// A nut is taken to be a ball, about a quarter as dense as water with its husk.
fn radius_of(nut: NutWeight) -> F64 { F64(nut).cbrt() * 0.95e-3 }

fn inertia_of(parts: [Part], point: Balance, nut: NutWeight) -> Matrix {
  var xx = 0.0, yy = 0.0, xy = 0.0
  for part in parts {
    at = place(part.at, point)
    kg = F64(part.weight) * kg_per_unit
    xx += kg * at.x * at.x
    yy += kg * at.y * at.y
    xy += kg * at.x * at.y
  }

  ball = 0.4 * F64(nut) * 1e-6 * radius_of(nut).powi(2)
  Matrix {
    x: vec3(yy + ball, -xy, 0.0),
    y: vec3(-xy, xx + ball, 0.0),
    z: vec3(0.0, 0.0, xx + yy + ball),
  }
}

fn strips_of(cells: [Spot], point: Balance) -> List<Strip> {
  // Every cell is in a strip, and every strip has just the cells in its 4 mm of the wing.
  claim every cell in cells {
    any strip in result { is_strip_at(cell, strip, cells, point) }
  }

  claim every strip in result {
    any cell in cells { is_strip_at(cell, strip, cells, point) }
  }

  cells.group_by(cell => cell.x / strip_width).map((_, band) => Strip(band, point))
}

spec fn is_strip_at(cell: Spot, strip: Strip, cells: [Spot], point: Balance) -> Bool {
  identical(strip, Strip(cells.filter(other => other.x / 40 == cell.x / 40), point))
}

// The chord is that of a plain rectangle whose area is spread out as far as these cells are.
fn Strip.new(band: [Spot], point: Balance) -> Strip {
  cells = band.map(cell => place(cell, point))
  count = F64(cells.size)
  center = vec3(cells.sum(cell => cell.x), cells.sum(cell => cell.y), 0.0) / count
  spread = cells.sum(cell => (cell.y - center.y).powi(2)) / count
  Strip {
    center,
    area: count * cell_side * cell_side,
    chord: (12.0 * spread + cell_side * cell_side).sqrt(),
  }
}
