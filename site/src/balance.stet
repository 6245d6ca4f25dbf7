// What a seed weighs, and where it balances.
//
// Weights here are whole numbers of tenths of a microgram, so that the sums are exact.
import ./blade { Blade }
import ./design { Design, Spot }
import ./outline

pub const units_per_mg = 10_000

// A cell of papery wing weighs 0.04 mg a square millimeter. One in the thick vein along the front
// edge weighs five times that.
const paper_weight = 64
const vein_weight = 320
pub const vein_width = 15.0

pub type Weight = Int where 1 <= it <= design.heaviest_nut * units_per_mg

// The nut, or one cell of the wing.
pub data Part { at: Spot, weight: Weight }

// The balance point is at `moment_x / weight` and `moment_y / weight`.
pub data Balance { weight: Int, moment_x: Int, moment_y: Int }

pub fn parts_of(seed: Design, wing: Blade) -> List<Part> {
  claim result.size == wing.cells.size + 1
  claim every i, cell in wing.cells { result[i].at == cell }
  claim every i in 0..wing.cells.size { result[i].weight is 64 | 320 }
  claim result[wing.cells.size].at == Spot { x: 0, y: 0 }
  claim result[wing.cells.size].weight == seed.nut * 10_000

  fronts = List.filled_by(
    seed.tip.x / blade.cell_size + 1,
    column => outline.edges_at(seed, (F64(column) + 0.5) * F64(blade.cell_size)).front,
  )

  var parts = wing.cells.map(cell => cell_part(cell, fronts[cell.x / blade.cell_size]))
  parts.push(Part { at: Spot { x: 0, y: 0 }, weight: seed.nut * units_per_mg })
  parts
}

fn cell_part(cell: Spot, front_edge: F64) -> Part {
  is_vein = F64(cell.y) > front_edge - vein_width
  Part { at: cell, weight: if is_vein { vein_weight } else { paper_weight } }
}

pub fn Balance.new(parts: [Part]) -> Balance {
  claim result.weight == parts.sum(part => part.weight)
  claim result.moment_x == parts.sum(part => part.weight * part.at.x)
  claim result.moment_y == parts.sum(part => part.weight * part.at.y)

  var total = Balance { weight: 0, moment_x: 0, moment_y: 0 }
  for part in parts {
    total.weight += part.weight
    total.moment_x += part.weight * part.at.x
    total.moment_y += part.weight * part.at.y
  }

  total
}

pub fn Balance.mg(self) -> F64 { F64(@weight) / F64(units_per_mg) }

// The balance point, in the design's tenths of a millimeter.
pub fn Balance.x(self) -> F64 { F64(@moment_x) / F64(@weight) }
pub fn Balance.y(self) -> F64 { F64(@moment_y) / F64(@weight) }

pub fn Balance.nearest_spot(self) -> Spot {
  Spot { x: @x().round().to_int_clamped(), y: @y().round().to_int_clamped() }
}
