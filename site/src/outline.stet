// The smooth outline that passes through a design's handles, in the design's units.
import ./design { Design, rib_count }

// The wing is this far to each side of the nut's middle where it leaves the nut.
const root_half_width = 24.0

pub data Edges { front: F64, back: F64 }

pub fn Edges.middle(self) -> F64 { (@front + @back) / 2.0 }

pub fn Edges.surround(self, y: F64) -> Bool { @back <= y <= @front }

// Where the wing's edges are at `x`. They meet at the tip, and stay together beyond it.
pub fn edges_at(seed: Design, x: F64) -> Edges {
  // Running the square of the width down to nothing is what rounds off the tip.
  var middles: List<F64> = [0.0], squares: List<F64> = [root_half_width * root_half_width]
  for rib in seed.ribs {
    middles.push(F64(rib.front + rib.back) / 2.0)
    squares.push((F64(rib.front - rib.back) / 2.0).powi(2))
  }

  middles.push(F64(seed.tip.y))
  squares.push(0.0)

  along = (x / F64(seed.tip.x)).clamp(0.0, 1.0) * F64(rib_count + 1)
  middle = curve_through(middles, along)
  half_width = max(curve_through(squares, along), 0.0).sqrt()
  Edges { front: middle + half_width, back: middle - half_width }
}

// A cubic curve that has `values[i]` at `i`. It never overshoots, so the wing can't pinch shut
// between two ribs.
fn curve_through(values: [F64], at: F64) -> F64 {
  i = at.floor().to_int_clamped(0, values.size - 2)
  t = at - F64(i)
  rise = values[i + 1] - values[i]
  bend = (slope_at(values, i) - rise) * (1.0 - t) - (slope_at(values, i + 1) - rise) * t
  values[i] + rise * t + bend * t * (1.0 - t)
}

fn slope_at(values: [F64], i: Int) -> F64 {
  if i == 0 { return values[1] - values[0] }
  before = values[i] - values[i - 1]
  if i == values.size - 1 { return before * 1.5 }
  after = values[i + 1] - values[i]
  if before * after <= 0.0 { 0.0 } else { 2.0 * before * after / (before + after) }
}
