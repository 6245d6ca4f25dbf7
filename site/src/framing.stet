// Where a seed lies, face on, when it's as large as a picture has room for.
import vectors { vec2 }
import ./blade { cell_size }
import ./body { Body, meters_per_unit, nut_breadth, nut_length }
import ./geometry { Flat }
import ./outline

// `nut` is in pixels from the top left corner, and `scale` in pixels to each of the design's units.
pub data Framing { nut: Flat, scale: F64 }

// This much is left clear all round, in the design's units.
const margin = 8.0

// An end of the wing that has been bitten off takes no room.
pub fn Framing.new(body: Body, size: Flat) -> Framing {
  var high = vec2(nut_length, nut_breadth) * (body.nut_radius / meters_per_unit), low = high * -1.0
  last_cell = body.blade.cells.map(cell => cell.x).max() else 0

  // A wing that bends steeply can reach well past its cells, so it's the outline that is fitted.
  for x in 0..=min(last_cell + 2 * cell_size, body.design.tip.x) {
    edges = outline.edges_at(body.design, F64(x))
    low = low.min(vec2(F64(x), -edges.front))
    high = high.max(vec2(F64(x), -edges.back))
  }

  extent = high - low + 2.0 * margin
  scale = min(size.x / extent.x, size.y / extent.y)
  Framing { nut: (size - (low + high) * scale) / 2.0, scale }
}
