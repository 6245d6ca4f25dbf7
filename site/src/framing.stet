// Where a seed lies, face on, when it's as large as a picture has room for.
import vectors { vec2 }
import ./blade { cell_size }
import ./body { Body, meters_per_unit, nut_breadth, nut_length }
import ./design { Spot }
import ./geometry { Flat }

// `nut` is in pixels from the top left corner, and `scale` in pixels to each of the design's units.
pub data Framing { nut: Flat, scale: F64 }

// The outline is drawn a little beyond the middles of its cells.
const margin = 2.0 * F64(cell_size)

// A part of the wing that has dropped off takes no room.
pub fn Framing.new(body: Body, size: Flat) -> Framing {
  var high = vec2(nut_length, nut_breadth) * (body.nut_radius / meters_per_unit), low = high * -1.0
  for spot in spots_on_wing(body) {
    at = vec2(F64(spot.x), -F64(spot.y))
    low = low.min(at)
    high = high.max(at)
  }

  extent = high - low + 2.0 * margin
  scale = min(size.x / extent.x, size.y / extent.y)
  Framing { nut: (size - (low + high) * scale) / 2.0, scale }
}

// A tip that bends steeply can reach well past its last cell.
fn spots_on_wing(body: Body) -> List<Spot> {
  (cells, tip) = (body.blade.cells, body.design.place_of(:tip))
  if cells.any(cell => cell.x >= tip.x - 2 * cell_size) { cells + [tip] } else { cells }
}
