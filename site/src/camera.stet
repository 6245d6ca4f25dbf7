// Where the world appears on a canvas, in CSS pixels.
import vectors { vec2 }
import ./geometry { Flat, Vector }

// At least this much of the world, in meters, is in view on a canvas of any shape.
const least_width = 3.1
const least_height = 3.75
const below_ground = 0.4

// The view is from a little above, so a point that's nearer appears lower.
pub const slant = 0.33

// `scale` is in pixels a meter. `depth_slant` is how much lower the nearest point appears, in
// meters.
pub data Camera { size: Flat, scale: F64, origin: Flat, depth_slant: F64 = slant }

pub fn Camera.new(size: Flat) -> Camera {
  scale = max(min(size.x / least_width, size.y / least_height), 1.0)
  Camera { size, scale, origin: vec2(size.x / 2.0, size.y - below_ground * scale) }
}

// Depth is squeezed, so that a seed lands on the meadow however far it glides.
pub fn Camera.project(self, point: Vector) -> Flat {
  depth = point.z / (1.0 + point.z * point.z).sqrt()
  @origin + vec2(point.x, @depth_slant * depth - point.y) * @scale
}

// The place between the trees that's seen at `pixel`.
pub fn Camera.place_at(self, pixel: Flat) -> Flat { (pixel - @origin) * vec2(1.0, -1.0) / @scale }

// How a short step in the world appears, before it's scaled.
pub fn flatten(step: Vector) -> Flat { vec2(step.x, slant * step.z - step.y) }
