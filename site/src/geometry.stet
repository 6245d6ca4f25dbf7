// The types that the physics and the pictures share.
import vectors
import extra/space

pub type Flat = vectors.Vec2<F64>
pub type Vector = vectors.Vec3<F64>
pub type Matrix = space.Mat3<F64>

pub data Rect { left: F64, top: F64, right: F64, bottom: F64 }

pub fn Rect.overlaps(self, other: Rect) -> Bool {
  @left < other.right and other.left < @right and @top < other.bottom and other.top < @bottom
}
