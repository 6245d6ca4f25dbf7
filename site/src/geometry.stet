// Short names for the types that the physics and the pictures share.
import vectors
import extra/space

pub type Flat = vectors.Vec2<F64>
pub type Vector = vectors.Vec3<F64>
pub type Matrix = space.Mat3<F64>
