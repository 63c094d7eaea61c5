// Poses, and how to compare them. Lengths are in meters, and angles are in radians.
import vectors
import extra/space

pub type Vector = vectors.Vec3<F64>
pub type Turn = space.Quat<F64>
pub type Pose = space.Pose<F64>

// Returns the angle of the smallest rotation from one direction to the other.
pub fn angle_between(a: Turn, b: Turn) -> F64 { a.inverse().times(b).to_rotation_vector().length() }

pub data Tolerance { distance: F64, angle: F64 }

pub fn Tolerance.finer(self, other: Tolerance) -> Tolerance {
  Tolerance { distance: min(@distance, other.distance), angle: min(@angle, other.angle) }
}

pub fn Tolerance.scaled(self, factor: F64) -> Tolerance {
  Tolerance { distance: @distance * factor, angle: @angle * factor }
}

// This is 0.01 mm and 0.001 deg.
pub const default_tolerance = Tolerance { distance: 0.00001, angle: F64(0.001).to_radians() }
