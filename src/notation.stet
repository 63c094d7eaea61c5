// The ways to write a rotation as numbers. Angles are in radians here.
import extra/space { EulerOrder, Mat3 }
import ./geometry { Turn, Vector }

pub type QuaternionOrder = wxyz | xyzw

pub type Notation =
  | rpy                // Roll, pitch and yaw, about the parent's fixed x, y and z.
  | euler(EulerOrder)  // Three angles about the part's own moving axes.
  | quaternion(QuaternionOrder)
  | axis_angle  // An axis of any length, and then an angle.
  | matrix      // Row by row. Its columns are the part's axes.

// How far a quaternion or a matrix may be from a true rotation. This lets its numbers be rounded to
// two places.
const rounding_allowance = 0.01

fn vector(x: F64, y: F64, z: F64) -> Vector { Vector { x, y, z } }

fn from_quaternion(x: F64, y: F64, z: F64, w: F64) -> Turn? {
  length = (x * x + y * y + z * z + w * w).sqrt()
  if (length - 1.0).abs() > rounding_allowance { return none }
  Turn { parts: [x, y, z, w] }.normalize()
}

// Returns the rotation that's nearest to a matrix whose numbers may have been rounded.
fn from_matrix(rows: [F64]) -> Turn? {
  written = Mat3 {
    x: vector(rows[0], rows[3], rows[6]),
    y: vector(rows[1], rows[4], rows[7]),
    z: vector(rows[2], rows[5], rows[8]),
  }

  // This is Newton's method for the polar decomposition. Each step squares the error.
  var nearest = written
  for _ in 0..4 {
    nearest = (nearest + (try nearest.inverse()).transpose()) / 2.0
  }

  error = nearest - written
  if [error.x, error.y, error.z].any(column => column.max_abs_component() > rounding_allowance) {
    return none
  }

  Turn.from_mat3(nearest)
}

// Returns none if the numbers aren't a rotation.
pub fn Notation.decode(self, values: [F64]) -> Turn? {
  match self {
    :rpy => Turn.from_euler(:zyx, values[2], values[1], values[0])
    :euler(order) => Turn.from_euler(order, values[0], values[1], values[2])
    :quaternion(:wxyz) => from_quaternion(values[1], values[2], values[3], values[0])
    :quaternion(:xyzw) => from_quaternion(values[0], values[1], values[2], values[3])
    :axis_angle => Turn.from_axis_angle(vector(values[0], values[1], values[2]), values[3])
    :matrix => from_matrix(values)
  }
}
