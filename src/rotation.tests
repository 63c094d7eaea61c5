import ./geometry { Vector }
import ./lines { Mistake }

fn rotation(text: Str) -> Rotation { Rotation.read(Line("rotation {text}", 7)) }

// Returns how far from (x, y, z) the rotation sends the point (1, 2, 3).
fn miss(text: Str, x: F64, y: F64, z: F64) -> F64 {
  (rotation(text).turn.rotate(Vector { x: 1.0, y: 2.0, z: 3.0 }) - Vector { x, y, z }).length()
}

test "every notation can say: x becomes y, y becomes z, and z becomes x" {
  text = each(
    "rpy 90 0 90 deg",
    "rpy 1.5707963267949 rad 0 mrad -270deg",
    "euler zyx 90 0 90 deg",
    "euler xyz 90 90 0 deg",
    "euler zxz 90 90 0 deg",
    "quaternion wxyz 0.5 0.5 0.5 0.5",
    "axis_angle 2 2 2 120 deg",
    "matrix 0 0 1  1 0 0  0 1 0",
  )

  expect miss(text, 3.0, 1.0, 2.0) < 1e-12
}

test "a quaternion's order matters, and its sign and its rounding don't" {
  expect miss("quaternion wxyz 0.71 0 0 0.71", -2.0, 1.0, 3.0) < 1e-12
  expect miss("quaternion xyzw -0.707 0 0 -0.707", 1.0, -3.0, 2.0) < 1e-12
}

test "a rounded matrix means the nearest rotation" {
  half = F64(0.5).sqrt()
  expect miss("matrix 0.71 -0.71 0  0.71 0.71 0  0 0 1", -half, 3.0 * half, 3.0) < 1e-12
}

test "a doubtful rotation is refused" {
  no_rotation = "the matrix isn't a rotation: it scales, shears or mirrors"
  (text, message) = each(
    ("0 0 90 deg", `expected rpy, euler, quaternion, axis_angle or matrix, but found "0"`),
    ("rpy 0 0 90", "a unit is missing: write one after each number, or one after them all"),
    ("rpy 0 0 90 mm", `"mm" isn't a unit of angle (deg, rad, mrad)`),
    ("euler xxy 0 0 0 deg", `expected an order of axes such as zyx or zxz, but found "xxy"`),
    ("quaternion 1 0 0 0", `expected wxyz or xyzw, but found "1"`),
    ("quaternion wxyz 1 0 0 0 deg", `expected a number with no unit, but found "deg"`),
    ("quaternion wxyz 1 0 0 0.2", "the quaternion's length isn't 1"),
    ("quaternion wxyz 0 0 0 0", "the quaternion's length isn't 1"),
    ("axis_angle 0 0 0 90 deg", "the axis has no direction"),
    ("matrix 1 0 0  0 1 0  0 0 -1", no_rotation),
    ("matrix 1.1 0 0  0 1 0  0 0 1", no_rotation),
    ("matrix 1 0.1 0  0 1 0  0 0 1", no_rotation),
    ("matrix 0 0 0  0 0 0  0 0 0", no_rotation),
  )

  expect rotation(text) fails Mistake { line_number: 7, message }
}
