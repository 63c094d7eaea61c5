import ./geometry { Vector }
import ./lines { Mistake }

fn rotation(text: Str) -> Rotation { Rotation.read(Line("rotation {text}", 7)) }

// Returns how far from (x, y, z) the rotation sends the point (1, 2, 3).
fn miss(text: Str, x: F64, y: F64, z: F64) -> F64 {
  (rotation(text).turn.rotate(Vector { x: 1.0, y: 2.0, z: 3.0 }) - Vector { x, y, z }).length()
}

test "every notation can say: x becomes y, y becomes z, and z becomes x" {
  text = each(
    "rpy 90 0 90 deg",
    "rpy 1.5707963267949 rad 0 mrad -270deg",
    "euler zyx 90 0 90 deg",
    "euler xyz 90 90 0 deg",
    "euler zxz 90 90 0 deg",
    "quaternion wxyz 0.5 0.5 0.5 0.5",
    "axis-angle 2 2 2 120 deg",
    "matrix 0 0 1  1 0 0  0 1 0",
  )

  expect miss(text, 3.0, 1.0, 2.0) < 1e-12
}

test "a quaternion's order matters, and its sign and its rounding don't" {
  expect miss("quaternion wxyz 0.71 0 0 0.71", -2.0, 1.0, 3.0) < 1e-12
  expect miss("quaternion xyzw -0.707 0 0 -0.707", 1.0, -3.0, 2.0) < 1e-12
}

test "an axis may be of any length" {
  size = each("1e-320", "1e-200", "1e-160", "1e6")
  text = "axis-angle {size} {size} {size} 120 deg"
  expect miss(text, 3.0, 1.0, 2.0) < 1e-12
  expect turned(text, "-90 -90 0") == text.replace("120 deg", "-120 deg")
}

test "a rounded matrix means the nearest rotation" {
  half = F64(0.5).sqrt()
  expect miss("matrix 0.71 -0.71 0  0.71 0.71 0  0 0 1", -half, 3.0 * half, 3.0) < 1e-12
}

test "a quaternion or a matrix may be off by 0.01, and no more" {
  form = each("quaternion wxyz N 0 0 0", "matrix 1 0 0  0 N 0  0 0 1")
  expect miss(form.replace("N", each("0.99", "1.01")), 1.0, 2.0, 3.0) < 1e-12
  expect rotation(form.replace("N", each("0.98999", "1.01001"))) fails Mistake { .. }
}

test "a matrix may be rounded to two places, but can be too far off if it's cut there" {
  // Both are rpy -110 35 120 deg.
  expect rotation("matrix -0.41 0.57 -0.72  0.71 -0.30 -0.64  -0.57 -0.77 -0.28") succeeds
  expect rotation("matrix -0.40 0.56 -0.71  0.70 -0.29 -0.63  -0.57 -0.76 -0.28") fails Mistake {
    ..,
  }
}

test "a doubtful rotation is refused" {
  no_rotation = "the matrix isn't a rotation: it scales, shears or mirrors"
  (text, message) = each(
    ("0 0 90 deg", `expected rpy, euler, quaternion, axis-angle or matrix, but found "0"`),
    ("euler", "expected an order of axes such as zyx or zxz, but found the end of the line"),
    (
      "axis-angle 0 0 1 90",
      "a unit is missing: write one after each number, or one after them all",
    ),
    ("rpy 0 0 90", "a unit is missing: write one after each number, or one after them all"),
    ("rpy 0 0 90 mm", `"mm" isn't a unit of angle (deg, rad, mrad)`),
    ("euler xxy 0 0 0 deg", `expected an order of axes such as zyx or zxz, but found "xxy"`),
    ("quaternion 1 0 0 0", `expected wxyz or xyzw, but found "1"`),
    ("quaternion wxyz 1 0 0 0 deg", `expected a number with no unit, but found "deg"`),
    ("quaternion wxyz 1 0 0 0.2", "the quaternion's length isn't 1"),
    ("quaternion wxyz 0 0 0 0", "the quaternion's length isn't 1"),
    ("axis-angle 0 0 0 90 deg", "the axis has no direction"),
    ("matrix 1 0 0  0 1 0  0 0 -1", no_rotation),
    ("matrix 1.1 0 0  0 1 0  0 0 1", no_rotation),
    ("matrix 1 0.1 0  0 1 0  0 0 1", no_rotation),
    ("matrix 0 0 0  0 0 0  0 0 0", no_rotation),
  )

  expect rotation(text) fails Mistake { line_number: 7, message }
}

// Rewrites a rotation to mean these degrees of roll, pitch and yaw.
fn turned(text: Str, degrees: Str) -> Text {
  rotation(text).rewritten(rotation("rpy {degrees} deg").turn, 1e-6).text().trim_prefix("rotation ")
}

test turned {
  "rpy 0.0 10.00 20 deg", "0 10 35"            => "rpy 0.0 10.00 35 deg"
  "rpy -180 0 270 deg", "180 0 -89"            => "rpy -180 0 271 deg"
  "rpy 0 0 0 deg", "0 0 -180"                  => "rpy 0 0 180 deg"
  "rpy 0 0 180 deg", "0 0 -90"                 => "rpy 0 0 -90 deg"
  "rpy 0 120 0 deg", "0 120 30"                => "rpy 0 120 30 deg"
  "rpy 25.0 90 10 deg", "25 90 40"             => "rpy 25.0 90 40 deg"
  "rpy 25.0 -90 10 deg", "25 -90 40"           => "rpy 25.0 -90 40 deg"
  "euler zxz 10 -20 30 deg", "-20 0 10"        => "euler zxz 10 -20 0 deg"
  "quaternion wxyz 0.707 0 0 0.707", "0 0 90"  => "quaternion wxyz 0.707 0 0 0.707"
  "quaternion xyzw 0.0 0.0 0.0 -1", "0 0 60"   => "quaternion xyzw 0.0 0.0 -0.5 -0.8660254"
  "axis-angle 0 0 -2.0 10deg", "0 0 45"        => "axis-angle 0 0 -2.0 -45deg"
  "axis-angle 1 1 0 10 deg", "0 0 0"           => "axis-angle 1 1 0 0 deg"
  "matrix 1 0 0.0  0 1 0.0  0 0 1.0", "0 0 90" => "matrix 0 -1 0.0  1 0 0.0  0 0 1.0"
}

// Rewrites an axis and some degrees to mean these others.
fn new_axis(was: Str, wanted: Str) -> Text {
  line = rotation("axis-angle {was} deg").rewritten(rotation("axis-angle {wanted} deg").turn, 1e-6)
  line.text().trim_prefix("rotation axis-angle ").trim_suffix(" deg")
}

test new_axis {
  "1 1 0 180", "-1 1 0 180"             => "-1 1 0 180"
  "0.707 0.707 0 30", "-1 1 0 30"       => "-0.707 0.707 0 30"
  "1 2 2.0 -40", "-2 -1 -2 40"          => "2 1 2.0 -40"
  "0 0 1 270", "1 0 0 -90"              => "1 0 0 270"
  "0 3 4 50", "0 -3 4 -50"              => "0 3 -4 50"
  "0 0 2 90", "1 0 0 90"                => "1 0 0 90"
  "0 0 1 10", "3 0 -4 90"               => "-0.6 0 0.8 -90"
  "0 0 1 90", "0 0 -1 90"               => "0 0 1 -90"
  "1e-9 1e-9 1e-9 120", "1 -1 1 120"    => "1e-9 -0.000000001 1e-9 120"
  "1e6 1e6 1e6 120", "1 -1 1 120"       => "1e6 -1000000 1e6 120"
  "1e6 1e6 1e6 120", "2 0 1.41421356 9" => "0.8164966 0 0.5773503 9"
}

test "the usual range includes its ends, with whole turns and rounding aside" {
  (before, after) = each(
    ("0 90 0 deg", "10 -20 180 deg"),
    ("0 -90 0 deg", "10 -20 180 deg"),
    ("0 -450 0 deg", "10 -20 180 deg"),
    ("0 350 0 deg", "10 340 180 deg"),
    ("0 90.00005 0 deg", "10 -20 180 deg"),
    ("0deg 1.5708rad 0deg", "10deg -0.349066rad 180deg"),
    ("0deg 4.71rad 0deg", "10deg 5.9341195rad 180deg"),
    ("0deg -1571mrad 0deg", "10deg -349.066mrad 180deg"),
  )

  expect turned("rpy {before}", "10 -20 180") == "rpy {after}"
  expect turned("euler zxz 0deg {each("0", "3.142", "-3.14")}rad 0deg", "-20 0 10")
    == "euler zxz -170deg 0.349066rad 180deg"
}

test "a line that's just outside the usual range keeps the most numbers" {
  expect turned("rpy 0 90.01 0 deg", "10 -20 180") == "rpy -170 -160 0 deg"
  expect turned("rpy 0deg {each("1.572", "1.6", "2")}rad 0deg", "10 -20 180")
    == "rpy -170deg -2.792527rad 0deg"
}

test "a pitch of 90 degrees is no reason to change another angle, however it's rounded" {
  (before, degrees, after) = each(
    ("25.0 10 10 deg", "25 90 40", "25.0 90 40 deg"),
    ("25.0 10 10 deg", "25 90.00005 40", "25.0 90 40 deg"),
    ("25 10 10.0 deg", "180 90 10", "180 90 10.0 deg"),
    ("25.0deg 1rad 10deg", "25 90.00021 40", "25.0deg 1.5708rad 40deg"),
    ("25.0deg 1.5708rad 10deg", "25 90.00021 40", "25.0deg 1.5708rad 40deg"),
  )

  expect turned("rpy {before}", degrees) == "rpy {after}"
}

test "a loose tolerance doesn't let a pitch be written past 90 degrees" {
  line = rotation("rpy 0 10 0 deg").rewritten(rotation("rpy 0 90.05 30 deg").turn, 0.001)
  expect line.text() == "rotation rpy 180 89.95 -150 deg"
}

test "an angle that's still right stays, just beyond gimbal lock too" {
  line = rotation("rpy 0.0 -90.0000000446 270 deg")
    .rewritten(rotation("rpy 0 -90.0000000446 252.3 deg").turn, 1e-9)
  expect line.text() == "rotation rpy 0.0 -90.0000000446 252.3 deg"
}

// An angle on or near a multiple of 45 degrees, which is where notations have their special cases.
data Angle { eighths: u8, nudge: i8, smallness: u8 }

fn Angle.radians(self) -> F64 {
  (F64(@eighths % 8) * 45.0 + F64(@nudge) * F64(0.1).powi(Int(@smallness) % 14)).to_radians()
}

test "any rotation can be written in any notation" (
  order: EulerOrder,
  a: Angle,
  b: Angle,
  c: Angle,
) {
  turn = Turn.from_euler(order, a.radians(), b.radians(), c.radians())
  others: List<Text> = [
    "rpy 1 rad 270 deg -5 mrad",
    "quaternion wxyz 0.71 0 0.71 0",
    "quaternion xyzw 0 0 0 -1",
    "axis-angle 0 0 3 200 deg",
    "matrix 0.71 -0.71 0  0.71 0.71 0  0 0 1",
  ]

  for text in others + EulerOrder.all.map(axes => "euler {axes.name} 45 90 -180 deg") {
    line = Line(rotation(text).rewritten(turn, 1e-8).text())
    expect angle_between(Rotation.read(line).turn, turn) < 5e-8
  }
}
