// Draws `position` and `rotation` lines in every unit and notation, each with the matrix that
// README.md says it means. Every number ends in a 0, so a test can tell if it's been respelled.
import math { pi }
import random { Rng }
import ./geometry { Pose, Turn, Vector, angle_between }
import ./lines { Line }
import ./matrix { Matrix }
import ./position { Position }
import ./rotation { Rotation }

pub data Statement { text: Text, matrix: Matrix }

pub fn pick<T: Copy>(edit rng: Rng, choices: [T]) -> T {
  rng.choice(choices) else panic("there's a choice")
}

pub data Scale { symbol: Text, size: F64 }

pub const lengths: List<Scale> = [
  Scale { symbol: "m", size: 1.0 },
  Scale { symbol: "cm", size: 1e-2 },
  Scale { symbol: "mm", size: 1e-3 },
  Scale { symbol: "um", size: 1e-6 },
  Scale { symbol: "in", size: 25.4e-3 },
  Scale { symbol: "ft", size: 12.0 * 25.4e-3 },
]

pub const angles: List<Scale> = [
  Scale { symbol: "deg", size: pi / 180.0 },
  Scale { symbol: "rad", size: 1.0 },
  Scale { symbol: "mrad", size: 1e-3 },
]

fn spelled(amount: F64) -> Text {
  digits = amount.without_exponent()
  if digits.has('.') { "{digits}0" } else { "{digits}.0" }
}

fn plain(amounts: [F64]) -> Text { amounts.map(amount => spelled(amount)).join(" ") }

// Writes meters or radians with one unit for all, or with one for each.
fn with_units(edit rng: Rng, values: [F64], units: [Scale]) -> Text {
  is_shared = rng.chance(0.5)
  var unit = pick(edit rng, units), words = List<Text>()
  for at, value in values {
    if not is_shared { unit = pick(edit rng, units) }
    gap = if rng.chance(0.7) { " " } else { "" }
    symbol = if is_shared and at < values.size - 1 { "" } else { "{gap}{unit.symbol}" }
    words.push("{spelled(value / unit.size)}{symbol}")
  }

  words.join(if rng.chance(0.8) { " " } else { "  " })
}

fn draw_signed(edit rng: Rng) -> F64 { 2.0 * rng.float() - 1.0 }

fn draw_length(edit rng: Rng) -> F64 {
  draw_signed(edit rng) * pick(edit rng, [0.0, 0.0, 0.01, 1.0, 1.0, 3.0, 100.0])
}

// Notations have their special cases at right angles, so many angles are on or very near one.
fn draw_angle(edit rng: Rng) -> F64 {
  right_angle = F64(rng.between(-4, 4)) * pi / 2.0
  match rng.below(5) {
    0 => 0.0
    1 => right_angle
    2 => right_angle + draw_signed(edit rng) * F64(0.1).powi(rng.between(2, 12))
    else => draw_signed(edit rng) * 7.0
  }
}

fn axis_named(letter: u8) -> List<F64> {
  "xyz".bytes.map(name => if name == letter { 1.0 } else { 0.0 })
}

fn draw_axis(edit rng: Rng) -> List<F64> {
  if rng.chance(0.4) { return axis_named(pick(edit rng, "xyzz".bytes)) }
  parts = [rng.normal(), rng.normal(), rng.normal()]
  length = parts.sum(part => part * part).sqrt()
  parts.map(part => part / length)
}

pub fn draw_position(edit rng: Rng) -> Statement {
  offset = [draw_length(edit rng), draw_length(edit rng), draw_length(edit rng)]
  Statement {
    text: "position {with_units(edit rng, offset, lengths)}",
    matrix: Matrix.shift(offset),
  }
}

pub fn draw_three_angles(edit rng: Rng) -> Statement {
  amounts = [draw_angle(edit rng), draw_angle(edit rng), draw_angle(edit rng)]
  numbers = with_units(edit rng, amounts, angles)
  is_rpy = rng.chance(0.4)
  orders = "xyz xzy yxz yzx zxy zyx xyx xzx yxy yzy zxz zyz".words().list()
  order = if is_rpy { "xyz" } else { pick(edit rng, orders) }
  var matrix = Matrix.identity()
  for at, letter in order.bytes {
    spin = Matrix.spin(axis_named(letter), amounts[at])
    matrix = if is_rpy { spin.times(matrix) } else { matrix.times(spin) }
  }

  notation = if is_rpy { "rpy" } else { "euler {order}" }
  Statement { text: "rotation {notation} {numbers}", matrix }
}

pub fn draw_rotation(edit rng: Rng) -> Statement {
  if rng.chance(0.45) { return draw_three_angles(edit rng) }
  (axis, angle) = (draw_axis(edit rng), draw_angle(edit rng))
  matrix = Matrix.spin(axis, angle)

  // A quaternion or a matrix that's a little too large or too small means the same rotation.
  stretch = if rng.chance(0.7) { 1.0 } else { 1.0 + 0.009 * draw_signed(edit rng) }
  xyz = plain(axis.map(part => part * (angle / 2.0).sin() * stretch))
  w = spelled((angle / 2.0).cos() * stretch)
  length = pick(edit rng, [1.0, 1.0, 0.001, 40.0])
  text = match rng.below(6) {
    0 => "quaternion wxyz {w} {xyz}"
    1 => "quaternion xyzw {xyz} {w}"
    2 | 3 =>
      "axis-angle {plain(axis.map(part => part * length))} {with_units(edit rng, [angle], angles)}"
    else => "matrix {plain(List.filled_by(9, at => matrix.at(at / 3, at % 3) * stretch))}"
  }

  Statement { text: "rotation {text}", matrix }
}

// Returns what the program takes a position or a rotation to mean.
pub fn meaning(statement: Str) -> Matrix {
  line = Line(statement)
  Matrix.of_pose(
    if line.word(0) == "position" {
      Pose { at: Position.read(line).offset(), turn: Turn.identity() }
    } else {
      Pose { at: Vector.zero(), turn: Rotation.read(line).turn }
    }
  )
}

test "a line means its matrix, in any units and notation" (seed: u64) {
  var rng = random.new(seed)
  for _ in 0..10 {
    for drawn in [draw_position(edit rng), draw_rotation(edit rng)] {
      expect meaning(drawn.text).is_same(drawn.matrix)
    }
  }
}

// Every check of a direction rests on `angle_between`, and so do the claims about those checks.
test "the angle between two rotations is that between their matrices" (seed: u64) {
  var rng = random.new(seed)
  (a, b) = (draw_rotation(edit rng), draw_rotation(edit rng))
  angle = angle_between(Rotation.read(Line(a.text)).turn, Rotation.read(Line(b.text)).turn)

  // The matrices' formula is less exact near half a turn.
  expect (angle - a.matrix.angle_to(b.matrix)).abs() <= if angle < 3.0 { 1e-12 } else { 1e-6 }
}
