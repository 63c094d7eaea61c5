// The ways to write a rotation as numbers. Angles are in radians here.
import math { pi, tau }
import extra/space { EulerOrder, Mat3 }
import ./geometry { Turn, Vector, angle_between }

pub type QuaternionOrder = wxyz | xyzw

pub type Notation =
  | rpy                // Roll, pitch and yaw, about the parent's fixed x, y and z.
  | euler(EulerOrder)  // Three angles about the part's own moving axes.
  | quaternion(QuaternionOrder)
  | axis_angle  // An axis of any length, and then an angle.
  | matrix      // Row by row. Its columns are the part's axes.

// Two sets of three angles give each rotation. In the usual one, the middle angle is from -90 to 90
// degrees, or from 0 to 180 if the order repeats an axis. Returns the angle nearest to `middle`
// that's in that range, whole turns aside.
pub fn Notation.nearest_usual_middle(self, middle: F64) -> F64 {
  require self is :rpy | :euler(_)

  usual_center = if self is :euler(order) and order.repeats { pi / 2.0 } else { 0.0 }
  center = usual_center + ((middle - usual_center) / tau).round() * tau
  middle.clamp(center - pi / 2.0, center + pi / 2.0)
}

// How far a quaternion or a matrix may be from a true rotation, or an angle from the one that it's
// rounded from. This lets numbers be rounded to two places.
pub const rounding_allowance = 0.01

// The factor lets a number be off by just the allowance, however that rounds.
fn is_beyond_rounding(error: F64) -> Bool { error.abs() > rounding_allowance * 1.000001 }

fn vector(x: F64, y: F64, z: F64) -> Vector { Vector { x, y, z } }

// Returns the axis at a length of 1, or none if it's zero. It's scaled up first, since the squares
// of very small numbers lose their digits.
fn direction_of(axis: Vector) -> Vector? {
  largest = axis.max_abs_component()
  if largest == 0.0 { return none }
  vector(axis.x / largest, axis.y / largest, axis.z / largest).normalize()
}

fn from_quaternion(x: F64, y: F64, z: F64, w: F64) -> Turn? {
  length = (x * x + y * y + z * z + w * w).sqrt()
  if is_beyond_rounding(length - 1.0) { return none }
  Turn { parts: [x, y, z, w] }.normalize()
}

// Returns the rotation that's nearest to a matrix whose numbers may have been rounded.
fn from_matrix(rows: [F64]) -> Turn? {
  written = Mat3 {
    x: vector(rows[0], rows[3], rows[6]),
    y: vector(rows[1], rows[4], rows[7]),
    z: vector(rows[2], rows[5], rows[8]),
  }

  // This is Newton's method for the polar decomposition. Each step squares the error.
  var nearest = written
  for _ in 0..4 {
    nearest = (nearest + (try nearest.inverse()).transpose()) / 2.0
  }

  error = nearest - written
  if [error.x, error.y, error.z].any(column => is_beyond_rounding(column.max_abs_component())) {
    return none
  }

  Turn.from_mat3(nearest)
}

// Returns none if the numbers aren't a rotation.
pub fn Notation.decode(self, values: [F64]) -> Turn? {
  match self {
    :rpy => Turn.from_euler(:zyx, values[2], values[1], values[0])
    :euler(order) => Turn.from_euler(order, values[0], values[1], values[2])
    :quaternion(:wxyz) => from_quaternion(values[1], values[2], values[3], values[0])
    :quaternion(:xyzw) => from_quaternion(values[0], values[1], values[2], values[3])
    :axis_angle =>
      Turn.from_axis_angle(try direction_of(vector(values[0], values[1], values[2])), values[3])
    :matrix => from_matrix(values)
  }
}

// Adds or removes whole turns. It prefers the previous angle, and then a range that suits that one:
// 0 to 360 degrees if it was over 180, and otherwise -180 to 180.
fn wrap_angle(angle: F64, previous: F64, slack: F64) -> F64 {
  nearest = angle + ((previous - angle) / tau).round() * tau
  if (nearest - previous).abs() <= slack { return previous }
  low = if previous > pi + slack { -slack } else { slack - pi }
  angle - ((angle - low) / tau).floor() * tau
}

// In gimbal lock only the sum or the difference of the outer angles counts, so either can stay.
// Returns the ways to keep one that still give the rotation. Keeping the third comes first, since
// in rpy that keeps the roll and changes the yaw.
fn locked_angles(
  turn: Turn,
  order: EulerOrder,
  solution: [F64; 3],
  previous: [F64],
  slack: F64,
) -> List<[F64; 3]> {
  [a, b, c] = solution
  var all = List<[F64; 3]>()
  for sign in [1.0, -1.0] {
    keeps_first = [previous[0], b, c + sign * (a - previous[0])]
    keeps_third = [a + sign * (c - previous[2]), b, previous[2]]
    for angles in [keeps_third, keeps_first] {
      if angle_between(Turn.from_euler(order, angles[0], angles[1], angles[2]), turn) <= slack {
        all.push(angles)
      }
    }
  }

  all
}

// Returns the first of the candidates that change the fewest angles.
fn fewest_changes(candidates: [[F64; 3]], previous: [F64], slack: F64) -> [F64; 3] {
  var wrapped = copy candidates
  for edit angles in wrapped {
    for at in 0..3 { angles[at] = wrap_angle(angles[at], previous[at], slack) }
  }

  wrapped.min_by(angles => [0, 1, 2].count(at => angles[at] != previous[at]))
    else panic("there's always a candidate")
}

// Returns the usual angles, and then the other set's if those are nearer to the previous ones.
fn to_euler(turn: Turn, order: EulerOrder, previous: [F64], slack: F64) -> List<[F64; 3]> {
  (first, second, third) = turn.to_euler(order)
  usual = [first, second, third]
  other = [first + pi, if order.repeats { -second } else { pi - second }, third + pi]

  // Just beside the lock, the middle angle may be that of either set.
  usual_locked = locked_angles(turn, order, usual, previous, slack)
  other_locked = locked_angles(turn, order, other, previous, slack)
  best_usual = fewest_changes([usual] + usual_locked, previous, slack)
  best = fewest_changes([usual, other] + usual_locked + other_locked, previous, slack)
  if best == best_usual { [best_usual] } else { [best_usual, best] }
}

// A quaternion and its negative are the same rotation. This picks the one nearer to the previous.
fn to_quaternion(turn: Turn, order: QuaternionOrder, previous: [F64]) -> List<F64> {
  [x, y, z, w] = turn.parts
  values = if order == :wxyz { [w, x, y, z] } else { [x, y, z, w] }
  var agreement = 0.0
  for at, value in values { agreement += value * previous[at] }
  values.map(value => if agreement < 0.0 { -value } else { value })
}

// One way to write a rotation: its numbers, and how far each of them may be off.
pub data Encoding { values: List<F64>, slacks: List<F64> }

fn Encoding.new(take values: List<F64>, slack: F64) -> Encoding {
  slacks = List.filled(values.size, slack)
  Encoding { values, slacks }
}

// Returns just the previous axis, as it was written, if the rotation is still about it. A new axis
// has a length of 1 or else the previous one's, and is on that one's side or else reversed. Those
// four are in order of preference.
fn to_axis_angle(turn: Turn, previous: [F64], slack: F64) -> List<Encoding> {
  written = vector(previous[0], previous[1], previous[2])
  direction = direction_of(written) else panic("the previous numbers are a rotation")
  spin = turn.to_rotation_vector()
  along = spin.dot(direction)
  if (spin - direction * along).length() <= slack {
    return [Encoding(previous[..3] + [wrap_angle(along, previous[3], slack)], slack)]
  }

  signed_angle = spin.length().copysign(along)
  var encodings = List<Encoding>()
  for length in [1.0, written.dot(direction)] {
    axis_slack = slack * length  // The same error turns a short axis further than a long one.
    for angle in [signed_angle, -signed_angle] {
      Vector { x, y, z } = spin / angle * length
      encodings.push(Encoding {
        values: [x, y, z, wrap_angle(angle, previous[3], slack)],
        slacks: [axis_slack, axis_slack, axis_slack, slack],
      })
    }
  }

  encodings
}

fn to_matrix(turn: Turn) -> List<F64> {
  Mat3 { x, y, z } = Mat3.from_quat(turn)
  [x.x, y.x, z.x, x.y, y.y, z.y, x.z, y.z, z.z]
}

// Returns the ways to write a rotation in place of the numbers `previous`. The first is the plain
// one, with the usual angles or a new axis of length 1, and any others may keep more of those
// numbers. Angles within `slack` of each other count as the same.
pub fn Notation.encode(self, turn: Turn, previous: [F64], slack: F64) -> List<Encoding> {
  match self {
    :rpy => {
      sets = to_euler(turn, :zyx, previous.reversed(), slack)
      sets.map(angles => Encoding(angles.reversed(), slack))
    }
    :euler(order) => to_euler(turn, order, previous, slack).map(angles => Encoding(angles, slack))
    :quaternion(order) => [Encoding(to_quaternion(turn, order, previous), slack)]
    :axis_angle => to_axis_angle(turn, previous, slack)
    :matrix => [Encoding(to_matrix(turn), slack)]
  }
}
