// An axis has any length and points either way, so an `axis-angle` line can say a rotation in many
// ways. These tests draw rotations that have numbers in common with the line that's rewritten.
import random { Rng }
import ./drawn_poses { meaning, pick }
import ./lines { Line }
import ./rotation { Rotation }

data AxisAngle { axis: List<F64>, degrees: F64 }

fn AxisAngle.text(self) -> Text {
  numbers = (@axis + [@degrees]).map(number => number.without_exponent())
  "rotation axis-angle {numbers.join(" ")} deg"
}

fn AxisAngle.of(line: Line) -> AxisAngle {
  numbers = line.word_texts().filter_map(word => word.to_float())
  AxisAngle { axis: numbers[..3], degrees: numbers[3] }
}

fn AxisAngle.length(self) -> F64 { @axis.sum(part => part * part).sqrt() }
fn AxisAngle.dot(self, other: AxisAngle) -> F64 { [0, 1, 2].sum(at => @axis[at] * other.axis[at]) }

// Returns the same rotation. A negative length reverses the axis and the angle.
fn AxisAngle.at_length(self, length: F64) -> AxisAngle {
  AxisAngle {
    axis: @axis.map(part => part * length / @length()),
    degrees: if length < 0.0 { -@degrees } else { @degrees },
  }
}

// Counts the numbers that differ by more than `slack` for an axis of length 1, whole turns aside.
fn AxisAngle.changes(self, other: AxisAngle, slack: F64) -> Int {
  turns = (@degrees - other.degrees) / 360.0
  [0, 1, 2].count(at => (@axis[at] - other.axis[at]).abs() > slack * other.length())
    + if (turns - turns.round()).abs() > slack { 1 } else { 0 }
}

fn draw_line(edit rng: Rng) -> AxisAngle {
  scale = pick(edit rng, [1.0, 1.0, 1.0, 0.707, 0.001, 1e-9, 40.0])
  var axis = List.filled_by(3, _ => F64(rng.between(-3, 3)) * scale)
  axis[rng.below(3)] = scale
  AxisAngle { axis, degrees: pick(edit rng, [-180.0, -90.0, -25.0, 25.0, 120.0, 180.0, 270.0]) }
}

fn draw_change(edit rng: Rng, was: AxisAngle) -> AxisAngle {
  var now = AxisAngle { ..was, axis: was.axis.map(part => part * pick(edit rng, [1.0, -1.0])) }
  if rng.chance(0.5) { rng.shuffle(edit now.axis) }
  if rng.chance(0.3) { now.degrees = draw_line(edit rng).degrees }
  if rng.chance(0.2) { now.axis = draw_line(edit rng).axis }
  if rng.chance(0.3) {
    (x, y, angle) = (now.axis[0], now.axis[1], rng.normal())
    now.axis[0] = x * angle.cos() - y * angle.sin()
    now.axis[1] = x * angle.sin() + y * angle.cos()
  }

  now
}

fn rewritten(line: Line, wanted: AxisAngle, slack: F64) -> Line {
  Rotation.read(line).rewritten(Rotation.read(Line(wanted.text())).turn, slack)
}

test "a new axis takes whichever of its four forms changes the fewest numbers" (seed: u64) {
  var rng = random.new(seed)
  for _ in 0..20 {
    was = draw_line(edit rng)
    wanted = draw_change(edit rng, was)
    cosine = was.dot(wanted) / was.length() / wanted.length()
    if cosine.abs() > 0.9999 { continue }  // The axis isn't new.

    // At a right angle to the old axis, neither way is nearer to it.
    now = AxisAngle.of(rewritten(Line(was.text()), wanted, 1e-10))
    nearer = F64(1.0).copysign(if cosine.abs() > 1e-9 { cosine } else { now.dot(wanted) })
    forms = [1.0, -1.0, was.length(), -was.length()].map(size => wanted.at_length(nearer * size))
    best = forms.min_by(form => was.changes(form, 1e-10)) else panic("there are four")
    expect now.changes(best, 2e-10) == 0
    expect was.changes(now, 0.0) == was.changes(best, 1e-10)
  }
}

test "a new axis is within its slack, and writing it again changes nothing" (seed: u64) {
  var rng = random.new(seed)
  for _ in 0..20 {
    was = draw_line(edit rng)
    slack = pick(edit rng, [1e-3, 2e-6, 1e-10])

    // This leaves numbers on the edge of counting as unchanged.
    var wanted = draw_change(edit rng, was).at_length(1.0)
    for edit part in wanted.axis { part += (3.0 * rng.float() - 1.5) * slack }

    once = rewritten(Line(was.text()), wanted, slack)
    expect meaning(once.text()).angle_to(meaning(wanted.text())) < 5.0 * slack
    expect rewritten(once, wanted, slack) == once
  }
}
