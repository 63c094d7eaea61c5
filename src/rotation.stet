// The `rotation` statement.
import extra/space { EulerOrder }
import ./geometry { Turn, angle_between }
import ./lines { Line }
import ./notation { AngleSet, Notation, QuaternionOrder, axis_forms, rounding_allowance }
import ./numbers { Number, Reader, Unit, rewrite, transcribe }

pub type Rotation {
  pub readonly line: Line,
  pub readonly turn: Turn,
  notation: Notation,
  numbers: List<Number>,
  is_pattern: Bool = false,
}

pub table Form | word: Str {
  rpy          | "rpy"
  euler        | "euler"
  quaternion   | "quaternion"
  axis_angle   | "axis-angle"
  matrix       | "matrix"
}

fn read_notation(edit reader: Reader) -> Notation {
  forms = "rpy, euler, quaternion, axis-angle or matrix"
  match reader.choice(forms, word => Form.all.first_where(form => form.word == word)) {
    :rpy => :rpy
    :euler => :euler(reader.choice("an order of axes such as zyx or zxz", EulerOrder.from_name))
    :quaternion => :quaternion(reader.choice("wxyz or xyzw", QuaternionOrder.from_name))
    :axis_angle => :axis_angle
    :matrix => :matrix
  }
}

pub fn Rotation.read(line: Line) -> Rotation {
  var reader = Reader.after_keyword(line)
  notation = read_notation(edit reader)
  numbers = match notation {
    :rpy | :euler(_) => reader.measures(3, :angle)
    :quaternion(_) => reader.plain(4)
    :axis_angle => {
      axis = reader.plain(3)
      axis + reader.measures(1, :angle)
    }
    :matrix => reader.plain(9)
  }

  reader.end()
  turn = notation.decode(numbers.map(number => number.value))
    else fail line.mistake(match notation {
      :quaternion(_) => "the quaternion's length isn't 1"
      :axis_angle => "the axis has no direction"
      :matrix => "the matrix isn't a rotation: it scales, shears or mirrors"
      :rpy | :euler(_) => panic("any three angles are a rotation")
    })

  Rotation { line, turn, notation, numbers }
}

// Returns it as a pattern for a new line, which takes its notation and its units. Its numbers
// aren't the part's, so keeping one of them is no reason to write unusual angles or another axis.
pub fn Rotation.as_pattern(self) -> Rotation { Rotation { ..self, is_pattern: true } }

// Returns a pattern in that form, of no rotation at all. A form that has angles gives them in
// `unit`.
pub fn Rotation.zero(form: Form, unit: Unit) -> Rotation {
  require unit.dimension == :angle

  rest = match form {
    :rpy => "0 0 0 {unit.symbol}"
    :euler => "zyx 0 0 0 {unit.symbol}"
    :quaternion => "wxyz 1 0 0 0"
    :axis_angle => "0 0 1 0 {unit.symbol}"
    :matrix => "1 0 0  0 1 0  0 0 1"
  }

  line = Line("rotation {form.word} {rest}")
  Rotation.read(line).as_pattern() catch _ { panic("those are valid rotations") }
}

// Returns whether the middle angle is within `slack` of its usual range, or is one of that range's
// ends rounded, as 1.571 rad is.
fn Rotation.has_usual_middle(self, slack: F64) -> Bool {
  middle = @numbers[1]
  nearest = @notation.nearest_usual_middle(middle.value)
  excess = (middle.value - nearest).abs()
  excess <= slack or (excess <= rounding_allowance and middle.is_rounded_from(nearest))
}

// Returns whether `rewritten` takes the middle angle out of its usual range, and changes another
// angle too. It reads the line back, so that it judges the rounded numbers that the user would get.
fn Rotation.is_flipped_in(self, rewritten: Line, slack: F64) -> Bool {
  if @notation is not :rpy | :euler(_) { return false }
  after = Rotation.read(rewritten) catch _ { panic("any three angles are a rotation") }
  changed = [0, 1, 2].filter(at => after.numbers[at].value != @numbers[at].value)
  changed.has(1)
    and changed.size > 1
    and @has_usual_middle(slack)
    and not after.has_usual_middle(0.0)
}

fn Rotation.line_for(self, turn: Turn, slack: F64, allowed: AngleSet) -> Line {
  values = @notation.encode(turn, @numbers.map(number => number.value), slack, allowed)
  rewrite(@line, @numbers, values, slack)
}

fn says(line: Line, turn: Turn, slack: F64) -> Bool {
  written = Rotation.read(line) catch _ { return false }
  angle_between(written.turn, turn) < 5.0 * slack
}

// Returns the line in whichever form of its axis changes the fewest numbers.
fn Rotation.axis_line(self, turn: Turn, slack: F64) -> Line {
  written = axis_forms(turn, @numbers.map(number => number.value), slack).map(form => {
    // The same error turns a short axis further than a long one.
    with_axis = rewrite(@line, @numbers[..3], form.values[..3], slack * form.axis_length)
    rewrite(with_axis, @numbers[3..], form.values[3..], slack)
  })

  // At an extreme length, a number can be too large to read, or too small to hold its digits.
  choices = written[..1] + written[1..].filter(line => says(line, turn, slack))
  choices.min_by(line => @numbers.count(n => line.words[n.word] != @line.words[n.word]))
    else panic("there's always a form")
}

// Rounding changes an axis's length a little, which can tip a number that was on the edge of its
// slack. Writing the same rotation again would then change it, so such a line gets less slack.
fn Rotation.settled_axis_line(self, turn: Turn, slack: F64) -> Line {
  line = @axis_line(turn, slack)
  after = Rotation.read(line) catch _ { panic("each form that's chosen is a rotation") }
  if after.axis_line(turn, slack) == line { line } else { @axis_line(turn, slack / 2.0) }
}

// Returns the line with as few changes as it takes to say `turn` in the same notation, without
// flipping its angles. Each number may be off by `slack`, or an axis's by that share of its length,
// which leaves the rotation off by less than five times `slack`.
pub fn Rotation.rewritten(self, turn: Turn, slack: F64) -> Line {
  if angle_between(@turn, turn) <= slack { return @line }

  // However much slack there is, a quaternion or a matrix has to read back as a rotation.
  usable = min(slack, rounding_allowance / 10.0)
  if @is_pattern { return @line_for(turn, usable, :usual) }
  if @notation == :axis_angle { return @settled_axis_line(turn, usable) }
  line = @line_for(turn, usable, :either)
  if @is_flipped_in(line, usable) { @line_for(turn, usable, :usual) } else { line }
}

// Returns the line with the digits of `other`, or none if that has another notation or other units.
pub fn Rotation.transcribed(self, other: Rotation) -> Line? {
  if @notation != other.notation { return none }
  transcribe(@line, @numbers, other.line, other.numbers)
}
