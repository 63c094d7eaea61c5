// The `rotation` statement.
import extra/space { EulerOrder }
import ./geometry { Turn, angle_between }
import ./lines { Line }
import ./notation { Encoding, Notation, QuaternionOrder, rounding_allowance }
import ./numbers { Number, Reader, Unit, rewrite, transcribe }

pub type Rotation {
  pub readonly line: Line,
  pub readonly turn: Turn,
  notation: Notation,
  numbers: List<Number>,
}

pub table Form | word: Str {
  rpy          | "rpy"
  euler        | "euler"
  quaternion   | "quaternion"
  axis_angle   | "axis-angle"
  matrix       | "matrix"
}

fn read_notation(edit reader: Reader) -> Notation {
  forms = "rpy, euler, quaternion, axis-angle or matrix"
  match reader.choice(forms, word => Form.all.first_where(form => form.word == word)) {
    :rpy => :rpy
    :euler => :euler(reader.choice("an order of axes such as zyx or zxz", EulerOrder.from_name))
    :quaternion => :quaternion(reader.choice("wxyz or xyzw", QuaternionOrder.from_name))
    :axis_angle => :axis_angle
    :matrix => :matrix
  }
}

pub fn Rotation.read(line: Line) -> Rotation {
  var reader = Reader.after_keyword(line)
  notation = read_notation(edit reader)
  numbers = match notation {
    :rpy | :euler(_) => reader.measures(3, :angle)
    :quaternion(_) => reader.plain(4)
    :axis_angle => {
      axis = reader.plain(3)
      axis + reader.measures(1, :angle)
    }
    :matrix => reader.plain(9)
  }

  reader.end()
  turn = notation.decode(numbers.map(number => number.value))
    else fail line.mistake(match notation {
      :quaternion(_) => "the quaternion's length isn't 1"
      :axis_angle => "the axis has no direction"
      :matrix => "the matrix isn't a rotation: it scales, shears or mirrors"
      :rpy | :euler(_) => panic("any three angles are a rotation")
    })

  Rotation { line, turn, notation, numbers }
}

// Returns no rotation at all, in that form. A form that has angles gives them in `unit`.
pub fn Rotation.zero(form: Form, unit: Unit) -> Rotation {
  require unit.dimension == :angle

  rest = match form {
    :rpy => "0 0 0 {unit.symbol}"
    :euler => "zyx 0 0 0 {unit.symbol}"
    :quaternion => "wxyz 1 0 0 0"
    :axis_angle => "0 0 1 0 {unit.symbol}"
    :matrix => "1 0 0  0 1 0  0 0 1"
  }

  line = Line("rotation {form.word} {rest}")
  Rotation.read(line) catch _ { panic("those are valid rotations") }
}

// However much slack there is, a quaternion or a matrix has to read back as a rotation.
const most_slack = rounding_allowance / 10.0

fn Rotation.encodings(self, turn: Turn, slack: F64) -> List<Encoding> {
  @notation.encode(turn, @numbers.map(number => number.value), slack)
}

fn Rotation.line_with(self, encoding: Encoding) -> Line {
  var line = copy @line
  for at, slack in encoding.slacks {
    line = rewrite(line, @numbers[at..=at], encoding.values[at..=at], slack)
  }

  line
}

fn Rotation.plain_line(self, turn: Turn, slack: F64) -> Line {
  @line_with(@encodings(turn, slack)[0])
}

// Returns whether the middle angle is within `slack` of its usual range, or is one of that range's
// ends rounded, as 1.571 rad is.
fn Rotation.has_usual_middle(self, slack: F64) -> Bool {
  middle = @numbers[1]
  nearest = @notation.nearest_usual_middle(middle.value)
  excess = (middle.value - nearest).abs()
  excess <= slack or (excess <= rounding_allowance and middle.is_rounded_from(nearest))
}

// Returns whether `rewritten` takes the middle angle out of its usual range, and changes another
// angle too. It reads the line back, so that it judges the rounded numbers that the user would get.
fn Rotation.is_flipped_by(self, rewritten: Line, slack: F64) -> Bool {
  after = Rotation.read(rewritten) catch _ { panic("any three angles are a rotation") }
  changed = [0, 1, 2].filter(at => after.numbers[at].value != @numbers[at].value)
  changed.has(1)
    and changed.size > 1
    and @has_usual_middle(slack)
    and not after.has_usual_middle(0.0)
}

// Takes the other set of angles if it's nearer, unless that would flip the line.
fn Rotation.with_new_angles(self, turn: Turn, slack: F64) -> Line {
  encodings = @encodings(turn, slack)
  if encodings.get(1) is some(other) {
    line = @line_with(other)
    if not @is_flipped_by(line, slack) { return line }
  }

  @line_with(encodings[0])
}

fn reads_back_as(line: Line, turn: Turn, slack: F64) -> Bool {
  written = Rotation.read(line) catch _ { return false }
  angle_between(written.turn, turn) < 5.0 * slack
}

fn Rotation.with_nearest_axis(self, turn: Turn, slack: F64) -> Line {
  lines = @encodings(turn, slack).map(encoding => @line_with(encoding))

  // At the old axis's length, a number can be too large to read, or too small to hold its digits.
  // The plain line can't fail so, since its axis is as it was written or has a length of 1. It
  // isn't tested, so that there's always a line to choose.
  choices = lines[..1] + lines[1..].filter(line => reads_back_as(line, turn, slack))
  choices.min_by(line => @numbers.count(n => line.words[n.word] != @line.words[n.word]))
    else panic("the plain line is a choice")
}

// Takes the axis that changes the fewest numbers. Rounding changes its length a little, which can
// tip a number that was on the edge of its slack. Writing the same rotation again would then change
// it, so such a line gets less slack.
fn Rotation.with_new_axis(self, turn: Turn, slack: F64) -> Line {
  line = @with_nearest_axis(turn, slack)
  after = Rotation.read(line) catch _ { panic("each line that's chosen is a rotation") }
  is_settled = after.with_nearest_axis(turn, slack) == line
  if is_settled { line } else { @with_nearest_axis(turn, slack / 2.0) }
}

// Returns the line with as few changes as it takes to say `turn` in the same notation, without
// flipping its angles. Each number may be off by `slack`, or an axis's by that share of its length,
// which leaves the rotation off by less than five times `slack`.
pub fn Rotation.rewritten(self, turn: Turn, slack: F64) -> Line {
  if angle_between(@turn, turn) <= slack { return @line }
  usable = min(slack, most_slack)
  match @notation {
    :rpy | :euler(_) => @with_new_angles(turn, usable)
    :axis_angle => @with_new_axis(turn, usable)
    :quaternion(_) | :matrix => @plain_line(turn, usable)
  }
}

// Returns a line for a part that has none, in this one's notation and units. These numbers aren't
// the part's, so keeping one of them is no reason to write unusual angles or another axis.
pub fn Rotation.new_line(self, turn: Turn, slack: F64) -> Line {
  if angle_between(@turn, turn) <= slack { return @line }
  @plain_line(turn, min(slack, most_slack))
}

// Returns the line with the digits of `other`, or none if that has another notation or other units.
pub fn Rotation.transcribed(self, other: Rotation) -> Line? {
  if @notation != other.notation { return none }
  transcribe(@line, @numbers, other.line, other.numbers)
}
