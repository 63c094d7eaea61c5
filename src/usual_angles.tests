// Two sets of three angles stand for each rotation. The program has to start with the usual set and
// keep to it, or a yaw wouldn't say which way a part faces.
import math { pi, tau }
import random { Rng }
import ./calibrating { calibrate }
import ./calibration { Measurement }
import ./drawn_poses { draw_three_angles, pick }
import ./helpers { source_of }
import ./lines { Line }
import ./numbers { Number, Reader }
import ./reparenting { move_part }
import ./report
import ./rig { Rig }
import ./rotation { Form, Rotation }

// The middle angle's usual range is 90 degrees either side of `center`. So it's from -90 to 90, or
// from 0 to 180 if the order repeats an axis.
data Angles { numbers: List<Number>, center: F64 }

fn Angles.new(line: Line) -> Angles {
  var reader = Reader.after_keyword(line)
  is_rpy = reader.choice("a notation", word => word == "rpy")
  repeats = not is_rpy and reader.choice("an order", axes => axes[0] == axes[2])
  Angles { numbers: reader.measures(3, :angle), center: if repeats { pi / 2.0 } else { 0.0 } }
}

// Returns how far the middle angle is outside its range, whole turns aside. It's negative inside.
fn Angles.excess(self) -> F64 {
  offset = @numbers[1].value - @center
  offset.sin().atan2(offset.cos()).abs() - pi / 2.0
}

// Returns half a unit in the middle angle's last decimal place, or 0.01 rad if that's less.
fn Angles.rounding(self) -> F64 {
  Number { value, scale, .. } = @numbers[1]
  decimals: Text = (value / scale).to_fixed(12).last_bytes(12).trim_end_chars("0")
  min(0.5 * F64(0.1).powi(decimals.size) * scale, 0.01)
}

// Returns the positions of the numbers that differ.
fn Angles.changes(self, other: Angles) -> List<Int> {
  [0, 1, 2].filter(at => @numbers[at].value != other.numbers[at].value)
}

fn has_usual_angles(line: Line, ignoring_whole_turns: Bool = false) -> Bool {
  angles = Angles(line)
  var offset = angles.numbers[1].value - angles.center
  if ignoring_whole_turns { offset -= (offset / tau).round() * tau }
  offset.abs() <= pi / 2.0 + 2e-6  // It may be rounded, by a tenth of the tolerance.
}

fn rotation_of(text: Str, part: Str) -> Line? {
  rig = Rig.read(text)
  (try rig.get(rig.find(part)).part.rotation).line
}

test "a report and a new line have the usual angles" (seed: u64) {
  var rng = random.new(seed)
  for _ in 0..10 {
    turned = draw_three_angles(edit rng).text
    rig = Rig.read(source_of("vehicle v [ m a [ {turned}; m s [] ]; m t [] ]"))
    for form in [Form.rpy, :euler] {
      style = report.Style { length: :meter, angle: :degree, form }
      expect has_usual_angles(Line(report.locate(rig, ["v", "a"], ["v"], style).lines()[2]))
    }

    if rotation_of(move_part(rig, ["v", "a", "s"], ["v"], "s"), "s") is some(added) {
      expect has_usual_angles(added)
    }

    // A measurement that needs no converting is copied, whichever set it uses. Any other keeps its
    // range, such as 0 to 360 degrees.
    measured = Line(draw_three_angles(edit rng).text)
    measurement = Measurement { rotation: Rotation.read(measured) }
    text = calibrate(rig, ["v", "t"], rig.find("a"), measurement)
    written = rotation_of(text, "t") else panic("it's added")
    expect written.words == measured.words or has_usual_angles(written, ignoring_whole_turns: true)
  }
}

test "no edit takes a middle angle out of its usual range, unless it changes alone" (seed: u64) {
  var rng = random.new(seed)
  for _ in 0..10 {
    (mount, own) = (draw_three_angles(edit rng).text, draw_three_angles(edit rng).text)
    was = Angles(Line(own))
    if was.excess() > 1e-12 { continue }

    tolerance = pick(edit rng, [1e-9, 2e-5, 1e-2])
    holder = pick(edit rng, ["m a [ {mount}; m s [ {own} ] ]", "m a uses kit [ {mount} ]"])
    rig = Rig.read(
      source_of(
        "tolerance 1 m {tolerance} rad; assembly kit [ m s [ {own} ] ]; vehicle v [ {holder} ]"
      )
    )

    measured = Rotation.read(Line(draw_three_angles(edit rng).text))
    measurement = Measurement { rotation: measured }
    part = rig.find("s")
    for text in [
      move_part(rig, part, ["v"], "s"),
      calibrate(rig, part, rig.find("v"), measurement),
    ] {
      now = Angles(rotation_of(text, "s") else panic("no line is removed"))
      expect now.excess() <= now.rounding() + 1e-12 or was.changes(now) == [1]
    }
  }
}

// Half of these are right angles, where the two sets often have numbers in common.
fn draw_degrees(edit rng: Rng) -> Int {
  if rng.chance(0.5) { 90 * rng.between(-4, 4) } else { rng.between(-400, 400) }
}

test "the usual range costs a line no other number than it has to" (seed: u64) {
  var rng = random.new(seed)
  for _ in 0..20 {
    start = "rotation {pick(edit rng, ["rpy", "euler xyz", "euler zxz", "euler yxy"])}"
    before = List.filled_by(3, _ => "{draw_degrees(edit rng)}")
    after = before.map(angle => if rng.chance(0.5) { "{draw_degrees(edit rng)}" } else { angle })
    line = Line("{start} {before.join(" ")} deg")
    target = Line("{start} {after.join(" ")} deg")
    now = Angles(Rotation.read(line).rewritten(Rotation.read(target).turn, 1e-6))

    (was, wanted) = (Angles(line), Angles(target))
    if was.excess() > 1e-12 or wanted.excess() <= 1e-12 or was.changes(wanted) == [1] {
      expect was.changes(now).size <= was.changes(wanted).size
    }
  }
}
