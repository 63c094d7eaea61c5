// Two sets of three angles stand for each rotation. Where there are no earlier numbers to keep, the
// program has to write the usual set, or a yaw wouldn't say which way a part faces.
import math { pi, tau }
import random
import ./calibration { Measurement, calibrate }
import ./drawn_poses { draw_three_angles }
import ./helpers { source_of }
import ./lines { Line }
import ./numbers { Reader }
import ./reparenting { move_part }
import ./report
import ./rig { Rig }
import ./rotation { Form, Rotation }

// The middle angle is from -90 to 90 degrees, or from 0 to 180 if the order repeats an axis.
fn has_usual_angles(line: Line, ignoring_whole_turns: Bool = false) -> Bool {
  var reader = Reader.after_keyword(line)
  is_rpy = reader.choice("a notation", word => word == "rpy")
  repeats = not is_rpy and reader.choice("an order", axes => axes[0] == axes[2])
  middle = reader.measures(3, :angle)[1].value
  var offset = if repeats { middle - pi / 2.0 } else { middle }
  if ignoring_whole_turns { offset -= (offset / tau).round() * tau }
  offset.abs() <= pi / 2.0 + 2e-6  // It may be rounded, by a tenth of the tolerance.
}

fn rotation_of(text: Str, part: Str) -> Line? {
  rig = Rig.read(text)
  (try rig.get(rig.find(part)).part.rotation).line
}

test "a report and a new line have the usual angles" (seed: u64) {
  var rng = random.new(seed)
  for _ in 0..10 {
    turned = draw_three_angles(edit rng).text
    rig = Rig.read(source_of("vehicle v [ m a [ {turned}; m s [] ]; m t [] ]"))
    for form in [Form.rpy, :euler] {
      style = report.Style { length: :meter, angle: :degree, form }
      expect has_usual_angles(Line(report.locate(rig, ["v", "a"], ["v"], style).lines()[2]))
    }

    if rotation_of(move_part(rig, ["v", "a", "s"], ["v"], "s"), "s") is some(added) {
      expect has_usual_angles(added)
    }

    // A measurement that needs no converting is copied, whichever set it uses. Any other keeps its
    // range, such as 0 to 360 degrees.
    measured = Line(draw_three_angles(edit rng).text)
    measurement = Measurement { rotation: Rotation.read(measured), reference: rig.find("a") }
    written = rotation_of(calibrate(rig, ["v", "t"], measurement), "t") else panic("it's added")
    expect written.words == measured.words or has_usual_angles(written, ignoring_whole_turns: true)
  }
}
