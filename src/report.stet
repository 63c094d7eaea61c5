// What the commands that only read a description print.
import ./numbers { Unit }
import ./position { Position }
import ./rig { Rig }
import ./rotation { Form, Rotation }

pub data Style { length: Unit, angle: Unit, form: Form }

// A report isn't rounded to the file's tolerance, so that it can show an error within that.
const slack = 1e-9

pub fn list_parts(rig: Rig) -> Text {
  rig.parts.map((path, placed) => "{path.join("/")} ({placed.part.kind})\n").join("")
}

// The pose is written as a description's lines are, so it can be pasted into one.
pub fn locate(rig: Rig, part: [Text], reference: [Text], style: Style) -> Text {
  pose = rig.relative_pose(part, reference)
  position = Position.zero(style.length).rewritten(pose.at, slack)
  rotation = Rotation.zero(style.form, style.angle).new_line(pose.turn, slack)
  "# {part.join("/")} relative to {reference.join("/")}\n{position.text()}\n{rotation.text()}\n"
}
