// Moves a part that carries the measured one, until that's as measured.
import ./drafting { Draft }
import ./geometry { Tolerance }
import ./lines { Line }
import ./position { Position }
import ./rotation { Rotation }
import ./steps { Step }

// Returns the lines to write on the step's adjusted part.
pub fn carrier_lines(draft: Draft, step: Step, slack: Tolerance) -> List<Line> {
  carrier = draft.get(step.adjusted).part
  frame = draft.relative_pose(step.reference, step.adjusted[..step.adjusted.size - 1])
  arm = draft.relative_pose(step.part, step.adjusted)
  was = carrier.local_pose()
  var all = List<Line>(), turn = was.turn

  if step.rotation is some(measured) {
    exact = frame.turn.times(measured.turn).times(arm.turn.inverse())
    line = (carrier.rotation else measured.as_pattern()).rewritten(exact, slack.angle)
    all.push(line)

    // The position goes by the rounded angles. So if they stay as they are, there's no swing.
    turn = (Rotation.read(line) catch _ { panic("a rewritten line is a rotation") }).turn
  }

  origin = match step.position {
    some(measured) => frame.transform_point(measured.offset())
    none => was.transform_point(arm.at)
  }

  current = carrier.position else step.position else Position.zero(:meter)
  line = current.rewritten(origin - turn.rotate(arm.at), slack.distance)
  if step.position is not none or line != current.line { all.push(line) }
  all
}
