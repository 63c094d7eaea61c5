// Writes a part's measured pose into a description.
import ./checks
import ./drafting { Draft }
import ./editing/statements { with_statements }
import ./geometry { Pose, Tolerance, default_tolerance }
import ./header { PartPath, is_within }
import ./lines { Line }
import ./position { Position }
import ./refusal { Refusal }
import ./rig { Rig }
import ./rotation { Rotation }
import ./rules

// What wasn't measured stays as it is. With no reference, it was measured from the part's parent.
pub data Measurement {
  position: Position? = none,
  rotation: Rotation? = none,
  reference: PartPath? = none,
}

// Seen from the reference, the part is as measured, and as it was in whatever wasn't measured. This
// is for claims, and is kept apart from `is_as_measured` so that one slip can't weaken both.
spec fn Measurement.is_met(self, before: Rig, after: Rig, part: [Text]) -> Bool {
  if part.is_empty() { return false }
  reference = if @reference is some(path) { path[..] } else { part[..part.size - 1] }
  was = rules.pose_from(before, reference, part) else return false
  now = rules.pose_from(after, reference, part) else return false
  at = if @position is some(measured) { measured.offset() } else { was.at }
  turn = if @rotation is some(measured) { measured.turn } else { was.turn }
  tolerance = before.description.tolerance
  rules.is_near(now.at, at, tolerance) and rules.is_aligned(now.turn, turn, tolerance)
}

// `frame` is the reference's pose relative to the part's parent, or none if it's the parent itself.
fn position_line(current: Position, measured: Position, frame: Pose?, slack: F64) -> Line {
  if frame is some(pose) {
    return current.rewritten(pose.transform_point(measured.offset()), slack)
  }

  current.transcribed(measured) else current.rewritten(measured.offset(), slack)
}

fn rotation_line(current: Rotation, measured: Rotation, frame: Pose?, slack: F64) -> Line {
  if frame is some(pose) {
    return current.rewritten(pose.turn.times(measured.turn), slack)
  }

  current.transcribed(measured) else current.rewritten(measured.turn, slack)
}

// A loose tolerance is no reason to throw away digits that someone has measured.
pub fn rounding_tolerance(stated: Tolerance) -> Tolerance {
  claim if stated.distance > 0.0 {
    0.0 < result.distance <= stated.distance and result.distance <= default_tolerance.distance
  }

  claim if stated.angle > 0.0 {
    0.0 < result.angle <= stated.angle and result.angle <= default_tolerance.angle
  }

  stated.finer(default_tolerance)
}

// Returns the lines that say what was measured. Each is written as the part's own is, or else as
// the measurement was.
pub fn measured_lines(
  draft: Draft,
  path: [Text],
  measurement: Measurement,
  slack: Tolerance,
) -> List<Line> {
  part = draft.get(path).part
  parent = path[..path.size - 1]
  frame: Pose? = if measurement.reference is some(reference) and reference != parent {
    draft.relative_pose(reference, parent)
  } else {
    none
  }

  var all = List<Line>()
  if measurement.position is some(measured) {
    all.push(position_line(part.position else measured, measured, frame, slack.distance))
  }

  if measurement.rotation is some(measured) {
    current = part.rotation else measured.as_pattern()
    all.push(rotation_line(current, measured, frame, slack.angle))
  }

  all
}

// Returns whether the part is now where it was measured, and whatever wasn't measured is as it was.
fn is_as_measured(before: Rig, after: Rig, part: [Text], measurement: Measurement) -> Bool {
  claim if not part.is_empty() { result == measurement.is_met(before, after, part) }

  reference: PartPath = measurement.reference else part[..part.size - 1]
  was = before.relative_pose(part, reference)
  expected = Pose {
    at: measurement.position?.offset() else was.at,
    turn: measurement.rotation?.turn else was.turn,
  }

  checks.is_close(after.relative_pose(part, reference), expected, before.description.tolerance)
}

// Returns the description's new text.
pub fn calibrate(rig: Rig, part: [Text], measurement: Measurement) -> Text {
  // A part is never measured from what moves with it, and no other reference is refused for that.
  spec moves_too = measurement.reference is some(path) and rules.is_at_or_below(path, part)
  claim if moves_too { fails }
  claim if fails Refusal(:reference_moves) { moves_too }

  claim if succeeds { rig.description.is_kept_outside_vehicle(result.bytes) }
  claim if succeeds {
    printed = Rig.read(result)
    rules.leaves_others_alone(rig, printed, [part])
      and measurement.is_met(rig, printed, part)
      and rules.keeps_comments(rig.description.source, result)
  }

  if part.size <= 1 { fail Refusal.whole_vehicle }
  if measurement.reference is some(reference) and is_within(reference, part) {
    fail Refusal.reference_moves
  }

  slack = rig.get(part).slack(rounding_tolerance(rig.description.tolerance))
  var statements = Map<PartPath, List<Line>>()
  statements[part] = measured_lines(Draft.of(rig), part, measurement, slack)
  text = rig.description.with_vehicle(with_statements(rig.description.vehicle.block, statements))
  after = checks.read_back(text, rig)
  if not checks.changes_only(rig, after, [part]) { panic("a calibration changed another part") }
  if not is_as_measured(rig, after, part, measurement) { fail Refusal.out_of_tolerance }
  text
}
