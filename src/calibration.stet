// One measurement of one part, and the lines that make it hold. `calibrate` writes one of these
// into a description, and a run writes one for each of its blocks.
import ./checks
import ./drafting { Draft }
import ./geometry { Pose, Tolerance, Turn, default_tolerance }
import ./header { PartPath, is_within }
import ./lines { Line }
import ./position { Position }
import ./refusal { Refusal }
import ./rig { Rig }
import ./rotation { Rotation }
import ./rules

// What wasn't measured stays as it is.
pub data Measurement { position: Position? = none, rotation: Rotation? = none }

pub type Calibration {
  pub readonly part: PartPath,
  pub readonly reference: PartPath,  // What the part was measured from.
  pub readonly adjusted: PartPath,   // The part that it rewrites.
  pub readonly measurement: Measurement,
}
  // What's rewritten isn't the vehicle, and moves the measured part but not the reference.
  claim @adjusted.size > 1
  claim rules.is_at_or_below(@part, @adjusted) and not rules.is_at_or_below(@reference, @adjusted)

// With no reference, the part was measured from its parent.
pub fn Calibration.new(
  take part: PartPath,
  reference: PartPath?,
  take adjusted: PartPath,
  measurement: Measurement,
) -> Calibration {
  claim if succeeds {
    result.part == old part
      and result.reference == rules.measured_from(old part, reference)
      and result.adjusted == old adjusted
      and identical(result.measurement, measurement)
  }

  claim if fails Refusal(:reference_moves) {
    reference is some(path) and rules.is_at_or_below(path, old adjusted)
  }

  if adjusted.size <= 1 { fail Refusal.whole_vehicle }
  if not is_within(part, adjusted) { fail Refusal.not_a_carrier }
  from: PartPath = reference else part[..part.size - 1]
  if is_within(from, adjusted) {
    fail if reference is none { Refusal.parent_moves } else { Refusal.reference_moves }
  }

  Calibration { part, reference: from, adjusted, measurement }
}

// A loose tolerance is no reason to throw away digits that someone has measured.
pub fn rounding_tolerance(stated: Tolerance) -> Tolerance {
  claim if stated.distance > 0.0 {
    0.0 < result.distance <= stated.distance and result.distance <= default_tolerance.distance
  }

  claim if stated.angle > 0.0 {
    0.0 < result.angle <= stated.angle and result.angle <= default_tolerance.angle
  }

  stated.finer(default_tolerance)
}

// Returns the part's own rotation rewritten, or if it has none, a new one like the measurement.
fn turned_line(own: Rotation?, measured: Rotation, turn: Turn, slack: F64) -> Line {
  match own {
    some(rotation) => rotation.rewritten(turn, slack)
    none => measured.new_line(turn, slack)
  }
}

// `frame` is the reference's pose relative to the part's parent, or none if it's the parent itself.
fn position_line(current: Position, measured: Position, frame: Pose?, slack: F64) -> Line {
  if frame is some(pose) {
    return current.rewritten(pose.transform_point(measured.offset()), slack)
  }

  current.transcribed(measured) else current.rewritten(measured.offset(), slack)
}

fn rotation_line(own: Rotation?, measured: Rotation, frame: Pose?, slack: F64) -> Line {
  if frame is some(pose) {
    return turned_line(own, measured, pose.turn.times(measured.turn), slack)
  }

  (own else measured).transcribed(measured) else turned_line(own, measured, measured.turn, slack)
}

// Each line is written as the part's own is, or else as the measurement was.
fn Calibration.own_lines(self, draft: Draft, slack: Tolerance) -> List<Line> {
  part = draft.get(@part).part
  parent = @part[..@part.size - 1]
  frame: Pose? = if @reference == parent { none } else { draft.relative_pose(@reference, parent) }

  var all = List<Line>()
  if @measurement.position is some(measured) {
    all.push(position_line(part.position else measured, measured, frame, slack.distance))
  }

  if @measurement.rotation is some(measured) {
    all.push(rotation_line(part.rotation, measured, frame, slack.angle))
  }

  all
}

// Moves the part that carries the measured one, until that's as measured.
fn Calibration.carrier_lines(self, draft: Draft, slack: Tolerance) -> List<Line> {
  carrier = draft.get(@adjusted).part
  frame = draft.relative_pose(@reference, @adjusted[..@adjusted.size - 1])
  arm = draft.relative_pose(@part, @adjusted)
  was = carrier.local_pose()
  var all = List<Line>(), turn = was.turn

  if @measurement.rotation is some(measured) {
    exact = frame.turn.times(measured.turn).times(arm.turn.inverse())
    line = turned_line(carrier.rotation, measured, exact, slack.angle)
    all.push(line)

    // The position goes by the rounded angles. So if they stay as they are, there's no swing.
    turn = (Rotation.read(line) catch _ { panic("a rewritten line is a rotation") }).turn
  }

  origin = match @measurement.position {
    some(measured) => frame.transform_point(measured.offset())
    none => was.transform_point(arm.at)
  }

  current = carrier.position else @measurement.position else Position.zero(:meter)
  line = current.rewritten(origin - turn.rotate(arm.at), slack.distance)
  if @measurement.position is not none or line != current.line { all.push(line) }
  all
}

// Returns the lines to write on the adjusted part.
pub fn Calibration.statements(self, draft: Draft, slack: Tolerance) -> List<Line> {
  if @adjusted == @part { @own_lines(draft, slack) } else { @carrier_lines(draft, slack) }
}

// These two are for claims, and are kept apart from `is_as_measured` so that one slip can't weaken
// both. Seen from the reference, the part is as measured.
pub spec fn Calibration.holds_in(self, rig: Rig, tolerance: Tolerance) -> Bool {
  now = rules.pose_from(rig, @reference, @part) else return false
  Measurement { position, rotation } = @measurement
  is_placed = if position is some(measured) { rules.is_near(now.at, measured.offset(), tolerance) }
  is_placed
    and if rotation is some(measured) { rules.is_aligned(now.turn, measured.turn, tolerance) }
}

// `now` is as measured, and is like `was` in whatever wasn't measured.
pub spec fn Measurement.is_met(self, was: Pose, now: Pose, tolerance: Tolerance) -> Bool {
  at = if @position is some(measured) { measured.offset() } else { was.at }
  turn = if @rotation is some(measured) { measured.turn } else { was.turn }
  rules.is_near(now.at, at, tolerance) and rules.is_aligned(now.turn, turn, tolerance)
}

// Returns whether the part is now where it was measured, and whatever wasn't measured is as it was.
// `was` is along the reference's axes.
pub fn Calibration.is_as_measured(self, was: Pose, after: Rig, tolerance: Tolerance) -> Bool {
  claim rules.pose_from(after, @reference, @part) is some(now)
    and result == @measurement.is_met(was, now, tolerance)
  claim if result { @holds_in(after, tolerance) }

  expected = Pose {
    at: @measurement.position?.offset() else was.at,
    turn: @measurement.rotation?.turn else was.turn,
  }

  checks.is_close(after.relative_pose(@part, @reference), expected, tolerance)
}
