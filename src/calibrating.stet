// Writes one part's measured pose into a description.
import ./calibration { Calibration, Measurement, rounding_tolerance }
import ./checks
import ./drafting { Draft }
import ./editing/statements { with_statements }
import ./header { PartPath }
import ./lines { Line }
import ./refusal { Refusal }
import ./rig { Rig }
import ./rules

// Returns the description's new text. With no reference, the part was measured from its parent.
pub fn calibrate(rig: Rig, part: [Text], reference: PartPath?, measurement: Measurement) -> Text {
  // A part is never measured from what moves with it, and no other reference is refused for that.
  spec moves_too = reference is some(path) and rules.is_at_or_below(path, part)
  claim if moves_too { fails }
  claim if fails Refusal(:reference_moves) { moves_too }

  claim if succeeds { rig.description.is_kept_outside_vehicle(result.bytes) }
  claim if succeeds {
    printed = Rig.read(result)
    from = rules.measured_from(part, reference)
    not part.is_empty()
      and rules.leaves_others_alone(rig, printed, [part])
      and rules.pose_from(rig, from, part) is some(before)
      and rules.pose_from(printed, from, part) is some(now)
      and measurement.is_met(before, now, rig.description.tolerance)
      and rules.keeps_comments(rig.description.source, result)
  }

  calibration = Calibration(part, reference, adjusted: part, measurement: measurement)
  slack = rig.get(part).slack(rounding_tolerance(rig.description.tolerance))
  var statements = Map<PartPath, List<Line>>()
  statements[part] = calibration.statements(Draft.of(rig), slack)

  text = rig.description.with_vehicle(with_statements(rig.description.vehicle.block, statements))
  after = checks.read_back(text, rig)
  if not checks.changes_only(rig, after, [part]) { panic("a calibration changed another part") }
  was = rig.relative_pose(part, calibration.reference)
  if not calibration.is_as_measured(was, after, rig.description.tolerance) {
    fail Refusal.out_of_tolerance
  }

  text
}
