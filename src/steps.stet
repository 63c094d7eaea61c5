// One measurement of a run, with its parts found on the rig.
import ./header { PartPath, is_within }
import ./position { Position }
import ./refusal { Refusal, RefusedLine }
import ./rig { Rig }
import ./rotation { Rotation }
import ./rules
import ./runs { Measure }

pub type Step {
  pub readonly line_number: Int,
  pub readonly part: PartPath,
  pub readonly reference: PartPath,
  pub readonly adjusted: PartPath,  // The part that it rewrites.
  pub readonly position: Position?,
  pub readonly rotation: Rotation?,
}
  // What's rewritten isn't the vehicle, and moves the measured part but not the reference.
  claim @adjusted.size > 1
  claim rules.is_at_or_below(@part, @adjusted) and not rules.is_at_or_below(@reference, @adjusted)

fn find_part(rig: Rig, name: Str, line_number: Int) -> PartPath {
  rig.find(name) catch error { fail RefusedLine { line_number, message: error.message() } }
}

fn find_adjusted(rig: Rig, measure: Measure) -> PartPath? {
  adjust = try measure.adjust
  rig.find(adjust.name) catch error {
    fail RefusedLine {
      line_number: measure.line_number,
      message: "in its adjust on line {adjust.line_number}, {error.message()}",
    }
  }
}

pub fn Step.new(rig: Rig, measure: Measure) -> Step {
  Measure { line_number, position, rotation, .. } = measure
  part = find_part(rig, measure.part, line_number)
  if part.size <= 1 { fail Refusal.whole_vehicle.at(line_number) }
  reference: PartPath = match measure.reference {
    some(name) => find_part(rig, name, line_number)
    none => part[..part.size - 1]
  }

  adjusted = find_adjusted(rig, measure) else part
  if adjusted.size <= 1 { fail Refusal.whole_vehicle.at(line_number) }
  if not is_within(part, adjusted) { fail Refusal.not_a_carrier.at(line_number) }
  if is_within(reference, adjusted) { fail Refusal.reference_moves.at(line_number) }
  Step { line_number, part, reference, adjusted, position, rotation }
}
