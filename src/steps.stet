// One measurement of a run, with its parts found on the rig.
import ./geometry { Tolerance }
import ./header { PartPath, is_within }
import ./position { Position }
import ./refusal { Refusal, RefusedLine }
import ./rig { Rig }
import ./rotation { Rotation }
import ./rules
import ./runs { Measure }

pub type Step {
  pub readonly line_number: Int,
  pub readonly part: PartPath,
  pub readonly reference: PartPath,
  pub readonly adjusted: PartPath,  // The part that it rewrites.
  pub readonly position: Position?,
  pub readonly rotation: Rotation?,
}
  // What's rewritten isn't the vehicle, and moves the measured part but not the reference.
  claim @adjusted.size > 1
  claim rules.is_at_or_below(@part, @adjusted) and not rules.is_at_or_below(@reference, @adjusted)

// Seen from the reference, the part is as measured. This is for claims, and is kept apart from the
// check that runs so that one slip can't weaken both.
pub spec fn Step.holds_in(self, rig: Rig, tolerance: Tolerance) -> Bool {
  now = rules.pose_from(rig, @reference, @part) else return false
  is_placed = if @position is some(measured) { rules.is_near(now.at, measured.offset(), tolerance) }
  is_placed
    and if @rotation is some(measured) { rules.is_aligned(now.turn, measured.turn, tolerance) }
}

fn find_part(rig: Rig, name: Str, line_number: Int) -> PartPath {
  rig.find(name) catch error { fail RefusedLine { line_number, message: error.message() } }
}

fn find_adjusted(rig: Rig, measure: Measure) -> PartPath? {
  adjust = try measure.adjust
  rig.find(adjust.name) catch error {
    fail RefusedLine {
      line_number: measure.line_number,
      message: "in its adjust on line {adjust.line_number}, {error.message()}",
    }
  }
}

pub fn Step.new(rig: Rig, measure: Measure) -> Step {
  claim if succeeds {
    identical(result.position, measure.position) and identical(result.rotation, measure.rotation)
  }

  claim if succeeds {
    path = rig.find(measure.part)
    parent = path[..path.size - 1]
    result.part == path
      and result.adjusted
        == (if measure.adjust is some(given) { rig.find(given.name) } else { path })
      and if measure.reference is some(name) {
        result.reference == rig.find(name)
      } else {
        result.reference == parent
      }
  }

  Measure { line_number, position, rotation, .. } = measure
  part = find_part(rig, measure.part, line_number)
  if part.size <= 1 { fail Refusal.whole_vehicle.at(line_number) }
  reference: PartPath = match measure.reference {
    some(name) => find_part(rig, name, line_number)
    none => part[..part.size - 1]
  }

  adjusted = find_adjusted(rig, measure) else part
  if adjusted.size <= 1 { fail Refusal.whole_vehicle.at(line_number) }
  if not is_within(part, adjusted) { fail Refusal.not_a_carrier.at(line_number) }
  if is_within(reference, adjusted) {
    refusal: Refusal = if measure.reference is none { :parent_moves } else { :reference_moves }
    fail refusal.at(line_number)
  }

  Step { line_number, part, reference, adjusted, position, rotation }
}
