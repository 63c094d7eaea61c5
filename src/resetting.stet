// Takes a part's calibration back, so that it follows its assembly again.
import ./checks
import ./editing/layout { Layout }
import ./editing/overrides { child, is_override }
import ./editing/statements { clear_pose, is_pose_line }
import ./outline { Block }
import ./refusal { Refusal }
import ./rig { Rig }
import ./rules

// What decides how a part sits on its parent.
type PoseSource =
  | declaration  // It's declared in the vehicle's block, or is the vehicle.
  | override     // An override in the vehicle's block gives its position, its rotation or both.
  | assembly

fn pose_source(block: Block, names: [Text]) -> PoseSource {
  claim (result == :declaration) == rules.is_declared(block, names)
  claim (result == :assembly) == rules.is_left_to_assembly(block, names)

  if names.first() is some(name) {
    inner = child(block, name) else return :assembly
    return pose_source(inner, names[1..])
  }

  if not is_override(block) { return :declaration }
  if block.items.any(is_pose_line) { :override } else { :assembly }
}

// Returns the description's new text.
pub fn reset(rig: Rig, part: [Text]) -> Text {
  require not part.is_empty()

  // The vehicle and the parts that it declares are refused, and no other part is for that reason.
  spec is_declared = rules.is_declared(rig.description.vehicle.block, part[1..])
  claim if is_declared { fails }
  claim if fails Refusal(_) { is_declared }

  spec is_as_drawn = rules.is_left_to_assembly(rig.description.vehicle.block, part[1..])
  claim if is_as_drawn { succeeds and result == rig.description.source }
  claim if succeeds { rig.description.is_kept_outside_vehicle(result.bytes) }

  // What's printed is as drawn, so by the claim above, a second reset leaves it as it is.
  claim if succeeds and not is_as_drawn {
    printed = Rig.read(result)
    rules.is_left_to_assembly(printed.description.vehicle.block, part[1..])
      and rules.leaves_others_alone(rig, printed, [part])
      and rules.keeps_comments(rig.description.source, result)
  }

  var vehicle = copy rig.description.vehicle.block
  match pose_source(vehicle, part[1..]) {
    :declaration if part.size == 1 => fail Refusal.reset_of_vehicle
    :declaration => fail Refusal.reset_of_declared
    :assembly => return rig.description.source
    :override => clear_pose(Layout.of(vehicle), edit vehicle, part[1..])
  }

  text = rig.description.with_vehicle(vehicle)
  after = checks.read_back(text, rig)
  if not checks.changes_only(rig, after, [part]) { panic("a reset changed another part") }
  if pose_source(after.description.vehicle.block, part[1..]) != :assembly {
    panic("a reset left the part a pose of its own")
  }

  text
}

pub proof fn twice_is_once(source: Str, part: [Text]) {
  require not part.is_empty()

  claim if Rig.read(source) succeeds and reset(Rig.read(source), part) succeeds {
    once = reset(Rig.read(source), part)
    reset(Rig.read(once), part) == once
  }
}
