// Takes a part's calibration back, so that it follows its assembly again.
import ./checks
import ./editing { Layout, child, is_override, is_pose_line }
import ./outline { Block }
import ./refusal { Refusal }
import ./rig { Rig }

// What decides how a part sits on its parent.
type PoseSource =
  | declaration  // It's declared in the vehicle's block, or is the vehicle.
  | override     // An override in the vehicle's block gives its position, its rotation or both.
  | assembly

fn pose_source(block: Block, names: [Text]) -> PoseSource {
  if names.first() is some(name) {
    inner = child(block, name) else return :assembly
    return pose_source(inner, names[1..])
  }

  if not is_override(block) { return :declaration }
  if block.items.any(is_pose_line) { :override } else { :assembly }
}

// Returns the description's new text.
pub fn reset(rig: Rig, part: [Text]) -> Text {
  var vehicle = copy rig.description.vehicle.block
  match pose_source(vehicle, part[1..]) {
    :declaration => fail Refusal.no_assembly
    :assembly => return rig.description.source
    :override => Layout.of(vehicle).clear_pose(edit vehicle, part[1..])
  }

  text = rig.description.with_vehicle(vehicle)
  after = checks.read_back(text, rig)
  if not checks.changes_only(rig, after, [part]) { panic("a reset changed another part") }
  if pose_source(after.description.vehicle.block, part[1..]) != :assembly {
    panic("a reset left the part a pose of its own")
  }

  text
}
