// What an edit promises, for claims to use. These are written apart from the checks that run, and
// call none of them, so that a check can't be weakened without a proof failing.
import ./geometry { Pose, Tolerance, Turn, Vector, angle_between }
import ./outline { Block }
import ./placement { Placed }
import ./rig { Rig }
import ./header { PartPath }

pub spec fn is_near(a: Vector, b: Vector, tolerance: Tolerance) -> Bool {
  (a - b).length() <= tolerance.distance
}

pub spec fn is_aligned(a: Turn, b: Turn, tolerance: Tolerance) -> Bool {
  angle_between(a, b) <= tolerance.angle
}

pub spec fn is_at_or_below(path: [Text], ancestor: [Text]) -> Bool {
  path.size >= ancestor.size and every i in 0..ancestor.size { path[i] == ancestor[i] }
}

spec fn has_stayed(was: Placed, now: Placed, tolerance: Tolerance) -> Bool {
  now.part.kind == was.part.kind
    and is_near(was.on_vehicle.at, now.on_vehicle.at, tolerance)
    and is_aligned(was.on_vehicle.turn, now.on_vehicle.turn, tolerance)
}

// The part at `from` is now at `to`, with all that was on it. No part is lost or added, and each is
// of the same kind and in the same place on the vehicle.
pub spec fn is_move(before: Rig, after: Rig, from: [Text], to: [Text]) -> Bool {
  after.parts.size == before.parts.size and every path, was in before.parts {
    expected = if is_at_or_below(path, from) { to + path[from.size..] } else { path[..] }
    any new_path, now in after.parts {
      new_path == expected and has_stayed(was, now, before.description.tolerance)
    }
  }
}

// There are the same parts, of the same kinds, and all but the rewritten ones sit on their parents
// as they did.
pub spec fn leaves_others_alone(before: Rig, after: Rig, rewritten: [PartPath]) -> Bool {
  after.parts.size == before.parts.size and every path, was in before.parts {
    after.parts.get(path) is some(now)
      and now.part.kind == was.part.kind
      and if not rewritten.has(path) { now.part.local_pose() == was.part.local_pose() }
  }
}

// The block that `names` leads to, or none if the part there has no block inside this one.
spec fn block_at(block: Block, names: [Text]) -> Block? {
  if names.is_empty() { return block }
  at = try block.items.find_where(item => item is :block(inner) and inner.open.word(1) == names[0])
  :block(inner) = block.items[at] else return none
  block_at(inner, names[1..])
}

// The part is the vehicle, or has a block of its own in the vehicle's that isn't an override.
pub spec fn is_declared(vehicle: Block, names: [Text]) -> Bool {
  block_at(vehicle, names) is some(block) and block.open.word(0) != "override"
}

// The vehicle's block doesn't declare the part, and gives it neither a position nor a rotation.
pub spec fn is_left_to_assembly(vehicle: Block, names: [Text]) -> Bool {
  block = block_at(vehicle, names) else return true
  block.open.word(0) == "override" and every item in block.items {
    if item is :line(line) { line.word(0) != "position" and line.word(0) != "rotation" }
  }
}

// The reference that's given, or else the part's parent.
pub spec fn measured_from(part: [Text], reference: PartPath?) -> [Text] {
  if reference is some(path) { path[..] } else { part[..part.size - 1] }
}

// Where the part is along the reference's axes, or none if the rig lacks either of them.
pub spec fn pose_from(rig: Rig, reference: [Text], part: [Text]) -> Pose? {
  (try rig.parts.get(reference)).on_vehicle.inverse().times((try rig.parts.get(part)).on_vehicle)
}

spec fn comments(source: Str) -> [Str] { source.lines().filter_map(line => line.cut('#').1) }

// Each comment appears as often as it did. This doesn't say where.
pub spec fn keeps_comments(before: Str, after: Str) -> Bool {
  is_permutation(comments(before), comments(after))
}
