// What an edit has to pass before it's printed. The new text is read back as any file would be, so
// these judge the rounded numbers that the user gets.
import ./geometry { Pose, Tolerance, angle_between }
import ./header { PartPath, is_within }
import ./refusal { Unreadable }
import ./rig { Rig }
import ./rules

pub fn is_close(a: Pose, b: Pose, tolerance: Tolerance) -> Bool {
  (a.at - b.at).length() <= tolerance.distance and angle_between(a.turn, b.turn) <= tolerance.angle
}

// Returns whether the part at `from` is now at `to` with all that was on it, and every part is
// where it was on the vehicle.
pub fn is_same_vehicle(before: Rig, after: Rig, from: [Text], to: [Text]) -> Bool {
  claim result == rules.is_move(before, after, from, to)

  after.parts.size == before.parts.size and before.parts.all((path, was) => {
    new_path: PartPath = if is_within(path, from) { to + path[from.size..] } else { path }
    after.parts.get(new_path) is some(now)
      and now.part.kind == was.part.kind
      and is_close(was.on_vehicle, now.on_vehicle, before.description.tolerance)
  })
}

// Returns whether the rig has the same parts, of the same kinds, and all but the rewritten ones sit
// on their parents exactly as they did.
pub fn changes_only(before: Rig, after: Rig, rewritten: [PartPath]) -> Bool {
  claim result == rules.leaves_others_alone(before, after, rewritten)

  exempt = Set.of(rewritten)
  after.parts.size == before.parts.size and before.parts.all((path, was) => {
    after.parts.get(path) is some(now)
      and now.part.kind == was.part.kind
      and (exempt.has(path) or now.part.local_pose() == was.part.local_pose())
  })
}

fn sorted_comments(source: Str) -> List<Str> {
  source.lines().filter_map(line => line.cut('#').1).sorted()
}

pub fn has_same_comments(before: Str, after: Str) -> Bool {
  claim if result { rules.keeps_comments(before, after) }

  sorted_comments(before) == sorted_comments(after)
}

// Reads the text that an edit made from `before`.
pub fn read_back(text: Str, before: Rig) -> Rig {
  if not has_same_comments(before.description.source, text) {
    panic("an edit changed the comments")
  }

  // An edit can take a valid description past the limit on nesting or on a number's size.
  Rig.read(text) catch mistake { fail Unreadable { reason: mistake.message } }
}
