// Resets the parts of drawn descriptions, which have been through drawn edits, so that some
// overrides are a person's and some are an edit's. What's expected is worked out from plain rows.
import ./drawn_edits { each_edit, is_on }
import ./drawn_rigs { DrawnRig }
import ./header { PartPath }
import ./refusal { Refusal }
import ./resetting { reset }
import ./rig { Rig }
import ./untouched_lines { Row, rows_of }

fn is_pose_of(row: Row, part: [Text]) -> Bool {
  row.owner == part and row.subject is "position" | "rotation"
}

// Calls `check` with each rig, a part of it that has a line to take out, and what its reset prints.
// Every other part has to be refused, or to leave the text as it is.
fn each_reset(seed: u64, check: fn(DrawnRig, Rig, PartPath, Text)) {
  each_edit(seed, (model, _, made, rig) => {
    rows = rows_of(model.vehicle_in(made.text))
    for part, _ in rig.parts {
      if rows.any(row => row.owner == part and row.subject == "open" and not row.is_override) {
        var reason = ""
        _ = reset(rig, part) catch Refusal(refusal) { reason = refusal.message }
        expect reason.contains(if part.size == 1 { "is the vehicle" } else { "is declared in" })
      } else if rows.any(row => is_pose_of(row, part)) {
        check(model, rig, part, reset(rig, part))
      } else {
        expect reset(rig, part) == made.text
      }
    }
  })
}

// Puts other lines in place of every position and rotation.
fn with_poses(text: Str, position: Str, rotation: Str) -> Text {
  lines = text.split('\n').map(line => match line.words().first() {
    some("position") => position
    some("rotation") => rotation
    else => line
  })

  lines.join("\n")
}

test "a reset part sits as its assembly has it, now and later, and no other changes" (seed: u64) {
  each_reset(seed, (model, before, part, text) => {
    expect text.starts_with(model.above) and text.ends_with(model.below)
    after = Rig.read(text)
    expect after.parts.keys() == before.parts.keys()
    for path, was in before.parts {
      now = after.get(path).part
      expect now.kind == was.part.kind
      expect path == part or now.local_pose() == was.part.local_pose()
    }

    expect reset(after, part) == text

    // If the vehicle's block has no poses at all, then each part has its assembly's.
    bare = with_poses(model.vehicle_in(before.description.source), "", "")
    drawing = model.above + model.below
    redrawn = with_poses(drawing, "position 7 8 9 mm", "rotation rpy 1 2 3 deg")
    for assemblies in [drawing, redrawn] {
      expect Rig.read(assemblies + model.vehicle_in(text)).get(part).part.local_pose()
        == Rig.read(assemblies + bare).get(part).part.local_pose()
    }
  })
}

// Returns whether the rows end with the header of an override with no comment on or above it.
fn ends_with_plain_override(rows: [Row]) -> Bool {
  rows.last() is some(row)
    and row.subject == "open"
    and row.is_override
    and not row.tail.has('#')
    and rows[rows.size - 2].subject != "above open"
}

// The comments on the part's pose become loose ones in its override.
fn rows_after_reset(rows: [Row], part: [Text]) -> List<Row> {
  var kept = List<Row>()
  for row in rows {
    is_above_pose = row.owner == part and row.subject is "above position" | "above rotation"
    is_plain_close = row.subject == "close" and not row.tail.has('#')
    if is_pose_of(row, part) or is_above_pose {
      if row.tail.has('#') {
        kept.push(Row { ..row, subject: "comment", code: "", tail: row.tail.trim_start() })
      }
    } else if is_plain_close and is_on(part, row.owner) and ends_with_plain_override(kept) {
      _ = kept.pop()
    } else {
      kept.push(row)
    }
  }

  kept
}

test "a reset takes out only the pose and emptied overrides, and no comment strays" (seed: u64) {
  each_reset(seed, (model, before, part, text) => {
    source = before.description.source
    expected = rows_after_reset(rows_of(model.vehicle_in(source)), part)
    actual = rows_of(model.vehicle_in(text))
    expect actual.map(row => row.shown()) == expected.map(row => row.shown())

    // Blank lines only come or go next to a line that does, or after a comment that's left loose.
    for at in 1..expected.size {
      (above, row) = (expected[at - 1], expected[at])
      is_after_loose = above.owner == part and above.subject == "comment"
      if row.number == above.number + 1 and not is_after_loose {
        expect actual[at].blanks_above == row.blanks_above
      }
    }

    expect text.count("\r\n") == if source.has('\r') { text.count("\n") } else { 0 }
  })
}
