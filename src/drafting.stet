// A vehicle whose parts can be given new lines one by one, without reading its text back each time.
import ./geometry { Pose }
import ./lines { Line }
import ./parts { Part }
import ./placement { Placed }
import ./refusal { Unreadable }
import ./rig { Rig }

pub type Draft { vehicle: Placed }

pub fn Draft.of(rig: Rig) -> Draft { Draft { vehicle: rig.get(rig.vehicle_path()) } }

pub fn Draft.get(self, path: [Text]) -> Placed {
  var placed = @vehicle
  for name in path[1..] {
    placed = placed.mounted(placed.part.children.get(name) else panic("the path is the rig's"))
  }

  placed
}

// Returns where a part is, and how it's turned, along the axes of `reference`.
pub fn Draft.relative_pose(self, part: [Text], reference: [Text]) -> Pose {
  @get(reference).on_vehicle.inverse().times(@get(part).on_vehicle)
}

fn set_below(edit carrier: Frozen<Part>, names: [Text], statement: Line) {
  carrier.edit_value((edit part) => {
    [name, ..] = names else return part.read_pose_line(statement)
    edit child = part.children.get(name) else panic("the path is the rig's")
    set_below(edit child, names[1..], statement)
  })
}

// Gives the part a position or a rotation, as rounded as the line has it.
pub fn Draft.set_statement(edit self, path: [Text], statement: Line) {
  set_below(edit @vehicle.part, path[1..], statement) catch mistake {
    fail Unreadable { reason: mistake.message }
  }
}
