// A vehicle with every part's place on it worked out.
import ./description { Description }
import ./geometry { Pose }
import ./header { PartPath, read_name, split_path }
import ./parts { build_vehicle }
import ./placement { Placed }
import ./rules

pub type Rig {
  pub readonly description: Description,
  // The vehicle itself is the first of these, and each parent comes before its children.
  pub readonly parts: Map<PartPath, Placed>,
}

pub type LookupError = unknown(name: Text) | ambiguous(name: Text, matches: List<PartPath>)

pub fn LookupError.message(self) -> Text {
  match self {
    :unknown(name) => "there's no part named \"{name}\""
    :ambiguous(name, matches) => {
      shown = matches.first_items(5).map(path => path.join("/"))
      more = if matches.size > shown.size { ", ..." } else { "" }
      "\"{name}\" names {matches.size} parts: {shown.join(", ")}{more}"
    }
  }
}

fn place(placed: Placed, path: PartPath, edit all: Map<PartPath, Placed>) {
  all[path] = placed
  for name, part in placed.part.children {
    place(placed.mounted(part), (copy path) + [name], edit all)
  }
}

pub fn Rig.read(source: Str) -> Rig {
  claim if succeeds { result.description.source == source }

  description = Description.read(source)
  open = description.vehicle.block.open
  vehicle = Placed { part: Frozen.of(build_vehicle(description)), on_vehicle: Pose.identity() }
  var parts = Map<PartPath, Placed>()
  place(vehicle, [read_name(open, open.words[1].text)], edit parts)
  Rig { description, parts }
}

spec fn ends_with(path: [Text], end: [Text]) -> Bool {
  path.size >= end.size and path[path.size - end.size..] == end
}

// Finds a part by its whole path, or else by an end of its path that no other part shares.
pub fn Rig.find(self, name: Str) -> PartPath {
  spec given = split_path(name)
  claim if @parts.has(given) { succeeds and result == given }
  claim if succeeds { @parts.has(result) and ends_with(result, given) }

  // An end that two paths share is never guessed at, and one that only one has is never refused.
  claim if succeeds and result != given {
    every path, _ in @parts {
      if ends_with(path, given) { path == result }
    }
  }

  claim if fails :unknown(_) {
    every path, _ in @parts { not ends_with(path, given) }
  }

  claim if fails :ambiguous(_, _) { @parts.keys().count(path => ends_with(path, given)) >= 2 }

  names = split_path(name)
  if @parts.has(names) { return names }
  matches = @parts.filter((path, _) => path.last_items(names.size) == names).keys()
  if matches.is_empty() { fail LookupError.unknown(name) }
  if matches.size > 1 { fail LookupError.ambiguous(name, matches) }
  matches[0]
}

pub fn Rig.vehicle_path(self) -> PartPath { [@description.vehicle.block.open.words[1].text] }

pub fn Rig.get(self, path: [Text]) -> read Placed {
  @parts.get(path) else panic("the path is one of this rig's")
}

// Returns where a part is, and how it's turned, along the axes of `reference`.
pub fn Rig.relative_pose(self, part: [Text], reference: [Text]) -> Pose {
  claim rules.pose_from(self, reference, part) is some(pose) and identical(result, pose)

  @get(reference).on_vehicle.inverse().times(@get(part).on_vehicle)
}
