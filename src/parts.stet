// Works out the tree of parts that a description's blocks stand for.
import ./description { Description }
import ./geometry { Pose, Turn, Vector }
import ./header { Header }
import ./lines { Line }
import ./outline { Block }
import ./position { Position }
import ./rotation { Rotation }

pub data Part {
  kind: Text,
  position: Position? = none,
  rotation: Rotation? = none,
  children: Map<Text, Frozen<Part>> = Map(),
}

// Returns the part's pose relative to its parent.
pub fn Part.local_pose(self) -> Pose {
  Pose { at: @position?.offset() else Vector.zero(), turn: @rotation?.turn else Turn.identity() }
}

fn Part.apply_statement(edit self, line: Line, edit seen: Set<Text>) {
  keyword = line.word(0) else return
  if keyword is not "position" | "rotation" {
    fail line.mistake("expected a position, a rotation or a part's block, but found \"{keyword}\"")
  }

  if @kind == "vehicle" { fail line.mistake("only a part can have a {keyword}") }
  if seen.has(keyword) { fail line.mistake("the {keyword} is given twice") }
  seen.add(keyword)
  if keyword == "position" {
    @position = Position.read(line)
  } else {
    @rotation = Rotation.read(line)
  }
}

// Returns `part` with all that the block says about it.
fn build(take part: Part, block: Block) -> Part {
  var seen = Set<Text>()
  for item in block.items {
    if item is :line(line) { part.apply_statement(line, edit seen) }
  }

  for item in block.items {
    :block(inner) = item else continue
    Header { kind, name } = Header.read(inner.open)
    if part.children.has(name) {
      fail inner.open.mistake("there's already a part named {name} here")
    }

    part.children[name] = Frozen.of(build(Part { kind }, inner))
  }

  part
}

pub fn build_vehicle(description: Description) -> Part {
  build(Part { kind: "vehicle" }, description.vehicle.block)
}
