// Works out the tree of parts that a description's blocks stand for, with assemblies filled in.
import ./description { Description }
import ./geometry { Pose, Turn, Vector }
import ./header { Header, read_name }
import ./lines { Line }
import ./outline { Block, max_nesting, too_deep }
import ./position { Position }
import ./rotation { Rotation }

pub data Part {
  kind: Text,
  position: Position? = none,
  rotation: Rotation? = none,
  children: Map<Text, Frozen<Part>> = Map(),  // Instances share those that they don't override.
  height: Int = 1,                            // How many levels it has, counting its own.
}

// Returns the part's pose relative to its parent.
pub fn Part.local_pose(self) -> Pose {
  Pose { at: @position?.offset() else Vector.zero(), turn: @rotation?.turn else Turn.identity() }
}

// Replaces the part's position or its rotation, whichever the line gives.
pub fn Part.read_pose_line(edit self, line: Line) {
  if line.word(0) == "position" {
    @position = Position.read(line)
  } else {
    @rotation = Rotation.read(line)
  }
}

pub fn Part.has_pose_line(self, line: Line) -> Bool {
  @position?.line == line or @rotation?.line == line
}

fn not_inherited(line: Line, name: Str) -> lines.Mistake {
  line.mistake("no assembly puts a part named {name} here")
}

// Applies the block's own lines, and leaves its inner blocks to the caller.
fn Part.apply_statements(edit self, block: Block) {
  var given = Set<Text>(), omitted = Set<Text>()
  for item in block.items {
    :line(line) = item else continue
    keyword = line.word(0) else continue
    match keyword {
      "position" | "rotation" => {
        if @kind is "vehicle" | "assembly" { fail line.mistake("only a part can have a {keyword}") }
        if given.has(keyword) { fail line.mistake("the {keyword} is given twice") }
        given.add(keyword)
        @read_pose_line(line)
      }
      "omit" => {
        [_, name] = line.word_texts() else fail line.mistake(`expected "omit NAME"`)
        if not @children.has(name) { fail not_inherited(line, name) }
        omitted.add(name)
      }
      else =>
        fail line.mistake("expected position, rotation, omit or a block, but found \"{keyword}\"")
    }
  }

  @children.retain((name, _) => not omitted.has(name))
}

// Each assembly is built once, when it's first needed, so they can be defined in any order.
type Builder {
  description: read Description,
  sections: Map<Text, Size>,  // Where each assembly is among the description's.
  started: Set<Text> = Set(),
  built: Map<Text, Frozen<Part>> = Map(),
}

// `line` is the one that asks for the assembly.
fn Builder.assembly(edit self, name: Str, line: Line, depth: Int) -> Frozen<Part> {
  if @built.get(name) is some(part) { return part }
  at = @sections.get(name) else fail line.mistake("there's no assembly named {name}")
  if @started.has(name) { fail line.mistake("the assembly {name} contains itself") }
  @started.add(name)
  description = @description
  part = Frozen.of(@build(Part { kind: "assembly" }, description.assemblies[at].block, depth))
  @built[name] = part
  part
}

// Returns the parts in an assembly, or those on one of its parts.
fn Builder.inherited(edit self, origin: [Text], line: Line, depth: Int) -> Map<Text, Frozen<Part>> {
  var part = @assembly(origin[0], line, depth)
  for name in origin[1..] {
    part = part.children.get(name) else fail line.mistake("there's no part {origin.join("/")}")
  }

  part.children
}

// Returns `part` with all that the block says about it. The block is inside `depth` others.
fn Builder.build(edit self, take part: Part, block: Block, depth: Int) -> Part {
  if depth >= max_nesting { fail too_deep(block.open) }
  part.apply_statements(block)

  var named = Set<Text>()
  for item in block.items {
    :block(inner) = item else continue
    line = inner.open
    (child_name, child) = match Header.read(line) {
      :part(kind, name, origin) => {
        if part.children.has(name) {
          fail line.mistake("there's already a part named {name} here")
        }

        children = if origin is some(path) {
          @inherited(path, line, depth + 1)
        } else {
          Map<Text, Frozen<Part>>()
        }

        (copy name, Part { kind, children })
      }
      :override(name) => {
        if named.has(name) { fail line.mistake("{name} already has a block here") }
        inherited = part.children.get(name) else fail not_inherited(line, name)
        (copy name, copy inherited.value)
      }
    }

    named.add(child_name)
    part.children[child_name] = Frozen.of(@build(child, inner, depth + 1))
  }

  part.height = 1 + (part.children.map((_, child) => child.height).max() else 0)
  if depth + part.height > max_nesting { fail too_deep(block.open) }
  part
}

pub fn build_vehicle(description: Description) -> Part {
  var sections = Map<Text, Size>()
  for at, section in description.assemblies {
    line = section.block.open
    name = read_name(line, line.words[1].text)
    if sections.has(name) {
      fail line.mistake("there's already an assembly named {name}")
    }

    sections[name] = at
  }

  // This finds mistakes even in an assembly that isn't used.
  var builder = Builder { description, sections }
  for name, at in sections {
    _ = builder.assembly(name, description.assemblies[at].block.open, 0)
  }

  builder.build(Part { kind: "vehicle" }, description.vehicle.block, 0)
}
