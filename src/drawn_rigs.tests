// Draws whole descriptions, each with a plain model of the vehicle that it stands for. They have
// nested assemblies, overrides, omissions, any tolerance, and comments wherever one can go.
import math { pi }
import random { Rng }
import ./drawn_poses { draw_position, draw_rotation, pick }
import ./geometry { Tolerance }
import ./header { PartPath }
import ./matrix { Matrix }
import ./rig { Rig }

pub data ModelPart { path: PartPath, kind: Text, on_vehicle: Matrix }

pub data DrawnRig {
  above: Text,  // All that's above the vehicle's block.
  vehicle: Text,
  below: Text,
  tolerance: Tolerance,
  parts: List<ModelPart>,
}

pub fn DrawnRig.source(self) -> Text { "{@above}{@vehicle}{@below}" }

// Returns the vehicle's block, from this description as it is or as an edit left it.
pub fn DrawnRig.vehicle_in(self, text: Str) -> Str { text[@above.size..text.size - @below.size] }

// There are few names, so that they often clash, and one starts with another.
pub const names: List<Text> = ["a", "ab", "b", "c.1", "uses"]

// This starts each later line of a comment that's wrapped, so a test can tell it by its words.
pub const wrap_mark = "# and"

pub const usual_tolerance = Tolerance { distance: 1e-5, angle: 1e-3 * pi / 180.0 }

data Node {
  name: Text,
  kind: Text,
  position: Matrix = Matrix.identity(),
  rotation: Matrix = Matrix.identity(),
  children: List<Node> = [],
}

fn Node.size(self) -> Int { 1 + @children.sum(child => child.size()) }

// Calls `visit` with each part's path and pose, parents first.
fn Node.walk(self, above: [Text], parent: Matrix, visit: fn(PartPath, Node, Matrix)) {
  (path, pose) = (above + [@name], parent.times(@position).times(@rotation))
  visit(path, self, pose)
  for child in @children { child.walk(path, pose, visit) }
}

// What may follow "uses", and the parts that it stands for.
data Origin { path: Text, children: List<Node> }

type Writer {
  rng: Rng,
  indent_step: Text,
  line_break: Text,
  text: Text = "",
  comment_count: Int = 0,
  origins: List<Origin> = [],
}

// No two comments are alike, and some look like code.
fn Writer.comment(edit self) -> Text {
  @comment_count += 1
  "#{pick(edit @rng, ["", " é ", " } # ", " position 1 2 3 m \{ "])}{@comment_count}"
}

fn Writer.line(edit self, depth: Int, code: Str) {
  indent = @indent_step.repeat(depth)
  while @rng.chance(0.25) {
    extra = match @rng.below(6) {
      0 | 1 => ""
      2 => @comment()
      else => indent + @comment()
    }

    @text.add("{extra}{@line_break}")
  }

  tail = if @rng.chance(0.2) { "  {@comment()}" } else { pick(edit @rng, ["", "", "", " "]) }
  @text.add("{indent}{code}{tail}{@line_break}")
  while tail.has('#') and @rng.chance(0.3) {
    @text.add("{indent}{" ".repeat(code.size)}  {wrap_mark} {@comment()}{@line_break}")
  }
}

fn Writer.statements(edit self, edit node: Node, depth: Int, chance: F64) {
  for is_position in if @rng.chance(0.8) { [true, false] } else { [false, true] } {
    if not @rng.chance(chance) { continue }
    drawn = if is_position { draw_position(edit @rng) } else { draw_rotation(edit @rng) }
    @line(depth, drawn.text)
    if is_position { node.position = drawn.matrix } else { node.rotation = drawn.matrix }
  }
}

// Omits or overrides some of what the node has from an assembly.
fn Writer.customize(edit self, edit node: Node, depth: Int) {
  for inherited in replace(edit node.children, []) {
    var child = inherited
    if @rng.chance(0.1) {
      @line(depth, "omit {child.name}")
      continue
    }

    if @rng.chance(0.4) { @block(edit child, "override {child.name}", depth, 0.3) }
    node.children.push(child)
  }
}

fn Writer.add_child(edit self, edit node: Node, depth: Int) {
  name = pick(edit @rng, names)
  if node.children.any(child => child.name == name) { return }
  var child = Node { name, kind: pick(edit @rng, ["mount", "scanner"]) }
  var header = "{child.kind} {name}"
  if @rng.chance(0.5) and @rng.choice(@origins) is some(origin) {
    child.children = origin.children
    header.add(" uses {origin.path}")
  }

  @block(edit child, header, depth, 0.7)
  node.children.push(child)
}

// `chance` is that of each statement. They usually come first, but needn't.
fn Writer.block(edit self, edit node: Node, header: Str, depth: Int, chance: F64) {
  @line(depth, "{header}{pick(edit @rng, [" \{", " \{", "\{"])}")
  has_statements_first = @rng.chance(0.8)
  if has_statements_first { @statements(edit node, depth + 1, chance) }
  @customize(edit node, depth + 1)
  for _ in depth..3 {
    if depth == 0 or @rng.chance(0.4) { @add_child(edit node, depth + 1) }
  }

  if not has_statements_first { @statements(edit node, depth + 1, chance) }
  @line(depth, "}")
}

fn Writer.take_text(edit self) -> Text { replace(edit @text, "") }

// Later blocks may use the assembly or any of its parts, if that keeps the rig small.
fn Writer.assembly(edit self, name: Text) -> Text {
  var assembly = Node { name, kind: "assembly" }
  @block(edit assembly, "assembly {name}", 0, 0.0)
  assembly.walk([], Matrix.identity(), (path, node, _) => {
    if 2 <= node.size() <= 7 {
      @origins.push(Origin { path: path.join("/"), children: node.children })
    }
  })

  @take_text()
}

pub fn draw_rig(edit rng: Rng) -> DrawnRig {
  var writer = Writer {
    rng: random.new(rng.next()),
    indent_step: pick(edit rng, ["  ", "    ", "\t", ""]),
    line_break: pick(edit rng, ["\n", "\n", "\r\n"]),
  }

  var others = List<Text>()
  for number in 0..pick(edit rng, [0, 1, 2, 2, 3]) { others.push(writer.assembly("kit{number}")) }

  var tolerance = usual_tolerance
  if rng.chance(0.8) {
    tolerance.distance = pick(edit rng, [1e-9, 1e-7, 1e-3, 1.0])
    tolerance.angle = pick(edit rng, [1e-9, 1e-6, 1e-2, 1.0])
    writer.line(0, "tolerance {tolerance.distance} m {tolerance.angle} rad")
    others.push(writer.take_text())
  }

  var van = Node { name: "van", kind: "vehicle" }, parts = List<ModelPart>()
  writer.block(edit van, "vehicle van", 0, 0.0)
  van.walk([], Matrix.identity(), (path, node, on_vehicle) => {
    parts.push(ModelPart { path, kind: node.kind, on_vehicle })
  })

  rng.shuffle(edit others)
  split = rng.between(0, others.size)
  DrawnRig {
    above: "{pick(edit rng, ["", "", "\u{feff}"])}{others[..split].join("")}",
    vehicle: writer.take_text(),
    below: others[split..].join(""),
    tolerance,
    parts,
  }
}

test "a description stands for the parts of its model" (seed: u64) {
  var rng = random.new(seed)
  drawn = draw_rig(edit rng)
  rig = Rig.read(drawn.source())
  expect rig.parts.size == drawn.parts.size
  for part in drawn.parts {
    placed = rig.get(part.path)
    expect placed.part.kind == part.kind
    expect Matrix.of_pose(placed.on_vehicle).is_same(part.on_vehicle)
  }
}
