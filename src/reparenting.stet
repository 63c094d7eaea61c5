// Gives a part a new parent, and leaves it where it is on the vehicle.
import ./checks
import ./editing/clippings { move_block }
import ./editing/layout { Layout }
import ./editing/overrides { child, is_override }
import ./editing/statements { set_statement }
import ./header { is_within }
import ./lines { Line }
import ./outline { Block }
import ./position { Position }
import ./refusal { Refusal }
import ./rig { Rig }
import ./rotation { Rotation }
import ./rules

// Returns the lines that place the part under `parent`. A line that the part didn't have is only
// added if it's needed.
fn lines_under(rig: Rig, path: [Text], parent: [Text]) -> List<Line> {
  part = rig.get(path).part
  pose = rig.relative_pose(path, parent)
  slack = rig.get(path).slack(rig.description.tolerance)
  var all = List<Line>()

  position = part.position else Position.zero(:meter)
  position_line = position.rewritten(pose.at, slack.distance)
  if part.position is not none or position_line != position.line { all.push(position_line) }

  if part.rotation is some(rotation) {
    all.push(rotation.rewritten(pose.turn, slack.angle))
  } else {
    zero = Rotation.zero(:rpy, :degree)
    rotation_line = zero.new_line(pose.turn, slack.angle)
    if rotation_line != zero.line { all.push(rotation_line) }
  }

  all
}

// Returns the path of what `names` leads to inside the assembly of the nearest instance above it,
// such as pod/plate/laser. Returns none if there's no instance above it.
fn definition_of(block: Block, names: [Text]) -> Text? {
  [name, ..] = names else return none
  if child(block, name) is some(inner) and definition_of(inner, names[1..]) is some(nearer) {
    return nearer
  }

  [_, _, "uses", origin, _] = block.open.word_texts() else return none
  "{origin}/{names.join("/")}"
}

fn moved_vehicle(rig: Rig, part: [Text], parent: [Text], name: Text) -> Block {
  var vehicle = copy rig.description.vehicle.block
  layout = Layout.of(vehicle)
  definition = definition_of(vehicle, part[1..])
  move_block(layout, edit vehicle, part[1..], parent[1..], (edit block) => {
    if is_override(block) {
      // What's mounted on the part still comes from the assembly, and keeps its overrides.
      origin = definition else panic("an override is inside an instance")
      block.open.words = Line("{rig.get(part).part.kind} {name} uses {origin} \{").words
    } else {
      block.open.words[1].text = name
    }

    for statement in lines_under(rig, part, parent) { set_statement(layout, edit block, statement) }
  })

  vehicle
}

// Returns the description's new text, in which the part is called `name` and is under `parent`.
pub fn move_part(rig: Rig, part: [Text], parent: [Text], name: Text) -> Text {
  // A part never goes under itself or its descendant, and no other move is refused for that reason.
  spec is_below = rules.is_at_or_below(parent, part)
  claim if is_below { fails }
  claim if fails Refusal(:under_itself) { is_below }

  claim if succeeds { rig.description.is_kept_outside_vehicle(result.bytes) }
  claim if succeeds and parent + [name] == part { result == rig.description.source }
  claim if succeeds and parent + [name] != part {
    rules.is_move(rig, Rig.read(result), part, parent + [name])
      and rules.keeps_comments(rig.description.source, result)
  }

  if part.size <= 1 { fail Refusal.whole_vehicle }
  if is_within(parent, part) { fail Refusal.under_itself }
  destination = parent + [name]
  if destination == part { return rig.description.source }
  if rig.parts.has(destination) { fail Refusal.name_taken }

  text = rig.description.with_vehicle(moved_vehicle(rig, part, parent, name))
  after = checks.read_back(text, rig)
  if not checks.is_same_vehicle(rig, after, part, destination) { fail Refusal.out_of_tolerance }
  text
}
