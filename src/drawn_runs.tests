// Applies drawn runs to drawn descriptions. Each result is judged with plain matrices, and each
// refusal by comparing every measurement with every other.
import random { Rng }
import ./applying { apply }
import ./calibrating { calibrate }
import ./drawn_edits { is_on, parent_of, pose_of }
import ./drawn_poses { Statement, draw_position, draw_rotation, pick }
import ./drawn_rigs { DrawnRig, draw_rig, usual_tolerance }
import ./header { PartPath }
import ./helpers { source_of }
import ./matrix { Matrix }
import ./run_figures
import ./ordering { Conflicts }
import ./rig { Rig }
import ./runs { Run }
import ./steps { steps_of }

pub data DrawnBlock {
  part: PartPath,
  reference: PartPath,
  adjusted: PartPath,
  position: Statement? = none,
  rotation: Statement? = none,
}

const block_lines = 5

fn DrawnBlock.text(self) -> Text {
  from = if @reference == parent_of(@part) { "" } else { "from {@reference.join("/")}" }
  adjust = if @adjusted == @part { "#" } else { "adjust {@adjusted.join("/")}" }
  (position, rotation) = (@position?.text else "#", @rotation?.text else "#")
  source_of("measure {@part.join("/")} {from} [ {position} # taped; {adjust}; {rotation} ]")
}

fn draw_block(edit rng: Rng, model: DrawnRig) -> DrawnBlock {
  part = pick(edit rng, model.parts[1..]).path
  adjusted = copy part[..rng.between(2, part.size)]
  reference = pick(edit rng, model.parts.filter(other => not is_on(other.path, adjusted))).path
  var block = DrawnBlock { part, reference, adjusted }
  if rng.chance(0.3) { block.reference = parent_of(adjusted) }
  if rng.chance(0.65) { block.position = draw_position(edit rng) }
  if block.position is none or rng.chance(0.5) { block.rotation = draw_rotation(edit rng) }
  block
}

fn DrawnBlock.waits_for(self, other: DrawnBlock) -> Bool {
  is_on(@part, other.adjusted) != is_on(@reference, other.adjusted)
}

fn is_in_conflict(blocks: [DrawnBlock], start: Int) -> Bool {
  if blocks.count(block => block.adjusted == blocks[start].adjusted) > 1 { return true }
  var awaited = List<Int>()
  for _ in blocks {
    for waiting in awaited + [start] {
      for at, block in blocks {
        if at != waiting and blocks[waiting].waits_for(block) { awaited.push_unique(at) }
      }
    }
  }

  awaited.has(start)
}

fn conflicting_lines(blocks: [DrawnBlock]) -> List<Int> {
  List
    .filled_by(blocks.size, at => at)
    .filter(at => is_in_conflict(blocks, at))
    .map(at => at * block_lines + 1)
}

pub fn draw_fair_run(edit rng: Rng, model: DrawnRig) -> List<DrawnBlock> {
  var blocks = List<DrawnBlock>()
  for _ in 0..10 {
    block = draw_block(edit rng, model)
    if not is_in_conflict(blocks + [block], blocks.size) { blocks.push(block) }
  }

  blocks
}

pub fn applied(rig: Rig, blocks: [DrawnBlock]) -> Rig {
  run = Run.read(blocks.map(block => block.text()).join(""))
  apply(rig, steps_of(rig, run))
}

fn placed(rig: Rig, path: [Text]) -> Matrix { Matrix.of_pose(rig.get(path).on_vehicle) }

// Returns where the other blocks left this one's measured part, by putting the part that it adjusts
// back as it was on its parent.
fn DrawnBlock.undone(self, model: DrawnRig, after: Rig) -> Matrix {
  parent = parent_of(@adjusted)
  local = pose_of(model.parts, parent).inverse().times(pose_of(model.parts, @adjusted))
  arm = placed(after, @adjusted).inverse().times(placed(after, @part))
  placed(after, parent).times(local).times(arm)
}

test "all of a fair run's measurements hold together, and nothing else changes" (seed: u64) {
  var rng = random.new(seed)
  model = draw_rig(edit rng)
  blocks = draw_fair_run(edit rng, model)
  before = Rig.read(model.source())
  after = applied(before, blocks)
  for block in blocks {
    frame = placed(after, block.reference).inverse()
    was = frame.times(block.undone(model, after))
    expected = (block.position?.matrix else was).turned_as(block.rotation?.matrix else was)
    actual = frame.times(placed(after, block.part))
    expect actual.distance_to(expected) <= min(model.tolerance.distance, usual_tolerance.distance)
    expect actual.angle_to(expected) <= min(model.tolerance.angle, usual_tolerance.angle)
  }

  for path, was in before.parts {
    own = blocks.filter(block => block.adjusted == path)
    now = after.get(path).part
    if own.all(block => block.rotation is none) {
      expect now.rotation?.line.words == was.part.rotation?.line.words
    }

    if own.all(block => block.position is none and block.part == path) {
      expect now.position?.line.words == was.part.position?.line.words
    }
  }
}

test "neither reordering a run nor applying it again changes the text" (seed: u64) {
  var rng = random.new(seed)
  model = draw_rig(edit rng)
  var blocks = draw_fair_run(edit rng, model)
  before = Rig.read(model.source())
  after = applied(before, blocks)
  rng.shuffle(edit blocks)
  expect applied(before, blocks).description.source == after.description.source
  expect applied(after, blocks).description.source == after.description.source
}

test "a lone block that adjusts its own part is a calibration" (seed: u64) {
  var rng = random.new(seed)
  model = draw_rig(edit rng)
  rig = Rig.read(model.source())
  for _ in 0..6 {
    block = draw_block(edit rng, model)
    if block.adjusted != block.part { continue }
    measurement = Run.read(block.text()).blocks[0].measurement
    expect applied(rig, [block]).description.source
      == calibrate(rig, block.part, block.reference, measurement)
  }
}

test "a refusal names just the measurements that are in a ring or a pair" (seed: u64) {
  var rng = random.new(seed)
  model = draw_rig(edit rng)
  var blocks = draw_fair_run(edit rng, model)
  for _ in 0..2 { blocks.push(draw_block(edit rng, model)) }
  rng.shuffle(edit blocks)
  blocks.truncate(rng.between(2, blocks.size))

  var named = List<Int>()
  _ = applied(Rig.read(model.source()), blocks) catch Conflicts(conflicts) {
    named = conflicts.all.flat_map(conflict => conflict.line_numbers)
  }

  expect named.sorted() == conflicting_lines(blocks)
}

test "a report has each part that moves, in order, with the model's figures" (seed: u64) {
  var rng = random.new(seed)
  model = draw_rig(edit rng)
  before = Rig.read(model.source())
  after = applied(before, draw_fair_run(edit rng, model).first_items(3))
  text = run_figures.report(before, after, none)
  var rows = text.trim_prefix("nothing moves\n").lines().map(row => row.words().list())
  for part in model.parts {
    is_listed = rows.first() is some(row) and row[0] == part.path.join("/")
    figures: List<F64> = if is_listed {
      rows.remove(0).filter_map(word => word.to_float())
    } else {
      [0.0, 0.0]
    }

    now = placed(after, part.path)
    expect is_listed == (figures != [0.0, 0.0])

    // The matrices' formula for an angle is less exact near half a turn.
    expect (figures[0] - now.distance_to(part.on_vehicle) * 1000.0).abs() <= 0.000501
    expect (figures[1] - now.angle_to(part.on_vehicle).to_degrees()).abs() <= 0.00056
  }

  expect rows.is_empty()
}
