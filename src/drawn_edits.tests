// Makes drawn edits to drawn descriptions. Each is held to what one edit may do, under the file's
// own tolerance, and none that's fair may be refused. model.tests follows the error over a whole
// series.
import random { Rng }
import ./calibrating { calibrate }
import ./calibration { Measurement }
import ./drawn_poses { angles, draw_position, draw_rotation, lengths, meaning, pick }
import ./drawn_rigs { DrawnRig, ModelPart, draw_rig, names, usual_tolerance }
import ./geometry { Tolerance }
import ./header { PartPath }
import ./lines { Line }
import ./matrix { Matrix }
import ./numbers { Dimension }
import ./position { Position }
import ./refusal { Refusal }
import ./reparenting { move_part }
import ./report
import ./rig { Rig }
import ./rotation { Form, Rotation }

pub data Edit {
  from: PartPath,
  to: PartPath,
  measurement: Measurement? = none,  // This is none for a move.
  text: Text,                        // What the program printed.
  expected: List<ModelPart>,         // What the model says that should stand for.
  tolerance: Tolerance,              // How far off the part and all that's on it may be.
}

pub fn is_on(path: [Text], ancestor: [Text]) -> Bool { path.first_items(ancestor.size) == ancestor }

pub fn parent_of(path: [Text]) -> PartPath { copy path[..path.size - 1] }

pub fn renamed(path: [Text], from: [Text], to: [Text]) -> PartPath {
  if is_on(path, from) { to + path[from.size..] } else { copy path }
}

pub fn pose_of(parts: [ModelPart], path: [Text]) -> Matrix {
  (parts.first_where(part => part.path == path) else panic("the model has that part")).on_vehicle
}

// Returns none if the move was rightly refused.
fn try_move(edit rng: Rng, rig: Rig, model: DrawnRig, from: PartPath) -> Edit? {
  parent = pick(edit rng, model.parts).path
  name = if rng.chance(0.7) { from[from.size - 1] } else { pick(edit rng, names) }
  to = parent + [name]
  if is_on(parent, from) {
    expect move_part(rig, from, parent, name) fails Refusal(:under_itself)
    return none
  }

  if to != from and model.parts.any(part => part.path == to) {
    expect move_part(rig, from, parent, name) fails Refusal(:name_taken)
    return none
  }

  expected = model.parts.map(part => ModelPart { ..part, path: renamed(part.path, from, to) })
  Edit { from, to, text: move_part(rig, from, parent, name), expected, tolerance: model.tolerance }
}

// Measures a position, a rotation or both, from the parent or from any part.
fn try_calibration(edit rng: Rng, rig: Rig, model: DrawnRig, path: PartPath) -> Edit? {
  var measurement = Measurement {}
  named: PartPath? = if rng.chance(0.6) { pick(edit rng, model.parts).path } else { none }
  reference = named else parent_of(path)
  (frame, was) = (pose_of(model.parts, reference), pose_of(model.parts, path))

  var measured = frame.inverse().times(was)
  (has_position, has_rotation) = pick(edit rng, [(true, false), (false, true), (true, true)])
  if has_position {
    drawn = draw_position(edit rng)
    measurement.position = Position.read(Line(drawn.text))
    measured = drawn.matrix.turned_as(measured)
  }

  if has_rotation {
    drawn = draw_rotation(edit rng)
    measurement.rotation = Rotation.read(Line(drawn.text))
    measured = measured.turned_as(drawn.matrix)
  }

  if is_on(reference, path) {
    expect calibrate(rig, path, named, measurement) fails Refusal(:reference_moves)
    return none
  }

  shift = frame.times(measured).times(was.inverse())
  expected = model.parts.map(part => {
    if is_on(part.path, path) {
      ModelPart { ..part, on_vehicle: shift.times(part.on_vehicle) }
    } else {
      part
    }
  })

  tolerance = Tolerance {
    distance: min(model.tolerance.distance, usual_tolerance.distance),
    angle: min(model.tolerance.angle, usual_tolerance.angle),
  }

  text = calibrate(rig, path, named, measurement)
  Edit { from: path, to: path, measurement, text, expected, tolerance }
}

// Calls `check` with the first description, and with the rig before and after each edit.
pub fn each_edit(seed: u64, check: fn(DrawnRig, Rig, Edit, Rig)) {
  var rng = random.new(seed)
  each_edit_of(draw_rig(edit rng), edit rng, check)
}

pub fn each_edit_of(take model: DrawnRig, edit rng: Rng, check: fn(DrawnRig, Rig, Edit, Rig)) {
  var rig = Rig.read(model.source())
  for _ in 0..8 {
    part = pick(edit rng, model.parts[1..]).path
    tried = if rng.chance(0.6) {
      try_move(edit rng, rig, model, part)
    } else {
      try_calibration(edit rng, rig, model, part)
    }

    made = tried else continue
    after = Rig.read(made.text)
    check(model, rig, made, after)

    // The next edit starts from this one's rounded numbers.
    model.parts = made.expected.map(expected => {
      ModelPart { ..expected, on_vehicle: Matrix.of_pose(after.get(expected.path).on_vehicle) }
    })

    rig = after
  }
}

test "an edit puts every part where the model does" (seed: u64) {
  each_edit(seed, (model, _, made, after) => {
    expect made.text.starts_with(model.above) and made.text.ends_with(model.below)
    expect after.parts.size == made.expected.size
    for part in made.expected {
      placed = after.get(part.path)
      expect placed.part.kind == part.kind
      actual = Matrix.of_pose(placed.on_vehicle)
      if is_on(part.path, made.to) {
        expect actual.distance_to(part.on_vehicle) <= made.tolerance.distance
        expect actual.angle_to(part.on_vehicle) <= made.tolerance.angle
      } else {
        expect actual.is_same(part.on_vehicle)
      }
    }
  })
}

test "a report gives the model's pose, in any style and whatever the tolerance" (seed: u64) {
  var rng = random.new(seed)
  model = draw_rig(edit rng)
  rig = Rig.read(model.source())
  for form in Form.all {
    (part, reference) = (pick(edit rng, model.parts), pick(edit rng, model.parts))
    (length, angle) = (pick(edit rng, lengths).symbol, pick(edit rng, angles).symbol)
    style = report.Style {
      length: Dimension.length.unit(length),
      angle: Dimension.angle.unit(angle),
      form,
    }

    printed = report.locate(rig, part.path, reference.path, style)
    [_, position, rotation] = printed.lines() else panic("a report has three lines")
    expect position.ends_with(" {length}") and rotation.starts_with("rotation {form.word} ")
    expect form is :quaternion | :matrix or rotation.ends_with(" {angle}")

    actual = meaning(position).times(meaning(rotation))
    expected = reference.on_vehicle.inverse().times(part.on_vehicle)
    expect actual.distance_to(expected) <= 2e-9 and actual.angle_to(expected) <= 5e-9
  }
}
