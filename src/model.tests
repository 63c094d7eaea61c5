// Builds random descriptions, edits them at random, and compares each result with a plain model.
// The model is a flat list of parts and their matrices, and uses none of the program's geometry.
import ./calibrating { calibrate }
import ./calibration { Measurement }
import ./geometry { Vector }
import ./helpers { source_of }
import ./lines { Line }
import ./matrix { Matrix }
import ./position { Position }
import ./refusal { Refusal }
import ./reparenting { move_part }
import ./rig { Rig }
import ./rotation { Rotation }

fn about(axis: Int, degrees: Int) -> Matrix {
  angle = F64(degrees).to_radians()
  (a, b) = ((axis + 1) % 3, (axis + 2) % 3)
  var matrix = Matrix.identity()
  matrix.set(a, a, angle.cos())
  matrix.set(b, b, angle.cos())
  matrix.set(b, a, angle.sin())
  matrix.set(a, b, -angle.sin())
  matrix
}

type Form = rpy | euler | quaternion | axis_angle | matrix

// A pose, and the way that it's written. Its angles are in steps of 15 degrees.
data Sample { x: i8, y: i8, z: i8, a: i8, b: i8, c: i8, form: Form }

fn Sample.position(self) -> Text { "position {@x}.0 mm {@y}in {@z} cm" }

fn Sample.rotation(self) -> (Text, Matrix) {
  (a, b, c) = (15 * Int(@a), 15 * Int(@b), 15 * Int(@c))
  fixed_xyz = about(2, c).times(about(1, b)).times(about(0, a))
  half = F64(a).to_radians() / 2.0
  cells = List.filled_by(9, at => "{fixed_xyz.at(at / 3, at % 3)}")
  match @form {
    :rpy => ("rotation rpy {a} deg {b}deg {F64(c).to_radians()} rad", fixed_xyz)
    :euler =>
      ("rotation euler zxz {a} {b} {c} deg", about(2, a).times(about(0, b)).times(about(2, c)))
    :quaternion => ("rotation quaternion xyzw 0 {half.sin()} 0 {half.cos()}", about(1, a))
    :axis_angle => ("rotation axis-angle -3 0 0 {a} deg", about(0, -a))
    :matrix => ("rotation matrix {cells.join(" ")}", fixed_xyz)
  }
}

fn Sample.lines(self) -> Text { "{@position()} # taped; {@rotation().0}" }

fn Sample.matrix(self) -> Matrix {
  var matrix = @rotation().1
  matrix.set(0, 3, F64(@x) / 1000.0)
  matrix.set(1, 3, F64(@y) * 0.0254)
  matrix.set(2, 3, F64(@z) / 100.0)
  matrix
}

data Entry { path: Text, on_vehicle: Matrix }

fn Entry.is_on(self, other: Entry) -> Bool { "{@path}/".starts_with("{other.path}/") }

// Returns the text above the vehicle, its own, and the text below it.
fn sections(samples: [Sample; 6]) -> (Text, Text, Text) {
  [plate, laser, head, tilted, roof, left] = samples
  pod = "assembly pod [ m plate [ {plate.lines()}; s laser [ {laser.lines()} ] ] ]"
  van = "vehicle van [ # rack; m roof uses mast [ {roof.lines()}; m left uses pod [ {left.lines()} ] ]; m rear uses mast [] ]"
  mast = "assembly mast [ m head uses pod [ {head.lines()}; override plate [ {tilted.lines()} ] ] ]"
  (source_of(pod), source_of(van), source_of(mast))
}

fn model_of(samples: [Sample; 6]) -> List<Entry> {
  [plate, laser, head, tilted, roof, left] = samples
  var model: List<Entry> = [Entry { path: "van", on_vehicle: Matrix.identity() }]
  for (path, local) in [
    ("van/roof", roof.matrix()),
    ("van/roof/head", head.matrix()),
    ("van/roof/head/plate", tilted.matrix()),
    ("van/roof/head/plate/laser", laser.matrix()),
    ("van/roof/left", left.matrix()),
    ("van/roof/left/plate", plate.matrix()),
    ("van/roof/left/plate/laser", laser.matrix()),
    ("van/rear", Matrix.identity()),
    ("van/rear/head", head.matrix()),
    ("van/rear/head/plate", tilted.matrix()),
    ("van/rear/head/plate/laser", laser.matrix()),
  ] {
    parent =
      model.first_where(entry => entry.path == path.cut_last('/').0) else panic("parents are first")
    model.push(Entry { path, on_vehicle: parent.on_vehicle.times(local) })
  }

  model
}

// Each edit may add the default tolerance to a part's error.
fn agrees(rig: Rig, model: [Entry], edits: Int) -> Bool {
  points = [[0.0, 0.0, 0.0, 1.0], [0.5, 0.0, 0.0, 1.0], [0.0, 0.5, 0.0, 1.0]]
  rig.parts.size == model.size and model.all(entry => points.all(point => {
    pose = rig.get(rig.find(entry.path)).on_vehicle
    actual = pose.transform_point(Vector { x: point[0], y: point[1], z: point[2] })
    rows = [0, 1, 2].map(row => [0, 1, 2, 3].sum(k => entry.on_vehicle.at(row, k) * point[k]))
    (actual - Vector { x: rows[0], y: rows[1], z: rows[2] }).length() <= 1e-12 + F64(edits) * 1e-5
  }))
}

type AnyEntry = Int where 0 <= it <= 11
type PartEntry = Int where 1 <= it <= 11
type Step = move(PartEntry, parent: AnyEntry) | calibrate(PartEntry, reference: AnyEntry, Sample)

fn try_move(rig: Rig, edit model: List<Entry>, part: Entry, parent: Entry, name: Text) -> Text {
  (path, under) = (rig.find(part.path), rig.find(parent.path))
  if parent.is_on(part) {
    expect move_part(rig, path, under, name) fails Refusal(:under_itself)
    return rig.description.source
  }

  for edit entry in model {
    if entry.is_on(part) {
      entry.path = "{parent.path}/{name}{entry.path[part.path.size..]}"
    }
  }

  move_part(rig, path, under, name)
}

fn try_calibration(
  rig: Rig,
  edit model: List<Entry>,
  part: Entry,
  reference: Entry,
  sample: Sample,
) -> Text {
  measurement = Measurement {
    position: Position.read(Line(sample.position())),
    rotation: Rotation.read(Line(sample.rotation().0)),
  }

  (path, from) = (rig.find(part.path), rig.find(reference.path))
  if reference.is_on(part) {
    expect calibrate(rig, path, from, measurement) fails Refusal(:reference_moves)
    return rig.description.source
  }

  shift = reference.on_vehicle.times(sample.matrix()).times(part.on_vehicle.inverse())
  for edit entry in model {
    if entry.is_on(part) { entry.on_vehicle = shift.times(entry.on_vehicle) }
  }

  calibrate(rig, path, from, measurement)
}

test "any series of edits agrees with the model" (samples: [Sample; 6], steps: List<Step>) {
  (above, van, below) = sections(samples)
  var rig = Rig.read(above + van + below), model = model_of(samples)
  expect agrees(rig, model, 0)

  for at, step in steps {
    text = match step {
      :move(part, parent) => try_move(rig, edit model, model[part], model[parent], "moved{at}")
      :calibrate(part, reference, sample) =>
        try_calibration(rig, edit model, model[part], model[reference], sample)
    }

    expect text.starts_with(above) and text.ends_with(below)
    rig = Rig.read(text)
    expect agrees(rig, model, at + 1)
  }
}
