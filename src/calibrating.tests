import ./helpers { source_of }
import ./position { Position }
import ./rotation { Rotation }

// `statement` is a position or a rotation, as a description would have it.
fn measurement_of(statement: Str) -> Measurement {
  if statement.starts_with("position") {
    Measurement { position: Position.read(Line(statement)) }
  } else {
    Measurement { rotation: Rotation.read(Line(statement)) }
  }
}

fn path_of(rig: Rig, name: Str?) -> PartPath? { rig.find(try name) }

fn calibrated(source: Str, part: Str, statement: Str, reference: Str? = none) -> Text {
  rig = Rig.read(source)
  calibrate(rig, rig.find(part), path_of(rig, reference), measurement_of(statement))
}

const van = source_of("""
  tolerance 5 mm 1 deg
  assembly pod [ scanner laser [ position 0.0 0.0 2.0 in # nominal ] ]
  vehicle van [
    mount roof [
      position 1.0 0.0 2.0 m # taped; rotation rpy 0 0 90 deg
      camera eye [ rotation quaternion wxyz 1 0.0 0.0 0.0 ]
    ]
    mount left uses pod []
  ]
  """)

test "digits are copied as they were measured, if the units and the notation match" {
  reference: Str? = each(none, "van")
  expect calibrated(van, "roof", "position 1 0.00123456789 2.10 m", reference)
    == van.replace("1.0 0.0 2.0 m", "1.0 0.00123456789 2.10 m")
  expect calibrated(van, "eye", "rotation quaternion wxyz 0.924 0 0 0.383")
    == van.replace("1 0.0 0.0 0.0", "0.924 0.0 0.0 0.383")
}

test "other measurements are converted, and a loose tolerance doesn't round them away" {
  expect calibrated(van, "roof", "position 1000.02 0 2000 mm")
    == van.replace("1.0 0.0 2.0 m", "1.00002 0.0 2.0 m")
  expect calibrated(van, "eye", "rotation quaternion xyzw 0.6 0 0 0.8")
    == van.replace("1 0.0 0.0 0.0", "0.8 0.6 0.0 0.0")
}

test "a converted measurement is rounded by the finer of the stated and the default tolerance" {
  (tolerance, offset, yaw) = each(
    ("5 mm 1 deg", "0.03937", "0.0573"),
    ("1e-9 m 1 deg", "0.039370079", "0.0573"),
    ("5 mm 1e-9 rad", "0.03937", "0.05729578"),
  )

  source = source_of(
    "tolerance {tolerance}; vehicle v [ m a [ position 0 0 0 in; rotation rpy 0 0 0 deg ] ]"
  )
  expect calibrated(source, "a", "position 0 0 1 mm") == source.replace("0 in", "{offset} in")
  expect calibrated(source, "a", "rotation rpy 0 0 1 mrad") == source.replace("0 deg", "{yaw} deg")
}

test "a measurement from another part is made relative to the parent" {
  expect calibrated(van, "eye", "position 100 30 200 cm", "van")
    == van.replace("eye \{\n", "eye \{\n      position 30 0 0 cm\n")
  expect calibrated(van, "eye", "rotation rpy 0 0 90 deg", "laser") == van
}

test "a rotation that has to be added for a part that faces backward has a yaw of 180" {
  source = source_of("vehicle v [ m a [ rotation rpy 2 10 180 deg ]; m s [] ]")
  expect calibrated(source, "s", "rotation rpy 0 0 0 deg", "a") == source_of(
    "vehicle v [ m a [ rotation rpy 2 10 180 deg ]; m s [ rotation rpy 2 10 180 deg ] ]"
  )
}

test "a rotation that's rewritten for a part that faces backward has a yaw of 180" {
  source = source_of("""
    vehicle van [ mount tail [ rotation rpy 0 0 90 deg; scanner rear [ rotation rpy 0 0 0 deg ] ] ]
    """)

  (statement, reference) = each(
    ("rotation rpy 0.3 -0.35 -90 deg", "van"),
    ("rotation euler zyx 180 -0.35 0.3 deg", "tail"),
  )

  expect calibrated(source, "rear", statement, reference)
    == source.replace("0 0 0 deg", "0.3 -0.35 180 deg")
}

test "a measurement that's copied keeps its pitch, even outside the usual range" {
  expect calibrated(van, "roof", "rotation rpy 5 120 30 deg")
    == van.replace("0 0 90 deg", "5 120 30 deg")
}

test "an instance has one override, however often it's calibrated" {
  first = calibrated(van, "laser", "position 0 0 2 in")
  expect first == van.replace(
    "uses pod \{\n",
    "uses pod \{\n    override laser \{\n      position 0.0 0.0 2.0 in\n    }\n",
  )
  expect calibrated(first, "laser", "position 0 0 3 in") == first.replace("2.0 in\n", "3 in\n")
}

test "calibrations that can't be made" {
  expect calibrated(van, "van", "position 0 0 0 m") fails Refusal(:whole_vehicle)
  expect calibrated(van, "roof", "position 0 0 0 m", each("roof", "eye")) fails Refusal(
    :reference_moves
  )
}

fn rig_with_eye(lines: Str) -> Rig {
  Rig.read(
    source_of("tolerance 1 mm 1 deg; vehicle v [ m a [ position 0 0 2 m; m eye [ {lines} ] ] ]")
  )
}

// Returns whether the check accepts `lines` for a part that had none, and was measured as
// `statement`.
fn accepts(statement: Str, reference: Str?, lines: Str) -> Bool {
  before = rig_with_eye("")
  eye = before.find("eye")
  calibration = Calibration(eye, path_of(before, reference), eye, measurement_of(statement))
  was = before.relative_pose(eye, calibration.reference)
  calibration.is_as_measured(was, rig_with_eye(lines), before.description.tolerance)
}

test accepts {
  "position 0 0 5 mm", none, "position 0 0 5.9 mm"                              => true
  "position 0 0 5 mm", none, "position 0 0 6.1 mm"                              => false
  "position 0 0 5 mm", none, "position 0 0 5 mm; rotation rpy 0 0 1.1 deg"      => false
  "position 0 0 5 m", "v", "position 0 0 3 m"                                   => true
  "position 0 0 5 m", "v", "position 0 0 5 m"                                   => false
  "rotation rpy 0 0 5 deg", none, "rotation rpy 0 0 5.9 deg"                    => true
  "rotation rpy 0 0 5 deg", none, "rotation rpy 0 0 6.1 deg"                    => false
  "rotation rpy 0 0 5 deg", none, "rotation rpy 0 0 5 deg; position 1.1 0 0 mm" => false
}

test "a calibration is refused if floats are too coarse for the tolerance" {
  tip = "m eye []; m b [ rotation rpy 1 2 3 rad ]"
  arm = "m arm [ position 1e6 1e6 1e6 m; ".repeat(50) + tip + "]".repeat(50)
  source = source_of("tolerance 1e-9 m 1 deg; vehicle v [ {arm} ]")
  expect calibrated(source, "eye", "position 0.1 0.2 0.3 m", "b") fails Refusal(:out_of_tolerance)
}
