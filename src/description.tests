const van = "vehicle van \{\n}\n"

test "each section knows where it is in the source" {
  source = "\u{feff}assembly a \{\n}\n# é\n{van}\nassembly b \{\n}"
  description = Description.read(source)
  expect source[description.vehicle.start..description.vehicle.end] == van
  expect description.assemblies.map(section => source[section.start..section.end])
    == ["assembly a \{\n}\n", "assembly b \{\n}"]
}

test "a file may state its tolerance" {
  expect Description.read(van).tolerance == default_tolerance
  stated = Description.read("{van}tolerance 0.01 mm 0.001 deg").tolerance
  expect (stated.distance - default_tolerance.distance).abs() < 1e-18
  expect (stated.angle - default_tolerance.angle).abs() < 1e-18
  expect Description.read("{van}tolerance 2 mm 4mrad").tolerance
    == Tolerance { distance: 0.002, angle: 0.004 }
  expect Description.read("{van}tolerance 1e-7 cm 1e-6 mrad") succeeds
}

test "mistakes at the top level" {
  unknown = `expected "vehicle NAME {", "assembly NAME {" or "tolerance LENGTH ANGLE"`
  too_fine = "a tolerance has to be at least 1e-9 m and 1e-9 rad"
  (rest, line_number, message) = each(
    ("vehicle car \{\n}", 3, "a file describes only one vehicle"),
    ("mount roof \{\n}", 3, unknown),
    ("assembly \{\n}", 3, unknown),
    ("position 0 0 0 m", 3, unknown),
    ("tolerance 1 mm 1 deg\ntolerance 1 mm 1 deg", 4, "the tolerance is given twice"),
    ("tolerance 0 mm 1 deg", 3, too_fine),
    ("tolerance 9e-10 m 1 deg", 3, too_fine),
    ("tolerance 1 mm 9e-10 rad", 3, too_fine),
    ("tolerance 1 mm -1 deg", 3, too_fine),
  )

  expect Description.read(van + rest) fails Mistake { line_number, message }
}

test "a file needs a vehicle" {
  expect Description.read("") fails Mistake { line_number: 1, message: "the file has no vehicle" }
}
