import ./lines { Mistake }

fn position(text: Str) -> Position { Position.read(Line("position {text}", 7)) }

test "a position means the same in any units" {
  text = each(
    "0.3048 -1.524 0 m",
    "30.48 -152.4 0 cm",
    "304.8 -1524 0mm",
    "3.048e5 -1.524E+6 .0 um",
    "+12 -60. -0 in",
    "1 -5 0 ft # 9 m",
    "12in -1524 mm 0 ft",
  )

  expect (position(text).offset() - Vector { x: 0.3048, y: -1.524, z: 0.0 }).length() < 1e-12
}

test "a doubtful position is refused" {
  no_unit = "a unit is missing: write one after each number, or one after them all"
  (text, message) = each(
    ("1 2 3", no_unit),
    ("1 m 2 3 mm", no_unit),
    ("1 2 m 3 mm", no_unit),
    ("1 m 2 m 3", no_unit),
    ("1 2 3 deg", `"deg" isn't a unit of length (m, cm, mm, um, in, ft)`),
    ("1 2 m", "expected a number, but found the end of the line"),
    ("1,5 2 3 m", `expected a number, but found "1,5"`),
    ("nan 2 3 m", `expected a number, but found "nan"`),
    ("-inf 2 3 m", `expected a number, but found "-inf"`),
    ("1 2 3 m 4", `expected the end of the line, but found "4"`),
    ("0 1000001 0 m", "1000001 is too large"),
  )

  expect position(text) fails Mistake { line_number: 7, message }
}

test "rewriting keeps the units, the spacing, the comment and the numbers that are still right" {
  before = position("+1.50 m   2in\t3e1 mm  # by tape")
  expect before.rewritten(Vector { x: 1.5, y: -0.0127, z: 0.03 }, 1e-7).text()
    == "position +1.50 m   -0.5in\t3e1 mm  # by tape"
}
