import ./geometry { Vector }
import ./helpers { source_of }

test "a run has blocks whose lines are in any order, and a limit anywhere among them" {
  source = source_of(
    """
      # January
      measure a/b from from [ adjust a # slipped; rotation rpy 0 0 1 rad; position 1 2 3m ]
      limit 2 m 1rad
      measure c [ # taped; position 0 0 0 m ]
      """.replace("\n", ";")
  )

  run = Run.read(each("", "\u{feff}") + source.replace("\n", each("\n", "\r\n")))
  expect run.limit == Limit { line_number: 7, most: Tolerance { distance: 2.0, angle: 1.0 } }
  [first, second] = run.blocks else panic("there are two blocks")
  expect first.line_number == 2 and first.part == "a/b" and first.reference == "from"
  expect first.adjust == Adjust { line_number: 3, name: "a" }
  expect first.measurement.position?.offset() == Vector { x: 1.0, y: 2.0, z: 3.0 }
  expect first.measurement.rotation?.line.number == 4
  expect second.line_number == 8 and second.part == "c"
  expect second.reference is none and second.measurement.rotation is none and second.adjust is none
}

fn mistake_in(short: Str) -> Text {
  _ = Run.read(source_of(short)) catch e { return "{e.line_number}: {e.message}" }
  "none"
}

test mistake_in {
  ""                                         => "1: the run has no measurement"
  "# only; limit 1 mm 1 deg"                 => "2: the run has no measurement"
  "limit 1 mm 1 deg; limit 1 mm 1 deg"       => "2: the limit is given twice"
  "limit 0 mm 1 deg"                         => "1: a limit has to be at least 1e-9 m and 1e-9 rad"
  "limit 1 mm"                               => "1: expected a number, but found the end of the line"
  "measure a [ adjust a ]"                   => "1: a measurement needs a position, a rotation or both"
  "measure a [ adjust a; adjust a ]"         => "3: the adjust is given twice"
  "measure a [ position 0 0 0 m; position ]" => "3: the position is given twice"
  "measure a [ adjust a b ]"                 => `2: expected "adjust PART"`
  "measure a [ omit b ]"                     => `2: expected position, rotation or adjust, but found "omit"`
  "measure a [ measure b [] ]"               => "2: a measurement can't have a block inside it"
  "measure a [ position 0 0 0 m"             => "1: this \{ is never closed"
  "what; # a\rb"                             => "2: there's a lone CR: a line has to end with LF or CR LF"
}

test "a run has nothing but measurements and a limit" {
  short = each("tolerance 1 m 1 rad", "measure a", "measure []", "measure a to b []", "limit a []")
  expect mistake_in(short).starts_with(`1: expected "measure PART {"`)
}
