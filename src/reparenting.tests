import ./helpers { source_of }
import ./refusal { Unreadable }

fn moved(source: Str, part: Str, parent: Str, new_name: Str? = none) -> Text {
  rig = Rig.read(source)
  path = rig.find(part)
  move_part(rig, path, rig.find(parent), new_name else path[path.size - 1])
}

test "only the numbers that have to change do, and a line is only added if it's needed" {
  b = "position 0 0 1 m; rotation rpy 0 0 90 deg"
  (before, after) = each(
    (
      "position 0.00 0.00 1500 mm; rotation rpy 1.0 2.0 3.0 deg",
      "position 0.00 0.00 500 mm; rotation rpy 1.0 2.0 -87 deg",
    ),
    ("rotation rpy 0 0 90.0 deg", "position 0 0 -1 m; rotation rpy 0 0 0 deg"),
    ("position 1in 0 m 1 m", "position 0in -0.0254 m 0 m; rotation rpy 0 0 -90 deg"),
  )

  expect moved(source_of("vehicle v [ m a [ {before} ]; m b [ {b}; m c [] ] ]"), "a", "c")
    == source_of("vehicle v [ m b [ {b}; m c [ m a [ {after} ] ] ] ]")
  expect moved(source_of("vehicle v [ m a []; m b [] ]"), "a", "b")
    == source_of("vehicle v [ m b [ m a [] ] ]")
}

test "a rotation that has to be added for a part that faces backward has a yaw of 180" {
  a = "rotation rpy 2 10 180 deg"
  text = moved(source_of("vehicle v [ m a [ {a}; m s [] ] ]"), "s", "v")
  expect text.ends_with("  m s \{\n    {a}\n  }\n}\n")
}

test "a middle angle stays in its usual range, unless it changes alone or was already outside" {
  (mount, before, after) = each(
    ("rpy 0.3 -0.35 180", "rpy 0 0 0", "rpy 0.3 -0.35 180"),
    ("rpy 180 0 90", "rpy 0 10 0", "rpy 180 -10 90"),
    ("euler zxz 180 20 40", "euler zxz 0 0 0", "euler zxz 180 20 40"),
    ("rpy 0 20 0", "rpy 0.0 80 0.0", "rpy 0.0 100 0.0"),
    ("rpy 0 0 30", "rpy 0.0 120.0 0.0", "rpy 0.0 120.0 30"),
  )

  tail = "mount tail [ rotation {mount} deg"
  rear = "scanner rear [ rotation {before} deg  # square to its mount]"
  expected = source_of("vehicle van [ {tail} ]; {rear.replace(before, after)} ]")
  expect moved(source_of("vehicle van [ {tail}; {rear} ] ]"), "rear", "van")
    == expected.replace("  scanner", "\n  scanner")
}

test "a header keeps its spacing, and a blank line that's there isn't doubled" {
  before = "vehicle v \{\n m  a\{\n }\n m b \{\n  m c \{\n  }\n\n }\n}\n"
  expect moved(before, "a", "b", "z")
    == "vehicle v \{\n m b \{\n  m c \{\n  }\n\n  m  z\{\n  }\n }\n}\n"
}

test "a part that's moved into an instance and back leaves the text as it was" {
  source = source_of("""
    assembly pod [ bracket plate [ position 1 2 3 in; rotation rpy 11 22 33 deg ] ]
    vehicle v [
      m a [ scanner s [ position 1.2 0 -0.35 m # taped; rotation rpy 0 10.5 0 deg ] ]
      m b uses pod []
    ]
    """)

  expect moved(moved(source, "s", "plate"), "s", "a") == source
  expect moved(source, "s", "a") == source
}

test "a part that leaves an instance keeps its overrides, and its link to the assembly" {
  pod = "assembly pod [ bracket plate [ position 0.0 0.0 1 m # nominal; scanner laser [] ] ]"
  laser = "override laser [ position 1.0 2.0 3.0 mm # measured ]"
  before = "m a uses pod [ override plate [ {laser} ] ]; m b [ position 0 0 3 m; m c [] ]"
  plate = "bracket spare uses pod/plate [ position 0.0 0.0 -2 m; {laser} ]"
  after = "m a uses pod [ omit plate ]; m b [ position 0 0 3 m; m c [ {plate} ] ]"
  expect moved(source_of("{pod} vehicle v [ {before} ]"), "plate", "c", "spare")
    == source_of("{pod} vehicle v [ {after} ]")
}

test "an override that's emptied keeps the comment above it from passing to the next part" {
  pod = "assembly pod [ m plate [] ]"
  before = "m a uses pod [ # bent; override plate [ m eye [] ]; m next [] ]; m b []"
  after = "m a uses pod [ # bent; override plate []; m next [] ]; m b [ m eye [] ]"
  expect moved(source_of("{pod} vehicle v [ {before} ]"), "eye", "b")
    == source_of("{pod} vehicle v [ {after} ]")
}

test "an override that's left with only blank lines is removed" {
  source = source_of(
    "assembly pod [ m plate [] ] vehicle v [ m a uses pod [ override plate [ m eye [] ] ]; m b [] ]"
  )
  spaced = source.replace("      m eye \{\n      }\n", "\n      m eye \{\n      }\n\n")
  expect spaced != source and moved(spaced, "eye", "b") == moved(source, "eye", "b")
}

test "the far end of a long arm stays within the tolerance too" {
  source = source_of("""
    tolerance 1 mm 5 deg
    vehicle v [ m a [ m tip [ position 100 0 0 m ] ]; m b [ rotation rpy 0.1 0.2 0.3 rad ] ]
    """)

  tip = Rig.read(moved(source, "a", "b")).get(["v", "b", "a", "tip"]).on_vehicle.at
  expect (tip.x - 100.0).hypot(tip.y).hypot(tip.z) <= 0.001
}

test "moves that can't be made" {
  source = source_of(
    "assembly pod [ m laser [] ] vehicle v [ m a [ m b uses pod [] ]; m laser []; m ab [] ]"
  )
  expect moved(source, "a", each("a", "b", "b/laser")) fails Refusal(:under_itself)
  expect moved(source, "v", "a") fails Refusal(:whole_vehicle)
  expect moved(source, "v/laser", "b") fails Refusal(:name_taken)
  expect moved(source, "a", "ab") succeeds
}

test "a move is refused if its result couldn't be read" {
  source = source_of("vehicle v [ m a [ position 9e5 0 0 m ]; m b [ position -9e5 0 0 m ] ]")
  expect moved(source, "a", "b") fails Unreadable { reason: "1800000 is too large" }
}

test "a move is refused if it would nest parts too deep" {
  chain = "m a [ ".repeat(999) + "]".repeat(999)
  source = source_of("vehicle v [ {chain}; m b [] ]")
  expect moved(source, "v/a", "b") fails Unreadable {
    reason: "parts are nested more than 1000 deep",
  }
}

test "a move is refused if floats are too coarse for the tolerance" {
  arm = "m arm [ position 1e6 1e6 1e6 m; ".repeat(50) + "]".repeat(50)
  source = source_of(
    "tolerance 1e-9 m 1 deg; vehicle v [ {arm}; m b [ position 1e6 1e6 1e6 m; rotation rpy 1 2 3 rad ] ]"
  )
  expect moved(source, "v/arm", "b") fails Refusal(:out_of_tolerance)
}

test "under a loose tolerance, a rotation that has to change at all is right to 0.001 rad" {
  (parent, after) =
    each(("0.2 0 0", "1.0 2.0 3.0"), ("0.05 0 90", "1.0 2.0 -87"), ("0.2 0 90", "1.0 1.8 -87"))

  parts = "m a [ rotation rpy 1.0 2.0 3.0 deg ]; m b [ rotation rpy {parent} deg ]"
  text = moved(source_of("tolerance 5 mm 5 deg; vehicle v [ {parts} ]"), "a", "b")
  expect text.contains("rotation rpy {after} deg")
}

test "a loose tolerance doesn't round a quaternion or a matrix until it's no rotation" {
  rotation = each("quaternion wxyz 1 0 0 0", "matrix 1 0 0  0 1 0  0 0 1")
  parts = "m a [ rotation {rotation} ]; m b [ rotation rpy 10 20 30 deg ]"
  expect moved(source_of("tolerance 1 m 45 deg; vehicle v [ {parts} ]"), "a", "b") succeeds
}
