import ./helpers { source_of }
import ./refusal { RefusedLine }

fn applied(source: Str, run: Str) -> Text { apply_run(Rig.read(source), Run.read(source_of(run))) }

fn arm_with(lines: Str) -> Text {
  source_of("vehicle v [ m arm [ {lines}; s tip [ position 50 0 0 cm ] ] ]")
}

test "a carrier shifts, swings or does both, in the units that it has" {
  (had, measured, has) = each(
    ("", "position 503 0 0 mm", "position 3 0 0 mm"),
    ("rotation rpy 0 0 90 deg", "position 0 2 0 m", "position 0 1.5 0 m; rotation rpy 0 0 90 deg"),
    ("", "rotation rpy 0 0 90 deg", "position 0.5 -0.5 0 m; rotation rpy 0 0 90 deg"),
    ("", "rotation rpy 90 0 0 deg", "rotation rpy 90 0 0 deg"),
    (
      "position 0 0 0.0 cm",
      "rotation rpy 0 0 90 deg",
      "position 50 -50 0.0 cm; rotation rpy 0 0 90 deg",
    ),
    (
      "",
      "rotation rpy 0 0 90 deg; position 0 0 1 mm",
      "position 0 -500 1 mm; rotation rpy 0 0 90 deg",
    ),
  )

  expect applied(arm_with(had), "measure tip from v [ adjust arm # slipped; {measured} ]")
    == arm_with(has)
}

fn instance_with(body: Str) -> Text {
  kit = "assembly kit [ m arm [ position 0 0 1.0 cm # drawn; s tip [ position 1 0 0 m ] ] ]"
  source_of("{kit} vehicle v [ m left uses kit [ {body} ] ]")
}

test "a swing overrides an assembly's position only if it changes it" {
  (angles, position) = each(("90 0 0", ""), ("0 0 90", "position 100 -100 1.0 cm"))
  rotation = "rotation rpy {angles} deg"
  expect applied(instance_with(""), "measure tip from v [ adjust arm; {rotation} ]")
    == instance_with("override arm [ {position}; {rotation} ]")
}

test "a carrier swings about the origin that another measurement gives the part" {
  swing = "measure tip from v [ adjust arm; rotation rpy 0 0 90 deg ]"
  shift = "measure tip [ position 60 0 0 cm ]"
  expect applied(arm_with(""), each(swing + shift, shift + swing))
    == arm_with("position 0.6 -0.6 0 m; rotation rpy 0 0 90 deg").replace("50", "60")
}

test "a measurement whose result is out of range is refused by its line" {
  run = "measure arm [ position -9e5 0 0 m ] measure tip from v [ position 9e5 0 0 m ]"
  message = "the result wouldn't be valid: 180000000 is too large"
  expect applied(arm_with(""), run) fails RefusedLine { line_number: 4, message }
}

test "a run is refused if floats are too coarse for the tolerance" {
  tip = "m eye []; m b [ rotation rpy 1 2 3 rad ]"
  arm = "m arm [ position 1e6 1e6 1e6 m; ".repeat(50) + tip + "]".repeat(50)
  source = source_of("tolerance 1e-9 m 1 deg; vehicle v [ m near []; {arm} ]")
  run = "measure near [ position 1 0 0 m ] measure eye from b [ position 0.1 0.2 0.3 m ]"
  message = Refusal.out_of_tolerance.message
  expect applied(source, run) fails RefusedLine { line_number: 4, message }
}

test "an angle is rounded for the arm that the whole run gives its part" {
  run = "measure arm [ rotation rpy 0 0 1 mrad ] measure tip from v [ position 500 0 0 m ]"
  once = applied(arm_with("rotation rpy 0 0 0 deg"), run)
  expect applied(once, run) == once
  expect once.contains("rotation rpy 0 0 0.0572958 deg")
}

// Only a float's error decides whether such a number stays, and the arm's move changes that error.
test "a number that's off by just a tenth of the tolerance doesn't change the second time" {
  source = arm_with("m eye [ position 0 0 0 mm ]")
  for offset in 1..=20 {
    run = """
      measure eye from tip [ position -499.999 0 0 mm ]
      measure eye from v [ adjust arm; position {offset} 0 0 m ]
      """

    for text in [run, run.replace("499.999", "500.001")] {
      once = applied(source, text)
      expect applied(once, text) == once
    }
  }
}
