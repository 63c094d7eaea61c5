import ./helpers { source_of }

// Returns the measured part, the reference and the adjusted part, or else why they're refused.
fn parts_of(names: Str, adjust: Str) -> Text {
  rig = Rig.read(source_of("vehicle v [ m a [ m p [ m s [] ] ]; m b [ m p [] ] ]"))
  run = Run.read(source_of("# January; measure {names} [ position 0 0 0 m; {adjust} ]"))
  steps = steps_of(rig, run) catch refused {
    expect refused.line_number == 2
    return refused.message
  }

  found = steps[0].calibration
  [found.part, found.reference, found.adjusted].map(path => path.join("/")).join(" ")
}

test parts_of {
  "s", ""                  => "v/a/p/s v/a/p v/a/p/s"
  "s", "adjust s"          => "v/a/p/s v/a/p v/a/p/s"
  "s from b", "adjust a"   => "v/a/p/s v/b v/a"
  "s from a", "adjust a/p" => "v/a/p/s v/a v/a/p"
  "v", ""                  => Refusal.whole_vehicle.message
  "s from b", "adjust v"   => Refusal.whole_vehicle.message
  "s from v", "adjust b"   => Refusal.not_a_carrier.message
  "a from v", "adjust s"   => Refusal.not_a_carrier.message
  "s from s", ""           => Refusal.reference_moves.message
  "a from s", ""           => Refusal.reference_moves.message
  "s from a", "adjust a"   => Refusal.reference_moves.message
  "s", "adjust a"          => Refusal.parent_moves.message
  "x", ""                  => `there's no part named "x"`
  "s from p", ""           => `"p" names 2 parts: v/a/p, v/b/p`
  "s from v", "adjust p"   => `in its adjust on line 4, "p" names 2 parts: v/a/p, v/b/p`
}

test "a refusal blames the parent if no reference was named, and only then" {
  parts = ["v", "v/a", "v/a/p", "v/a/p/s", "v/b"]
  (part, adjusted) = (parts[each(1..5)], parts[each(1..5)])
  blames_parent = parts_of(part, "adjust {adjusted}").contains("its parent")
  expect blames_parent == part.starts_with("{adjusted}/")
  expect not parts_of("{part} from {parts[each(0..5)]}", "adjust {adjusted}").contains("its parent")
}
