import ./description { read_tolerance }
import ./helpers { source_of }
import ./lines { Line }

fn rig_with(lines: Str) -> Rig {
  Rig.read(
    source_of("vehicle v [ m a [ position 3.6 1.7 0 m; rotation rpy 1 2 3 rad; m s [ {lines} ] ] ]")
  )
}

// Returns the report on a part that's given `lines`, and expects a refusal just if it has a mark.
fn reported(most: Str, lines: Str) -> Text {
  (before, after) = (rig_with(""), rig_with(lines))
  limit = Limit { line_number: 1, most: read_tolerance(Line("limit {most}")) }
  text = report(before, after, limit)
  expect report(before, after, none) == text.replace(" over the limit", "")
  if text.contains("over") {
    expect check_limit(before, after, limit) fails RefusedLine { .. }
  } else {
    expect check_limit(before, after, limit) succeeds
  }

  text
}

test reported {
  "1e-9 m 1e-9 rad", "position 0.49 0 0 um"         => "nothing moves\n"
  "1e-9 m 1e-9 rad", "rotation rpy 0 0 0.00049 deg" => "nothing moves\n"
  "1 m 1 deg", "rotation rpy 0 0 360 deg"           => "nothing moves\n"
  "1 m 1 deg", "rotation rpy 0 0 359 deg"           => "v/a/s 0.000 mm 1.000 deg\n"
  "1 m 1 deg", "rotation rpy 0 1.0004 0 deg"        => "v/a/s 0.000 mm 1.000 deg\n"
  "1 m 1 deg", "rotation rpy 0 1.0005 0 deg"        => "v/a/s 0.000 mm 1.001 deg over the limit\n"
  "1 m 1 rad", "rotation rpy 1 0 0 rad"             => "v/a/s 0.000 mm 57.296 deg over the limit\n"
  "5 mm 1 deg", "position 3 4.0004 0 mm"            => "v/a/s 5.000 mm 0.000 deg\n"
  "5 mm 1 deg", "position 5.0005 0 0 mm"            => "v/a/s 5.001 mm 0.000 deg over the limit\n"
  "0.9 um 1 deg", "position 0.6 0 0 um"             => "v/a/s 0.001 mm 0.000 deg over the limit\n"
  "9 m 1 deg", "position 9.000001 0 0 m"            => "v/a/s 9000.001 mm 0.000 deg over the limit\n"
}

test "a part that moves by just the limit isn't over it, in any unit" {
  unit = each("m", "cm", "mm", "in", "ft")
  for hundredths in 1..=200 {
    amount = (F64(hundredths) / 100.0).to_fixed(2)
    lines = "position 0 {amount} 0 {unit}; rotation rpy {amount} 0 0 deg"
    expect not reported("{amount} {unit} {amount} deg", lines).contains("over")
  }
}
