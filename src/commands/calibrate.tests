import server/scenarios { CommandResult, run_command }
import ../helpers { source_of }
import ../main { error, van, with_tool }
import ./rigs { one_omission, with_in_pod }

test "calibrate overrides one instance" with scenarios {
  turn = "      rotation axis-angle 0 0 1 45 deg\n"
  added = [
    "",
    "      override plate \{",
    "        override laser \{",
    "          position 0.00 0.00 1.52 in",
    "          rotation rpy 0.0 -0.35 179.8 deg",
    "        }",
    "      }",
    "",
  ]

  measured = `--position "0 0 38.608 mm" --rotation "rpy 0 -0.35 179.8 deg"`
  with_tool(() => {
    expect run_command("calibrate van.rig left/plate/laser {measured}")
      == CommandResult { stdout: van.replace(turn, turn + added.join("\n")) }
    expect run_command(`calibrate van.rig chin --position "1 2 mm"`)
      == error(2, "--position: expected a number, but found the end of the line")
    expect run_command("calibrate van.rig chin").exit_code == 2
  })
}

test "calibrate converts a measurement from the vehicle to the assembly's units" with scenarios {
  measured = `--relative-to van --position "1600 552.54 1900.608 mm"`
  stdout = with_in_pod(
    one_omission,
    "left",
    source_of("override plate [ override laser [ position 0.1 0.00 1.52 in ] ]"),
  )
  with_tool(() => {
    expect run_command("calibrate - left/plate/laser {measured}", input: one_omission)
      == CommandResult { stdout }
  })
}

test "an axis-angle line keeps its angle, or its axis's length" with scenarios {
  (before, measured, after) = each(
    ("0 0 1 -90", "rpy -90 0 0 deg", "1 0 0 -90"),
    ("1 1 1 120", "quaternion wxyz 0.5 0.5 -0.5 0.5", "1 -1 1 120"),
  )

  input = source_of("vehicle van [ scanner laser [ rotation axis-angle {before} deg ] ]")
  with_tool(() => {
    expect run_command("calibrate - laser --rotation \"{measured}\"", input: input)
      == CommandResult { stdout: input.replace(before, after) }
  })
}
