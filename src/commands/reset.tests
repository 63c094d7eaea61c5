import server/scenarios { CommandResult, run_command, write_file }
import ../helpers { source_of }
import ../main { error, van, with_tool }
import ./rigs { indented, one_omission, with_in_pod }

const uncalibrated: Str = """
  assembly pod \{
    bracket plate \{
      position 0 0 12.0 mm

      scanner laser \{
        position 0.00 0.00 1.50 in  # from the data sheet
        rotation rpy 0.0 0.0 180.0 deg
      }

      camera eye \{
        position 30 0 0 mm
      }
    }
  }

  vehicle van \{
    mount left uses pod \{
      position 1600 550.0 1850 mm  # taped
      rotation rpy 0 0 90 deg
    }

    mount right uses pod \{
      position 160 -55 185 cm
    }
  }

  """

// Adds an override of a pod's plate, with blank lines between the paragraphs.
fn with_plate(source: Str, side: Str, paragraphs: [Str]) -> Text {
  inside = paragraphs.map(short => indented(source_of(short), "  ")).join("\n")
  with_in_pod(source, side, "override plate \{\n{inside}}")
}

fn left_plate(paragraphs: [Str]) -> Text { with_plate(uncalibrated, "left", paragraphs) }

const calibrated_laser: Str =
  "override laser [ position 0.008 -0.058 1.512 in; rotation rpy 0.05 -0.12 179.8 deg ]"

const shifted: Str = "position 0.4 0 12.3 mm"
const tag: Str = "target tag [ position 0 20 0 mm ]"

fn reset_in(source: Str, part: Str) -> CommandResult {
  write_file("van.rig", source)
  run_command("reset van.rig {part}")
}

test "reset removes the overrides that it leaves empty, in one instance" with scenarios {
  stdout = with_plate(uncalibrated, "right", [calibrated_laser])
  with_tool(() => {
    expect reset_in(with_plate(stdout, "left", [calibrated_laser]), "left/plate/laser")
      == CommandResult { stdout }
    expect reset_in(left_plate([shifted, calibrated_laser]), "left/plate/laser")
      == CommandResult { stdout: left_plate([shifted]) }
  })
}

test "reset keeps an override's omissions, added parts and inner overrides" with scenarios {
  source = left_plate(["{shifted}; rotation rpy 0 0 0.2 deg; omit eye", calibrated_laser, tag])
  stdout = left_plate(["omit eye", calibrated_laser, tag])
  with_tool(() => {
    expect reset_in(source, "left/plate") == CommandResult { stdout }
  })
}

test "reset keeps the void calibration's comments" with scenarios {
  position = "position 0.4 0 12.3 mm  "
  input = with_in_pod(
    one_omission,
    "left",
    source_of("override plate [ # calibrated 3 Jan, serial 4411; {position}# to 0.01 mm ]"),
  )

  with_tool(() => {
    expect run_command("reset - left/plate", input: input)
      == CommandResult { stdout: input.replace(position, "") }
  })
}

test "reset reads standard input, and keeps CR LF" with scenarios {
  input = with_plate(uncalibrated, "right", ["rotation rpy 0 0 0.2 deg"]).replace("\n", "\r\n")
  stdout = uncalibrated.replace("\n", "\r\n")
  with_tool(() => {
    expect run_command("reset - van/right/plate", input: input) == CommandResult { stdout }
  })
}

test "reset prints the file unchanged if the part has no line to take out" with scenarios {
  source = left_plate([calibrated_laser])
  with_tool(() => {
    expect reset_in(source, "left/plate") == CommandResult { stdout: source }
  })
}

test "reset refuses a part with no assembly, and a name or a file that's wrong" with scenarios {
  source = left_plate([calibrated_laser])
  no_pose = error(1, "the part is declared in the vehicle's block, so it has no pose to go back to")
  with_tool(() => {
    expect reset_in(source, "left") == no_pose
    expect reset_in(source, "van")
      == error(1, "the part is the vehicle, so it has no pose to go back to")
    expect reset_in(left_plate([shifted, tag]), "tag") == no_pose
    expect reset_in(source, "laser")
      == error(1, `"laser" names 2 parts: van/left/plate/laser, van/right/plate/laser`)
    expect reset_in(source, "radar") == error(1, `there's no part named "radar"`)
    expect reset_in("}", "laser") == error(2, "line 1: this } closes nothing")
    expect run_command("reset x laser") == error(2, `"x": no such file or folder`)
  })
}
