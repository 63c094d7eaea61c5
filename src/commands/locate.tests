import server/scenarios { CommandResult, run_command }
import ../main { van, with_tool }
import ./rigs { one_omission }

test "locate measures from the vehicle or from another part" with scenarios {
  with_tool(() => {
    expect run_command("locate van.rig left/plate/laser").stdout.lines() == [
      "# van/roof/left/plate/laser relative to van",
      "position 1.6 0.55 1.9001 m",
      "rotation rpy 0 0 -135 deg",
    ]

    options = "--relative-to right --length mm --notation matrix"
    expect run_command("locate van.rig left {options}").stdout.lines() == [
      "# van/roof/left relative to van/roof/right",
      "position -777.8174593 777.8174593 0 mm",
      "rotation matrix 0 -1 0  1 0 0  0 0 1",
    ]
  })
}

test "locate measures from a turned part, and writes an axis and an angle" with scenarios {
  options = "--relative-to left --length mm --notation axis-angle"
  stdout = """
    # van/right/plate/laser relative to van/left
    position -1100 0 50.1 mm
    rotation axis-angle 0 0 1 -90 deg

    """

  with_tool(() => {
    expect run_command("locate - right/plate/laser {options}", input: one_omission)
      == CommandResult { stdout }
  })
}

test "locate gives the angles of a part that faces backward or hangs upside down" with scenarios {
  angles = each("0.3 -0.35 180", "180 20 30", "180 0 180")
  with_tool(() => {
    input = van.replace("0.0 0.0 180.0", angles)
    report = run_command("locate - left/plate/laser --relative-to left/plate", input: input).stdout
    expect report.lines()[2] == "rotation rpy {angles} deg"
  })
}
