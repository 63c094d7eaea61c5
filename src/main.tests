// Runs the real main on a simulated machine. The tests here are of the command line as a whole, and
// each command's own are in commands/.
import server/scenarios { CommandResult, run_command, start_command, write_file }

pub const van: Str = embed "../examples/van.rig"
pub const pods: Str = embed "../examples/pods.rig"

pub fn with_tool(scene: fn()) {
  scenarios.run(main, autostart: false, files: [("van.rig", van), ("pods.rig", pods)], scene)
}

pub fn error(exit_code: u8, message: Str) -> CommandResult {
  CommandResult { exit_code, stderr: "mounts: {message}\n" }
}

test "bad input and unknown parts are reported" with scenarios {
  with_tool(() => {
    write_file("latin.rig", concat(["\n# 90", [u8(0xb0)]]))
    expect run_command("list latin.rig") == error(2, "line 2: the text isn't UTF-8")
    expect run_command("list x") == error(2, `"x": no such file or folder`)
    expect run_command("list -", input: "\n}") == error(2, "line 2: this } closes nothing")
    expect run_command("locate van.rig chin --angle mm")
      == error(2, `"mm" isn't a unit of angle (deg, rad, mrad)`)
    expect run_command("locate van.rig radar") == error(1, `there's no part named "radar"`)
    expect run_command("locate van.rig plate")
      == error(1, `"plate" names 2 parts: van/roof/left/plate, van/roof/right/plate`)
    expect run_command("--help").stdout.contains("usage")
  })
}

test "a reader that goes away ends the tool with 141" with scenarios {
  with_tool(() => {
    process = start_command("list van.rig")
    process.close_output()
    expect process.wait_for_exit(1m) == 141
  })
}

test "each option of an edit reaches it" with scenarios {
  with_tool(() => {
    expect run_command("move van.rig chin --under bumper --as nose")
      == CommandResult { stdout: van.replace("scanner chin", "scanner nose") }
    expect run_command(`calibrate van.rig chin --relative-to van --position "3.7 0 0.425 m"`)
      == CommandResult { stdout: van.replace("80 0.0 -25 mm", "100 0.0 -25 mm") }
  })
}

test "an edit that's doubtful or out of range prints only a message" with scenarios {
  far = van.replace("3.60 0", "9e5 0").replace("1.20 m", "-9e5 m")
  with_tool(() => {
    repeated = run_command("move van.rig chin --under roof --under van")
    expect repeated.exit_code == 2 and repeated.stdout == ""
    expect run_command("move van.rig chin --under plate")
      == error(1, `"plate" names 2 parts: van/roof/left/plate, van/roof/right/plate`)
    expect run_command(`calibrate van.rig chin --rotation "rpy 0 0 90"`) == error(
      2,
      "--rotation: a unit is missing: write one after each number, or one after them all",
    )
    expect run_command("move - bumper --under roof", input: far)
      == error(1, "the result wouldn't be valid: 1800000 is too large")
  })
}
