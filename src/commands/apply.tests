import server/scenarios { CommandResult, run_command, write_file }
import ../helpers { source_of }
import ../main { error, pods, with_tool }
import ./rigs { with_in_pod }

fn apply_to_pods(short_run: Str) -> CommandResult {
  write_file("jan.run", source_of(short_run))
  run_command("apply pods.rig jan.run")
}

test "apply measures from a part as the run leaves it" with scenarios {
  laser = "measure left/plate/laser from chin [ position -2003 550 1451 mm ]"
  chin = "measure chin [ position 3605 0 450 mm  # exactly the limit ]"
  stdout = with_in_pod(
    pods,
    "left",
    source_of("override plate [ override laser [ position 0 -2 39 mm ] ]"),
  ).replace("3.60", "3.605")
  with_tool(() => {
    expect apply_to_pods("# January; limit 5 mm 1 deg; {laser} {chin}") == CommandResult { stdout }
    expect run_command("apply - jan.run", input: stdout) == CommandResult { stdout }
  })
}

test "apply adjusts a carrier after the parts that are on it" with scenarios {
  input = source_of("""
    measure left/plate/laser from van [
      position 1.603 0.55 1.9 m; rotation rpy 0 0 91 deg; adjust left
    ]
    measure left/plate/laser [ position 0 0 40 mm ]
    """)

  stdout = with_in_pod(
    pods,
    "left",
    source_of("override plate [ override laser [ position 0 0 40 mm ] ]"),
  )
    .replace("1600 550.0 1850", "1603 550.0 1848")
    .replace(" 90 deg", " 91 deg")

  with_tool(() => {
    expect run_command("apply pods.rig -", input: input) == CommandResult { stdout }
  })
}

test "apply swings one carrier and shifts another" with scenarios {
  swing = "measure right/plate/laser from chin [ adjust right; rotation rpy 90 0 -90 deg ]"
  shift =
    "measure left/plate/laser from right/plate/laser [ position -1100 3 0 mm; adjust left/plate ]"
  stdout = with_in_pod(pods, "left", source_of("override plate [ position 0 0 15 mm ]"))
    .replace("160 -55 185", "165 -55 190")
    .replace("0 0 -90", "90 0 -90")

  with_tool(() => {
    expect apply_to_pods(swing + shift) == CommandResult { stdout }
  })
}

const parent_moves: Str =
  `without "from", the part is measured from its parent, which would move too`

test "a block with no reference is told that its parent would move" with scenarios {
  roof = "mount roof [ position 1200 0 1850 mm; scanner laser [ position 0 0 38 mm ] ]"
  input = source_of("measure laser [ position 0 0 39 mm; adjust roof ]")
  with_tool(() => {
    write_file("van.rig", source_of("vehicle van [ {roof} ]"))
    expect run_command("apply van.rig -", input: input)
      == error(1, "standard input: line 1: {parent_moves}")
  })
}

test "a run that's refused prints only a message, with its file and its lines" with scenarios {
  chin = "measure chin from left/plate/laser [ position -550 -2000 -1450 mm ]"
  ring = "measure left from chin [ position -2000 550 1400 mm ]"
  right = "measure right [ position 0 0 0 m ]"
  waits = "these measurements wait for each other in a ring"
  with_tool(() => {
    expect apply_to_pods(chin + ring) == error(1, "jan.run: line 1, line 4: {waits}")
    expect apply_to_pods(right + chin + ring + right) == error(
      1,
      "jan.run: line 1, line 10: these measurements rewrite the same part; line 4, line 7: {waits}",
    )
    expect apply_to_pods("{chin} measure left/plate/laser [ position 0 0 40 mm; adjust left ]")
      == error(1, "jan.run: line 4: {parent_moves}")
    expect apply_to_pods("{chin} measure radar [ position 0 0 0 m ]")
      == error(1, `jan.run: line 4: there's no part named "radar"`)
  })
}

test "apply names the file that has a mistake, ahead of any refusal" with scenarios {
  with_tool(() => {
    expect apply_to_pods("measure radar [ position 0 0 0 m ] measure left [ rotation rpy 0 0 91 ]")
      == error(
        2,
        "jan.run: line 5: a unit is missing: write one after each number, or one after them all",
      )
    write_file("latin", concat(["\n# 90", [u8(0xb0)]]))
    for files in ["latin jan.run", "pods.rig latin"] {
      expect run_command("apply {files}") == error(2, "latin: line 2: the text isn't UTF-8")
    }

    expect run_command("apply - jan.run", input: "}")
      == error(2, "standard input: line 1: this } closes nothing")
    expect run_command("apply pods.rig x") == error(2, `"x": no such file or folder`)
    expect run_command("apply - -") == error(2, "FILE and RUN can't both be standard input")
  })
}

test "a run that's over its limit is reported, but not applied" with scenarios {
  blocks = "measure chin [ position 3.601 0 0.450 m ] measure left [ rotation rpy 0 2 90 deg ]"
  over = "a part would be over the limit"
  stdout = """
    van/left 0.000 mm 2.000 deg
    van/left/plate 0.419 mm 2.000 deg
    van/left/plate/laser 1.745 mm 2.000 deg over the limit
    van/chin 1.000 mm 0.000 deg

    """

  with_tool(() => {
    expect apply_to_pods("limit 1 mm 2 deg; {blocks}")
      == error(1, "jan.run: line 1: {over}: van/left/plate/laser 1.745 mm 2.000 deg")
    expect run_command("apply pods.rig jan.run --report") == CommandResult { stdout }
    expect apply_to_pods("{blocks} limit 0.1 mm 2 deg")
      == error(1, "jan.run: line 7: {over}: van/left/plate 0.419 mm 2.000 deg")
    twice = apply_to_pods(blocks + blocks)
    expect twice.exit_code == 1 and run_command("apply pods.rig jan.run --report") == twice
  })
}
