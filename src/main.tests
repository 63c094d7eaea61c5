// These tests run the real main on a simulated machine.
import server/scenarios { CommandResult, run_command, start_command, write_file }
import ./helpers { source_of }

const van: Str = embed "../examples/van.rig"
const pods: Str = embed "../examples/pods.rig"

fn with_tool(scene: fn()) {
  scenarios.run(main, autostart: false, files: [("van.rig", van), ("pods.rig", pods)], scene)
}

fn error(exit_code: u8, message: Str) -> CommandResult {
  CommandResult { exit_code, stderr: "mounts: {message}\n" }
}

test "list prints every part, from a file or from standard input" with scenarios {
  stdout = """
    van (vehicle)
    van/roof (mount)
    van/roof/left (mount)
    van/roof/left/plate (bracket)
    van/roof/left/plate/laser (scanner)
    van/roof/right (mount)
    van/roof/right/plate (bracket)
    van/roof/right/plate/laser (scanner)
    van/bumper (mount)
    van/bumper/chin (scanner)

    """

  with_tool(() => {
    expect run_command("list van.rig") == CommandResult { stdout }
    expect run_command("list -", input: van) == CommandResult { stdout }
  })
}

test "locate measures from the vehicle or from another part" with scenarios {
  with_tool(() => {
    expect run_command("locate van.rig left/plate/laser").stdout.lines() == [
      "# van/roof/left/plate/laser relative to van",
      "position 1.6 0.55 1.9001 m",
      "rotation rpy 0 0 -135 deg",
    ]

    options = "--relative-to right --length mm --notation matrix"
    expect run_command("locate van.rig left {options}").stdout.lines() == [
      "# van/roof/left relative to van/roof/right",
      "position -777.8174593 777.8174593 0 mm",
      "rotation matrix 0 -1 0  1 0 0  0 0 1",
    ]
  })
}

test "locate gives the angles of a part that faces backward or hangs upside down" with scenarios {
  angles = each("0.3 -0.35 180", "180 20 30", "180 0 180")
  with_tool(() => {
    input = van.replace("0.0 0.0 180.0", angles)
    report = run_command("locate - left/plate/laser --relative-to left/plate", input: input).stdout
    expect report.lines()[2] == "rotation rpy {angles} deg"
  })
}

test "bad input and unknown parts are reported" with scenarios {
  with_tool(() => {
    write_file("latin.rig", concat(["\n# 90", [u8(0xb0)]]))
    expect run_command("list latin.rig") == error(2, "line 2: the text isn't UTF-8")
    expect run_command("list x") == error(2, `"x": no such file or folder`)
    expect run_command("list -", input: "\n}") == error(2, "line 2: this } closes nothing")
    expect run_command("locate van.rig chin --angle mm")
      == error(2, `"mm" isn't a unit of angle (deg, rad, mrad)`)
    expect run_command("locate van.rig radar") == error(1, `there's no part named "radar"`)
    expect run_command("locate van.rig plate")
      == error(1, `"plate" names 2 parts: van/roof/left/plate, van/roof/right/plate`)
    expect run_command("--help").stdout.contains("usage")
  })
}

test "every command refuses a lone CR, ahead of any other mistake in the file" with scenarios {
  source = "vehicle van \{\n  scanner top \{\n    # surveyed\r    position 1 2 3 m\n  }\n}\n"
  commands = [
    "list cr.rig",
    "locate cr.rig top",
    "move cr.rig top --under van",
    `calibrate cr.rig top --position "0 0 0 m"`,
    "reset cr.rig top",
  ]

  with_tool(() => {
    for contents in [concat([source]), concat(["} ", source]), concat([[u8(0xb0)], source])] {
      write_file("cr.rig", contents)
      for command in commands {
        expect run_command(command)
          == error(2, "line 3: there's a lone CR: a line has to end with LF or CR LF")
      }
    }
  })
}

fn unicode_break(line_number: Int, name: Str) -> Text {
  "line {line_number}: there's a Unicode line break, {name}: a line has to end with LF or CR LF"
}

test "a Unicode line break is refused, after a lone CR but ahead of the rest" with scenarios {
  (character, name) = each(("\u{85}", "U+0085"), ("\u{2028}", "U+2028"), ("\u{2029}", "U+2029"))
  source =
    "vehicle van \{\n  scanner laser \{\n    # surveyed{character}    position 1 2 3 m\n  }\n}\n"
  with_tool(() => {
    expect run_command("locate - laser", input: source) == error(2, unicode_break(3, name))
    for mistake in [concat(["} "]), concat([[u8(0xb0)]])] {
      write_file("bad.rig", concat([mistake, source]))
      expect run_command("list bad.rig") == error(2, unicode_break(3, name))
      write_file("bad.rig", concat([mistake, source, "\r"]))
      expect run_command("list bad.rig")
        == error(2, "line 6: there's a lone CR: a line has to end with LF or CR LF")
    }
  })
}

test "a run whose limit is hidden by a Unicode line break isn't applied" with scenarios {
  input = "# Survey of 8 January.\u{2029}limit 1 mm 1 deg\n\n"
    + source_of("measure chin [ position 3605 0 450 mm ]")
  with_tool(() => {
    write_file("van.rig", source_of("vehicle van [ scanner chin [ position 3.60 0 0.450 m ] ]"))
    expect run_command("apply van.rig -", input: input)
      == error(2, "standard input: {unicode_break(1, "U+2029")}")
  })
}

test "a file may mix LF with CR LF, and join its one unit to the last number" with scenarios {
  input = "vehicle van \{\r\n  scanner top \{\n    # surveyed\r\n    position 1 2 5mm\n  }\r\n}\n"
  stdout = "# van/top relative to van\nposition 1 2 5 mm\nrotation rpy 0 0 0 deg\n"
  with_tool(() => {
    expect run_command("locate - top --length mm", input: input) == CommandResult { stdout }
  })
}

test "a reader that goes away ends the tool with 141" with scenarios {
  with_tool(() => {
    process = start_command("list van.rig")
    process.close_output()
    expect process.wait_for_exit(1m) == 141
  })
}

test "calibrate overrides one instance" with scenarios {
  turn = "      rotation axis-angle 0 0 1 45 deg\n"
  added = [
    "",
    "      override plate \{",
    "        override laser \{",
    "          position 0.00 0.00 1.52 in",
    "          rotation rpy 0.0 -0.35 179.8 deg",
    "        }",
    "      }",
    "",
  ]

  measured = `--position "0 0 38.608 mm" --rotation "rpy 0 -0.35 179.8 deg"`
  with_tool(() => {
    expect run_command("calibrate van.rig left/plate/laser {measured}")
      == CommandResult { stdout: van.replace(turn, turn + added.join("\n")) }
    expect run_command(`calibrate van.rig chin --position "1 2 mm"`)
      == error(2, "--position: expected a number, but found the end of the line")
    expect run_command("calibrate van.rig chin").exit_code == 2
  })
}

test "move prints the whole file, or nothing" with scenarios {
  with_tool(() => {
    moved = run_command("move van.rig chin --under roof").stdout
    expect moved.contains("      position 2480 0.0 -1425 mm  # taped, not surveyed\n")
    expect run_command("locate - roof/chin", input: moved).stdout.lines()[1..]
      == run_command("locate van.rig bumper/chin").stdout.lines()[1..]
    expect run_command("move - chin --under bumper", input: moved) == CommandResult { stdout: van }
    expect run_command("move van.rig roof --under left/plate")
      == error(1, "a part can't be placed under itself or its own descendant")
    expect run_command("move van.rig chin --under roof --as a/b").exit_code == 2
  })
}

test "each option of an edit reaches it" with scenarios {
  with_tool(() => {
    expect run_command("move van.rig chin --under bumper --as nose")
      == CommandResult { stdout: van.replace("scanner chin", "scanner nose") }
    expect run_command(`calibrate van.rig chin --relative-to van --position "3.7 0 0.425 m"`)
      == CommandResult { stdout: van.replace("80 0.0 -25 mm", "100 0.0 -25 mm") }
  })
}

test "an edit that's doubtful or out of range prints only a message" with scenarios {
  far = van.replace("3.60 0", "9e5 0").replace("1.20 m", "-9e5 m")
  with_tool(() => {
    repeated = run_command("move van.rig chin --under roof --under van")
    expect repeated.exit_code == 2 and repeated.stdout == ""
    expect run_command("move van.rig chin --under plate")
      == error(1, `"plate" names 2 parts: van/roof/left/plate, van/roof/right/plate`)
    expect run_command(`calibrate van.rig chin --rotation "rpy 0 0 90"`) == error(
      2,
      "--rotation: a unit is missing: write one after each number, or one after them all",
    )
    expect run_command("move - bumper --under roof", input: far)
      == error(1, "the result wouldn't be valid: 1800000 is too large")
  })
}

fn apply_to_pods(short_run: Str) -> CommandResult {
  write_file("jan.run", source_of(short_run))
  run_command("apply pods.rig jan.run")
}

fn indented(text: Str, indent: Str) -> Text {
  text.lines().map(line => if line.is_empty() { "\n" } else { "{indent}{line}\n" }).join("")
}

// Returns the description with more lines at the end of its left or right pod, after a blank line.
fn with_in_pod(source: Str, side: Str, lines: Str) -> Text {
  start = source.find_bytes("mount {side} uses pod") else panic("it has that pod")
  end = start + (source[start..].find_bytes("\n  }\n") else panic("the pod ends"))
  "{source[..=end]}\n{indented(lines, "    ")}{source[end + 1..]}"
}

test "apply measures from a part as the run leaves it" with scenarios {
  laser = "measure left/plate/laser from chin [ position -2003 550 1451 mm ]"
  chin = "measure chin [ position 3605 0 450 mm  # exactly the limit ]"
  stdout = with_in_pod(
    pods,
    "left",
    source_of("override plate [ override laser [ position 0 -2 39 mm ] ]"),
  ).replace("3.60", "3.605")
  with_tool(() => {
    expect apply_to_pods("# January; limit 5 mm 1 deg; {laser} {chin}") == CommandResult { stdout }
    expect run_command("apply - jan.run", input: stdout) == CommandResult { stdout }
  })
}

test "apply adjusts a carrier after the parts that are on it" with scenarios {
  input = source_of("""
    measure left/plate/laser from van [
      position 1.603 0.55 1.9 m; rotation rpy 0 0 91 deg; adjust left
    ]
    measure left/plate/laser [ position 0 0 40 mm ]
    """)

  stdout = with_in_pod(
    pods,
    "left",
    source_of("override plate [ override laser [ position 0 0 40 mm ] ]"),
  )
    .replace("1600 550.0 1850", "1603 550.0 1848")
    .replace(" 90 deg", " 91 deg")

  with_tool(() => {
    expect run_command("apply pods.rig -", input: input) == CommandResult { stdout }
  })
}

test "apply swings one carrier and shifts another" with scenarios {
  swing = "measure right/plate/laser from chin [ adjust right; rotation rpy 90 0 -90 deg ]"
  shift =
    "measure left/plate/laser from right/plate/laser [ position -1100 3 0 mm; adjust left/plate ]"
  stdout = with_in_pod(pods, "left", source_of("override plate [ position 0 0 15 mm ]"))
    .replace("160 -55 185", "165 -55 190")
    .replace("0 0 -90", "90 0 -90")

  with_tool(() => {
    expect apply_to_pods(swing + shift) == CommandResult { stdout }
  })
}

const parent_moves: Str =
  `without "from", the part is measured from its parent, which would move too`

test "a block with no reference is told that its parent would move" with scenarios {
  roof = "mount roof [ position 1200 0 1850 mm; scanner laser [ position 0 0 38 mm ] ]"
  input = source_of("measure laser [ position 0 0 39 mm; adjust roof ]")
  with_tool(() => {
    write_file("van.rig", source_of("vehicle van [ {roof} ]"))
    expect run_command("apply van.rig -", input: input)
      == error(1, "standard input: line 1: {parent_moves}")
  })
}

test "a run that's refused prints only a message, with its file and its lines" with scenarios {
  chin = "measure chin from left/plate/laser [ position -550 -2000 -1450 mm ]"
  ring = "measure left from chin [ position -2000 550 1400 mm ]"
  right = "measure right [ position 0 0 0 m ]"
  waits = "these measurements wait for each other in a ring"
  with_tool(() => {
    expect apply_to_pods(chin + ring) == error(1, "jan.run: line 1, line 4: {waits}")
    expect apply_to_pods(right + chin + ring + right) == error(
      1,
      "jan.run: line 1, line 10: these measurements rewrite the same part; line 4, line 7: {waits}",
    )
    expect apply_to_pods("{chin} measure left/plate/laser [ position 0 0 40 mm; adjust left ]")
      == error(1, "jan.run: line 4: {parent_moves}")
    expect apply_to_pods("{chin} measure radar [ position 0 0 0 m ]")
      == error(1, `jan.run: line 4: there's no part named "radar"`)
  })
}

test "apply names the file that has a mistake, ahead of any refusal" with scenarios {
  with_tool(() => {
    expect apply_to_pods("measure radar [ position 0 0 0 m ] measure left [ rotation rpy 0 0 91 ]")
      == error(
        2,
        "jan.run: line 5: a unit is missing: write one after each number, or one after them all",
      )
    write_file("latin", concat(["\n# 90", [u8(0xb0)]]))
    for files in ["latin jan.run", "pods.rig latin"] {
      expect run_command("apply {files}") == error(2, "latin: line 2: the text isn't UTF-8")
    }

    expect run_command("apply - jan.run", input: "}")
      == error(2, "standard input: line 1: this } closes nothing")
    expect run_command("apply pods.rig x") == error(2, `"x": no such file or folder`)
    expect run_command("apply - -") == error(2, "FILE and RUN can't both be standard input")
  })
}

test "a run that's over its limit is reported, but not applied" with scenarios {
  blocks = "measure chin [ position 3.601 0 0.450 m ] measure left [ rotation rpy 0 2 90 deg ]"
  over = "a part would be over the limit"
  stdout = """
    van/left 0.000 mm 2.000 deg
    van/left/plate 0.419 mm 2.000 deg
    van/left/plate/laser 1.745 mm 2.000 deg over the limit
    van/chin 1.000 mm 0.000 deg

    """

  with_tool(() => {
    expect apply_to_pods("limit 1 mm 2 deg; {blocks}")
      == error(1, "jan.run: line 1: {over}: van/left/plate/laser 1.745 mm 2.000 deg")
    expect run_command("apply pods.rig jan.run --report") == CommandResult { stdout }
    expect apply_to_pods("{blocks} limit 0.1 mm 2 deg")
      == error(1, "jan.run: line 7: {over}: van/left/plate 0.419 mm 2.000 deg")
    twice = apply_to_pods(blocks + blocks)
    expect twice.exit_code == 1 and run_command("apply pods.rig jan.run --report") == twice
  })
}

const uncalibrated: Str = """
  assembly pod \{
    bracket plate \{
      position 0 0 12.0 mm

      scanner laser \{
        position 0.00 0.00 1.50 in  # from the data sheet
        rotation rpy 0.0 0.0 180.0 deg
      }

      camera eye \{
        position 30 0 0 mm
      }
    }
  }

  vehicle van \{
    mount left uses pod \{
      position 1600 550.0 1850 mm  # taped
      rotation rpy 0 0 90 deg
    }

    mount right uses pod \{
      position 160 -55 185 cm
    }
  }

  """

// Adds an override of a pod's plate, with blank lines between the paragraphs.
fn with_plate(source: Str, side: Str, paragraphs: [Str]) -> Text {
  inside = paragraphs.map(short => indented(source_of(short), "  ")).join("\n")
  with_in_pod(source, side, "override plate \{\n{inside}}")
}

fn left_plate(paragraphs: [Str]) -> Text { with_plate(uncalibrated, "left", paragraphs) }

const calibrated_laser: Str =
  "override laser [ position 0.008 -0.058 1.512 in; rotation rpy 0.05 -0.12 179.8 deg ]"

const shifted: Str = "position 0.4 0 12.3 mm"
const tag: Str = "target tag [ position 0 20 0 mm ]"

fn reset_in(source: Str, part: Str) -> CommandResult {
  write_file("van.rig", source)
  run_command("reset van.rig {part}")
}

test "reset removes the overrides that it leaves empty, in one instance" with scenarios {
  stdout = with_plate(uncalibrated, "right", [calibrated_laser])
  with_tool(() => {
    expect reset_in(with_plate(stdout, "left", [calibrated_laser]), "left/plate/laser")
      == CommandResult { stdout }
    expect reset_in(left_plate([shifted, calibrated_laser]), "left/plate/laser")
      == CommandResult { stdout: left_plate([shifted]) }
  })
}

test "reset keeps an override's omissions, added parts and inner overrides" with scenarios {
  source = left_plate(["{shifted}; rotation rpy 0 0 0.2 deg; omit eye", calibrated_laser, tag])
  stdout = left_plate(["omit eye", calibrated_laser, tag])
  with_tool(() => {
    expect reset_in(source, "left/plate") == CommandResult { stdout }
  })
}

test "reset reads standard input, and keeps CR LF" with scenarios {
  input = with_plate(uncalibrated, "right", ["rotation rpy 0 0 0.2 deg"]).replace("\n", "\r\n")
  stdout = uncalibrated.replace("\n", "\r\n")
  with_tool(() => {
    expect run_command("reset - van/right/plate", input: input) == CommandResult { stdout }
  })
}

test "reset prints the file unchanged if the part has no line to take out" with scenarios {
  source = left_plate([calibrated_laser])
  with_tool(() => {
    expect reset_in(source, "left/plate") == CommandResult { stdout: source }
  })
}

test "reset refuses a part with no assembly, and a name or a file that's wrong" with scenarios {
  source = left_plate([calibrated_laser])
  no_pose = error(1, "the part is declared in the vehicle's block, so it has no pose to go back to")
  with_tool(() => {
    expect reset_in(source, "left") == no_pose
    expect reset_in(source, "van")
      == error(1, "the part is the vehicle, so it has no pose to go back to")
    expect reset_in(left_plate([shifted, tag]), "tag") == no_pose
    expect reset_in(source, "laser")
      == error(1, `"laser" names 2 parts: van/left/plate/laser, van/right/plate/laser`)
    expect reset_in(source, "radar") == error(1, `there's no part named "radar"`)
    expect reset_in("}", "laser") == error(2, "line 1: this } closes nothing")
    expect run_command("reset x laser") == error(2, `"x": no such file or folder`)
  })
}

test "a comment that's wrapped with tabs stays whole above a line with spaces" with scenarios {
  input = """
    vehicle van \{
      mount roof \{
        position 1200 0 1850 mm     # taped before the rack went on,
    \t\t\t\t# so this is 5 mm too low
        scanner laser \{
        }
      }
    }

    """

  moved = """
    vehicle van \{
      mount roof \{
        position 1200 0 1850 mm     # taped before the rack went on,
    \t\t\t\t# so this is 5 mm too low
      }

      scanner laser \{
        position 1.2 0 1.85 m
      }
    }

    """

  with_tool(() => {
    expect run_command("move - laser --under van", input: input) == CommandResult { stdout: moved }
    expect run_command(`calibrate - roof --rotation "rpy 0 0 1 deg"`, input: input)
      == CommandResult { stdout: input.replace("low\n", "low\n    rotation rpy 0 0 1 deg\n") }
  })
}

test "a comment with spaces that lines up with a part with tabs is that part's" with scenarios {
  input = """
    vehicle van \{
    \tmount roof \{
    \t\tposition 1200 0 1850 mm  # taped
            # On loan until March.
    \t\tscanner laser \{
    \t\t}
    \t}
    }

    """

  with_tool(() => {
    expect run_command(`calibrate - roof --rotation "rpy 0 0 1 deg"`, input: input)
      == CommandResult { stdout: input.replace("taped\n", "taped\n\t\trotation rpy 0 0 1 deg\n") }
  })
}

test "a move removes an emptied override that's below a wrapped comment" with scenarios {
  start = """
    assembly pod \{
      bracket plate \{
      }
    }

    vehicle van \{
      mount left uses pod \{
        position 1 0 0 m  # taped,
                          # not surveyed

    """

  input = start + source_of("|    override plate [|      camera eye [|      ]|    ]|  ]|]")
  stdout = start + source_of("|  ]||  camera eye [|    position 1 0 0 m|  ]|]")
  with_tool(() => {
    expect run_command("move - eye --under van", input: input) == CommandResult { stdout }
  })
}

test "an axis-angle line keeps its angle, or its axis's length" with scenarios {
  (before, measured, after) = each(
    ("0 0 1 -90", "rpy -90 0 0 deg", "1 0 0 -90"),
    ("1 1 1 120", "quaternion wxyz 0.5 0.5 -0.5 0.5", "1 -1 1 120"),
  )

  input = source_of("vehicle van [ scanner laser [ rotation axis-angle {before} deg ] ]")
  with_tool(() => {
    expect run_command("calibrate - laser --rotation \"{measured}\"", input: input)
      == CommandResult { stdout: input.replace(before, after) }
  })
}

const one_omission: Str = """
  assembly pod \{
    bracket plate \{
      position 0 0 12.0 mm

      scanner laser \{
        position 0.00 0.00 1.50 in  # from the data sheet
      }

      camera eye \{
      }
    }
  }

  vehicle van \{
    mount left uses pod \{
      position 1600 550 1850 mm
      rotation rpy 0 0 90 deg
    }

    mount right uses pod \{
      position 160 -55 185 cm

      override plate \{
        omit eye
      }
    }
  }

  """

test "list leaves out a part that one instance omits" with scenarios {
  stdout = """
    van (vehicle)
    van/left (mount)
    van/left/plate (bracket)
    van/left/plate/laser (scanner)
    van/left/plate/eye (camera)
    van/right (mount)
    van/right/plate (bracket)
    van/right/plate/laser (scanner)

    """

  with_tool(() => {
    expect run_command("list -", input: one_omission) == CommandResult { stdout }
  })
}

test "locate measures from a turned part, and writes an axis and an angle" with scenarios {
  options = "--relative-to left --length mm --notation axis-angle"
  stdout = """
    # van/right/plate/laser relative to van/left
    position -1100 0 50.1 mm
    rotation axis-angle 0 0 1 -90 deg

    """

  with_tool(() => {
    expect run_command("locate - right/plate/laser {options}", input: one_omission)
      == CommandResult { stdout }
  })
}

test "an instance can't be moved under a part that it has from its assembly" with scenarios {
  with_tool(() => {
    expect run_command("move - left --under left/plate/laser", input: one_omission)
      == error(1, "a part can't be placed under itself or its own descendant")
  })
}

test "a part of an instance that's only renamed gets its own pose, for good" with scenarios {
  base = source_of("bracket base uses pod/plate [ position 0 0 12.0 mm ]")
  stdout = with_in_pod(one_omission, "left", "omit plate\n\n{base}")
  with_tool(() => {
    expect run_command("move - left/plate --under left --as base", input: one_omission)
      == CommandResult { stdout }
    expect run_command("reset - base", input: stdout)
      == error(1, "the part is declared in the vehicle's block, so it has no pose to go back to")
  })
}

test "calibrate converts a measurement from the vehicle to the assembly's units" with scenarios {
  measured = `--relative-to van --position "1600 552.54 1900.608 mm"`
  stdout = with_in_pod(
    one_omission,
    "left",
    source_of("override plate [ override laser [ position 0.1 0.00 1.52 in ] ]"),
  )
  with_tool(() => {
    expect run_command("calibrate - left/plate/laser {measured}", input: one_omission)
      == CommandResult { stdout }
  })
}

test "reset keeps the void calibration's comments" with scenarios {
  position = "position 0.4 0 12.3 mm  "
  input = with_in_pod(
    one_omission,
    "left",
    source_of("override plate [ # calibrated 3 Jan, serial 4411; {position}# to 0.01 mm ]"),
  )

  with_tool(() => {
    expect run_command("reset - left/plate", input: input)
      == CommandResult { stdout: input.replace(position, "") }
  })
}

test "a commented-out part goes with the one below, unless a blank line parts them" with scenarios {
  input = """
    vehicle van \{
      mount roof \{
        position 1200 0 1850 mm

        # Holes are drilled for a third.

        # scanner spare \{
        # }
        scanner laser \{
          position 0 0 38 mm  # taped
        }
      }
    }

    """

  stdout = """
    vehicle van \{
      mount roof \{
        position 1200 0 1850 mm

        # Holes are drilled for a third.
      }

      # scanner spare \{
      # }
      scanner laser \{
        position 1200 0 1888 mm  # taped
      }
    }

    """

  with_tool(() => {
    expect run_command("move - laser --under van", input: input) == CommandResult { stdout }
  })
}

test "the end of a wrapped comment isn't re-indented when the part below leaves" with scenarios {
  input = """
    vehicle van \{
      mount roof \{
        position 1 0 2 m  # taped,
          # not surveyed
        scanner laser \{
        }
          camera eye \{
          }
      }
    }

    """

  stdout = """
    vehicle van \{
      mount roof \{
        position 1 0 2 m  # taped,
          # not surveyed

          camera eye \{
          }
      }

      scanner laser \{
        position 1 0 2 m
      }
    }

    """

  with_tool(() => {
    expect run_command("move - laser --under van", input: input) == CommandResult { stdout }
  })
}
