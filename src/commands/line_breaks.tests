import server/scenarios { CommandResult, run_command, write_file }
import ../helpers { source_of }
import ../main { error, with_tool }

test "every command refuses a lone CR, ahead of any other mistake in the file" with scenarios {
  source = "vehicle van \{\n  scanner top \{\n    # surveyed\r    position 1 2 3 m\n  }\n}\n"
  commands = [
    "list cr.rig",
    "locate cr.rig top",
    "move cr.rig top --under van",
    `calibrate cr.rig top --position "0 0 0 m"`,
    "reset cr.rig top",
  ]

  with_tool(() => {
    for contents in [concat([source]), concat(["} ", source]), concat([[u8(0xb0)], source])] {
      write_file("cr.rig", contents)
      for command in commands {
        expect run_command(command)
          == error(2, "line 3: there's a lone CR: a line has to end with LF or CR LF")
      }
    }
  })
}

fn unicode_break(line_number: Int, name: Str) -> Text {
  "line {line_number}: there's a Unicode line break, {name}: a line has to end with LF or CR LF"
}

test "a Unicode line break is refused, after a lone CR but ahead of the rest" with scenarios {
  (character, name) = each(("\u{85}", "U+0085"), ("\u{2028}", "U+2028"), ("\u{2029}", "U+2029"))
  source =
    "vehicle van \{\n  scanner laser \{\n    # surveyed{character}    position 1 2 3 m\n  }\n}\n"
  with_tool(() => {
    expect run_command("locate - laser", input: source) == error(2, unicode_break(3, name))
    for mistake in [concat(["} "]), concat([[u8(0xb0)]])] {
      write_file("bad.rig", concat([mistake, source]))
      expect run_command("list bad.rig") == error(2, unicode_break(3, name))
      write_file("bad.rig", concat([mistake, source, "\r"]))
      expect run_command("list bad.rig")
        == error(2, "line 6: there's a lone CR: a line has to end with LF or CR LF")
    }
  })
}

test "a run whose limit is hidden by a Unicode line break isn't applied" with scenarios {
  input = "# Survey of 8 January.\u{2029}limit 1 mm 1 deg\n\n"
    + source_of("measure chin [ position 3605 0 450 mm ]")
  with_tool(() => {
    write_file("van.rig", source_of("vehicle van [ scanner chin [ position 3.60 0 0.450 m ] ]"))
    expect run_command("apply van.rig -", input: input)
      == error(2, "standard input: {unicode_break(1, "U+2029")}")
  })
}

test "a file may mix LF with CR LF, and join its one unit to the last number" with scenarios {
  input = "vehicle van \{\r\n  scanner top \{\n    # surveyed\r\n    position 1 2 5mm\n  }\r\n}\n"
  stdout = "# van/top relative to van\nposition 1 2 5 mm\nrotation rpy 0 0 0 deg\n"
  with_tool(() => {
    expect run_command("locate - top --length mm", input: input) == CommandResult { stdout }
  })
}
