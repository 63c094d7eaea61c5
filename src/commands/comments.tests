import server/scenarios { CommandResult, run_command }
import ../main { with_tool }

test "a commented-out part goes with the one below, unless a blank line parts them" with scenarios {
  input = """
    vehicle van \{
      mount roof \{
        position 1200 0 1850 mm

        # Holes are drilled for a third.

        # scanner spare \{
        # }
        scanner laser \{
          position 0 0 38 mm  # taped
        }
      }
    }

    """

  stdout = """
    vehicle van \{
      mount roof \{
        position 1200 0 1850 mm

        # Holes are drilled for a third.
      }

      # scanner spare \{
      # }
      scanner laser \{
        position 1200 0 1888 mm  # taped
      }
    }

    """

  with_tool(() => {
    expect run_command("move - laser --under van", input: input) == CommandResult { stdout }
  })
}

test "the end of a wrapped comment isn't re-indented when the part below leaves" with scenarios {
  input = """
    vehicle van \{
      mount roof \{
        position 1 0 2 m  # taped,
          # not surveyed
        scanner laser \{
        }
          camera eye \{
          }
      }
    }

    """

  stdout = """
    vehicle van \{
      mount roof \{
        position 1 0 2 m  # taped,
          # not surveyed

          camera eye \{
          }
      }

      scanner laser \{
        position 1 0 2 m
      }
    }

    """

  with_tool(() => {
    expect run_command("move - laser --under van", input: input) == CommandResult { stdout }
  })
}

test "a comment that's wrapped with tabs stays whole above a line with spaces" with scenarios {
  input = """
    vehicle van \{
      mount roof \{
        position 1200 0 1850 mm     # taped before the rack went on,
    \t\t\t\t# so this is 5 mm too low
        scanner laser \{
        }
      }
    }

    """

  moved = """
    vehicle van \{
      mount roof \{
        position 1200 0 1850 mm     # taped before the rack went on,
    \t\t\t\t# so this is 5 mm too low
      }

      scanner laser \{
        position 1.2 0 1.85 m
      }
    }

    """

  with_tool(() => {
    expect run_command("move - laser --under van", input: input) == CommandResult { stdout: moved }
    expect run_command(`calibrate - roof --rotation "rpy 0 0 1 deg"`, input: input)
      == CommandResult { stdout: input.replace("low\n", "low\n    rotation rpy 0 0 1 deg\n") }
  })
}

test "a comment with spaces that lines up with a part with tabs is that part's" with scenarios {
  input = """
    vehicle van \{
    \tmount roof \{
    \t\tposition 1200 0 1850 mm  # taped
            # On loan until March.
    \t\tscanner laser \{
    \t\t}
    \t}
    }

    """

  with_tool(() => {
    expect run_command(`calibrate - roof --rotation "rpy 0 0 1 deg"`, input: input)
      == CommandResult { stdout: input.replace("taped\n", "taped\n\t\trotation rpy 0 0 1 deg\n") }
  })
}
