import server/scenarios { CommandResult, run_command }
import ../helpers { source_of }
import ../main { error, van, with_tool }
import ./rigs { one_omission, with_in_pod }

const small: Str = embed "../../examples/small.rig"

test "move takes a scanner from the bumper to the roof, as README.md shows" with scenarios {
  stdout = """
    vehicle van \{
      mount roof \{
        position 1.20 0 1.85 m

        # On loan until March.
        scanner chin \{
          position 2480 0.0 -1425 mm  # taped
        }
      }

      mount bumper \{
        position 3.60 0 0.45 m
      }
    }

    """

  with_tool(() => {
    expect run_command("move - chin --under roof", input: small) == CommandResult { stdout }
  })
}

test "move prints the whole file, or nothing" with scenarios {
  with_tool(() => {
    moved = run_command("move van.rig chin --under roof").stdout
    expect moved.contains("      position 2480 0.0 -1425 mm  # taped, not surveyed\n")
    expect run_command("locate - roof/chin", input: moved).stdout.lines()[1..]
      == run_command("locate van.rig bumper/chin").stdout.lines()[1..]
    expect run_command("move - chin --under bumper", input: moved) == CommandResult { stdout: van }
    expect run_command("move van.rig roof --under left/plate")
      == error(1, "a part can't be placed under itself or its own descendant")
    expect run_command("move van.rig chin --under roof --as a/b").exit_code == 2
  })
}

test "an instance can't be moved under a part that it has from its assembly" with scenarios {
  with_tool(() => {
    expect run_command("move - left --under left/plate/laser", input: one_omission)
      == error(1, "a part can't be placed under itself or its own descendant")
  })
}

test "a part of an instance that's only renamed gets its own pose, for good" with scenarios {
  base = source_of("bracket base uses pod/plate [ position 0 0 12.0 mm ]")
  stdout = with_in_pod(one_omission, "left", "omit plate\n\n{base}")
  with_tool(() => {
    expect run_command("move - left/plate --under left --as base", input: one_omission)
      == CommandResult { stdout }
    expect run_command("reset - base", input: stdout)
      == error(1, "the part is declared in the vehicle's block, so it has no pose to go back to")
  })
}

test "a move removes an emptied override that's below a wrapped comment" with scenarios {
  start = """
    assembly pod \{
      bracket plate \{
      }
    }

    vehicle van \{
      mount left uses pod \{
        position 1 0 0 m  # taped,
                          # not surveyed

    """

  input = start + source_of("|    override plate [|      camera eye [|      ]|    ]|  ]|]")
  stdout = start + source_of("|  ]||  camera eye [|    position 1 0 0 m|  ]|]")
  with_tool(() => {
    expect run_command("move - eye --under van", input: input) == CommandResult { stdout }
  })
}
