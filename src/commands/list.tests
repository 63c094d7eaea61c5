import server/scenarios { CommandResult, run_command }
import ../main { van, with_tool }
import ./rigs { one_omission }

test "list prints every part, from a file or from standard input" with scenarios {
  stdout = """
    van (vehicle)
    van/roof (mount)
    van/roof/left (mount)
    van/roof/left/plate (bracket)
    van/roof/left/plate/laser (scanner)
    van/roof/right (mount)
    van/roof/right/plate (bracket)
    van/roof/right/plate/laser (scanner)
    van/bumper (mount)
    van/bumper/chin (scanner)

    """

  with_tool(() => {
    expect run_command("list van.rig") == CommandResult { stdout }
    expect run_command("list -", input: van) == CommandResult { stdout }
  })
}

test "list leaves out a part that one instance omits" with scenarios {
  stdout = """
    van (vehicle)
    van/left (mount)
    van/left/plate (bracket)
    van/left/plate/laser (scanner)
    van/left/plate/eye (camera)
    van/right (mount)
    van/right/plate (bracket)
    van/right/plate/laser (scanner)

    """

  with_tool(() => {
    expect run_command("list -", input: one_omission) == CommandResult { stdout }
  })
}
