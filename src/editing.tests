import ./description { Description }
import ./header { split_path }
import ./helpers { source_of }

fn edited(source: Str, path: Str, change: fn(Layout, edit Block)) -> Text {
  var vehicle = copy Description.read(source).vehicle.block
  layout = Layout.of(vehicle)
  change_at(
    layout,
    edit vehicle,
    path.words().map(name => copy name),
    (edit block) => change(layout, edit block),
  )
  vehicle.text()
}

fn with_statement(source: Str, path: Str, statement: Str) -> Text {
  edited(source, path, (layout, edit block) => set_statement(layout, edit block, Line(statement)))
}

test "a statement keeps its own comment, and a position goes before a rotation" {
  (before, statement, after) = each(
    ("position 1 # mine", "position 2 # theirs", "position 2 # mine"),
    ("# why; rotation 1", "position 2 # theirs", "position 2; # why; rotation 1"),
    ("position 1; m b []", "rotation 2", "position 1; rotation 2; m b []"),
  )

  expect with_statement(source_of("vehicle v [ m a [ {before} ] ]"), "a", statement)
    == source_of("vehicle v [ m a [ {after} ] ]")
}

test "new lines have the file's indentation and line breaks" {
  expect with_statement("vehicle v \{\r\n\tm a uses p \{\r\n\t}\r\n}", "a b", "position 1")
    == "vehicle v \{\r\n\tm a uses p \{\r\n\t\toverride b \{\r\n\t\t\tposition 1\r\n\t\t}\r\n\t}\r\n}"
}

test "an empty override is dropped, unless it has a comment" {
  source = each(
    "vehicle v \{\n m a uses p \{\n  position 1\n }\n}",
    "vehicle v \{\n m a uses p \{\n  override b \{ # soon\n  }\n }\n}",
    "vehicle v \{\n m a uses p \{\n  override b \{\n  } # soon\n }\n}",
  )

  expect edited(source, "a b c", (_, _) => {}) == source
}

fn moved(source: Str, from: Str, to: Str) -> Text {
  edited(source, "", (layout, edit vehicle) => {
    parent = split_path(to).filter(name => name != "")
    move_block(layout, edit vehicle, split_path(from), parent, _ => {})
  })
}

test "a block takes along the comments directly above it, and is indented to fit" {
  before = """
    vehicle v \{
      # stays

      # goes
      m a \{ # open
    # in the margin

        position 1
      } # close

      m b \{
      }
    }
    """
  after = """
    vehicle v \{
      # stays

      m b \{
        # goes
        m a \{ # open
    # in the margin

          position 1
        } # close
      }
    }
    """

  expect moved(before, "a", "b") == after
}

test "cutting a part of an instance omits it there" {
  expect moved(source_of("vehicle v [ m a uses p []; m b [] ]"), "a/x", "b")
    == source_of("vehicle v [ m a uses p [ omit x ]; m b [ override x [] ] ]")
}

const wrapped = """
  vehicle v \{
    m a \{  # steel,
           # painted
      position 1  # taped,
                  # not surveyed
      # on loan
      m s \{
      }  # the last
         # scanner
    }
    m b \{  # welded,
           # not bolted
    }
  }
  """

test "a new line doesn't split a comment that's wrapped onto the next line" {
  expect with_statement(wrapped, "a", "rotation 2")
    == wrapped.replace("# not surveyed\n", "# not surveyed\n    rotation 2\n")
  expect with_statement(wrapped, "b", "position 2")
    == wrapped.replace("# not bolted\n", "# not bolted\n    position 2\n")
}

test "a block takes all of its own wrapped comment, and none of another line's" {
  scanner = "    # on loan\n    m s \{\n    }  # the last\n       # scanner\n"
  expect moved(wrapped, "a/s", "b")
    == wrapped.replace(scanner, "").replace("# not bolted\n", "# not bolted\n\n{scanner}")
}

test "a comment that lines up with a part is that part's, however unevenly they're indented" {
  before = "vehicle v \{\n m a \{\n } # end\n   # about b\n   m b \{\n   }\n m c \{\n }\n}"
  expect moved(before, "b", "c")
    == "vehicle v \{\n m a \{\n } # end\n m c \{\n  # about b\n  m b \{\n  }\n }\n}"
}

// Clears the pose of a/b, in an instance that has just these lines. Here [ and ] stand for braces,
// and each | is a line break, so that blank lines and indents are as they're written.
fn cleared(lines: Str) -> Text {
  (start, end) = ("vehicle v \{\n m a uses p \{\n", " }\n}")
  source = start + lines.replace("[", "\{").replace("]", "}").replace("|", "\n") + end
  text = edited(source, "", (layout, edit vehicle) => clear_pose(layout, edit vehicle, ["a", "b"]))
  text.trim_prefix(start).trim_suffix(end).replace("\{", "[").replace("}", "]").replace("\n", "|")
}

test "clearing a pose drops an empty override, and closes up the blank lines" {
  (before, after) = each(
    ("override b [|position 1|rotation 2|]|", ""),
    ("override b [||rotation 2|||position 1||]||omit c|", "omit c|"),
    ("position 0||override b [|position 1|]|", "position 0|"),
    ("position 0||override b [|position 1|]||omit c|", "position 0||omit c|"),
    ("override b [|position 1||rotation 2||omit c|]|", "override b [|omit c|]|"),
    ("override b [|omit c||rotation 2|position 1|]|", "override b [|omit c|]|"),
    ("override b [|position 1|override c [|]|]|", "override b [|override c [|]|]|"),
  )

  expect cleared(before) == after
}

test "clearing a pose leaves its comments in the override" {
  (before, after) = each(
    ("override b [|  position 1  # x |]|", "override b [|  # x |]|"),
    ("override b [|# x|position 1|rotation 2 # y|]|", "override b [|# x|# y|]|"),
    ("override b [|position 1 # x,|    # y|]|", "override b [|# x,|    # y|]|"),
    ("override b [ # x|position 1|]|", "override b [ # x|]|"),
    ("override b [|position 1|] # x|", "override b [|] # x|"),
    ("# x|override b [|position 1|]|omit c|", "# x|override b [|]|omit c|"),
  )

  expect cleared(before) == after
}

test "another line's wrapped comment doesn't keep a cleared override" {
  expect cleared("position 0 # x,|    # y|override b [|position 1|]|omit c|")
    == "position 0 # x,|    # y|omit c|"
}

test "clearing a pose passes no comment to another line or part" {
  (before, after) = each(
    ("position 1 # x|rotation 2|m c [|]|", "# x||m c [|]|"),
    ("position 1 # x|rotation 2 # y|omit c|", "# x|# y||omit c|"),
    ("# x|position 1|# about c|m c [|]|", "# x||# about c|m c [|]|"),
    ("position 1 # x,|    # y|m c [|]|", "# x,|    # y||m c [|]|"),
    ("position 1 # x||m c [|]|", "# x||m c [|]|"),
    ("position 1|# about c|m c [|]|", "# about c|m c [|]|"),
    // These are unevenly indented, which changes what counts as a wrapped comment.
    ("m c [|] # c|  position 1 # x|", "m c [|] # c||  # x|"),
    ("omit d # d|position 1|  # about c|m c [|]|", "omit d # d||  # about c|m c [|]|"),
    ("omit d # d,|  # gone|position 1|  m c [|  ]|", "omit d # d,|  # gone||  m c [|  ]|"),
  )

  expect cleared("override b [|{before}]|") == "override b [|{after}]|"
}

test "a comment that's wrapped with tabs doesn't keep a cleared override" {
  expect cleared("    position 0 # x,|\t\t# y|    override b [|position 1|]|")
    == "    position 0 # x,|\t\t# y|"
}

// Returns a vehicle with these lines, which are written as for `cleared`.
fn vehicle_with(lines: Str) -> Text {
  "vehicle v [|{lines}|]".replace("[", "\{").replace("]", "}").replace("|", "\n")
}

test "a moved comment is re-indented to stay with its line or part" {
  (before, after) = each(
    (
      "  m b [|      m s [|        position 1  # taped|     # From the data sheet.|        rotation 2|      ]|  ]",
      "  m b [|  ]||  m s [|    position 1  # taped|    # From the data sheet.|    rotation 2|  ]",
    ),
    (
      "m b [|    m s [|      position 1  # taped,|   # not surveyed|  rotation 2|    ]|]",
      "m b [|]||m s [|  position 1  # taped,|   # not surveyed|  rotation 2|]",
    ),
    (
      "m b [|    m s [|      position 1  # taped,|    # not surveyed|  rotation 2|    ]|]",
      "m b [|]||m s [|  position 1  # taped,|    # not surveyed|  rotation 2|]",
    ),
    (
      "    m b [|      m s [|      ]  # last,|   # for now|  omit c|    ]",
      "    m b [|  omit c|    ]||    m s [|    ]  # last,|      # for now",
    ),
  )

  expect moved(vehicle_with(before), "b/s", "") == vehicle_with(after)
}

test "a moved comment keeps its place in the part if it can" {
  part = "m s [|  position 1|     # far in|  rotation 2  # x|# margin|     # far in|]"
  expect moved(vehicle_with("m b [|{part}|]"), "b/s", "") == vehicle_with("m b [|]||{part}")
}

test "a comment stays loose when the file's step changes with the vehicle's first part" {
  (first, other) = ("    m s [|    ]", "  m c [  # steel|      # loose|  ]")
  expect moved(vehicle_with("{first}|{other}"), "s", "")
    == vehicle_with("{other.replace("steel|", "steel||")}||  m s [|  ]")
}

test "a moved part's comment doesn't become the end of its new parent's" {
  expect moved(vehicle_with("  m b [  # steel|  ]||      # on loan|  m s [|  ]"), "s", "b")
    == vehicle_with("  m b [  # steel|    # on loan|    m s [|    ]|  ]")
}

test "a moved line is indented by its columns, whether it has tabs or spaces" {
  before = "\tm b [|        # on loan|\t\tm s [|            position 1|\t\t]|\t]"
  expect moved(vehicle_with(before), "b/s", "")
    == vehicle_with("\tm b [|\t]||\t# on loan|\tm s [|\t    position 1|\t]")
}

test "the comments on either side of a part that leaves pass to nothing else" {
  (before, after) = each(
    (
      "omit d # d|m s [|]|    # about c|    m c [|    ]|m e [|]",
      "omit d # d|    # about c|    m c [|    ]|m e [|]",
    ),
    ("omit d # d|m s [|]|  # about c|m c [|]", "omit d # d||  # about c|m c [|]"),
    ("omit d # d,|  # gone|m s [|]|  m c [|  ]", "omit d # d,|  # gone||  m c [|  ]"),
    ("omit d # d|  # loose||  m s [|  ]|m c [|]", "omit d # d||  # loose||m c [|]"),
  )

  expect moved(vehicle_with("m b [|{before}|]"), "b/s", "")
    == vehicle_with("m b [|{after}|]||m s [|]")
}

test "a new line isn't indented so far that it takes the end of the comment above" {
  lines = "m a uses p [|    position 1 # x,|   # y|  override b [|  ]|]"
  expect with_statement(vehicle_with(lines), "a", "rotation 2")
    == vehicle_with(lines.replace("# y|", "# y|  rotation 2|"))
  expect moved(vehicle_with(lines), "a/b", "")
    == vehicle_with("m a uses p [|    position 1 # x,|   # y|  omit b|]||override b [|]")
}
