import ../helpers { source_of }
import ./edits { expect_cleared, expect_moved, moved, with_statement }

const wrapped = """
  vehicle v \{
    m a \{  # steel,
           # painted
      position 1  # taped,
                  # not surveyed
      # on loan
      m s \{
      }  # the last
         # scanner
    }
    m b \{  # welded,
           # not bolted
    }
  }
  """

test "a new line doesn't split a comment that's wrapped onto the next line" {
  expect with_statement(wrapped, "a", "rotation 2")
    == wrapped.replace("# not surveyed\n", "# not surveyed\n    rotation 2\n")
  expect with_statement(wrapped, "b", "position 2")
    == wrapped.replace("# not bolted\n", "# not bolted\n    position 2\n")
}

test "a block takes all of its own wrapped comment, and none of another line's" {
  scanner = "    # on loan\n    m s \{\n    }  # the last\n       # scanner\n"
  expect moved(wrapped, "a/s", "b")
    == wrapped.replace(scanner, "").replace("# not bolted\n", "# not bolted\n\n{scanner}")
}

test "a comment that lines up with a part is that part's, however unevenly they're indented" {
  before = "vehicle v \{\n m a \{\n } # end\n   # about b\n   m b \{\n   }\n m c \{\n }\n}"
  expect moved(before, "b", "c")
    == "vehicle v \{\n m a \{\n } # end\n m c \{\n  # about b\n  m b \{\n  }\n }\n}"
}

test "another line's wrapped comment doesn't keep a cleared override" {
  expect_cleared(
    "position 0 # x,|    # y|override b [|position 1|]|omit c|",
    "position 0 # x,|    # y|omit c|",
  )
}

test "clearing a pose passes no comment to another line or part" {
  (before, after) = each(
    ("position 1 # x|rotation 2|m c [|]|", "# x||m c [|]|"),
    ("position 1 # x|rotation 2 # y|omit c|", "# x|# y||omit c|"),
    ("# x|position 1|# about c|m c [|]|", "# x||# about c|m c [|]|"),
    ("position 1 # x,|    # y|m c [|]|", "# x,|    # y||m c [|]|"),
    ("position 1 # x||m c [|]|", "# x||m c [|]|"),
    ("position 1|# about c|m c [|]|", "# about c|m c [|]|"),
    // These are unevenly indented, which changes what counts as a wrapped comment.
    ("m c [|] # c|  position 1 # x|", "m c [|] # c||  # x|"),
    ("omit d # d|position 1|  # about c|m c [|]|", "omit d # d||  # about c|m c [|]|"),
    ("omit d # d,|  # gone|position 1|  m c [|  ]|", "omit d # d,|  # gone||  m c [|  ]|"),
  )

  expect_cleared("override b [|{before}]|", "override b [|{after}]|")
}

test "a comment that's wrapped with tabs doesn't keep a cleared override" {
  expect_cleared(
    "    position 0 # x,|\t\t# y|    override b [|position 1|]|",
    "    position 0 # x,|\t\t# y|",
  )
}

test "a moved comment is re-indented to stay with its line or part" {
  (before, after) = each(
    (
      "  m b [|      m s [|        position 1  # taped|     # From the data sheet.|        rotation 2|      ]|  ]",
      "  m b [|  ]||  m s [|    position 1  # taped|    # From the data sheet.|    rotation 2|  ]",
    ),
    (
      "m b [|    m s [|      position 1  # taped,|   # not surveyed|  rotation 2|    ]|]",
      "m b [|]||m s [|  position 1  # taped,|   # not surveyed|  rotation 2|]",
    ),
    (
      "m b [|    m s [|      position 1  # taped,|    # not surveyed|  rotation 2|    ]|]",
      "m b [|]||m s [|  position 1  # taped,|    # not surveyed|  rotation 2|]",
    ),
    (
      "    m b [|      m s [|      ]  # last,|   # for now|  omit c|    ]",
      "    m b [|  omit c|    ]||    m s [|    ]  # last,|      # for now",
    ),
  )

  expect_moved(before, "b/s", "", after)
}

test "a moved comment keeps its place in the part if it can" {
  part = "m s [|  position 1|     # far in|  rotation 2  # x|# margin|     # far in|]"
  expect_moved("m b [|{part}|]", "b/s", "", "m b [|]||{part}")
}

test "a comment stays loose when the file's step changes with the vehicle's first part" {
  (first, other) = ("    m s [|    ]", "  m c [  # steel|      # loose|  ]")
  expect_moved("{first}|{other}", "s", "", "{other.replace("steel|", "steel||")}||  m s [|  ]")
}

test "a moved part's comment doesn't become the end of its new parent's" {
  expect_moved(
    "  m b [  # steel|  ]||      # on loan|  m s [|  ]",
    "s",
    "b",
    "  m b [  # steel|    # on loan|    m s [|    ]|  ]",
  )
}

test "the comments on either side of a part that leaves pass to nothing else" {
  (before, after) = each(
    (
      "omit d # d|m s [|]|    # about c|    m c [|    ]|m e [|]",
      "omit d # d|    # about c|    m c [|    ]|m e [|]",
    ),
    ("omit d # d|m s [|]|  # about c|m c [|]", "omit d # d||  # about c|m c [|]"),
    ("omit d # d,|  # gone|m s [|]|  m c [|  ]", "omit d # d,|  # gone||  m c [|  ]"),
    ("omit d # d|  # loose||  m s [|  ]|m c [|]", "omit d # d||  # loose||m c [|]"),
  )

  expect_moved("m b [|{before}|]", "b/s", "", "m b [|{after}|]||m s [|]")
}

test "a new line isn't indented so far that it takes the end of the comment above" {
  lines = "m a uses p [|    position 1 # x,|   # y|  override b [|  ]|]"
  source = source_of("vehicle v [|{lines}|]")
  expect with_statement(source, "a", "rotation 2") == source.replace("# y\n", "# y\n  rotation 2\n")
  expect_moved(
    lines,
    "a/b",
    "",
    "m a uses p [|    position 1 # x,|   # y|  omit b|]||override b [|]",
  )
}
