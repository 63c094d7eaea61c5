import ../helpers { source_of }
import ./edits { expect_cleared, with_statement }

test "a statement keeps its own comment, and a position goes before a rotation" {
  (before, statement, after) = each(
    ("position 1 # mine", "position 2 # theirs", "position 2 # mine"),
    ("# why; rotation 1", "position 2 # theirs", "position 2; # why; rotation 1"),
    ("position 1; m b []", "rotation 2", "position 1; rotation 2; m b []"),
  )

  expect with_statement(source_of("vehicle v [ m a [ {before} ] ]"), "a", statement)
    == source_of("vehicle v [ m a [ {after} ] ]")
}

test "new lines have the file's indentation and line breaks" {
  expect with_statement("vehicle v \{\r\n\tm a uses p \{\r\n\t}\r\n}", "a b", "position 1")
    == "vehicle v \{\r\n\tm a uses p \{\r\n\t\toverride b \{\r\n\t\t\tposition 1\r\n\t\t}\r\n\t}\r\n}"
}

test "clearing a pose drops an empty override, and closes up the blank lines" {
  (before, after) = each(
    ("override b [|position 1|rotation 2|]|", ""),
    ("override b [||rotation 2|||position 1||]||omit c|", "omit c|"),
    ("position 0||override b [|position 1|]|", "position 0|"),
    ("position 0||override b [|position 1|]||omit c|", "position 0||omit c|"),
    ("override b [|position 1||rotation 2||omit c|]|", "override b [|omit c|]|"),
    ("override b [|omit c||rotation 2|position 1|]|", "override b [|omit c|]|"),
    ("override b [|position 1|override c [|]|]|", "override b [|override c [|]|]|"),
  )

  expect_cleared(before, after)
}

test "clearing a pose leaves its comments in the override" {
  (before, after) = each(
    ("override b [|  position 1  # x |]|", "override b [|  # x |]|"),
    ("override b [|# x|position 1|rotation 2 # y|]|", "override b [|# x|# y|]|"),
    ("override b [|position 1 # x,|    # y|]|", "override b [|# x,|    # y|]|"),
    ("override b [ # x|position 1|]|", "override b [ # x|]|"),
    ("override b [|position 1|] # x|", "override b [|] # x|"),
    ("# x|override b [|position 1|]|omit c|", "# x|override b [|]|omit c|"),
  )

  expect_cleared(before, after)
}
