fn first_block(source: Str) -> Block {
  var cursor = Cursor { source, at: 0 }
  some(:block(block)) = cursor.next_item() else panic("the sample starts with a block")
  block
}

test "a block prints as it was read" {
  source =
    each("a b \{\n}", "a b\{ # open\r\n\t# é\r\n\r\n  c d \{\r\n x  1.50 \r\n }\r\n}  # close\r\n")

  expect first_block(source).text() == source
}

test "braces have to pair up" {
  misplaced = "a \{ has to end its line, and a } needs a line of its own"
  (source, line_number, message) = each(
    ("a \{\n b \{\n }\n", 1, "this \{ is never closed"),
    ("}\n", 1, "this } closes nothing"),
    ("a \{\n b \{ }\n}\n", 2, misplaced),
    ("a \{\n x 1 }\n", 2, misplaced),
    ("a \{ x\n}\n", 1, misplaced),
  )

  expect first_block(source) fails Mistake { line_number, message }
}

test "nesting is limited" {
  expect first_block("a \{\n".repeat(1000) + "}\n".repeat(1000)).items.size == 1
  expect first_block("a \{\n".repeat(1001)) fails Mistake {
    line_number: 1001,
    message: "parts are nested more than 1000 deep",
  }
}
