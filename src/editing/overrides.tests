import ./edits { edited }

test "an empty override is dropped, unless it has a comment" {
  source = each(
    "vehicle v \{\n m a uses p \{\n  position 1\n }\n}",
    "vehicle v \{\n m a uses p \{\n  override b \{ # soon\n  }\n }\n}",
    "vehicle v \{\n m a uses p \{\n  override b \{\n  } # soon\n }\n}",
  )

  expect edited(source, "a b c", (_, _) => {}) == source
}
