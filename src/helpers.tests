// Lets a test write a description or a run on one line. [ and ] stand for braces and ; for a line
// break, and those lines are indented by their depth. Where indents and blank lines matter, start
// each line with a | instead. From the first of those on, the lines are just as they're written.
pub fn source_of(short: Str) -> Text {
  (nested, by_hand) = short.cut('|')
  var source = "", depth = 0
  for piece in nested.replace("[", "\{;").replace("]", ";};").split(';') {
    line = piece.trim()
    if line.is_empty() { continue }
    if line == "}" { depth -= 1 }
    source.add("{"  ".repeat(depth)}{line}\n")
    if line.ends_with("\{") { depth += 1 }
  }

  if by_hand is some(lines) {
    source.add(lines.replace("[", "\{").replace("]", "}").replace("|", "\n") + "\n")
  }

  source
}

test source_of {
  "a [ b; c [] ]"  => "a \{\n  b\n  c \{\n  }\n}\n"
  "a [|\tb; c|| ]" => "a \{\n\tb; c\n\n }\n"
}
