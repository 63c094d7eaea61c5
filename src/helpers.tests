// Lets a test write a description on one line: [ and ] stand for braces, and ; for a line break.
pub fn source_of(short: Str) -> Text {
  var source = "", depth = 0
  for piece in short.replace("[", "\{;").replace("]", ";};").split(';') {
    line = piece.trim()
    if line.is_empty() { continue }
    if line == "}" { depth -= 1 }
    source.add("{"  ".repeat(depth)}{line}\n")
    if line.ends_with("\{") { depth += 1 }
  }

  source
}
