import random
import ./drawn_poses { pick }
import ./drawn_rigs { draw_rig }
import ./rig { Rig }

test "a CR is refused wherever it's put, unless it makes an LF into a CR LF" (seed: u64) {
  var rng = random.new(seed)
  source = draw_rig(edit rng).source()
  poses = Rig.read(source).parts.map((path, placed) => (copy path, placed.on_vehicle))
  for _ in 0..10 {
    var rows: List<Text> = source.split('\n').map(row => copy row)
    at = rng.below(rows.size)
    row = copy rows[at]
    start = row.first_bytes(rng.between(0, row.size))
    rows[at] = "{start}\r{row[start.size..]}"

    text = rows.join("\n")
    if start == row and not row.has('\r') and at < rows.size - 1 {
      expect Rig.read(text).parts.map((path, placed) => (copy path, placed.on_vehicle)) == poses
    } else {
      message = "there's a lone CR: a line has to end with LF or CR LF"
      line_number = at + 1
      expect Rig.read(text) fails Mistake { line_number, message }
    }
  }
}

test "the first Unicode line break is named, wherever they're put" (seed: u64) {
  var rng = random.new(seed)
  var rows: List<Text> = draw_rig(edit rng).source().split('\n').map(row => copy row)
  breaks = [("\u{85}", "U+0085"), ("\u{2028}", "U+2028"), ("\u{2029}", "U+2029")]

  // Each goes in ahead of the last.
  var at = rows.size - 1, room = Int.max_value()
  for _ in 0..10 {
    if rng.chance(0.7) and at > 0 {
      at = rng.below(at)
      room = Int.max_value()
    }

    row = copy rows[at]
    start = row.first_bytes(rng.between(0, min(room, row.trim_suffix("\r").size)))
    (character, name) = pick(edit rng, breaks)
    rows[at] = "{start}{character}{row[start.size..]}"
    room = start.size

    message = "there's a Unicode line break, {name}: a line has to end with LF or CR LF"
    line_number = at + 1
    expect Rig.read(rows.join("\n")) fails Mistake { line_number, message }
  }
}

test "a comment may have characters that share bytes with a Unicode line break" {
  character = each("\u{84}", "\u{86}", "\u{c5}", "\u{2005}", "\u{2027}", "\u{202a}", "\u{3028}")
  expect Rig.read("vehicle van \{\n}  # {character}") succeeds
}
