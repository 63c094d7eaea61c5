// Checks on drawn edits that each comment stays with its line or part, and that the lines which an
// edit has no business with are as they were. It reads the text without the program's parser.
import ./drawn_edits { Edit, each_edit, is_on, parent_of, renamed }
import ./drawn_rigs { wrap_mark }
import ./header { PartPath }

// A line that isn't blank.
pub data Row {
  owner: PartPath,  // The part that it opens, closes or is in. For a comment, see `rows_of`.
  subject: Text,    // Such as "open", "position", "omit a", "above open" or "comment".
  indent: Text,
  code: Text,
  tail: Text,                 // The spaces and the comment after the code, with all its lines.
  is_override: Bool = false,  // It opens or closes an override.
  number: Int = 0,
  blanks_above: Int = 0,
}

// A comment that's directly above a header or a statement is about that, and has the same owner.
pub fn rows_of(text: Str) -> List<Row> {
  var rows = List<Row>(), open = List<Row>(), blanks = 0
  for line in text.lines() {
    if line.is_blank() {
      blanks += 1
      continue
    }

    rest = line.trim_start()
    if rest.starts_with(wrap_mark) {
      edit above = rows[rows.size - 1]
      above.tail.add("\n".repeat(blanks + 1) + line.trim_prefix(above.indent))
      blanks = 0
      continue
    }

    code = rest.cut('#').0.trim_end()
    var row = Row {
      owner: open.last()?.owner else [],
      subject: "comment",
      indent: line[..line.size - rest.size],
      code,
      tail: rest[code.size..],
      number: rows.size,
      blanks_above: blanks,
    }

    words = code.trim_suffix("\{").words().list()
    if code.ends_with("\{") {
      row.owner.push(words[1])
      row.subject = "open"
      row.is_override = words[0] == "override"
      open.push(row)
    } else if code == "}" {
      row.subject = "close"
      row.is_override = (open.pop() else panic("the braces pair up")).is_override
    } else if words.first() is some(keyword) {
      row.subject = if keyword == "omit" { code } else { keyword }
    }

    rows.push(row)
    if row.subject is not "comment" | "close" { adopt_comments(edit rows, row) }
    blanks = 0
  }

  rows
}

fn adopt_comments(edit rows: [Row], last: Row) {
  for at in reverse 0..last.number {
    if rows[at].subject != "comment" or rows[at + 1].blanks_above > 0 { return }
    rows[at].owner = last.owner
    rows[at].subject = "above {last.subject}"
  }
}

// Returns whether the edit may add, remove or rewrite the row's code. Its comment has to stay.
fn Edit.concerns(self, row: Row) -> Bool {
  if row.is_override and (is_on(@from, row.owner) or is_on(@to, row.owner)) { return true }
  if @measurement is some(measurement) {
    return row.owner == @to and match row.subject {
      "position" => measurement.position is not none
      "rotation" => measurement.rotation is not none
      else => false
    }
  }

  if row.owner == @to {
    return row.subject is "open" | "close" | "position" | "rotation"
  }

  row.owner == parent_of(@from) and row.subject == "omit {@from[@from.size - 1]}"
}

// Returns what has to survive the edit, with the part's own rows last, since they may have moved.
fn Edit.survivors(self, rows: [Row]) -> List<Row> {
  var others = List<Row>(), own = List<Row>()
  for original in rows {
    var row = original
    row.owner = renamed(row.owner, @from, @to)
    if @concerns(row) {
      if not row.tail.has('#') { continue }
      row.code = ""
    }

    has_moved = @from != @to and is_on(row.owner, @to)
    if has_moved { own.push(Row { ..row, indent: "" }) } else { others.push(row) }
  }

  others + own
}

pub fn Row.shown(self) -> Text { "{@owner.join("/")}, {@subject}: {@indent}{@code}{@tail}" }

test "an edit leaves other lines as they were, and each comment with its line or part" (seed: u64) {
  each_edit(seed, (model, before, made, _) => {
    source = before.description.source
    was = made.survivors(rows_of(model.vehicle_in(source)))
    now = made.survivors(rows_of(model.vehicle_in(made.text)))
    expect now.map(row => row.shown()) == was.map(row => row.shown())

    // Blank lines only come or go next to a line that does.
    for at in 1..was.size {
      if was[at].number == was[at - 1].number + 1 and now[at].number == now[at - 1].number + 1 {
        expect now[at].blanks_above == was[at].blanks_above
      }
    }

    expect made.text.count("\r\n") == if source.has('\r') { made.text.count("\n") } else { 0 }
  })
}
