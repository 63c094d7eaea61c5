// Edits drawn descriptions whose lines have any mix of tabs and spaces. Whose each comment is,
// before and after, is worked out from plain rows by the rule in README.md and NOTES.md.
import random { Rng }
import ./drawn_edits { each_edit_of, is_on, renamed }
import ./drawn_poses { pick }
import ./drawn_rigs { DrawnRig, draw_rig, usual_tolerance, wrap_mark }
import ./drawn_runs { applied, draw_fair_run }
import ./helpers { source_of }
import ./reparenting { move_part }
import ./resetting { reset }
import ./rig { Rig }
import ./untouched_lines { Row, rows_of }

fn draw_indent(edit rng: Rng) -> Text {
  List.filled_by(rng.below(5), _ => pick(edit rng, [" ", "  ", "    ", "\t"])).join("")
}

// Gives some or all of the vehicle's lines another indent, and adds many more comments.
fn made_ragged(edit rng: Rng, take model: DrawnRig) -> DrawnRig {
  raggedness = pick(edit rng, [0.1, 0.5, 1.0])
  lines: List<Text> = model.vehicle.replace(wrap_mark, "#").lines().map(line => copy line)
  start = lines.find_where(line => line.starts_with("vehicle")) else panic("it has a header")
  end = lines.find_last_where(line => line.starts_with("}")) else panic("it has an end")

  model.vehicle = lines[..=start].join("\n") + "\n"
  for at in start + 1..=end {
    for extra in 0..pick(edit rng, [0, 0, 1, 2, 3]) {
      model.vehicle.add(
        if rng.chance(0.2) { "\n" } else { "{draw_indent(edit rng)}# {at}.{extra}\n" }
      )
    }

    line = lines[at]
    code = line.trim_start()
    indent: Text = if rng.chance(raggedness) {
      draw_indent(edit rng)
    } else {
      line[..line.size - code.size]
    }

    tail = if not code.is_empty() and rng.chance(0.5) { "  # on {at}" } else { "" }
    model.vehicle.add("{indent}{code}{tail}\n")
  }

  model
}

fn draw_ragged_rig(edit rng: Rng) -> DrawnRig {
  even = draw_rig(edit rng)
  made_ragged(edit rng, even)
}

fn width(indent: Str) -> Int {
  var spaces = ""
  for byte in indent.bytes {
    spaces.push(' ')
    while byte == '\t' and spaces.size % 4 != 0 { spaces.push(' ') }
  }

  spaces.size
}

// Returns the indent of the first statement or part below the row, unless its block ends first.
fn next_indent(rows: [Row], at: Int) -> Text? {
  next = try rows[at + 1..].first_where(row => not row.code.is_empty())
  if next.subject == "close" { none } else { next.indent }
}

// Returns the indent that the comment at `at` has to be further in than, to end the one above.
fn indent_to_beat(rows: [Row], at: Int) -> Text {
  if next_indent(rows, at) is some(indent) { return indent }
  open = rows.find_where(row => row.subject == "open" and row.owner == rows[at].owner)
    else panic("it's in a block")
  vehicle = rows.find_where(row => row.subject == "open") else panic("there's a vehicle")
  next_indent(rows, open) else rows[open].indent + (next_indent(rows, vehicle) else "  ")
}

// Returns the vehicle's rows, in which the later lines of a wrapped comment have a subject such as
// "end of position".
fn tied_rows(model: DrawnRig, text: Str) -> List<Row> {
  plain = rows_of(model.vehicle_in(text))
  var rows = copy plain
  for at in 1..rows.size {
    above = copy rows[at - 1]
    can_go_on = above.tail.has('#') and (above.code != "" or above.subject.starts_with("end of "))
    if can_go_on
        and plain[at].code == ""
        and plain[at].blanks_above == 0
        and width(plain[at].indent) > width(indent_to_beat(plain, at)) {
      rows[at].owner = above.owner
      rows[at].subject = "end of {above.subject.trim_prefix("end of ")}"
    }
  }

  rows
}

// `from` and `to` are the same unless a part was moved. No two comments are alike.
fn expect_ties_kept(before: [Row], after: [Row], from: [Text], to: [Text]) {
  for was in before {
    if not was.tail.has('#') { continue }
    at = after.find_where(row => row.tail.trim() == was.tail.trim()) else panic("a comment is lost")
    now = after[at]
    has_moved = from != to and is_on(was.owner, from)
    expect has_moved or now.indent == was.indent

    // The end of a comment can't be re-indented if it isn't moved. So if a line that's taken out
    // leaves it no further in than the code, it stays directly below its line, and is nobody's.
    if was.subject.starts_with("end of ") and now.subject == "comment" and not has_moved {
      expect now.blanks_above == 0 and after[at - 1].tail == before[was.number - 1].tail
      expect has_lost_a_line(before, after, now.owner)
      continue
    }

    expect (now.owner, now.subject) == (renamed(was.owner, from, to), was.subject)
  }
}

// Returns the statements and the headers that are directly in the part's block.
fn contents(rows: [Row], part: [Text]) -> List<Text> {
  rows
    .filter(row => row.code != "" and row.subject != "close")
    .filter(row => row.owner[..row.owner.size - if row.subject == "open" { 1 } else { 0 }] == part)
    .map(row => "{row.indent}{row.owner.join("/")} {row.subject}")
}

// A block with no code goes by the vehicle's.
fn has_lost_a_line(before: [Row], after: [Row], part: [Text]) -> Bool {
  block = if contents(before, part).is_empty() { part[..1] } else { part }
  had = contents(before, block)
  contents(after, block).filter(line => had.has(line)) != had
}

test "however a file is indented, a move or a calibration passes no comment on" (seed: u64) {
  var rng = random.new(seed)
  each_edit_of(draw_ragged_rig(edit rng), edit rng, (model, before, made, _) => {
    was = tied_rows(model, before.description.source)
    expect_ties_kept(was, tied_rows(model, made.text), made.from, made.to)
  })
}

test "however a file is indented, a run passes no comment on" (seed: u64) {
  var rng = random.new(seed)
  model = draw_ragged_rig(edit rng)
  after = applied(Rig.read(model.source()), draw_fair_run(edit rng, model))
  was = tied_rows(model, model.source())
  expect_ties_kept(was, tied_rows(model, after.description.source), [], [])
}

test "however a file is indented, a reset lets go of only the pose's comments" (seed: u64) {
  var rng = random.new(seed)
  each_edit_of(draw_ragged_rig(edit rng), edit rng, (model, _, made, rig) => {
    rows = tied_rows(model, made.text)
    for part, _ in rig.parts {
      if not rows.any(row => row.owner == part and row.is_override) { continue }
      loosened = rows.map(row => {
        is_on_pose =
          row.owner == part and row.subject.words().last() is some("position" | "rotation")
        if is_on_pose { Row { ..row, subject: "comment" } } else { row }
      })

      expect_ties_kept(loosened, tied_rows(model, reset(rig, part)), part, part)
    }
  })
}

// Returns whether an override on the way to the part has nothing in it, and no comment of its own.
fn has_bare_override(rows: [Row], part: [Text]) -> Bool {
  rows.any(open => {
    open.is_override
      and open.subject == "open"
      and is_on(part, open.owner)
      and rows[open.number + 1].subject == "close"
      and not rows.any(row => row.owner == open.owner and row.tail.has('#'))
  })
}

// A drawn rig seldom has an override with just one thing in it, so this always starts from one.
test "neither a move nor a reset leaves an override that it has emptied" (seed: u64) {
  var rng = random.new(seed)
  for _ in 0..20 {
    before = pick(edit rng, ["", "position 1 0 0 m", "m other []"])
    is_move = rng.chance(0.5)
    inner = if is_move { "m c []" } else { "override d [ position 1 0 0 m ]" }
    even = DrawnRig {
      above: source_of("assembly pod [ m a [ m b [ m d [] ] ] ]"),
      vehicle: source_of(
        "vehicle van [ m left uses pod [ {before}; override a [ override b [ {inner} ] ] ] ]"
      ),
      below: "",
      tolerance: usual_tolerance,
      parts: [],
    }

    model = made_ragged(edit rng, even)
    rig = Rig.read(model.source())
    part = rig.find(if is_move { "c" } else { "d" })
    text = if is_move { move_part(rig, part, ["van"], "c") } else { reset(rig, part) }
    after = tied_rows(model, text)
    expect not has_bare_override(after, part)
    if is_move {
      expect_ties_kept(tied_rows(model, model.source()), after, part, ["van", "c"])
    }
  }
}
