// Whose a comment is. One at the end of a line is that line's. One on a line of its own is:
// - the rest of the comment on the code above, if it and all between are further in than the code
//   that comes next
// - or else about the statement or the part below, if no blank line comes first
// - or else nobody's.
//
// `Comments` is that rule, and every edit goes by it. Taking a line out or moving one can make it
// give another answer, so those edits note the old answers in `Ties`, and restore them after.
import ../lines { Line }
import ../outline { Block }
import ./layout { Layout, columns, is_blank_at }

// Comment lines that follow each other, by their positions in a block. There may be none.
pub data Comments {
  start: Size,
  wrap_end: Size,  // Those before this are the rest of the comment on the line above.
  heading: Size,   // Those from this on are about the code below. Any between the two are nobody's.
  end: Size,
}

fn is_comment_at(block: Block, at: Int) -> Bool {
  block.items.get(at) is some(:line(line)) and line.is_comment()
}

fn is_further_in(block: Block, at: Size, code_columns: Int) -> Bool {
  columns(block.items[at].first_line().indent) > code_columns
}

// Returns the line that's directly above the block's item at `at`.
fn line_above(block: Block, at: Size) -> read Line {
  if at == 0 { return block.open }
  match block.items[at - 1] {
    :line(line) => line
    :block(inner) => inner.close
  }
}

// Returns the number of the line at `at`, if that's a statement or a part's header.
fn code_number_at(block: Block, at: Size) -> Int? {
  line = (try block.items.get(at)).first_line()
  if line.words.is_empty() { none } else { line.number }
}

// Returns the comment lines on either side of the place where the item at `at` starts.
pub fn Comments.around(layout: Layout, block: Block, at: Size) -> Comments {
  var start = at, end = at
  while is_comment_at(block, start - 1) { start -= 1 }
  while is_comment_at(block, end) { end += 1 }

  var wrap_end = start
  if start < end and line_above(block, start).comment() is not none {
    code_columns = columns(layout.code_indent(block, end))
    while wrap_end < end and is_further_in(block, wrap_end, code_columns) { wrap_end += 1 }
  }

  heading = if code_number_at(block, end) is none { end } else { wrap_end }
  Comments { start, wrap_end, heading, end }
}

// Returns a line to put in at `at`. It has the block's usual indent, unless that would take the end
// off a wrapped comment above it.
pub fn new_line_at(layout: Layout, block: Block, at: Size, code: Str) -> Line {
  var below_code = at
  while is_comment_at(block, below_code - 1) or is_blank_at(block, below_code - 1) {
    below_code -= 1
  }

  Comments { start, wrap_end, .. } = Comments.around(layout, block, below_code)
  usual = layout.inner_indent(block)
  stays_wrapped = every wrapped in start..wrap_end { is_further_in(block, wrapped, columns(usual)) }
  layout.line(if stays_wrapped { usual } else { layout.code_indent(block, at) }, code)
}

// For each comment line that's somebody's, the line that it's about. Both are given by their
// numbers in the file. A line that an edit makes has the number 0, and so has no ties.
pub type Ties { subjects: Map<Int, Int> }

// Returns a statement's comment as a line of its own, to stay when the statement is taken out. It's
// a new line, so it's nobody's, and so are the comment lines that were the statement's.
pub fn untied_comment(statement: Line) -> Line {
  Line(statement.indent + statement.tail.trim_start(), number: 0)
}

fn starts_comments(block: Block, at: Size) -> Bool {
  is_comment_at(block, at) and not is_comment_at(block, at - 1)
}

fn Ties.note(edit self, layout: Layout, block: Block) {
  for start, item in block.items {
    if item is :block(inner) { @note(layout, inner) }
    if not starts_comments(block, start) { continue }
    Comments { wrap_end, heading, end, .. } = Comments.around(layout, block, start)
    for at in start..wrap_end {
      @subjects[block.items[at].first_line().number] = line_above(block, start).number
    }

    for at in heading..end {
      @subjects[block.items[at].first_line().number] = block.items[end].first_line().number
    }
  }
}

pub fn Ties.of(vehicle: Block) -> Ties {
  var ties = Ties { subjects: Map() }
  ties.note(Layout.of(vehicle), vehicle)
  ties
}

fn Ties.is_tied(self, block: Block, at: Int, subject: Int) -> Bool {
  block.items.get(at) is some(:line(line)) and @subjects.get(line.number) == subject
}

// Returns the same lines as `now`, divided by whose they were before the edit.
fn Ties.recall(self, block: Block, now: Comments) -> Comments {
  var wrap_end = now.start, heading = now.end
  while @is_tied(block, wrap_end, line_above(block, now.start).number) { wrap_end += 1 }
  if code_number_at(block, now.end) is some(below) {
    while @is_tied(block, heading - 1, below) { heading -= 1 }
  }

  Comments { ..now, wrap_end, heading }
}

// Changes the comments' indents, so that just those that were wrapped still are.
fn restore_by_indents(layout: Layout, edit block: Block, was: Comments) {
  if line_above(block, was.start).comment() is none { return }
  code_indent = layout.code_indent(block, was.end)
  for at in was.start..was.end {
    looks_wrapped = is_further_in(block, at, columns(code_indent))
    :line(line) = edit block.items[at] else panic("a comment is a line")
    if at < was.wrap_end {
      if not looks_wrapped { line.indent = "{code_indent}  " }
    } else if looks_wrapped {
      line.indent = code_indent
    } else {
      return
    }
  }
}

// Adds blank lines, so that neither the code below nor the line above gains a comment.
fn restore_by_blank_lines(layout: Layout, edit block: Block, was: Comments, now: Comments) {
  // A blank line can cut a wrapped comment short, but only an indent could make it longer. So it
  // will end at the earlier of its two ends, and all that's after that would pass to the code.
  final_wrap_end = min(was.wrap_end, now.wrap_end)
  if code_number_at(block, now.end) is not none and final_wrap_end < was.heading {
    block.items.insert(was.heading, layout.blank_line())
  }

  if final_wrap_end < now.wrap_end { block.items.insert(final_wrap_end, layout.blank_line()) }
}

fn Ties.restore_in(self, layout: Layout, edit block: Block, was_moved: fn(Line) -> Bool) {
  // This goes upward, so that a blank line that it adds shifts nothing that's still to do.
  for start in reverse 0..block.items.size {
    if edit block.items[start] is :block(inner) { @restore_in(layout, edit inner, was_moved) }
    if not starts_comments(block, start) { continue }
    now = Comments.around(layout, block, start)
    was = @recall(block, now)
    if now == was { continue }
    if was_moved(block.items[start].first_line()) {
      restore_by_indents(layout, edit block, was)
    } else {
      restore_by_blank_lines(layout, edit block, was, now)
    }
  }
}

// Gives each comment back to its line or part. Only one that was moved may be re-indented.
pub fn Ties.restore(self, edit vehicle: Block, was_moved: fn(Line) -> Bool) {
  // The file's step comes from the vehicle's first part, which may now be another.
  @restore_in(Layout.of(vehicle), edit vehicle, was_moved)
}
