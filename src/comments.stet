// Whose a comment is depends on the lines around it and on their indents, so taking a line out or
// moving one can pass it to another. This notes each comment's line beforehand, and mends that
// after.
part of editing

// For a comment line that's wrapped, or directly above some code, the line that it's about. Both
// are given by their numbers in the file.
type Ties = Map<Int, Int>

fn end_of_comments(block: Block, start: Size) -> Size {
  var end = start
  while is_comment_at(block, end) { end += 1 }
  end
}

fn first_line(item: Item) -> read Line {
  match item {
    :line(line) => line
    :block(inner) => inner.open
  }
}

// Returns the number of the line at `at`, if that's a statement or a part's header.
fn code_number_at(block: Block, at: Size) -> Int? {
  line = first_line(try block.items.get(at))
  if line.words.is_empty() { none } else { line.number }
}

fn starts_comments(block: Block, at: Size) -> Bool {
  is_comment_at(block, at) and not is_comment_at(block, at - 1)
}

fn note_ties(layout: Layout, block: Block, edit ties: Ties) {
  for start, item in block.items {
    if item is :block(inner) { note_ties(layout, inner, edit ties) }
    if not starts_comments(block, start) { continue }
    (wrap_end, end) = (skip_wrapped_comment(layout, block, start), end_of_comments(block, start))
    for at in start..end {
      subject: Int? = if at < wrap_end {
        line_above(block, start).number
      } else {
        code_number_at(block, end)
      }

      if subject is some(number) { ties[first_line(block.items[at]).number] = number }
    }
  }
}

fn is_tied(block: Block, at: Int, subject: Int, ties: Ties) -> Bool {
  block.items.get(at) is some(:line(line)) and ties.get(line.number) == subject
}

// Makes the comments from `start` to `wrap_end` wrapped, and none after them, by their indents.
fn refit_comments(layout: Layout, edit block: Block, start: Size, wrap_end: Size) {
  if line_above(block, start).comment() is none { return }
  indent = layout.code_indent(block, start)
  for at in start..end_of_comments(block, start) {
    :line(line) = edit block.items[at] else panic("a comment is a line")
    is_further_in = columns(line.indent) > columns(indent)
    if at < wrap_end {
      if not is_further_in { line.indent = "{indent}  " }
    } else if is_further_in {
      line.indent = indent
    } else {
      return
    }
  }
}

// Of the comments from `start`, lets only those before `wrap_end` be the line above's, and only
// those that were the code below's be that code's. It adds blank lines, and changes no indent.
fn separate_comments(layout: Layout, edit block: Block, start: Size, wrap_end: Size, ties: Ties) {
  end = end_of_comments(block, start)
  if code_number_at(block, end) is some(below) {
    var heading = end
    while is_tied(block, heading - 1, below, ties) { heading -= 1 }
    if heading > min(wrap_end, skip_wrapped_comment(layout, block, start)) {
      block.items.insert(heading, layout.blank_line())
    }
  }

  if skip_wrapped_comment(layout, block, start) > wrap_end {
    block.items.insert(wrap_end, layout.blank_line())
  }
}

// Only a comment that was moved may be re-indented.
fn restore_ties(layout: Layout, edit block: Block, ties: Ties, was_moved: fn(Line) -> Bool) {
  for start in reverse 0..block.items.size {
    if edit block.items[start] is :block(inner) {
      restore_ties(layout, edit inner, ties, was_moved)
    }

    if not starts_comments(block, start) { continue }
    var wrap_end = start
    while is_tied(block, wrap_end, line_above(block, start).number, ties) { wrap_end += 1 }
    if was_moved(first_line(block.items[start])) {
      refit_comments(layout, edit block, start, wrap_end)
    } else {
      separate_comments(layout, edit block, start, wrap_end, ties)
    }
  }
}

fn ties_in(layout: Layout, vehicle: Block) -> Ties {
  var ties = Map<Int, Int>()
  note_ties(layout, vehicle, edit ties)
  ties
}
