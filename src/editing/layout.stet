// A file's indents, line breaks and blank lines, so that what an edit adds looks like the rest.
import ../lines { Line }
import ../outline { Block, Item }

const tab_width = 4

// A file doesn't say how wide its tabs are, so each is taken to go to the next multiple of four.
pub fn columns(indent: Str) -> Int {
  var count = 0
  for byte in indent.bytes {
    count += if byte == '\t' { tab_width - count % tab_width } else { 1 }
  }

  count
}

// Returns what `indent` has beyond `outer`, or none if it's less far in.
fn indent_beyond(indent: Str, outer: Str) -> Text? {
  if indent.strip_prefix(outer) is some(rest) { return rest }
  " ".repeat(try Size.of(columns(indent) - columns(outer)))
}

fn first_indent(items: [Item]) -> Str? {
  for item in items {
    match item {
      :line(line) => if not line.words.is_empty() { return line.indent }
      :block(inner) => return inner.open.indent
    }
  }

  none
}

// How to write new lines.
pub type Layout { indent_step: Text, line_break: Text }

pub fn Layout.of(vehicle: Block) -> Layout {
  first: Text = first_indent(vehicle.items) else "{vehicle.open.indent}  "
  Layout {
    indent_step: indent_beyond(first, vehicle.open.indent) else first,
    line_break: if vehicle.open.tail.ends_with("\r\n") { "\r\n" } else { "\n" },
  }
}

// Returns the usual indent of what's inside the block.
pub fn Layout.inner_indent(self, block: Block) -> Text {
  if first_indent(block.items) is some(indent) { indent } else { block.open.indent + @indent_step }
}

// Returns the indent of the code that comes next from `at`, or else the block's usual one.
pub fn Layout.code_indent(self, block: Block, at: Size) -> Text {
  first_indent(block.items[at..]) else @inner_indent(block)
}

pub fn Layout.line(self, indent: Str, code: Str) -> Line { Line("{indent}{code}{@line_break}") }
pub fn Layout.blank_line(self) -> Item { :line(Line(@line_break)) }

pub fn is_blank_at(block: Block, at: Int) -> Bool {
  block.items.get(at) is some(:line(line)) and line.is_blank()
}

// Puts a blank line between what the block has and what's about to be added at its end.
pub fn Layout.start_paragraph(self, edit block: Block) {
  if not block.items.is_empty() and not is_blank_at(block, block.items.size - 1) {
    block.items.push(@blank_line())
  }
}

// Removes the blank line that's left over after the items at `at` were taken out.
pub fn close_gap(edit block: Block, at: Size) {
  claim block.items == (old block).items or any gap in 0..(old block).items.size {
    is_blank_at(old block, gap) and block.items == (old block).items.without(gap)
  }

  if is_blank_at(block, at - 1) and (at == block.items.size or is_blank_at(block, at)) {
    _ = block.items.remove(at - 1)
  } else if at == 0 and is_blank_at(block, 0) {
    _ = block.items.remove(0)
  }
}

// A line that's indented less than its block, such as a comment in the margin, stays where it is.
fn reindent_line(edit line: Line, from: Str, to: Str) {
  claim line.words == (old line).words and line.tail == (old line).tail

  if not line.is_blank() and indent_beyond(line.indent, from) is some(rest) {
    line.indent = "{to}{rest}"
  }
}

pub fn reindent(edit items: [Item], from: Str, to: Str) {
  for edit item in items {
    match edit item {
      :line(line) => reindent_line(edit line, from, to)
      :block(block) => {
        reindent_line(edit block.open, from, to)
        reindent(edit block.items, from, to)
        reindent_line(edit block.close, from, to)
      }
    }
  }
}
