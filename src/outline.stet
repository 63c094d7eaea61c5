// Groups lines into blocks by their braces. It doesn't know what the statements mean.
import ./lines { Line, Mistake }

// This is far beyond any real rig, and keeps a damaged file from overflowing the stack.
pub const max_nesting = 1000

pub data Block { open: Line, items: List<Item>, close: Line }
pub type Item = line(Line) | block(Block)

pub fn Item.first_line(self) -> read Line {
  match self {
    :line(line) => line
    :block(block) => block.open
  }
}

pub spec fn Item.bytes(self) -> [u8] {
  match self {
    :line(line) => line.bytes()
    :block(block) => block.bytes()
  }
}

pub spec fn Block.bytes(self) -> [u8] {
  @open.bytes() + @items.flat_map(item => item.bytes()) + @close.bytes()
}

// A position in the source, at the start of a line.
pub data Cursor { source: Str, at: Size, line_number: Int = 0 } where at <= source.size

const byte_order_mark = "\u{feff}"

pub fn Cursor.at_start(source: Str) -> Cursor {
  Cursor { source, at: if source.starts_with(byte_order_mark) { byte_order_mark.size } else { 0 } }
}

fn Cursor.next_line(edit self) -> Line? {
  claim @source == old @source and @at >= old @at
  claim if result is some(line) { line.bytes() == @source.bytes[old @at..@at] }

  rest = @source[@at..]
  if rest.is_empty() { return none }
  size = if rest.find('\n') is some(end) { end + 1 } else { rest.size }
  @at += size
  @line_number += 1
  Line(rest[..size], @line_number)
}

pub fn too_deep(line: Line) -> Mistake {
  line.mistake("parts are nested more than {max_nesting} deep")
}

// Reads the rest of the item that begins with `first`, which is inside `depth` blocks.
fn Cursor.finish_item(edit self, take first: Line, depth: Int) -> Item {
  claim @source == old @source and @at >= old @at
  claim if succeeds {
    result.bytes() == (old first).bytes() + @source.bytes[old @at..@at]
  }

  braces = first.words.count(word => word.text is "\{" | "}")
  if braces == 0 { return :line(first) }
  if first.word_texts() == ["}"] { fail first.mistake("this } closes nothing") }
  if braces > 1 or first.word(first.words.size - 1) != "\{" {
    fail first.mistake("a \{ has to end its line, and a } needs a line of its own")
  }

  if depth >= max_nesting { fail too_deep(first) }
  var items = List<Item>()
  loop {
    invariant items.flat_map(item => item.bytes()) == @source.bytes[old @at..@at]

    line = @next_line() else fail first.mistake("this \{ is never closed")
    if line.word_texts() == ["}"] { return :block(Block { open: first, items, close: line }) }
    items.push(@finish_item(line, depth + 1))
  }
}

// Reads a line or a whole block. Returns none at the end of the source.
pub fn Cursor.next_item(edit self) -> Item? {
  claim @source == old @source and @at >= old @at
  claim if succeeds and result is some(item) { item.bytes() == @source.bytes[old @at..@at] }

  first = try @next_line()
  @finish_item(first, 0)
}

fn Block.write(self, edit text: Text) {
  claim text.bytes == (old text).bytes + @bytes()

  text.add(@open.text())
  for item in @items {
    match item {
      :line(line) => text.add(line.text())
      :block(block) => block.write(edit text)
    }
  }

  text.add(@close.text())
}

pub fn Block.text(self) -> Text {
  claim result.bytes == @bytes()

  var text = ""
  @write(edit text)
  text
}
