// Changes to a vehicle's blocks, laid out as the rest of the file is.
part comments

import ./editing/layout { Layout, close_gap, columns, is_blank_at, reindent }
import ./lines { Line }
import ./outline { Block, Item }

// A part's block, with the comments that are directly above it and the rest of the one on its }.
data Clipping { above: List<Item>, block: Block, below: List<Item> }

// Returns whether the line, as it was read from the file, is one of the clipping's.
fn Clipping.has(self, line: Line) -> Bool {
  first = if @above.first() is some(item) { first_line(item).number } else { @block.open.number }
  last = if @below.last() is some(item) { first_line(item).number } else { @block.close.number }
  first <= line.number <= last
}

fn is_comment_at(block: Block, at: Int) -> Bool {
  block.items.get(at) is some(:line(line)) and line.is_comment()
}

// Returns the line that's directly above the block's item at `at`.
fn line_above(block: Block, at: Size) -> read Line {
  if at == 0 { return block.open }
  match block.items[at - 1] {
    :line(line) => line
    :block(inner) => inner.close
  }
}

// A comment at the end of a line may be wrapped onto the lines below, which are then indented
// further than the code that comes next. Returns the first position from `at` that isn't one of
// them.
fn skip_wrapped_comment(layout: Layout, block: Block, at: Size) -> Size {
  if line_above(block, at).comment() is none { return at }
  code_columns = columns(layout.code_indent(block, at))
  var end = at
  while block.items.get(end) is some(:line(line))
      and line.is_comment()
      and columns(line.indent) > code_columns {
    end += 1
  }

  end
}

// Returns where the comments directly above the item at `at` start, leaving out any that finish
// another line's.
fn start_of_comments(layout: Layout, block: Block, at: Size) -> Size {
  var start = at
  while is_comment_at(block, start - 1) { start -= 1 }
  skip_wrapped_comment(layout, block, start)
}

// Returns a line to put in at `at`. It has the block's usual indent, unless a wrapped comment above
// it needs to be further in than that.
fn line_for(layout: Layout, block: Block, at: Size, code: Str) -> Line {
  var start = at
  while is_comment_at(block, start - 1) or is_blank_at(block, start - 1) { start -= 1 }
  usual = layout.inner_indent(block)
  fits = block.items[start..skip_wrapped_comment(layout, block, start)].all(
    item => item is :line(line) and columns(line.indent) > columns(usual)
  )
  indent = if fits { usual } else { layout.code_indent(block, at) }
  layout.line(indent, code)
}

fn find_statement(block: Block, keyword: Str) -> Size? {
  block.items.find_where(item => item is :line(line) and line.word(0) == keyword)
}

fn find_child(block: Block, name: Str) -> Size? {
  block.items.find_where(item => item is :block(inner) and inner.open.word(1) == name)
}

pub fn child(block: Block, name: Str) -> read Block? {
  :block(inner) = block.items[try find_child(block, name)] else panic("a child is a block")
  inner
}

// A child with no block here comes from an assembly, and is given an empty override.
fn find_or_override(layout: Layout, edit block: Block, name: Str) -> Size {
  if find_child(block, name) is some(at) { return at }
  open = line_for(layout, block, block.items.size, "override {name} \{")
  close = line_for(layout, block, block.items.size, "}")
  layout.start_paragraph(edit block)
  block.items.push(:block(Block { open, items: [], close }))
  block.items.size - 1
}

pub fn is_override(block: Block) -> Bool { block.open.word(0) == "override" }

fn says_nothing(block: Block) -> Bool {
  is_override(block)
    and block.items.all(item => item is :line(line) and line.is_blank())
    and block.open.comment() is none
    and block.close.comment() is none
}

// Calls `change` on the block of the part that `names` leads to. It adds the overrides that are
// needed to get there, and drops any of them that the change leaves empty.
pub fn change_at(layout: Layout, edit block: Block, names: [Text], change: fn(edit Block)) {
  [name, ..] = names else return change(edit block)
  at = find_or_override(layout, edit block, name)
  :block(inner) = edit block.items[at] else panic("a child is a block")
  change_at(layout, edit inner, names[1..], change)

  // A comment above the override is about that part, and mustn't pass to whatever comes next.
  if says_nothing(inner) and start_of_comments(layout, block, at) == at {
    _ = block.items.remove(at)
    close_gap(edit block, at)
  }
}

// The line at `at` is new, if none had that keyword, or else is one that had it, with its indent
// and its comment. All the other items are as they were.
spec fn sets_one_line(before: [Item], after: [Item], at: Int, keyword: Str) -> Bool {
  if not (0 <= at < after.size) { return false }
  if after.size != before.size {
    return after.without(at) == before
      and every item in before { not (item is :line(line) and line.word(0) == keyword) }
  }

  after.without(at) == before.without(at)
    and before[at] is :line(was)
    and after[at] is :line(now)
    and was.word(0) == keyword
    and now.indent == was.indent
    and now.tail == was.tail
}

// Makes the block's position or rotation say what `statement` does. Only its words are used, so a
// line keeps its own comment, and never gets a copy of one in an assembly.
pub fn set_statement(layout: Layout, edit block: Block, statement: Line) {
  require not statement.words.is_empty()

  claim block.open == (old block).open and block.close == (old block).close
  claim any at in 0..block.items.size {
    block.items[at] is :line(line)
      and line.words == statement.words
      and sets_one_line((old block).items, block.items, at, statement.words[0].text)
  }

  if find_statement(block, statement.words[0].text) is some(at) {
    :line(line) = edit block.items[at] else panic("a statement is a line")
    line.words = statement.words
    return
  }

  after_position = find_statement(block, "position").map(at => at + 1)
  at = skip_wrapped_comment(layout, block, after_position else 0)
  line = Line { ..line_for(layout, block, at, ""), words: statement.words }
  block.items.insert(at, :line(line))
}

// Takes out a statement. Its comment stays behind.
fn take_out(edit block: Block, at: Size) {
  if block.items[at] is :line(line) and line.comment() is not none {
    block.items[at] = :line(Line(line.indent + line.tail.trim_start()))
  } else {
    _ = block.items.remove(at)
    close_gap(edit block, at)
  }
}

pub fn is_pose_line(item: Item) -> Bool {
  item is :line(line) and line.word(0) is some("position" | "rotation")
}

// Takes the position and the rotation out of the block that `names` leads to. Their comments stay
// behind, and are no line's.
pub fn clear_pose(layout: Layout, edit vehicle: Block, names: [Text]) {
  ties = ties_in(layout, vehicle)
  change_at(layout, edit vehicle, names, (edit block) => {
    while block.items.find_last_where(is_pose_line) is some(at) { take_out(edit block, at) }
  })

  restore_ties(layout, edit vehicle, ties, _ => false)
}

// Takes a child out of the block. One that comes from an assembly leaves an `omit` line in its
// place.
fn cut_child(layout: Layout, edit block: Block, name: Str) -> Clipping {
  at = find_or_override(layout, edit block, name)
  start = start_of_comments(layout, block, at)
  end = skip_wrapped_comment(layout, block, at + 1)

  omission = line_for(layout, block, start, "omit {name}")
  (above, below) = (copy block.items[start..at], copy block.items[at + 1..end])
  :block(inner) = block.items.remove(at) else panic("a child is a block")
  block.items.remove_range(start, end - 1)
  if is_override(inner) {
    block.items.insert(start, :line(omission))
  } else {
    close_gap(edit block, start)
  }

  Clipping { above, block: inner, below }
}

// Takes out the part that `names` leads to.
fn cut(layout: Layout, edit vehicle: Block, names: [Text]) -> Clipping {
  require not names.is_empty()

  var clipping: Clipping? = none
  last = names.size - 1
  change_at(
    layout,
    edit vehicle,
    names[..last],
    (edit parent) => clipping = cut_child(layout, edit parent, names[last]),
  )
  clipping else panic("change_at calls its function")
}

// Adds the clipping at the end of the part that `names` leads to.
fn paste(layout: Layout, edit vehicle: Block, names: [Text], clipping: Clipping) {
  change_at(layout, edit vehicle, names, (edit parent) => {
    var items = clipping.above + [Item.block(clipping.block)] + clipping.below
    reindent(edit items, clipping.block.open.indent, layout.inner_indent(parent))
    layout.start_paragraph(edit parent)
    parent.items.append(items)
  })
}

// Moves the part that `from` leads to under the one that `to` does. On the way, `change` is called
// on its block.
pub fn move_block(
  layout: Layout,
  edit vehicle: Block,
  from: [Text],
  to: [Text],
  change: fn(edit Block),
) {
  require not from.is_empty()

  ties = ties_in(layout, vehicle)
  var clipping = cut(layout, edit vehicle, from)
  change(edit clipping.block)
  paste(layout, edit vehicle, to, clipping)

  // The file's step comes from the vehicle's first part, which may now be another.
  restore_ties(Layout.of(vehicle), edit vehicle, ties, line => clipping.has(line))
}
