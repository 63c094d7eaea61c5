// Changes to a vehicle's blocks, laid out as the rest of the file is.
import ./editing/comments { Comments, Ties, new_line_at, untied_comment }
import ./editing/layout { Layout, close_gap, reindent }
import ./lines { Line }
import ./outline { Block, Item }

// A part's block, with the comments that are directly above it and the rest of the one on its }.
data Clipping { above: List<Item>, block: Block, below: List<Item> }

// Returns whether the line, as it was read from the file, is one of the clipping's.
fn Clipping.has(self, line: Line) -> Bool {
  first = if @above.first() is some(item) { item.first_line().number } else { @block.open.number }
  last = if @below.last() is some(item) { item.first_line().number } else { @block.close.number }
  first <= line.number <= last
}

fn find_statement(block: Block, keyword: Str) -> Size? {
  block.items.find_where(item => item is :line(line) and line.word(0) == keyword)
}

fn find_child(block: Block, name: Str) -> Size? {
  block.items.find_where(item => item is :block(inner) and inner.open.word(1) == name)
}

pub fn child(block: Block, name: Str) -> read Block? {
  :block(inner) = block.items[try find_child(block, name)] else panic("a child is a block")
  inner
}

// A child with no block here comes from an assembly, and is given an empty override.
fn find_or_override(layout: Layout, edit block: Block, name: Str) -> Size {
  if find_child(block, name) is some(at) { return at }
  open = new_line_at(layout, block, block.items.size, "override {name} \{")
  close = new_line_at(layout, block, block.items.size, "}")
  layout.start_paragraph(edit block)
  block.items.push(:block(Block { open, items: [], close }))
  block.items.size - 1
}

pub fn is_override(block: Block) -> Bool { block.open.word(0) == "override" }

fn says_nothing(block: Block) -> Bool {
  is_override(block)
    and block.items.all(item => item is :line(line) and line.is_blank())
    and block.open.comment() is none
    and block.close.comment() is none
}

// Calls `change` on the block of the part that `names` leads to. It adds the overrides that are
// needed to get there, and drops any of them that the change leaves empty.
pub fn change_at(layout: Layout, edit block: Block, names: [Text], change: fn(edit Block)) {
  [name, ..] = names else return change(edit block)
  at = find_or_override(layout, edit block, name)
  :block(inner) = edit block.items[at] else panic("a child is a block")
  change_at(layout, edit inner, names[1..], change)

  // A comment above the override is about that part, and mustn't pass to whatever comes next.
  if says_nothing(inner) and Comments.around(layout, block, at).heading == at {
    _ = block.items.remove(at)
    close_gap(edit block, at)
  }
}

// The line at `at` is new, if none had that keyword, or else is one that had it, with its indent
// and its comment. All the other items are as they were.
spec fn sets_one_line(before: [Item], after: [Item], at: Int, keyword: Str) -> Bool {
  if not (0 <= at < after.size) { return false }
  if after.size != before.size {
    return after.without(at) == before
      and every item in before { not (item is :line(line) and line.word(0) == keyword) }
  }

  after.without(at) == before.without(at)
    and before[at] is :line(was)
    and after[at] is :line(now)
    and was.word(0) == keyword
    and now.indent == was.indent
    and now.tail == was.tail
}

// Makes the block's position or rotation say what `statement` does. Only its words are used, so a
// line keeps its own comment, and never gets a copy of one in an assembly.
pub fn set_statement(layout: Layout, edit block: Block, statement: Line) {
  require not statement.words.is_empty()

  claim block.open == (old block).open and block.close == (old block).close
  claim any at in 0..block.items.size {
    block.items[at] is :line(line)
      and line.words == statement.words
      and sets_one_line((old block).items, block.items, at, statement.words[0].text)
  }

  if find_statement(block, statement.words[0].text) is some(at) {
    :line(line) = edit block.items[at] else panic("a statement is a line")
    line.words = statement.words
    return
  }

  after_position = find_statement(block, "position").map(at => at + 1)
  at = Comments.around(layout, block, after_position else 0).wrap_end
  line = Line { ..new_line_at(layout, block, at, ""), words: statement.words }
  block.items.insert(at, :line(line))
}

// Takes out a statement. Its comment stays behind.
fn take_out(edit block: Block, at: Size) {
  if block.items[at] is :line(line) and line.comment() is not none {
    block.items[at] = :line(untied_comment(line))
  } else {
    _ = block.items.remove(at)
    close_gap(edit block, at)
  }
}

pub fn is_pose_line(item: Item) -> Bool {
  item is :line(line) and line.word(0) is some("position" | "rotation")
}

// Takes the position and the rotation out of the block that `names` leads to. Their comments stay
// behind, and are no line's.
pub fn clear_pose(layout: Layout, edit vehicle: Block, names: [Text]) {
  ties = Ties.of(vehicle)
  change_at(layout, edit vehicle, names, (edit block) => {
    while block.items.find_last_where(is_pose_line) is some(at) { take_out(edit block, at) }
  })

  ties.restore(edit vehicle, _ => false)
}

// Takes a child out of the block. One that comes from an assembly leaves an `omit` line in its
// place.
fn cut_child(layout: Layout, edit block: Block, name: Str) -> Clipping {
  at = find_or_override(layout, edit block, name)
  start = Comments.around(layout, block, at).heading
  end = Comments.around(layout, block, at + 1).wrap_end

  omission = new_line_at(layout, block, start, "omit {name}")
  (above, below) = (copy block.items[start..at], copy block.items[at + 1..end])
  :block(inner) = block.items.remove(at) else panic("a child is a block")
  block.items.remove_range(start, end - 1)
  if is_override(inner) {
    block.items.insert(start, :line(omission))
  } else {
    close_gap(edit block, start)
  }

  Clipping { above, block: inner, below }
}

// Takes out the part that `names` leads to.
fn cut(layout: Layout, edit vehicle: Block, names: [Text]) -> Clipping {
  require not names.is_empty()

  var clipping: Clipping? = none
  last = names.size - 1
  change_at(
    layout,
    edit vehicle,
    names[..last],
    (edit parent) => clipping = cut_child(layout, edit parent, names[last]),
  )
  clipping else panic("change_at calls its function")
}

// Adds the clipping at the end of the part that `names` leads to.
fn paste(layout: Layout, edit vehicle: Block, names: [Text], clipping: Clipping) {
  change_at(layout, edit vehicle, names, (edit parent) => {
    var items = clipping.above + [Item.block(clipping.block)] + clipping.below
    reindent(edit items, clipping.block.open.indent, layout.inner_indent(parent))
    layout.start_paragraph(edit parent)
    parent.items.append(items)
  })
}

// Moves the part that `from` leads to under the one that `to` does. On the way, `change` is called
// on its block.
pub fn move_block(
  layout: Layout,
  edit vehicle: Block,
  from: [Text],
  to: [Text],
  change: fn(edit Block),
) {
  require not from.is_empty()

  ties = Ties.of(vehicle)
  var clipping = cut(layout, edit vehicle, from)
  change(edit clipping.block)
  paste(layout, edit vehicle, to, clipping)
  ties.restore(edit vehicle, line => clipping.has(line))
}
