// Cuts a part's block out, with its comments, and pastes it under another part.
import ../lines { Line }
import ../outline { Block, Item }
import ./comments { Comments, Ties, new_line_at }
import ./layout { Layout, close_gap, reindent }
import ./overrides { change_at, find_or_override, is_override }

// A part's block, with the comments that are directly above it and the rest of the one on its }.
data Clipping { above: List<Item>, block: Block, below: List<Item> }

// Returns whether the line, as it was read from the file, is one of the clipping's.
fn Clipping.has(self, line: Line) -> Bool {
  first = if @above.first() is some(item) { item.first_line().number } else { @block.open.number }
  last = if @below.last() is some(item) { item.first_line().number } else { @block.close.number }
  first <= line.number <= last
}

// Takes a child out of the block. One that comes from an assembly leaves an `omit` line in its
// place.
fn cut_child(layout: Layout, edit block: Block, name: Str) -> Clipping {
  at = find_or_override(layout, edit block, name)
  start = Comments.around(layout, block, at).heading
  end = Comments.around(layout, block, at + 1).wrap_end

  omission = new_line_at(layout, block, start, "omit {name}")
  (above, below) = (copy block.items[start..at], copy block.items[at + 1..end])
  :block(inner) = block.items.remove(at) else panic("a child is a block")
  block.items.remove_range(start, end - 1)
  if is_override(inner) {
    block.items.insert(start, :line(omission))
  } else {
    close_gap(edit block, start)
  }

  Clipping { above, block: inner, below }
}

// Takes out the part that `names` leads to.
fn cut(layout: Layout, edit vehicle: Block, names: [Text]) -> Clipping {
  require not names.is_empty()

  var clipping: Clipping? = none
  last = names.size - 1
  change_at(
    layout,
    edit vehicle,
    names[..last],
    (edit parent) => clipping = cut_child(layout, edit parent, names[last]),
  )
  clipping else panic("change_at calls its function")
}

// Adds the clipping at the end of the part that `names` leads to.
fn paste(layout: Layout, edit vehicle: Block, names: [Text], clipping: Clipping) {
  change_at(layout, edit vehicle, names, (edit parent) => {
    var items = clipping.above + [Item.block(clipping.block)] + clipping.below
    reindent(edit items, clipping.block.open.indent, layout.inner_indent(parent))
    layout.start_paragraph(edit parent)
    parent.items.append(items)
  })
}

// Moves the part that `from` leads to under the one that `to` does. On the way, `change` is called
// on its block.
pub fn move_block(
  layout: Layout,
  edit vehicle: Block,
  from: [Text],
  to: [Text],
  change: fn(edit Block),
) {
  require not from.is_empty()

  ties = Ties.of(vehicle)
  var clipping = cut(layout, edit vehicle, from)
  change(edit clipping.block)
  paste(layout, edit vehicle, to, clipping)
  ties.restore(edit vehicle, line => clipping.has(line))
}
