// Finds a part's block in the vehicle's, and adds and drops the overrides that lead to it.
import ../outline { Block }
import ./comments { Comments, new_line_at }
import ./layout { Layout, close_gap }

fn find_child(block: Block, name: Str) -> Size? {
  block.items.find_where(item => item is :block(inner) and inner.open.word(1) == name)
}

pub fn child(block: Block, name: Str) -> read Block? {
  :block(inner) = block.items[try find_child(block, name)] else panic("a child is a block")
  inner
}

// A child with no block here comes from an assembly, and is given an empty override.
pub fn find_or_override(layout: Layout, edit block: Block, name: Str) -> Size {
  if find_child(block, name) is some(at) { return at }
  open = new_line_at(layout, block, block.items.size, "override {name} \{")
  close = new_line_at(layout, block, block.items.size, "}")
  layout.start_paragraph(edit block)
  block.items.push(:block(Block { open, items: [], close }))
  block.items.size - 1
}

pub fn is_override(block: Block) -> Bool { block.open.word(0) == "override" }

fn says_nothing(block: Block) -> Bool {
  is_override(block)
    and block.items.all(item => item is :line(line) and line.is_blank())
    and block.open.comment() is none
    and block.close.comment() is none
}

// Calls `change` on the block of the part that `names` leads to. It adds the overrides that are
// needed to get there, and drops any of them that the change leaves empty.
pub fn change_at(layout: Layout, edit block: Block, names: [Text], change: fn(edit Block)) {
  [name, ..] = names else return change(edit block)
  at = find_or_override(layout, edit block, name)
  :block(inner) = edit block.items[at] else panic("a child is a block")
  change_at(layout, edit inner, names[1..], change)

  // A comment above the override is about that part, and mustn't pass to whatever comes next.
  if says_nothing(inner) and Comments.around(layout, block, at).heading == at {
    _ = block.items.remove(at)
    close_gap(edit block, at)
  }
}
