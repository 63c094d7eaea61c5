// Writes a block's position and rotation, and takes them out.
import ../header { PartPath }
import ../lines { Line }
import ../outline { Block, Item }
import ./comments { Comments, Ties, new_line_at, untied_comment }
import ./layout { Layout, close_gap }
import ./overrides { change_at }

fn find_statement(block: Block, keyword: Str) -> Size? {
  block.items.find_where(item => item is :line(line) and line.word(0) == keyword)
}

// The line at `at` is new, if none had that keyword, or else is one that had it, with its indent
// and its comment. All the other items are as they were.
spec fn sets_one_line(before: [Item], after: [Item], at: Int, keyword: Str) -> Bool {
  if not (0 <= at < after.size) { return false }
  if after.size != before.size {
    return after.without(at) == before
      and every item in before { not (item is :line(line) and line.word(0) == keyword) }
  }

  after.without(at) == before.without(at)
    and before[at] is :line(was)
    and after[at] is :line(now)
    and was.word(0) == keyword
    and now.indent == was.indent
    and now.tail == was.tail
}

// Makes the block's position or rotation say what `statement` does. Only its words are used, so a
// line keeps its own comment, and never gets a copy of one in an assembly.
pub fn set_statement(layout: Layout, edit block: Block, statement: Line) {
  require not statement.words.is_empty()

  claim block.open == (old block).open and block.close == (old block).close
  claim any at in 0..block.items.size {
    block.items[at] is :line(line)
      and line.words == statement.words
      and sets_one_line((old block).items, block.items, at, statement.words[0].text)
  }

  if find_statement(block, statement.words[0].text) is some(at) {
    :line(line) = edit block.items[at] else panic("a statement is a line")
    line.words = statement.words
    return
  }

  after_position = find_statement(block, "position").map(at => at + 1)
  at = Comments.around(layout, block, after_position else 0).wrap_end
  line = Line { ..new_line_at(layout, block, at, ""), words: statement.words }
  block.items.insert(at, :line(line))
}

// Returns the vehicle with each part's statements written in. A part that comes from an assembly
// gets an override even if it's just where the assembly puts it, so that a later change to the
// assembly can't undo a measurement.
pub fn with_statements(take vehicle: Block, by_part: Map<PartPath, List<Line>>) -> Block {
  layout = Layout.of(vehicle)
  for path, statements in by_part {
    change_at(layout, edit vehicle, path[1..], (edit block) => {
      for statement in statements { set_statement(layout, edit block, statement) }
    })
  }

  vehicle
}

// Takes out a statement. Its comment stays behind.
fn take_out(edit block: Block, at: Size) {
  if block.items[at] is :line(line) and line.comment() is not none {
    block.items[at] = :line(untied_comment(line))
  } else {
    _ = block.items.remove(at)
    close_gap(edit block, at)
  }
}

pub fn is_pose_line(item: Item) -> Bool {
  item is :line(line) and line.word(0) is some("position" | "rotation")
}

// Takes the position and the rotation out of the block that `names` leads to. Their comments stay
// behind, and are no line's.
pub fn clear_pose(layout: Layout, edit vehicle: Block, names: [Text]) {
  ties = Ties.of(vehicle)
  change_at(layout, edit vehicle, names, (edit block) => {
    while block.items.find_last_where(is_pose_line) is some(at) { take_out(edit block, at) }
  })

  ties.restore(edit vehicle, _ => false)
}
