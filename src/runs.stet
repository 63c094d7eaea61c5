// Reads a calibration run: its `measure` blocks and its `limit`.
import ./calibration { Measurement }
import ./description { read_tolerance }
import ./geometry { Tolerance }
import ./line_breaks { check_line_breaks, has_bad_break, names_bad_break }
import ./lines { Line, Mistake }
import ./outline { Block, Cursor }
import ./position { Position }
import ./rotation { Rotation }

pub data Adjust { line_number: Int, name: Text }

// A `measure` block, with its parts named as they're written.
pub data MeasureBlock {
  line_number: Int,
  part: Text,
  reference: Text?,
  adjust: Adjust? = none,
  measurement: Measurement = Measurement {},
}

// How far a run may shift or turn any part.
pub data Limit { line_number: Int, most: Tolerance }

pub data Run { blocks: List<MeasureBlock>, limit: Limit? }

fn unknown_statement(line: Line) -> Mistake {
  line.mistake(`expected "measure PART {", "measure PART from PART {" or "limit LENGTH ANGLE"`)
}

fn MeasureBlock.read_statement(edit self, keyword: Str, line: Line) {
  match keyword {
    "position" => @measurement.position = Position.read(line)
    "rotation" => @measurement.rotation = Rotation.read(line)
    "adjust" => {
      [_, name] = line.word_texts() else fail line.mistake(`expected "adjust PART"`)
      @adjust = Adjust { line_number: line.number, name }
    }
    else => fail line.mistake("expected position, rotation or adjust, but found \"{keyword}\"")
  }
}

fn MeasureBlock.read(block: Block) -> MeasureBlock {
  line_number = block.open.number
  var measure = match block.open.word_texts() {
    ["measure", part, _] => MeasureBlock { line_number, part, reference: none }
    ["measure", part, "from", reference, _] => MeasureBlock { line_number, part, reference }
    else => fail unknown_statement(block.open)
  }

  var given = Set<Text>()
  for item in block.items {
    match item {
      :block(inner) => fail inner.open.mistake("a measurement can't have a block inside it")
      :line(line) => {
        keyword = line.word(0) else continue
        if given.has(keyword) { fail line.mistake("the {keyword} is given twice") }
        given.add(keyword)
        measure.read_statement(keyword, line)
      }
    }
  }

  if measure.measurement.position is none and measure.measurement.rotation is none {
    fail block.open.mistake("a measurement needs a position, a rotation or both")
  }

  measure
}

pub fn Run.read(source: Str) -> Run {
  claim if has_bad_break(source.bytes) {
    fails Mistake(mistake) and names_bad_break(mistake, source.bytes)
  }

  check_line_breaks(source)
  var cursor = Cursor.at_start(source), run = Run { blocks: [], limit: none }
  while cursor.next_item() is some(item) {
    match item {
      :block(block) => run.blocks.push(MeasureBlock.read(block))
      :line(line) => {
        keyword = line.word(0) else continue
        if keyword != "limit" { fail unknown_statement(line) }
        if run.limit is not none { fail line.mistake("the limit is given twice") }
        run.limit = Limit { line_number: line.number, most: read_tolerance(line) }
      }
    }
  }

  if run.blocks.is_empty() {
    fail Mistake { line_number: max(cursor.line_number, 1), message: "the run has no measurement" }
  }

  run
}
