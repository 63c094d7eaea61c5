// The `position` statement.
import ./geometry { Vector }
import ./lines { Line }
import ./numbers { Number, Reader, Unit, rewrite, transcribe }

pub type Position { pub readonly line: Line, numbers: List<Number> } where numbers.size == 3

pub fn Position.read(line: Line) -> Position {
  var reader = Reader.after_keyword(line)
  coordinates = reader.measures(3, :length)
  reader.end()
  Position { line, numbers: coordinates }
}

pub fn Position.offset(self) -> Vector {
  Vector { x: @numbers[0].value, y: @numbers[1].value, z: @numbers[2].value }
}

pub fn Position.zero(unit: Unit) -> Position {
  require unit.dimension == :length

  Position.read(Line("position 0 0 0 {unit.symbol}")) catch _ { panic("that's a valid position") }
}

// Returns the line with as few changes as it takes to say `offset`, to within `slack` on each axis.
pub fn Position.rewritten(self, offset: Vector, slack: F64) -> Line {
  rewrite(@line, @numbers, [offset.x, offset.y, offset.z], slack)
}

// Returns the line with the digits of `other`, or none if that has other units.
pub fn Position.transcribed(self, other: Position) -> Line? {
  transcribe(@line, @numbers, other.line, other.numbers)
}
