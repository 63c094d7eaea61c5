// The `position` statement.
import ./geometry { Vector }
import ./lines { Line }
import ./numbers { Number, Reader }

pub type Position { pub readonly line: Line, numbers: List<Number> } where numbers.size == 3

pub fn Position.read(line: Line) -> Position {
  var reader = Reader.after_keyword(line)
  coordinates = reader.measures(3, :length)
  reader.end()
  Position { line, numbers: coordinates }
}

pub fn Position.offset(self) -> Vector {
  Vector { x: @numbers[0].value, y: @numbers[1].value, z: @numbers[2].value }
}
