// The `rotation` statement.
import extra/space { EulerOrder }
import ./geometry { Turn }
import ./lines { Line }
import ./notation { Notation, QuaternionOrder }
import ./numbers { Number, Reader }

pub type Rotation {
  pub readonly line: Line,
  pub readonly turn: Turn,
  notation: Notation,
  numbers: List<Number>,
}

type Form = rpy | euler | quaternion | axis_angle | matrix

fn read_notation(edit reader: Reader) -> Notation {
  forms = "rpy, euler, quaternion, axis_angle or matrix"
  match reader.choice(forms, Form.from_name) {
    :rpy => :rpy
    :euler => :euler(reader.choice("an order of axes such as zyx or zxz", EulerOrder.from_name))
    :quaternion => :quaternion(reader.choice("wxyz or xyzw", QuaternionOrder.from_name))
    :axis_angle => :axis_angle
    :matrix => :matrix
  }
}

pub fn Rotation.read(line: Line) -> Rotation {
  var reader = Reader.after_keyword(line)
  notation = read_notation(edit reader)
  numbers = match notation {
    :rpy | :euler(_) => reader.measures(3, :angle)
    :quaternion(_) => reader.plain(4)
    :axis_angle => {
      axis = reader.plain(3)
      axis + reader.measures(1, :angle)
    }
    :matrix => reader.plain(9)
  }

  reader.end()
  turn = notation.decode(numbers.map(number => number.value))
    else fail line.mistake(match notation {
      :quaternion(_) => "the quaternion's length isn't 1"
      :axis_angle => "the axis has no direction"
      :matrix => "the matrix isn't a rotation: it scales, shears or mirrors"
      :rpy | :euler(_) => panic("any three angles are a rotation")
    })

  Rotation { line, turn, notation, numbers }
}
