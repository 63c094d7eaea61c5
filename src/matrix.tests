// Plain matrices, for the models that the program's geometry is compared with.
import ./geometry { Pose, Vector }

// A rigid transform as a four by four matrix, row by row.
pub data Matrix { cells: List<F64> }

fn Matrix.of(cell: fn(Int, Int) -> F64) -> Matrix {
  Matrix { cells: List.filled_by(16, at => cell(at / 4, at % 4)) }
}

pub fn Matrix.identity() -> Matrix {
  Matrix.of((row, column) => if row == column { 1.0 } else { 0.0 })
}

pub fn Matrix.at(self, row: Int, column: Int) -> F64 { @cells[row * 4 + column] }
pub fn Matrix.set(edit self, row: Int, column: Int, value: F64) { @cells[row * 4 + column] = value }

pub fn Matrix.times(self, other: Matrix) -> Matrix {
  Matrix.of((row, column) => [0, 1, 2, 3].sum(k => @at(row, k) * other.at(k, column)))
}

pub fn Matrix.inverse(self) -> Matrix {
  guess = Matrix.of((row, column) => {
    if row == 3 { return @at(row, column) }
    if column < 3 { @at(column, row) } else { -[0, 1, 2].sum(k => @at(k, row) * @at(k, 3)) }
  })

  // Transposing alone would double the model's rounding error at each calibration, so this adds a
  // step of Newton's method.
  (product, identity) = (@times(guess), Matrix.identity())
  guess.times(Matrix.of((row, column) => 2.0 * identity.at(row, column) - product.at(row, column)))
}

pub fn Matrix.shift(offset: [F64]) -> Matrix {
  var matrix = Matrix.identity()
  for row, amount in offset { matrix.set(row, 3, amount) }
  matrix
}

// This is Rodrigues' formula. The axis has a length of 1.
pub fn Matrix.spin(axis: [F64], angle: F64) -> Matrix {
  [x, y, z] = axis else panic("an axis has three numbers")
  cross = [[0.0, -z, y], [z, 0.0, -x], [-y, x, 0.0]]
  Matrix.of((row, column) => {
    diagonal = if row == column { 1.0 } else { 0.0 }
    if row == 3 or column == 3 { return diagonal }
    along = axis[row] * axis[column]
    along + angle.cos() * (diagonal - along) + angle.sin() * cross[row][column]
  })
}

// Returns the matrix that does to a point what the program's pose does.
pub fn Matrix.of_pose(pose: Pose) -> Matrix {
  columns = [
    pose.turn.rotate(Vector { x: 1.0, y: 0.0, z: 0.0 }),
    pose.turn.rotate(Vector { x: 0.0, y: 1.0, z: 0.0 }),
    pose.turn.rotate(Vector { x: 0.0, y: 0.0, z: 1.0 }),
    pose.at,
  ]

  Matrix.of((row, column) => {
    Vector { x, y, z } = columns[column]
    [x, y, z, if column == 3 { 1.0 } else { 0.0 }][row]
  })
}

// Returns this matrix's position, with the other's direction.
pub fn Matrix.turned_as(self, other: Matrix) -> Matrix {
  Matrix.of((row, column) => if column == 3 { @at(row, 3) } else { other.at(row, column) })
}

pub fn Matrix.distance_to(self, other: Matrix) -> F64 {
  [0, 1, 2].sum(row => (@at(row, 3) - other.at(row, 3)).powi(2)).sqrt()
}

// The squares of the differences between two rotations add up to 8 sin²(angle / 2).
pub fn Matrix.angle_to(self, other: Matrix) -> F64 {
  squares = List.filled_by(9, at => (@at(at / 3, at % 3) - other.at(at / 3, at % 3)).powi(2))
  2.0 * min(squares.sum() / 8.0, 1.0).sqrt().asin()
}

// Returns whether only the rounding of floats tells them apart.
pub fn Matrix.is_same(self, other: Matrix) -> Bool {
  @distance_to(other) <= 1e-10 and @angle_to(other) <= 1e-13
}
