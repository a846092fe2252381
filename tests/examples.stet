// Short ways to write out a matrix of whole numbers. This is a .stet file so that the scripts'
// programs can import it too.

import csr { Matrix, Shape, Triple }

pub fn at(row: Int, column: Int, value: Int) -> Triple<Int> { Triple { row, column, value } }

pub fn sum(a: Int, b: Int) -> Int { a + b }

pub fn matrix_of(rows: Size, columns: Size, triples: [Triple<Int>]) -> Matrix<Int> {
  Matrix.assemble(Shape { rows, columns }, triples, sum)
}

pub fn empty(rows: Size, columns: Size) -> Matrix<Int> { matrix_of(rows, columns, []) }

// Adds a 1 at each of `count` positions.
pub fn ones(
  rows: Size,
  columns: Size,
  count: Size,
  position_of: fn(Int) -> (Int, Int),
) -> Matrix<Int> {
  triples = List.filled_by(count, index => {
    (row, column) = position_of(index)
    at(row, column, 1)
  })

  matrix_of(rows, columns, triples)
}

// Every position has an entry, which is its column.
pub fn full(rows: Size, columns: Size) -> Matrix<Int> {
  triples =
    List.filled_by(rows * columns, slot => at(slot / columns, slot % columns, slot % columns))
  matrix_of(rows, columns, triples)
}

// A square matrix with -1 on either side of its diagonal.
pub fn tridiagonal(side: Size, diagonal: Int) -> Matrix<Int> {
  var triples = List.filled_by(side, row => at(row, row, diagonal))
  for row in 1..side { triples.extend([at(row, row - 1, -1), at(row - 1, row, -1)]) }
  matrix_of(side, side, triples)
}

pub fn matrix_a() -> Matrix<Int> { matrix_of(2, 3, [at(0, 0, 1), at(0, 2, 2), at(1, 1, 3)]) }

pub fn matrix_b() -> Matrix<Int> {
  matrix_of(2, 3, [at(0, 1, 10), at(0, 2, -2), at(1, 1, 5), at(1, 2, 7)])
}
