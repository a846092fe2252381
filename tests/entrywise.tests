// The examples hold for the ordinary calls and for their twins.

import csr { Matrix, Shape, Triple }
import ./model { Dense, Extent, Spots, at, expect_same, sample, sum }

const two_by_three = Shape { rows: 2, columns: 3 }

fn matrix_b() -> Matrix<Int> {
  Matrix.assemble(two_by_three, [at(0, 1, 10), at(0, 2, -2), at(1, 1, 5), at(1, 2, 7)], sum)
}

type Call = ordinary | twin

fn Call.map<T: Owned, U: Owned, E>(
  self,
  matrix: Matrix<T>,
  convert: pure fn(Int, Int, T) -> U fails E,
) -> Matrix<U> fails E {
  if self is :twin { matrix.map_in_parallel(convert) } else { matrix.map(convert) }
}

fn labeled<T: Shown>(row: Int, column: Int, value: T) -> Text { "{row}:{column}:{value}" }

test "a map agrees with a dense table" (call: Call, rows: Extent, columns: Extent, spots: Spots) {
  (matrix, dense) = sample(rows, columns, spots, "a")
  expect_same(
    call.map(matrix, (row, column, value) => labeled(row, column, value)),
    Dense.of(dense.shape, (row, column) => labeled(row, column, try dense.cells[row][column])),
  )
}

test "a map is given each position, and may change the type of the values" {
  b = matrix_b()
  texts = each(Call.all).map(b, (row, column, value) => labeled(row, column, value))
  expect texts.values() == ["0:1:10", "0:2:-2", "1:1:5", "1:2:7"]
  expect texts.shape() == b.shape() and texts.offsets() == b.offsets()
  expect texts.columns() == b.columns()
}

data TooSmall { row: Int, column: Int }

fn at_least_six(row: Int, column: Int, value: Int) -> Bool fails TooSmall {
  if value < 6 { fail TooSmall { row, column } }
  true
}

test "a map stops at its first failure" {
  expect each(Call.all).map(matrix_b(), at_least_six) fails TooSmall { row: 0, column: 2 }

  var calls = 0
  expect matrix_b().map((row, column, value) => {
    calls += 1
    at_least_six(row, column, value)
  }) fails TooSmall { row: 0, column: 2 }

  expect calls == 2
}
