import csr { ExtractError, Matrix, Shape }
import ./examples { at, matrix_of, sum }
import ./model { Dense, Extent, Spots, expect_same, sample }

test "every block agrees with a dense table" (rows: Extent, columns: Extent, spots: Spots) {
  (matrix, dense) = sample(rows, columns, spots, "a")
  for (top, height) in spans(rows) {
    for (left, width) in spans(columns) {
      block = Shape { rows: height, columns: width }
      expected = Dense.of(block, (r, c) => dense.cells[top + r][left + c])
      expect_same(matrix.submatrix(top, left, block), expected)
    }
  }
}

// Every start and length that fits in an extent, including the empty ones.
fn spans(extent: Extent) -> List<(Int, Size)> {
  var all = List<(Int, Size)>()
  for start in 0..=extent {
    for length in 0..=extent - start { all.push((start, length)) }
  }

  all
}

test "rows and columns are picked in any order, with repeats" (
  rows: Extent,
  columns: Extent,
  spots: Spots,
  picks: List<Extent>,
) {
  (matrix, dense) = sample(rows, columns, spots, "a")

  wanted_rows = picks.filter(row => row < rows).map(row => Int(row))
  tall = Shape { rows: wanted_rows.size, columns }
  expect_same(
    matrix.select_rows(wanted_rows),
    Dense.of(tall, (r, c) => dense.cells[wanted_rows[r]][c]),
  )

  wanted_columns = picks.filter(column => column < columns).map(column => Int(column))
  wide = Shape { rows, columns: wanted_columns.size }
  expect_same(
    matrix.select_columns(wanted_columns),
    Dense.of(wide, (r, c) => dense.cells[r][wanted_columns[c]]),
  )
}

const shape = Shape { rows: 3, columns: 4 }

test "a block that sticks out is refused" {
  matrix = Matrix.assemble(shape, [at(1, 1, 1)], sum)
  block = Shape { rows: 2, columns: 2 }
  (top, left) = each((-1, 0), (0, -1), (2, 0), (0, 3), (Int.max_value(), Int.max_value()))
  expect matrix.submatrix(top, left, block) fails ExtractError.block_outside(
    top, left, block, shape,
  )
}

test "a row or a column that isn't there is refused" {
  matrix = Matrix.assemble(shape, [at(1, 1, 1)], sum)
  row = each(-1, 3)
  expect matrix.select_rows([2, row, 9]) fails ExtractError.no_such_row(row, shape)
  column = each(-1, 4)
  expect matrix.select_columns([3, column, 9]) fails ExtractError.no_such_column(column, shape)
}

test "extracting from a very wide matrix costs no more" {
  far = 1 << 55
  matrix = matrix_of(1, 1 << 56, [at(0, far, 1), at(0, 3, 2)])
  expect matrix.select_columns([far, 0, 3]).triples() == [at(0, 0, 1), at(0, 2, 2)]
  expect matrix.submatrix(0, far, Shape { rows: 1, columns: far }).triples() == [at(0, 0, 1)]
}
