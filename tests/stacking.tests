import csr { Matrix, Shape, StackError }
import ./examples { at, empty, matrix_of }
import ./model { Dense, Extent, Spots, expect_same, sample }

type Blocks = List<(Extent, Spots)> where 1 <= it.size <= 4

test "a vertical stack has each block's rows in turn" (columns: Extent, blocks: Blocks) {
  var matrices = List<Matrix<Text>>(), cells = List<List<Text?>>()
  for index, (rows, spots) in blocks {
    (matrix, dense) = sample(rows, columns, spots, "b{index}_")
    matrices.push(matrix)
    cells.extend(dense.cells)
  }

  expected = Dense { shape: Shape { rows: cells.size, columns }, cells }
  expect_same(Matrix.stack_vertically(matrices), expected)
}

test "a horizontal stack joins the blocks' rows" (rows: Extent, blocks: Blocks) {
  var matrices = List<Matrix<Text>>(), cells = List.filled(rows, List<Text?>())
  for index, (columns, spots) in blocks {
    (matrix, dense) = sample(rows, columns, spots, "b{index}_")
    matrices.push(matrix)
    for row in 0..rows { cells[row].extend(dense.cells[row]) }
  }

  expected = Dense { shape: Shape { rows, columns: blocks.sum(block => Int(block.0)) }, cells }
  expect_same(Matrix.stack_horizontally(matrices), expected)
}

test "the first block that doesn't line up is named" {
  blocks = [empty(2, 3), empty(2, 4), empty(0, 3)]
  first = Shape { rows: 2, columns: 3 }
  expect Matrix.stack_vertically(blocks) fails StackError.misfit(
    1,
    Shape { rows: 2, columns: 4 },
    first,
  )
  expect Matrix.stack_horizontally(blocks) fails StackError.misfit(
    2,
    Shape { rows: 0, columns: 3 },
    first,
  )
}

expect Matrix<Int>.stack_vertically([]) fails StackError.no_blocks
expect Matrix<Int>.stack_horizontally([]) fails StackError.no_blocks

test "a stack can be as wide as a Size allows, and no wider" {
  one = matrix_of(1, 1, [at(0, 0, 7)])
  widest = Matrix.stack_horizontally([empty(1, (1 << 56) - 1), one])
  expect widest.triples() == [at(0, (1 << 56) - 1, 7)]
  expect Matrix.stack_horizontally([widest, one]) fails StackError.too_large
}
