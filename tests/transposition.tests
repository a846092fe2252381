import csr { Shape }
import ./model { Dense, Extent, Spots, expect_same, sample }

test "transposing agrees with a dense table" (rows: Extent, columns: Extent, spots: Spots) {
  (matrix, dense) = sample(rows, columns, spots, "a")
  expected = Dense.of(Shape { rows: columns, columns: rows }, (r, c) => dense.cells[c][r])
  expect_same(matrix.transposed(), expected)
  expect matrix.transposed().transposed() == matrix
}
