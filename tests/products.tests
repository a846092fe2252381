import csr { FactorMismatch, Matrix, Shape, Triple }
import ./calls { Call }
import ./examples { at, matrix_of, sum }
import ./model { Dense, Extent, Overflow, Spots, expect_same, plus, sample, times, total }

fn dense_product(left: Dense, right: Dense) -> Dense {
  Dense.of(Shape { rows: left.shape.rows, columns: right.shape.columns }, (row, column) => {
    var terms = List<Text>()
    for k in 0..left.shape.columns {
      if left.cells[row][k] is some(a) and right.cells[k][column] is some(b) {
        terms.push(times(a, b))
      }
    }

    total(terms)
  })
}

data Factors { rows: Extent, inner: Extent, columns: Extent, left: Spots, right: Spots }

test "a product agrees with a dense table" (factors: Factors) {
  (left, dense_left) = sample(factors.rows, factors.inner, factors.left, "a")
  (right, dense_right) = sample(factors.inner, factors.columns, factors.right, "b")
  expect_same(left.multiply(right, plus, times), dense_product(dense_left, dense_right))
}

// Moves each column far to the right, and keeps their order.
fn spread(matrix: Matrix<Text>) -> Matrix<Text> {
  triples = matrix.triples().map(t => Triple { ..t, column: t.column << 52 })
  Matrix.assemble(Shape { rows: matrix.shape().rows, columns: 1 << 56 }, triples, plus)
}

test "a very wide factor gives the same product, spread out" (factors: Factors) {
  (left, _) = sample(factors.rows, factors.inner, factors.left, "a")
  (right, _) = sample(factors.inner, factors.columns, factors.right, "b")
  expect left.multiply(spread(right), plus, times) == spread(left.multiply(right, plus, times))
}

test "a product with a vector agrees with a dense table" (
  rows: Extent,
  columns: Extent,
  spots: Spots,
) {
  (matrix, dense) = sample(rows, columns, spots, "a")
  vector = List.filled_by(columns, column => "x{column}")
  expected = dense.cells.map(cells => {
    var text: Text = "0"
    for column, cell in cells {
      if cell is some(value) { text = plus(text, times(value, vector[column])) }
    }

    text
  })

  expect matrix.multiply_vector(vector, Text("0"), plus, times) == expected
}

test "each row starts from zero, and an empty one keeps it" {
  matrix = matrix_of(3, 1, [at(1, 0, 1)])
  vector: List<Text> = ["a"]
  expected: List<Text> = ["z", "za", "z"]
  call = each(Call.all)
  expect call.multiply_vector(matrix, vector, Text("z"), (a, b) => a + b, (_, item) => item)
    == expected
}

const square = Shape { rows: 4, columns: 4 }

test "min and + find the shortest trips of two legs" {
  legs = Matrix.assemble(square, [at(0, 1, 5), at(0, 2, 1), at(1, 3, 2), at(2, 3, 9)], sum)
  expect legs.multiply(legs, (a, b) => min(a, b), sum).triples() == [at(0, 3, 7)]
}

test "the factors and the product can have different types" {
  counts = Matrix.assemble(square, [at(0, 1, 2), at(0, 2, 3)], sum)
  words = [
    Triple<Text> { row: 2, column: 0, value: "b" },
    Triple<Text> { row: 1, column: 0, value: "aa" },
  ]
  sizes = counts.multiply(
    Matrix.assemble(square, words, plus),
    (a, b) => a + b,
    (n, word) => F64(n * word.size),
  )
  expect sizes.get(0, 0) == 7.0
}

test "factors that don't match are refused" {
  shape = Shape { rows: 2, columns: 3 }
  matrix = Matrix.assemble(shape, [at(0, 0, 1)], sum)
  expect matrix.multiply(matrix, sum, sum) fails FactorMismatch { left: shape, right: shape }

  size = each(2, 4)
  expect matrix.multiply_vector(List.filled(size, 1), 0, sum, sum) fails FactorMismatch {
    left: shape,
    right: Shape { rows: size, columns: 1 },
  }
}

fn checked_times(a: Int, b: Int) -> Int { a.checked_mul(b) else fail Overflow {} }

test "a failure of the caller's multiplication is passed on" {
  matrix = Matrix.assemble(square, [at(0, 0, 1 << 40)], sum)
  expect matrix.multiply(matrix, sum, checked_times) fails Overflow {}
  expect matrix.multiply_vector([1 << 40, 0, 0, 0], 0, sum, checked_times) fails Overflow {}
}
