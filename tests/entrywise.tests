// The examples hold for the ordinary calls and for their twins.

import csr { Matrix, Plan, Shape, ShapeMismatch, Triple }
import ./calls { Call }
import ./examples { at, empty, matrix_a, matrix_b, matrix_of, sum, tridiagonal }
import ./model { Dense, Extent, Spots, expect_same, plus, sample, times }

const two_by_three = Shape { rows: 2, columns: 3 }

fn labeled<T: Shown>(row: Int, column: Int, value: T) -> Text { "{row}:{column}:{value}" }

test "a map agrees with a dense table" (call: Call, rows: Extent, columns: Extent, spots: Spots) {
  (matrix, dense) = sample(rows, columns, spots, "a")
  expect_same(
    call.map(matrix, (row, column, value) => labeled(row, column, value)),
    Dense.of(dense.shape, (row, column) => labeled(row, column, try dense.cells[row][column])),
  )
}

test "a map is given each position, and may change the type of the values" {
  b = matrix_b()
  texts = each(Call.all).map(b, (row, column, value) => labeled(row, column, value))
  expect texts.values() == ["0:1:10", "0:2:-2", "1:1:5", "1:2:7"]
  expect texts.shape() == b.shape() and texts.offsets() == b.offsets()
  expect texts.columns() == b.columns()
}

data TooSmall { row: Int, column: Int }

fn at_least_six(row: Int, column: Int, value: Int) -> Bool fails TooSmall {
  if value < 6 { fail TooSmall { row, column } }
  true
}

test "a map stops at its first failure" {
  expect each(Call.all).map(matrix_b(), at_least_six) fails TooSmall { row: 0, column: 2 }

  var calls = 0
  expect matrix_b().map((row, column, value) => {
    calls += 1
    at_least_six(row, column, value)
  }) fails TooSmall { row: 0, column: 2 }

  expect calls == 2
}

data Operands { rows: Extent, columns: Extent, left: Spots, right: Spots }

test "a sum equals assembling the left's triples and then the right's" (
  call: Call,
  given: Operands,
) {
  (left, _) = sample(given.rows, given.columns, given.left, "a")
  (right, _) = sample(given.rows, given.columns, each(given.left, given.right), "b")
  triples = left.triples() + right.triples()
  expect_same(call.add(left, right, plus), Dense.assemble(left.shape(), triples))
  expect call.add(left, right, plus) == Matrix.assemble(left.shape(), triples, plus)
}

test "a sum has an entry wherever either matrix does, even if the values cancel" {
  total = each(Call.all).add(matrix_a(), matrix_b(), sum)
  expect total.offsets() == [0, 3, 5] and total.columns() == [0, 1, 2, 1, 2]
  expect total.values() == [1, 10, 0, 8, 7]
}

test "adding the negatives subtracts" {
  call = each(Call.all)
  negatives = call.map(matrix_b(), (_, _, value) => -value)
  expect call.add(matrix_a(), negatives, sum).values() == [1, -10, 4, -2, -7]
}

// A 1 by 3 matrix with two texts side by side.
fn two_texts(column: Int, first: Str, second: Str) -> Matrix<Text> {
  triples = [
    Triple<Text> { row: 0, column, value: first },
    Triple<Text> { row: 0, column: column + 1, value: second },
  ]
  Matrix.assemble(Shape { rows: 1, columns: 3 }, triples, plus)
}

test "a sum adds left to right, and only where both have an entry" {
  (left, right) = (two_texts(0, "a", "b"), two_texts(1, "c", "d"))
  call = each(Call.all)
  expect call.add(left, right, plus).values() == ["a", "(b+c)", "d"]
  expect call.add(right, left, plus).values() == ["a", "(c+b)", "d"]

  var calls = 0
  _ = left.add(right, (a, b) => {
    calls += 1
    plus(a, b)
  })

  expect calls == 1
}

data Called {}

fn refuse(_a: Int, _b: Int) -> Int fails Called { fail Called {} }

test "a sum of different shapes is refused before any arithmetic" {
  call = each(Call.all)
  expect call.add(matrix_a(), matrix_a().transposed(), refuse) fails ShapeMismatch {
    left: two_by_three,
    right: Shape { rows: 3, columns: 2 },
  }

  expect call.add(empty(0, 3), empty(0, 4), refuse) fails ShapeMismatch {
    left: Shape { rows: 0, columns: 3 },
    right: Shape { rows: 0, columns: 4 },
  }

  expect call.add(empty(0, 3), empty(0, 3), refuse) == empty(0, 3)
}

test "K + 2M leaves K, M and their plan as they were" {
  call = each(Call.all)
  for_k = [at(1, 1, 1), at(0, 0, 2), at(1, 1, 3)]
  plan = Plan.new(Shape { rows: 2, columns: 2 }, for_k)
  k = plan.refill(for_k, sum)
  m = plan.refill([at(1, 1, 10), at(0, 0, 20), at(1, 1, 30)], sum)
  total = call.add(k, call.map(m, (_, _, value) => 2 * value), sum)
  expect total.triples() == [at(0, 0, 42), at(1, 1, 84)]
  expect k.triples() == [at(0, 0, 2), at(1, 1, 4)] and m.triples() == [at(0, 0, 20), at(1, 1, 40)]
  expect plan.refill(for_k, sum) == k
}

const last_column = (1 << 56) - 1

fn widest(column: Int, value: Int, last_value: Int) -> Matrix<Int> {
  matrix_of(1, 1 << 56, [at(0, column, value), at(0, last_column, last_value)])
}

test "a sum can be 2^56 columns wide" {
  expect each(Call.all).add(widest(0, 1, 2), widest(5, 3, 4), sum).triples()
    == [at(0, 0, 1), at(0, 5, 3), at(0, last_column, 6)]
}

test "an entrywise product agrees with a dense table" (call: Call, given: Operands) {
  (left, a) = sample(given.rows, given.columns, given.left, "a")
  (right, b) = sample(given.rows, given.columns, each(given.left, given.right), "b")
  expect_same(
    call.multiply_entrywise(left, right, times),
    Dense.of(a.shape, (row, column) => times(try a.cells[row][column], try b.cells[row][column])),
  )
}

test "an entrywise product has an entry only where both matrices do" {
  call = each(Call.all)
  product = call.multiply_entrywise(matrix_a(), matrix_b(), (a, b) => a * b)
  expect product.offsets() == [0, 1, 2] and product.columns() == [2, 1]
  expect product.values() == [-4, 15]

  texts =
    call.multiply_entrywise(two_texts(0, "a", "b"), two_texts(1, "c", "d"), (a, b) => "({a}*{b})")
  expect texts.triples() == [Triple<Text> { row: 0, column: 1, value: "(b*c)" }]
  expect call.multiply_entrywise(widest(0, 1, 2), widest(5, 3, 4), (a, b) => a * b).triples()
    == [at(0, last_column, 8)]
}

test "a mask's false is an entry like any other, and all three types may differ" {
  call = each(Call.all)
  flags = [Triple { row: 0, column: 2, value: false }, Triple { row: 1, column: 0, value: true }]
  mask = Matrix.assemble(two_by_three, flags, (a, b) => a or b)
  expect call.multiply_entrywise(matrix_a(), mask, (value, _) => value).triples() == [at(0, 2, 2)]
  expect call.multiply_entrywise(matrix_a(), mask, (value, flag) => "{value} {flag}").values()
    == ["2 false"]
}

test "an entrywise product of different shapes is refused before any arithmetic" {
  call = each(Call.all)
  expect call.multiply_entrywise(matrix_a(), matrix_a().transposed(), refuse) fails ShapeMismatch {
    left: two_by_three,
    right: Shape { rows: 3, columns: 2 },
  }

  expect call.multiply_entrywise(empty(0, 3), empty(0, 4), refuse) fails ShapeMismatch { .. }
}

// Each position of a 5 by 5 matrix has a bit of its own.
fn is_chosen(bits: u32, row: Int, column: Int) -> Bool {
  (Int(bits) >> (5 * row + column)) % 2 == 1
}

test "a filter agrees with a dense table" (call: Call, given: Operands, bits: u32) {
  (matrix, dense) = sample(given.rows, given.columns, given.left, "a")
  expect_same(
    call.filter(matrix, (row, column, _) => is_chosen(bits, row, column)),
    Dense.of(dense.shape, (row, column) => {
      if is_chosen(bits, row, column) { dense.cells[row][column] } else { none }
    }),
  )
}

test "a filter drops the zeros of a sum, or everything" {
  call = each(Call.all)
  total = call.add(matrix_a(), matrix_b(), sum)
  kept = call.filter(total, (_, _, value) => value != 0)
  expect kept.offsets() == [0, 2, 4] and kept.columns() == [0, 1, 1, 2]
  expect kept.values() == [1, 10, 8, 7]

  emptied = call.filter(total, (_, _, _) => false)
  expect emptied.shape() == two_by_three and emptied.offsets() == [0, 0, 0]
}

test "a filter stops at its first failure" {
  expect each(Call.all).filter(matrix_b(), at_least_six) fails TooSmall { row: 0, column: 2 }

  var calls = 0
  expect matrix_b().filter((row, column, value) => {
    calls += 1
    at_least_six(row, column, value)
  }) fails TooSmall { row: 0, column: 2 }

  expect calls == 2
}

// Row 2 was a shift of row 1, and row 3 of row 2. A product mustn't still take them for that.
test "a band with one entry filtered out gives the right product" {
  kept = each(Call.all).filter(tridiagonal(5, 2), (row, column, _) => (row, column) != (2, 1))
  expect kept.entry_count() == 12
  expect each(Call.all).multiply_vector(kept, [1, 2, 4, 8, 16], 0, sum, (a, b) => a * b)
    == [0, -1, 0, -4, 24]
}

test "a lower triangle and its transpose add up to the whole, with its diagonal doubled" {
  call = each(Call.all)
  lower = call.filter(tridiagonal(5, 2), (row, column, _) => column <= row)
  expect lower.offsets() == [0, 1, 3, 5, 7, 9]
  expect call.add(lower, lower.transposed(), sum) == tridiagonal(5, 4)
}
