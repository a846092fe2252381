// Examples at the edges of the rules: equality, which refusal comes first, shapes with nothing in
// them, and empty rows among long ones. Each holds for the ordinary calls and for their twins.

import csr { ExtractError, Matrix, PlanMismatch, Shape, Triple }
import ./calls { Call }
import ./examples { at, empty, full, matrix_of, ones, sum }

const two_by_three = Shape { rows: 2, columns: 3 }

fn two_triples() -> List<Triple<Int>> { [at(0, 1, 5), at(1, 2, 7)] }

fn times(a: Int, b: Int) -> Int { a * b }

test "matrices are equal just when their shapes and their entries are" {
  call = each(Call.all)
  matrix = call.assemble(two_by_three, two_triples(), sum)
  expect matrix == call.assemble(two_by_three, [at(1, 2, 3), at(0, 1, 5), at(1, 2, 4)], sum)
  expect matrix != call.assemble(Shape { rows: 2, columns: 4 }, two_triples(), sum)

  with_zero = call.assemble(two_by_three, two_triples() + [at(1, 0, 0)], sum)
  expect matrix != with_zero
  expect matrix == call.filter(with_zero, (_, _, value) => value != 0)
}

test "a plan reports a wrong count first, and a triple outside the shape as moved" {
  call = each(Call.all)
  plan = call.plan(two_by_three, two_triples())
  expect call.refill(plan, [at(1, 1, 5)], sum) fails PlanMismatch.triple_count(2, 1)
  expect call.refill(plan, [at(0, 1, 5), at(9, 9, 7)], sum) fails PlanMismatch.moved(1)
}

test "a plan can be for no triples" {
  (call, no_triples) = (each(Call.all), List<Triple<Int>>())
  plan = call.plan(two_by_three, no_triples)
  expect_empty(call.refill(plan, no_triples, sum), 2, 3)
  expect call.refill(plan, [at(0, 0, 1)], sum) fails PlanMismatch.triple_count(0, 1)
}

fn expect_empty(matrix: Matrix<Int>, rows: Size, columns: Size) {
  expect matrix.shape() == Shape { rows, columns }
  expect matrix.offsets() == List<Size>.filled(rows + 1, 0)
}

test "an empty block may start at the far edge, but not beyond it" {
  (call, matrix) = (each(Call.all), matrix_of(2, 3, two_triples()))
  block = Shape { rows: 0, columns: 2 }
  expect_empty(call.submatrix(matrix, 2, 1, block), 0, 2)
  expect call.submatrix(matrix, 3, 1, block) fails ExtractError.block_outside(
    3,
    1,
    block,
    two_by_three,
  )
}

test "a selection may have no rows or no columns" {
  (call, matrix) = (each(Call.all), matrix_of(2, 3, two_triples()))
  expect_empty(call.select_rows(matrix, []), 0, 3)
  expect_empty(call.select_columns(matrix, []), 2, 0)
}

test "a matrix with no columns can be multiplied" {
  call = each(Call.all)
  expect_empty(call.multiply(empty(2, 0), empty(0, 3), sum, times), 2, 3)
  expect call.multiply_vector(empty(2, 0), List<Int>(), 9, sum, times) == [9, 9]
}

test "terms that cancel leave an entry, and a position with no terms has none" {
  left = matrix_of(1, 2, [at(0, 0, 1), at(0, 1, 1)])
  right = matrix_of(2, 2, [at(0, 1, 4), at(1, 1, -4)])
  expect each(Call.all).multiply(left, right, sum, times).triples() == [at(0, 1, 0)]
}

test "long rows stack around blocks with no entries" {
  long = full(1, 20_000)
  stack = each(Call.all).stack_vertically([long, empty(0, 20_000), empty(1, 20_000), long])
  expect stack.shape() == Shape { rows: 3, columns: 20_000 }
  expect stack.offsets() == [0, 20_000, 20_000, 40_000]
  expect stack.values() == List.filled_by(40_000, slot => slot % 20_000)
}

test "a band with an empty row in its middle multiplies a vector" {
  band = ones(10_001, 10_004, 40_000, slot => {
    row = if slot < 20_000 { slot / 4 } else { slot / 4 + 1 }
    (row, row + slot % 4)
  })

  vector = List.filled_by(10_004, column => column)
  expect each(Call.all).multiply_vector(band, vector, 9, sum, times)
    == List.filled_by(10_001, row => if row == 5000 { 9 } else { 4 * row + 15 })
}
