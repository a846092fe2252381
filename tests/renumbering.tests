// Every test is of the ordinary call and of its twin.

import csr { Matrix, RenumberError, Shape, Triple }
import ./calls { Call }
import ./examples { at, empty, matrix_a, matrix_of, sum, tridiagonal }
import ./model { Dense, Extent, Spots, expect_same, plus, sample }

test "each entry moves to its column's new number" {
  (call, a) = (each(Call.all), matrix_a())
  moved = call.renumber_columns(a, [1, 4, 6], 8)
  expect moved.shape() == Shape { rows: 2, columns: 8 }
  expect moved.offsets() == [0, 2, 3]
  expect moved.columns() == [1, 6, 4]
  expect moved.values() == [1, 2, 3]
  expect a == matrix_a()
  expect call.renumber_columns(a, [0, 1, 2], 3) == a
}

fn text_at(row: Int, column: Int, value: Str) -> Triple<Text> { Triple { row, column, value } }

test "texts are renumbered too" {
  diagonal = [text_at(0, 0, "a"), text_at(1, 1, "b"), text_at(2, 2, "c")]
  d = Matrix.assemble(Shape { rows: 3, columns: 3 }, diagonal, plus)
  expect each(Call.all).renumber_columns(d, [2, 0, 1], 3).triples()
    == [text_at(0, 2, "a"), text_at(1, 0, "b"), text_at(2, 1, "c")]
}

test "two tables can be added once they're renumbered" {
  call = each(Call.all)
  f = matrix_of(2, 2, [at(0, 0, 10), at(0, 1, 20), at(1, 1, 30)])
  total =
    call.renumber_columns(matrix_a(), [1, 4, 6], 8).add(call.renumber_columns(f, [4, 6], 8), sum)
  expect total.offsets() == [0, 3, 5]
  expect total.columns() == [1, 4, 6, 4, 6]
  expect total.values() == [1, 10, 22, 3, 30]
}

test "a list of the wrong length is refused before its numbers are looked at" {
  call = each(Call.all)
  expect call.renumber_columns(matrix_a(), [0, 1], 8) fails RenumberError.wrong_length(3, 2)
  expect call.renumber_columns(matrix_a(), [0, 1, 2, 9], 8) fails RenumberError.wrong_length(3, 4)
}

test "the first number outside the result is refused, even for an empty column" {
  (call, a) = (each(Call.all), matrix_a())
  expect call.renumber_columns(a, [0, 8, 9], 8) fails RenumberError.number_outside(1, 8, 8)
  expect call.renumber_columns(a, [-1, 0, 1], 8) fails RenumberError.number_outside(0, -1, 8)
  expect call.renumber_columns(empty(2, 3), [0, 1, 8], 8) fails RenumberError.number_outside(
    2,
    8,
    8,
  )
  expect call.renumber_columns(empty(2, 3), [0, 0, 0], 0) fails RenumberError.number_outside(
    0,
    0,
    0,
  )

  widest = 1 << 56
  far = each(Int.min_value(), widest, Int.max_value())
  expect call.renumber_columns(a, [0, far, 0], widest) fails RenumberError.number_outside(
    1,
    far,
    widest,
  )
}

test "a matrix with no columns or no rows can be renumbered" {
  call = each(Call.all)
  widened = call.renumber_columns(empty(2, 0), [], 5)
  expect widened.shape() == Shape { rows: 2, columns: 5 }
  expect widened.offsets() == [0, 0, 0]
  expect call.renumber_columns(empty(0, 3), [0, 1, 2], 4) == empty(0, 4)
}

test "the result can be 2^56 columns wide" {
  last = (1 << 56) - 1
  wide = each(Call.all).renumber_columns(matrix_a(), [0, 1 << 32, last], 1 << 56)
  expect wide.shape() == Shape { rows: 2, columns: 1 << 56 }
  expect wide.columns() == [0, last, 1 << 32]
  expect wide.values() == [1, 2, 3]
}

// The band's third row is a shift of its second, and isn't once it's renumbered.
test "a renumbered band multiplies a vector by its new columns" {
  spaced = each(Call.all).renumber_columns(tridiagonal(4, 2), [0, 1, 3, 6], 7)
  expect spaced.multiply_vector([1, 2, 100, 4, 100, 100, 8], 0, sum, (a, b) => a * b)
    == [0, -1, -2, 12]
}

test "numbers in another order leave each row's columns increasing" {
  mirrored = each(Call.all).renumber_columns(matrix_a(), [2, 1, 0], 3)
  expect mirrored.columns() == [0, 2, 1]
  expect mirrored.values() == [2, 1, 3]
  expect mirrored.get(0, 0) == 2 and mirrored.get(0, 2) == 1
}

test "columns can share a number unless a row has an entry in both" {
  (call, a) = (each(Call.all), matrix_a())
  expect call.renumber_columns(a, [5, 5, 0], 8).triples() == [at(0, 0, 2), at(0, 5, 1), at(1, 5, 3)]
  expect call.renumber_columns(a, [0, 5, 5], 8).triples() == [at(0, 0, 1), at(0, 5, 2), at(1, 5, 3)]
  expect call.renumber_columns(a, [5, 0, 5], 8) fails RenumberError.collision(0, 0, 2, 5)
}

test "a collision names the first row, and that row's first column at fault" {
  triples = [at(0, 0, 1), at(2, 0, 1), at(2, 1, 1)] + List.filled_by(5, i => at(1, i + 1, 1))
  expect each(Call.all).renumber_columns(
    matrix_of(3, 6, triples),
    [7, 7, 2, 2, 7, 7],
    8,
  ) fails RenumberError.collision(1, 1, 4, 7)
}

fn first_collision(dense: Dense, numbers: [Int]) -> RenumberError? {
  for row, cells in dense.cells {
    for first in 0..cells.size {
      for second in first + 1..cells.size {
        if cells[first] is none or cells[second] is none { continue }
        if numbers[first] == numbers[second] {
          return :collision(row, first, second, numbers[first])
        }
      }
    }
  }

  none
}

type Number = Int where 0 <= it < 8

test "renumbering agrees with a dense table" (
  rows: Extent,
  columns: Extent,
  spots: Spots,
  drawn: [Number; 5],
) {
  call = each(Call.all)
  (matrix, dense) = sample(rows, columns, spots, "a")
  numbers = drawn[..columns].map(number => Int(number))
  if first_collision(dense, numbers) is some(:collision(row, first, second, number)) {
    expect call.renumber_columns(matrix, numbers, 8) fails :collision(row, first, second, number)
    return
  }

  expected = Dense.of(Shape { rows, columns: 8 }, (row, number) => {
    for column, cell in dense.cells[row] {
      if numbers[column] == number and cell is not none { return cell }
    }

    none
  })

  expect_same(call.renumber_columns(matrix, numbers, 8), expected)
}
