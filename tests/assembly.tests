import csr { Matrix, Shape, Triple, TripleOutside }
import random
import ./examples { at, matrix_of, sum }
import ./model { Dense, Extent, Overflow, Spots, expect_same, plus, triples_in }

const three_by_four = Shape { rows: 3, columns: 4 }

test "scattered triples become compressed rows" {
  matrix = Matrix.assemble(three_by_four, [at(2, 3, 1), at(0, 2, 5), at(2, 0, 7), at(2, 3, 8)], sum)
  expect matrix.offsets() == [0, 1, 1, 3]
  expect matrix.columns() == [2, 0, 3]
  expect matrix.values() == [5, 7, 9]
}

test "assembly agrees with a dense table" (rows: Extent, columns: Extent, spots: Spots) {
  shape = Shape { rows, columns }
  triples = triples_in(shape, spots, "a")
  expect_same(Matrix.assemble(shape, triples, plus), Dense.assemble(shape, triples))
}

// A sort treats a long list differently from the short ones that are generated.
test "duplicates keep their order in long rows" {
  var rng = random.new(1)
  shape = Shape { rows: 2, columns: 256 }
  triples =
    triples_in(shape, List.filled_by(3000, _ => (u8(rng.below(2)), u8(rng.below(256)))), "a")
  expect_same(Matrix.assemble(shape, triples, plus), Dense.assemble(shape, triples))
}

test "values that cancel still leave an entry" {
  matrix = Matrix.assemble(three_by_four, [at(1, 1, 4), at(1, 1, -4)], sum)
  expect matrix.triples() == [at(1, 1, 0)]
}

test "the first triple outside the shape is named" {
  (row, column) = each((3, 0), (0, 4), (-1, 0), (0, -1), (Int.max_value(), Int.min_value()))
  triples = [at(2, 3, 1), at(row, column, 1), at(9, 9, 1)]
  expect Matrix.assemble(three_by_four, triples, sum) fails TripleOutside {
    index: 1,
    row,
    column,
    shape: three_by_four,
  }
}

test "there's nothing outside a matrix" {
  matrix = Matrix.assemble(three_by_four, [at(0, 0, 1), at(2, 3, 1)], sum)
  outside = each(-1, 4, Int.min_value(), Int.max_value())
  expect matrix.get(outside, 0) is none and matrix.get(0, outside) is none
  expect matrix.row(outside) is none and matrix.row(3) is none and matrix.get(3, 3) is none
}

test "width costs no memory" {
  last = (1 << 56) - 1
  matrix = matrix_of(1, 1 << 56, [at(0, last, 1), at(0, 0, 2)])
  expect matrix.triples() == [at(0, 0, 2), at(0, last, 1)]
}

test "a failure of the caller's addition is passed on" {
  triples = [at(0, 0, Int.max_value()), at(0, 0, 1)]
  expect Matrix.assemble(
    three_by_four,
    triples,
    (a, b) => a.checked_add(b) else fail Overflow {},
  ) fails Overflow {}
}
