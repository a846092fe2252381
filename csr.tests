// A `tested claim` is only checked on the calls that its own module's tests make. So these make
// each call, on matrices that are small enough for the claims' slow definitions.

type Extent = Int where 1 <= it <= 5
type Spots = List<(u8, u8)> where it.size <= 16

// These are neither commutative nor associative.
fn plus(a: Int, b: Int) -> Int { a *% 31 +% b }
fn times(a: Int, b: Int) -> Int { a *% (b +% 7) }

fn triples_in(shape: Shape, spots: Spots) -> List<Triple<Int>> {
  List.filled_by(spots.size, at => Triple {
    row: Int(spots[at].0) % shape.rows,
    column: Int(spots[at].1) % shape.columns,
    value: at + 1,
  })
}

fn sample(rows: Extent, columns: Extent, spots: Spots) -> Matrix<Int> {
  shape = Shape { rows, columns }
  Matrix.assemble(shape, triples_in(shape, spots), plus)
}

test "the claims on assembly hold" (rows: Extent, columns: Extent, spots: Spots, others: Spots) {
  shape = Shape { rows, columns }
  triples = triples_in(shape, spots)
  plan = Plan.new(shape, triples)
  expect plan.refill(triples, plus) == Matrix.assemble(shape, triples, plus)
  expect Plan.new_in_parallel(shape, triples).refill_in_parallel(triples, plus)
    == Matrix.assemble_in_parallel(shape, triples, plus)

  _ = plan.refill_in_parallel(triples_in(shape, others), plus) catch _ {}
  _ = plan.refill(triples_in(shape, others), plus) catch _ {}
  _ = Matrix.assemble(Shape { rows: 3, columns: 3 }, triples, plus) catch _ {}
}

test "a staged plan for no triples refills on all cores" {
  positions = Buckets<Int>.new(0, [])
  stages = Stages.new(positions, Slots.new(positions))
  expect stages.refill_in_parallel(List<Triple<Int>>(), plus) is some(values) and values.is_empty()
}

test "the claims on transposing hold" (rows: Extent, columns: Extent, spots: Spots) {
  matrix = sample(rows, columns, spots)
  expect matrix.transposed().transposed_in_parallel() == matrix
}

test "the claims on a product hold" (rows: Extent, inner: Extent, a: Spots, b: Spots) {
  (left, right) = (sample(rows, inner, a), sample(inner, 5, b))
  expect left.multiply(right, plus, times) == left.multiply_in_parallel(right, plus, times)
  _ = right.multiply(left, plus, times) catch _ {}
}

test "the claims on a product with a vector hold" (rows: Extent, columns: Extent, spots: Spots) {
  matrix = sample(rows, columns, spots)
  vector = List.filled_by(columns, column => column + 1)
  expect matrix.multiply_vector(vector, 9, plus, times)
    == matrix.multiply_vector_in_parallel(vector, 9, plus, times)
  expect matrix.multiply_vector(vector[1..], 9, plus, times) fails FactorMismatch { .. }
}

test "the claims on stacks hold" (rows: Extent, columns: Extent, other: Extent, spots: Spots) {
  matrix = sample(rows, columns, spots)
  blocks = [matrix, sample(other, columns, spots.reversed()), matrix]
  expect Matrix.stack_vertically(blocks).shape().rows == 2 * rows + other
  _ = Matrix.stack_horizontally(blocks) catch _ {}

  turned = blocks.map(block => block.transposed())
  expect Matrix.stack_horizontally(turned) == Matrix.stack_vertically(blocks).transposed()
  _ = Matrix.stack_vertically(turned) catch _ {}
}

type Choice = Int where -1 <= it <= 5
type Choices = List<Choice> where it.size <= 6

test "the claims on extraction hold" (spots: Spots, top: Choice, left: Choice, picks: Choices) {
  matrix = sample(5, 5, spots)
  _ = matrix.submatrix(top, left, Shape { rows: 2, columns: 3 }) catch _ {}

  indexes = picks.map(pick => Int(pick))
  by_column = matrix.transposed().select_columns(indexes) catch _ {
    expect matrix.select_rows(indexes) fails ExtractError.no_such_row(_, _)
    return
  }

  expect matrix.select_rows(indexes) == by_column.transposed()
}

test "the twins that move values are the same as their calls" (
  spots: Spots,
  top: Choice,
  picks: Choices,
) {
  matrix = sample(5, 5, spots)
  indexes = picks.map(pick => Int(pick))
  _ = matrix.submatrix_in_parallel(top, 1, Shape { rows: 2, columns: 3 }) catch _ {}
  rows = matrix.select_rows_in_parallel(indexes) catch _ { matrix }
  columns = matrix.select_columns_in_parallel(indexes) catch _ { matrix }
  tall = Matrix.stack_vertically_in_parallel([matrix, rows])
  wide = Matrix.stack_horizontally_in_parallel([matrix, columns])
  expect tall.shape().rows == wide.shape().columns
}

test "sizes add up to the largest that there is" {
  expect running_totals([1 << 55, 0, 1 << 55]) == [0, 1 << 55, 1 << 55, 1 << 56]
}

test "the claims on a map hold" (rows: Extent, columns: Extent, spots: Spots) {
  matrix = sample(rows, columns, spots)
  expect matrix.map((row, column, value) => plus(plus(row, column), value))
    == matrix.map_in_parallel((row, column, value) => plus(plus(row, column), value))
}

test "the claims on a sum hold" (rows: Extent, columns: Extent, a: Spots, b: Spots) {
  (left, right) = (sample(rows, columns, a), sample(rows, columns, each(a, b)))
  expect left.add(right, plus) == left.add_in_parallel(right, plus)
  _ = left.add_in_parallel(right.transposed(), plus) catch _ {}
}

test "the claims on an entrywise product hold" (rows: Extent, columns: Extent, a: Spots, b: Spots) {
  (left, right) = (sample(rows, columns, a), sample(rows, columns, each(a, b)))
  expect left.multiply_entrywise(right, times) == left.multiply_entrywise_in_parallel(right, times)
  _ = left.multiply_entrywise_in_parallel(right.transposed(), times) catch _ {}
}

test "the claims on a filter hold" (rows: Extent, columns: Extent, spots: Spots) {
  matrix = sample(rows, columns, spots)
  expect matrix.filter((row, column, value) => plus(plus(row, column), value) % 2 == 0)
    == matrix.filter_in_parallel((row, column, value) => plus(plus(row, column), value) % 2 == 0)
}

test "the claims on renumbering hold" (spots: Spots, columns: Extent, picks: [Choice; 5]) {
  matrix = sample(5, columns, spots)
  numbers = picks[..each(columns, 3)].map(pick => Int(pick))
  renumbered = matrix.renumber_columns_in_parallel(numbers, each(5, 6)) catch _ { return }
  expect renumbered.offsets() == matrix.offsets()
}
