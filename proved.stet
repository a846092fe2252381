// Laws about several calls. This file is only here for its claims, and can't be imported by the
// package's users.

import ./csr { Matrix, Plan, Shape, Triple }

// A plan that was made for `planned` accepts `given` exactly when the two have the same positions,
// and then returns the matrix that assembling `given` from scratch does.
pub fn refilling_equals_assembling(
  shape: Shape,
  planned: [Triple<Int>],
  given: [Triple<Int>],
  add: fn(Int, Int) -> Int,
) -> Bool {
  claim result

  plan = Plan.new(shape, planned) catch _ { return true }
  refilled = plan.refill(given, add) catch _ { return not have_same_positions(planned, given) }
  assembled = Matrix.assemble(shape, given, add) catch _ { return false }
  proof csr.entries_decide_a_matrix(refilled, assembled)
  have_same_positions(planned, given) and refilled == assembled
}

fn have_same_positions(a: [Triple<Int>], b: [Triple<Int>]) -> Bool {
  a.size == b.size and every i in 0..a.size { a[i].row == b[i].row and a[i].column == b[i].column }
}

// Matrices of one shape can always be added, and their sum is the matrix that assembling the left's
// triples and then the right's gives.
pub fn adding_equals_assembling(
  left: Matrix<Int>,
  right: Matrix<Int>,
  add: fn(Int, Int) -> Int,
) -> Bool {
  claim result

  sum = left.add(right, add) catch _ { return left.shape() != right.shape() }
  triples = left.triples() + right.triples()
  assembled = Matrix.assemble(left.shape(), triples, add) catch _ { return false }
  proof csr.both_triples_combine_to_the_sum(left, right, triples, add)
  proof csr.entries_decide_a_matrix(sum, assembled)
  sum == assembled
}

// This gives `multiply_vector` arithmetic that can't fail. Otherwise its claim about refusals would
// only be checked for its twin's, about which it says nothing.
pub fn only_a_vector_that_fits_is_multiplied(
  matrix: Matrix<Int>,
  vector: [Int],
  add: fn(Int, Int) -> Int,
  times: fn(Int, Int) -> Int,
) -> Bool {
  claim result

  fits = vector.size == matrix.shape().columns
  sums = matrix.multiply_vector(vector, 0, add, times) catch _ { return not fits }
  fits and sums.size == matrix.shape().rows
}

// A call and its twin were both refused, or returned the same matrix.
fn agree(ordinary: Matrix<Int>?, twin: Matrix<Int>?) -> Bool {
  claim if ordinary is some(a) and twin is some(b) {
    if have_same_entries(a, b) { result }
  } else {
    result == (ordinary is none and twin is none)
  }

  proof if ordinary is some(a) and twin is some(b) and have_same_entries(a, b) {
    csr.entries_decide_a_matrix(a, b)
  }

  ordinary == twin
}

spec fn have_same_entries(a: Matrix<Int>, b: Matrix<Int>) -> Bool {
  a.shape() == b.shape() and every row in 0..a.shape().rows {
    every column in 0..a.shape().columns { a.entry(row, column) == b.entry(row, column) }
  }
}

inline fn answer_of<R, E>(call: fn() -> R fails E) -> R? {
  call() catch _ { return none }
}

pub fn assemblies_agree(
  shape: Shape,
  triples: [Triple<Int>],
  add: pure fn(Int, Int) -> Int,
) -> Bool {
  claim result

  agree(
    answer_of(() => Matrix.assemble(shape, triples, add)),
    answer_of(() => Matrix.assemble_in_parallel(shape, triples, add)),
  )
}

pub fn plans_agree(
  shape: Shape,
  planned: [Triple<Int>],
  given: [Triple<Int>],
  add: fn(Int, Int) -> Int,
) -> Bool {
  claim result

  twin = answer_of(() => Plan.new_in_parallel(shape, planned))
  plan = Plan.new(shape, planned) catch _ { return twin is none }
  other = twin else return false
  agree(answer_of(() => plan.refill(given, add)), answer_of(() => other.refill(given, add)))
}

pub fn refills_agree(plan: Plan, triples: [Triple<Int>], add: pure fn(Int, Int) -> Int) -> Bool {
  claim result

  agree(
    answer_of(() => plan.refill(triples, add)),
    answer_of(() => plan.refill_in_parallel(triples, add)),
  )
}

pub fn transposes_agree(matrix: Matrix<Int>) -> Bool {
  claim result

  agree(matrix.transposed(), matrix.transposed_in_parallel())
}

pub fn vertical_stacks_agree(blocks: [Matrix<Int>]) -> Bool {
  claim result

  agree(
    answer_of(() => Matrix.stack_vertically(blocks)),
    answer_of(() => Matrix.stack_vertically_in_parallel(blocks)),
  )
}

pub fn horizontal_stacks_agree(blocks: [Matrix<Int>]) -> Bool {
  claim result

  agree(
    answer_of(() => Matrix.stack_horizontally(blocks)),
    answer_of(() => Matrix.stack_horizontally_in_parallel(blocks)),
  )
}

pub fn submatrices_agree(matrix: Matrix<Int>, top: Int, left: Int, block: Shape) -> Bool {
  claim result

  agree(
    answer_of(() => matrix.submatrix(top, left, block)),
    answer_of(() => matrix.submatrix_in_parallel(top, left, block)),
  )
}

pub fn row_selections_agree(matrix: Matrix<Int>, rows: [Int]) -> Bool {
  claim result

  agree(
    answer_of(() => matrix.select_rows(rows)),
    answer_of(() => matrix.select_rows_in_parallel(rows)),
  )
}

pub fn column_selections_agree(matrix: Matrix<Int>, columns: [Int]) -> Bool {
  claim result

  agree(
    answer_of(() => matrix.select_columns(columns)),
    answer_of(() => matrix.select_columns_in_parallel(columns)),
  )
}

pub fn renumberings_agree(matrix: Matrix<Int>, numbers: [Int], width: Size) -> Bool {
  claim result

  agree(
    answer_of(() => matrix.renumber_columns(numbers, width)),
    answer_of(() => matrix.renumber_columns_in_parallel(numbers, width)),
  )
}

pub fn products_agree(
  left: Matrix<Int>,
  right: Matrix<Int>,
  add: pure fn(Int, Int) -> Int,
  times: pure fn(Int, Int) -> Int,
) -> Bool {
  claim result

  agree(
    answer_of(() => left.multiply(right, add, times)),
    answer_of(() => left.multiply_in_parallel(right, add, times)),
  )
}

pub fn vector_products_agree(
  matrix: Matrix<Int>,
  vector: [Int],
  zero: Int,
  add: pure fn(Int, Int) -> Int,
  times: pure fn(Int, Int) -> Int,
) -> Bool {
  claim result

  answer_of(() => matrix.multiply_vector(vector, zero, add, times))
    == answer_of(() => matrix.multiply_vector_in_parallel(vector, zero, add, times))
}

pub fn sums_agree(left: Matrix<Int>, right: Matrix<Int>, add: pure fn(Int, Int) -> Int) -> Bool {
  claim result

  agree(answer_of(() => left.add(right, add)), answer_of(() => left.add_in_parallel(right, add)))
}

pub fn entrywise_products_agree(
  left: Matrix<Int>,
  right: Matrix<Int>,
  times: pure fn(Int, Int) -> Int,
) -> Bool {
  claim result

  agree(
    answer_of(() => left.multiply_entrywise(right, times)),
    answer_of(() => left.multiply_entrywise_in_parallel(right, times)),
  )
}

pub fn maps_agree(matrix: Matrix<Int>, convert: pure fn(Int, Int, Int) -> Int) -> Bool {
  claim result

  agree(matrix.map(convert), matrix.map_in_parallel(convert))
}

pub fn filters_agree(matrix: Matrix<Int>, passes: pure fn(Int, Int, Int) -> Bool) -> Bool {
  claim result

  agree(matrix.filter(passes), matrix.filter_in_parallel(passes))
}
