// Laws about several calls. This file is only here for its claims, and can't be imported by the
// package's users.

import ./csr { Matrix, Plan, Shape, Triple }

// A plan that was made for `planned` accepts `given` exactly when the two have the same positions,
// and then returns the matrix that assembling `given` from scratch does.
pub fn refilling_equals_assembling(
  shape: Shape,
  planned: [Triple<Int>],
  given: [Triple<Int>],
  add: fn(Int, Int) -> Int,
) -> Bool {
  claim result

  plan = Plan.new(shape, planned) catch _ { return true }
  refilled = plan.refill(given, add) catch _ { return not have_same_positions(planned, given) }
  assembled = Matrix.assemble(shape, given, add) catch _ { return false }
  proof csr.entries_decide_a_matrix(refilled, assembled)
  have_same_positions(planned, given) and refilled == assembled
}

fn have_same_positions(a: [Triple<Int>], b: [Triple<Int>]) -> Bool {
  a.size == b.size and every i in 0..a.size { a[i].row == b[i].row and a[i].column == b[i].column }
}

// This gives `multiply_vector` arithmetic that can't fail. Otherwise its claim about refusals would
// only be checked for its twin's, about which it says nothing.
pub fn only_a_vector_that_fits_is_multiplied(
  matrix: Matrix<Int>,
  vector: [Int],
  add: fn(Int, Int) -> Int,
  times: fn(Int, Int) -> Int,
) -> Bool {
  claim result

  fits = vector.size == matrix.shape().columns
  sums = matrix.multiply_vector(vector, 0, add, times) catch _ { return not fits }
  fits and sums.size == matrix.shape().rows
}
