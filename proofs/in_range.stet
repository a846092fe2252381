// Has the prover show that the package's own indexes, sums and conversions are in range. Nothing
// here is run.
//
// This is a program, and not a part of proved.stet. In a library, claims can't prove the guards in
// code that importers could use with other types, and a call that takes a function is only checked
// once it's given one.
must only panic explicitly

import csr { Matrix, Plan, Shape, Triple }

data Overflow {}

fn wrapping(a: Int, b: Int) -> Int { a *% 31 +% b }

fn checked(a: Int, b: Int) -> Int fails Overflow { a.checked_add(b) else fail Overflow {} }

// Makes each call that takes arithmetic. The others are checked without being called.
fn use_arithmetic<E>(
  shape: Shape,
  triples: [Triple<Int>],
  plan: Plan,
  left: Matrix<Int>,
  right: Matrix<Int>,
  vector: [Int],
  combine: pure fn(Int, Int) -> Int fails E,
) {
  _ = Matrix.assemble(shape, triples, combine) catch _ {}
  _ = Matrix.assemble_in_parallel(shape, triples, combine) catch _ {}
  _ = plan.refill(triples, combine) catch _ {}
  _ = plan.refill_in_parallel(triples, combine) catch _ {}
  _ = left.multiply(right, combine, combine) catch _ {}
  _ = left.multiply_in_parallel(right, combine, combine) catch _ {}
  _ = left.multiply_vector(vector, 0, combine, combine) catch _ {}
  _ = left.multiply_vector_in_parallel(vector, 0, combine, combine) catch _ {}
  _ = left.map((row, _, value) => combine(row, value)) catch _ {}
  _ = left.map_in_parallel((row, _, value) => combine(row, value)) catch _ {}
  _ = left.add(right, combine) catch _ {}
  _ = left.add_in_parallel(right, combine) catch _ {}
  _ = left.multiply_entrywise(right, combine) catch _ {}
  _ = left.multiply_entrywise_in_parallel(right, combine) catch _ {}
  _ = left.filter((row, _, value) => combine(row, value) > 0) catch _ {}
  _ = left.filter_in_parallel((row, _, value) => combine(row, value) > 0) catch _ {}
}

pub fn use_both_kinds(
  shape: Shape,
  triples: [Triple<Int>],
  plan: Plan,
  left: Matrix<Int>,
  right: Matrix<Int>,
  vector: [Int],
) {
  use_arithmetic(shape, triples, plan, left, right, vector, wrapping)
  use_arithmetic(shape, triples, plan, left, right, vector, checked)
}

fn main() {}
