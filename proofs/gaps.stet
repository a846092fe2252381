// A product's loops visit only stored entries, while its definition goes through every column.
// These say that the columns in between change nothing.

part of csr

proof fn gaps_add_no_terms<T: Owned, U: Owned, V>(
  left: Matrix<T>,
  right: Matrix<U>,
  row: Int,
  from: Int,
  to: Int,
  add: fn(V, V) -> V,
  times: fn(T, U) -> V,
) {
  require from <= to, every k in from..to { left.entry(row, k) is none }
  decreases to - from
  claim every column: Int {
    identical(
      sum_of_terms(left, right, row, column, to, add, times),
      sum_of_terms(left, right, row, column, from, add, times),
    )
  }

  if from < to {
    gaps_add_no_terms(left, right, row, from, to - 1, add, times)
  }
}
