// Why a sum is what assembling both matrices' triples would give.

part of csr

// As `triples` lists them.
spec fn are_triples_of<T: Owned>(triples: [Triple<T>], matrix: Matrix<T>) -> Bool {
  triples.size == matrix.slot_values.size and every slot, triple in triples {
    matrix.pattern.slot_at(triple.row, triple.column) == slot
      and identical(triple.value, matrix.slot_values[slot])
  }
}

// `triples` has the left's, and then the right's.
pub proof fn both_triples_combine_to_the_sum<T: Owned>(
  left: Matrix<T>,
  right: Matrix<T>,
  triples: [Triple<T>],
  add: fn(T, T) -> T,
) {
  require are_both_triples(triples, left, right)
  claim every row: Int, column: Int {
    identical(
      combined(triples, row, column, add),
      sum_of(left.entry(row, column), right.entry(row, column), add),
    )
  } by {
    first_triples_combine(left, right, triples, row, column, triples.size, add)
  }
}

pub spec fn are_both_triples<T: Owned>(
  triples: [Triple<T>],
  left: Matrix<T>,
  right: Matrix<T>,
) -> Bool {
  triples.size >= left.entry_count()
    and are_triples_of(triples[..left.entry_count()], left)
    and are_triples_of(triples[left.entry_count()..], right)
}

// The entry at a position, if it's in one of the first `count` slots.
spec fn Matrix.entry_before(self, row: Int, column: Int, count: Int) -> T? {
  if @pattern.slot_at(row, column) < count { @entry(row, column) } else { none }
}

proof fn first_triples_combine<T: Owned>(
  left: Matrix<T>,
  right: Matrix<T>,
  triples: [Triple<T>],
  row: Int,
  column: Int,
  count: Int,
  add: fn(T, T) -> T,
) {
  require are_both_triples(triples, left, right), 0 <= count <= triples.size
  decreases count
  claim identical(
    combined(triples[..count], row, column, add),
    sum_of(
      left.entry_before(row, column, count),
      right.entry_before(row, column, count - left.entry_count()),
      add,
    ),
  )

  if count == 0 { return }
  first_triples_combine(left, right, triples, row, column, count - 1, add)
}
