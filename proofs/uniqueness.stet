// There's only one way to store a given set of entries.

part of csr

// Matrices with the same shape and the same entries have the same flat lists.
pub proof fn entries_decide_a_matrix<T: Owned>(a: Matrix<T>, b: Matrix<T>) {
  require a.shape() == b.shape()
  require every row: Int, column: Int { identical(a.entry(row, column), b.entry(row, column)) }
  claim a.offsets() == b.offsets()
    and a.columns() == b.columns()
    and identical(a.values(), b.values())
  claim identical(a, b)

  first_rows_agree(a.pattern, b.pattern, a.shape().rows)
  prove every slot in 0..a.slot_values.size {
    identical(a.slot_values[slot], b.slot_values[slot])
  } by {
    row = row_of(a.pattern.offsets, slot)
    prove identical(a.entry(row, a.pattern.columns[slot]), b.entry(row, a.pattern.columns[slot]))
  }
}

proof fn first_rows_agree(a: Pattern, b: Pattern, count: Int) {
  require a.shape == b.shape, 0 <= count <= a.shape.rows
  require every row: Int, column: Int {
    (a.slot_at(row, column) == no_slot) == (b.slot_at(row, column) == no_slot)
  }

  decreases count
  claim every row in 0..=count { a.offsets[row] == b.offsets[row] }
  claim every slot in 0..a.offsets[count] { a.columns[slot] == b.columns[slot] }

  if count == 0 { return }
  row = count - 1
  first_rows_agree(a, b, row)
  in_a = a.columns[a.offsets[row]..a.offsets[count]]
  in_b = b.columns[b.offsets[row]..b.offsets[count]]
  prove every column in in_a {
    a.slot_at(row, column) != no_slot and in_b[b.slot_at(row, column) - b.offsets[row]] == column
  }

  prove every column in in_b {
    b.slot_at(row, column) != no_slot and in_a[a.slot_at(row, column) - a.offsets[row]] == column
  }

  same_members_sorted(in_a, in_b, (x, y) => x < y)
}
