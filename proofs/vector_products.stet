// A product's loops visit only stored entries, and may read them through a view that has moved.
// These say that both give the textbook's total.

part of csr

// Adds the terms of the slots start..end to `zero`.
spec fn slots_total<T: Owned, U, V>(
  matrix: Matrix<T>,
  vector: [U],
  start: Int,
  end: Int,
  zero: V,
  add: fn(V, V) -> V,
  times: fn(T, U) -> V,
) -> V {
  require 0 <= start, end <= matrix.entry_count(), vector.size == matrix.shape().columns
  decreases end - start

  if end <= start { return zero }
  earlier = slots_total(matrix, vector, start, end - 1, zero, add, times)
  add(earlier, times(matrix.slot_values[end - 1], vector[matrix.pattern.columns[end - 1]]))
}

proof fn slots_make_the_total<T: Owned, U, V>(
  matrix: Matrix<T>,
  vector: [U],
  row: Int,
  count: Int,
  zero: V,
  add: fn(V, V) -> V,
  times: fn(T, U) -> V,
) {
  require 0 <= row < matrix.shape().rows, 0 <= count <= vector.size == matrix.shape().columns

  spec end = matrix.pattern.slot_from(row, count)

  decreases count

  claim count < vector.size or end == matrix.pattern.offsets[row + 1]
  claim identical(
    row_total(matrix, vector, row, count, zero, add, times),
    slots_total(matrix, vector, matrix.pattern.offsets[row], end, zero, add, times),
  )

  if count == 0 { return }
  slots_make_the_total(matrix, vector, row, count - 1, zero, add, times)
}

spec fn RowView.is_in_range(self) -> Bool {
  every column in @columns { column < @items.size }
}

spec fn RowView.is_at(self, pattern: Pattern, row: Int, vector: [U]) -> Bool {
  skipped = vector.size - @items.size
  0 <= row < pattern.shape.rows
    and vector.size == pattern.shape.columns
    and skipped >= 0
    and identical(@items, vector[skipped..])
    and @columns.size == pattern.offsets[row + 1] - pattern.offsets[row]
    and every at, column in @columns {
      column + skipped == pattern.columns[pattern.offsets[row] + at]
    }
}

spec fn RowView.moved(self, shift: u8) -> RowView<U> {
  require shift <= @items.size

  RowView { columns: @columns, items: @items[shift..] }
}

proof fn view_follows_shift<U>(pattern: Pattern, vector: [U], row: Int, view: RowView<U>) {
  require view.is_at(pattern, row - 1, vector),
    row < pattern.shape.rows,
    pattern.shifts[row] != unrelated
  claim pattern.shifts[row] <= view.items.size
    and view.moved(pattern.shifts[row]).is_at(pattern, row, vector)
}

// Adds the view's first `count` terms to `zero`. Their values are those from `start` on.
spec fn RowView.total<U, T, V>(
  self,
  values: [T],
  start: Int,
  count: Int,
  zero: V,
  add: fn(V, V) -> V,
  times: fn(T, U) -> V,
) -> V {
  require @is_in_range(), count <= @columns.size, 0 <= start <= values.size - @columns.size
  decreases count

  if count <= 0 { return zero }
  add(
    @total(values, start, count - 1, zero, add, times),
    times(values[start + count - 1], @items[@columns[count - 1]]),
  )
}

proof fn view_makes_the_total<T: Owned, U, V>(
  matrix: Matrix<T>,
  vector: [U],
  row: Int,
  view: RowView<U>,
  zero: V,
  add: fn(V, V) -> V,
  times: fn(T, U) -> V,
) {
  require view.is_at(matrix.pattern, row, vector)

  spec start = matrix.pattern.offsets[row]
  claim identical(
    view.total(matrix.slot_values, start, view.columns.size, zero, add, times),
    row_total(matrix, vector, row, vector.size, zero, add, times),
  )

  slots_make_the_total(matrix, vector, row, vector.size, zero, add, times)
  prove every count in 0..=view.columns.size {
    identical(
      view.total(matrix.slot_values, start, count, zero, add, times),
      slots_total(matrix, vector, start, start + count, zero, add, times),
    )
  }
}
