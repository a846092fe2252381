part of csr

// Multiplies by a dense vector, which has an item for each column. Each row's sum starts at `zero`,
// and times(entry, item) is added to it for each of the row's entries, from left to right.
pub fn Matrix.multiply_vector<T: Owned, U, V: Owned + Copy, E>(
  self,
  vector: [U],
  zero: V,
  add: fn(V, V) -> V fails E,
  times: fn(T, U) -> V fails E,
) -> List<V> fails FactorMismatch | E {
  claim if E is nothing { succeeds == (@shape().columns == vector.size) }
  claim if succeeds { result.size == @shape().rows }
  claim if E is nothing and succeeds { are_row_totals(result, 0, self, vector, zero, add, times) }

  @pattern.check_vector_size(vector.size)
  if @pattern.is_worth_streaming() { return @total_rows_by_shifts(vector, zero, add, times) }

  List.filled_by(@shape().rows, row => @total_row(row, vector, zero, add, times))
}

inline fn Matrix.total_row<T: Owned, U, V: Owned + Copy, E>(
  self,
  row: Int,
  vector: [U],
  zero: V,
  add: fn(V, V) -> V fails E,
  times: fn(T, U) -> V fails E,
) -> V fails E {
  proved require 0 <= row < @shape().rows, vector.size == @shape().columns
  claim if E is nothing and succeeds {
    identical(result, row_total(self, vector, row, vector.size, zero, add, times))
  }

  (columns, values) = (@columns(), @values())
  var sum = copy zero
  for slot in @pattern.offsets[row]..@pattern.offsets[row + 1] {
    invariant if E is nothing {
      identical(sum, slots_total(self, vector, @pattern.offsets[row], slot, zero, add, times))
    }

    sum = add(sum, times(values[slot], vector[columns[slot]]))
  }

  proof if E is nothing {
    slots_make_the_total(self, vector, row, vector.size, zero, add, times)
  }

  sum
}

inline fn Matrix.total_rows_by_shifts<T: Owned, U, V: Owned + Copy, E>(
  self,
  vector: [U],
  zero: V,
  add: fn(V, V) -> V fails E,
  times: fn(T, U) -> V fails E,
) -> List<V> fails E {
  proved require vector.size == @shape().columns
  claim if succeeds { result.size == @shape().rows }
  claim if E is nothing and succeeds { are_row_totals(result, 0, self, vector, zero, add, times) }

  var sums = List<V>()
  sums.reserve_exact(@shape().rows)
  shifts = @pattern.shifts[..]
  var row = 0
  while row < @shape().rows {
    var view = RowView { columns: @pattern.row_columns(row), items: vector }
    var start = @pattern.offsets[row]
    loop {
      invariant sums.size == row < @shape().rows
        and start == @pattern.offsets[row]
        and view.is_at(@pattern, row, vector)
      invariant if E is nothing { are_row_totals(sums, 0, self, vector, zero, add, times) }

      proof if E is nothing {
        view_makes_the_total(self, vector, row, view, zero, add, times)
      }

      sums.push(@add_row_terms(start, view, zero, add, times))
      row += 1
      if row == @shape().rows or shifts[row] == unrelated { break }
      start += view.columns.size
      proof view_follows_shift(@pattern, vector, row, view)
      view.items = view.items[shifts[row]..]
    }
  }

  sums
}

// Following shifts and prefetching add work to each row. That's wasted if the rows are very short,
// or the whole matrix is in the cache.
fn Pattern.is_worth_streaming(self) -> Bool { @columns.size >= max(3 * @shape.rows, 1 << 13) }

fn Pattern.check_vector_size(self, size: Size) fails FactorMismatch {
  if @shape.columns != size {
    fail FactorMismatch { left: @shape, right: Shape { rows: size, columns: 1 } }
  }
}

// A row's entry at each of `columns` is multiplied by that one of `items`. A row that's a shift of
// the one above keeps that one's columns, which are in the cache, and moves along the vector
// instead. So only its values come from memory.
type RowView<U> { columns: [Size], items: [U] }

// The row's values are in the slots from `start` on.
inline fn Matrix.add_row_terms<T: Owned, U, V: Owned + Copy, E>(
  self,
  start: Int,
  view: RowView<U>,
  zero: V,
  add: fn(V, V) -> V fails E,
  times: fn(T, U) -> V fails E,
) -> V fails E {
  proved require 0 <= start <= @slot_values.size - view.columns.size, view.is_in_range()
  claim if E is nothing and succeeds {
    identical(result, view.total(@slot_values, start, view.columns.size, zero, add, times))
  }

  values = @slot_values[start..start + view.columns.size]
  prefetch_after(@slot_values, start, values.size)
  var sum = copy zero
  for at, column in view.columns {
    invariant if E is nothing {
      identical(sum, view.total(@slot_values, start, at, zero, add, times))
    }

    sum = add(sum, times(values[at], view.items[column]))
  }

  sum
}

// The processor doesn't look far enough ahead by itself, even for items that are read in order. It
// does catch up in a long run, so only the start of one is fetched.
inline fn prefetch_after<T>(items: [T], start: Int, count: Int) {
  for offset in 0..min(count, 256) by 8 { items.prefetch(start + offset + 1024) }
}

// The sums are those of the rows from `first` on.
pub spec fn are_row_totals<T: Owned, U, V>(
  sums: [V],
  first: Int,
  matrix: Matrix<T>,
  vector: [U],
  zero: V,
  add: fn(V, V) -> V,
  times: fn(T, U) -> V,
) -> Bool {
  every at, sum in sums {
    identical(sum, row_total(matrix, vector, first + at, vector.size, zero, add, times))
  }
}

// Adds matrix(row, k) times vector[k] to `zero`, for each k below `count` that the row stores.
pub spec fn row_total<T: Owned, U, V>(
  matrix: Matrix<T>,
  vector: [U],
  row: Int,
  count: Int,
  zero: V,
  add: fn(V, V) -> V,
  times: fn(T, U) -> V,
) -> V {
  require count <= vector.size
  decreases count

  if count <= 0 { return zero }
  earlier = row_total(matrix, vector, row, count - 1, zero, add, times)
  value = matrix.entry(row, count - 1) else return earlier
  add(earlier, times(value, vector[count - 1]))
}
