part of csr

// Multiplies by a dense vector, which has an item for each column. Each row's sum starts at `zero`,
// and times(entry, item) is added to it for each of the row's entries, from left to right.
pub fn Matrix.multiply_vector<T: Owned, U, V: Owned + Copy, E>(
  self,
  vector: [U],
  zero: V,
  add: fn(V, V) -> V fails E,
  times: fn(T, U) -> V fails E,
) -> List<V> fails FactorMismatch | E {
  tested claim if E is nothing { succeeds == (@shape().columns == vector.size) }
  tested claim if succeeds { result.size == @shape().rows }
  tested claim if E is nothing and succeeds {
    every row, sum in result {
      identical(sum, row_total(self, vector, row, vector.size, zero, add, times))
    }
  }

  @pattern.check_vector_size(vector.size)
  var sums = List<V>()
  sums.reserve_exact(@shape().rows)
  @total_rows(0, @shape().rows, vector, zero, add, times, (_, take sum) => sums.push(sum))
  sums
}

fn Pattern.check_vector_size(self, size: Size) fails FactorMismatch {
  if @shape.columns != size {
    fail FactorMismatch { left: @shape, right: Shape { rows: size, columns: 1 } }
  }
}

// Passes each of the rows first..end to `emit`, with its sum. A row that's a shift of the one above
// borrows that one's columns, which are in the cache, so only its values come from memory.
inline fn Matrix.total_rows<T: Owned, U, V: Owned + Copy, E>(
  self,
  first: Int,
  end: Int,
  vector: [U],
  zero: V,
  add: fn(V, V) -> V fails E,
  times: fn(T, U) -> V fails E,
  emit: fn(Int, take V),
) fails E {
  offsets = @pattern.offsets[..]
  shifts = @pattern.shifts[..]
  var columns = @pattern.columns[..0], items = vector[..]
  for row in first..end {
    start = offsets[row]
    if row == first or shifts[row] == unrelated {
      columns = @pattern.columns[start..offsets[row + 1]]
      items = vector
    } else {
      items = items[shifts[row]..]
    }

    values = @slot_values[start..start + columns.size]
    prefetch_after(@slot_values, start, columns.size)
    var sum = copy zero
    for at, column in columns { sum = add(sum, times(values[at], items[column])) }
    emit(row, sum)
  }
}

// The processor doesn't look far enough ahead by itself, even for items that are read in order.
inline fn prefetch_after<T>(items: [T], start: Int, count: Int) {
  for offset in 0..count by 8 { items.prefetch(start + offset + 1024) }
}

// Adds matrix(row, k) times vector[k] to `zero`, for each k below `count` that the row stores.
pub spec fn row_total<T: Owned, U, V>(
  matrix: Matrix<T>,
  vector: [U],
  row: Int,
  count: Int,
  zero: V,
  add: fn(V, V) -> V,
  times: fn(T, U) -> V,
) -> V {
  require count <= vector.size
  decreases count

  if count <= 0 { return zero }
  earlier = row_total(matrix, vector, row, count - 1, zero, add, times)
  value = matrix.entry(row, count - 1) else return earlier
  add(earlier, times(value, vector[count - 1]))
}
