// Twins of the products. The ordinary ones call the arithmetic on the caller's thread, since it may
// have effects. These give each core some of the rows.

part of csr

// As `multiply`, on all cores.
pub fn Matrix.multiply_in_parallel<T: Owned, U: Owned, V: Owned + Copy, E>(
  self,
  right: Matrix<U>,
  add: pure fn(V, V) -> V fails E,
  times: pure fn(T, U) -> V fails E,
) -> Matrix<V> fails FactorMismatch | E {
  claim if E is nothing { succeeds == (@shape().columns == right.shape().rows) }
  claim if E is nothing and succeeds { is_product(result, self, right, add, times) }
  tested claim same as Matrix.multiply

  layout = Layout.new(@pattern, right.pattern)
  values = layout.add_up_in_parallel(self, right, add, times)
  spec planned = layout
  product = Matrix { pattern: Frozen.of(layout.into_pattern(right.pattern)), slot_values: values }
  proof if E is nothing {
    sums_make_the_product(planned, product, self, right, add, times)
  }

  product
}

fn Layout.add_up_in_parallel<T: Owned, U: Owned, V: Owned + Copy, E>(
  self,
  left: Matrix<T>,
  right: Matrix<U>,
  add: pure fn(V, V) -> V fails E,
  times: pure fn(T, U) -> V fails E,
) -> List<V> fails E {
  proved require @has_factors(left, right)
  claim if succeeds { result.size == @pattern.columns.size }
  claim if E is nothing and succeeds { @has_sums(result, 0, left, right, add, times) }

  bounds = @bounds_for(estimated_terms(left.pattern, right.pattern))
  if bounds.size == 2 {
    return @add_up_rows(left, right, 0, @pattern.shape.rows, add, times)
  }

  // Each part makes a list of its own, since one list would have to be full before they began.
  parts = parallel.filled_by(bounds.size - 1, index => {
    @try_rows(left, right, bounds[index], bounds[index + 1], add, times)
  })

  var values = List<V>()
  values.reserve_exact(@pattern.columns.size)
  for index, part in take parts {
    invariant values.size == @pattern.offsets[bounds[index]]

    // If a part failed, the ordinary code finds the failure to report.
    values.append(part else return @add_up_rows(left, right, 0, @pattern.shape.rows, add, times))
  }

  values
}

fn Layout.try_rows<T: Owned, U: Owned, V: Owned + Copy, E>(
  self,
  left: Matrix<T>,
  right: Matrix<U>,
  top: Size,
  end: Size,
  add: fn(V, V) -> V fails E,
  times: fn(T, U) -> V fails E,
) -> List<V>? {
  proved require @has_factors(left, right), top <= end <= @pattern.shape.rows
  claim if result is some(values) { values.size == @pattern.offsets[end] - @pattern.offsets[top] }
  claim if E is nothing and result is some(values) {
    @has_sums(values, @pattern.offsets[top], left, right, add, times)
  }

  @add_up_rows(left, right, top, end, add, times) catch _ { return none }
}

// Each part has a table of its own, so it should have at least that much to do.
fn Layout.bounds_for(self, terms: Int) -> List<Int> {
  claim are_bounds(result, @pattern.shape.rows)

  steps = max(terms, @pattern.columns.size)
  balanced_bounds(@pattern.offsets, min(part_count(steps) - 1, steps / (@table_size() + 1)) + 1)
}

// As `multiply_vector`, on all cores.
pub fn Matrix.multiply_vector_in_parallel<T: Owned, U, V: Owned + Copy, E>(
  self,
  vector: [U],
  zero: V,
  add: pure fn(V, V) -> V fails E,
  times: pure fn(T, U) -> V fails E,
) -> List<V> fails FactorMismatch | E {
  claim if E is nothing { succeeds == (@shape().columns == vector.size) }
  claim if succeeds { result.size == @shape().rows }
  claim if E is nothing and succeeds { are_row_totals(result, 0, self, vector, zero, add, times) }
  tested claim same as Matrix.multiply_vector

  @pattern.check_vector_size(vector.size)

  // Parts have to be joined, which pays if their rows can be added up in fours. But a loop that may
  // fail joins its results anyway, and on one core, which is too slow if the rows are short.
  is_by_row = if @pattern.is_worth_streaming() {
    not @pattern.is_mostly_shifted()
  } else {
    E is nothing
  }

  if is_by_row {
    return spread.filled_by(@shape().rows, @shape().rows + @entry_count(), row => {
      @total_row(row, vector, zero, add, times)
    })
  }

  // Rows were mixed together, so a part's failure may not be the first.
  @try_total_parts(vector, zero, add, times) else @multiply_vector(vector, zero, add, times)
}

simd fn Pattern.is_mostly_shifted(self) -> Bool {
  @shifts.count(shift => shift != unrelated) > @shape.rows / 2
}

// Each part makes a list of its own. One list would have to be full before they began, and all that
// there is to fill it with is `zero`, which may be large. Returns none if any part fails.
fn Matrix.try_total_parts<T: Owned, U, V: Owned + Copy, E>(
  self,
  vector: [U],
  zero: V,
  add: pure fn(V, V) -> V fails E,
  times: pure fn(T, U) -> V fails E,
) -> List<V>? {
  proved require vector.size == @shape().columns
  claim if result is some(sums) { sums.size == @shape().rows }
  claim if E is nothing and result is some(sums) {
    are_row_totals(sums, 0, self, vector, zero, add, times)
  }

  bounds = @pattern.bounds()
  parts = spread.filled_by(bounds.size - 1, @entry_count(), index => {
    (top, end) = (bounds[index], bounds[index + 1])
    some(@total_rows_in_fours(top, end, vector, zero, add, times)) catch _ { none }
  })

  if parts.any(part => part is none) { return none }
  spread.joined(@shape().rows, row => {
    index = bounds.partition_point(top => top <= row) - 1
    (parts[index] else never)[row - bounds[index]..]
  })
}

// Returns the sums of the rows top..end. An addition has to wait for the one before, so four rows
// that are shifts of each other are added up side by side.
simd fn Matrix.total_rows_in_fours<T: Owned, U, V: Owned + Copy, E>(
  self,
  top: Size,
  end: Size,
  vector: [U],
  zero: V,
  add: fn(V, V) -> V fails E,
  times: fn(T, U) -> V fails E,
) -> List<V> fails E {
  proved require vector.size == @shape().columns, top <= end <= @shape().rows
  claim if succeeds { result.size == end - top }
  claim if E is nothing and succeeds { are_row_totals(result, top, self, vector, zero, add, times) }

  shifts = @pattern.shifts[top..end]
  var sums = List<V>(), view = RowView.new(vector), at = 0
  sums.reserve_exact(shifts.size)
  while at < shifts.size {
    view.move_to(@pattern, top + at, vector)
    if shifts.slice(at + 1, at + 4) is some(below) and below.all(shift => shift != unrelated) {
      sums.extend(@add_four_rows(top + at, edit view, vector, zero, add, times))
      at += 4
    } else {
      proof if E is nothing {
        view_makes_the_total(self, vector, top + at, view, zero, add, times)
      }

      sums.push(@add_row_terms(@pattern.offsets[top + at], view, zero, add, times))
      at += 1
    }
  }

  sums
}

inline fn RowView.new(vector: [U]) -> RowView<U> { RowView { columns: [], items: vector } }

// The view has to be new, or at the row above.
inline fn RowView.move_to(edit self, pattern: Pattern, row: Int, vector: [U]) {
  from pattern, vector
  proved require 0 <= row < pattern.shape.rows, vector.size == pattern.shape.columns
  proved require @columns.is_empty() or @is_at(pattern, row - 1, vector)
  claim @is_at(pattern, row, vector)

  if @columns.is_empty() or pattern.shifts[row] == unrelated {
    @columns = pattern.row_columns(row)
    @items = vector
  } else {
    @items = @items[pattern.shifts[row]..]
  }
}

// The view is at the row `top`, and is left at the last of the four.
inline fn Matrix.add_four_rows<T: Owned, U, V: Owned + Copy, E>(
  self,
  top: Size,
  edit view: RowView<U>,
  _vector: [U],
  zero: V,
  add: fn(V, V) -> V fails E,
  times: fn(T, U) -> V fails E,
) -> [V; 4] fails E {
  proved require top + 4 <= @shape().rows, view.is_at(@pattern, top, _vector)
  proved require every row in top + 1..top + 4 { @pattern.shifts[row] != unrelated }
  claim if succeeds { view.is_at(@pattern, top + 3, _vector) }
  claim if E is nothing and succeeds {
    are_row_totals(result, top, self, _vector, zero, add, times)
  }

  (start, shifts) = (@pattern.offsets[top], @pattern.shifts[top + 1..top + 4])
  spec view_b = view.moved(shifts[0])
  spec view_c = view_b.moved(shifts[1])
  proof view_follows_shift(@pattern, _vector, top + 3, view_c)
  spec view_d = view_c.moved(shifts[2])

  size = view.columns.size
  values = @slot_values[start..start + 4 * size]
  prefetch_after(@slot_values, start, values.size)
  (values_a, values_b) = (values[..size], values[size..][..size])
  (values_c, values_d) = (values[2 * size..][..size], values[3 * size..][..size])

  // These have the same size, so that one guard covers all four.
  items_d = view.items[Int(shifts[0]) + shifts[1] + shifts[2]..]
  items_c = view.items[Int(shifts[0]) + shifts[1]..][..items_d.size]
  items_b = view.items[shifts[0]..][..items_d.size]
  items_a = view.items[..items_d.size]

  var a = copy zero, b = copy zero, c = copy zero, d = copy zero
  for at, column in view.columns {
    invariant if E is nothing {
      identical(a, view.total(@slot_values, start, at, zero, add, times))
        and identical(b, view_b.total(@slot_values, start + size, at, zero, add, times))
        and identical(c, view_c.total(@slot_values, start + 2 * size, at, zero, add, times))
        and identical(d, view_d.total(@slot_values, start + 3 * size, at, zero, add, times))
    }

    a = add(a, times(values_a[at], items_a[column]))
    b = add(b, times(values_b[at], items_b[column]))
    c = add(c, times(values_c[at], items_c[column]))
    d = add(d, times(values_d[at], items_d[column]))
  }

  proof if E is nothing {
    view_makes_the_total(self, _vector, top, view, zero, add, times)
    view_makes_the_total(self, _vector, top + 1, view_b, zero, add, times)
    view_makes_the_total(self, _vector, top + 2, view_c, zero, add, times)
    view_makes_the_total(self, _vector, top + 3, view_d, zero, add, times)
  }

  view.items = items_d
  [a, b, c, d]
}
