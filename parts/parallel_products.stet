// Twins of the products. The ordinary ones call the arithmetic on the caller's thread, since it may
// have effects. These give each core some of the rows.

part of csr

// As `multiply`, on all cores.
pub fn Matrix.multiply_in_parallel<T: Owned, U: Owned, V: Owned + Copy, E>(
  self,
  right: Matrix<U>,
  add: pure fn(V, V) -> V fails E,
  times: pure fn(T, U) -> V fails E,
) -> Matrix<V> fails FactorMismatch | E {
  tested claim same as Matrix.multiply

  layout = Layout.new(@pattern, right.pattern)
  offsets = layout.pattern.offsets[..]
  size = layout.pattern.columns.size
  var values = if @first_term(right, times) is some(term) { placeholders(size, term) } else { [] }

  // Each part has a table as wide as the product, so it should have at least that much to do.
  terms = max(estimated_terms(@pattern, right.pattern), size)
  bounds =
    balanced_bounds(offsets, min(part_count(terms), terms / (layout.right.shape.columns + 1) + 1))
  spread.parts(edit values, slot_bounds(offsets, bounds), (index, edit part) => {
    var sums = RowSums.new(layout)
    first = offsets[bounds[index]]
    for row in bounds[index]..bounds[index + 1] {
      sums.add_up(
        layout,
        self,
        right,
        row,
        edit part[offsets[row] - first..offsets[row + 1] - first],
        add,
        times,
      )
    }
  })

  Matrix { pattern: Frozen.of(layout.into_pattern(right.shape().columns)), slot_values: values }
}

// As `multiply_vector`, on all cores.
pub fn Matrix.multiply_vector_in_parallel<T: Owned, U, V: Owned + Copy, E>(
  self,
  vector: [U],
  zero: V,
  add: pure fn(V, V) -> V fails E,
  times: pure fn(T, U) -> V fails E,
) -> List<V> fails FactorMismatch | E {
  tested claim same as Matrix.multiply_vector

  @pattern.check_vector_size(vector.size)
  var sums = placeholders(@shape().rows, zero)
  bounds = @pattern.bounds()
  spread.parts(edit sums, bounds, (index, edit part) => {
    @total_rows_in_fours(bounds[index], edit part, vector, add, times)
  }) catch _ {
    // Rows were mixed together, so this may not be the first failure.
    return @multiply_vector(vector, zero, add, times)
  }

  sums
}

// Adds each row's terms to its item of `sums`, which starts at the row `first`. An addition has to
// wait for the one before, so four rows that are shifts of each other are added up side by side.
simd fn Matrix.total_rows_in_fours<T: Owned, U, V: Owned + Copy, E>(
  self,
  first: Int,
  edit sums: [V],
  vector: [U],
  add: fn(V, V) -> V fails E,
  times: fn(T, U) -> V fails E,
) fails E {
  shifts = @pattern.shifts[first..first + sums.size]
  var view = RowView.new(vector), at = 0
  while at < sums.size {
    view.move_to(@pattern, first + at, vector)
    start = @pattern.offsets[first + at]
    if shifts.slice(at + 1, at + 4) is some(below) and below.all(shift => shift != unrelated) {
      @add_four_rows(start, edit view, below, edit sums[at..at + 4], add, times)
      at += 4
    } else {
      sums[at] = @add_row_terms(start, view, sums[at], add, times)
      at += 1
    }
  }
}

inline fn RowView.new(vector: [U]) -> RowView<U> { RowView { columns: [], items: vector } }

// The view has to be new, or at the row above.
inline fn RowView.move_to(edit self, pattern: Pattern, row: Int, vector: [U]) {
  from pattern, vector

  if @columns.is_empty() or pattern.shifts[row] == unrelated {
    @columns = pattern.row_columns(row)
    @items = vector
  } else {
    @items = @items[pattern.shifts[row]..]
  }
}

// The view is at the first row, and is left at the last. `shifts` has those of the other three.
inline fn Matrix.add_four_rows<T: Owned, U, V: Owned + Copy, E>(
  self,
  start: Int,
  edit view: RowView<U>,
  shifts: [u8],
  edit sums: [V],
  add: fn(V, V) -> V fails E,
  times: fn(T, U) -> V fails E,
) fails E {
  size = view.columns.size
  values = @slot_values[start..start + 4 * size]
  prefetch_after(@slot_values, start, values.size)
  (values_a, values_b) = (values[..size], values[size..][..size])
  (values_c, values_d) = (values[2 * size..][..size], values[3 * size..][..size])

  // These have the same size, so that one guard covers all four.
  items_d = view.items[Int(shifts[0]) + shifts[1] + shifts[2]..]
  items_c = view.items[Int(shifts[0]) + shifts[1]..][..items_d.size]
  items_b = view.items[shifts[0]..][..items_d.size]
  items_a = view.items[..items_d.size]

  var a = copy sums[0], b = copy sums[1], c = copy sums[2], d = copy sums[3]
  for at, column in view.columns {
    a = add(a, times(values_a[at], items_a[column]))
    b = add(b, times(values_b[at], items_b[column]))
    c = add(c, times(values_c[at], items_c[column]))
    d = add(d, times(values_d[at], items_d[column]))
  }

  (sums[0], sums[1], sums[2], sums[3]) = (a, b, c, d)
  view.items = items_d
}
