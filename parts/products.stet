part of csr

// The left factor's columns don't match the right factor's rows. A vector counts as one column.
pub data FactorMismatch { left: Shape, right: Shape }

FactorMismatch is Shown {
  fn text(self) -> Text { "can't multiply a {@left} matrix by a {@right} one" }
}

// The result has an entry at (r, c) if, for some k, this matrix has one at (r, k) and `right` has
// one at (k, c). Each such k gives the term times(left value, right value), and the terms are added
// in order of k.
pub fn Matrix.multiply<T: Owned, U: Owned, V: Owned + Copy, E>(
  self,
  right: Matrix<U>,
  add: fn(V, V) -> V fails E,
  times: fn(T, U) -> V fails E,
) -> Matrix<V> fails FactorMismatch | E {
  tested claim if E is nothing { succeeds == (@shape().columns == right.shape().rows) }
  tested claim if E is nothing and succeeds { is_product(result, self, right, add, times) }

  layout = Layout.new(@pattern, right.pattern)
  offsets = layout.pattern.offsets[..]
  var values = List<V>()
  if @first_term(right, times) is some(placeholder) {
    values.reserve_exact(layout.pattern.columns.size)
    var sums = RowSums.new(layout)
    for row in 0..@shape().rows {
      is_first = values.is_empty()
      values.grow_to(offsets[row + 1], placeholder)
      edit row_values = values[offsets[row]..]
      if is_first {
        // The first term is known already, and `times` mustn't be called for it twice.
        var known: V? = placeholder
        sums.add_up(
          layout,
          self,
          right,
          row,
          edit row_values,
          add,
          (a, b) => known.take() else times(a, b),
        )
      } else {
        sums.add_up(layout, self, right, row, edit row_values, add, times)
      }
    }
  }

  Matrix { pattern: Frozen.of(layout.into_pattern(right.shape().columns)), slot_values: values }
}

// V has no zero, so a product's first term stands in for the values that aren't known yet.
fn Matrix.first_term<T: Owned, U: Owned, V, E>(
  self,
  right: Matrix<U>,
  times: fn(T, U) -> V fails E,
) -> V? fails E {
  offsets = right.offsets()
  slot = try @columns().find_where(inner => offsets[inner] < offsets[inner + 1])
  times(@slot_values[slot], right.slot_values[offsets[@columns()[slot]]])
}

// This is Gustavson's method, which adds up one row of the result at a time. Its targets are as
// `slots.target` makes them, and count from the start of the row.
type RowSums {
  // The target of the next term in each column that the current row has.
  by_column: List<Int>,

  // Where each term in `recorded_row` goes, which the row below may be able to use again. That's a
  // place in the row, with its bits flipped if the term is the first to go there.
  by_term: List<Int> = [],
  recorded_row: Int? = none,
}

fn RowSums.new(layout: Layout) -> RowSums {
  RowSums { by_column: List.filled(layout.right.shape.columns, 0) }
}

inline fn RowSums.add_up<T: Owned, U: Owned, V: Owned + Copy, E>(
  edit self,
  layout: Layout,
  left: Matrix<T>,
  right: Matrix<U>,
  row: Int,
  edit sums: [V],
  add: fn(V, V) -> V fails E,
  times: fn(T, U) -> V fails E,
) fails E {
  if sums.is_empty() { return }

  is_recorded = layout.reuses[row] != unrelated and @recorded_row == row - 1
  (start, end) = (left.pattern.offsets[row], left.pattern.offsets[row + 1])
  (inners, offsets) = (left.columns(), right.offsets())
  if is_recorded or (layout.reuses.get(row + 1) else unrelated) != unrelated {
    if not is_recorded { @record(layout, inners[start..end], row) }
    @recorded_row = row
    var unread = @by_term[..]
    for slot in start..end {
      factors = right.slot_values[offsets[inners[slot]]..offsets[inners[slot] + 1]]
      add_recorded(edit sums, unread[..factors.size], left.slot_values[slot], factors, add, times)
      unread = unread[factors.size..]
    }

    return
  }

  @start_row(layout, row)
  edit targets = @by_column[..]
  columns = layout.right.columns[..]
  for slot in start..end {
    prefetch_rows(inners[slot..], right, columns)
    (first, last) = (offsets[inners[slot]], offsets[inners[slot] + 1])
    factors = right.slot_values[first..last]
    value = left.slot_values[slot]
    for at, column in columns[first..last] {
      target = next_target(edit targets[column])
      put(edit sums[slot_of(target)], times(value, factors[at]), is_repeat(target), add)
    }
  }
}

inline fn add_recorded<T, U, V: Owned, E>(
  edit sums: [V],
  places: [Int],
  value: T,
  factors: [U],
  add: fn(V, V) -> V fails E,
  times: fn(T, U) -> V fails E,
) fails E {
  for at, place in places {
    term = times(value, factors[at])

    // One comparison both finds a repeat and guards its index.
    if 0 <= place < sums.size { sums[place] = add(sums[place], term) } else { sums[~place] = term }
  }
}

fn RowSums.start_row(edit self, layout: Layout, row: Int) {
  for at, column in layout.pattern.row_columns(row) { @by_column[column] = slots.target(at, false) }
}

// Returns a column's target. Any later term in that column is a repeat.
inline fn next_target(edit target: Int) -> Int { replace(edit target, target | 1) }

fn RowSums.record(edit self, layout: Layout, inners: [Size], row: Int) {
  @start_row(layout, row)
  @by_term.clear()
  for inner in inners {
    for column in layout.right.row_columns(inner) {
      target = next_target(edit @by_column[column])
      @by_term.push(if is_repeat(target) { slot_of(target) } else { ~slot_of(target) })
    }
  }
}

// `upcoming` lists the rows of `right` that will be read next. If they're scattered, each one
// misses the cache for its offset and then for its entries, so those are fetched in two stages.
inline fn prefetch_rows<U: Owned>(upcoming: [Size], right: Matrix<U>, columns: [Size]) {
  if upcoming.size <= 12 { return }
  right.pattern.offsets.prefetch(upcoming[12])
  start = right.pattern.offsets[upcoming[6]]
  columns.prefetch(start)
  right.slot_values.prefetch(start)
}

// This is the textbook definition, which goes through every k of the inner dimension.
pub spec fn is_product<T: Owned, U: Owned, V: Owned>(
  product: Matrix<V>,
  left: Matrix<T>,
  right: Matrix<U>,
  add: fn(V, V) -> V,
  times: fn(T, U) -> V,
) -> Bool {
  product.shape() == Shape { rows: left.shape().rows, columns: right.shape().columns }
    and every row in 0..left.shape().rows {
      every column: Int {
        identical(
          product.entry(row, column),
          sum_of_terms(left, right, row, column, left.shape().columns, add, times),
        )
      }
    }
}

// Adds up left(row, k) times right(k, column), for each k below `count` at which both are stored.
pub spec fn sum_of_terms<T: Owned, U: Owned, V>(
  left: Matrix<T>,
  right: Matrix<U>,
  row: Int,
  column: Int,
  count: Int,
  add: fn(V, V) -> V,
  times: fn(T, U) -> V,
) -> V? {
  decreases count

  if count <= 0 { return none }
  earlier = sum_of_terms(left, right, row, column, count - 1, add, times)
  a = left.entry(row, count - 1) else return earlier
  b = right.entry(count - 1, column) else return earlier
  added_to(earlier, times(a, b), add)
}

pub spec fn added_to<V>(earlier: V?, term: V, add: fn(V, V) -> V) -> V {
  if earlier is some(sum) { add(sum, term) } else { term }
}
