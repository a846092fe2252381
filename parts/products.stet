part of csr

// The left factor's columns don't match the right factor's rows. A vector counts as one column.
pub data FactorMismatch { left: Shape, right: Shape }

FactorMismatch is Shown {
  fn text(self) -> Text { "can't multiply a {@left} matrix by a {@right} one" }
}

// The result has an entry at (r, c) if, for some k, this matrix has one at (r, k) and `right` has
// one at (k, c). Each such k gives the term times(left value, right value), and the terms are added
// in order of k.
pub fn Matrix.multiply<T: Owned, U: Owned, V: Owned + Copy, E>(
  self,
  right: Matrix<U>,
  add: fn(V, V) -> V fails E,
  times: fn(T, U) -> V fails E,
) -> Matrix<V> fails FactorMismatch | E {
  claim if E is nothing { succeeds == (@shape().columns == right.shape().rows) }
  claim if E is nothing and succeeds { is_product(result, self, right, add, times) }

  layout = Layout.new(@pattern, right.pattern)
  values = layout.add_up_rows(self, right, 0, @shape().rows, add, times)
  spec planned = layout
  product = Matrix { pattern: Frozen.of(layout.into_pattern(right.pattern)), slot_values: values }
  proof if E is nothing {
    sums_make_the_product(planned, product, self, right, add, times)
  }

  product
}

// As `multiply`, on all cores.
pub fn Matrix.multiply_in_parallel<T: Owned, U: Owned, V: Owned + Copy, E>(
  self,
  right: Matrix<U>,
  add: pure fn(V, V) -> V fails E,
  times: pure fn(T, U) -> V fails E,
) -> Matrix<V> fails FactorMismatch | E {
  claim if E is nothing { succeeds == (@shape().columns == right.shape().rows) }
  claim if E is nothing and succeeds { is_product(result, self, right, add, times) }
  tested claim same as Matrix.multiply

  layout = Layout.new(@pattern, right.pattern)
  values = layout.add_up_in_parallel(self, right, add, times)
  spec planned = layout
  product = Matrix { pattern: Frozen.of(layout.into_pattern(right.pattern)), slot_values: values }
  proof if E is nothing {
    sums_make_the_product(planned, product, self, right, add, times)
  }

  product
}

// Returns the values of the rows top..end.
fn Layout.add_up_rows<T: Owned, U: Owned, V: Owned + Copy, E>(
  self,
  left: Matrix<T>,
  right: Matrix<U>,
  top: Size,
  end: Size,
  add: fn(V, V) -> V fails E,
  times: fn(T, U) -> V fails E,
) -> List<V> fails E {
  proved require @has_factors(left, right), top <= end <= @pattern.shape.rows
  claim if succeeds { result.size == @pattern.offsets[end] - @pattern.offsets[top] }
  claim if E is nothing and succeeds {
    @has_sums(result, @pattern.offsets[top], left, right, add, times)
  }

  offsets = @pattern.offsets[..]
  var values = List<V>(), sums = RowSums<V>.new(self)
  values.reserve_exact(offsets[end] - offsets[top])
  for row in top..end {
    // The rows above this one are finished.
    invariant values.size == offsets[row] - offsets[top] and sums.is_for(self, left.pattern)
    invariant if E is nothing { @has_sums(values, offsets[top], left, right, add, times) }

    sums.add_up(self, left, right, row, edit values, add, times)
  }

  values
}

fn Layout.add_up_in_parallel<T: Owned, U: Owned, V: Owned + Copy, E>(
  self,
  left: Matrix<T>,
  right: Matrix<U>,
  add: pure fn(V, V) -> V fails E,
  times: pure fn(T, U) -> V fails E,
) -> List<V> fails E {
  proved require @has_factors(left, right)
  claim if succeeds { result.size == @pattern.columns.size }
  claim if E is nothing and succeeds { @has_sums(result, 0, left, right, add, times) }

  bounds = @bounds_for(estimated_terms(left.pattern, right.pattern))
  if bounds.size == 2 {
    return @add_up_rows(left, right, 0, @pattern.shape.rows, add, times)
  }

  // Each part makes a list of its own, since one list would have to be full before they began.
  parts = parallel.filled_by(bounds.size - 1, index => {
    @try_rows(left, right, bounds[index], bounds[index + 1], add, times)
  })

  var values = List<V>()
  values.reserve_exact(@pattern.columns.size)
  for index, part in take parts {
    invariant values.size == @pattern.offsets[bounds[index]]

    // If a part failed, the ordinary code finds the failure to report.
    values.append(part else return @add_up_rows(left, right, 0, @pattern.shape.rows, add, times))
  }

  values
}

fn Layout.try_rows<T: Owned, U: Owned, V: Owned + Copy, E>(
  self,
  left: Matrix<T>,
  right: Matrix<U>,
  top: Size,
  end: Size,
  add: fn(V, V) -> V fails E,
  times: fn(T, U) -> V fails E,
) -> List<V>? {
  proved require @has_factors(left, right), top <= end <= @pattern.shape.rows
  claim if result is some(values) { values.size == @pattern.offsets[end] - @pattern.offsets[top] }
  claim if E is nothing and result is some(values) {
    @has_sums(values, @pattern.offsets[top], left, right, add, times)
  }

  @add_up_rows(left, right, top, end, add, times) catch _ { return none }
}

// Each part has a table of its own, so it should have at least that much to do.
fn Layout.bounds_for(self, terms: Int) -> List<Int> {
  claim are_bounds(result, @pattern.shape.rows)

  steps = max(terms, @pattern.columns.size)
  balanced_bounds(@pattern.offsets, min(part_count(steps) - 1, steps / (@table_size() + 1)) + 1)
}

// This is Gustavson's method, which adds up one row of the result at a time. Its targets are as
// `slots.target` makes them, and count from the start of the row.
type RowSums<V: Owned> {
  // The target of the next term in each column that the current row has. It's empty if the layout
  // has no tables.
  by_column: List<Int>,

  // The current row's sums. V has no zero, so each is none until it gets a term.
  partial: List<V?> = [],

  // Where each term in `recorded_row` goes, which the row below may be able to use again. That's a
  // place in the row, with its bits flipped if the term is the first to go there.
  by_term: List<Int> = [],
  recorded_row: Int? = none,
}

fn RowSums.new(layout: Layout) -> RowSums<V> {
  RowSums { by_column: List.filled(layout.table_size(), 0) }
}

// Adds a row's values to the end of `values`.
inline fn RowSums.add_up<V: Owned + Copy, T: Owned, U: Owned, E>(
  edit self,
  layout: Layout,
  left: Matrix<T>,
  right: Matrix<U>,
  row: Int,
  edit values: List<V>,
  add: fn(V, V) -> V fails E,
  times: fn(T, U) -> V fails E,
) fails E {
  proved require layout.has_factors(left, right), @is_for(layout, left.pattern)
  proved require 0 <= row < left.shape().rows
  claim @is_for(layout, left.pattern)
  claim if succeeds {
    values.size == old values.size + layout.pattern.row(row).size
      and (old values).is_prefix_of(values)
  }

  claim if E is nothing {
    layout.has_sums(values[old values.size..], layout.pattern.offsets[row], left, right, add, times)
  }

  (columns, start) = (layout.pattern.row_columns(row), values.size)
  if columns.is_empty() { return }

  terms: ProofOnly<Terms> = proof_only(layout.terms(left.pattern, row))
  factors = Factors.new(layout, left, right, row)
  if layout.has_tables and layout.reuses[row] != unrelated and columns.size <= start {
    if @recorded_row == row - 1 {
      proof places_are_reused(layout, left.pattern, row, 0)
    } else {
      start_row(edit @by_column, columns, terms)
      record(edit @by_term, edit @by_column, layout.right, factors.inners, terms)
    }

    @recorded_row = row

    // The row above is as long as this one, and its values are the placeholders.
    values.append(copy values[start - columns.size..])
    factors.add_all_recorded(edit values[start..], @by_term, terms, add, times)
  } else {
    if layout.has_tables { start_row(edit @by_column, columns, terms) }
    @partial.clear()
    @partial.grow_to(columns.size, none)
    factors.add_all_scattered(
      edit @partial,
      Places { columns, targets: @by_column },
      terms,
      add,
      times,
    )
    move_sums(edit @partial, edit values)
  }

  proof if E is nothing {
    totals_are_sums(layout, left, right, row, values[start..], add, times)
  }
}

inline fn move_sums<V: Owned>(edit sums: [V?], edit values: List<V>) {
  proved require every sum in sums { sum is not none }
  claim values.size == old values.size + sums.size and (old values).is_prefix_of(values)
  claim every at, sum in old sums { identical(sum, some(values[old values.size + at])) }

  for at in 0..sums.size { values.push(sums[at].take() else never) }
}

// One row of the left factor, and the flat lists of the right one.
type Factors<T, U> { inners: [Size], lefts: [T], offsets: [Size], columns: [Size], rights: [U] }

inline fn Factors.new<T: Owned, U: Owned>(
  layout: Layout,
  left: Matrix<T>,
  right: Matrix<U>,
  row: Size,
) -> Factors<T, U> {
  from layout, left, right
  proved require layout.has_factors(left, right), row < left.shape().rows
  claim result.are_for(layout.terms(left.pattern, row))
  claim identical(result.lefts, left.row_values(row))
    and identical(result.rights, right.slot_values)

  proof terms_are_valid(layout, left.pattern, row)
  (start, end) = (left.pattern.offsets[row], left.pattern.offsets[row + 1])
  Factors {
    inners: left.pattern.columns[start..end],
    lefts: left.slot_values[start..end],
    offsets: layout.right.offsets,
    columns: layout.right.columns,
    rights: right.slot_values,
  }
}

// A row's columns, and the target for each of them if there's a table.
type Places { columns: [Size], targets: [Int] }

// Where a column is in the row.
inline fn Places.of(self, column: Size, terms: ProofOnly<Terms>) -> Int {
  proved require terms.are_valid(), @are_for(terms), index_in(terms.columns, column) != -1
  claim result == index_in(terms.columns, column)

  if @targets.is_empty() {
    @columns.partition_point(other => other < column)
  } else {
    slot_of(@targets[column])
  }
}

inline fn Factors.add_all_scattered<T, U, V: Owned, E>(
  self,
  edit sums: [V?],
  places: Places,
  terms: ProofOnly<Terms>,
  add: fn(V, V) -> V fails E,
  times: fn(T, U) -> V fails E,
) fails E {
  proved require @are_for(terms), sums.size == terms.columns.size, places.are_for(terms)
  proved require every sum in sums { sum is none }
  claim if succeeds { terms.are_started(sums, @inners.size, 0) }
  claim if E is nothing {
    terms.has_partial_totals(sums, @lefts, @rights, @inners.size, 0, add, times)
  }

  for index in 0..@inners.size {
    invariant terms.are_started(sums, index, 0)
    invariant if E is nothing {
      terms.has_partial_totals(sums, @lefts, @rights, index, 0, add, times)
    }

    @prefetch_rows(index)
    @add_scattered(index, edit sums, places, terms, add, times)
  }
}

// Adds the terms of the left row's entry at `index`.
inline fn Factors.add_scattered<T, U, V: Owned, E>(
  self,
  index: Size,
  edit sums: [V?],
  places: Places,
  terms: ProofOnly<Terms>,
  add: fn(V, V) -> V fails E,
  times: fn(T, U) -> V fails E,
) fails E {
  proved require @are_for(terms), index < @inners.size
  proved require places.are_for(terms), terms.are_started(sums, index, 0)
  claim if succeeds { terms.are_started(sums, index + 1, 0) }
  claim if E is nothing
      and terms.has_partial_totals(old sums, @lefts, @rights, index, 0, add, times) {
    terms.has_partial_totals(sums, @lefts, @rights, index + 1, 0, add, times)
  }

  (first, last) = (@offsets[@inners[index]], @offsets[@inners[index] + 1])
  value = @lefts[index]
  rights = @rights[first..last]
  for at, column in @columns[first..last] {
    invariant terms.are_started(sums, index, at)
    invariant if E is nothing
        and terms.has_partial_totals(old sums, @lefts, @rights, index, 0, add, times) {
      terms.has_partial_totals(sums, @lefts, @rights, index, at, add, times)
    }

    proof term_has_a_place(terms, index, at)
    place = places.of(column, terms)
    term = times(value, rights[at])
    if edit sums[place] is some(sum) {
      add_term(edit sum, term, add)
    } else {
      sums[place] = some(term)
    }
  }
}

inline fn Factors.add_all_recorded<T, U, V: Owned, E>(
  self,
  edit sums: [V],
  places: [Int],
  terms: ProofOnly<Terms>,
  add: fn(V, V) -> V fails E,
  times: fn(T, U) -> V fails E,
) fails E {
  proved require @are_for(terms),
    sums.size == terms.columns.size,
    identical(places, terms.places_from(0))
  claim if E is nothing {
    terms.has_totals(sums, @lefts, @rights, @inners.size, 0, add, times)
  }

  var unread = places[..]
  for index, inner in @inners {
    invariant identical(unread, terms.places_from(index))

    count = @offsets[inner + 1] - @offsets[inner]
    @add_recorded(index, edit sums, unread[..count], terms, add, times)
    unread = unread[count..]
  }
}

inline fn Factors.add_recorded<T, U, V: Owned, E>(
  self,
  index: Size,
  edit sums: [V],
  places: [Int],
  terms: ProofOnly<Terms>,
  add: fn(V, V) -> V fails E,
  times: fn(T, U) -> V fails E,
) fails E {
  proved require @are_for(terms),
    index < @inners.size,
    sums.size == terms.columns.size,
    identical(places, terms.places_of(index))
  claim if E is nothing and terms.has_totals(old sums, @lefts, @rights, index, 0, add, times) {
    terms.has_totals(sums, @lefts, @rights, index + 1, 0, add, times)
  }

  first = @offsets[@inners[index]]
  value = @lefts[index]
  rights = @rights[first..first + places.size]
  for at, place in places {
    invariant if E is nothing
        and terms.has_totals(old sums, @lefts, @rights, index, 0, add, times) {
      terms.has_totals(sums, @lefts, @rights, index, at, add, times)
    }

    proof term_has_a_place(terms, index, at)
    term = times(value, rights[at])

    // One comparison both finds a repeat and guards its index.
    if 0 <= place < sums.size { add_term(edit sums[place], term, add) } else { sums[~place] = term }
  }
}

fn start_row(edit targets: [Int], columns: [Size], terms: ProofOnly<Terms>) {
  proved require terms.are_valid(),
    identical(columns, terms.columns),
    targets.size == terms.right.shape.columns
  claim terms.has_targets(targets, 0, 0)

  for at, column in columns { targets[column] = slots.target(at, false) }
}

// Returns a column's target. Any later term in that column is a repeat.
inline fn next_target(edit target: Int) -> Int {
  claim result == old target and target == 2 * slot_of(result) + 1

  replace(edit target, target | 1)
}

fn record(
  edit places: List<Int>,
  edit targets: [Int],
  right: Pattern,
  inners: [Size],
  terms: ProofOnly<Terms>,
) {
  proved require terms.are_valid(),
    identical(right, terms.right),
    identical(inners, terms.inners),
    terms.has_targets(targets, 0, 0)
  claim identical(places, terms.places_from(0))

  places.clear()
  for index, inner in inners {
    invariant terms.has_targets(targets, index, 0)
      and identical(places + terms.places_from(index), terms.places_from(0))

    spec before = places
    for at, column in right.row_columns(inner) {
      invariant terms.has_targets(targets, index, at)
        and identical(places, before + terms.places_of(index)[..at])

      proof term_has_a_place(terms, index, at)
      target = next_target(edit targets[column])
      place = if is_repeat(target) { slot_of(target) } else { ~slot_of(target) }
      places.push(place)
    }
  }
}

// If the right rows that will be read next are scattered, each one misses the cache for its offset
// and then for its entries. So the offset is asked for this many rows early, and the entries half
// as many, by when the offset has arrived.
const rows_ahead = 12

inline fn Factors.prefetch_rows(self, index: Size) {
  if index + rows_ahead >= @inners.size { return }
  @offsets.prefetch(@inners[index + rows_ahead])
  start = @offsets[@inners[index + rows_ahead / 2]]
  @columns.prefetch(start)
  @rights.prefetch(start)
}

// This is the textbook definition, which goes through every k of the inner dimension.
pub spec fn is_product<T: Owned, U: Owned, V: Owned>(
  product: Matrix<V>,
  left: Matrix<T>,
  right: Matrix<U>,
  add: fn(V, V) -> V,
  times: fn(T, U) -> V,
) -> Bool {
  product.shape() == Shape { rows: left.shape().rows, columns: right.shape().columns }
    and every row in 0..left.shape().rows {
      every column: Int {
        identical(
          product.entry(row, column),
          sum_of_terms(left, right, row, column, left.shape().columns, add, times),
        )
      }
    }
}

// Adds up left(row, k) times right(k, column), for each k below `count` at which both are stored.
pub spec fn sum_of_terms<T: Owned, U: Owned, V>(
  left: Matrix<T>,
  right: Matrix<U>,
  row: Int,
  column: Int,
  count: Int,
  add: fn(V, V) -> V,
  times: fn(T, U) -> V,
) -> V? {
  decreases count

  if count <= 0 { return none }
  earlier = sum_of_terms(left, right, row, column, count - 1, add, times)
  a = left.entry(row, count - 1) else return earlier
  b = right.entry(count - 1, column) else return earlier
  added_to(earlier, times(a, b), add)
}

pub spec fn added_to<V>(earlier: V?, term: V, add: fn(V, V) -> V) -> V {
  if earlier is some(sum) { add(sum, term) } else { term }
}
