part of csr

// The left factor's columns don't match the right factor's rows. A vector counts as one column.
pub data FactorMismatch { left: Shape, right: Shape }

FactorMismatch is Shown {
  fn text(self) -> Text { "can't multiply a {@left} matrix by a {@right} one" }
}

// The result has an entry at (r, c) if, for some k, this matrix has one at (r, k) and `right` has
// one at (k, c). Each such k gives the term times(left value, right value), and the terms are added
// in order of k.
pub fn Matrix.multiply<T: Owned, U: Owned, V: Owned + Copy, E>(
  self,
  right: Matrix<U>,
  add: fn(V, V) -> V fails E,
  times: fn(T, U) -> V fails E,
) -> Matrix<V> fails FactorMismatch | E {
  claim if E is nothing { succeeds == (@shape().columns == right.shape().rows) }
  claim if E is nothing and succeeds { is_product(result, self, right, add, times) }

  layout = Layout.new(@pattern, right.pattern)
  values = layout.add_up_all(self, right, add, times)
  spec planned = layout
  product = Matrix { pattern: Frozen.of(layout.into_pattern(right.pattern)), slot_values: values }
  proof if E is nothing {
    sums_make_the_product(planned, product, self, right, add, times)
  }

  product
}

fn Layout.add_up_all<T: Owned, U: Owned, V: Owned + Copy, E>(
  self,
  left: Matrix<T>,
  right: Matrix<U>,
  add: fn(V, V) -> V fails E,
  times: fn(T, U) -> V fails E,
) -> List<V> fails E {
  proved require @has_factors(left, right)
  claim if succeeds { result.size == @pattern.columns.size }
  claim if E is nothing and succeeds { @has_sums(result, 0, left, right, add, times) }

  (top, index) = @first_term(left.pattern) else return []
  placeholder = first_term_of(left, right, top, index, times)
  offsets = @pattern.offsets[..]
  var values = List<V>(), sums = RowSums.new(self)
  values.reserve_exact(@pattern.columns.size)
  values.grow_to(offsets[top + 1], placeholder)
  sums.add_up_first(self, left, right, top, index, edit values, add, times)
  for row in top + 1..@pattern.shape.rows {
    invariant values.size == offsets[row] and sums.is_for(self, left.pattern)
    invariant if E is nothing { @has_sums(values, 0, left, right, add, times) }

    values.grow_to(offsets[row + 1], placeholder)
    sums.add_up(self, left, right, row, edit values[offsets[row]..], add, times)
  }

  values
}

// V has no zero, so a product's first term stands in for the values that aren't known yet. This
// returns its row, and the index of its entry in that row of the left factor.
fn Layout.first_term(self, left: Pattern) -> (Size, Size)? {
  proved require @is_for(left)
  claim if result is some((row, index)) {
    row < @pattern.shape.rows and @pattern.offsets[row] == 0 and @terms(left, row).start_at(index)
  } else {
    @pattern.columns.is_empty()
  }

  if @pattern.columns.is_empty() { return none }
  row = @pattern.offsets.partition_point(offset => offset == 0) - 1
  spec terms = @terms(left, row)
  proof terms_are_valid(self, left, row)
  prove is_reached(@right, terms.inners, terms.inners.size, terms.columns[0])
  for index, inner in left.row_columns(row) {
    invariant every column: Int { not is_reached(@right, terms.inners, index, column) }

    prove terms.inners[index] == inner
    if @right.offsets[inner] < @right.offsets[inner + 1] { return (row, index) }
  }

  never
}

inline fn first_term_of<T: Owned, U: Owned, V, E>(
  left: Matrix<T>,
  right: Matrix<U>,
  row: Size,
  index: Size,
  times: fn(T, U) -> V fails E,
) -> V fails E {
  slot = left.pattern.offsets[row] + index
  times(
    left.slot_values[slot],
    right.slot_values[right.pattern.offsets[left.pattern.columns[slot]]],
  )
}

// This is Gustavson's method, which adds up one row of the result at a time. Its targets are as
// `slots.target` makes them, and count from the start of the row.
type RowSums {
  // The target of the next term in each column that the current row has.
  by_column: List<Int>,

  // Where each term in `recorded_row` goes, which the row below may be able to use again. That's a
  // place in the row, with its bits flipped if the term is the first to go there.
  by_term: List<Int> = [],
  recorded_row: Int? = none,
}

fn RowSums.new(layout: Layout) -> RowSums {
  RowSums { by_column: List.filled(layout.right.shape.columns, 0) }
}

inline fn RowSums.add_up<T: Owned, U: Owned, V: Owned + Copy, E>(
  edit self,
  layout: Layout,
  left: Matrix<T>,
  right: Matrix<U>,
  row: Int,
  edit sums: [V],
  add: fn(V, V) -> V fails E,
  times: fn(T, U) -> V fails E,
) fails E {
  proved require layout.has_factors(left, right), @is_for(layout, left.pattern)
  proved require 0 <= row < left.shape().rows, sums.size == layout.pattern.row(row).size
  claim @is_for(layout, left.pattern)
  claim if E is nothing {
    layout.has_sums(sums, layout.pattern.offsets[row], left, right, add, times)
  }

  if sums.is_empty() { return }

  terms: ProofOnly<Terms> = proof_only(layout.terms(left.pattern, row))
  proof terms_are_valid(layout, left.pattern, row)
  factors = Factors.new(layout, left, right, row)
  is_recorded = layout.reuses[row] != unrelated and @recorded_row == row - 1
  if is_recorded or (layout.reuses.get(row + 1) else unrelated) != unrelated {
    proof if is_recorded { places_are_reused(layout, left.pattern, row, 0) }
    if not is_recorded {
      start_row(edit @by_column, layout.pattern.row_columns(row), terms)
      record(edit @by_term, edit @by_column, layout.right, factors.inners, terms)
    }

    @recorded_row = row
    factors.add_all_recorded(edit sums, @by_term, terms, add, times)
  } else {
    start_row(edit @by_column, layout.pattern.row_columns(row), terms)
    factors.add_from(0, edit sums, edit @by_column, terms, add, times)
  }

  proof if E is nothing { totals_are_sums(layout, left, right, row, sums, add, times) }
}

// As `add_up`, for the row with the product's first term, which is at `index`. Each sum has that
// term already, and `times` mustn't be called for it twice.
fn RowSums.add_up_first<T: Owned, U: Owned, V: Owned + Copy, E>(
  edit self,
  layout: Layout,
  left: Matrix<T>,
  right: Matrix<U>,
  row: Size,
  index: Size,
  edit sums: [V],
  add: fn(V, V) -> V fails E,
  times: fn(T, U) -> V fails E,
) fails E {
  proved require layout.has_factors(left, right), @is_for(layout, left.pattern)
  proved require row < left.shape().rows,
    sums.size == layout.pattern.row(row).size,
    layout.terms(left.pattern, row).start_at(index)
  claim @is_for(layout, left.pattern)
  claim if E is nothing and are_first_terms(old sums, left, right, row, index, times) {
    layout.has_sums(sums, layout.pattern.offsets[row], left, right, add, times)
  }

  terms: ProofOnly<Terms> = proof_only(layout.terms(left.pattern, row))
  proof terms_are_valid(layout, left.pattern, row)
  factors = Factors.new(layout, left, right, row)
  start_row(edit @by_column, layout.pattern.row_columns(row), terms)
  proof term_has_a_place(terms, index, 0)
  _ = next_target(edit @by_column[factors.columns[factors.offsets[factors.inners[index]]]])
  factors.add_scattered(index, 1, edit sums, edit @by_column, terms, add, times)
  factors.add_from(index + 1, edit sums, edit @by_column, terms, add, times)
  proof if E is nothing and are_first_terms(old sums, left, right, row, index, times) {
    totals_are_sums(layout, left, right, row, sums, add, times)
  }
}

// One row of the left factor, and the flat lists of the right one.
type Factors<T, U> { inners: [Size], lefts: [T], offsets: [Size], columns: [Size], rights: [U] }

inline fn Factors.new<T: Owned, U: Owned>(
  layout: Layout,
  left: Matrix<T>,
  right: Matrix<U>,
  row: Size,
) -> Factors<T, U> {
  from layout, left, right
  proved require layout.has_factors(left, right), row < left.shape().rows
  claim result.are_for(layout.terms(left.pattern, row))
  claim identical(result.lefts, left.row_values(row))
    and identical(result.rights, right.slot_values)

  proof terms_are_valid(layout, left.pattern, row)
  (start, end) = (left.pattern.offsets[row], left.pattern.offsets[row + 1])
  Factors {
    inners: left.pattern.columns[start..end],
    lefts: left.slot_values[start..end],
    offsets: layout.right.offsets,
    columns: layout.right.columns,
    rights: right.slot_values,
  }
}

// Adds the terms of the left row's entries, from the one at `first` on.
inline fn Factors.add_from<T, U, V: Owned + Copy, E>(
  self,
  first: Size,
  edit sums: [V],
  edit targets: [Int],
  terms: ProofOnly<Terms>,
  add: fn(V, V) -> V fails E,
  times: fn(T, U) -> V fails E,
) fails E {
  proved require @are_for(terms),
    first <= @inners.size,
    sums.size == terms.columns.size,
    terms.has_targets(targets, first, 0)
  claim if E is nothing and terms.has_totals(old sums, @lefts, @rights, first, 0, add, times) {
    terms.has_totals(sums, @lefts, @rights, @inners.size, 0, add, times)
  }

  for index in first..@inners.size {
    invariant terms.has_targets(targets, index, 0)
    invariant if E is nothing
        and terms.has_totals(old sums, @lefts, @rights, first, 0, add, times) {
      terms.has_totals(sums, @lefts, @rights, index, 0, add, times)
    }

    @prefetch_after(index)
    @add_scattered(index, 0, edit sums, edit targets, terms, add, times)
  }
}

// Adds the terms of the left row's entry at `index`, apart from the first `done`.
inline fn Factors.add_scattered<T, U, V: Owned + Copy, E>(
  self,
  index: Size,
  done: Size,
  edit sums: [V],
  edit targets: [Int],
  terms: ProofOnly<Terms>,
  add: fn(V, V) -> V fails E,
  times: fn(T, U) -> V fails E,
) fails E {
  proved require @are_for(terms), index < @inners.size, done <= terms.right.row(@inners[index]).size
  proved require sums.size == terms.columns.size, terms.has_targets(targets, index, done)
  claim if succeeds { terms.has_targets(targets, index + 1, 0) }
  claim if E is nothing and terms.has_totals(old sums, @lefts, @rights, index, done, add, times) {
    terms.has_totals(sums, @lefts, @rights, index + 1, 0, add, times)
  }

  (first, last) = (@offsets[@inners[index]] + done, @offsets[@inners[index] + 1])
  value = @lefts[index]
  rights = @rights[first..last]
  for at, column in @columns[first..last] {
    invariant terms.has_targets(targets, index, done + at)
    invariant if E is nothing
        and terms.has_totals(old sums, @lefts, @rights, index, done, add, times) {
      terms.has_totals(sums, @lefts, @rights, index, done + at, add, times)
    }

    proof term_has_a_place(terms, index, done + at)
    target = next_target(edit targets[column])
    prove slot_of(target) == index_in(terms.columns, column)
      and is_repeat(target) == is_reached(terms.right, terms.inners, index, column)
    put(edit sums[slot_of(target)], times(value, rights[at]), is_repeat(target), add)
  }
}

inline fn Factors.add_all_recorded<T, U, V: Owned, E>(
  self,
  edit sums: [V],
  places: [Int],
  terms: ProofOnly<Terms>,
  add: fn(V, V) -> V fails E,
  times: fn(T, U) -> V fails E,
) fails E {
  proved require @are_for(terms),
    sums.size == terms.columns.size,
    identical(places, terms.places_from(0))
  claim if E is nothing {
    terms.has_totals(sums, @lefts, @rights, @inners.size, 0, add, times)
  }

  var unread = places[..]
  for index, inner in @inners {
    invariant identical(unread, terms.places_from(index))
    invariant if E is nothing {
      terms.has_totals(sums, @lefts, @rights, index, 0, add, times)
    }

    count = @offsets[inner + 1] - @offsets[inner]
    prove identical(unread, terms.places_of(index) + terms.places_from(index + 1))
    @add_recorded(index, edit sums, unread[..count], terms, add, times)
    unread = unread[count..]
  }
}

inline fn Factors.add_recorded<T, U, V: Owned, E>(
  self,
  index: Size,
  edit sums: [V],
  places: [Int],
  terms: ProofOnly<Terms>,
  add: fn(V, V) -> V fails E,
  times: fn(T, U) -> V fails E,
) fails E {
  proved require @are_for(terms),
    index < @inners.size,
    sums.size == terms.columns.size,
    identical(places, terms.places_of(index))
  claim if E is nothing and terms.has_totals(old sums, @lefts, @rights, index, 0, add, times) {
    terms.has_totals(sums, @lefts, @rights, index + 1, 0, add, times)
  }

  first = @offsets[@inners[index]]
  value = @lefts[index]
  rights = @rights[first..first + places.size]
  for at, place in places {
    invariant if E is nothing
        and terms.has_totals(old sums, @lefts, @rights, index, 0, add, times) {
      terms.has_totals(sums, @lefts, @rights, index, at, add, times)
    }

    proof term_has_a_place(terms, index, at)
    term = times(value, rights[at])

    // One comparison both finds a repeat and guards its index.
    if 0 <= place < sums.size { sums[place] = add(sums[place], term) } else { sums[~place] = term }
  }
}

fn start_row(edit targets: [Int], columns: [Size], terms: ProofOnly<Terms>) {
  proved require terms.are_valid(),
    identical(columns, terms.columns),
    targets.size == terms.right.shape.columns
  claim terms.has_targets(targets, 0, 0)

  for at, column in columns {
    invariant every done in 0..at { targets[columns[done]] == 2 * done }

    targets[column] = slots.target(at, false)
  }
}

// Returns a column's target. Any later term in that column is a repeat.
inline fn next_target(edit target: Int) -> Int {
  claim result == old target and target == 2 * slot_of(result) + 1

  replace(edit target, target | 1)
}

fn record(
  edit places: List<Int>,
  edit targets: [Int],
  right: Pattern,
  inners: [Size],
  terms: ProofOnly<Terms>,
) {
  proved require terms.are_valid(),
    identical(right, terms.right),
    identical(inners, terms.inners),
    terms.has_targets(targets, 0, 0)
  claim identical(places, terms.places_from(0))

  places.clear()
  for index, inner in inners {
    invariant terms.has_targets(targets, index, 0)
      and identical(places + terms.places_from(index), terms.places_from(0))

    spec before = places
    for at, column in right.row_columns(inner) {
      invariant terms.has_targets(targets, index, at)
        and identical(places, before + terms.places_of(index)[..at])

      proof term_has_a_place(terms, index, at)
      target = next_target(edit targets[column])
      place = if is_repeat(target) { slot_of(target) } else { ~slot_of(target) }
      prove place == terms.places_of(index)[at]
      places.push(place)
    }

    prove identical(places, before + terms.places_of(index))
  }
}

// If the right rows that will be read next are scattered, each one misses the cache for its offset
// and then for its entries, so those are fetched in two stages.
inline fn Factors.prefetch_after(self, index: Size) {
  if index + 12 >= @inners.size { return }
  @offsets.prefetch(@inners[index + 12])
  start = @offsets[@inners[index + 6]]
  @columns.prefetch(start)
  @rights.prefetch(start)
}

// This is the textbook definition, which goes through every k of the inner dimension.
pub spec fn is_product<T: Owned, U: Owned, V: Owned>(
  product: Matrix<V>,
  left: Matrix<T>,
  right: Matrix<U>,
  add: fn(V, V) -> V,
  times: fn(T, U) -> V,
) -> Bool {
  product.shape() == Shape { rows: left.shape().rows, columns: right.shape().columns }
    and every row in 0..left.shape().rows {
      every column: Int {
        identical(
          product.entry(row, column),
          sum_of_terms(left, right, row, column, left.shape().columns, add, times),
        )
      }
    }
}

// Adds up left(row, k) times right(k, column), for each k below `count` at which both are stored.
pub spec fn sum_of_terms<T: Owned, U: Owned, V>(
  left: Matrix<T>,
  right: Matrix<U>,
  row: Int,
  column: Int,
  count: Int,
  add: fn(V, V) -> V,
  times: fn(T, U) -> V,
) -> V? {
  decreases count

  if count <= 0 { return none }
  earlier = sum_of_terms(left, right, row, column, count - 1, add, times)
  a = left.entry(row, count - 1) else return earlier
  b = right.entry(count - 1, column) else return earlier
  added_to(earlier, times(a, b), add)
}

pub spec fn added_to<V>(earlier: V?, term: V, add: fn(V, V) -> V) -> V {
  if earlier is some(sum) { add(sum, term) } else { term }
}
