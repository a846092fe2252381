// Why adding up a row's terms by their targets, or by their recorded places, gives the textbook's
// sums.

part of csr

// One row of a product: the rows of `right` that it picks, and the columns that they reach.
spec data Terms { right: Pattern, inners: List<Size>, columns: List<Size> }

spec fn Layout.terms(self, left: Pattern, row: Int) -> Terms {
  Terms { right: @right, inners: left.row(row), columns: @pattern.row(row) }
}

spec fn Layout.has_factors<T: Owned, U: Owned>(self, left: Matrix<T>, right: Matrix<U>) -> Bool {
  @is_for(left.pattern)
    and identical(@right.offsets, right.pattern.offsets)
    and @right.columns.size == right.slot_values.size
}

spec fn Terms.are_valid(self) -> Bool {
  @right.has_rows(@inners)
    and is_rising(@columns)
    and identical(@columns, reached_columns(@right, @inners))
    and every column in @columns { is_reached(@right, @inners, @inners.size, column) }
}

proof fn terms_are_valid(layout: Layout, left: Pattern, row: Int) {
  require layout.is_for(left), 0 <= row < left.shape.rows
  claim layout.terms(left, row).are_valid()
}

spec fn Factors.are_for(self, terms: Terms) -> Bool {
  terms.are_valid()
    and identical(@inners, terms.inners)
    and identical(@offsets, terms.right.offsets)
    and identical(@columns, terms.right.columns)
    and @lefts.size == @inners.size
    and @rights.size == @columns.size
}

// How many inners have added their term to a column, once the first `count` and then `done` entries
// of the next have been gone through.
spec fn Terms.passed(self, count: Int, done: Int, column: Int) -> Int {
  count + Int(0 <= count < @inners.size and @right.is_among_first(@inners[count], done, column))
}

spec fn Terms.has_targets(self, targets: [Int], count: Int, done: Int) -> Bool {
  count <= @inners.size and targets.size == @right.shape.columns and every at, column in @columns {
    column < targets.size
      and targets[column]
        == 2 * at + Int(is_reached(@right, @inners, @passed(count, done, column), column))
  }
}

spec fn Places.are_for(self, terms: Terms) -> Bool {
  identical(@columns, terms.columns) and (@targets.is_empty() or terms.has_targets(@targets, 0, 0))
}

// Adds up the terms that the first `count` inners have in a column.
spec fn Terms.total<T, U, V>(
  self,
  lefts: [T],
  rights: [U],
  count: Int,
  column: Int,
  add: fn(V, V) -> V,
  times: fn(T, U) -> V,
) -> V? {
  require count <= @inners.size == lefts.size, rights.size == @right.columns.size
  decreases count
  claim (result is not none) == is_reached(@right, @inners, count, column)

  if count <= 0 { return none }
  earlier = @total(lefts, rights, count - 1, column, add, times)
  slot = @right.slot_at(@inners[count - 1], column)
  if slot == no_slot { return earlier }
  added_to(earlier, times(lefts[count - 1], rights[slot]), add)
}

spec fn Terms.has_totals<T, U, V>(
  self,
  sums: [V],
  lefts: [T],
  rights: [U],
  count: Int,
  done: Int,
  add: fn(V, V) -> V,
  times: fn(T, U) -> V,
) -> Bool {
  require count <= @inners.size == lefts.size, rights.size == @right.columns.size

  sums.size == @columns.size and every at in 0..sums.size {
    total = @total(lefts, rights, @passed(count, done, @columns[at]), @columns[at], add, times)
    total is none or identical(total, some(sums[at]))
  }
}

// A sum is none until its column has been reached.
spec fn Terms.are_started<V>(self, sums: [V?], count: Int, done: Int) -> Bool {
  count <= @inners.size and sums.size == @columns.size and every at, column in @columns {
    (sums[at] is not none) == is_reached(@right, @inners, @passed(count, done, column), column)
  }
}

spec fn Terms.has_partial_totals<T, U, V>(
  self,
  sums: [V?],
  lefts: [T],
  rights: [U],
  count: Int,
  done: Int,
  add: fn(V, V) -> V,
  times: fn(T, U) -> V,
) -> Bool {
  require count <= @inners.size == lefts.size, rights.size == @right.columns.size

  sums.size == @columns.size and every at, column in @columns {
    identical(sums[at], @total(lefts, rights, @passed(count, done, column), column, add, times))
  }
}

proof fn reach_stays(right: Pattern, inners: [Size], fewer: Int, more: Int, column: Int) {
  require fewer <= more <= inners.size, is_reached(right, inners, fewer, column)
  decreases more - fewer
  claim is_reached(right, inners, more, column)

  if fewer < more { reach_stays(right, inners, fewer, more - 1, column) }
}

// An inner's entry is in one of the row's columns, and passing it changes that column alone.
proof fn term_has_a_place(terms: Terms, index: Int, at: Int) {
  require terms.are_valid(),
    0 <= index < terms.inners.size,
    0 <= at < terms.right.row(terms.inners[index]).size

  spec slot = terms.right.offsets[terms.inners[index]] + at
  spec column = terms.right.columns[slot]
  claim index_in(terms.columns, column) != -1
    and terms.right.slot_at(terms.inners[index], column) == slot
  claim is_reached(terms.right, terms.inners, index + 1, column)

  reach_stays(terms.right, terms.inners, index + 1, terms.inners.size, column)
  reached_are_listed(terms.right, terms.inners, terms.right.shape.columns)
}

// What's recorded for an inner's term in a column.
spec fn Terms.place_of(self, index: Int, column: Int) -> Int {
  require index <= @inners.size

  at = index_in(@columns, column)
  if is_reached(@right, @inners, index, column) { at } else { -1 - at }
}

spec fn Terms.places_of(self, index: Int) -> [Int] {
  opaque

  require 0 <= index < @inners.size
  claim result.size == @right.row(@inners[index]).size
  claim every at, place in result { place == @place_of(index, @right.row(@inners[index])[at]) }

  @right.row(@inners[index]).map(column => @place_of(index, column))
}

spec fn Terms.places_from(self, index: Int) -> [Int] {
  require index >= 0
  decreases @inners.size - index

  if index >= @inners.size { [] } else { @places_of(index) + @places_from(index + 1) }
}

spec fn RowSums.is_for(self, layout: Layout, left: Pattern) -> Bool {
  @by_column.size == layout.table_size()
    and if @recorded_row is some(row) {
      identical(@by_term, layout.terms(left, row).places_from(0))
    } else {
      true
    }
}

proof fn places_are_reused(layout: Layout, left: Pattern, row: Int, index: Int) {
  require layout.is_for(left),
    0 <= row < left.shape.rows,
    layout.reuses[row] != unrelated,
    index >= 0

  spec above = layout.terms(left, row - 1)
  spec below = layout.terms(left, row)

  decreases below.inners.size - index

  claim identical(above.places_from(index), below.places_from(index))

  (right, distance) = (below.right, layout.reuses[row])
  if index >= below.inners.size { return }
  places_are_reused(layout, left, row, index + 1)
  reached_columns_move(right, above.inners, below.inners, distance)
  prove every at, place in above.places_of(index) { place == below.places_of(index)[at] } by {
    column = right.row(above.inners[index])[at]
    reach_moves(right, above.inners, below.inners, distance, index, column)
    index_moves(above.columns, below.columns, distance, column)
  }
}

spec fn Matrix.row_values(self, row: Int) -> [T] {
  require 0 <= row < @shape().rows

  @slot_values[@pattern.offsets[row]..@pattern.offsets[row + 1]]
}

// What a slot of the product should hold.
spec fn Layout.sum_at<T: Owned, U: Owned, V>(
  self,
  slot: Int,
  left: Matrix<T>,
  right: Matrix<U>,
  add: fn(V, V) -> V,
  times: fn(T, U) -> V,
) -> V? {
  opaque

  require @has_factors(left, right)

  column = @pattern.columns.get(slot) else return none
  row = row_of(@pattern.offsets, slot)
  terms = @terms(left.pattern, row)
  terms.total(left.row_values(row), right.slot_values, terms.inners.size, column, add, times)
}

// The sums are those of the slots from `first` on.
spec fn Layout.has_sums<T: Owned, U: Owned, V>(
  self,
  sums: [V],
  first: Int,
  left: Matrix<T>,
  right: Matrix<U>,
  add: fn(V, V) -> V,
  times: fn(T, U) -> V,
) -> Bool {
  require @has_factors(left, right)

  every at, sum in sums {
    identical(some(sum), @sum_at(first + at, left, right, add, times))
  }
}

proof fn totals_are_sums<T: Owned, U: Owned, V>(
  layout: Layout,
  left: Matrix<T>,
  right: Matrix<U>,
  row: Int,
  sums: [V],
  add: fn(V, V) -> V,
  times: fn(T, U) -> V,
) {
  require layout.has_factors(left, right), 0 <= row < left.shape().rows

  spec terms = layout.terms(left.pattern, row)
  spec first = layout.pattern.offsets[row]

  require terms.has_totals(
    sums,
    left.row_values(row),
    right.slot_values,
    terms.inners.size,
    0,
    add,
    times,
  )

  claim every at, sum in sums {
    identical(some(sum), layout.sum_at(first + at, left, right, add, times))
  } by {
    terms_are_valid(layout, left.pattern, row)
  }
}

// The number that a column has once its factor is narrowed, which is -1 if it's unused.
spec fn number_of(wide_columns: List<Size>?, column: Int) -> Int {
  if wide_columns is some(used) { index_in(used, column) } else { column }
}

proof fn narrowing_keeps_slots(
  narrow: Pattern,
  wide_columns: List<Size>?,
  wide: Pattern,
  row: Int,
  column: Int,
) {
  require is_narrowing(narrow, wide_columns, wide)
  claim narrow.slot_at(row, number_of(wide_columns, column)) == wide.slot_at(row, column)
}

proof fn total_is_the_textbook_sum<T: Owned, U: Owned, V>(
  layout: Layout,
  left: Matrix<T>,
  right: Matrix<U>,
  row: Int,
  column: Int,
  count: Int,
  add: fn(V, V) -> V,
  times: fn(T, U) -> V,
) {
  require is_narrowing(layout.right, layout.wide_columns, right.pattern),
    0 <= row < left.shape().rows,
    count >= 0

  spec passed = left.pattern.slot_from(row, count) - left.pattern.offsets[row]
  spec number = number_of(layout.wide_columns, column)

  decreases count

  claim identical(
    sum_of_terms(left, right, row, column, count, add, times),
    layout.terms(left.pattern, row)
      .total(left.row_values(row), right.slot_values, passed, number, add, times),
  )

  if count == 0 { return }
  total_is_the_textbook_sum(layout, left, right, row, column, count - 1, add, times)
  narrowing_keeps_slots(layout.right, layout.wide_columns, right.pattern, count - 1, column)
}

proof fn sums_make_the_product<T: Owned, U: Owned, V: Owned>(
  layout: Layout,
  product: Matrix<V>,
  left: Matrix<T>,
  right: Matrix<U>,
  add: fn(V, V) -> V,
  times: fn(T, U) -> V,
) {
  require layout.has_factors(left, right),
    layout.has_sums(product.slot_values, 0, left, right, add, times)
  require is_narrowing(layout.right, layout.wide_columns, right.pattern),
    is_narrowing(layout.pattern, layout.wide_columns, product.pattern)
  claim every row in 0..left.shape().rows {
    every column: Int {
      identical(
        product.entry(row, column),
        sum_of_terms(left, right, row, column, left.shape().columns, add, times),
      )
    }
  } by {
    total_is_the_textbook_sum(layout, left, right, row, column, left.shape().columns, add, times)
    narrowing_keeps_slots(layout.pattern, layout.wide_columns, product.pattern, row, column)
    slot = product.pattern.slot_at(row, column)
    if slot == no_slot {
      row_has_its_entries(layout.pattern, row, number_of(layout.wide_columns, column))
      reached_are_listed(layout.right, left.pattern.row(row), layout.right.shape.columns)
    }
  }
}
