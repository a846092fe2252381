// A row of a product has the columns that are reached: those in any row of the right factor that
// the left one's row picks. The picked rows are called its inners.

part of csr

spec fn Pattern.has_rows(self, inners: [Size]) -> Bool {
  is_rising(inners) and every inner in inners { inner < @shape.rows }
}

// Whether any of the first `count` inners has the column.
spec fn is_reached(right: Pattern, inners: [Size], count: Int, column: Int) -> Bool {
  require count <= inners.size
  decreases count
  claim if result { 0 <= column < right.shape.columns }

  count > 0
    and (right.slot_at(inners[count - 1], column) != no_slot
      or is_reached(right, inners, count - 1, column))
}

// The same, counting the first `done` entries of the next inner too.
spec fn is_reached_within(
  right: Pattern,
  inners: [Size],
  count: Int,
  done: Int,
  column: Int,
) -> Bool {
  require 0 <= count < inners.size

  is_reached(right, inners, count, column) or right.is_among_first(inners[count], done, column)
}

spec fn Pattern.is_among_first(self, row: Int, count: Int, column: Int) -> Bool {
  slot = @slot_at(row, column)
  slot != no_slot and slot < @offsets[row] + count
}

spec fn reached_below(right: Pattern, inners: [Size], limit: Int) -> [Size] {
  decreases limit

  if limit <= 0 { return [] }
  earlier = reached_below(right, inners, limit - 1)
  if is_reached(right, inners, inners.size, limit - 1) {
    earlier + [Size(limit - 1)]
  } else {
    earlier
  }
}

spec fn reached_columns(right: Pattern, inners: [Size]) -> [Size] {
  reached_below(right, inners, right.shape.columns)
}

spec fn product_row(left: Pattern, right: Pattern, row: Int) -> [Size] {
  reached_columns(right, left.row(row))
}

spec fn Pattern.is_product_of(self, left: Pattern, right: Pattern) -> Bool {
  @shape == Shape { rows: left.shape.rows, columns: right.shape.columns }
    and every row in 0..@shape.rows { identical(@row(row), product_row(left, right, row)) }
}

proof fn reached_are_listed(right: Pattern, inners: [Size], limit: Int) {
  require 0 <= limit <= 1 << 56

  spec columns = reached_below(right, inners, limit)

  decreases limit

  claim is_rising(columns) and every column in columns {
    column < limit and is_reached(right, inners, inners.size, column)
  }

  claim every column in 0..limit {
    if is_reached(right, inners, inners.size, column) { index_in(columns, column) != -1 }
  }

  if limit > 0 { reached_are_listed(right, inners, limit - 1) }
}

proof fn unreached_are_skipped(right: Pattern, inners: [Size], start: Int, end: Int) {
  require start <= end,
    every column in start..end { not is_reached(right, inners, inners.size, column) }
  decreases end - start
  claim identical(reached_below(right, inners, end), reached_below(right, inners, start))

  if start < end { unreached_are_skipped(right, inners, start, end - 1) }
}

spec fn have_same_members(a: [Size], b: [Size]) -> Bool {
  (every column in a { b.has(column) }) and every column in b { a.has(column) }
}

spec fn term_columns(right: Pattern, inners: [Size], count: Int) -> [Size] {
  require count <= inners.size
  decreases count

  if count <= 0 {
    []
  } else {
    term_columns(right, inners, count - 1) + right.row(inners[count - 1])
  }
}

proof fn row_has_its_entries(pattern: Pattern, row: Int, column: Int) {
  spec slot = pattern.slot_at(row, column)
  claim index_in(pattern.row(row), column)
    == if slot == no_slot { -1 } else { slot - pattern.offsets[row] }
}

proof fn terms_are_reached(right: Pattern, inners: [Size], count: Int, column: Size) {
  require count <= inners.size
  decreases count
  claim term_columns(right, inners, count).has(column) == is_reached(right, inners, count, column)

  if count <= 0 { return }
  terms_are_reached(right, inners, count - 1, column)
}

proof fn distinct_terms_are_reached(right: Pattern, inners: [Size], columns: [Size]) {
  require is_rising(columns), have_same_members(columns, term_columns(right, inners, inners.size))
  claim identical(columns, reached_columns(right, inners))

  reached = reached_columns(right, inners)
  reached_are_listed(right, inners, right.shape.columns)
  prove every column in columns { reached.has(column) } by {
    terms_are_reached(right, inners, inners.size, column)
  }

  rising_lists_agree(columns, reached)
}

spec fn ColumnFinder.is_ready_for(self, right: Pattern) -> Bool {
  (@bits.is_empty() or right.shape.columns <= 64 * @bits.size) and every word in @bits { word == 0 }
}

spec fn has_bit(word: u64, place: Int) -> Bool {
  opaque

  0 <= place < 64 and (word >> place) & 1 == 1
}

// The word at `index` has a bit for each reached column, except in its first `done` places.
spec fn has_marks(word: u64, index: Int, right: Pattern, inners: [Size], done: Int) -> Bool {
  every place in 0..64 {
    has_bit(word, place)
      == (place >= done and is_reached(right, inners, inners.size, 64 * index + place))
  }
}

proof fn bit_is_set(word: u64, set: Size) {
  require set < 64
  claim every place in 0..64 {
    has_bit(word | (u64(1) << set), place) == (place == set or has_bit(word, place))
  } by bits
}

proof fn lowest_bit_is_cleared(word: u64) {
  require word != 0

  spec lowest = word.trailing_zeros()
  claim 0 <= lowest < 64 and has_bit(word, lowest) by bits
  claim every place in 0..64 { place >= lowest or not has_bit(word, place) } by bits
  claim every place in 0..64 {
    has_bit(word & u64(word - 1), place) == (place > lowest and has_bit(word, place))
  } by bits
}

proof fn lowest_mark_is_next(word: u64, index: Size, right: Pattern, inners: [Size], done: Int) {
  require word != 0, done >= 0, has_marks(word, index, right, inners, done)

  spec place = word.trailing_zeros()
  spec column = 64 * index + place
  claim place < 64
    and column < right.shape.columns
    and has_marks(word & u64(word - 1), index, right, inners, place + 1)
  claim identical(
    reached_below(right, inners, column + 1),
    reached_below(right, inners, 64 * index + done) + [Size(column)],
  )

  lowest_bit_is_cleared(word)

  unreached_are_skipped(right, inners, 64 * index + done, column)
}

proof fn shifted_row_is_moved(pattern: Pattern, row: Int) {
  require 0 <= row < pattern.shape.rows, pattern.shifts[row] != unrelated
  claim row > 0 and is_moved(pattern.row(row - 1), pattern.row(row), pattern.shifts[row])
}

spec fn Pattern.has_moved_row(self, above: Int, below: Int, distance: Int) -> Bool {
  opaque

  is_moved(@row(above), @row(below), distance)
}

// Each row in `below` is this far to the right of its fellow in `above`.
spec fn Pattern.has_moved_rows(self, above: [Size], below: [Size], distance: Int) -> Bool {
  below.size == above.size
    and every at in 0..below.size { @has_moved_row(above[at], below[at], distance) }
}

spec fn is_reuse(left: Pattern, right: Pattern, row: Int, distance: u8) -> Bool {
  distance == unrelated
    or (row > 0 and right.has_moved_rows(left.row(row - 1), left.row(row), distance))
}

spec fn are_reuses(reuses: [u8], left: Pattern, right: Pattern) -> Bool {
  left.shape.columns == right.shape.rows
    and reuses.size == left.shape.rows
    and every row, distance in reuses { is_reuse(left, right, row, distance) }
}

proof fn index_moves(above: [Size], below: [Size], distance: Int, column: Int) {
  require is_moved(above, below, distance), is_rising(above)
  claim index_in(below, column + distance) == index_in(above, column)
}

proof fn reach_moves(
  right: Pattern,
  above: [Size],
  below: [Size],
  distance: Int,
  count: Int,
  column: Int,
) {
  require right.has_moved_rows(above, below, distance), count <= above.size
  decreases count
  claim is_reached(right, below, count, column + distance)
    == is_reached(right, above, count, column)

  if count <= 0 { return }
  reach_moves(right, above, below, distance, count - 1, column)
}

proof fn reached_below_moves(
  right: Pattern,
  above: [Size],
  below: [Size],
  distance: u8,
  limit: Int,
) {
  require right.has_moved_rows(above, below, distance),
    limit <= right.shape.columns,
    limit + distance >= 0
  decreases limit + distance
  claim is_moved(
    reached_below(right, above, limit),
    reached_below(right, below, limit + distance),
    distance,
  )

  if limit + distance <= 0 { return }
  reached_below_moves(right, above, below, distance, limit - 1)
  reach_moves(right, above, below, distance, above.size, limit - 1)
}

proof fn reached_columns_move(right: Pattern, above: [Size], below: [Size], distance: u8) {
  require right.has_moved_rows(above, below, distance)
  claim is_moved(reached_columns(right, above), reached_columns(right, below), distance)

  reached_below_moves(right, above, below, distance, right.shape.columns)
  unreached_are_skipped(right, below, right.shape.columns, right.shape.columns + distance)
}

// The columns of all the product's rows, given their offsets.
spec fn product_columns(left: Pattern, right: Pattern, offsets: [Size]) -> [Size] {
  opaque

  range_list(0, offsets.last() else 0).map(slot => {
    row = row_of(offsets, slot)
    product_row(left, right, row).get(slot - (offsets.get(row) else 0)) else 0
  })
}

spec fn has_product_rows(left: Pattern, right: Pattern, offsets: [Size], columns: [Size]) -> Bool {
  every row in 0..offsets.size - 1 {
    identical(row_in(offsets, columns, row), product_row(left, right, row))
  }
}

proof fn product_rows_make_a_pattern(left: Pattern, right: Pattern, reuses: [u8], offsets: [Size]) {
  require are_reuses(reuses, left, right),
    offsets.size == reuses.size + 1,
    are_offsets(offsets, reuses.size, offsets[reuses.size])
  require every end in 1..offsets.size {
    offsets[end] - offsets[end - 1] == product_row(left, right, end - 1).size
  }

  spec columns = product_columns(left, right, offsets)
  claim is_pattern(Shape { rows: left.shape.rows, columns: right.shape.columns }, offsets, columns)
  claim has_product_rows(left, right, offsets, columns) and are_hints(reuses, offsets, columns)

  prove every slot, column in columns { column < right.shape.columns } by {
    reached_are_listed(right, left.row(row_of(offsets, slot)), right.shape.columns)
  }

  prove every row in 0..reuses.size { increases(columns, offsets[row], offsets[row + 1]) } by {
    reached_are_listed(right, left.row(row), right.shape.columns)
  }

  prove has_product_rows(left, right, offsets, columns)
  prove every row, distance in reuses {
    if distance != unrelated { is_shifted(offsets, columns, row, distance) }
  } by {
    reached_columns_move(right, left.row(row - 1), left.row(row), distance)
  }
}

// The columns of those rows in row..end that a part which starts at `top` can't reuse.
spec fn listed_rows(
  left: Pattern,
  right: Pattern,
  reuses: [u8],
  top: Int,
  row: Int,
  end: Int,
) -> [Size] {
  require 0 <= row, end <= reuses.size
  decreases end - row

  if row >= end { return [] }
  later = listed_rows(left, right, reuses, top, row + 1, end)
  if row == top or reuses[row] == unrelated { product_row(left, right, row) + later } else { later }
}

proof fn run_is_listed(
  left: Pattern,
  right: Pattern,
  reuses: [u8],
  offsets: [Size],
  columns: [Size],
  top: Int,
  row: Int,
  next: Int,
  end: Int,
) {
  require are_offsets(offsets, reuses.size, columns.size),
    has_product_rows(left, right, offsets, columns)
  require 0 <= row <= next <= end <= reuses.size,
    every other in row..next { other == top or reuses[other] == unrelated }
  decreases next - row
  claim identical(
    listed_rows(left, right, reuses, top, row, end),
    columns[offsets[row]..offsets[next]] + listed_rows(left, right, reuses, top, next, end),
  )

  if row < next {
    run_is_listed(left, right, reuses, offsets, columns, top, row + 1, next, end)
  }
}

proof fn reused_rows_are_not_listed(
  left: Pattern,
  right: Pattern,
  reuses: [u8],
  top: Int,
  row: Int,
  next: Int,
  end: Int,
) {
  require 0 <= top < row <= next <= end <= reuses.size,
    every other in row..next { reuses[other] != unrelated }
  decreases next - row
  claim identical(
    listed_rows(left, right, reuses, top, row, end),
    listed_rows(left, right, reuses, top, next, end),
  )

  if row < next {
    reused_rows_are_not_listed(left, right, reuses, top, row + 1, next, end)
  }
}

spec fn Layout.is_for(self, left: Pattern) -> Bool {
  are_reuses(@reuses, left, @right) and @pattern.is_product_of(left, @right)
}

// Each of this pattern's columns is the index in `used` of the wide one's.
spec fn Pattern.is_narrowed(self, wide: Pattern, used: [Size]) -> Bool {
  identical(@offsets, wide.offsets)
    and @shape.columns == used.size
    and @columns.size == wide.columns.size
    and every slot in 0..@columns.size { used[@columns[slot]] == wide.columns[slot] }
}

// As `is_narrowed`, except that with no `wide_columns` the two patterns are the same.
spec fn is_narrowing(narrow: Pattern, wide_columns: List<Size>?, wide: Pattern) -> Bool {
  used = wide_columns else return identical(narrow, wide)
  is_rising(used)
    and narrow.is_narrowed(wide, used)
    and every column in used { column < wide.shape.columns }
}
