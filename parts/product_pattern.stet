// Finds where a product has entries. That takes no arithmetic, so it's done first, on all cores.

part of csr

type Layout {
  pattern: Pattern,

  // For each row whose terms fall just as those of the row above do, how far to the right of it.
  // The others have `unrelated`.
  reuses: List<u8>,

  // The right factor. If it was very wide, it has been narrowed to the columns that have entries,
  // and so has `pattern`. `wide_columns` then has the real column for each of theirs.
  right: Frozen<Pattern>,
  wide_columns: List<Size>?,

  // Whether there are enough terms to pay for tables with an item for each of `right`'s columns.
  // Otherwise a row's columns are found by sorting its terms, and their places by searching.
  has_tables: Bool,
}

// Clearing this many items of a table costs about as much as sorting and placing one term does.
const columns_per_term = 256

// So does narrowing this many of a factor's rows, even if they're empty.
const rows_per_term = 32

fn Layout.new(left: Pattern, right: Frozen<Pattern>) -> Layout fails FactorMismatch {
  claim succeeds == (left.shape.columns == right.shape.rows)
  claim if succeeds {
    result.is_for(left) and is_narrowing(result.right, result.wide_columns, right)
  }

  if left.shape.columns != right.shape.rows {
    fail FactorMismatch { left: left.shape, right: right.shape }
  }

  // A table with an item for each column has to be in proportion to the factor's size.
  if right.shape.columns <= right.shape.rows + right.columns.size {
    has_tables = has_more_terms(left, right, right.shape.columns / columns_per_term)
    return Layout.of(left, right, none, has_tables)
  }

  // Narrowing sorts all of the factor's entries and copies all of its rows, which only pays if
  // there are more terms to sort.
  if not has_more_terms(left, right, max(right.columns.size, right.shape.rows / rows_per_term)) {
    return Layout.of(left, right, none, false)
  }

  used = distinct_columns(right.columns)
  Layout.of(left, Frozen.of(right.narrowed(used)), used, true)
}

fn has_more_terms(left: Pattern, right: Pattern, limit: Size) -> Bool {
  require left.shape.columns == right.shape.rows

  var terms = 0
  for inner in left.columns {
    terms += right.row_columns(inner).size
    if terms > limit { return true }
  }

  false
}

fn Layout.table_size(self) -> Size {
  if @has_tables { @right.shape.columns } else { 0 }
}

fn distinct_columns(columns: [Size]) -> List<Size> {
  claim is_rising(result) and have_same_members(result, columns)

  var used = copy columns
  parallel.sort_by_int(edit used, column => column)
  used.dedup()
  used
}

// Replaces each column by its index in `used`.
fn Pattern.narrowed(self, used: [Size]) -> Pattern {
  proved require is_rising(used), every column in @columns { used.has(column) }
  claim result.is_narrowed(self, used)

  columns = spread.map(@columns, column => Size(used.partition_point(other => other < column)))
  Pattern.new(Shape { ..@shape, columns: used.size }, @offsets, columns)
}

fn Layout.of(
  left: Pattern,
  take right: Frozen<Pattern>,
  take wide_columns: List<Size>?,
  has_tables: Bool,
) -> Layout {
  require left.shape.columns == right.shape.rows
  claim result.is_for(left)
    and identical(result.right, old right)
    and identical(result.wide_columns, old wide_columns)

  reuses = spread.filled_by(left.shape.rows, left.columns.size, row => reuse_of(left, right, row))
  pattern = product_pattern(left, right, reuses, has_tables)
  Layout { pattern, reuses, right, wide_columns, has_tables }
}

fn product_pattern(left: Pattern, right: Pattern, reuses: [u8], has_tables: Bool) -> Pattern {
  proved require are_reuses(reuses, left, right)
  claim result.is_product_of(left, right)

  shape = Shape { rows: left.shape.rows, columns: right.shape.columns }
  bounds = balanced_bounds(left.offsets, part_count(estimated_terms(left, right)))
  var offsets = List<Size>.filled(shape.rows + 1, 0)
  listed = spread.map_parts(edit offsets[1..], bounds, (index, edit sizes) => {
    invariant every end in 1..=bounds[index] {
      offsets[end] == product_row(left, right, end - 1).size
    }

    list_rows(left, right, reuses, has_tables, bounds[index], edit sizes)
  })

  sizes_to_offsets(edit offsets)
  proof product_rows_make_a_pattern(left, right, reuses, offsets)
  first_slots = slot_bounds(offsets, bounds)
  wanted: ProofOnly<List<Size>> = proof_only(product_columns(left, right, offsets))
  var columns = List<Size>.filled(offsets[shape.rows], 0)
  spread.parts(edit columns, first_slots, (index, edit part) => {
    invariant is_written(columns, wanted, 0, first_slots[index])

    write_listed_rows(
      left,
      right,
      offsets,
      reuses,
      bounds[index],
      bounds[index + 1],
      listed[index],
      edit part,
      wanted,
    )
  })

  prove identical(columns, wanted)
  pattern = Pattern { shape, shifts: remaining_shifts(offsets, columns, reuses), offsets, columns }
  prove every row in 0..shape.rows { identical(pattern.row(row), product_row(left, right, row)) }

  pattern
}

// Finds the size of each row from `top` on. Returns the columns of those that can't be made from
// the row above.
fn list_rows(
  left: Pattern,
  right: Pattern,
  reuses: [u8],
  has_tables: Bool,
  top: Size,
  edit sizes: [Size],
) -> List<Size> {
  proved require are_reuses(reuses, left, right), top + sizes.size <= left.shape.rows
  claim every at, size in sizes { size == product_row(left, right, top + at).size }
  claim identical(result, listed_rows(left, right, reuses, top, top, top + sizes.size))

  words = if has_tables { right.shape.columns / 64 + 1 } else { 0 }
  var finder = ColumnFinder { bits: List.filled(words, 0) }
  for at in 0..sizes.size {
    invariant finder.is_ready_for(right)
      and every done in 0..at { sizes[done] == product_row(left, right, top + done).size }
    invariant identical(
      finder.found + listed_rows(left, right, reuses, top, top + at, top + sizes.size),
      listed_rows(left, right, reuses, top, top, top + sizes.size),
    )

    row = top + at
    if at > 0 and reuses[row] != unrelated {
      proof reached_columns_move(right, left.row(row - 1), left.row(row), reuses[row])
      sizes[at] = sizes[at - 1]
    } else {
      sizes[at] = finder.add_row(left.row_columns(row), right)
    }
  }

  finder.found
}

// Writes the columns of the rows top..end, given what `list_rows` returned for them.
fn write_listed_rows(
  _left: Pattern,
  _right: Pattern,
  offsets: [Size],
  reuses: [u8],
  top: Size,
  end: Size,
  listed: [Size],
  edit columns: [Size],
  wanted: ProofOnly<List<Size>>,
) {
  proved require are_offsets(offsets, reuses.size, wanted.size),
    are_hints(reuses, offsets, wanted),
    has_product_rows(_left, _right, offsets, wanted)
  proved require top <= end <= reuses.size, columns.size == offsets[end] - offsets[top]
  proved require identical(listed, listed_rows(_left, _right, reuses, top, top, end))
  claim is_written(columns, wanted, offsets[top], offsets[end])

  var unread = listed[..], row = top
  while row < end {
    invariant top <= row <= end and is_written(columns, wanted, offsets[top], offsets[row])
    invariant identical(unread, listed_rows(_left, _right, reuses, top, row, end))

    next = run_end(reuses, unrelated, row, end)
    proof run_is_listed(_left, _right, reuses, offsets, wanted, top, row, next, end)
    size = offsets[next] - offsets[row]
    columns[offsets[row] - offsets[top]..offsets[next] - offsets[top]].copy_from(unread[..size])
    unread = unread[size..]
    row = write_shifted_rows(offsets, reuses, top, next, end, edit columns, wanted)
    proof reused_rows_are_not_listed(_left, _right, reuses, top, next, row, end)
  }
}

fn estimated_terms(left: Pattern, right: Pattern) -> Int {
  left.columns.size.saturating_mul(right.columns.size / max(right.shape.rows, 1) + 1)
}

// Checking a reuse takes a step for each column of the shift, so it's only tried for small ones.
const max_reused_shift = 8

// A row's terms fall as those of the row above do if the left row is a shift of the one above, and
// each right row that it picks is the same distance from the one that was picked before.
inline fn reuse_of(left: Pattern, right: Pattern, row: Int) -> u8 {
  proved require 0 <= row < left.shape.rows, left.shape.columns == right.shape.rows
  claim is_reuse(left, right, row, result)

  shift = left.shifts[row]
  if shift > max_reused_shift { return unrelated }

  proof shifted_row_is_moved(left, row)
  var shared_distance: u8? = none
  for at, inner in left.row_columns(row) {
    invariant if shared_distance is some(shared) {
      every done in 0..at {
        right.has_moved_row(left.row(row - 1)[done], left.row(row)[done], shared)
      }
    } else {
      at == 0
    }

    distance = right.distance_down(inner - shift, inner)
    if distance == unrelated or distance != (shared_distance else distance) { return unrelated }
    shared_distance = distance
  }

  shared_distance else unrelated
}

// How far a row is to the right of one above it, or `unrelated` if their shifts don't say.
inline fn Pattern.distance_down(self, above: Size, below: Size) -> u8 {
  proved require above <= below < @shape.rows
  claim result == unrelated or @has_moved_row(above, below, result)

  var distance = 0
  for at, step in @shifts[above + 1..below + 1] {
    invariant distance >= unrelated or is_moved(@row(above), @row(above + at), distance)

    distance += step
  }

  u8(min(distance, unrelated))
}

// Returns the product's pattern, with the real columns of the right factor.
fn Layout.into_pattern(take self, right: Pattern) -> Pattern {
  proved require is_narrowing(@right, @wide_columns, right),
    @pattern.shape.columns == @right.shape.columns
  claim is_narrowing((old self).pattern, (old self).wide_columns, result)
    and result.shape.columns == right.shape.columns

  used = @wide_columns else return take @pattern
  columns = spread.map(@pattern.columns, number => used[number])
  Pattern.new(Shape { ..@pattern.shape, columns: right.shape.columns }, @pattern.offsets, columns)
}
