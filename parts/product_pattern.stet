// Finds where a product has entries. That takes no arithmetic, so it's done first, on all cores.

part of csr

type Layout {
  pattern: Pattern,

  // For each row whose terms fall just as those of the row above do, how far to the right of it.
  // The others have `unrelated`.
  reuses: List<u8>,

  // The right factor. If it was very wide, its columns have been numbered from 0 without gaps, and
  // `pattern` has those numbers too. `wide_columns` then has the column for each.
  right: Frozen<Pattern>,
  wide_columns: List<Size>?,
}

fn Layout.new(left: Pattern, right: Frozen<Pattern>) -> Layout fails FactorMismatch {
  if left.shape.columns != right.shape.rows {
    fail FactorMismatch { left: left.shape, right: right.shape }
  }

  // A table with an item for each column has to be in proportion to the factor's size.
  if right.shape.columns <= right.shape.rows + right.columns.size {
    return Layout.of(left, right, none)
  }

  var used = copy right.columns
  parallel.sort_by_int(edit used, column => column)
  used.dedup()
  columns = spread.map(right.columns, column => Size(used.partition_point(other => other < column)))
  shape = Shape { ..right.shape, columns: used.size }
  narrow = Pattern {
    shape,
    offsets: right.offsets,
    shifts: row_shifts(right.offsets, columns),
    columns,
  }

  Layout.of(left, Frozen.of(narrow), used)
}

fn Layout.of(left: Pattern, take right: Frozen<Pattern>, take wide_columns: List<Size>?) -> Layout {
  require left.shape.columns == right.shape.rows

  reuses = spread.filled_by(left.shape.rows, left.columns.size, row => reuse_of(left, right, row))
  bounds = balanced_bounds(left.offsets, part_count(estimated_terms(left, right)))

  // Each part lists the columns of the rows that it can't get from the row above.
  var offsets = List<Size>.filled(left.shape.rows + 1, 0)
  listed = spread.map_parts(edit offsets[1..], bounds, (index, edit sizes) => {
    var finder = ColumnFinder { bits: List.filled(right.shape.columns / 64 + 1, 0) }
    for at in 0..sizes.size {
      row = bounds[index] + at
      is_reused = at > 0 and reuses[row] != unrelated
      sizes[at] = if is_reused {
        sizes[at - 1]
      } else {
        finder.add_row(left.row_columns(row), right)
      }
    }

    finder.found
  })

  sizes_to_offsets(edit offsets)
  var columns = List<Size>.filled(offsets[left.shape.rows], 0)
  wanted: ProofOnly<List<Size>> = proof_only([])
  spread.parts(edit columns, slot_bounds(offsets, bounds), (index, edit part) => {
    (top, end) = (bounds[index], bounds[index + 1])
    var unread = listed[index][..]
    var row = top
    while row < end {
      next = run_end(reuses, unrelated, row, end)
      edit run = part[offsets[row] - offsets[top]..offsets[next] - offsets[top]]
      run.copy_from(unread[..run.size])
      unread = unread[run.size..]
      row = write_shifted_rows(offsets, reuses, top, next, end, edit part, wanted)
    }
  })

  shape = Shape { rows: left.shape.rows, columns: right.shape.columns }
  pattern = Pattern { shape, shifts: remaining_shifts(offsets, columns, reuses), offsets, columns }
  Layout { pattern, reuses, right, wide_columns }
}

fn estimated_terms(left: Pattern, right: Pattern) -> Int {
  left.columns.size.saturating_mul(right.columns.size / max(right.shape.rows, 1) + 1)
}

// Checking a reuse takes a step for each column of the shift, so it's only tried for small ones.
const max_reused_shift = 8

// A row's terms fall as those of the row above do if the left row is a shift of the one above, and
// each right row that it picks is the same distance from the one that was picked before.
inline fn reuse_of(left: Pattern, right: Pattern, row: Int) -> u8 {
  shift = left.shifts[row]
  if shift > max_reused_shift { return unrelated }

  var shared_distance: Int? = none
  for inner in left.row_columns(row) {
    var distance = 0
    for step in right.shifts[inner + 1 - shift..inner + 1] { distance += step }
    if distance >= unrelated or distance != (shared_distance else distance) { return unrelated }
    shared_distance = distance
  }

  u8(shared_distance else unrelated)
}

// `bits` has one for each column, and they're all clear between rows.
type ColumnFinder { bits: List<u64>, found: List<Size> = [] }

// Going through this many words of bits costs about as much as sorting one term does.
const words_per_term = 16

// Adds each column that any of these rows of `right` has, in order. Returns how many there are.
fn ColumnFinder.add_row(edit self, inners: [Size], right: Pattern) -> Size {
  var low = Int.max_value(), high = 0, terms = 0
  for inner in inners { right.offsets.prefetch(inner) }
  for inner in inners {
    columns = right.row_columns(inner)
    if columns.is_empty() { continue }
    (low, high) = (min(low, columns[0]), max(high, columns[columns.size - 1]))
    terms += columns.size
  }

  if terms == 0 { return 0 }

  before = @found.size
  (first_word, last_word) = (low >> 6, high >> 6)
  if (last_word - first_word) / words_per_term > terms {
    for inner in inners { @found.extend(right.row_columns(inner)) }
    @found.truncate(before + sort_distinct(edit @found[before..]))
    return @found.size - before
  }

  edit bits = @bits[..]
  for inner in inners {
    for column in right.row_columns(inner) { bits[column >> 6] |= u64(1) << (column & 63) }
  }

  for index in first_word..=last_word {
    var word = replace(edit bits[index], 0)
    while word != 0 {
      @found.push(index * 64 + word.trailing_zeros())
      word &= word - 1
    }
  }

  @found.size - before
}

// Sorts the columns, moves one of each to the front, and returns how many those are.
fn sort_distinct(edit columns: [Size]) -> Size {
  columns.sort()
  var count = min(columns.size, 1)
  for at in 1..columns.size {
    column = columns[at]
    is_new = column != columns[count - 1]
    columns[count] = column
    count += Int(is_new)
  }

  count
}

// Returns the product's pattern, with its real columns. `width` is the right factor's.
fn Layout.into_pattern(take self, width: Size) -> Pattern {
  used = @wide_columns else return take @pattern
  columns = spread.map(@pattern.columns, number => used[number])
  offsets = @pattern.offsets
  Pattern {
    shape: Shape { ..@pattern.shape, columns: width },
    shifts: row_shifts(offsets, columns),
    offsets,
    columns,
  }
}
