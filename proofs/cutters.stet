// Why the cutters of blocks, chosen rows and stacks pick the right slots.

part of csr

spec fn Frame.distance(self, source: Int) -> Int {
  if @placement is :moved(distances) { distances.get(source) else 0 } else { 0 }
}

spec fn Frame.moves(self, source: Int, distance: Int) -> Bool {
  0 <= source < @sources.size
    and @placement is :moved(distances)
    and distances.get(source) == distance
}

// The source is moved to where all of its columns are inside the shape.
spec fn Frame.holds(self, source: Int) -> Bool {
  @moves(source, @distance(source))
    and 0 <= @distance(source) <= @shape.columns - @sources[source].shape.columns
}

// The slots start..end are in one row of a source that's moved.
spec fn Frame.has_span(self, source: Int, row: Int, start: Int, end: Int) -> Bool {
  @moves(source, @distance(source))
    and 0 <= row < @sources[source].shape.rows
    and @sources[source].offsets[row] <= start <= end <= @sources[source].offsets[row + 1]
}

spec fn Frame.whole_row(self, source: Int, row: Int) -> [Pick] {
  pattern = @sources.get(source) else return []
  if 0 <= row < pattern.shape.rows {
    picks_in(source, pattern.offsets[row], pattern.offsets[row + 1])
  } else {
    []
  }
}

proof fn span_has_entries(frame: Frame, source: Int, row: Int, start: Int, end: Int, column: Int) {
  require frame.has_span(source, row, start, end)

  spec slot = frame.sources[source].slot_at(row, column - frame.distance(source))
  claim identical(
    frame.pick_at(picks_in(source, start, end), column),
    if start <= slot < end { some(Pick { source, slot }) } else { none },
  )
}

// The spans are the same part of a shifted row, and of the row above.
proof fn spans_are_moved(
  frame: Frame,
  source: Int,
  row: Int,
  above_start: Int,
  above_end: Int,
  start: Int,
  end: Int,
) {
  require frame.has_span(source, row, start, end), row > 0

  spec pattern = frame.sources[source]

  require pattern.shifts[row] != unrelated
  require start - above_start == end - above_end == pattern.offsets[row] - pattern.offsets[row - 1]

  claim frame.are_moved(
    picks_in(source, above_start, above_end),
    picks_in(source, start, end),
    pattern.shifts[row],
  )
}

proof fn whole_row_is_cut(frame: Frame, source: Int, row: Int) {
  require frame.holds(source), 0 <= row < frame.sources[source].shape.rows

  spec shift = frame.sources[source].shifts[row]
  claim frame.is_row(frame.whole_row(source, row))
  claim shift == unrelated
    or (row > 0
      and frame.are_moved(frame.whole_row(source, row - 1), frame.whole_row(source, row), shift))
}

proof fn whole_row_has_entries(frame: Frame, source: Int, row: Int, column: Int) {
  require frame.holds(source)

  spec pattern = frame.sources[source]
  claim identical(
    frame.pick_at(frame.whole_row(source, row), column),
    pick_of(source, pattern, row, column - frame.distance(source)),
  )

  if 0 <= row < pattern.shape.rows {
    span_has_entries(frame, source, row, pattern.offsets[row], pattern.offsets[row + 1], column)
  }
}

// The row's first slot that's at or after a column, or else the end of the row.
spec fn Pattern.slot_from(self, row: Int, column: Int) -> Int {
  opaque

  claim if 0 <= row < @shape.rows {
    @offsets[row] <= result <= @offsets[row + 1]
      and (result == @offsets[row] or @columns[result - 1] < column)
      and (result == @offsets[row + 1] or @columns[result] >= column)
  }

  if not (0 <= row < @shape.rows) { return 0 }
  columns = @columns[@offsets[row]..@offsets[row + 1]]
  @offsets[row] + (columns.find_where(other => other >= column) else columns.size)
}

// The row's entries to the left of `edge` would still be there if they moved this far.
spec fn Pattern.has_clearance(self, row: Int, edge: Int, clearance: Int) -> Bool {
  0 <= row < @shape.rows
    and every slot in @offsets[row]..@slot_from(row, edge) { @columns[slot] + clearance < edge }
}

proof fn edge_stays(pattern: Pattern, row: Int, edge: Int) {
  require 0 < row < pattern.shape.rows, pattern.shifts[row] != unrelated
  require pattern.has_clearance(row - 1, edge, pattern.shifts[row])

  spec size = pattern.offsets[row] - pattern.offsets[row - 1]
  claim pattern.slot_from(row, edge) == pattern.slot_from(row - 1, edge) + size

  shift_moves_each_slot(pattern.offsets, pattern.columns, row, pattern.shifts[row])
}

// The first row of a block in a vertical stack.
spec fn top_of(blocks: [Frozen<Pattern>], index: Int) -> Int {
  require index <= blocks.size
  decreases index
  claim result >= 0

  if index <= 0 { 0 } else { top_of(blocks, index - 1) + blocks[index - 1].shape.rows }
}

// The first column of a block in a horizontal stack.
spec fn left_of(blocks: [Frozen<Pattern>], index: Int) -> Int {
  require index <= blocks.size
  decreases index
  claim result >= 0

  if index <= 0 { 0 } else { left_of(blocks, index - 1) + blocks[index - 1].shape.columns }
}

// As `vertical_entry`, for the first `count` blocks.
spec fn vertical_pick(blocks: [Frozen<Pattern>], count: Int, row: Int, column: Int) -> Pick? {
  require count <= blocks.size
  decreases count

  if count <= 0 { return none }
  top = top_of(blocks, count - 1)
  if row < top {
    vertical_pick(blocks, count - 1, row, column)
  } else {
    pick_of(count - 1, blocks[count - 1], row - top, column)
  }
}

// As `horizontal_entry`, for the first `count` blocks.
spec fn horizontal_pick(blocks: [Frozen<Pattern>], count: Int, row: Int, column: Int) -> Pick? {
  require count <= blocks.size
  decreases count

  if count <= 0 { return none }
  left = left_of(blocks, count - 1)
  if column < left {
    horizontal_pick(blocks, count - 1, row, column)
  } else {
    pick_of(count - 1, blocks[count - 1], row, column - left)
  }
}

spec fn are_halves<T: Owned>(
  blocks: [Matrix<T>],
  patterns: [Frozen<Pattern>],
  values: [[T]],
) -> Bool {
  patterns.size == blocks.size and values.size == blocks.size and every index in 0..blocks.size {
    identical(patterns[index], blocks[index].pattern)
      and identical(values[index], blocks[index].values())
  }
}

proof fn vertical_picks_are_entries<T: Owned>(
  blocks: [Matrix<T>],
  patterns: [Frozen<Pattern>],
  values: [[T]],
  count: Int,
) {
  require are_halves(blocks, patterns, values), 0 <= count <= blocks.size
  decreases count
  claim total_rows(blocks[..count]) == top_of(patterns, count)
  claim every row: Int, column: Int {
    identical(
      vertical_entry(blocks[..count], row, column),
      picked(vertical_pick(patterns, count, row, column), values),
    )
  }

  if count == 0 { return }
  vertical_picks_are_entries(blocks, patterns, values, count - 1)
}

proof fn horizontal_picks_are_entries<T: Owned>(
  blocks: [Matrix<T>],
  patterns: [Frozen<Pattern>],
  values: [[T]],
  count: Int,
) {
  require are_halves(blocks, patterns, values), 0 <= count <= blocks.size
  decreases count
  claim total_columns(blocks[..count]) == left_of(patterns, count)
  claim every row: Int, column: Int {
    identical(
      horizontal_entry(blocks[..count], row, column),
      picked(horizontal_pick(patterns, count, row, column), values),
    )
  }

  if count == 0 { return }
  horizontal_picks_are_entries(blocks, patterns, values, count - 1)
}

proof fn vertical_pick_is_in_its_block(
  blocks: [Frozen<Pattern>],
  tops: [Int],
  count: Int,
  row: Int,
  column: Int,
) {
  require tops.size == blocks.size + 1,
    are_bounds(tops, tops[blocks.size]),
    0 <= count <= blocks.size
  require every at, top in tops { top == top_of(blocks, at) }

  spec index = part_of(tops, row)

  decreases count

  claim identical(
    vertical_pick(blocks, count, row, column),
    if 0 <= row < tops[count] {
      pick_of(index, blocks[index], row - tops[index], column)
    } else {
      none
    },
  )

  if count > 0 {
    vertical_pick_is_in_its_block(blocks, tops, count - 1, row, column)
  }
}

spec fn Frame.is_side_by_side(self) -> Bool {
  every index, block in @sources {
    block.shape.rows == @shape.rows
      and @holds(index)
      and @distance(index) == left_of(@sources, index)
  }
}

// A row of each of the first `count` sources.
spec fn Frame.joined_rows(self, row: Int, count: Int) -> [Pick] {
  decreases count

  if count <= 0 { [] } else { @joined_rows(row, count - 1) + @whole_row(count - 1, row) }
}

proof fn joined_rows_are_a_row(frame: Frame, count: Int, row: Int) {
  require frame.is_side_by_side(), 0 <= count <= frame.sources.size
  decreases count
  claim frame.is_row(frame.joined_rows(row, count))
  claim every pick in frame.joined_rows(row, count) {
    frame.column_of(pick) < left_of(frame.sources, count)
  }

  claim 0 <= row < frame.shape.rows or frame.joined_rows(row, count).is_empty()

  if count == 0 { return }
  joined_rows_are_a_row(frame, count - 1, row)
}

proof fn joined_rows_are_moved(frame: Frame, count: Int, row: Int, shift: Int) {
  require frame.is_side_by_side(), 0 <= count <= frame.sources.size, 0 <= row < frame.shape.rows
  require shift != unrelated, every block in frame.sources { block.shifts[row] == shift }
  decreases count
  claim frame.are_moved(frame.joined_rows(row - 1, count), frame.joined_rows(row, count), shift)
  claim count == 0 or row > 0

  if count == 0 { return }
  last = count - 1
  joined_rows_are_moved(frame, last, row, shift)
}

proof fn joined_rows_have_entries(frame: Frame, count: Int, row: Int, column: Int) {
  require frame.is_side_by_side(), 0 <= count <= frame.sources.size
  decreases count
  claim identical(
    frame.pick_at(frame.joined_rows(row, count), column),
    horizontal_pick(frame.sources, count, row, column),
  )
  claim 0 <= row < frame.shape.rows or horizontal_pick(frame.sources, count, row, column) is none

  if count == 0 { return }
  joined_rows_have_entries(frame, count - 1, row, column)
  whole_row_has_entries(frame, count - 1, row, column)
}
