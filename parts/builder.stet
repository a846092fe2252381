part of csr

// Writes a matrix from the top row down. Each row's entries have to come from left to right.
type Builder<T: Owned> { shape: Shape, offsets: List<Size>, columns: List<Size>, values: List<T> }
  claim @values.size == @columns.size
  claim @offsets.size > 0
    and are_offsets(@offsets, @row(), @row_start())
    and @row_start() <= @columns.size
  claim every column in @columns { column < @shape.columns }
  claim every row in 0..@row() { increases(@columns, @offsets[row], @offsets[row + 1]) }
  claim increases(@columns, @row_start(), @columns.size)

type Entry<T: Owned> { column: Size, value: T }

// `capacity` is how many entries to make room for at the start.
fn Builder.new(shape: Shape, capacity: Int) -> Builder<T> {
  claim result.is_at_start_of(0, shape)
  claim every row: Int, column: Int { result.entry(row, column) is none }

  var builder = Builder<T> { shape, offsets: [0], columns: [], values: [] }
  builder.offsets.reserve_exact(shape.rows)
  builder.columns.reserve_exact(capacity)
  builder.values.reserve_exact(capacity)
  builder
}

fn Builder.end_row(edit self) {
  claim @is_at_start_of(old @row() + 1, old @shape)
  claim every row: Int, column: Int {
    identical(@entry(row, column), (old self).entry(row, column))
  }

  @offsets.push(@columns.size)
}

// Sorts the entries, whose columns must all differ, and adds them as a whole row.
fn Builder.add_unsorted_row<T: Owned + Copy>(edit self, edit entries: [Entry<T>]) {
  proved require @row_start() == @columns.size
  proved require entries.all_distinct(entry => entry.column)
  proved require every entry in entries { entry.column < @shape.columns }
  claim @is_at_start_of(old @row() + 1, old @shape)
  claim @columns.size == old @columns.size + entries.size
  claim every row: Int, column: Int {
    identical(
      @entry(row, column),
      if row == old @row() { value_in(old entries, column) } else { (old self).entry(row, column) },
    )
  }

  entries.sort_by_int(entry => entry.column)
  for at, entry in entries {
    invariant @columns == old @columns + entries[..at].map(e => e.column)
    invariant identical(@values, old @values + entries[..at].map(e => e.value))

    @columns.push(entry.column)
    @values.push(entry.value)
  }

  @end_row()
}

fn Builder.finish(take self) -> Matrix<T> {
  proved require @row() == @shape.rows and @row_start() == @columns.size
  claim result.shape() == old @shape
  claim every row: Int, column: Int {
    identical(result.entry(row, column), (old self).entry(row, column))
  }

  Builder { shape, offsets, columns, values } = take self
  shifts = row_shifts(offsets, columns)
  Matrix { pattern: Frozen.of(Pattern { shape, offsets, columns, shifts }), slot_values: values }
}

// The row that's being written.
spec fn Builder.row(self) -> Int { @offsets.size - 1 }

spec fn Builder.row_start(self) -> Int { @offsets.last() else 0 }

// The rows before this one have been ended, and it's still empty.
spec fn Builder.is_at_start_of(self, row: Int, shape: Shape) -> Bool {
  @shape == shape and @row() == row and @row_start() == @columns.size
}

// What has been written at a position so far.
spec fn Builder.entry(self, row: Int, column: Int) -> T? {
  if not (0 <= row <= @row()) { return none }
  end = if row == @row() { @columns.size } else { Int(@offsets[row + 1]) }
  slot = search(@columns, @offsets[row], end, column)
  if slot == no_slot { none } else { @values[slot] }
}

spec fn value_in<T: Owned>(entries: [Entry<T>], column: Int) -> T? {
  entries[try entries.find_where(entry => entry.column == column)].value
}
