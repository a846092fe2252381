part of csr

// Writes a matrix from the top row down. Each row's entries have to come from left to right.
type Builder<T: Owned> { shape: Shape, offsets: List<Size>, columns: List<Size>, values: List<T> }
  claim @values.size == @columns.size
  claim @offsets.size > 0
    and are_offsets(@offsets, @row(), @row_start())
    and @row_start() <= @columns.size
  claim every column in @columns { column < @shape.columns }
  claim every row in 0..@row() { increases(@columns, @offsets[row], @offsets[row + 1]) }
  claim increases(@columns, @row_start(), @columns.size)

type Entry<T: Owned> { column: Size, value: T }

// `capacity` is how many entries to make room for at the start.
fn Builder.new(shape: Shape, capacity: Int) -> Builder<T> {
  var builder = Builder<T> { shape, offsets: [0], columns: [], values: [] }
  builder.offsets.reserve_exact(shape.rows)
  builder.columns.reserve_exact(capacity)
  builder.values.reserve_exact(capacity)
  builder
}

// Adds the slots start..end of `source` to the current row, moved `shift` columns to the right.
fn Builder.copy_slots<T: Owned + Copy>(
  edit self,
  source: Matrix<T>,
  start: Int,
  end: Int,
  shift: Int,
) {
  proved require 0 <= start <= end <= source.pattern.columns.size
  proved require increases(source.pattern.columns, start, end)
  proved require every slot in start..end {
    source.pattern.columns[slot] + shift < @shape.columns
      and @is_left_of(source.pattern.columns[slot] + shift)
  }

  claim @shape == old @shape and @offsets == old @offsets
  claim @columns.size == old @columns.size + end - start
  claim every slot in 0..old @columns.size { @columns[slot] == old @columns[slot] }
  claim every slot in old @columns.size..@columns.size {
    @columns[slot] == source.pattern.columns[slot - old @columns.size + start] + shift
  }

  for column in source.pattern.columns[start..end] { @columns.push(column + shift) }
  @values.extend(source.slot_values[start..end])
}

// Adds a whole row of `source` to the current row, moved `shift` columns to the right.
fn Builder.copy_row<T: Owned + Copy>(edit self, source: Matrix<T>, row: Int, shift: Int) {
  proved require 0 <= row < source.shape().rows
  proved require @is_left_of(shift) and shift + source.shape().columns <= @shape.columns
  claim @is_left_of(shift + source.shape().columns)

  @copy_slots(source, source.pattern.offsets[row], source.pattern.offsets[row + 1], shift)
}

fn Builder.end_row(edit self) { @offsets.push(@columns.size) }

// Sorts the entries, whose columns must all differ, and adds them as a whole row.
fn Builder.add_unsorted_row<T: Owned + Copy>(edit self, edit entries: [Entry<T>]) {
  proved require @row_start() == @columns.size
  proved require entries.all_distinct(entry => entry.column)
  proved require every entry in entries { entry.column < @shape.columns }
  claim @shape == old @shape and @row() == old @row() + 1 and @row_start() == @columns.size

  entries.sort_by_int(entry => entry.column)
  for at, entry in entries {
    invariant @columns == old @columns + entries[..at].map(e => e.column)
    invariant @values.size == @columns.size

    @columns.push(entry.column)
    @values.push(entry.value)
  }

  @end_row()
}

fn Builder.finish(take self) -> Matrix<T> {
  proved require @row() == @shape.rows and @row_start() == @columns.size

  Builder { shape, offsets, columns, values } = take self
  Matrix { pattern: Frozen.of(Pattern { shape, offsets, columns }), slot_values: values }
}

// The row that's being written.
spec fn Builder.row(self) -> Int { @offsets.size - 1 }

spec fn Builder.row_start(self) -> Int { @offsets.last() else 0 }

// All that the current row has so far is to the left of a column.
spec fn Builder.is_left_of(self, column: Int) -> Bool {
  every slot in @row_start()..@columns.size { @columns[slot] < column }
}
