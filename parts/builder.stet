part of csr

// Writes a matrix from the top row down. Each row's entries have to come from left to right.
type Builder<T: Owned> { shape: Shape, offsets: List<Size>, columns: List<Size>, values: List<T> }

type Entry<T: Owned> { column: Size, value: T }

// `capacity` is how many entries to make room for at the start.
fn Builder.new(shape: Shape, capacity: Int) -> Builder<T> {
  var builder = Builder<T> { shape, offsets: [0], columns: [], values: [] }
  builder.offsets.reserve_exact(shape.rows)
  builder.columns.reserve_exact(capacity)
  builder.values.reserve_exact(capacity)
  builder
}

// Adds the slots start..end of `source` to the current row, moved `shift` columns to the right.
fn Builder.copy_slots<T: Owned + Copy>(
  edit self,
  source: Matrix<T>,
  start: Int,
  end: Int,
  shift: Int,
) {
  for column in source.pattern.columns[start..end] { @columns.push(column + shift) }
  @values.extend(source.slot_values[start..end])
}

// Adds a whole row of `source` to the current row, moved `shift` columns to the right.
fn Builder.copy_row<T: Owned + Copy>(edit self, source: Matrix<T>, row: Int, shift: Int) {
  @copy_slots(source, source.pattern.offsets[row], source.pattern.offsets[row + 1], shift)
}

fn Builder.end_row(edit self) { @offsets.push(@columns.size) }

// Sorts the entries, whose columns must all differ, and adds them as a whole row.
fn Builder.add_unsorted_row<T: Owned + Copy>(edit self, edit entries: [Entry<T>]) {
  entries.sort_by_int(entry => entry.column)
  for entry in entries {
    @columns.push(entry.column)
    @values.push(entry.value)
  }

  @end_row()
}

fn Builder.finish(take self) -> Matrix<T> {
  Builder { shape, offsets, columns, values } = take self
  Matrix { pattern: Frozen.of(Pattern { shape, offsets, columns }), slot_values: values }
}
