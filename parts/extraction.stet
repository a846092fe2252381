part of csr

// Each case has what was asked for, and then the shape of the matrix that lacks it.
pub type ExtractError =
  | block_outside(top: Int, left: Int, block: Shape, shape: Shape)
  | no_such_row(row: Int, shape: Shape)
  | no_such_column(column: Int, shape: Shape)

ExtractError is Shown {
  fn text(self) -> Text {
    match self {
      :block_outside(top, left, block, shape) => {
        "a {block} block at ({top}, {left}) doesn't fit in a {shape} matrix"
      }
      :no_such_row(row, shape) => "a {shape} matrix has no row {row}"
      :no_such_column(column, shape) => "a {shape} matrix has no column {column}"
    }
  }
}

// Copies out the block whose top left corner is at (top, left). That corner becomes (0, 0).
pub fn Matrix.submatrix<T: Owned + Copy>(self, top: Int, left: Int, block: Shape) -> Matrix<T>
    fails ExtractError {
  shape = @pattern.shape
  if not (0 <= top <= shape.rows - block.rows and 0 <= left <= shape.columns - block.columns) {
    fail :block_outside(top, left, block, shape)
  }

  var builder = Builder<T>.new(block, 0)
  for row in top..top + block.rows {
    start = @pattern.first_slot_from(row, left)
    end = @pattern.first_slot_from(row, left + block.columns)
    builder.copy_slots(self, start, end, -left)
    builder.end_row()
  }

  builder.finish()
}

// Row i of the result is row rows[i] of this matrix. They can be in any order, and can repeat.
pub fn Matrix.select_rows<T: Owned + Copy>(self, rows: [Int]) -> Matrix<T> fails ExtractError {
  shape = @pattern.shape
  if rows.first_where(row => not (0 <= row < shape.rows)) is some(row) {
    fail :no_such_row(row, shape)
  }

  var builder = Builder<T>.new(Shape { rows: rows.size, columns: shape.columns }, 0)
  for row in rows {
    builder.copy_row(self, row, 0)
    builder.end_row()
  }

  builder.finish()
}

// Column i of the result is column columns[i] of this matrix. They can be in any order, and can
// repeat.
pub fn Matrix.select_columns<T: Owned + Copy>(self, columns: [Int]) -> Matrix<T>
    fails ExtractError {
  shape = @pattern.shape
  if columns.first_where(column => not (0 <= column < shape.columns)) is some(column) {
    fail :no_such_column(column, shape)
  }

  // This is a Map because the matrix may be too wide for a list with an item for each column.
  var new_columns = Map<Int, List<Size>>()
  for index, column in columns { new_columns.get_or_insert(column, []).push(index) }

  var builder = Builder<T>.new(Shape { rows: shape.rows, columns: columns.size }, 0)
  var entries = List<Entry<T>>()
  for row in 0..shape.rows {
    entries.clear()
    for slot in @pattern.offsets[row]..@pattern.offsets[row + 1] {
      targets = new_columns.get(@pattern.columns[slot]) else continue
      for column in targets { entries.push(Entry { column, value: @slot_values[slot] }) }
    }

    builder.add_unsorted_row(edit entries)
  }

  builder.finish()
}
