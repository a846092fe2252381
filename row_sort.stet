// A counting sort of positions by their rows.

// One of the positions that were sorted. `source` is the index that it had in the input.
pub data Cell { column: Size, source: Size }

// Row r has cells[offsets[r]..offsets[r + 1]].
pub data Rows { offsets: List<Size>, cells: List<Cell> }

// Groups the positions (rows[i], columns[i]) by row. Each row keeps them in the order given.
pub fn group_by_row(row_count: Size, rows: [Size], columns: [Size]) -> Rows {
  require rows.size == columns.size

  offsets = row_offsets(row_count, rows)
  var next = copy offsets
  var cells = List.filled(rows.size, Cell { column: 0, source: 0 })
  for source, row in rows {
    // Scattered rows miss the cache twice, so each miss is started some passes early.
    if rows.get(source + 32) is some(later) { next.prefetch(later) }
    if rows.get(source + 16) is some(later) { cells.prefetch(next[later]) }

    cells[next[row]] = Cell { column: columns[source], source }
    next[row] += 1
  }

  Rows { offsets, cells }
}

// As `group_by_row`, with each row in order of column. Equal positions stay in the order given.
// Rows are sorted one at a time, so neither time nor memory depends on how wide the matrix is.
pub fn sort_by_row_and_column(row_count: Size, rows: [Size], columns: [Size]) -> Rows {
  var sorted = group_by_row(row_count, rows, columns)
  for row in 0..row_count {
    sorted.cells[sorted.offsets[row]..sorted.offsets[row + 1]].sort_by_int(cell => cell.column)
  }

  sorted
}

fn row_offsets(row_count: Size, rows: [Size]) -> List<Size> {
  var offsets = List<Size>.filled(row_count + 1, 0)
  for row in rows { offsets[row + 1] += 1 }
  for row in 0..row_count { offsets[row + 1] += offsets[row] }
  offsets
}
