part of csr

// Swaps rows and columns. The result needs an offset for each of this matrix's columns.
pub fn Matrix.transposed<T: Owned + Copy>(self) -> Matrix<T> {
  shape = Shape { rows: @pattern.shape.columns, columns: @pattern.shape.rows }

  // The slots are in order of row, and grouping keeps that order, so the new rows need no sorting.
  grouped = row_sort.group_by_row(shape.rows, @pattern.columns, @pattern.slot_rows())
  prove every cell in grouped.cells { cell.column < shape.columns }
  columns = grouped.cells.map(cell => cell.column)
  slot_values = grouped.cells.map(cell => @slot_values[cell.source])
  Matrix { pattern: Frozen.of(Pattern { shape, offsets: grouped.offsets, columns }), slot_values }
}
