part of csr

// Swaps rows and columns. The result needs an offset for each of this matrix's columns.
pub fn Matrix.transposed<T: Owned + Copy>(self) -> Matrix<T> {
  claim result.shape() == Shape { rows: @shape().columns, columns: @shape().rows }
  claim every row: Int, column: Int { identical(result.entry(column, row), @entry(row, column)) }

  shape = Shape { rows: @pattern.shape.columns, columns: @pattern.shape.rows }

  // The slots are in order of row, and grouping keeps that order, so the new rows need no sorting.
  rows = @pattern.slot_rows()
  Rows { offsets, cells } = row_sort.group_by_row(shape.rows, @pattern.columns, rows)
  prove every row in 0..shape.rows {
    every j in offsets[row]..offsets[row + 1] {
      every i in offsets[row]..j { cells[i].column < cells[j].column }
    }
  }

  pattern = Pattern.new(shape, offsets, cells.map(cell => cell.column))
  proof cells_mirror_slots(@pattern, pattern, rows, cells)
  Matrix { pattern: Frozen.of(pattern), slot_values: cells.map(cell => @slot_values[cell.source]) }
}

// Each cell links a slot of the transpose with the original's slot at the mirrored position.
proof fn cells_mirror_slots(original: Pattern, transpose: Pattern, rows: [Size], cells: [Cell]) {
  require transpose.shape.rows == original.shape.columns
  require rows.size == original.columns.size,
    every slot, row in rows { original.row_has_slot(row, slot) }
  require cells.size == rows.size, transpose.columns == cells.map(cell => cell.column)
  require row_sort.are_in_their_rows(
    transpose.offsets, cells, transpose.shape.rows, original.columns, rows,
  )
  require row_sort.has_every_source(cells)
  claim every row: Int, column: Int {
    slot = transpose.slot_at(column, row)
    original.slot_at(row, column) == if slot == no_slot { no_slot } else { Int(cells[slot].source) }
  } by {
    source = original.slot_at(row, column)
    if source != no_slot {
      prove row_sort.has_source(cells, source) and rows[source] == row
      if cells.find_where(cell => cell.source == source) is some(at) {
        prove row_sort.row_of(transpose.offsets, transpose.shape.rows, at) == column
      }
    }
  }
}
