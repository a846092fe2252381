// A counting sort of positions by their rows.

// One of the positions that were sorted. `source` is the index that it had in the input.
pub data Cell { column: Size, source: Size }

// Row r has cells[offsets[r]..offsets[r + 1]].
pub data Rows { offsets: List<Size>, cells: List<Cell> }

// Groups the positions (rows[i], columns[i]) by row. Each row keeps them in the order given.
pub fn group_by_row(row_count: Size, rows: [Size], columns: [Size]) -> Rows {
  require rows.size == columns.size
  proved require every row in rows { row < row_count }
  claim are_offsets(result.offsets, row_count, rows.size) and result.cells.size == rows.size
  claim are_in_their_rows(result.offsets, result.cells, row_count, rows, columns)
  claim every cell in result.cells {
    cell.source < rows.size and cell.column == columns[cell.source]
  }

  claim has_every_source(result.cells)
  claim are_in_given_order(result.offsets, result.cells, row_count)

  offsets = row_offsets(row_count, rows)
  var next = copy offsets
  var cells = List.filled(rows.size, Cell { column: 0, source: 0 })
  spec var places = List<Int>()  // Where each position has been put.
  for source, row in rows {
    invariant next.size == offsets.size and cells.size == rows.size and places.size == source
    invariant every r in 0..row_count { next[r] == offsets[r] + count_in(rows[..source], r) }
    invariant every r in 0..row_count { offsets[r] <= next[r] <= offsets[r + 1] }
    invariant every r in 0..row_count {
      every at in offsets[r]..next[r] {
        cells[at].source < source
          and rows[cells[at].source] == r
          and columns[cells[at].source] == cells[at].column
      }
    }

    invariant every s in 0..source {
      offsets[rows[s]] <= places[s] < next[rows[s]] and cells[places[s]].source == s
    }

    invariant every r in 0..row_count {
      every j in offsets[r]..next[r] {
        every i in offsets[r]..j { cells[i].source < cells[j].source }
      }
    }

    // Scattered rows miss the cache twice, so each miss is started some passes early.
    if rows.get(source + 32) is some(later) { next.prefetch(later) }
    if rows.get(source + 16) is some(later) { cells.prefetch(next[later]) }

    prove count_in(rows[..source], row) < count_in(rows, row)
    spec places = places + [next[row]]
    cells[next[row]] = Cell { column: columns[source], source }
    next[row] += 1
  }

  prove every at in 0..cells.size {
    cells[at].source < rows.size and cells[at].column == columns[cells[at].source]
  } by {
    r = row_of(offsets, row_count, at)
    prove offsets[r] <= at < offsets[r + 1]
  }

  Rows { offsets, cells }
}

// As `group_by_row`, with each row in order of column. Equal positions stay in the order given.
// Rows are sorted one at a time, so neither time nor memory depends on how wide the matrix is.
pub fn sort_by_row_and_column(row_count: Size, rows: [Size], columns: [Size]) -> Rows {
  require rows.size == columns.size
  proved require every row in rows { row < row_count }
  claim are_offsets(result.offsets, row_count, rows.size) and result.cells.size == rows.size
  claim are_in_their_rows(result.offsets, result.cells, row_count, rows, columns)
  claim has_every_source(result.cells)
  claim result.cells.all_distinct(cell => cell.source)
  claim are_in_column_order(result.offsets, result.cells, row_count)

  var sorted = group_by_row(row_count, rows, columns)
  for row in 0..row_count {
    sort_by_column(edit sorted.cells, sorted.offsets[row], sorted.offsets[row + 1])
  }

  prove every at, cell in sorted.cells {
    cell.source < rows.size and rows[cell.source] == row_of(sorted.offsets, row_count, at)
  }

  sorted
}

fn sort_by_column(edit cells: [Cell], start: Int, end: Int) {
  require 0 <= start <= end <= cells.size
  proved require every j in start..end {
    every i in start..j { cells[i].source < cells[j].source }
  }

  claim every at in 0..cells.size { start <= at < end or cells[at] == old cells[at] }
  claim every at in start..end {
    any from in start..end { cells[at] == old cells[from] }
  }

  claim if has_every_source(old cells) { has_every_source(cells) }
  claim every j in start..end {
    every i in start..j { comes_before(cells[i], cells[j]) }
  }

  cells[start..end].sort_by_int(cell => cell.column)
}

fn row_offsets(row_count: Size, rows: [Size]) -> List<Size> {
  proved require every row in rows { row < row_count }
  claim are_offsets(result, row_count, rows.size)
  claim every r in 0..row_count { result[r + 1] == result[r] + count_in(rows, r) }

  var offsets = List<Size>.filled(row_count + 1, 0)
  for at, row in rows {
    invariant offsets.size == row_count + 1 and offsets[0] == 0
    invariant every r in 1..=row_count { offsets[r] == count_in(rows[..at], r - 1) }

    offsets[row + 1] += 1
  }

  for row in 0..row_count {
    invariant every r in 0..=row { offsets[r] == count_below(rows, r) }

    offsets[row + 1] += offsets[row]
  }

  offsets
}

// They divide `total` items into `row_count` runs, with no gap or overlap.
pub spec fn are_offsets(offsets: [Size], row_count: Int, total: Int) -> Bool {
  row_count >= 0
    and offsets.size == row_count + 1
    and offsets[0] == 0
    and offsets[row_count] == total
    and every j in 0..offsets.size {
      every i in 0..j { offsets[i] <= offsets[j] }
    }
}

// The run that an item is in, among the first `row_count`.
pub spec fn row_of(offsets: [Size], row_count: Int, at: Int) -> Int {
  require 0 <= row_count < offsets.size, offsets[0] <= at < offsets[row_count]
  decreases row_count
  claim 0 <= result < row_count and offsets[result] <= at < offsets[result + 1]

  if offsets[row_count - 1] <= at { row_count - 1 } else { row_of(offsets, row_count - 1, at) }
}

// Each cell stands for a position of the input, and is in that position's row.
pub spec fn are_in_their_rows(
  offsets: [Size],
  cells: [Cell],
  row_count: Int,
  rows: [Size],
  columns: [Size],
) -> Bool {
  require are_offsets(offsets, row_count, cells.size), rows.size == columns.size

  every r in 0..row_count {
    every at in offsets[r]..offsets[r + 1] {
      cells[at].source < rows.size
        and rows[cells[at].source] == r
        and columns[cells[at].source] == cells[at].column
    }
  }
}

pub spec fn has_every_source(cells: [Cell]) -> Bool {
  every source in 0..cells.size { has_source(cells, source) }
}

pub spec fn has_source(cells: [Cell], source: Int) -> Bool {
  any cell in cells { cell.source == source }
}

pub spec fn are_in_given_order(offsets: [Size], cells: [Cell], row_count: Int) -> Bool {
  require are_offsets(offsets, row_count, cells.size)

  every r in 0..row_count {
    every j in offsets[r]..offsets[r + 1] {
      every i in offsets[r]..j { cells[i].source < cells[j].source }
    }
  }
}

pub spec fn are_in_column_order(offsets: [Size], cells: [Cell], row_count: Int) -> Bool {
  require are_offsets(offsets, row_count, cells.size)

  every r in 0..row_count {
    every j in offsets[r]..offsets[r + 1] {
      every i in offsets[r]..j { comes_before(cells[i], cells[j]) }
    }
  }
}

pub spec fn comes_before(a: Cell, b: Cell) -> Bool {
  a.column < b.column or (a.column == b.column and a.source < b.source)
}

spec fn count_below(rows: [Size], limit: Int) -> Int { rows.count(row => row < limit) }

spec fn count_in(rows: [Size], wanted: Int) -> Int { rows.count(row => row == wanted) }
