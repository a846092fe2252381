// Each operation, written plainly over a list of triples, for the fast ones to be compared with.
// Unlike the dense model it can cope with large and wide matrices, and it also fixes the order in
// which the caller's arithmetic is called. Its arguments have to fit.

import csr { Matrix, RenumberError, Shape, Triple }

// The entries are in order of row, and then of column.
pub data Table<T> { shape: Shape, entries: List<Triple<T>> }

pub fn Table.of<T: Owned + Copy>(matrix: Matrix<T>) -> Table<T> {
  Table { shape: matrix.shape(), entries: matrix.triples() }
}

fn sorted_table<T>(shape: Shape, take entries: List<Triple<T>>) -> Table<T> {
  entries.sort_by(entry => (entry.row, entry.column))
  Table { shape, entries }
}

fn accumulate<T: Owned + Copy, E>(
  edit sums: Map<(Int, Int), T>,
  term: Triple<T>,
  add: fn(T, T) -> T fails E,
) fails E {
  position = (term.row, term.column)
  sum = if sums.get(position) is some(earlier) { add(earlier, term.value) } else { term.value }
  sums[position] = sum
}

fn table_of_sums<T: Owned + Copy>(shape: Shape, sums: Map<(Int, Int), T>) -> Table<T> {
  sorted_table(shape, sums.map((at, value) => Triple { row: at.0, column: at.1, value }))
}

pub fn assemble<T: Owned + Copy, E>(
  shape: Shape,
  triples: [Triple<T>],
  add: fn(T, T) -> T fails E,
) -> Table<T> fails E {
  var sums = Map<(Int, Int), T>()
  for triple in triples { accumulate(edit sums, triple, add) }
  table_of_sums(shape, sums)
}

fn Table.row(self, row: Int) -> [Triple<T>] {
  start = @entries.partition_point(entry => entry.row < row)
  @entries[start..@entries.partition_point(entry => entry.row <= row)]
}

pub fn Table.transposed<T: Copy>(self) -> Table<T> {
  sorted_table(Shape { rows: @shape.columns, columns: @shape.rows }, @entries.map(entry => Triple {
    ..entry,
    row: entry.column,
    column: entry.row,
  }))
}

fn Table.moved<T: Copy>(self, down: Int, right: Int) -> List<Triple<T>> {
  @entries.map(entry => Triple { ..entry, row: entry.row + down, column: entry.column + right })
}

pub fn Table.above<T: Copy>(self, other: Table<T>) -> Table<T> {
  shape = Shape { ..@shape, rows: @shape.rows + other.shape.rows }
  sorted_table(shape, @entries + other.moved(@shape.rows, 0))
}

pub fn Table.beside<T: Copy>(self, other: Table<T>) -> Table<T> {
  shape = Shape { ..@shape, columns: @shape.columns + other.shape.columns }
  sorted_table(shape, @entries + other.moved(0, @shape.columns))
}

pub fn Table.submatrix<T: Copy>(self, top: Int, left: Int, block: Shape) -> Table<T> {
  inside = @moved(-top, -left).filter(entry => {
    0 <= entry.row < block.rows and 0 <= entry.column < block.columns
  })

  Table { shape: block, entries: inside }
}

pub fn Table.select_rows<T: Copy>(self, rows: [Int]) -> Table<T> {
  var entries = List<Triple<T>>()
  for index, row in rows {
    entries.append(@row(row).map(entry => Triple { ..entry, row: index }))
  }

  Table { shape: Shape { ..@shape, rows: rows.size }, entries }
}

pub fn Table.select_columns<T: Copy>(self, columns: [Int]) -> Table<T> {
  @transposed().select_rows(columns).transposed()
}

pub fn Table.renumber_columns<T: Copy>(self, numbers: [Int], width: Size) -> Table<T> {
  entries = @entries.map(entry => Triple { ..entry, column: numbers[entry.column] })
  sorted_table(Shape { ..@shape, columns: width }, entries)
}

// The first entry that renumbering would put at the same position as another, and the next such.
pub fn Table.first_collision(self, numbers: [Int]) -> RenumberError? {
  var arrivals = Map<(Int, Int), List<Int>>()
  for entry in @entries {
    arrivals.get_or_insert((entry.row, numbers[entry.column]), []).push(entry.column)
  }

  for (row, number), columns in arrivals {
    if columns is [first, second, ..] { return :collision(row, first, second, number) }
  }

  none
}

pub fn Table.multiply<T: Owned + Copy, E>(
  self,
  right: Table<T>,
  add: fn(T, T) -> T fails E,
  times: fn(T, T) -> T fails E,
) -> Table<T> fails E {
  var sums = Map<(Int, Int), T>()
  for a in @entries {
    for b in right.row(a.column) {
      term = Triple { row: a.row, column: b.column, value: times(a.value, b.value) }
      accumulate(edit sums, term, add)
    }
  }

  table_of_sums(Shape { rows: @shape.rows, columns: right.shape.columns }, sums)
}

pub fn Table.multiply_vector<T: Owned + Copy, E>(
  self,
  vector: [T],
  zero: T,
  add: fn(T, T) -> T fails E,
  times: fn(T, T) -> T fails E,
) -> List<T> fails E {
  var sums = List.filled(@shape.rows, zero)
  for entry in @entries {
    sums[entry.row] = add(sums[entry.row], times(entry.value, vector[entry.column]))
  }

  sums
}

pub fn Table.map<T, U, E>(self, convert: fn(Int, Int, T) -> U fails E) -> Table<U> fails E {
  entries = @entries.map(entry => Triple {
    row: entry.row,
    column: entry.column,
    value: convert(entry.row, entry.column, entry.value),
  })

  Table { shape: @shape, entries }
}

// The right's entries are in order, so the additions are too.
pub fn Table.add<T: Owned + Copy, E>(self, right: Table<T>, add: fn(T, T) -> T fails E) -> Table<T>
    fails E {
  assemble(@shape, @entries + right.entries, add)
}

pub fn Table.multiply_entrywise<T: Owned + Copy, E>(
  self,
  right: Table<T>,
  times: fn(T, T) -> T fails E,
) -> Table<T> fails E {
  rights = Map.of(right.entries, entry => ((entry.row, entry.column), entry.value))
  var entries = List<Triple<T>>()
  for entry in @entries {
    value = rights.get((entry.row, entry.column)) else continue
    entries.push(Triple { ..entry, value: times(entry.value, value) })
  }

  Table { shape: @shape, entries }
}

pub fn Table.filter<T: Copy, E>(self, passes: fn(Int, Int, T) -> Bool fails E) -> Table<T> fails E {
  entries = @entries.filter(entry => passes(entry.row, entry.column, entry.value))
  Table { shape: @shape, entries }
}
