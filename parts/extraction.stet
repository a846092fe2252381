part of csr

// Each case has what was asked for, and then the shape of the matrix that lacks it.
pub type ExtractError =
  | block_outside(top: Int, left: Int, block: Shape, shape: Shape)
  | no_such_row(row: Int, shape: Shape)
  | no_such_column(column: Int, shape: Shape)

ExtractError is Shown {
  fn text(self) -> Text {
    match self {
      :block_outside(top, left, block, shape) => {
        "a {block} block at ({top}, {left}) doesn't fit in a {shape} matrix"
      }
      :no_such_row(row, shape) => "a {shape} matrix has no row {row}"
      :no_such_column(column, shape) => "a {shape} matrix has no column {column}"
    }
  }
}

// Copies out the block whose top left corner is at (top, left). That corner becomes (0, 0).
pub fn Matrix.submatrix<T: Owned + Copy>(self, top: Int, left: Int, block: Shape) -> Matrix<T>
    fails ExtractError {
  tested claim succeeds
    == (top >= 0
      and left >= 0
      and top + block.rows <= @shape().rows
      and left + block.columns <= @shape().columns)
  tested claim if succeeds { result.shape() == block }
  tested claim if succeeds {
    every row in 0..block.rows {
      every column in 0..block.columns {
        identical(result.entry(row, column), @entry(top + row, left + column))
      }
    }
  }

  block_collage(@pattern, top, left, block).apply([@values()])
}

fn block_collage(source: Frozen<Pattern>, top: Int, left: Int, block: Shape) -> Collage
    fails ExtractError {
  shape = source.shape
  if not (0 <= top <= shape.rows - block.rows and 0 <= left <= shape.columns - block.columns) {
    fail :block_outside(top, left, block, shape)
  }

  (offsets, parts) = cut_rows(even_bounds(block.rows, 16), (row, edit part) => {
    start = source.first_slot_from(top + row, left)
    part.add(0, start, source.first_slot_from(top + row, left + block.columns))
  })

  Collage { shape: block, offsets, pieces: Pieces.new([source], [-left], parts) }
}

// Row i of the result is row rows[i] of this matrix. They can be in any order, and can repeat.
pub fn Matrix.select_rows<T: Owned + Copy>(self, rows: [Int]) -> Matrix<T> fails ExtractError {
  tested claim succeeds == every row in rows { 0 <= row < @shape().rows }
  tested claim if succeeds {
    result.shape() == Shape { rows: rows.size, columns: @shape().columns }
  }

  tested claim if succeeds {
    every index, row in rows {
      every column: Int { identical(result.entry(index, column), @entry(row, column)) }
    }
  }

  rows_collage(@pattern, rows).apply([@values()])
}

fn rows_collage(source: Frozen<Pattern>, rows: [Int]) -> Collage fails ExtractError {
  shape = source.shape
  if rows.first_where(row => not (0 <= row < shape.rows)) is some(row) {
    fail :no_such_row(row, shape)
  }

  (offsets, parts) =
    cut_rows(even_bounds(rows.size, 2), (index, edit part) => part.add_row(0, source, rows[index]))
  pieces = Pieces.new([source], [0], parts)
  Collage { shape: Shape { ..shape, rows: rows.size }, offsets, pieces }
}

// Column i of the result is column columns[i] of this matrix. They can be in any order, and can
// repeat.
pub fn Matrix.select_columns<T: Owned + Copy>(self, columns: [Int]) -> Matrix<T>
    fails ExtractError {
  claim succeeds == every column in columns { 0 <= column < @shape().columns }
  claim if succeeds {
    result.shape() == Shape { rows: @shape().rows, columns: columns.size }
  }

  claim if succeeds {
    every row in 0..@shape().rows {
      every index, column in columns { identical(result.entry(row, index), @entry(row, column)) }
    }
  }

  shape = @pattern.shape
  if columns.first_where(column => not (0 <= column < shape.columns)) is some(column) {
    fail :no_such_column(column, shape)
  }

  places = places_of(columns)
  var builder = Builder<T>.new(Shape { rows: shape.rows, columns: columns.size }, 0)
  var entries = List<Entry<T>>()
  for row in 0..shape.rows {
    invariant builder.is_at_start_of(row, Shape { rows: shape.rows, columns: columns.size })
    invariant every r in 0..row {
      every c in 0..columns.size { identical(builder.entry(r, c), @entry(r, columns[c])) }
    }

    entries.clear()
    for slot in @pattern.offsets[row]..@pattern.offsets[row + 1] {
      invariant entries.all_distinct(entry => entry.column)
      invariant every entry in entries {
        entry.column < columns.size
          and slot > @pattern.offsets[row]
          and columns[entry.column] <= @pattern.columns[slot - 1]
      }

      invariant every c in 0..columns.size {
        identical(
          value_in(entries, c),
          if @pattern.slot_at(row, columns[c]) < slot { @entry(row, columns[c]) } else { none },
        )
      }

      targets = places.get(@pattern.columns[slot]) else continue
      add_copies(edit entries, targets, @slot_values[slot])
    }

    builder.add_unsorted_row(edit entries)
  }

  builder.finish()
}

fn add_copies<T: Owned + Copy>(edit entries: List<Entry<T>>, columns: [Size], value: T) {
  claim identical(entries, old entries + columns.map(column => Entry { column, value }))
  claim every column: Int {
    identical(
      value_in(entries, column),
      value_in(old entries, column)
        else if columns.any(c => c == column) { some(value) } else { none },
    )
  }

  for column in columns { entries.push(Entry { column, value }) }
}

// Returns the indexes at which each column appears in the list. This is a Map because a matrix may
// be too wide for a list with an item for each of its columns.
fn places_of(columns: [Int]) -> Map<Int, List<Size>> {
  claim are_places(result, columns, columns.size)

  var places = Map<Int, List<Size>>()
  for index, column in columns {
    invariant are_places(places, columns, index)

    places.get_or_insert(column, []).push(index)
  }

  places
}

// The map has each of the first `count` indexes exactly once, under the column that's there.
spec fn are_places(places: Map<Int, List<Size>>, columns: [Int], count: Int) -> Bool {
  require count <= columns.size

  (every column, indexes in places {
    increases(indexes, 0, indexes.size)
      and every index in indexes { index < count and columns[index] == column }
  })
    and every index in 0..count {
      places.get(columns[index]) is some(indexes) and indexes.has(index)
    }
}
