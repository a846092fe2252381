part of csr

// Each case has what was asked for, and then the shape of the matrix that lacks it.
pub type ExtractError =
  | block_outside(top: Int, left: Int, block: Shape, shape: Shape)
  | no_such_row(row: Int, shape: Shape)
  | no_such_column(column: Int, shape: Shape)

ExtractError is Shown {
  fn text(self) -> Text {
    match self {
      :block_outside(top, left, block, shape) => {
        "a {block} block at ({top}, {left}) doesn't fit in a {shape} matrix"
      }
      :no_such_row(row, shape) => "a {shape} matrix has no row {row}"
      :no_such_column(column, shape) => "a {shape} matrix has no column {column}"
    }
  }
}

// Copies out the block whose top left corner is at (top, left). That corner becomes (0, 0).
pub fn Matrix.submatrix<T: Owned + Copy>(self, top: Int, left: Int, block: Shape) -> Matrix<T>
    fails ExtractError {
  tested claim succeeds
    == (top >= 0
      and left >= 0
      and top + block.rows <= @shape().rows
      and left + block.columns <= @shape().columns)
  tested claim if succeeds { result.shape() == block }
  tested claim if succeeds {
    every row in 0..block.rows {
      every column in 0..block.columns {
        identical(result.entry(row, column), @entry(top + row, left + column))
      }
    }
  }

  block_collage(@pattern, top, left, block).apply([@values()])
}

fn block_collage(source: Frozen<Pattern>, top: Int, left: Int, block: Shape) -> Collage
    fails ExtractError {
  shape = source.shape
  if not (0 <= top <= shape.rows - block.rows and 0 <= left <= shape.columns - block.columns) {
    fail :block_outside(top, left, block, shape)
  }

  // `room` is how far the row above could move without an entry crossing an edge of the block.
  cut = Cut.new(even_bounds(block.rows, 16), (index, edit part, edit room) => {
    row = top + index
    start = source.first_slot_from(row, left)
    end = source.first_slot_from(row, left + block.columns)
    part.add(0, start, end)

    shift = if source.shifts[row] <= room { source.shifts[row] } else { unrelated }
    room =
      min(source.room_before(row, start, left), source.room_before(row, end, left + block.columns))
    shift
  })

  Collage { shape: block, cut, sources: [source], renumbering: :moved([-left]) }
}

// How far a row's entries to the left of `slot` could move, and still be to the left of `edge`.
inline fn Pattern.room_before(self, row: Int, slot: Int, edge: Int) -> Int {
  if slot == @offsets[row] { Int.max_value() } else { edge - 1 - @columns[slot - 1] }
}

// Row i of the result is row rows[i] of this matrix. They can be in any order, and can repeat.
pub fn Matrix.select_rows<T: Owned + Copy>(self, rows: [Int]) -> Matrix<T> fails ExtractError {
  tested claim succeeds == every row in rows { 0 <= row < @shape().rows }
  tested claim if succeeds {
    result.shape() == Shape { rows: rows.size, columns: @shape().columns }
  }

  tested claim if succeeds {
    every index, row in rows {
      every column: Int { identical(result.entry(index, column), @entry(row, column)) }
    }
  }

  rows_collage(@pattern, rows).apply([@values()])
}

fn rows_collage(source: Frozen<Pattern>, rows: [Int]) -> Collage fails ExtractError {
  shape = source.shape
  if rows.first_where(row => not (0 <= row < shape.rows)) is some(row) {
    fail :no_such_row(row, shape)
  }

  cut = Cut.new(even_bounds(rows.size, 2), (index, edit part, _) => {
    row = rows[index]
    part.add_row(0, source, row)
    if index > 0 and rows[index - 1] == row - 1 { source.shifts[row] } else { unrelated }
  })

  Collage {
    shape: Shape { ..shape, rows: rows.size },
    cut,
    sources: [source],
    renumbering: :moved([0]),
  }
}
