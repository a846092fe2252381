part of csr

// Each case has what was asked for, and then the shape of the matrix that lacks it.
pub type ExtractError =
  | block_outside(top: Int, left: Int, block: Shape, shape: Shape)
  | no_such_row(row: Int, shape: Shape)
  | no_such_column(column: Int, shape: Shape)

ExtractError is Shown {
  fn text(self) -> Text {
    match self {
      :block_outside(top, left, block, shape) => {
        "a {block} block at ({top}, {left}) doesn't fit in a {shape} matrix"
      }
      :no_such_row(row, shape) => "a {shape} matrix has no row {row}"
      :no_such_column(column, shape) => "a {shape} matrix has no column {column}"
    }
  }
}

// Copies out the block whose top left corner is at (top, left). That corner becomes (0, 0).
pub fn Matrix.submatrix<T: Owned + Copy>(self, top: Int, left: Int, block: Shape) -> Matrix<T>
    fails ExtractError {
  tested claim succeeds
    == (top >= 0
      and left >= 0
      and top + block.rows <= @shape().rows
      and left + block.columns <= @shape().columns)
  tested claim if succeeds { result.shape() == block }
  tested claim if succeeds {
    every row in 0..block.rows {
      every column in 0..block.columns {
        identical(result.entry(row, column), @entry(top + row, left + column))
      }
    }
  }

  block_collage(@pattern, top, left, block).apply([@values()])
}

fn block_collage(source: Frozen<Pattern>, top: Int, left: Int, block: Shape) -> Collage
    fails ExtractError {
  shape = source.shape
  if not (0 <= top <= shape.rows - block.rows and 0 <= left <= shape.columns - block.columns) {
    fail :block_outside(top, left, block, shape)
  }

  (offsets, parts) = cut_rows(even_bounds(block.rows, 16), (row, edit part) => {
    start = source.first_slot_from(top + row, left)
    part.add(0, start, source.first_slot_from(top + row, left + block.columns))
  })

  Collage { shape: block, offsets, pieces: Pieces.new([source], :moved([-left]), parts) }
}

// Row i of the result is row rows[i] of this matrix. They can be in any order, and can repeat.
pub fn Matrix.select_rows<T: Owned + Copy>(self, rows: [Int]) -> Matrix<T> fails ExtractError {
  tested claim succeeds == every row in rows { 0 <= row < @shape().rows }
  tested claim if succeeds {
    result.shape() == Shape { rows: rows.size, columns: @shape().columns }
  }

  tested claim if succeeds {
    every index, row in rows {
      every column: Int { identical(result.entry(index, column), @entry(row, column)) }
    }
  }

  rows_collage(@pattern, rows).apply([@values()])
}

fn rows_collage(source: Frozen<Pattern>, rows: [Int]) -> Collage fails ExtractError {
  shape = source.shape
  if rows.first_where(row => not (0 <= row < shape.rows)) is some(row) {
    fail :no_such_row(row, shape)
  }

  (offsets, parts) =
    cut_rows(even_bounds(rows.size, 2), (index, edit part) => part.add_row(0, source, rows[index]))
  pieces = Pieces.new([source], :moved([0]), parts)
  Collage { shape: Shape { ..shape, rows: rows.size }, offsets, pieces }
}
