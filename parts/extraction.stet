part of csr

// Each case has what was asked for, and then the shape of the matrix that lacks it.
pub type ExtractError =
  | block_outside(top: Int, left: Int, block: Shape, shape: Shape)
  | no_such_row(row: Int, shape: Shape)
  | no_such_column(column: Int, shape: Shape)

ExtractError is Shown {
  fn text(self) -> Text {
    match self {
      :block_outside(top, left, block, shape) => {
        "a {block} block at ({top}, {left}) doesn't fit in a {shape} matrix"
      }
      :no_such_row(row, shape) => "a {shape} matrix has no row {row}"
      :no_such_column(column, shape) => "a {shape} matrix has no column {column}"
    }
  }
}

// Copies out the block whose top left corner is at (top, left). That corner becomes (0, 0).
pub fn Matrix.submatrix<T: Owned + Copy>(self, top: Int, left: Int, block: Shape) -> Matrix<T>
    fails ExtractError {
  claim succeeds == has_block(@shape(), top, left, block)
  claim if succeeds { is_submatrix(result, self, top, left, block) }

  block_collage(@pattern, top, left, block).apply([@values()])
}

// As `submatrix`, on all cores.
pub fn Matrix.submatrix_in_parallel<T: Owned + Copy>(
  self,
  top: Int,
  left: Int,
  block: Shape,
) -> Matrix<T> fails ExtractError {
  claim succeeds == has_block(@shape(), top, left, block)
  claim if succeeds { is_submatrix(result, self, top, left, block) }
  tested claim same as Matrix.submatrix

  block_collage(@pattern, top, left, block).apply_in_parallel([@values()])
}

fn block_collage(source: Frozen<Pattern>, top: Int, left: Int, block: Shape) -> Collage
    fails ExtractError {
  claim succeeds == has_block(source.shape, top, left, block)
  claim if succeeds {
    result.is_from([source], block) and every row in 0..block.rows {
      every column in 0..block.columns {
        identical(result.pick_at(row, column), pick_of(0, source, top + row, left + column))
      }
    }
  }

  shape = source.shape
  if not (0 <= top <= shape.rows - block.rows and 0 <= left <= shape.columns - block.columns) {
    fail :block_outside(top, left, block, shape)
  }

  frame = Frame { shape: block, sources: [source], placement: :moved([-left]) }
  cutter = BlockCutter { top, left }
  cut = Cut.new(cutter, frame, even_bounds(block.rows, 16))
  prove every row in 0..block.rows {
    every column in 0..block.columns {
      identical(
        frame.pick_at(cut.row_picks(row), column),
        pick_of(0, source, top + row, left + column),
      )
    }
  } by {
    start = source.slot_from(top + row, left)
    span_has_entries(
      frame,
      0,
      top + row,
      start,
      source.slot_from(top + row, left + block.columns),
      column,
    )
  }

  Collage { frame, cut }
}

data BlockCutter {
  top: Size,
  left: Size,

  // How far the row above could move without an entry crossing an edge of the block.
  clearance: Int = no_clearance,
}

// No shift is this small, so a part's first row never counts as one.
const no_clearance = -1

BlockCutter is Cutter {
  inline fn cut_row(edit self, frame: Frame, index: Size, edit part: Part) -> u8 {
    source = frame.sources[0]
    (row, right) = (@top + index, @left + frame.shape.columns)
    (start, end) = (source.first_slot_from(row, @left), source.first_slot_from(row, right))
    prove start == source.slot_from(row, @left) and end == source.slot_from(row, right)
    part.add(0, start, end)

    shift = if source.shifts[row] <= @clearance { source.shifts[row] } else { unrelated }
    proof if shift != unrelated {
      edge_stays(source, row, @left)
      edge_stays(source, row, right)
      spans_are_moved(
        frame,
        0,
        row,
        source.slot_from(row - 1, @left),
        source.slot_from(row - 1, right),
        start,
        end,
      )
    }

    @clearance =
      min(source.clearance_before(row, start, @left), source.clearance_before(row, end, right))
    shift
  }

  spec fn is_ready_for(self, frame: Frame, index: Int) -> Bool {
    frame.moves(0, -@left)
      and has_block(frame.sources[0].shape, @top, @left, frame.shape)
      and (@clearance == no_clearance
        or (index > 0
          and frame.sources[0].has_clearance(@top + index - 1, @left, @clearance)
          and frame.sources[0].has_clearance(
            @top + index - 1,
            @left + frame.shape.columns,
            @clearance,
          )))
  }

  spec fn picks(self, frame: Frame, index: Int) -> [Pick] {
    source = frame.sources.first() else return []
    picks_in(
      0,
      source.slot_from(@top + index, @left),
      source.slot_from(@top + index, @left + frame.shape.columns),
    )
  }
}

// How far a row's entries to the left of `slot` could move, and still be to the left of `edge`.
inline fn Pattern.clearance_before(self, row: Int, slot: Int, edge: Int) -> Int {
  proved require 0 <= row < @shape.rows, edge >= 0, slot == @slot_from(row, edge)
  claim @has_clearance(row, edge, result)

  if slot == @offsets[row] { Int.max_value() } else { edge - 1 - @columns[slot - 1] }
}

// Row i of the result is row rows[i] of this matrix. They can be in any order, and can repeat.
pub fn Matrix.select_rows<T: Owned + Copy>(self, rows: [Int]) -> Matrix<T> fails ExtractError {
  claim succeeds == every row in rows { 0 <= row < @shape().rows }
  claim if succeeds { has_rows(result, self, rows) }

  rows_collage(@pattern, rows).apply([@values()])
}

// As `select_rows`, on all cores.
pub fn Matrix.select_rows_in_parallel<T: Owned + Copy>(self, rows: [Int]) -> Matrix<T>
    fails ExtractError {
  claim succeeds == every row in rows { 0 <= row < @shape().rows }
  claim if succeeds { has_rows(result, self, rows) }
  tested claim same as Matrix.select_rows

  rows_collage(@pattern, rows).apply_in_parallel([@values()])
}

fn rows_collage(source: Frozen<Pattern>, rows: [Int]) -> Collage fails ExtractError {
  claim succeeds == every row in rows { 0 <= row < source.shape.rows }
  claim if succeeds {
    result.is_from([source], Shape { ..source.shape, rows: rows.size })
      and every index, row in rows {
        every column: Int {
          identical(result.pick_at(index, column), pick_of(0, source, row, column))
        }
      }
  }

  shape = source.shape
  if rows.first_where(row => not (0 <= row < shape.rows)) is some(row) {
    fail :no_such_row(row, shape)
  }

  frame = Frame {
    shape: Shape { ..shape, rows: rows.size },
    sources: [source],
    placement: :moved([0]),
  }

  cut = Cut.new(RowCutter { rows }, frame, even_bounds(rows.size, 2))
  prove every index, row in rows {
    every column: Int {
      identical(frame.pick_at(cut.row_picks(index), column), pick_of(0, source, row, column))
    }
  } by {
    span_has_entries(frame, 0, row, source.offsets[row], source.offsets[row + 1], column)
  }

  Collage { frame, cut }
}

data RowCutter { rows: [Int] }

RowCutter is Cutter {
  inline fn cut_row(edit self, frame: Frame, index: Size, edit part: Part) -> u8 {
    source = frame.sources[0]
    row = @rows[index]
    proof whole_row_is_cut(frame, 0, row)
    part.add_row(0, source, row)
    if index > 0 and @rows[index - 1] == row - 1 { source.shifts[row] } else { unrelated }
  }

  spec fn is_ready_for(self, frame: Frame, _row: Int) -> Bool {
    frame.holds(0)
      and @rows.size == frame.shape.rows
      and every row in @rows { 0 <= row < frame.sources[0].shape.rows }
  }

  spec fn picks(self, frame: Frame, index: Int) -> [Pick] {
    frame.whole_row(0, @rows.get(index) else -1)
  }
}

pub spec fn has_block(shape: Shape, top: Int, left: Int, block: Shape) -> Bool {
  top >= 0
    and left >= 0
    and top + block.rows <= shape.rows
    and left + block.columns <= shape.columns
}

pub spec fn is_submatrix<T: Owned>(
  part: Matrix<T>,
  whole: Matrix<T>,
  top: Int,
  left: Int,
  block: Shape,
) -> Bool {
  part.shape() == block and every row in 0..block.rows {
    every column in 0..block.columns {
      identical(part.entry(row, column), whole.entry(top + row, left + column))
    }
  }
}

pub spec fn has_rows<T: Owned>(part: Matrix<T>, whole: Matrix<T>, rows: [Int]) -> Bool {
  part.shape().rows == rows.size
    and part.shape().columns == whole.shape().columns
    and every index, row in rows {
      every column: Int {
        identical(part.entry(index, column), whole.entry(row, column))
      }
    }
}
