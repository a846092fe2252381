part of csr

pub type StackError =
  // With no blocks, nothing says how long the shared side is.
  | no_blocks
  // The block at `index` doesn't line up with the first.
  | misfit(index: Int, shape: Shape, first: Shape)
  // The result's rows or columns wouldn't fit in a Size.
  | too_large

StackError is Shown {
  fn text(self) -> Text {
    match self {
      :no_blocks => "there are no blocks to stack"
      :misfit(index, shape, first) => "block {index} is {shape}, and block 0 is {first}"
      :too_large => "the stack would have more than 2^56 rows or columns"
    }
  }
}

// Puts each block below the one before. They must all have the same number of columns.
pub fn Matrix.stack_vertically<T: Owned + Copy>(blocks: [Matrix<T>]) -> Matrix<T> fails StackError {
  claim succeeds == can_stack_vertically(blocks)
  claim if succeeds { is_vertical_stack(result, blocks) }

  proof vertical_picks_are_entries(blocks, patterns_of(blocks), values_of(blocks), blocks.size)
  vertical_collage(patterns_of(blocks)).apply(values_of(blocks))
}

// As `stack_vertically`, on all cores.
pub fn Matrix.stack_vertically_in_parallel<T: Owned + Copy>(blocks: [Matrix<T>]) -> Matrix<T>
    fails StackError {
  claim succeeds == can_stack_vertically(blocks)
  claim if succeeds { is_vertical_stack(result, blocks) }
  tested claim same as Matrix.stack_vertically

  proof vertical_picks_are_entries(blocks, patterns_of(blocks), values_of(blocks), blocks.size)
  vertical_collage(patterns_of(blocks)).apply_in_parallel(values_of(blocks))
}

fn vertical_collage(blocks: [Frozen<Pattern>]) -> Collage fails StackError {
  claim succeeds
    == (blocks.size > 0
      and top_of(blocks, blocks.size) <= 1 << 56
      and every block in blocks { block.shape.columns == blocks[0].shape.columns })
  claim if succeeds {
    identical(result.frame.sources, blocks)
      and result.frame.shape.rows == top_of(blocks, blocks.size)
      and result.frame.shape.columns == blocks[0].shape.columns
      and every row: Int, column: Int {
        identical(result.pick_at(row, column), vertical_pick(blocks, blocks.size, row, column))
      }
  }

  (columns, rows) = stack_extents(blocks, each => each.columns, each => each.rows)
  tops = running_totals(blocks.map(block => block.shape.rows))
  prove every index in 0..tops.size { tops[index] == top_of(blocks, index) }

  placement = Placement.moved(List.filled(blocks.size, 0))
  frame = Frame { shape: Shape { rows, columns }, sources: blocks, placement }
  cut = Cut.new(VerticalCutter { tops }, frame, even_bounds(rows, 4))
  prove every row: Int, column: Int {
    identical(
      frame.pick_at(cut.row_picks(row), column),
      vertical_pick(blocks, blocks.size, row, column),
    )
  } by {
    vertical_pick_is_in_its_block(blocks, tops, blocks.size, row, column)
    if 0 <= row < rows {
      whole_row_has_entries(frame, part_of(tops, row), row - tops[part_of(tops, row)], column)
    }
  }

  Collage { frame, cut }
}

// `tops` has the first row of each block, and then the number of rows.
data VerticalCutter { tops: [Int] }

VerticalCutter is Cutter {
  inline fn cut_row(edit self, frame: Frame, row: Size, edit part: Part) -> u8 {
    index = @tops.partition_point(top => top <= row) - 1
    prove index == part_of(@tops, row) and (row == @tops[index] or index == part_of(@tops, row - 1))
    proof whole_row_is_cut(frame, index, row - @tops[index])
    part.add_row(index, frame.sources[index], row - @tops[index])
    frame.sources[index].shifts[row - @tops[index]]
  }

  spec fn is_ready_for(self, frame: Frame, _row: Int) -> Bool {
    are_bounds(@tops, frame.shape.rows)
      and @tops.size == frame.sources.size + 1
      and every index, block in frame.sources {
        frame.holds(index) and @tops[index + 1] == @tops[index] + block.shape.rows
      }
  }

  spec fn picks(self, frame: Frame, row: Int) -> [Pick] {
    index = part_of(@tops, row)
    frame.whole_row(index, row - (@tops.get(index) else 0))
  }
}

// Puts each block to the right of the one before. They must all have the same number of rows.
pub fn Matrix.stack_horizontally<T: Owned + Copy>(blocks: [Matrix<T>]) -> Matrix<T>
    fails StackError {
  claim succeeds == can_stack_horizontally(blocks)
  claim if succeeds { is_horizontal_stack(result, blocks) }

  proof horizontal_picks_are_entries(blocks, patterns_of(blocks), values_of(blocks), blocks.size)
  horizontal_collage(patterns_of(blocks)).apply(values_of(blocks))
}

// As `stack_horizontally`, on all cores.
pub fn Matrix.stack_horizontally_in_parallel<T: Owned + Copy>(blocks: [Matrix<T>]) -> Matrix<T>
    fails StackError {
  claim succeeds == can_stack_horizontally(blocks)
  claim if succeeds { is_horizontal_stack(result, blocks) }
  tested claim same as Matrix.stack_horizontally

  proof horizontal_picks_are_entries(blocks, patterns_of(blocks), values_of(blocks), blocks.size)
  horizontal_collage(patterns_of(blocks)).apply_in_parallel(values_of(blocks))
}

fn horizontal_collage(blocks: [Frozen<Pattern>]) -> Collage fails StackError {
  claim succeeds
    == (blocks.size > 0
      and left_of(blocks, blocks.size) <= 1 << 56
      and every block in blocks { block.shape.rows == blocks[0].shape.rows })
  claim if succeeds {
    identical(result.frame.sources, blocks)
      and result.frame.shape.rows == blocks[0].shape.rows
      and result.frame.shape.columns == left_of(blocks, blocks.size)
      and every row: Int, column: Int {
        identical(result.pick_at(row, column), horizontal_pick(blocks, blocks.size, row, column))
      }
  }

  (rows, columns) = stack_extents(blocks, each => each.rows, each => each.columns)
  lefts = running_totals(blocks.map(block => block.shape.columns))

  frame = Frame { shape: Shape { rows, columns }, sources: blocks, placement: :moved(lefts) }
  cut = Cut.new(HorizontalCutter {}, frame, even_bounds(rows, blocks.size))
  prove every row: Int, column: Int {
    identical(
      frame.pick_at(cut.row_picks(row), column),
      horizontal_pick(blocks, blocks.size, row, column),
    )
  } by {
    joined_rows_have_entries(frame, blocks.size, row, column)
  }

  Collage { frame, cut }
}

data HorizontalCutter {}

HorizontalCutter is Cutter {
  inline fn cut_row(edit self, frame: Frame, row: Size, edit part: Part) -> u8 {
    blocks = frame.sources[..]
    for index, block in blocks {
      invariant identical(part.picks, old part.picks + frame.joined_rows(row, index))

      part.add_row(index, block, row)
    }

    proof joined_rows_are_a_row(frame, blocks.size, row)
    shift = blocks[0].shifts[row]
    if shift == unrelated or not blocks.all(block => block.shifts[row] == shift) {
      return unrelated
    }

    proof joined_rows_are_moved(frame, blocks.size, row, shift)
    shift
  }

  spec fn is_ready_for(self, frame: Frame, _row: Int) -> Bool {
    frame.sources.size > 0 and frame.is_side_by_side()
  }

  spec fn picks(self, frame: Frame, row: Int) -> [Pick] {
    frame.joined_rows(row, frame.sources.size)
  }
}

fn patterns_of<T: Owned>(blocks: [Matrix<T>]) -> List<Frozen<Pattern>> {
  claim result.size == blocks.size
    and every index in 0..blocks.size { identical(result[index], blocks[index].pattern) }

  blocks.map(block => block.pattern)
}

fn values_of<T: Owned>(blocks: [Matrix<T>]) -> List<[T]> {
  claim result.size == blocks.size
    and every index in 0..blocks.size { identical(result[index], blocks[index].values()) }

  List.filled_by(blocks.size, index => blocks[index].values())
}

// Returns the length of the side that the blocks share, and the total of their other sides.
fn stack_extents(
  blocks: [Frozen<Pattern>],
  shared_side: fn(Shape) -> Size,
  stacked_side: fn(Shape) -> Size,
) -> (Size, Size) fails StackError {
  spec length = blocks.sum(block => Int(stacked_side(block.shape)))
  claim succeeds
    == (blocks.size > 0
      and length <= 1 << 56
      and every block in blocks { shared_side(block.shape) == shared_side(blocks[0].shape) })
  claim if succeeds {
    result.0 == shared_side(blocks[0].shape) and result.1 == length
  }

  if blocks.is_empty() { fail :no_blocks }

  first = blocks[0].shape
  var total: Size = 0
  for index, block in blocks {
    shape = block.shape
    if shared_side(shape) != shared_side(first) { fail :misfit(index, shape, first) }
    total = Size.of(total + stacked_side(shape)) else fail :too_large
  }

  (shared_side(first), total)
}

pub spec fn can_stack_vertically<T: Owned>(blocks: [Matrix<T>]) -> Bool {
  blocks.size > 0
    and total_rows(blocks) <= 1 << 56
    and every block in blocks { block.shape().columns == blocks[0].shape().columns }
}

pub spec fn can_stack_horizontally<T: Owned>(blocks: [Matrix<T>]) -> Bool {
  blocks.size > 0
    and total_columns(blocks) <= 1 << 56
    and every block in blocks { block.shape().rows == blocks[0].shape().rows }
}

pub spec fn is_vertical_stack<T: Owned>(stack: Matrix<T>, blocks: [Matrix<T>]) -> Bool {
  blocks.size > 0
    and stack.shape().rows == total_rows(blocks)
    and stack.shape().columns == blocks[0].shape().columns
    and every row: Int, column: Int {
      identical(stack.entry(row, column), vertical_entry(blocks, row, column))
    }
}

pub spec fn is_horizontal_stack<T: Owned>(stack: Matrix<T>, blocks: [Matrix<T>]) -> Bool {
  blocks.size > 0
    and stack.shape().rows == blocks[0].shape().rows
    and stack.shape().columns == total_columns(blocks)
    and every row: Int, column: Int {
      identical(stack.entry(row, column), horizontal_entry(blocks, row, column))
    }
}

pub spec fn total_rows<T: Owned>(blocks: [Matrix<T>]) -> Int {
  blocks.sum(block => Int(block.shape().rows))
}

pub spec fn total_columns<T: Owned>(blocks: [Matrix<T>]) -> Int {
  blocks.sum(block => Int(block.shape().columns))
}

// The last block starts below all the others.
pub spec fn vertical_entry<T: Owned>(blocks: [Matrix<T>], row: Int, column: Int) -> T? {
  last = blocks.last() else return none
  others = blocks[..blocks.size - 1]
  top = total_rows(others)
  if row < top { vertical_entry(others, row, column) } else { last.entry(row - top, column) }
}

// The last block starts to the right of all the others.
pub spec fn horizontal_entry<T: Owned>(blocks: [Matrix<T>], row: Int, column: Int) -> T? {
  claim if result is not none {
    any block in blocks { 0 <= row < block.shape().rows }
  }

  last = blocks.last() else return none
  others = blocks[..blocks.size - 1]
  left = total_columns(others)
  if column < left { horizontal_entry(others, row, column) } else { last.entry(row, column - left) }
}
