part of csr

pub type StackError =
  // With no blocks, nothing says how long the shared side is.
  | no_blocks
  // The block at `index` doesn't line up with the first.
  | misfit(index: Int, shape: Shape, first: Shape)
  // The result's rows or columns wouldn't fit in a Size.
  | too_large

StackError is Shown {
  fn text(self) -> Text {
    match self {
      :no_blocks => "there are no blocks to stack"
      :misfit(index, shape, first) => "block {index} is {shape}, and block 0 is {first}"
      :too_large => "the stack would have more than 2^56 rows or columns"
    }
  }
}

// Puts each block below the one before. They must all have the same number of columns.
pub fn Matrix.stack_vertically<T: Owned + Copy>(blocks: [Matrix<T>]) -> Matrix<T> fails StackError {
  tested claim succeeds
    == (blocks.size > 0
      and total_rows(blocks) <= 1 << 56
      and every block in blocks { block.shape().columns == blocks[0].shape().columns })
  tested claim if succeeds {
    result.shape().rows == total_rows(blocks)
      and result.shape().columns == blocks[0].shape().columns
  }

  tested claim if succeeds {
    every row: Int, column: Int {
      identical(result.entry(row, column), vertical_entry(blocks, row, column))
    }
  }

  vertical_collage(patterns_of(blocks)).apply(values_of(blocks))
}

fn vertical_collage(take blocks: List<Frozen<Pattern>>) -> Collage fails StackError {
  (columns, rows) = stack_extents(blocks, each => each.columns, each => each.rows)
  tops = running_totals(blocks.map(block => block.shape.rows))
  cut = Cut.new(even_bounds(rows, 4), (row, edit part, _) => {
    index = tops.partition_point(top => top <= row) - 1
    part.add_row(index, blocks[index], row - tops[index])
    blocks[index].shifts[row - tops[index]]
  })

  renumbering = Renumbering.moved(List.filled(blocks.size, 0))
  Collage { shape: Shape { rows, columns }, cut, sources: blocks, renumbering }
}

// Puts each block to the right of the one before. They must all have the same number of rows.
pub fn Matrix.stack_horizontally<T: Owned + Copy>(blocks: [Matrix<T>]) -> Matrix<T>
    fails StackError {
  tested claim succeeds
    == (blocks.size > 0
      and total_columns(blocks) <= 1 << 56
      and every block in blocks { block.shape().rows == blocks[0].shape().rows })
  tested claim if succeeds {
    result.shape().rows == blocks[0].shape().rows
      and result.shape().columns == total_columns(blocks)
  }

  tested claim if succeeds {
    every row: Int, column: Int {
      identical(result.entry(row, column), horizontal_entry(blocks, row, column))
    }
  }

  horizontal_collage(patterns_of(blocks)).apply(values_of(blocks))
}

fn horizontal_collage(take blocks: List<Frozen<Pattern>>) -> Collage fails StackError {
  (rows, columns) = stack_extents(blocks, each => each.rows, each => each.columns)
  cut = Cut.new(even_bounds(rows, blocks.size), (row, edit part, _) => {
    for index, block in blocks { part.add_row(index, block, row) }
    shift = blocks[0].shifts[row]
    if blocks.all(block => block.shifts[row] == shift) { shift } else { unrelated }
  })

  lefts = running_totals(blocks.map(block => block.shape.columns))
  Collage { shape: Shape { rows, columns }, cut, sources: blocks, renumbering: :moved(lefts) }
}

fn patterns_of<T: Owned>(blocks: [Matrix<T>]) -> List<Frozen<Pattern>> {
  blocks.map(block => block.pattern)
}

fn values_of<T: Owned>(blocks: [Matrix<T>]) -> List<[T]> {
  List.filled_by(blocks.size, index => blocks[index].values())
}

// Returns the length of the side that the blocks share, and the total of their other sides.
fn stack_extents(
  blocks: [Frozen<Pattern>],
  shared_side: fn(Shape) -> Size,
  stacked_side: fn(Shape) -> Size,
) -> (Size, Size) fails StackError {
  spec length = blocks.sum(block => Int(stacked_side(block.shape)))
  claim succeeds
    == (blocks.size > 0
      and length <= 1 << 56
      and every block in blocks { shared_side(block.shape) == shared_side(blocks[0].shape) })
  claim if succeeds {
    result.0 == shared_side(blocks[0].shape) and result.1 == length
  }

  if blocks.is_empty() { fail :no_blocks }

  first = blocks[0].shape
  var total: Size = 0
  for index, block in blocks {
    shape = block.shape
    if shared_side(shape) != shared_side(first) { fail :misfit(index, shape, first) }
    total = Size.of(total + stacked_side(shape)) else fail :too_large
  }

  (shared_side(first), total)
}

pub spec fn total_rows<T: Owned>(blocks: [Matrix<T>]) -> Int {
  blocks.sum(block => Int(block.shape().rows))
}

pub spec fn total_columns<T: Owned>(blocks: [Matrix<T>]) -> Int {
  blocks.sum(block => Int(block.shape().columns))
}

// The last block starts below all the others.
pub spec fn vertical_entry<T: Owned>(blocks: [Matrix<T>], row: Int, column: Int) -> T? {
  last = blocks.last() else return none
  others = blocks[..blocks.size - 1]
  top = total_rows(others)
  if row < top { vertical_entry(others, row, column) } else { last.entry(row - top, column) }
}

// The last block starts to the right of all the others.
pub spec fn horizontal_entry<T: Owned>(blocks: [Matrix<T>], row: Int, column: Int) -> T? {
  claim if result is not none {
    any block in blocks { 0 <= row < block.shape().rows }
  }

  last = blocks.last() else return none
  others = blocks[..blocks.size - 1]
  left = total_columns(others)
  if column < left { horizontal_entry(others, row, column) } else { last.entry(row, column - left) }
}
