part of csr

pub type StackError =
  // With no blocks, nothing says how long the shared side is.
  | no_blocks
  // The block at `index` doesn't line up with the first.
  | misfit(index: Int, shape: Shape, first: Shape)
  // The result's rows or columns wouldn't fit in a Size.
  | too_large

StackError is Shown {
  fn text(self) -> Text {
    match self {
      :no_blocks => "there are no blocks to stack"
      :misfit(index, shape, first) => "block {index} is {shape}, and block 0 is {first}"
      :too_large => "the stack would have more than 2^56 rows or columns"
    }
  }
}

// Puts each block below the one before. They must all have the same number of columns.
pub fn Matrix.stack_vertically<T: Owned + Copy>(blocks: [Matrix<T>]) -> Matrix<T> fails StackError {
  (columns, rows) = stack_extents(blocks, shape => shape.columns, shape => shape.rows)
  var builder = Builder<T>.new(Shape { rows, columns }, blocks.sum(block => block.entry_count()))
  for index, block in blocks {
    invariant builder.shape == Shape { rows, columns }
      and builder.row_start() == builder.columns.size
    invariant builder.row() == total_rows(blocks[..index])

    for row in 0..block.shape().rows {
      invariant builder.shape == Shape { rows, columns }
        and builder.row_start() == builder.columns.size
      invariant builder.row() == total_rows(blocks[..index]) + row

      builder.copy_row(block, row, 0)
      builder.end_row()
    }
  }

  builder.finish()
}

// Puts each block to the right of the one before. They must all have the same number of rows.
pub fn Matrix.stack_horizontally<T: Owned + Copy>(blocks: [Matrix<T>]) -> Matrix<T>
    fails StackError {
  (rows, columns) = stack_extents(blocks, shape => shape.rows, shape => shape.columns)
  var builder = Builder<T>.new(Shape { rows, columns }, blocks.sum(block => block.entry_count()))
  for row in 0..rows {
    invariant builder.shape == Shape { rows, columns }
    invariant builder.row() == row and builder.row_start() == builder.columns.size

    var shift = 0
    for index, block in blocks {
      invariant builder.shape == Shape { rows, columns } and builder.row() == row
      invariant shift == total_columns(blocks[..index]) and builder.is_left_of(shift)

      prove shift + block.shape().columns <= columns
      builder.copy_row(block, row, shift)
      shift += block.shape().columns
    }

    builder.end_row()
  }

  builder.finish()
}

// Returns the length of the side that the blocks share, and the total of their other sides.
fn stack_extents<T: Owned>(
  blocks: [Matrix<T>],
  shared_side: fn(Shape) -> Size,
  stacked_side: fn(Shape) -> Size,
) -> (Size, Size) fails StackError {
  claim if succeeds {
    every block in blocks { shared_side(block.shape()) == result.0 }
  }

  claim if succeeds {
    result.1 == blocks.sum(block => Int(stacked_side(block.shape())))
  }

  if blocks.is_empty() { fail :no_blocks }

  first = blocks[0].shape()
  var total: Size = 0
  for index, block in blocks {
    invariant total == blocks[..index].sum(each => Int(stacked_side(each.shape())))

    shape = block.shape()
    if shared_side(shape) != shared_side(first) { fail :misfit(index, shape, first) }
    total = Size.of(total + stacked_side(shape)) else fail :too_large
  }

  (shared_side(first), total)
}

pub spec fn total_rows<T: Owned>(blocks: [Matrix<T>]) -> Int {
  blocks.sum(block => Int(block.shape().rows))
}

pub spec fn total_columns<T: Owned>(blocks: [Matrix<T>]) -> Int {
  blocks.sum(block => Int(block.shape().columns))
}
