// Twins of the calls that only move values. The ordinary calls copy the values on the caller's
// thread, since a value of some types can't leave it. These copy them on all cores.

part of csr

// As `transposed`, on all cores.
pub fn Matrix.transposed_in_parallel<T: Owned + Copy>(self) -> Matrix<T> {
  claim is_transpose(result, self)
  tested claim same as Matrix.transposed

  @pattern.transposed().apply_in_parallel(@slot_values)
}

// As `stack_vertically`, on all cores.
pub fn Matrix.stack_vertically_in_parallel<T: Owned + Copy>(blocks: [Matrix<T>]) -> Matrix<T>
    fails StackError {
  tested claim same as Matrix.stack_vertically

  vertical_collage(patterns_of(blocks)).apply_in_parallel(values_of(blocks))
}

// As `stack_horizontally`, on all cores.
pub fn Matrix.stack_horizontally_in_parallel<T: Owned + Copy>(blocks: [Matrix<T>]) -> Matrix<T>
    fails StackError {
  tested claim same as Matrix.stack_horizontally

  horizontal_collage(patterns_of(blocks)).apply_in_parallel(values_of(blocks))
}

// As `submatrix`, on all cores.
pub fn Matrix.submatrix_in_parallel<T: Owned + Copy>(
  self,
  top: Int,
  left: Int,
  block: Shape,
) -> Matrix<T> fails ExtractError {
  tested claim same as Matrix.submatrix

  block_collage(@pattern, top, left, block).apply_in_parallel([@values()])
}

// As `select_rows`, on all cores.
pub fn Matrix.select_rows_in_parallel<T: Owned + Copy>(self, rows: [Int]) -> Matrix<T>
    fails ExtractError {
  tested claim same as Matrix.select_rows

  rows_collage(@pattern, rows).apply_in_parallel([@values()])
}

// As `select_columns`, on all cores.
pub fn Matrix.select_columns_in_parallel<T: Owned + Copy>(self, columns: [Int]) -> Matrix<T>
    fails ExtractError {
  tested claim same as Matrix.select_columns

  match column_selection(@pattern, columns) {
    :spans(collage) => collage.apply_in_parallel([@values()])
    :slots(shuffle) => shuffle.apply_in_parallel(@slot_values)
  }
}

fn Shuffle.apply_in_parallel<T: Owned + Copy>(take self, values: [T]) -> Matrix<T> {
  proved require @is_from(values.size)
  claim (old self).gives(result, values)

  Shuffle { pattern, sources } = take self
  slot_values = spread.filled_by(sources.size, sources.size, slot => fetch(values, sources, slot))
  Matrix { pattern: Frozen.of(pattern), slot_values }
}

fn Collage.apply_in_parallel<T: Owned + Copy>(take self, values: [[T]]) -> Matrix<T> {
  Collage { shape, cut, sources, renumbering } = take self
  (columns, shifts) = cut.columns(sources, renumbering)
  slot_values = cut.values_in_parallel(values)
  pattern = Pattern { shape, offsets: cut.offsets, columns, shifts }
  Matrix { pattern: Frozen.of(pattern), slot_values }
}

fn Cut.values_in_parallel<T: Owned + Copy>(self, sources: [[T]]) -> List<T> {
  source = sources.first_where(values => not values.is_empty()) else return []
  var values = placeholders(@size(), source[0])
  values.parallel_chunks(slots_per_chunk, (first, edit chunk) => {
    @each_span(first, chunk.size, span => {
      from = sources[span.source][span.start..span.end]
      for at, edit value in chunk[span.at..span.at + from.size] { value = from[at] }
    })
  })

  values
}
