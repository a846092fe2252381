// Twins of the calls that only move values. The ordinary calls copy the values on the caller's
// thread, since a value of some types can't leave it. These may copy them on all cores.

part of csr

// As `transposed`, on all cores.
pub fn Matrix.transposed_in_parallel<T: Owned + Copy>(self) -> Matrix<T> {
  claim is_transpose(result, self)
  tested claim same as Matrix.transposed

  @pattern.transposed().apply_in_parallel(@slot_values)
}

// As `stack_vertically`, on all cores.
pub fn Matrix.stack_vertically_in_parallel<T: Owned + Copy>(blocks: [Matrix<T>]) -> Matrix<T>
    fails StackError {
  claim succeeds == can_stack_vertically(blocks)
  claim if succeeds { is_vertical_stack(result, blocks) }
  tested claim same as Matrix.stack_vertically

  proof vertical_picks_are_entries(blocks, patterns_of(blocks), values_of(blocks), blocks.size)
  vertical_collage(patterns_of(blocks)).apply_in_parallel(values_of(blocks))
}

// As `stack_horizontally`, on all cores.
pub fn Matrix.stack_horizontally_in_parallel<T: Owned + Copy>(blocks: [Matrix<T>]) -> Matrix<T>
    fails StackError {
  claim succeeds == can_stack_horizontally(blocks)
  claim if succeeds { is_horizontal_stack(result, blocks) }
  tested claim same as Matrix.stack_horizontally

  proof horizontal_picks_are_entries(blocks, patterns_of(blocks), values_of(blocks), blocks.size)
  horizontal_collage(patterns_of(blocks)).apply_in_parallel(values_of(blocks))
}

// As `submatrix`, on all cores.
pub fn Matrix.submatrix_in_parallel<T: Owned + Copy>(
  self,
  top: Int,
  left: Int,
  block: Shape,
) -> Matrix<T> fails ExtractError {
  claim succeeds == has_block(@shape(), top, left, block)
  claim if succeeds { is_submatrix(result, self, top, left, block) }
  tested claim same as Matrix.submatrix

  block_collage(@pattern, top, left, block).apply_in_parallel([@values()])
}

// As `select_rows`, on all cores.
pub fn Matrix.select_rows_in_parallel<T: Owned + Copy>(self, rows: [Int]) -> Matrix<T>
    fails ExtractError {
  claim succeeds == every row in rows { 0 <= row < @shape().rows }
  claim if succeeds { has_rows(result, self, rows) }
  tested claim same as Matrix.select_rows

  rows_collage(@pattern, rows).apply_in_parallel([@values()])
}

// As `select_columns`, on all cores.
pub fn Matrix.select_columns_in_parallel<T: Owned + Copy>(self, columns: [Int]) -> Matrix<T>
    fails ExtractError {
  claim succeeds == every column in columns { 0 <= column < @shape().columns }
  claim if succeeds { has_columns(result, self, columns) }
  tested claim same as Matrix.select_columns

  match column_selection(@pattern, columns) {
    :spans(collage) => collage.apply_in_parallel([@values()])
    :slots(shuffle) => shuffle.apply_in_parallel(@slot_values)
  }
}

// As `renumber_columns`, on all cores.
pub fn Matrix.renumber_columns_in_parallel<T: Owned + Copy>(
  self,
  numbers: [Int],
  width: Size,
) -> Matrix<T> fails RenumberError {
  claim succeeds == can_renumber(self, numbers, width)
  claim if succeeds { is_renumbered(result, self, numbers, width) }
  tested claim same as Matrix.renumber_columns

  @pattern.renumbered(numbers, width).apply_in_parallel(@slot_values)
}

fn Shuffle.apply_in_parallel<T: Owned + Copy>(take self, values: [T]) -> Matrix<T> {
  proved require @is_from(values.size)
  claim (old self).gives(result, values)

  Shuffle { pattern, sources } = take self
  slot_values = spread.filled_by(sources.size, sources.size, slot => fetch(values, sources, slot))
  Matrix { pattern: Frozen.of(pattern), slot_values }
}

// Finding a slot's span takes a search, which only pays if spans are this long on average. Shorter
// ones are copied on this thread, while the other cores write the columns.
const long_span = 1 << 13

fn Collage.apply_in_parallel<T: Owned + Copy>(take self, values: [[T]]) -> Matrix<T> {
  proved require @frame.has_values(values)
  claim (old self).gives(result, values)

  if @cut.parts.any(part => part.spans.size > part.size / long_span + 1) { return @apply(values) }

  (columns, shifts) = @columns()
  slot_values = @cut.values_in_parallel(values)
  @into_matrix(columns, shifts, slot_values, values)
}

fn Cut.values_in_parallel<T: Owned + Copy>(self, sources: [[T]]) -> List<T> {
  proved require @picks_from(sources)
  claim result.size == @size() and @has_picked(result, sources)

  spread.joined(@size(), slot => @span_from(slot, sources))
}

// Returns the values of a slot, and of the later ones in its span.
fn Cut.span_from<T>(self, slot: Int, sources: [[T]]) -> [T] {
  from sources
  proved require 0 <= slot < @size(), @picks_from(sources)
  claim 0 < result.size <= @size() - slot
  claim every step, value in result {
    pick = @pick(slot + step)
    pick.is_in(sources) and identical(value, sources[pick.source][pick.slot])
  }

  index = @starts.partition_point(start => start <= slot) - 1
  (spans, at) = (@parts[index].spans[..], slot - @starts[index])
  span = spans[spans.partition_point(other => other.at <= at) - 1]

  // The span's last slot is in its source, so all of it is in range.
  proof part_has_picks(self, index)
  prove @parts[index].picks[span.at + span.end - span.start - 1].is_in(sources)
  sources[span.source][span.start + at - span.at..span.end]
}
