// A product with a vector totals each row in one of three ways, which all give the same sum.
// `total_row` reads the row's own columns. `total_viewed_row` reads them through a RowView, which
// is quicker if most rows are shifts. `total_four_rows` does that for four rows side by side. It
// mixes up the order of their arithmetic, so only the twin uses it.

part of csr

// Multiplies by a dense vector, which has an item for each column. Each row's sum starts at `zero`,
// and times(entry, item) is added to it for each of the row's entries, from left to right.
pub fn Matrix.multiply_vector<T: Owned, U, V: Owned + Copy, E>(
  self,
  vector: [U],
  zero: V,
  add: fn(V, V) -> V fails E,
  times: fn(T, U) -> V fails E,
) -> List<V> fails FactorMismatch | E {
  claim if E is nothing { succeeds == (@shape().columns == vector.size) }
  claim if succeeds { result.size == @shape().rows }
  claim if E is nothing and succeeds { are_row_totals(result, 0, self, vector, zero, add, times) }

  @pattern.check_vector_size(vector.size)
  if @pattern.is_worth_streaming() { return @total_rows_by_shifts(vector, zero, add, times) }

  List.filled_by(@shape().rows, row => @total_row(row, vector, zero, add, times))
}

// As `multiply_vector`, on all cores.
pub fn Matrix.multiply_vector_in_parallel<T: Owned, U, V: Owned + Copy, E>(
  self,
  vector: [U],
  zero: V,
  add: pure fn(V, V) -> V fails E,
  times: pure fn(T, U) -> V fails E,
) -> List<V> fails FactorMismatch | E {
  claim if E is nothing { succeeds == (@shape().columns == vector.size) }
  claim if succeeds { result.size == @shape().rows }
  claim if E is nothing and succeeds { are_row_totals(result, 0, self, vector, zero, add, times) }
  tested claim same as Matrix.multiply_vector

  @pattern.check_vector_size(vector.size)
  match sharing_for(@pattern.row_kind(), can_fail: E is not nothing) {
    :by_row => spread.filled_by(@shape().rows, @shape().rows + @entry_count(), row => {
      @total_row(row, vector, zero, add, times)
    })
    // A part's failure may not be the first, so the ordinary call finds the one to report.
    :in_parts =>
      @try_total_parts(vector, zero, add, times) else @multiply_vector(vector, zero, add, times)
  }
}

fn Pattern.check_vector_size(self, size: Size) fails FactorMismatch {
  if @shape.columns != size {
    fail FactorMismatch { left: @shape, right: Shape { rows: size, columns: 1 } }
  }
}

// Following shifts and prefetching add work to each row. That's wasted if the rows are shorter than
// this on average, or if the whole matrix has so few entries that it stays in the cache.
const min_streamed_row = 3
const min_streamed_entries = 1 << 13

fn Pattern.is_worth_streaming(self) -> Bool {
  @columns.size >= max(min_streamed_row * @shape.rows, min_streamed_entries)
}

type RowKind =
  // They aren't worth streaming, as in a diagonal or any small matrix.
  | few_entries
  // Most are shifts of the row above, as in a band or a regular mesh.
  | shifted
  // At least half aren't, as in a table of ratings.
  | scattered

fn Pattern.row_kind(self) -> RowKind {
  if not @is_worth_streaming() { return :few_entries }
  if @is_mostly_shifted() { :shifted } else { :scattered }
}

simd fn Pattern.is_mostly_shifted(self) -> Bool {
  @shifts.count(shift => shift != unrelated) > @shape.rows / 2
}

// How the twin shares the rows among cores.
type Sharing =
  // Each row is totaled alone, straight into the result.
  | by_row
  // Each core totals runs of rows into lists, which then have to be joined.
  | in_parts

table sharing_for(rows: RowKind, can_fail: Bool) -> Sharing {
  // Totaling four rows at once more than pays for the joining.
  :shifted     | _     => :in_parts
  :scattered   | _     => :by_row
  :few_entries | false => :by_row
  // Stet joins the results of a loop that can fail on one core, which takes longer than such short
  // rows do. Parts are joined on all cores.
  :few_entries | true  => :in_parts
}

inline fn Matrix.total_row<T: Owned, U, V: Owned + Copy, E>(
  self,
  row: Int,
  vector: [U],
  zero: V,
  add: fn(V, V) -> V fails E,
  times: fn(T, U) -> V fails E,
) -> V fails E {
  proved require 0 <= row < @shape().rows, vector.size == @shape().columns
  claim if E is nothing and succeeds {
    identical(result, row_total(self, vector, row, vector.size, zero, add, times))
  }

  (columns, values) = (@columns(), @values())
  var sum = copy zero
  for slot in @pattern.offsets[row]..@pattern.offsets[row + 1] {
    invariant if E is nothing {
      identical(sum, slots_total(self, vector, @pattern.offsets[row], slot, zero, add, times))
    }

    sum = add(sum, times(values[slot], vector[columns[slot]]))
  }

  proof if E is nothing {
    slots_make_the_total(self, vector, row, vector.size, zero, add, times)
  }

  sum
}

// Each run of shifted rows has an inner loop, which reads no offsets. One loop that called
// `move_to` for every row would be plainer, but takes 15 to 30% longer on a band.
inline fn Matrix.total_rows_by_shifts<T: Owned, U, V: Owned + Copy, E>(
  self,
  vector: [U],
  zero: V,
  add: fn(V, V) -> V fails E,
  times: fn(T, U) -> V fails E,
) -> List<V> fails E {
  proved require vector.size == @shape().columns
  claim if succeeds { result.size == @shape().rows }
  claim if E is nothing and succeeds { are_row_totals(result, 0, self, vector, zero, add, times) }

  var sums = List<V>()
  sums.reserve_exact(@shape().rows)
  shifts = @pattern.shifts[..]
  var row = 0
  while row < @shape().rows {
    var view = RowView.at(@pattern, row, vector)
    var start = @pattern.offsets[row]
    loop {
      invariant sums.size == row < @shape().rows
        and start == @pattern.offsets[row]
        and view.is_at(@pattern, row, vector)
      invariant if E is nothing { are_row_totals(sums, 0, self, vector, zero, add, times) }

      proof if E is nothing {
        view_makes_the_total(self, vector, row, view, zero, add, times)
      }

      sums.push(@total_viewed_row(start, view, zero, add, times))
      row += 1
      if row == @shape().rows or shifts[row] == unrelated { break }
      start += view.columns.size
      proof view_follows_shift(@pattern, vector, row, view)
      view.move_by(shifts[row])
    }
  }

  sums
}

// Each part makes a list of its own. One list would have to be full before they began, and all that
// there is to fill it with is `zero`, which may be large. Returns none if any part fails.
fn Matrix.try_total_parts<T: Owned, U, V: Owned + Copy, E>(
  self,
  vector: [U],
  zero: V,
  add: pure fn(V, V) -> V fails E,
  times: pure fn(T, U) -> V fails E,
) -> List<V>? {
  proved require vector.size == @shape().columns
  claim if result is some(sums) { sums.size == @shape().rows }
  claim if E is nothing and result is some(sums) {
    are_row_totals(sums, 0, self, vector, zero, add, times)
  }

  bounds = @pattern.bounds()
  parts = spread.filled_by(bounds.size - 1, @entry_count(), index => {
    (top, end) = (bounds[index], bounds[index + 1])
    some(@total_rows_in_fours(top, end, vector, zero, add, times)) catch _ { none }
  })

  if parts.any(part => part is none) { return none }
  spread.joined(@shape().rows, row => {
    index = bounds.partition_point(top => top <= row) - 1
    (parts[index] else never)[row - bounds[index]..]
  })
}

// Returns the sums of the rows top..end. An addition has to wait for the one before, so four rows
// that are shifts of each other are added up side by side.
simd fn Matrix.total_rows_in_fours<T: Owned, U, V: Owned + Copy, E>(
  self,
  top: Size,
  end: Size,
  vector: [U],
  zero: V,
  add: fn(V, V) -> V fails E,
  times: fn(T, U) -> V fails E,
) -> List<V> fails E {
  proved require vector.size == @shape().columns, top <= end <= @shape().rows
  claim if succeeds { result.size == end - top }
  claim if E is nothing and succeeds { are_row_totals(result, top, self, vector, zero, add, times) }

  shifts = @pattern.shifts[top..end]
  var sums = List<V>(), view = RowView.new(vector), at = 0
  sums.reserve_exact(shifts.size)
  while at < shifts.size {
    view.move_to(@pattern, top + at, vector)
    if shifts.slice(at + 1, at + 4) is some(below) and below.all(shift => shift != unrelated) {
      sums.extend(@total_four_rows(top + at, edit view, vector, zero, add, times))
      at += 4
    } else {
      proof if E is nothing {
        view_makes_the_total(self, vector, top + at, view, zero, add, times)
      }

      sums.push(@total_viewed_row(@pattern.offsets[top + at], view, zero, add, times))
      at += 1
    }
  }

  sums
}

// A row's entry at each of `columns` is multiplied by that one of `items`. A row that's a shift of
// the one above keeps that one's columns, which are in the cache, and moves along the vector
// instead. So only its values come from memory.
type RowView<U> { columns: [Size], items: [U] }

// A new view isn't at any row yet.
inline fn RowView.new(vector: [U]) -> RowView<U> { RowView { columns: [], items: vector } }

inline fn RowView.at(pattern: Pattern, row: Int, vector: [U]) -> RowView<U> {
  from pattern, vector
  proved require 0 <= row < pattern.shape.rows

  RowView { columns: pattern.row_columns(row), items: vector }
}

// Moves to the row below, which has this shift.
inline fn RowView.move_by(edit self, shift: u8) { @items = @items[shift..] }

// The view has to be new, or at the row above.
inline fn RowView.move_to(edit self, pattern: Pattern, row: Int, vector: [U]) {
  from pattern, vector
  proved require 0 <= row < pattern.shape.rows, vector.size == pattern.shape.columns
  proved require @columns.is_empty() or @is_at(pattern, row - 1, vector)
  claim @is_at(pattern, row, vector)

  if @columns.is_empty() or pattern.shifts[row] == unrelated {
    self = RowView.at(pattern, row, vector)
  } else {
    @move_by(pattern.shifts[row])
  }
}

// The row's values are in the slots from `start` on.
inline fn Matrix.total_viewed_row<T: Owned, U, V: Owned + Copy, E>(
  self,
  start: Int,
  view: RowView<U>,
  zero: V,
  add: fn(V, V) -> V fails E,
  times: fn(T, U) -> V fails E,
) -> V fails E {
  proved require 0 <= start <= @slot_values.size - view.columns.size, view.is_in_range()
  claim if E is nothing and succeeds {
    identical(result, view.total(@slot_values, start, view.columns.size, zero, add, times))
  }

  values = @slot_values[start..start + view.columns.size]
  prefetch_values(@slot_values, start, values.size)
  var sum = copy zero
  for at, column in view.columns {
    invariant if E is nothing {
      identical(sum, view.total(@slot_values, start, at, zero, add, times))
    }

    sum = add(sum, times(values[at], view.items[column]))
  }

  sum
}

// The view is at the row `top`, and is left at the last of the four.
inline fn Matrix.total_four_rows<T: Owned, U, V: Owned + Copy, E>(
  self,
  top: Size,
  edit view: RowView<U>,
  _vector: [U],
  zero: V,
  add: fn(V, V) -> V fails E,
  times: fn(T, U) -> V fails E,
) -> [V; 4] fails E {
  proved require top + 4 <= @shape().rows, view.is_at(@pattern, top, _vector)
  proved require every row in top + 1..top + 4 { @pattern.shifts[row] != unrelated }
  claim if succeeds { view.is_at(@pattern, top + 3, _vector) }
  claim if E is nothing and succeeds {
    are_row_totals(result, top, self, _vector, zero, add, times)
  }

  (start, shifts) = (@pattern.offsets[top], @pattern.shifts[top + 1..top + 4])
  spec view_b = view.moved(shifts[0])
  spec view_c = view_b.moved(shifts[1])
  proof view_follows_shift(@pattern, _vector, top + 3, view_c)
  spec view_d = view_c.moved(shifts[2])

  size = view.columns.size
  values = @slot_values[start..start + 4 * size]
  prefetch_values(@slot_values, start, values.size)
  (values_a, values_b) = (values[..size], values[size..][..size])
  (values_c, values_d) = (values[2 * size..][..size], values[3 * size..][..size])

  // These have the same size, so that one guard covers all four.
  items_d = view.items[Int(shifts[0]) + shifts[1] + shifts[2]..]
  items_c = view.items[Int(shifts[0]) + shifts[1]..][..items_d.size]
  items_b = view.items[shifts[0]..][..items_d.size]
  items_a = view.items[..items_d.size]

  var a = copy zero, b = copy zero, c = copy zero, d = copy zero
  for at, column in view.columns {
    invariant if E is nothing {
      identical(a, view.total(@slot_values, start, at, zero, add, times))
        and identical(b, view_b.total(@slot_values, start + size, at, zero, add, times))
        and identical(c, view_c.total(@slot_values, start + 2 * size, at, zero, add, times))
        and identical(d, view_d.total(@slot_values, start + 3 * size, at, zero, add, times))
    }

    a = add(a, times(values_a[at], items_a[column]))
    b = add(b, times(values_b[at], items_b[column]))
    c = add(c, times(values_c[at], items_c[column]))
    d = add(d, times(values_d[at], items_d[column]))
  }

  proof if E is nothing {
    view_makes_the_total(self, _vector, top, view, zero, add, times)
    view_makes_the_total(self, _vector, top + 1, view_b, zero, add, times)
    view_makes_the_total(self, _vector, top + 2, view_c, zero, add, times)
    view_makes_the_total(self, _vector, top + 3, view_d, zero, add, times)
  }

  view.items = items_d
  [a, b, c, d]
}

// The processor doesn't look far enough ahead by itself, even for values that are read in order.
const values_ahead = 1024

// It does catch up in a long run, so only this many at the start of one are asked for.
const max_prefetched_values = 256

// A prefetch brings in a whole cache line, which holds this many 8-byte numbers.
const values_per_line = 8

inline fn prefetch_values<T>(values: [T], start: Int, count: Int) {
  for offset in 0..min(count, max_prefetched_values) by values_per_line {
    values.prefetch(start + offset + values_ahead)
  }
}

// The sums are those of the rows from `first` on.
pub spec fn are_row_totals<T: Owned, U, V>(
  sums: [V],
  first: Int,
  matrix: Matrix<T>,
  vector: [U],
  zero: V,
  add: fn(V, V) -> V,
  times: fn(T, U) -> V,
) -> Bool {
  every at, sum in sums {
    identical(sum, row_total(matrix, vector, first + at, vector.size, zero, add, times))
  }
}

// Adds matrix(row, k) times vector[k] to `zero`, for each k below `count` that the row stores.
pub spec fn row_total<T: Owned, U, V>(
  matrix: Matrix<T>,
  vector: [U],
  row: Int,
  count: Int,
  zero: V,
  add: fn(V, V) -> V,
  times: fn(T, U) -> V,
) -> V {
  require count <= vector.size
  decreases count

  if count <= 0 { return zero }
  earlier = row_total(matrix, vector, row, count - 1, zero, add, times)
  value = matrix.entry(row, count - 1) else return earlier
  add(earlier, times(value, vector[count - 1]))
}
