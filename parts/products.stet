part of csr

// The left factor's columns don't match the right factor's rows. A vector counts as one column.
pub data FactorMismatch { left: Shape, right: Shape }

FactorMismatch is Shown {
  fn text(self) -> Text { "can't multiply a {@left} matrix by a {@right} one" }
}

// The result has an entry at (r, c) if, for some k, this matrix has one at (r, k) and `right` has
// one at (k, c). Each such k gives the term times(left value, right value), and the terms are added
// in order of k.
pub fn Matrix.multiply<T: Owned, U: Owned, V: Owned + Copy, E>(
  self,
  right: Matrix<U>,
  add: fn(V, V) -> V fails E,
  times: fn(T, U) -> V fails E,
) -> Matrix<V> fails FactorMismatch | E {
  claim if E is nothing { succeeds == (@shape().columns == right.shape().rows) }
  claim if E is nothing and succeeds { is_product(result, self, right, add, times) }

  if @shape().columns != right.shape().rows {
    fail FactorMismatch { left: @shape(), right: right.shape() }
  }

  // A lane for each column is fastest, but only while that's in proportion to the factor's size.
  if right.shape().columns <= right.shape().rows + right.entry_count() {
    return @multiply_in_lanes(right, right.columns(), right.shape().columns, add, times)
  }

  (lanes, lane_count) = number_distinct(right.columns())
  @multiply_in_lanes(right, lanes, lane_count, add, times)
}

// This is Gustavson's method, which adds up one row of the result at a time. `lanes` has a number
// below `lane_count` for each of right's slots, which two of them share if they share a column.
fn Matrix.multiply_in_lanes<T: Owned, U: Owned, V: Owned + Copy, E>(
  self,
  right: Matrix<U>,
  lanes: [Size],
  lane_count: Size,
  add: fn(V, V) -> V fails E,
  times: fn(T, U) -> V fails E,
) -> Matrix<V> fails E {
  proved require are_lanes(lanes, lane_count, right.pattern.columns)
  claim if E is nothing and succeeds { is_product(result, self, right, add, times) }

  shape = Shape { rows: @shape().rows, columns: right.shape().columns }
  var builder = Builder<V>.new(shape, 0)
  var sums = RowSums<V>.new(right.pattern, lanes, lane_count)
  for row in 0..@shape().rows {
    invariant builder.is_at_start_of(row, shape)
    invariant identical(sums.right, right.pattern) and sums.entries.is_empty()
    invariant sums.start == builder.columns.size
    invariant if E is nothing {
      every r in 0..row {
        every c: Int {
          identical(
            builder.entry(r, c),
            sum_of_terms(self, right, r, c, @shape().columns, add, times),
          )
        }
      }
    }

    spec var done = 0  // The terms for each k below this have been added.
    for left_slot in @pattern.offsets[row]..@pattern.offsets[row + 1] {
      invariant identical(sums.right, right.pattern)
      invariant done
        == if left_slot == @pattern.offsets[row] { 0 } else { @pattern.columns[left_slot - 1] + 1 }
      invariant if E is nothing {
        every c: Int {
          identical(value_in(sums.entries, c), sum_of_terms(self, right, row, c, done, add, times))
        }
      }

      prefetch_rows(@pattern.columns[left_slot..], right, lanes)
      inner = @pattern.columns[left_slot]
      proof if E is nothing { gaps_add_no_terms(self, right, row, done, inner, add, times) }
      for right_slot in right.pattern.offsets[inner]..right.pattern.offsets[inner + 1] {
        invariant identical(sums.right, right.pattern)
        invariant if E is nothing {
          every c: Int {
            count = if right.pattern.slot_at(inner, c) < right_slot {
              inner + 1
            } else {
              Int(inner)
            }

            identical(
              value_in(sums.entries, c),
              sum_of_terms(self, right, row, c, count, add, times),
            )
          }
        }

        sums.add_term(
          right_slot,
          times(@slot_values[left_slot], right.slot_values[right_slot]),
          add,
        )
      }

      spec done = inner + 1
    }

    proof if E is nothing {
      gaps_add_no_terms(self, right, row, done, @shape().columns, add, times)
    }

    sums.move_to(edit builder)
  }

  builder.finish()
}

// The sums so far in one row of a product. A lane's sum is entries[marks[lane] - start]. A mark
// below `start` is left over from an earlier row, so the marks never need clearing.
type RowSums<V: Owned> {
  right: Frozen<Pattern>,
  lanes: [Size],
  marks: List<Int>,
  start: Int,
  entries: List<Entry<V>>,
}
  claim are_lanes(@lanes, @marks.size, @right.columns)
  claim every mark in @marks { mark < @start + @entries.size }
  claim every entry in @entries { entry.column < @right.shape.columns }
  claim @entries.all_distinct(entry => entry.column)
  claim every slot, lane in @lanes {
    if @marks[lane] >= @start {
      @entries[@marks[lane] - @start].column == @right.columns[slot]
    } else {
      every entry in @entries { entry.column != @right.columns[slot] }
    }
  }

fn RowSums.new(right: Frozen<Pattern>, lanes: [Size], lane_count: Size) -> RowSums<V> {
  from lanes
  proved require are_lanes(lanes, lane_count, right.columns)

  RowSums { right, lanes, marks: List.filled(lane_count, -1), start: 0, entries: [] }
}

// Adds a term to the sum for the column that a slot of the right factor is in.
inline fn RowSums.add_term<V: Owned, E>(
  edit self,
  slot: Int,
  take term: V,
  add: fn(V, V) -> V fails E,
) fails E {
  claim identical(@right, old @right) and @start == old @start
  claim if E is nothing {
    every column: Int {
      before = value_in(old @entries, column)
      identical(
        value_in(@entries, column),
        if column == @right.columns[slot] { some(added_to(before, old term, add)) } else { before },
      )
    }
  }

  lane = @lanes[slot]
  if @marks[lane] >= @start {
    at = @marks[lane] - @start
    @entries[at].value = add(@entries[at].value, term)
  } else {
    @marks[lane] = @start + @entries.size
    @entries.push(Entry { column: @right.columns[slot], value: term })
  }
}

// Writes the row, and gets ready for the next one.
fn RowSums.move_to<V: Owned + Copy>(edit self, edit builder: Builder<V>) {
  proved require builder.row_start() == builder.columns.size
    and builder.shape.columns == @right.shape.columns
  proved require @start == builder.columns.size

  builder.add_unsorted_row(edit @entries)
  @start += @entries.size
  @entries.clear()
}

// `upcoming` lists the rows of `right` that will be read next. If they're scattered, each one
// misses the cache for its offset and then for its entries, so those are fetched in two stages.
inline fn prefetch_rows<U: Owned>(upcoming: [Size], right: Matrix<U>, lanes: [Size]) {
  if upcoming.size <= 12 { return }
  right.pattern.offsets.prefetch(upcoming[12])
  start = right.pattern.offsets[upcoming[6]]
  lanes.prefetch(start)
  right.slot_values.prefetch(start)
}

// Numbers the distinct columns from 0. Returns each one's number, and how many there are.
fn number_distinct(columns: [Size]) -> (List<Size>, Size) {
  claim are_lanes(result.0, result.1, columns)

  var numbers = Map<Size, Size>(), lanes = List<Size>()
  lanes.reserve_exact(columns.size)
  for at, column in columns {
    invariant every i in 0..at { numbers.get(columns[i]) == lanes[i] }
    invariant every key, _ in numbers { columns[..at].has(key) }

    unused = numbers.size
    lanes.push(numbers.get_or_insert(column, unused))
  }

  (lanes, numbers.size)
}

// Multiplies by a dense vector, which has an item for each column. Each row's sum starts at `zero`,
// and times(entry, item) is added to it for each of the row's entries, from left to right.
pub fn Matrix.multiply_vector<T: Owned, U, V: Owned + Copy, E>(
  self,
  vector: [U],
  zero: V,
  add: fn(V, V) -> V fails E,
  times: fn(T, U) -> V fails E,
) -> List<V> fails FactorMismatch | E {
  tested claim if E is nothing { succeeds == (@shape().columns == vector.size) }
  tested claim if succeeds { result.size == @shape().rows }
  tested claim if E is nothing and succeeds {
    every row, sum in result {
      identical(sum, row_total(self, vector, row, vector.size, zero, add, times))
    }
  }

  @pattern.check_vector_size(vector.size)
  var sums = List<V>()
  sums.reserve_exact(@shape().rows)
  @total_rows(0, @shape().rows, vector, zero, add, times, (_, take sum) => sums.push(sum))
  sums
}

fn Pattern.check_vector_size(self, size: Size) fails FactorMismatch {
  if @shape.columns != size {
    fail FactorMismatch { left: @shape, right: Shape { rows: size, columns: 1 } }
  }
}

// Passes each of the rows first..end to `emit`, with its sum. A row that's a shift of the one above
// borrows that one's columns, which are in the cache, so only its values come from memory.
inline fn Matrix.total_rows<T: Owned, U, V: Owned + Copy, E>(
  self,
  first: Int,
  end: Int,
  vector: [U],
  zero: V,
  add: fn(V, V) -> V fails E,
  times: fn(T, U) -> V fails E,
  emit: fn(Int, take V),
) fails E {
  offsets = @pattern.offsets[..]
  shifts = @pattern.shifts[..]
  var columns = @pattern.columns[..0], items = vector[..]
  for row in first..end {
    start = offsets[row]
    if row == first or shifts[row] == unrelated {
      columns = @pattern.columns[start..offsets[row + 1]]
      items = vector
    } else {
      items = items[shifts[row]..]
    }

    values = @slot_values[start..start + columns.size]
    prefetch_after(@slot_values, start, columns.size)
    var sum = copy zero
    for at, column in columns { sum = add(sum, times(values[at], items[column])) }
    emit(row, sum)
  }
}

// The processor doesn't look far enough ahead by itself, even for items that are read in order.
inline fn prefetch_after<T>(items: [T], start: Int, count: Int) {
  for offset in 0..count by 8 { items.prefetch(start + offset + 1024) }
}

spec fn are_lanes(lanes: [Size], lane_count: Int, columns: [Size]) -> Bool {
  lanes.size == columns.size
    and (every lane in lanes { lane < lane_count })
    and every i in 0..lanes.size {
      every j in 0..lanes.size { (lanes[i] == lanes[j]) == (columns[i] == columns[j]) }
    }
}

// This is the textbook definition, which goes through every k of the inner dimension.
pub spec fn is_product<T: Owned, U: Owned, V: Owned>(
  product: Matrix<V>,
  left: Matrix<T>,
  right: Matrix<U>,
  add: fn(V, V) -> V,
  times: fn(T, U) -> V,
) -> Bool {
  product.shape() == Shape { rows: left.shape().rows, columns: right.shape().columns }
    and every row in 0..left.shape().rows {
      every column: Int {
        identical(
          product.entry(row, column),
          sum_of_terms(left, right, row, column, left.shape().columns, add, times),
        )
      }
    }
}

// Adds up left(row, k) times right(k, column), for each k below `count` at which both are stored.
pub spec fn sum_of_terms<T: Owned, U: Owned, V>(
  left: Matrix<T>,
  right: Matrix<U>,
  row: Int,
  column: Int,
  count: Int,
  add: fn(V, V) -> V,
  times: fn(T, U) -> V,
) -> V? {
  decreases count

  if count <= 0 { return none }
  earlier = sum_of_terms(left, right, row, column, count - 1, add, times)
  a = left.entry(row, count - 1) else return earlier
  b = right.entry(count - 1, column) else return earlier
  added_to(earlier, times(a, b), add)
}

pub spec fn added_to<V>(earlier: V?, term: V, add: fn(V, V) -> V) -> V {
  if earlier is some(sum) { add(sum, term) } else { term }
}

// Adds matrix(row, k) times vector[k] to `zero`, for each k below `count` that the row stores.
pub spec fn row_total<T: Owned, U, V>(
  matrix: Matrix<T>,
  vector: [U],
  row: Int,
  count: Int,
  zero: V,
  add: fn(V, V) -> V,
  times: fn(T, U) -> V,
) -> V {
  require count <= vector.size
  decreases count

  if count <= 0 { return zero }
  earlier = row_total(matrix, vector, row, count - 1, zero, add, times)
  value = matrix.entry(row, count - 1) else return earlier
  add(earlier, times(value, vector[count - 1]))
}
