part of csr

// The left factor's columns don't match the right factor's rows. A vector counts as one column.
pub data FactorMismatch { left: Shape, right: Shape }

FactorMismatch is Shown {
  fn text(self) -> Text { "can't multiply a {@left} matrix by a {@right} one" }
}

// The result has an entry at (r, c) if, for some k, this matrix has one at (r, k) and `right` has
// one at (k, c). Each such k gives the term times(left value, right value), and the terms are added
// in order of k.
pub fn Matrix.multiply<T: Owned, U: Owned, V: Owned + Copy, E>(
  self,
  right: Matrix<U>,
  add: fn(V, V) -> V fails E,
  times: fn(T, U) -> V fails E,
) -> Matrix<V> fails FactorMismatch | E {
  if @shape().columns != right.shape().rows {
    fail FactorMismatch { left: @shape(), right: right.shape() }
  }

  // A lane for each column is fastest, but only while that's in proportion to the factor's size.
  if right.shape().columns <= right.shape().rows + right.entry_count() {
    return @multiply_in_lanes(right, right.columns(), right.shape().columns, add, times)
  }

  (lanes, lane_count) = number_distinct(right.columns())
  @multiply_in_lanes(right, lanes, lane_count, add, times)
}

// This is Gustavson's method, which adds up one row of the result at a time. `lanes` has a number
// below `lane_count` for each of right's slots, which two of them share if they share a column.
fn Matrix.multiply_in_lanes<T: Owned, U: Owned, V: Owned + Copy, E>(
  self,
  right: Matrix<U>,
  lanes: [Size],
  lane_count: Size,
  add: fn(V, V) -> V fails E,
  times: fn(T, U) -> V fails E,
) -> Matrix<V> fails E {
  var builder = Builder<V>.new(Shape { rows: @shape().rows, columns: right.shape().columns }, 0)
  var sums = List<Entry<V>>()

  // Each lane's latest sum is sums[marks[lane] - start]. A mark below `start` is left over from an
  // earlier row, so the marks never need clearing.
  var marks = List.filled(lane_count, -1)
  for row in 0..@shape().rows {
    start = builder.columns.size
    sums.clear()
    for left_slot in @pattern.offsets[row]..@pattern.offsets[row + 1] {
      prefetch_rows(@pattern.columns[left_slot..], right, lanes)
      inner = @pattern.columns[left_slot]
      for right_slot in right.pattern.offsets[inner]..right.pattern.offsets[inner + 1] {
        term = times(@slot_values[left_slot], right.slot_values[right_slot])
        lane = lanes[right_slot]
        if marks[lane] >= start {
          at = marks[lane] - start
          sums[at].value = add(sums[at].value, term)
        } else {
          marks[lane] = start + sums.size
          sums.push(Entry { column: right.pattern.columns[right_slot], value: term })
        }
      }
    }

    builder.add_unsorted_row(edit sums)
  }

  builder.finish()
}

// `upcoming` lists the rows of `right` that will be read next. If they're scattered, each one
// misses the cache for its offset and then for its entries, so those are fetched in two stages.
inline fn prefetch_rows<U: Owned>(upcoming: [Size], right: Matrix<U>, lanes: [Size]) {
  if upcoming.size <= 12 { return }
  right.pattern.offsets.prefetch(upcoming[12])
  start = right.pattern.offsets[upcoming[6]]
  lanes.prefetch(start)
  right.slot_values.prefetch(start)
}

// Numbers the distinct columns from 0. Returns each one's number, and how many there are.
fn number_distinct(columns: [Size]) -> (List<Size>, Size) {
  var numbers = Map<Size, Size>(), lanes = List<Size>()
  lanes.reserve_exact(columns.size)
  for column in columns {
    unused = numbers.size
    lanes.push(numbers.get_or_insert(column, unused))
  }

  (lanes, numbers.size)
}

// Multiplies by a dense vector, which has an item for each column. Each row's sum starts at `zero`,
// and times(entry, item) is added to it for each of the row's entries, from left to right.
pub fn Matrix.multiply_vector<T: Owned, U, V: Owned + Copy, E>(
  self,
  vector: [U],
  zero: V,
  add: fn(V, V) -> V fails E,
  times: fn(T, U) -> V fails E,
) -> List<V> fails FactorMismatch | E {
  if @shape().columns != vector.size {
    fail FactorMismatch { left: @shape(), right: Shape { rows: vector.size, columns: 1 } }
  }

  var sums = List<V>()
  sums.reserve_exact(@shape().rows)
  for row in 0..@shape().rows {
    var sum = copy zero
    for slot in @pattern.offsets[row]..@pattern.offsets[row + 1] {
      sum = add(sum, times(@slot_values[slot], vector[@pattern.columns[slot]]))
    }

    sums.push(sum)
  }

  sums
}
