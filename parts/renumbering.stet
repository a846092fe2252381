// Renumbering keeps each entry in its row, so the offsets stay as they are. But the new numbers can
// be in any order, so each row has to be sorted again.

part of csr

pub type RenumberError =
  // The matrix has this many columns, and the list has another length.
  | wrong_length(columns: Size, length: Size)
  // The column's new number isn't in 0..width.
  | number_outside(column: Int, number: Int, width: Size)
  // The row has an entry in both columns, and they have the same new number. A position holds only
  // one value, so one of the two would be lost.
  | collision(row: Int, first: Int, second: Int, number: Int)

RenumberError is Shown {
  fn text(self) -> Text {
    match self {
      :wrong_length(columns, length) => {
        "the matrix has {count_of(columns, "column")}, but the list's length is {length}"
      }
      :number_outside(column, number, width) => {
        "column {column} can't become column {number} of a matrix that's {width} wide"
      }
      :collision(row, first, second, number) => {
        "row {row} has entries in columns {first} and {second}, which can't both become {number}"
      }
    }
  }
}

// Moves each entry in column c to column numbers[c] of a matrix that has `width` columns. The
// numbers can be in any order. Columns can share one, unless a row has an entry in two of them.
pub fn Matrix.renumber_columns<T: Owned + Copy>(self, numbers: [Int], width: Size) -> Matrix<T>
    fails RenumberError {
  claim succeeds == can_renumber(self, numbers, width)
  claim if succeeds { is_renumbered(result, self, numbers, width) }

  @pattern.renumbered(numbers, width).apply(@slot_values)
}

// As `renumber_columns`, on all cores.
pub fn Matrix.renumber_columns_in_parallel<T: Owned + Copy>(
  self,
  numbers: [Int],
  width: Size,
) -> Matrix<T> fails RenumberError {
  claim succeeds == can_renumber(self, numbers, width)
  claim if succeeds { is_renumbered(result, self, numbers, width) }
  tested claim same as Matrix.renumber_columns

  @pattern.renumbered(numbers, width).apply_in_parallel(@slot_values)
}

fn Pattern.renumbered(self, numbers: [Int], width: Size) -> Shuffle fails RenumberError {
  claim succeeds == (are_new_numbers(numbers, @shape.columns, width) and @stays_apart(numbers))
  claim if succeeds { result.renumbers(self, numbers, width) }

  if numbers.size != @shape.columns { fail :wrong_length(@shape.columns, numbers.size) }
  if numbers.find_where(number => not (0 <= number < width)) is some(column) {
    fail :number_outside(column, numbers[column], width)
  }

  unsorted = spread.map(@columns, column => Size(numbers[column]))
  sources = @slots_sorted_by(unsorted)
  columns = spread.map(sources, source => unsorted[source])
  @check_collisions(columns, sources)
  proof untied_rows_increase(self, unsorted, sources, columns)
  pattern = Pattern.new(Shape { ..@shape, columns: width }, @offsets, columns)
  shuffle = Shuffle { pattern, sources }
  proof sorted_rows_are_renumbered(self, numbers, unsorted, shuffle)
  shuffle
}

// Lists the slots row by row, with each row in order of its slots' keys. Ties keep their order.
fn Pattern.slots_sorted_by(self, keys: [Size]) -> List<Int> {
  proved require keys.size == @columns.size
  claim @is_sorted_by(keys, result)

  bounds = @bounds()
  first_slots = slot_bounds(@offsets, bounds)
  var slots = List.filled(@columns.size, 0)
  spread.parts(edit slots, first_slots, (index, edit part) => {
    invariant @are_sorted_slots(keys, slots[..first_slots[index]], 0)

    @sort_rows(keys, bounds[index], bounds[index + 1], edit part)
  })

  slots
}

// Fills `slots` for the rows top..end.
fn Pattern.sort_rows(self, keys: [Size], top: Size, end: Size, edit slots: [Int]) {
  proved require keys.size == @columns.size, top <= end <= @shape.rows
  proved require slots.size == @offsets[end] - @offsets[top]
  claim @are_sorted_slots(keys, slots, @offsets[top])

  first = @offsets[top]
  for row in top..end {
    sort_slots(keys, @offsets[row], edit slots[@offsets[row] - first..@offsets[row + 1] - first])
  }
}

// Fills `slots` with those from `start` on, in order of their keys.
inline fn sort_slots(keys: [Size], start: Size, edit slots: [Int]) {
  proved require start + slots.size <= keys.size
  claim every slot in slots { start <= slot < start + slots.size }
  claim every j in 0..slots.size {
    every i in 0..j { is_before(keys, slots[i], slots[j]) }
  }

  for at in 0..slots.size { slots[at] = start + at }
  slots.sort_by_int(slot => keys[slot])
}

// The rows are sorted, so entries with the same new column are side by side. Of a row's pairs, it
// names the one that had the first column before.
fn Pattern.check_collisions(self, columns: [Size], sources: [Int]) fails RenumberError {
  proved require columns.size == sources.size == @columns.size
  proved require every source in sources { 0 <= source < @columns.size }
  claim succeeds
    == every row in 0..@shape.rows { has_no_ties(columns, @offsets[row], @offsets[row + 1]) }

  for row in 0..@shape.rows {
    var found: Int? = none
    for slot in @offsets[row]..@offsets[row + 1] - 1 {
      invariant if found is some(tie) {
        @offsets[row] <= tie < slot and columns[tie] == columns[tie + 1]
      } else {
        has_no_ties(columns, @offsets[row], min(slot + 1, @offsets[row + 1]))
      }

      if columns[slot] != columns[slot + 1] { continue }
      if found is some(earlier) and sources[earlier] < sources[slot] { continue }
      found = slot
    }

    if found is some(slot) {
      fail :collision(row, @columns[sources[slot]], @columns[sources[slot + 1]], columns[slot])
    }
  }
}

// The list fits, and no row has entries in two columns that get the same number.
pub spec fn can_renumber<T: Owned>(matrix: Matrix<T>, numbers: [Int], width: Int) -> Bool {
  numbers.size == matrix.shape().columns
    and (every number in numbers { 0 <= number < width })
    and every row in 0..matrix.shape().rows {
      every second in 0..numbers.size {
        every first in 0..second {
          numbers[first] != numbers[second]
            or matrix.entry(row, first) is none
            or matrix.entry(row, second) is none
        }
      }
    }
}

// Every entry arrives at its column's new number, and each that's there came from such a column.
pub spec fn is_renumbered<T: Owned>(
  moved: Matrix<T>,
  matrix: Matrix<T>,
  numbers: [Int],
  width: Size,
) -> Bool {
  moved.shape() == Shape { rows: matrix.shape().rows, columns: width }
    and moved.entry_count() == matrix.entry_count()
    and (every row in 0..matrix.shape().rows {
      every column, number in numbers {
        matrix.entry(row, column) is none
          or identical(moved.entry(row, number), matrix.entry(row, column))
      }
    })
    and every row: Int, number: Int {
      moved.entry(row, number) is none or any column in 0..numbers.size {
        numbers[column] == number and matrix.entry(row, column) is not none
      }
    }
}
