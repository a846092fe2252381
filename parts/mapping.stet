// A map changes only the values, so its result shares the matrix's pattern.

part of csr

// Returns a matrix with the same positions, whose values are convert(row, column, value). That's
// called once for each entry, by row and then by column.
pub fn Matrix.map<T: Owned, U: Owned, E>(self, convert: fn(Int, Int, T) -> U fails E) -> Matrix<U>
    fails E {
  claim if succeeds { identical(result.pattern, @pattern) }
  claim if cannot_fail(convert) and succeeds { is_map(result, self, convert) }

  var slot_values = List<U>()
  slot_values.reserve_exact(@entry_count())
  (columns, values) = (@columns(), @values())
  for row in 0..@shape().rows {
    invariant slot_values.size == @pattern.offsets[row]
    invariant if E is nothing { are_mapped(slot_values, self, convert) }

    for slot in @pattern.offsets[row]..@pattern.offsets[row + 1] {
      invariant slot_values.size == slot
      invariant if E is nothing { are_mapped(slot_values, self, convert) }

      slot_values.push(convert(row, columns[slot], values[slot]))
    }
  }

  Matrix { pattern: @pattern, slot_values }
}

// As `map`, on all cores.
pub fn Matrix.map_in_parallel<T: Owned, U: Owned, E>(
  self,
  convert: pure fn(Int, Int, T) -> U fails E,
) -> Matrix<U> fails E {
  claim if succeeds { identical(result.pattern, @pattern) }
  claim if E is nothing and succeeds { is_map(result, self, convert) }
  tested claim same as Matrix.map

  marks = @pattern.row_marks()
  (offsets, columns, values) = (@offsets(), @columns(), @values())
  slot_values = spread.filled_by(values.size, values.size, slot => {
    convert(find_row(offsets, marks, slot), columns[slot], values[slot])
  })

  Matrix { pattern: @pattern, slot_values }
}

// Cores fill a list a slot at a time, so each slot has to find its own row. Listing every slot's
// row would take as much memory as the columns do, so only one in this many is marked.
const slots_per_mark = 32

// Returns the row of each marked slot, and then the number of rows.
fn Pattern.row_marks(self) -> List<Size> {
  claim are_marks(result, @offsets)

  var marks = List<Size>()
  marks.reserve_exact(@columns.size.ceil_div(slots_per_mark) + 1)
  for row in 0..@shape.rows {
    invariant marks.size == @offsets[row].ceil_div(slots_per_mark)

    marks.grow_to(@offsets[row + 1].ceil_div(slots_per_mark), row)
  }

  marks.push(@shape.rows)
  marks
}

// Searches only the rows between the marks on either side of the slot.
inline fn find_row(offsets: [Size], marks: [Size], slot: Int) -> Int {
  proved require are_marks(marks, offsets), 0 <= slot < offsets[offsets.size - 1]
  claim result == row_of(offsets, slot)

  (first, last) = (marks[slot / slots_per_mark], marks[slot / slots_per_mark + 1])
  first + offsets[first + 1..last + 1].partition_point(end => end <= slot)
}

spec fn are_marks(marks: [Size], offsets: [Size]) -> Bool {
  rows = offsets.size - 1
  rows >= 0
    and are_offsets(offsets, rows, offsets[rows])
    and marks.size == offsets[rows].ceil_div(slots_per_mark) + 1
    and marks[marks.size - 1] == rows
    and every at in 0..marks.size - 1 {
      marks[at] < rows and offsets[marks[at]] <= at * slots_per_mark < offsets[marks[at] + 1]
    }
}

// They're the new values of the matrix's first slots.
spec fn are_mapped<T: Owned, U>(
  values: [U],
  matrix: Matrix<T>,
  convert: fn(Int, Int, T) -> U,
) -> Bool {
  values.size <= matrix.slot_values.size and every slot, value in values {
    row = row_of(matrix.pattern.offsets, slot)
    identical(value, convert(row, matrix.pattern.columns[slot], matrix.slot_values[slot]))
  }
}

// For the claims of `map` and `filter`. If they say `E is nothing` themselves, the prover declines
// them in a program that passes a closure which both edits something and can fail.
pub spec fn cannot_fail<T, U, E>(_given: fn(Int, Int, T) -> U fails E) -> Bool { E is nothing }

pub spec fn is_map<T: Owned, U: Owned>(
  mapped: Matrix<U>,
  matrix: Matrix<T>,
  convert: fn(Int, Int, T) -> U,
) -> Bool {
  mapped.shape() == matrix.shape() and every row: Int, column: Int {
    if matrix.entry(row, column) is some(value) {
      identical(mapped.entry(row, column), some(convert(row, column, value)))
    } else {
      mapped.entry(row, column) is none
    }
  }
}
