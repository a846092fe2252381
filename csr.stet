// Sparse matrices in compressed sparse row form, over values of any type.
//
// A matrix keeps the columns and the values of its entries in two flat lists, row after row, with
// an offset for where each row starts. An index into those lists is called a slot. The caller
// supplies all arithmetic, so no value is treated as zero: a position has an entry or it doesn't.
//
// The ordinary calls keep the values and the arithmetic on the caller's thread, since some values
// can't leave it, and the arithmetic may have effects. Each has an `_in_parallel` twin, which may
// use all cores for those too.

pub module

import parallel
import ./buckets { Buckets, Position, batch_size }
import ./counting { Keys, origin_of, place_of, seen, start_of }
import ./slots { Slots, is_repeat, slot_of }
import ./slotting { Slotting }
import ./spread { are_bounds, part_of }
import ./totals { add_sizes, advance, count_to_starts, running_totals }
import ./words { Word, fits_i32, is_column }

part parts/shifts
part parts/splitting
part parts/placeholders
part parts/running_sums
part parts/assembly
part parts/routes
part parts/stages
part parts/shuffle
part parts/transposition
part parts/collage
part parts/stacking
part parts/extraction
part parts/columns
part parts/renumbering
part parts/product_pattern
part parts/column_finder
part parts/products
part parts/vector_products
part parts/mapping
part parts/pairing
part parts/entrywise
part parts/filtering
part proofs/assembly
part proofs/transposition
part proofs/collage
part proofs/cutters
part proofs/columns
part proofs/chains
part proofs/renumbering
part proofs/rows
part proofs/vector_products
part proofs/product_pattern
part proofs/products
part proofs/pairing
part proofs/sums
part proofs/uniqueness

pub data Shape { rows: Size, columns: Size }

Shape is Shown {
  fn text(self) -> Text { "{@rows} by {@columns}" }
}

// Whether a position is inside the shape. Rows and columns count from 0.
pub fn Shape.has(self, row: Int, column: Int) -> Bool {
  0 <= row < @rows and 0 <= column < @columns
}

pub data Triple<T> { row: Int, column: Int, value: T }

Triple<T: Shown> is Shown {
  fn text(self) -> Text { "({@row}, {@column}, {@value})" }
}

// Messages write their numbers in plain digits, so they can't use `with_noun`, which adds commas.
fn count_of(count: Size, noun: Str) -> Text {
  if count == 1 { "1 {noun}" } else { "{count} {noun}s" }
}

const no_slot = -1

// Where a matrix has entries. Row r has the slots offsets[r]..offsets[r + 1].
type Pattern {
  shape: Shape,
  offsets: List<Size>,
  columns: List<Size>,

  // How far each row is to the right of the one above, or `unrelated`. See parts/shifts.stet.
  shifts: List<u8>,
}
  claim is_pattern(@shape, @offsets, @columns)
  claim are_shifts(@shifts, @offsets, @columns)

Pattern is Equal

// Works out the rows' shifts from their columns.
inline fn Pattern.new(shape: Shape, take offsets: List<Size>, take columns: List<Size>) -> Pattern {
  proved require is_pattern(shape, offsets, columns)

  Pattern { shape, shifts: row_shifts(offsets, columns), offsets, columns }
}

// The pattern is frozen so that a plan can share it with every matrix that it fills.
pub type Matrix<T: Owned> { pattern: Frozen<Pattern>, slot_values: List<T> }
  claim @slot_values.size == @pattern.columns.size

Matrix is Equal

// The entries of one row, borrowed from its matrix. values[i] is in columns[i].
pub data Row<T> { columns: [Size], values: [T] }

pub fn Matrix.shape(self) -> Shape { @pattern.shape }

pub fn Matrix.entry_count(self) -> Size { @slot_values.size }

// The slot at which each row starts, followed by the number of entries.
pub fn Matrix.offsets(self) -> [Size] { @pattern.offsets }

// The column of each entry, row after row. They strictly increase within a row.
pub fn Matrix.columns(self) -> [Size] { @pattern.columns }

// The value of each entry, in the order of `columns`.
pub fn Matrix.values(self) -> [T] { @slot_values }

// Returns none if the matrix has no such row.
pub fn Matrix.row(self, row: Int) -> Row<T>? {
  claim (result is not none) == (0 <= row < @shape().rows)
  claim if result is some(found) {
    increases(found.columns, 0, found.columns.size)
      and found.values.size == found.columns.size
      and (every i, column in found.columns {
        identical(@entry(row, column), some(found.values[i]))
      })
      and every column in 0..@shape().columns {
        @entry(row, column) is none or found.columns.has(column)
      }
  }

  if not (0 <= row < @pattern.shape.rows) { return none }
  start = @pattern.offsets[row]
  end = @pattern.offsets[row + 1]
  Row { columns: @pattern.columns[start..end], values: @slot_values[start..end] }
}

// Returns none if there's no entry at the position, as for any that's outside the matrix.
pub fn Matrix.get(self, row: Int, column: Int) -> read T? {
  claim identical(result, @entry(row, column))

  @slot_values[try @pattern.find(row, column)]
}

// Lists the entries by row, and then by column.
pub fn Matrix.triples<T: Owned + Copy>(self) -> List<Triple<T>> {
  claim result.size == @entry_count()
  claim every slot, triple in result {
    @pattern.slot_at(triple.row, triple.column) == slot
      and identical(triple.value, @slot_values[slot])
  }

  rows = @pattern.slot_rows()
  List.filled_by(@slot_values.size, slot => {
    Triple { row: rows[slot], column: @pattern.columns[slot], value: @slot_values[slot] }
  })
}

inline fn Pattern.row_columns(self, row: Int) -> [Size] {
  @columns[@offsets[row]..@offsets[row + 1]]
}

// Returns the slot of the entry at a position.
fn Pattern.find(self, row: Int, column: Int) -> Int? {
  claim (result else no_slot) == @slot_at(row, column) and result != no_slot

  if not (0 <= row < @shape.rows) { return none }
  slot = @first_slot_from(row, column)
  if slot < @offsets[row + 1] and @columns[slot] == column { slot } else { none }
}

// Returns the row's first slot that's at or after a column, or else the end of the row.
fn Pattern.first_slot_from(self, row: Int, column: Int) -> Int {
  require 0 <= row < @shape.rows
  claim result == @slot_from(row, column)
  claim @offsets[row] <= result <= @offsets[row + 1]
  claim every slot in @offsets[row]..@offsets[row + 1] {
    (slot < result) == (@columns[slot] < column)
  }

  start = @offsets[row]
  start + @columns[start..@offsets[row + 1]].partition_point(other => other < column)
}

// Returns the row of each slot.
fn Pattern.slot_rows(self) -> List<Size> {
  claim result.size == @columns.size and every slot, row in result { @row_has_slot(row, slot) }

  var rows = List<Size>()
  rows.reserve_exact(@columns.size)
  for row in 0..@shape.rows {
    invariant rows.size == @offsets[row]

    rows.grow_to(@offsets[row + 1], row)
  }

  rows
}

// The value at a position, as found by searching all of its row in the flat lists.
pub spec fn Matrix.entry(self, row: Int, column: Int) -> T? {
  slot = @pattern.slot_at(row, column)
  if slot == no_slot { none } else { @slot_values[slot] }
}

spec fn Pattern.slot_at(self, row: Int, column: Int) -> Int {
  opaque

  claim result == no_slot or (@row_has_slot(row, result) and @columns[result] == column)
  claim every slot in 0..@columns.size {
    if @row_has_slot(row, slot) and @columns[slot] == column { result == slot }
  }

  if 0 <= row < @shape.rows {
    search(@columns, @offsets[row], @offsets[row + 1], column)
  } else {
    no_slot
  }
}

// A slot in start..end that has the column, if there is one.
spec fn search(columns: [Size], start: Int, end: Int, column: Int) -> Int {
  opaque

  require 0 <= start, end <= columns.size
  decreases end - start
  claim if result == no_slot {
    every slot in start..end { columns[slot] != column }
  } else {
    start <= result < end and columns[result] == column
  }

  if end <= start { return no_slot }
  if columns[end - 1] == column { end - 1 } else { search(columns, start, end - 1, column) }
}

spec fn Pattern.row_has_slot(self, row: Int, slot: Int) -> Bool {
  0 <= row < @shape.rows and @offsets[row] <= slot < @offsets[row + 1]
}

// The row that a slot is in.
spec fn row_of(offsets: [Size], slot: Int) -> Int {
  opaque

  claim if offsets.size > 0 and offsets[0] <= slot < offsets[offsets.size - 1] {
    0 <= result < offsets.size - 1 and offsets[result] <= slot < offsets[result + 1]
  }

  (offsets.find_where(offset => offset > slot) else 0) - 1
}

// Every matrix is, so a proof needn't ask for it.
pub spec fn Matrix.is_well_formed(self) -> Bool {
  claim result

  is_pattern(@shape(), @offsets(), @columns()) and @values().size == @columns().size
}

// The offsets divide the columns into rows, whose columns strictly increase inside the shape.
spec fn is_pattern(shape: Shape, offsets: [Size], columns: [Size]) -> Bool {
  are_offsets(offsets, shape.rows, columns.size)
    and (every column in columns { column < shape.columns })
    and every row in 0..shape.rows { increases(columns, offsets[row], offsets[row + 1]) }
}

// They divide `total` items into `row_count` runs, with no gap or overlap.
spec fn are_offsets(offsets: [Size], row_count: Int, total: Int) -> Bool {
  row_count >= 0
    and offsets.size == row_count + 1
    and offsets[0] == 0
    and offsets[row_count] == total
    and every j in 0..offsets.size {
      every i in 0..j { offsets[i] <= offsets[j] }
    }
}

// The columns in start..end strictly increase.
spec fn increases(columns: [Size], start: Int, end: Int) -> Bool {
  require 0 <= start, end <= columns.size

  every j in start..end {
    every i in start..j { columns[i] < columns[j] }
  }
}
