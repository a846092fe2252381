// The model that the sort and both kinds of plan are proved against. It's never built.

internal spec data Slotting {
  // The position of each slot, and the index of the first triple that's there.
  rows: List<Int>,
  columns: List<Int>,
  firsts: List<Int>,

  // The slot of each triple.
  slots: List<Int>,
}

// The slots are in order of position, no two share one, and each gets a triple.
internal spec fn Slotting.is_valid(self) -> Bool {
  @columns.size == @rows.size
    and @firsts.size == @rows.size
    and (every j in 0..@rows.size {
      every i in 0..j { @is_before(i, j) }
    })
    and (every index, slot in @slots { 0 <= slot < @rows.size and @firsts[slot] <= index })
    and every slot, first in @firsts { 0 <= first < @slots.size and @slots[first] == slot }
}

// Its rows, its columns and its counts are all sizes.
internal spec fn Slotting.is_bounded(self) -> Bool {
  @rows.size <= @slots.size <= 1 << 56
    and (every row in @rows { 0 <= row <= 1 << 56 })
    and every column in @columns { 0 <= column <= 1 << 56 }
}

internal spec fn Slotting.is_before(self, i: Int, j: Int) -> Bool {
  require 0 <= i < j < @rows.size, @columns.size == @rows.size

  @rows[i] < @rows[j] or (@rows[i] == @rows[j] and @columns[i] < @columns[j])
}

internal spec fn Slotting.row_of(self, index: Int) -> Int { item_at(@rows, item_at(@slots, index)) }

internal spec fn Slotting.column_of(self, index: Int) -> Int {
  item_at(@columns, item_at(@slots, index))
}

// Whether an earlier triple has the same position.
internal spec fn Slotting.is_repeat(self, index: Int) -> Bool {
  item_at(@firsts, item_at(@slots, index)) != index
}

// A triple's `slots.target`.
internal spec fn Slotting.target_of(self, index: Int) -> Int {
  2 * item_at(@slots, index) + Int(@is_repeat(index))
}

// `end` is the number of slots in this row and those above it.
internal spec fn Slotting.is_row_end(self, row: Int, end: Int) -> Bool {
  0 <= end <= @rows.size and every slot, other in @rows { (slot < end) == (other <= row) }
}

spec fn item_at(items: [Int], at: Int) -> Int {
  if 0 <= at < items.size { items[at] } else { -1 }
}
