// Gives each distinct position a slot, by sorting each bucket of positions on a core of its own.

import ./buckets { Buckets, Position, Word, advance, count_to_starts, running_totals }
import ./spread

// A slot, doubled, plus 1 if an earlier triple has the same position.
pub inline fn target(slot: Int, is_repeat: Bool) -> Int { 2 * slot + Int(is_repeat) }

pub inline fn slot_of(target: Int) -> Int { target >> 1 }

pub inline fn is_repeat(target: Int) -> Bool { target & 1 != 0 }

// What one bucket sorted to. Its slots count from 0.
pub data SortedBucket<W: Word> {
  columns: List<W>,
  row_ends: List<W>,

  // The target of each of the bucket's cells, in the order given.
  targets: List<W>,

  // Where each batch's cells start in `targets`.
  batch_starts: List<W>,
}

pub data Slots<W: Word> {
  buckets: List<SortedBucket<W>>,

  // The first slot of each bucket, and then the number of slots.
  starts: List<Int>,
}

pub fn Slots.new(positions: Buckets<W>) -> Slots<W> {
  buckets = spread.filled_by(
    positions.count(),
    positions.cells.size,
    bucket => sort_bucket(positions, bucket),
  )
  starts = running_totals(buckets.size, bucket => buckets[bucket].columns.size)
  Slots { buckets, starts }
}

pub fn Slots.count(self) -> Size { @starts[@buckets.size] }

// The column of each slot.
pub fn Slots.columns(self) -> List<Size> {
  var columns = List<Size>.filled(@count(), 0)
  spread.parts(edit columns, @starts, (bucket, edit part) => {
    for at, column in @buckets[bucket].columns { part[at] = column.unpack() }
  })

  columns
}

// A cell's row in its bucket, its column, and its place in the order given.
data Item { row: Int, column: Int, arrival: Int }

fn sort_bucket<W: Word>(positions: Buckets<W>, bucket: Int) -> SortedBucket<W> {
  var size = 0
  batch_starts = List.filled_by(positions.batch_count(), batch => {
    (start, end) = positions.segment(batch, bucket)
    size += end - start
    W.pack(size - (end - start))
  })

  var cells = List<Position<W>>()
  cells.reserve_exact(size)
  positions.each_segment(bucket, (_, segment) => cells.extend(segment))

  top = positions.first_row(bucket)
  row_count = positions.first_row(bucket + 1) - top
  (low, high) = column_range(cells)
  (arrival_bits, column_bits) = (size.bit_width(), (high - low).bit_width())
  position_bits = (row_count - 1).bit_width() + column_bits
  if position_bits + arrival_bits > 62 {
    var items = List.filled_by(size, arrival => {
      Item {
        row: cells[arrival].row.unpack() - top,
        column: cells[arrival].column.unpack(),
        arrival,
      }
    })

    items.sort_by_int(item => item.column)
    items.sort_by_int(item => item.row)
    return merge_repeats(size, row_count, batch_starts, at => items[at])
  }

  // An item fits in one number, which is much quicker to sort.
  row_shift = column_bits + arrival_bits
  var keys = packed_keys(cells, top, low, row_shift, arrival_bits)
  radix_sort<W>(edit keys, arrival_bits, position_bits)
  (column_mask, arrival_mask) = ((1 << column_bits) - 1, (1 << arrival_bits) - 1)
  merge_repeats(size, row_count, batch_starts, at => Item {
    row: keys[at] >> row_shift,
    column: ((keys[at] >> arrival_bits) & column_mask) + low,
    arrival: keys[at] & arrival_mask,
  })
}

simd fn column_range<W: Word>(cells: [Position<W>]) -> (Int, Int) {
  var low = if cells.is_empty() { 0 } else { Int.max_value() }, high = 0
  for cell in cells {
    low = min(low, cell.column.unpack())
    high = max(high, cell.column.unpack())
  }

  (low, high)
}

type Shift = Int where 0 <= it <= 62

simd fn packed_keys<W: Word>(
  cells: [Position<W>],
  top: Size,
  left: Size,
  row_shift: Shift,
  column_shift: Shift,
) -> List<Int> {
  List.filled_by(cells.size, arrival => {
    (row, column) = (cells[arrival].row.unpack() - top, cells[arrival].column.unpack() - left)
    (row << row_shift) | (column << column_shift) | arrival
  })
}

const few_keys = 24
const max_digit_bits = 12

// Sorts keys that are already in order of their `lowest` bits, by the `bits` above those.
simd fn radix_sort<W: Word>(edit keys: List<Int>, lowest: Shift, bits: Shift) {
  if keys.size <= few_keys {
    keys.sort()
    return
  }

  var spare = List.filled(keys.size, 0)
  passes = bits.ceil_div(min(keys.size.bit_width() - 1, max_digit_bits))
  for pass in 0..passes {
    digit_bits = bits.ceil_div(passes)
    var counts = List.filled(1 << digit_bits, W.pack(0))
    sort_by_digit(keys, edit spare, edit counts, lowest + pass * digit_bits)
    swap(edit keys, edit spare)
  }
}

inline fn sort_by_digit<W: Word>(keys: [Int], edit sorted: [Int], edit counts: [W], shift: Shift) {
  require counts.size.is_power_of_two()

  mask = counts.size - 1
  for key in keys { _ = advance(edit counts, (key >> shift) & mask) }
  count_to_starts(edit counts)
  for key in keys { sorted[advance(edit counts, (key >> shift) & mask)] = key }
}

// Goes through the sorted items. No branch here depends on them, as it couldn't be predicted.
inline fn merge_repeats<W: Word>(
  size: Size,
  row_count: Size,
  take batch_starts: List<W>,
  item_at: fn(Int) -> Item,
) -> SortedBucket<W> {
  zero = W.pack(0)
  var columns = List.filled(size, zero), targets = List.filled(size, zero)
  var row_ends = List.filled(row_count, zero)
  var slot = -1, last_row = -1, last_column = -1
  for at in 0..size {
    Item { row, column, arrival } = item_at(at)
    is_same = (row == last_row) & (column == last_column)
    slot += Int(not is_same)
    (last_row, last_column) = (row, column)
    columns[slot] = W.pack(column)
    targets[arrival] = W.pack(target(slot, is_same))
    row_ends[row] = W.pack(slot + 1)
  }

  // An empty row ends where the one above does.
  for row in 1..row_count {
    row_ends[row] = W.pack(max(row_ends[row].unpack(), row_ends[row - 1].unpack()))
  }

  SortedBucket { columns: copy columns[..slot + 1], row_ends, targets, batch_starts }
}
