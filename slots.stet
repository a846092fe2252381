// Gives each distinct position a slot, by sorting each bucket of positions on a core of its own.

import ./buckets { Buckets, Position }
import ./radix { Packed, Shift }
import ./slotting { Slotting }
import ./spread { are_bounds, part_of }
import ./totals { running_totals }
import ./words { Word, is_column, unpack_columns }

part proofs/slots

// A slot, doubled, plus 1 if an earlier triple has the same position.
internal inline fn target(slot: Int, is_repeat: Bool) -> Int { 2 * slot + Int(is_repeat) }

internal inline fn slot_of(target: Int) -> Int { target >> 1 }

internal inline fn is_repeat(target: Int) -> Bool { target & 1 != 0 }

// What one bucket sorted to. Its slots count from 0.
internal data SortedBucket<W: Word> {
  columns: List<W>,
  row_ends: List<W>,

  // The target of each of the bucket's cells, in the order given.
  targets: List<W>,

  // Where each batch's cells start in `targets`.
  batch_starts: List<W>,
  model: ProofOnly<Slotting>,
}

internal data Slots<W: Word> {
  buckets: List<SortedBucket<W>>,

  // The first slot of each bucket, and then the number of slots.
  starts: List<Int>,
  model: ProofOnly<Slotting>,
}

internal fn Slots.new(positions: Buckets<W>) -> Slots<W> {
  claim result.is_for(positions) and result.model.is_bounded()
  claim result.model.is_valid() and has_positions(result.model, positions.given)

  sorted = spread.filled_by(
    positions.count(),
    positions.cells.size,
    bucket => sort_bucket(positions, bucket),
  )
  starts = running_totals(sorted.map(bucket => Size(bucket.columns.size)))
  proof joining_is_right(positions, sorted, starts)
  proof positions_bound_the_model(positions, joined(positions, sorted, starts))
  Slots { buckets: sorted, starts, model: proof_only(joined(positions, sorted, starts)) }
}

internal fn Slots.count(self) -> Int {
  proved require @starts.size > @buckets.size

  @starts[@buckets.size]
}

// The column of each slot.
internal fn Slots.columns(self) -> List<Size> {
  proved require @has_model(), @model.is_bounded()
  claim result.size == @model.columns.size
    and every slot, column in result { column == @model.columns[slot] }

  var columns = List<Size>.filled(@count(), 0)
  spread.parts(edit columns, @starts, (bucket, edit part) => {
    unpack_columns(@buckets[bucket].columns, edit part)
  })

  columns
}

// The slot at which each row starts, and then the number of slots.
internal fn Slots.offsets(self, positions: Buckets<W>) -> List<Size> {
  proved require @is_for(positions), @model.is_bounded()
  claim result.size == positions.row_count() + 1 and result[0] == 0
  claim every row in 1..result.size { @model.is_row_end(row - 1, result[row]) }

  row_ends = List.filled_by(@buckets.size, bucket => @buckets[bucket].row_ends[..])
  offsets = positions.join_offsets(@starts, row_ends)
  prove every row in 1..offsets.size { @model.is_row_end(row - 1, offsets[row]) } by {
    row_ends_are_joined(self, positions, part_of(positions.tops, row - 1), row - 1)
  }

  offsets
}

fn sort_bucket<W: Word>(positions: Buckets<W>, bucket: Int) -> SortedBucket<W> {
  proved require 0 <= bucket < positions.count()
  claim result.is_for(positions, bucket)

  (cells, batch_starts) = gather(positions, bucket)
  top = positions.tops[bucket]
  sort_cells(cells, top, positions.tops[bucket + 1] - top, batch_starts)
}

// Returns a bucket's positions in the order given, and where each batch's start among them.
fn gather<W: Word>(positions: Buckets<W>, bucket: Int) -> (List<Position<W>>, List<W>) {
  proved require 0 <= bucket < positions.count()
  claim result.0.size == positions.member_count(bucket) and result.1.size == positions.batch_count()
  claim every arrival, cell in result.0 {
    cell == positions.given[positions.member(bucket, arrival)]
  }

  claim every batch, start in result.1 { start.unpack() == positions.arrived(bucket, batch) }

  var cells = List<Position<W>>(), batch_starts = List.filled(positions.batch_count(), W.pack(0))
  cells.reserve_exact(positions.size_of(bucket))
  for batch in 0..positions.batch_count() {
    invariant cells.size == positions.arrived(bucket, batch)

    batch_starts[batch] = W.pack(cells.size)
    (start, end) = positions.next_segment(batch, bucket)
    cells.extend(positions.cells[start..end])
  }

  (cells, batch_starts)
}

// A cell's row in its bucket, its column, and its place in the order given.
data Item { row: Int, column: Int, arrival: Int }

fn sort_cells<W: Word>(
  cells: [Position<W>],
  top: Size,
  row_count: Size,
  take batch_starts: List<W>,
) -> SortedBucket<W> {
  proved require every cell in cells {
    top <= cell.row.unpack() < top + row_count and is_column(cell.column)
  }

  proved require 2 * cells.size <= W.largest()
  claim result.has_model(top, row_count) and has_positions(result.model, cells)
  claim result.batch_starts == old batch_starts

  (low, high) = column_range(cells)
  (arrival_bits, column_bits) = (bits_for(cells.size), bits_for(high - low))
  row_bits = bits_for(max(row_count - 1, 0))
  if row_bits + column_bits + arrival_bits > 62 {
    items = sorted_items(cells, top)
    return merge_repeats(cells, top, row_count, batch_starts, proof_only(items), at => items[at])
  }

  // An item fits in one number, which is much quicker to sort.
  packing = Packing { left: low, row_bits, column_bits, arrival_bits }
  keys = sorted_keys(cells, top, packing)
  items: ProofOnly<List<Item>> = proof_only(keys.map(key => packing.unpack(key)))
  merge_repeats(cells, top, row_count, batch_starts, items, at => packing.unpack(keys[at]))
}

inline fn bits_for(largest: Size) -> Shift {
  claim largest < 1 << result

  largest.bit_width()
}

simd fn column_range<W: Word>(cells: [Position<W>]) -> (Size, Size) {
  proved require every cell in cells { is_column(cell.column) }
  claim result.0 <= result.1
    and every cell in cells { result.0 <= cell.column.unpack() <= result.1 }

  first = cells.first() else return (0, 0)
  var low = first.column.unpack(), high = low
  for cell in cells {
    low = min(low, cell.column.unpack())
    high = max(high, cell.column.unpack())
  }

  (low, high)
}

inline fn item_of<W: Word>(cells: [Position<W>], top: Size, arrival: Int) -> Item {
  Item { row: cells[arrival].row.unpack() - top, column: cells[arrival].column.unpack(), arrival }
}

fn sorted_items<W: Word>(cells: [Position<W>], top: Size) -> List<Item> {
  proved require every cell in cells { top <= cell.row.unpack() }
  claim are_sorted_items(result, cells, top)

  var items = List.filled_by(cells.size, arrival => item_of(cells, top, arrival))
  items.sort_by_int(item => item.column)

  // Sorting is stable, so the items in a column are still in the order given.
  prove every j in 0..items.size {
    every i in 0..j {
      items[i].column < items[j].column
        or (items[i].column == items[j].column and items[i].arrival < items[j].arrival)
    }
  }

  items.sort_by_int(item => item.row)
  items
}

// How many bits each part of an item gets in its key. Its column counts from `left`.
data Packing { left: Size, row_bits: Shift, column_bits: Shift, arrival_bits: Shift }
  where row_bits + column_bits + arrival_bits <= 62

inline fn Packing.pack(self, item: Item) -> Packed {
  proved require @fits(item)
  claim @unpack(result) == item and result < 1 << (@row_bits + @column_bits + @arrival_bits)

  position = join_bits(item.row, @row_bits, item.column - @left, @column_bits)
  join_bits(position, @row_bits + @column_bits, item.arrival, @arrival_bits)
}

inline fn join_bits(high: Packed, high_bits: Shift, low: Packed, low_bits: Shift) -> Packed {
  proved require high_bits + low_bits <= 62, high < 1 << high_bits, low < 1 << low_bits
  claim result >> low_bits == high and result & ((1 << low_bits) - 1) == low
  claim result < 1 << (high_bits + low_bits)

  proof fields_come_back(high, high_bits, low, low_bits)
  (high << low_bits) | low
}

inline fn Packing.unpack(self, key: Packed) -> Item {
  position = key >> @arrival_bits
  Item {
    row: position >> @column_bits,
    column: (position & ((1 << @column_bits) - 1)) + @left,
    arrival: key & ((1 << @arrival_bits) - 1),
  }
}

simd fn sorted_keys<W: Word>(cells: [Position<W>], top: Size, packing: Packing) -> List<Packed> {
  proved require cells.size < 1 << packing.arrival_bits, cells.size <= W.largest()
  proved require every cell in cells {
    0 <= cell.row.unpack() - top < 1 << packing.row_bits
      and 0 <= cell.column.unpack() - packing.left < 1 << packing.column_bits
  }

  claim are_sorted_items(result.map(key => packing.unpack(key)), cells, top)

  var keys = List.filled_by(cells.size, arrival => packing.pack(item_of(cells, top, arrival)))

  radix.sort<W>(edit keys, packing.arrival_bits, packing.row_bits + packing.column_bits)
  proof keys_sort_as_items(keys, packing)
  keys
}

// Goes through the sorted items. No branch here depends on them, as it couldn't be predicted.
inline fn merge_repeats<W: Word>(
  cells: [Position<W>],
  top: Size,
  row_count: Size,
  take batch_starts: List<W>,
  items: ProofOnly<List<Item>>,
  item_at: fn(Int) -> Item,
) -> SortedBucket<W> {
  proved require are_sorted_items(items, cells, top),
    every at, item in items { item_at(at) == item }
  proved require every cell in cells { top <= cell.row.unpack() < top + row_count }
  proved require 2 * cells.size <= W.largest()
  claim result.has_model(top, row_count) and has_positions(result.model, cells)
  claim result.batch_starts == old batch_starts

  zero = W.pack(0)
  var columns = List.filled(cells.size, zero), targets = List.filled(cells.size, zero)
  var row_ends = List.filled(row_count, zero)
  var slot = -1, last_row = -1, last_column = -1
  for at in 0..cells.size {
    invariant slot == slot_after(items, at)
    invariant if at == 0 {
      last_row == -1
    } else {
      last_row == items[at - 1].row and last_column == items[at - 1].column
    }

    invariant every done in 0..at {
      columns[slot_after(items, done + 1)].unpack() == items[done].column
    }

    invariant every done in 0..at {
      targets[items[done].arrival].unpack()
        == 2 * slot_after(items, done + 1) + Int(repeats_at(items, done))
    }

    invariant every row, end in row_ends { end.unpack() == end_so_far(items, row, at) }

    Item { row, column, arrival } = item_at(at)
    is_same = (row == last_row) & (column == last_column)
    prove is_same == repeats_at(items, at)
    slot += Int(not is_same)
    prove every done in 0..at {
      items[done].arrival != arrival
        and (slot_after(items, done + 1) < slot or items[done].column == column)
    } by {
      slots_follow_positions(items, done, at)
    }

    (last_row, last_column) = (row, column)
    columns[slot] = W.pack(column)
    targets[arrival] = W.pack(target(slot, is_same))
    row_ends[row] = W.pack(slot + 1)
  }

  model: ProofOnly<Slotting> = proof_only(merged(items, top))
  proof merging_is_right(items, cells, top)
  prove every row, end in row_ends { is_end_or_zero(model, top + row, end.unpack()) } by {
    ends_are_found(items, cells, top, row)
  }

  end_empty_rows(edit row_ends, top, model)
  SortedBucket { columns: copy columns[..slot + 1], row_ends, targets, batch_starts, model }
}

// An empty row ends where the one above does.
inline fn end_empty_rows<W: Word>(edit row_ends: [W], top: Size, model: ProofOnly<Slotting>) {
  proved require every row in model.rows { row >= top }
  proved require every row, end in row_ends { is_end_or_zero(model, top + row, end.unpack()) }
  claim every row, end in row_ends { model.is_row_end(top + row, end.unpack()) }

  var end = 0
  for row in 0..row_ends.size {
    invariant model.is_row_end(top + row - 1, end) and end <= W.largest()
    invariant every done in 0..row { model.is_row_end(top + done, row_ends[done].unpack()) }
    invariant every later in row..row_ends.size { row_ends[later] == (old row_ends)[later] }

    proof later_end_wins(model, top + row, end, row_ends[row].unpack())
    end = max(end, row_ends[row].unpack())
    row_ends[row] = W.pack(end)
  }
}

// The model's triples have these positions.
internal spec fn has_positions<W: Word>(model: Slotting, positions: [Position<W>]) -> Bool {
  model.slots.size == positions.size and every index, position in positions {
    model.row_of(index) == position.row.unpack()
      and model.column_of(index) == position.column.unpack()
  }
}

// The lists say what the model does.
internal spec fn SortedBucket.has_model(self, top: Int, row_count: Int) -> Bool {
  @model.is_valid()
    and @columns.size == @model.rows.size
    and @row_ends.size == row_count
    and @targets.size == @model.slots.size
    and (every row in @model.rows { top <= row < top + row_count })
    and (every slot, column in @columns { column.unpack() == @model.columns[slot] })
    and (every row, end in @row_ends { @model.is_row_end(top + row, end.unpack()) })
    and every arrival, found in @targets { found.unpack() == @model.target_of(arrival) }
}

internal spec fn SortedBucket.is_for(self, positions: Buckets<W>, bucket: Int) -> Bool {
  opaque

  require 0 <= bucket < positions.count()
  claim if result {
    @targets.size == positions.member_count(bucket)
      and @batch_starts.size == positions.batch_count()
      and @row_ends.size == positions.tops[bucket + 1] - positions.tops[bucket]
      and @model.rows.size == @columns.size
      and @model.columns.size == @columns.size
      and @model.firsts.size == @columns.size
      and @model.slots.size == @targets.size
      and (every end in @row_ends { 0 <= end.unpack() <= @columns.size })
      and every batch, start in @batch_starts { start.unpack() == positions.arrived(bucket, batch) }
  }

  top = positions.tops[bucket]
  @has_model(top, positions.tops[bucket + 1] - top)
    and @targets.size == positions.member_count(bucket)
    and @batch_starts.size == positions.batch_count()
    and (every batch, start in @batch_starts { start.unpack() == positions.arrived(bucket, batch) })
    and every arrival in 0..@targets.size {
      position = positions.given[positions.member(bucket, arrival)]
      @model.row_of(arrival) == position.row.unpack()
        and @model.column_of(arrival) == position.column.unpack()
    }
}

// The model has each bucket's slots, one bucket after another.
internal spec fn Slots.has_model(self) -> Bool {
  @starts.size == @buckets.size + 1
    and are_bounds(@starts, @model.rows.size)
    and @model.columns.size == @model.rows.size
    and every index, bucket in @buckets {
      @starts[index + 1] == @starts[index] + bucket.columns.size
        and bucket.model.rows.size == bucket.columns.size
        and every slot in @starts[index]..@starts[index + 1] {
          @model.rows[slot] == bucket.model.rows[slot - @starts[index]]
            and @model.columns[slot] == bucket.columns[slot - @starts[index]].unpack()
        }
    }
}

internal spec fn Slots.is_for(self, positions: Buckets<W>) -> Bool {
  @has_model()
    and @buckets.size == positions.count()
    and (every index, bucket in @buckets { bucket.is_for(positions, index) })
    and every index, bucket in @buckets {
      every arrival, found in bucket.targets {
        @model.target_of(positions.member(index, arrival)) == 2 * @starts[index] + found.unpack()
      }
    }
}
