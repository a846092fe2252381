// Why sorting a bucket, merging its repeats and joining the buckets gives a valid `Slotting`.

part of slots

spec fn Item.is_from<W: Word>(self, cells: [Position<W>], top: Int) -> Bool {
  0 <= @arrival < cells.size
    and cells[@arrival].row.unpack() == top + @row
    and cells[@arrival].column.unpack() == @column
}

spec fn Item.is_at(self, other: Item) -> Bool { @row == other.row and @column == other.column }

spec fn Item.is_before(self, other: Item) -> Bool {
  @row < other.row
    or (@row == other.row and @column < other.column)
    or (@is_at(other) and @arrival < other.arrival)
}

spec fn are_in_order(items: [Item]) -> Bool {
  every j in 0..items.size {
    every i in 0..j { items[i].is_before(items[j]) }
  }
}

spec fn are_sorted_items<W: Word>(items: [Item], cells: [Position<W>], top: Int) -> Bool {
  items.size == cells.size
    and are_in_order(items)
    and every item in items { item.is_from(cells, top) }
}

spec fn Packing.fits(self, item: Item) -> Bool {
  0 <= item.row < 1 << @row_bits
    and 0 <= item.column - @left < 1 << @column_bits
    and 0 <= item.arrival < 1 << @arrival_bits
}

proof fn fields_come_back(high: Packed, high_bits: Shift, low: Packed, low_bits: Shift) {
  require high_bits + low_bits <= 62, high < 1 << high_bits, low < 1 << low_bits

  spec key = (high << low_bits) | low
  claim 0 <= high << low_bits < 1 << 62 by bits
  claim 0 <= key < 1 << (high_bits + low_bits) by bits
  claim key >> low_bits == high by bits
  claim key & ((1 << low_bits) - 1) == low by bits
}

proof fn keys_sort_as_items(keys: [Packed], packing: Packing) {
  require every j in 0..keys.size {
    every i in 0..j { keys[i] < keys[j] }
  }

  claim are_in_order(keys.map(key => packing.unpack(key)))
}

spec fn repeats_at(items: [Item], at: Int) -> Bool {
  opaque

  0 < at < items.size and items[at].is_at(items[at - 1])
}

// The slot of the last of the first `count` sorted items.
spec fn slot_after(items: [Item], count: Int) -> Int {
  decreases count
  claim if count <= 0 { result == -1 } else { 0 <= result < count }

  if count <= 0 {
    -1
  } else {
    slot_after(items, count - 1) + Int(not repeats_at(items, count - 1))
  }
}

// Where the first `count` sorted items leave a row's end, or 0 if none is in that row.
spec fn end_so_far(items: [Item], row: Int, count: Int) -> Int {
  require count <= items.size

  slot_after(items, last_in_row(items, row, count) + 1) + 1
}

spec fn last_in_row(items: [Item], row: Int, count: Int) -> Int {
  require count <= items.size
  decreases count
  claim result == -1 or (0 <= result < count and items[result].row == row)
  claim every at in result + 1..count { items[at].row != row }

  if count <= 0 { return -1 }
  if items[count - 1].row == row { count - 1 } else { last_in_row(items, row, count - 1) }
}

proof fn slots_follow_positions(items: [Item], i: Int, j: Int) {
  require are_in_order(items), 0 <= i <= j < items.size
  decreases j
  claim slot_after(items, i + 1) <= slot_after(items, j + 1)
  claim (slot_after(items, i + 1) == slot_after(items, j + 1)) == items[i].is_at(items[j])

  if i < j { slots_follow_positions(items, i, j - 1) }
}

// The first of the sorted items to get a slot.
spec fn head_of(items: [Item], slot: Int, count: Int) -> Int {
  opaque

  decreases count
  claim if 0 <= slot <= slot_after(items, count) {
    0 <= result < count and slot_after(items, result + 1) == slot and not repeats_at(items, result)
  }

  if count <= 0 or slot_after(items, count - 1) < slot {
    count - 1
  } else {
    head_of(items, slot, count - 1)
  }
}

// Where the item for a cell was sorted to.
spec fn rank_of(items: [Item], arrival: Int) -> Int {
  opaque

  items.find_where(item => item.arrival == arrival) else -1
}

// The items are as many as the cells, and all differ, so each cell has one.
proof fn every_cell_is_ranked<W: Word>(
  items: [Item],
  cells: [Position<W>],
  top: Int,
  arrival: Int,
) {
  require are_sorted_items(items, cells, top), 0 <= arrival < items.size
  claim 0 <= rank_of(items, arrival) < items.size
    and items[rank_of(items, arrival)].arrival == arrival

  if items.find_where(item => item.arrival == arrival) is none {
    pigeonhole_in_range(items.map(item => item.arrival) + [arrival], each => each, 0, items.size)
  }
}

spec fn merged(items: [Item], top: Int) -> Slotting {
  opaque

  heads = range_list(0, slot_after(items, items.size) + 1).map(slot => {
    items.get(head_of(items, slot, items.size)) else Item { row: 0, column: 0, arrival: 0 }
  })

  Slotting {
    rows: heads.map(head => top + head.row),
    columns: heads.map(head => head.column),
    firsts: heads.map(head => head.arrival),
    slots: range_list(0, items.size).map(arrival => slot_after(items, rank_of(items, arrival) + 1)),
  }
}

spec fn is_merged(model: Slotting, items: [Item], top: Int) -> Bool {
  count = slot_after(items, items.size) + 1
  model.rows.size == count
    and model.columns.size == count
    and model.firsts.size == count
    and model.slots.size == items.size
    and (every slot in 0..count {
      head = items[head_of(items, slot, items.size)]
      model.rows[slot] == top + head.row
        and model.columns[slot] == head.column
        and model.firsts[slot] == head.arrival
    })
    and every arrival, slot in model.slots {
      at = rank_of(items, arrival)
      0 <= at < items.size and items[at].arrival == arrival and slot == slot_after(items, at + 1)
    }
}

// An item is at the position of its slot's head, and is either that head or a later repeat.
proof fn follows_its_head(items: [Item], at: Int) {
  require are_in_order(items), 0 <= at < items.size

  spec head = head_of(items, slot_after(items, at + 1), items.size)
  claim slot_after(items, at + 1) <= slot_after(items, items.size)
  claim 0 <= head <= at and items[head].is_at(items[at]) and repeats_at(items, at) == (head != at)

  if head <= at { slots_follow_positions(items, head, at) }
}

proof fn merging_is_right<W: Word>(items: [Item], cells: [Position<W>], top: Int) {
  spec model = merged(items, top)

  require are_sorted_items(items, cells, top)

  claim is_merged(model, items, top) and model.is_valid() and has_positions(model, cells)
  claim every arrival in 0..items.size {
    model.is_repeat(arrival) == repeats_at(items, rank_of(items, arrival))
  }

  prove is_merged(model, items, top) by {
    prove every arrival in 0..items.size {
      0 <= rank_of(items, arrival) < items.size
        and items[rank_of(items, arrival)].arrival == arrival
    } by {
      every_cell_is_ranked(items, cells, top, arrival)
    }
  }

  prove every arrival, slot in model.slots {
    0 <= slot < model.rows.size
      and model.firsts[slot] <= arrival
      and model.rows[slot] == cells[arrival].row.unpack()
      and model.columns[slot] == cells[arrival].column.unpack()
      and (model.firsts[slot] != arrival) == repeats_at(items, rank_of(items, arrival))
  } by {
    follows_its_head(items, rank_of(items, arrival))
  }

  prove every j in 0..model.rows.size {
    every i in 0..j { model.is_before(i, j) }
  } by {
    (a, b) = (head_of(items, i, items.size), head_of(items, j, items.size))
    slots_follow_positions(items, min(a, b), max(a, b))
  }
}

spec fn is_end_or_zero(model: Slotting, row: Int, end: Int) -> Bool {
  opaque

  model.is_row_end(row, end) or (end == 0 and every other in model.rows { other != row })
}

proof fn ends_are_found<W: Word>(items: [Item], cells: [Position<W>], top: Int, row: Int) {
  require are_sorted_items(items, cells, top)
  claim is_end_or_zero(merged(items, top), top + row, end_so_far(items, row, items.size))

  model = merged(items, top)
  prove is_merged(model, items, top) by { merging_is_right(items, cells, top) }
  last = last_in_row(items, row, items.size)
  if last >= 0 {
    prove every slot, other in model.rows {
      (slot <= slot_after(items, last + 1)) == (other <= top + row)
    } by {
      head = head_of(items, slot, items.size)
      slots_follow_positions(items, min(head, last), max(head, last))
    }
  }
}

proof fn later_end_wins(model: Slotting, row: Int, above: Int, end: Int) {
  require model.is_row_end(row - 1, above), is_end_or_zero(model, row, end)
  claim model.is_row_end(row, max(above, end))
}

spec fn are_sorted_buckets<W: Word>(
  positions: Buckets<W>,
  sorted: [SortedBucket<W>],
  starts: [Int],
) -> Bool {
  sorted.size == positions.count()
    and starts.size == sorted.size + 1
    and are_bounds(starts, starts[sorted.size])
    and every index, bucket in sorted {
      bucket.is_for(positions, index) and starts[index + 1] == starts[index] + bucket.columns.size
    }
}

spec fn joined<W: Word>(
  positions: Buckets<W>,
  sorted: [SortedBucket<W>],
  starts: [Int],
) -> Slotting {
  opaque

  require are_sorted_buckets(positions, sorted, starts)
  claim result.rows.size == starts[sorted.size] and result.columns.size == result.rows.size
  claim result.firsts.size == result.rows.size and result.slots.size == positions.keys.size

  all = range_list(0, starts[sorted.size])
  Slotting {
    rows: all.map(
      slot => sorted[part_of(starts, slot)].model.rows[slot - starts[part_of(starts, slot)]]
    ),
    columns: all.map(
      slot => sorted[part_of(starts, slot)].model.columns[slot - starts[part_of(starts, slot)]]
    ),
    firsts: all.map(slot => {
      bucket = part_of(starts, slot)
      positions.member(bucket, sorted[bucket].model.firsts[slot - starts[bucket]])
    }),
    slots: range_list(0, positions.keys.size).map(index => {
      bucket = positions.keys[index]
      starts[bucket] + (sorted[bucket].model.slots.get(positions.arrival_of(index)) else 0)
    }),
  }
}

proof fn joined_slot<W: Word>(
  positions: Buckets<W>,
  sorted: [SortedBucket<W>],
  starts: [Int],
  bucket: Int,
  slot: Int,
) {
  require are_sorted_buckets(positions, sorted, starts)
  require 0 <= bucket < sorted.size, starts[bucket] <= slot < starts[bucket + 1]

  spec whole = joined(positions, sorted, starts)
  spec local = sorted[bucket].model
  spec at = slot - starts[bucket]
  claim whole.rows[slot] == local.rows[at] and whole.columns[slot] == local.columns[at]
  claim whole.firsts[slot] == positions.member(bucket, local.firsts[at])
  claim positions.tops[bucket] <= local.rows[at] < positions.tops[bucket + 1]
    and local.columns[at] == sorted[bucket].columns[at].unpack()
    and 0 <= local.firsts[at] < local.slots.size
    and local.slots[local.firsts[at]] == at
}

proof fn joined_triple<W: Word>(
  positions: Buckets<W>,
  sorted: [SortedBucket<W>],
  starts: [Int],
  bucket: Int,
  arrival: Int,
) {
  require are_sorted_buckets(positions, sorted, starts)
  require 0 <= bucket < sorted.size, 0 <= arrival < positions.member_count(bucket)

  spec whole = joined(positions, sorted, starts)
  spec index = positions.member(bucket, arrival)
  spec slot = starts[bucket] + sorted[bucket].model.slots[arrival]
  claim whole.slots[index] == slot
  claim 0 <= slot < whole.rows.size and whole.firsts[slot] <= index
  claim whole.rows[slot] == positions.given[index].row.unpack()
  claim whole.columns[slot] == positions.given[index].column.unpack()
  claim 2 * slot + Int(whole.firsts[slot] != index)
    == 2 * starts[bucket] + sorted[bucket].targets[arrival].unpack()

  local = sorted[bucket].model
  at = local.slots[arrival]
  prove 0 <= at < local.rows.size
      and local.firsts[at] <= arrival
      and local.rows[at] == positions.given[index].row.unpack()
      and local.columns[at] == positions.given[index].column.unpack()
      and sorted[bucket].targets[arrival].unpack() == 2 * at + Int(local.firsts[at] != arrival) by {
    unfold sorted[bucket].is_for(positions, bucket)
  }

  joined_slot(positions, sorted, starts, bucket, slot)
}

proof fn joined_order<W: Word>(
  positions: Buckets<W>,
  sorted: [SortedBucket<W>],
  starts: [Int],
  i: Int,
  j: Int,
) {
  require are_sorted_buckets(positions, sorted, starts), 0 <= i < j < starts[sorted.size]
  claim joined(positions, sorted, starts).is_before(i, j)

  (a, b) = (part_of(starts, i), part_of(starts, j))
  joined_slot(positions, sorted, starts, a, i)
  joined_slot(positions, sorted, starts, b, j)
  if a == b {
    prove sorted[a].model.is_before(i - starts[a], j - starts[a])
  }
}

proof fn joining_is_right<W: Word>(
  positions: Buckets<W>,
  sorted: [SortedBucket<W>],
  starts: [Int],
) {
  require are_sorted_buckets(positions, sorted, starts)

  spec whole = joined(positions, sorted, starts)
  claim every j in 0..whole.rows.size {
    every i in 0..j { whole.is_before(i, j) }
  } by {
    joined_order(positions, sorted, starts, i, j)
  }

  claim every index, slot in whole.slots {
    0 <= slot < whole.rows.size
      and whole.firsts[slot] <= index
      and whole.rows[slot] == positions.given[index].row.unpack()
      and whole.columns[slot] == positions.given[index].column.unpack()
  } by {
    buckets.is_a_member(positions, index)
    joined_triple(positions, sorted, starts, positions.keys[index], positions.arrival_of(index))
  }

  claim every slot, first in whole.firsts {
    0 <= first < whole.slots.size and whole.slots[first] == slot
  } by {
    bucket = part_of(starts, slot)
    joined_slot(positions, sorted, starts, bucket, slot)
    joined_triple(
      positions,
      sorted,
      starts,
      bucket,
      sorted[bucket].model.firsts[slot - starts[bucket]],
    )
  }

  claim every index, bucket in sorted {
    every slot in starts[index]..starts[index + 1] {
      whole.rows[slot] == bucket.model.rows[slot - starts[index]]
        and whole.columns[slot] == bucket.columns[slot - starts[index]].unpack()
    }
  } by {
    joined_slot(positions, sorted, starts, index, slot)
  }

  claim every index, bucket in sorted {
    every arrival, found in bucket.targets {
      whole.target_of(positions.member(index, arrival)) == 2 * starts[index] + found.unpack()
    }
  } by {
    joined_triple(positions, sorted, starts, index, arrival)
  }
}

proof fn row_ends_are_joined<W: Word>(
  sorted: Slots<W>,
  positions: Buckets<W>,
  bucket: Int,
  row: Int,
) {
  require sorted.is_for(positions), 0 <= bucket < positions.count()
  require positions.tops[bucket] <= row < positions.tops[bucket + 1]

  spec end = sorted.buckets[bucket].row_ends[row - positions.tops[bucket]].unpack()
  claim sorted.model.is_row_end(row, sorted.starts[bucket] + end)

  prove sorted.buckets[bucket].model.is_row_end(row, end) by {
    unfold sorted.buckets[bucket].is_for(positions, bucket)
  }

  prove every slot, other in sorted.model.rows {
    (slot < sorted.starts[bucket] + end) == (other <= row)
  } by {
    home = part_of(sorted.starts, slot)
    prove positions.tops[home] <= other < positions.tops[home + 1] by {
      unfold sorted.buckets[home].is_for(positions, home)
    }
  }
}

// Each slot has a triple of its own, and gets its position from that.
proof fn positions_bound_the_model<W: Word>(positions: Buckets<W>, model: Slotting) {
  require model.is_valid(), has_positions(model, positions.given)
  claim model.is_bounded()

  pigeonhole_in_range(model.firsts, first => first, 0, model.slots.size)
}
