// What a plan's model says about triples and their sums, and why each kind of plan follows it.

part of csr

spec fn is_sorted<W: Word>(positions: Buckets<W>, sorted: Slots<W>) -> Bool {
  sorted.is_for(positions)
    and sorted.model.is_valid()
    and sorted.model.is_bounded()
    and slots.has_positions(sorted.model, positions.given)
}

spec fn is_at<T, W: Word>(triple: Triple<T>, position: Position<W>) -> Bool {
  triple.row == position.row.unpack() and triple.column == position.column.unpack()
}

spec fn are_positions<T, W: Word>(positions: [Position<W>], triples: [Triple<T>]) -> Bool {
  positions.size == triples.size
    and every index in 0..triples.size { is_at(triples[index], positions[index]) }
}

spec fn is_in_place<T>(model: Slotting, triple: Triple<T>, index: Int) -> Bool {
  triple.row == model.row_of(index) and triple.column == model.column_of(index)
}

// The triples in start..end, as far as there are any, are where the model has them.
spec fn are_in_place<T>(model: Slotting, triples: [Triple<T>], start: Int, end: Int) -> Bool {
  every index, triple in triples {
    if start <= index < end { is_in_place(model, triple, index) }
  }
}

// Of the first `count` triples, those for the slots in low..high are where the model has them.
spec fn are_in_place_for<T>(
  model: Slotting,
  triples: [Triple<T>],
  count: Int,
  low: Int,
  high: Int,
) -> Bool {
  require triples.size == model.slots.size

  every index, triple in triples {
    if index < count and low <= model.slots[index] < high { is_in_place(model, triple, index) }
  }
}

spec fn has_triples<T>(model: Slotting, triples: [Triple<T>]) -> Bool {
  triples.size == model.slots.size and are_in_place(model, triples, 0, triples.size)
}

spec fn Pattern.has_slots_of(self, model: Slotting) -> Bool {
  model.rows.size == @columns.size
    and model.columns.size == @columns.size
    and every slot, row in model.rows {
      @row_has_slot(row, slot) and @columns[slot] == model.columns[slot]
    }
}

proof fn slots_make_a_pattern(model: Slotting, shape: Shape, offsets: [Size], columns: [Size]) {
  require model.is_valid(), offsets.size == shape.rows + 1, offsets[0] == 0
  require every slot in 0..model.rows.size {
    0 <= model.rows[slot] < shape.rows and model.columns[slot] < shape.columns
  }

  require every row in 1..offsets.size { model.is_row_end(row - 1, offsets[row]) }
  require columns.size == model.rows.size,
    every slot, column in columns { column == model.columns[slot] }
  claim is_pattern(shape, offsets, columns)
  claim every slot, row in model.rows { offsets[row] <= slot < offsets[row + 1] }

  prove every j in 0..offsets.size {
    every i in 0..j { offsets[i] <= offsets[j] }
  } by {
    prove offsets[i] == 0 or model.rows[offsets[i] - 1] < i
  }
}

// A slot's first value, with its repeats among the first `count` triples added.
spec fn slot_sum<T>(
  model: Slotting,
  triples: [Triple<T>],
  slot: Int,
  count: Int,
  add: fn(T, T) -> T,
) -> T {
  require 0 <= slot < model.firsts.size, 0 <= model.firsts[slot] < triples.size
  require count <= triples.size == model.slots.size
  decreases count

  if count <= model.firsts[slot] + 1 { return triples[model.firsts[slot]].value }
  earlier = slot_sum(model, triples, slot, count - 1, add)
  if model.slots[count - 1] == slot { add(earlier, triples[count - 1].value) } else { earlier }
}

spec fn are_sums<T>(
  values: [T],
  model: Slotting,
  triples: [Triple<T>],
  add: fn(T, T) -> T,
) -> Bool {
  require model.is_valid(), triples.size == model.slots.size

  values.size == model.rows.size and every slot, value in values {
    identical(value, slot_sum(model, triples, slot, triples.size, add))
  }
}

// The values are for the slots from `low` on. Those that the first `count` triples reach have their
// sums.
spec fn are_partial_sums<T>(
  values: [T],
  low: Int,
  model: Slotting,
  triples: [Triple<T>],
  count: Int,
  add: fn(T, T) -> T,
) -> Bool {
  require model.is_valid(),
    count <= triples.size == model.slots.size,
    0 <= low <= model.rows.size - values.size

  every at, value in values {
    model.firsts[low + at] >= count
      or identical(value, slot_sum(model, triples, low + at, count, add))
  }
}

proof fn others_add_nothing<T>(
  values: [T],
  low: Int,
  model: Slotting,
  triples: [Triple<T>],
  start: Int,
  end: Int,
  add: fn(T, T) -> T,
) {
  require model.is_valid(),
    0 <= start <= end <= triples.size == model.slots.size,
    0 <= low <= model.rows.size - values.size
  require every index in start..end { not (low <= model.slots[index] < low + values.size) }
  require are_partial_sums(values, low, model, triples, start, add)
  decreases end
  claim are_partial_sums(values, low, model, triples, end, add)

  if start < end {
    others_add_nothing(values, low, model, triples, start, end - 1, add)
  }
}

proof fn target_has_both(model: Slotting, index: Int, target: Int) {
  require 0 <= index < model.slots.size,
    target == model.target_of(index),
    Int.min_value() <= target <= Int.max_value()
  claim slot_of(target) == model.slots[index] and is_repeat(target) == model.is_repeat(index)
}

proof fn sums_are_entries<T: Owned>(
  matrix: Matrix<T>,
  model: Slotting,
  triples: [Triple<T>],
  add: fn(T, T) -> T,
) {
  require model.is_valid(), matrix.pattern.has_slots_of(model), has_triples(model, triples)
  require are_sums(matrix.slot_values, model, triples, add)
  claim is_assembled(matrix, triples, add)

  prove every row: Int, column: Int {
    identical(matrix.entry(row, column), combined(triples, row, column, add))
  } by {
    sum_is_combined(matrix.pattern, model, triples, row, column, triples.size, add)
  }
}

proof fn sum_is_combined<T>(
  pattern: Pattern,
  model: Slotting,
  triples: [Triple<T>],
  row: Int,
  column: Int,
  count: Int,
  add: fn(T, T) -> T,
) {
  require model.is_valid(),
    pattern.has_slots_of(model),
    has_triples(model, triples),
    0 <= count <= triples.size

  spec slot = pattern.slot_at(row, column)

  decreases count

  claim identical(
    combined(triples[..count], row, column, add),
    if slot != no_slot and model.firsts[slot] < count {
      some(slot_sum(model, triples, slot, count, add))
    } else {
      none
    },
  )

  if count == 0 { return }
  sum_is_combined(pattern, model, triples, row, column, count - 1, add)
}

// What the sort found for a cell is what the model has for its triple.
proof fn cell_is_routed<W: Word>(
  positions: Buckets<W>,
  sorted: Slots<W>,
  bucket: Int,
  arrival: Int,
  cell: Int,
) {
  require is_sorted(positions, sorted),
    0 <= bucket < positions.count(),
    0 <= arrival < positions.member_count(bucket)
  require 0 <= cell < positions.cells.size,
    positions.index_of(cell) == positions.member(bucket, arrival)

  spec index = positions.source_of(cell)
  spec target = sorted.buckets[bucket].targets[arrival].unpack()
  claim sorted.model.row_of(index) == positions.cells[cell].row.unpack()
  claim sorted.model.column_of(index) == positions.cells[cell].column.unpack()
  claim sorted.model.target_of(index) == 2 * sorted.starts[bucket] + target
  claim sorted.model.slots[index] == sorted.starts[bucket] + slot_of(target)
  claim sorted.model.is_repeat(index) == is_repeat(target)
}

proof fn block_is_routed<W: Word>(routes: BatchRoutes<W>, model: Slotting, batch: Int, block: Int) {
  require batch >= 0, routes.is_batch_of(model, batch), 0 <= block < routes.blocks.size

  spec first = batch * batch_size + block * block_size
  spec size = min(block_size, model.slots.size - first)
  spec start = routes.blocks[block].start
  claim size > 0 and start + size <= routes.routes.size by {
    triple_is_routed(routes, model, batch, block, size - 1)
  }

  claim every at in start..start + size {
    routes.routes[at].is_from(routes.blocks[block].base, model, first + at - start)
  }
}

proof fn triple_is_routed<W: Word>(
  routes: BatchRoutes<W>,
  model: Slotting,
  batch: Int,
  block: Int,
  at: Int,
) {
  spec index = batch * batch_size + block * block_size + at

  require batch >= 0, routes.is_batch_of(model, batch), 0 <= block < routes.blocks.size
  require 0 <= at < block_size, index < model.slots.size

  claim routes.blocks[block].start + at < routes.routes.size
    and routes.routes[routes.blocks[block].start + at].is_from(
      routes.blocks[block].base,
      model,
      index,
    )

  prove routes.first_slot <= model.slots[index]
}

spec fn is_source<W: Word>(positions: Buckets<W>, model: Slotting, slot: Int, cell: Int) -> Bool {
  0 <= cell < positions.cells.size
    and 0 <= slot < model.firsts.size
    and positions.source_of(cell) == model.firsts[slot]
}

spec fn Repeat.is_for(self, model: Slotting) -> Bool {
  index = @index.unpack()
  0 <= index < model.slots.size and model.is_repeat(index) and @slot.unpack() == model.slots[index]
}

spec fn has_index<W: Word>(repeats: [Repeat<W>], index: Int) -> Bool {
  opaque

  any repeat in repeats { repeat.index.unpack() == index }
}

// They're some of the model's repeats, in the order given.
spec fn are_some_repeats<W: Word>(repeats: [Repeat<W>], model: Slotting) -> Bool {
  (every repeat in repeats { repeat.is_for(model) }) and every j in 0..repeats.size {
    every i in 0..j { repeats[i].index.unpack() < repeats[j].index.unpack() }
  }
}

spec fn are_repeats<W: Word>(repeats: [Repeat<W>], model: Slotting) -> Bool {
  are_some_repeats(repeats, model) and every index in 0..model.slots.size {
    if model.is_repeat(index) { has_index(repeats, index) }
  }
}

spec fn are_repeats_in<W: Word>(
  repeats: [Repeat<W>],
  keys: [Int],
  bucket: Int,
  model: Slotting,
) -> Bool {
  keys.size == model.slots.size
    and are_some_repeats(repeats, model)
    and (every repeat in repeats { keys[repeat.index.unpack()] == bucket })
    and every index, key in keys {
      if key == bucket and model.is_repeat(index) { has_index(repeats, index) }
    }
}

// Each of a bucket's first `count` triples is either its slot's source, or among the repeats.
spec fn is_staged<W: Word>(
  positions: Buckets<W>,
  model: Slotting,
  bucket: Int,
  first_slot: Int,
  sources: [W],
  repeats: [Repeat<W>],
  count: Int,
) -> Bool {
  opaque

  model.is_valid()
    and positions.keys.size == model.slots.size
    and 0 <= first_slot <= model.firsts.size - sources.size
    and are_some_repeats(repeats, model)
    and (every repeat in repeats { has_arrived(positions, bucket, count, repeat.index.unpack()) })
    and (every index in 0..model.slots.size {
      if has_arrived(positions, bucket, count, index) and model.is_repeat(index) {
        has_index(repeats, index)
      }
    })
    and every at, source in sources {
      if has_arrived(positions, bucket, count, model.firsts[first_slot + at]) {
        is_source(positions, model, first_slot + at, source.unpack())
      }
    }
}

spec fn has_arrived<W: Word>(positions: Buckets<W>, bucket: Int, count: Int, index: Int) -> Bool {
  0 <= index < positions.keys.size
    and positions.keys[index] == bucket
    and positions.arrival_of(index) < count
}

proof fn staging_starts<W: Word>(
  positions: Buckets<W>,
  sorted: Slots<W>,
  bucket: Int,
  sources: [W],
) {
  require is_sorted(positions, sorted), 0 <= bucket < positions.count()
  require sources.size == sorted.starts[bucket + 1] - sorted.starts[bucket]
  claim is_staged(positions, sorted.model, bucket, sorted.starts[bucket], sources, [], 0)
}

proof fn repeat_is_staged<W: Word>(
  positions: Buckets<W>,
  model: Slotting,
  bucket: Int,
  first_slot: Int,
  sources: [W],
  repeats: [Repeat<W>],
  count: Int,
  repeat: Repeat<W>,
) {
  require is_staged(positions, model, bucket, first_slot, sources, repeats, count)
  require 0 <= count < positions.member_count(bucket)
  require repeat.is_for(model), repeat.index.unpack() == positions.member(bucket, count)
  claim is_staged(positions, model, bucket, first_slot, sources, repeats + [repeat], count + 1)

  one_more_arrives(positions, bucket, count)
}

proof fn source_is_staged<W: Word>(
  positions: Buckets<W>,
  model: Slotting,
  bucket: Int,
  first_slot: Int,
  sources: [W],
  repeats: [Repeat<W>],
  count: Int,
  at: Int,
  source: W,
) {
  require is_staged(positions, model, bucket, first_slot, sources, repeats, count)
  require 0 <= count < positions.member_count(bucket), 0 <= at < sources.size
  require is_source(positions, model, first_slot + at, source.unpack()),
    model.firsts[first_slot + at] == positions.member(bucket, count)
  claim is_staged(
    positions,
    model,
    bucket,
    first_slot,
    sources.with_item_at(at, source),
    repeats,
    count + 1,
  )

  one_more_arrives(positions, bucket, count)
}

proof fn one_more_arrives<W: Word>(positions: Buckets<W>, bucket: Int, count: Int) {
  require 0 <= count < positions.member_count(bucket)

  spec latest = positions.member(bucket, count)
  claim every index, key in positions.keys {
    if key == bucket {
      (positions.arrival_of(index) < count) == (index < latest)
        and (positions.arrival_of(index) == count) == (index == latest)
    }
  }
}

proof fn staging_ends<W: Word>(
  positions: Buckets<W>,
  sorted: Slots<W>,
  bucket: Int,
  sources: [W],
  repeats: [Repeat<W>],
) {
  require is_sorted(positions, sorted), 0 <= bucket < positions.count()

  spec first_slot = sorted.starts[bucket]
  spec count = positions.member_count(bucket)

  require sources.size == sorted.starts[bucket + 1] - first_slot
  require is_staged(positions, sorted.model, bucket, first_slot, sources, repeats, count)

  claim every at, source in sources {
    is_source(positions, sorted.model, first_slot + at, source.unpack())
  }

  claim are_repeats_in(repeats, positions.keys, bucket, sorted.model)

  prove every index, key in positions.keys { key != bucket or positions.arrival_of(index) < count }

  prove every slot in first_slot..first_slot + sources.size {
    positions.keys[sorted.model.firsts[slot]] == bucket
  } by {
    prove positions.tops[bucket] <= sorted.model.rows[slot] < positions.tops[bucket + 1] by {
      unfold sorted.buckets[bucket].is_for(positions, bucket)
    }
  }
}

// The index just after the last of the first `count` repeats.
spec fn after_repeats<W: Word>(repeats: [Repeat<W>], count: Int) -> Int {
  if 0 < count <= repeats.size { repeats[count - 1].index.unpack() + 1 } else { 0 }
}

// The triples between one repeat and the next change no sum.
proof fn only_repeats_add<W: Word, T>(
  repeats: [Repeat<W>],
  model: Slotting,
  triples: [Triple<T>],
  count: Int,
  end: Int,
  add: fn(T, T) -> T,
) {
  spec start = after_repeats(repeats, count)

  require model.is_valid(), are_repeats(repeats, model), 0 <= count <= repeats.size
  require start <= end <= triples.size == model.slots.size,
    count == repeats.size or end <= repeats[count].index.unpack()
  decreases end - start

  claim every slot in 0..model.rows.size {
    identical(slot_sum(model, triples, slot, end, add), slot_sum(model, triples, slot, start, add))
  }

  if start < end {
    only_repeats_add(repeats, model, triples, count, end - 1, add)
  }
}
