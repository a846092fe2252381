// The other kind of plan, for scattered triples with few repeats. Sent straight to its slot, nearly
// every value would miss the cache. So the values follow the path that the sort took: each batch is
// put in order of bucket, and then each bucket's slots take their values from there.

part of csr

type Stages<W: Word> {
  positions: Buckets<W>,

  // For each slot, the cell of the first triple at its position.
  sources: List<W>,

  // The other triples, in the order given.
  repeats: List<Repeat<W>>,
  model: ProofOnly<Slotting>,
}
  claim @model.is_valid() and slots.has_positions(@model, @positions.given)
  claim @sources.size == @model.rows.size
  claim every slot, source in @sources { is_source(@positions, @model, slot, source.unpack()) }
  claim are_repeats(@repeats, @model)

data Repeat<W: Word> { index: W, slot: W }

fn Stages.new(take positions: Buckets<W>, sorted: Slots<W>) -> Stages<W> {
  proved require is_sorted(positions, sorted)
  claim identical(result.model, sorted.model)

  var sources = List.filled(sorted.count(), W.pack(0))
  found = parallel.map_parts(edit sources, sorted.starts, (bucket, edit part) => {
    stage_bucket(positions, sorted, bucket, edit part)
  })

  repeats = merge_by_index(found, positions.keys, sorted.model)
  Stages { positions, sources, repeats, model: sorted.model }
}

// Fills in the sources of a bucket's slots, and returns its repeats.
fn stage_bucket<W: Word>(
  positions: Buckets<W>,
  sorted: Slots<W>,
  bucket: Int,
  edit sources: [W],
) -> List<Repeat<W>> {
  proved require is_sorted(positions, sorted), 0 <= bucket < positions.count()
  proved require sources.size == sorted.starts[bucket + 1] - sorted.starts[bucket]
  claim every at, source in sources {
    is_source(positions, sorted.model, sorted.starts[bucket] + at, source.unpack())
  }

  claim are_repeats_in(result, positions.keys, bucket, sorted.model)

  (targets, first_slot) = (sorted.buckets[bucket].targets[..], sorted.starts[bucket])
  var found = List<Repeat<W>>(), arrival = 0
  proof staging_starts(positions, sorted, bucket, sources)
  for batch in 0..positions.batch_count() {
    invariant arrival == positions.arrived(bucket, batch)

    (start, end) = positions.segment(batch, bucket)
    for cell in start..end {
      invariant arrival == positions.arrived(bucket, batch) + cell - start
      invariant is_staged(positions, sorted.model, bucket, first_slot, sources, found, arrival)

      target = targets[arrival].unpack()
      proof cell_is_routed(positions, sorted, bucket, arrival, cell)
      if is_repeat(target) {
        repeat = Repeat {
          index: W.pack(positions.index_of(cell)),
          slot: W.pack(first_slot + slot_of(target)),
        }

        proof repeat_is_staged(
          positions, sorted.model, bucket, first_slot, sources, found, arrival, repeat,
        )
        found.push(repeat)
      } else {
        source = W.pack(cell)
        proof source_is_staged(
          positions,
          sorted.model,
          bucket,
          first_slot,
          sources,
          found,
          arrival,
          slot_of(target),
          source,
        )
        sources[slot_of(target)] = source
      }

      arrival += 1
    }
  }

  proof staging_ends(positions, sorted, bucket, sources, found)
  found
}

// Puts all the buckets' repeats in the order given.
fn merge_by_index<W: Word>(
  found: [List<Repeat<W>>],
  keys: Keys,
  model: ProofOnly<Slotting>,
) -> List<Repeat<W>> {
  proved require keys.size == model.slots.size, every key in keys { 0 <= key < found.size }
  proved require every bucket, repeats in found { are_repeats_in(repeats, keys, bucket, model) }
  claim are_repeats(result, model)

  var all = List<Repeat<W>>()
  for bucket, repeats in found {
    invariant every repeat in all {
      repeat.is_for(model) and keys[repeat.index.unpack()] < bucket
    }

    invariant all.all_distinct(repeat => repeat.index.unpack())
    invariant every index, key in keys {
      if key < bucket and model.is_repeat(index) { has_index(all, index) }
    }

    all.extend(repeats)
  }

  parallel.sort_by_int(edit all, repeat => repeat.index.unpack())
  all
}

// Checks the triples' positions, and returns the value for each cell.
fn Stages.stage<W: Word, T: Owned + Copy>(self, triples: [Triple<T>]) -> List<T>
    fails PlanMismatch {
  proved require triples.size == @model.slots.size
  claim succeeds == has_triples(@model, triples)
  claim if succeeds {
    result.size == triples.size and @has_staged(result, 0, triples)
  }

  var staged = List<T>()
  staged.reserve_exact(triples.size)
  for batch in 0..@positions.batch_count() {
    invariant staged.size == min(batch * batch_size, triples.size)
      and @has_staged(staged, 0, triples)
    invariant are_in_place(@model, triples, 0, batch * batch_size)

    first = staged.size

    // The batch is about to be read anyway, so each of its values is a placeholder just once.
    for triple in triples.chunk_up_to(batch, batch_size) { staged.push(triple.value) }
    @stage_batch(batch, triples, edit staged[first..])
  }

  staged
}

fn Stages.fill<W: Word, T: Owned + Copy, E>(
  self,
  staged: [T],
  triples: [Triple<T>],
  add: fn(T, T) -> T fails E,
) -> List<T> fails E {
  proved require staged.size == triples.size == @model.slots.size, @has_staged(staged, 0, triples)
  claim if succeeds { result.size == @model.rows.size }
  claim if E is nothing and succeeds { are_sums(result, @model, triples, add) }

  var values = List.filled_by(@sources.size, slot => fetch(staged, @sources, slot))
  @add_repeats(edit values, triples, add)
  values
}

// Checks a batch's positions, and writes its values in the order of its cells.
inline fn Stages.stage_batch<W: Word, T: Owned + Copy>(
  self,
  batch: Int,
  triples: [Triple<T>],
  edit staged: [T],
) fails PlanMismatch {
  proved require triples.size == @model.slots.size, 0 <= batch < @positions.batch_count()
  proved require staged.size == min(batch_size, triples.size - batch * batch_size)
  claim succeeds == are_in_place(@model, triples, batch * batch_size, (batch + 1) * batch_size)
  claim @has_staged(staged, batch * batch_size, triples)

  first = batch * batch_size
  given = triples[first..first + staged.size]
  cells = @positions.cells[first..first + given.size]
  origins = @positions.origins[first..first + given.size]
  var moved = given.size
  for at, Position { row, column } in cells {
    invariant if moved < given.size {
      not is_in_place(@model, triples[first + moved], first + moved)
    } else {
      every index in first..first + given.size {
        @positions.cell_of(index) >= first + at or is_in_place(@model, triples[index], index)
      }
    }

    // A batch is read out of order, so the next one is fetched meanwhile.
    triples.prefetch(first + batch_size + at)
    origin = origins[at]
    if given[origin].row != row.unpack() or given[origin].column != column.unpack() {
      moved = min(moved, origin)
    }

    staged[at] = given[origin].value
  }

  if moved < given.size { fail :moved(first + moved) }
}

// A repeat misses the cache for both its slot and its triple, so those are asked for this many
// repeats early.
const repeats_ahead = 16

fn Stages.add_repeats<W: Word, T: Owned + Copy, E>(
  self,
  edit values: [T],
  triples: [Triple<T>],
  add: fn(T, T) -> T fails E,
) fails E {
  proved require triples.size == @model.slots.size, values.size == @model.rows.size
  proved require every slot, value in values {
    identical(value, triples[@model.firsts[slot]].value)
  }

  claim if E is nothing { are_sums(values, @model, triples, add) }

  for at, Repeat { index, slot } in @repeats {
    invariant if E is nothing {
      every other, value in values {
        identical(value, slot_sum(@model, triples, other, after_repeats(@repeats, at), add))
      }
    }

    if @repeats.get(at + repeats_ahead) is some(later) {
      values.prefetch(later.slot.unpack())
      triples.prefetch(later.index.unpack())
    }

    proof if E is nothing {
      only_repeats_add(@repeats, @model, triples, at, index.unpack(), add)
    }

    add_term(edit values[slot.unpack()], triples[index.unpack()].value, add)
  }

  proof if E is nothing {
    only_repeats_add(@repeats, @model, triples, @repeats.size, triples.size, add)
  }
}

// Each batch prefetches the next, so a core should take several in a row.
const batches_per_chunk = 16
const cells_per_chunk = batches_per_chunk * batch_size

fn Stages.refill_in_parallel<W: Word, T: Owned + Copy, E>(
  self,
  triples: [Triple<T>],
  add: fn(T, T) -> T fails E,
) -> List<T>? {
  proved require triples.size == @model.slots.size
  claim if result is some(values) {
    has_triples(@model, triples) and values.size == @model.rows.size
  }

  claim if E is nothing and result is some(values) { are_sums(values, @model, triples, add) }

  staged = try @stage_in_parallel(triples)
  var values = parallel.filled_by(@sources.size, slot => fetch(staged, @sources, slot))
  @add_repeats(edit values, triples, add) catch _ { return none }
  values
}

// As `stage`, but returns none if a triple has moved.
fn Stages.stage_in_parallel<W: Word, T: Owned + Copy>(self, triples: [Triple<T>]) -> List<T>? {
  proved require triples.size == @model.slots.size
  claim if result is some(staged) {
    has_triples(@model, triples) and staged.size == triples.size and @has_staged(staged, 0, triples)
  }

  var staged = placeholders_in_parallel(triples, triples.size)
  var are_staged = List.filled(triples.size.ceil_div(cells_per_chunk), false)
  parallel.each_index(are_staged.size, chunk => {
    invariant every index in 0..min(chunk * cells_per_chunk, triples.size) {
      if are_staged[index / cells_per_chunk] {
        is_in_place(@model, triples[index], index)
          and identical(staged[index], triples[@positions.source_of(index)].value)
      }
    }

    are_staged[chunk] =
      @stage_chunk(chunk, triples, edit staged.chunk_up_to(chunk, cells_per_chunk))
  })

  if are_staged.has(false) { none } else { staged }
}

fn Stages.stage_chunk<W: Word, T: Owned + Copy>(
  self,
  chunk: Size,
  triples: [Triple<T>],
  edit staged: [T],
) -> Bool {
  spec first = chunk * cells_per_chunk
  proved require triples.size == @model.slots.size,
    staged.size == min(cells_per_chunk, triples.size - first)
  claim if result {
    are_in_place(@model, triples, first, first + staged.size)
      and @has_staged(staged, first, triples)
  }

  for batch in 0..staged.size.ceil_div(batch_size) {
    @stage_batch(
      chunk * batches_per_chunk + batch,
      triples,
      edit staged.chunk_up_to(batch, batch_size),
    ) catch _ {
      return false
    }
  }

  true
}

// The values are those of the cells from `first` on.
spec fn Stages.has_staged<W: Word, T>(self, staged: [T], first: Int, triples: [Triple<T>]) -> Bool {
  0 <= first <= triples.size - staged.size
    and triples.size == @positions.cells.size
    and every at, value in staged {
      identical(value, triples[@positions.source_of(first + at)].value)
    }
}
