// Twins of the calls that read triples. The ordinary calls do that on the caller's thread, and add
// there, since some values can't leave it and `add` may have effects. These use all cores.

part of csr

// As `Plan.new`, on all cores.
pub fn Plan.new_in_parallel<T>(shape: Shape, triples: [Triple<T>]) -> Plan fails TripleOutside {
  claim fails == any triple in triples { is_outside(triple, shape) }
  claim if succeeds { result.pattern.shape == shape and result.is_for(triples) }
  tested claim same as Plan.new

  if fits_i32(shape.rows, shape.columns, triples.size) {
    (pattern, router) = sort_positions(shape, positions_in_parallel<T, i32>(shape, triples))
    Plan { pattern, triple_count: triples.size, routing: :narrow(router) }
  } else {
    (pattern, router) = sort_positions(shape, positions_in_parallel<T, Int>(shape, triples))
    Plan { pattern, triple_count: triples.size, routing: :wide(router) }
  }
}

// A proof can't follow a parallel pass that fails. So each pass here says whether it succeeded, and
// if one didn't, the ordinary code finds the failure.
fn positions_in_parallel<T, W: Word>(shape: Shape, triples: [Triple<T>]) -> List<Position<W>>
    fails TripleOutside {
  proved require max(shape.rows, shape.columns) <= W.largest()
  claim fails == any triple in triples { is_outside(triple, shape) }
  claim if succeeds { are_positions(result, triples) }

  var positions = List.filled(triples.size, Position { row: W.pack(0), column: W.pack(0) })
  var are_inside = List.filled(triples.size.ceil_div(slots_per_chunk), false)
  parallel.each_index(are_inside.size, chunk => {
    invariant every index in 0..min(chunk * slots_per_chunk, triples.size) {
      if are_inside[index / slots_per_chunk] {
        is_at(triples[index], positions[index]) and not is_outside(triples[index], shape)
      }
    }

    are_inside[chunk] = {
      copy_positions(
        shape,
        triples,
        chunk * slots_per_chunk,
        edit positions.chunk_up_to(chunk, slots_per_chunk),
      )
      true
    } catch _ {
      false
    }
  })

  if are_inside.has(false) { positions_of<T, W>(shape, triples) } else { positions }
}

// As `assemble`, on all cores.
pub fn Matrix.assemble_in_parallel<T: Owned + Copy, E>(
  shape: Shape,
  triples: [Triple<T>],
  add: pure fn(T, T) -> T fails E,
) -> Matrix<T> fails TripleOutside | E {
  claim if E is nothing {
    fails == any triple in triples { is_outside(triple, shape) }
  }

  claim if E is nothing and succeeds {
    result.shape() == shape and is_assembled(result, triples, add)
  }

  tested claim same as Matrix.assemble

  Plan.new_in_parallel(shape, triples).try_in_parallel(triples, add)
    else Matrix.assemble(shape, triples, add)
}

// As `refill`, on all cores. It checks the positions as it goes, so it may call `add` and then find
// that a triple has moved.
pub fn Plan.refill_in_parallel<T: Owned + Copy, E>(
  self,
  triples: [Triple<T>],
  add: pure fn(T, T) -> T fails E,
) -> Matrix<T> fails PlanMismatch | E {
  claim if E is nothing { succeeds == @is_for(triples) }
  claim if E is nothing and succeeds {
    result.shape() == @pattern.shape and is_assembled(result, triples, add)
  }

  tested claim same as Plan.refill

  @check_count(triples.size)
  @try_in_parallel(triples, add) else @refill(triples, add)
}

// Returns none if anything fails. The cores don't meet failures in the order of the triples, so the
// caller then repeats the work in order, to find the one to report.
fn Plan.try_in_parallel<T: Owned + Copy, E>(
  self,
  triples: [Triple<T>],
  add: pure fn(T, T) -> T fails E,
) -> Matrix<T>? {
  require triples.size == @triple_count
  claim if E is nothing and result is some(matrix) {
    @is_for(triples) and matrix.shape() == @pattern.shape and is_assembled(matrix, triples, add)
  }

  values = try match @routing {
    :narrow(:direct(routes)) => routes.refill_in_parallel(triples, add)
    :narrow(:staged(stages)) => stages.refill_in_parallel(triples, add)
    :wide(:direct(routes)) => routes.refill_in_parallel(triples, add)
    :wide(:staged(stages)) => stages.refill_in_parallel(triples, add)
  }

  matrix = @with_values(values)
  proof if E is nothing { sums_are_entries(matrix, @routing.model(), triples, add) }
  matrix
}

// Each core takes a range of slots, and goes through the batches that have any triple in it.
fn Routes.refill_in_parallel<W: Word, T: Owned + Copy, E>(
  self,
  triples: [Triple<T>],
  add: pure fn(T, T) -> T fails E,
) -> List<T>? {
  proved require triples.size == @model.slots.size
  claim if result is some(values) { has_triples(@model, triples) and values.size == @slot_count }
  claim if E is nothing and result is some(values) { are_sums(values, @model, triples, add) }

  count = @range_count()
  if count == 1 {
    if not @accepts_in_parallel(triples) { return none }
    return @fill(triples, add) catch _ { return none }
  }

  var values = placeholders_in_parallel(triples, @slot_count)
  bounds = equal_parts(@slot_count, count)
  are_filled = parallel.map_parts(edit values, bounds, (range, edit part) => {
    invariant if E is nothing and has_triples(@model, triples) {
      every slot in 0..bounds[range] {
        identical(values[slot], slot_sum(@model, triples, slot, triples.size, add))
      }
    }

    @refill_range(bounds[range], edit part, triples, add)
  })

  if are_filled.has(false) { return none }
  prove every index, triple in triples { is_in_place(@model, triple, index) } by {
    prove are_filled[part_of(bounds, @model.slots[index])]
  }

  values
}

fn Routes.accepts_in_parallel<W: Word, T>(self, triples: [Triple<T>]) -> Bool {
  proved require triples.size == @model.slots.size
  claim if result { has_triples(@model, triples) }

  are_accepted = parallel.filled_by(@batches.size, batch => @accepts_batch(batch, triples))
  prove every index, triple in triples {
    if are_accepted[index / batch_size] { is_in_place(@model, triple, index) }
  }

  not are_accepted.has(false)
}

fn Routes.accepts_batch<W: Word, T>(self, batch: Int, triples: [Triple<T>]) -> Bool {
  proved require triples.size == @model.slots.size, 0 <= batch < @batches.size
  claim result == are_in_place(@model, triples, batch * batch_size, (batch + 1) * batch_size)

  @check_batch(batch, triples) catch _ { return false }
  true
}

// Fills the slots from `low` on. Returns false if one of their triples has moved, or `add` fails.
fn Routes.refill_range<W: Word, T: Owned + Copy, E>(
  self,
  low: Size,
  edit values: [T],
  triples: [Triple<T>],
  add: fn(T, T) -> T fails E,
) -> Bool {
  proved require triples.size == @model.slots.size, low + values.size <= @slot_count
  claim if result {
    are_in_place_for(@model, triples, triples.size, low, low + values.size)
  }

  claim if E is nothing and has_triples(@model, triples) {
    every at, value in values {
      identical(value, slot_sum(@model, triples, low + at, triples.size, add))
    }
  }

  for batch, BatchRoutes { blocks, first_slot, last_slot, .. } in @batches {
    invariant if E is nothing {
      are_partial_sums(values, low, @model, triples, min(batch * batch_size, triples.size), add)
    }

    if last_slot < low or first_slot >= low + values.size {
      spec end = min((batch + 1) * batch_size, triples.size)

      proof if E is nothing {
        others_add_nothing(values, low, @model, triples, batch * batch_size, end, add)
      }

      continue
    }

    for block in 0..blocks.size {
      invariant are_in_place_for(
        @model,
        triples,
        batch * batch_size + block * block_size,
        low,
        low + values.size,
      )
      invariant if E is nothing {
        are_partial_sums(
          values,
          low,
          @model,
          triples,
          min(batch * batch_size + block * block_size, triples.size),
          add,
        )
      }

      Leg { first, base, routes } = @leg(batch, block, triples.size)
      for at, triple in triples[first..first + routes.size] {
        invariant are_in_place_for(@model, triples, first + at, low, low + values.size)
        invariant if E is nothing {
          are_partial_sums(values, low, @model, triples, first + at, add)
        }

        triples.prefetch(first + at + triples_ahead)
        route = routes[at].plus(base)
        proof target_has_both(@model, first + at, route.target)
        place = slot_of(route.target) - low
        if 0 <= place < values.size {
          if has_moved(triple, route) { return false }
          put(edit values[place], triple.value, is_repeat(route.target), add) catch _ {
            return false
          }
        }
      }
    }
  }

  true
}

// A batch is read once for each range that it reaches. So there are only as many ranges as keep
// that extra reading small, and just one if a typical batch reaches most of the slots.
fn Routes.range_count(self) -> PartCount {
  total = @batches.sum(batch => i128(batch.last_slot) - batch.first_slot + 1)
  reach = total / max(@batches.size, 1)
  reaches = Int(@slot_count / max(reach, 1))
  if reaches < 4 { 1 } else { 4 * (reaches / 32).clamp(1, max_parts / 4) }
}

// Each batch prefetches the next, so a core should take several in a row.
const batches_per_chunk = 16
const cells_per_chunk = batches_per_chunk * batch_size

fn Stages.refill_in_parallel<W: Word, T: Owned + Copy, E>(
  self,
  triples: [Triple<T>],
  add: fn(T, T) -> T fails E,
) -> List<T>? {
  proved require triples.size == @model.slots.size
  claim if result is some(values) {
    has_triples(@model, triples) and values.size == @model.rows.size
  }

  claim if E is nothing and result is some(values) { are_sums(values, @model, triples, add) }

  staged = try @stage_in_parallel(triples)
  var values = parallel.filled_by(@sources.size, slot => fetch(staged, @sources, slot))
  @add_repeats(edit values, triples, add) catch _ { return none }
  values
}

// As `stage`, but returns none if a triple has moved.
fn Stages.stage_in_parallel<W: Word, T: Owned + Copy>(self, triples: [Triple<T>]) -> List<T>? {
  proved require triples.size == @model.slots.size
  claim if result is some(staged) {
    has_triples(@model, triples) and staged.size == triples.size and @has_staged(staged, 0, triples)
  }

  var staged = placeholders_in_parallel(triples, triples.size)
  var are_staged = List.filled(triples.size.ceil_div(cells_per_chunk), false)
  parallel.each_index(are_staged.size, chunk => {
    invariant every index in 0..min(chunk * cells_per_chunk, triples.size) {
      if are_staged[index / cells_per_chunk] {
        is_in_place(@model, triples[index], index)
          and identical(staged[index], triples[@positions.source_of(index)].value)
      }
    }

    are_staged[chunk] =
      @stage_chunk(chunk, triples, edit staged.chunk_up_to(chunk, cells_per_chunk))
  })

  if are_staged.has(false) { none } else { staged }
}

fn Stages.stage_chunk<W: Word, T: Owned + Copy>(
  self,
  chunk: Size,
  triples: [Triple<T>],
  edit staged: [T],
) -> Bool {
  spec first = chunk * cells_per_chunk
  proved require triples.size == @model.slots.size,
    staged.size == min(cells_per_chunk, triples.size - first)
  claim if result {
    are_in_place(@model, triples, first, first + staged.size)
      and @has_staged(staged, first, triples)
  }

  for batch in 0..staged.size.ceil_div(batch_size) {
    @stage_batch(
      chunk * batches_per_chunk + batch,
      triples,
      edit staged.chunk_up_to(batch, batch_size),
    ) catch _ {
      return false
    }
  }

  true
}
