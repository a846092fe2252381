// Twins of the calls that read triples. The ordinary calls do that on the caller's thread, and add
// there, since some values can't leave it and `add` may have effects. These use all cores.

part of csr

// As `Plan.new`, on all cores.
pub fn Plan.new_in_parallel<T>(shape: Shape, triples: [Triple<T>]) -> Plan fails TripleOutside {
  tested claim same as Plan.new

  if buckets.fits_i32(shape.rows, shape.columns, triples.size) {
    Plan.sorting<i32>(
      shape,
      triples.size,
      Routing.narrow,
      (inside, edit all) => copy_positions_in_parallel(inside, triples, edit all),
    )
  } else {
    Plan.sorting<Int>(
      shape,
      triples.size,
      Routing.wide,
      (inside, edit all) => copy_positions_in_parallel(inside, triples, edit all),
    )
  }
}

fn copy_positions_in_parallel<T, W: Word>(
  shape: Shape,
  triples: [Triple<T>],
  edit positions: [Position<W>],
) fails TripleOutside {
  positions.parallel_chunks(slots_per_chunk, (first, edit chunk) => {
    copy_positions(shape, triples, first, edit chunk)
  })
}

// As `assemble`, on all cores.
pub fn Matrix.assemble_in_parallel<T: Owned + Copy, E>(
  shape: Shape,
  triples: [Triple<T>],
  add: pure fn(T, T) -> T fails E,
) -> Matrix<T> fails TripleOutside | E {
  tested claim same as Matrix.assemble

  Plan.new_in_parallel(shape, triples).try_in_parallel(triples, add)
    else Matrix.assemble(shape, triples, add)
}

// As `refill`, on all cores. It checks the positions as it goes, so it may call `add` and then find
// that a triple has moved.
pub fn Plan.refill_in_parallel<T: Owned + Copy, E>(
  self,
  triples: [Triple<T>],
  add: pure fn(T, T) -> T fails E,
) -> Matrix<T> fails PlanMismatch | E {
  tested claim same as Plan.refill

  @check_count(triples.size)
  @try_in_parallel(triples, add) else @refill(triples, add)
}

// Returns none if anything fails. The cores don't meet failures in the order of the triples, so the
// caller then repeats the work in order, to find the one to report.
fn Plan.try_in_parallel<T: Owned + Copy, E>(
  self,
  triples: [Triple<T>],
  add: pure fn(T, T) -> T fails E,
) -> Matrix<T>? {
  require triples.size == @triple_count

  values = match @routing {
    :narrow(:direct(routes)) => routes.refill_in_parallel(triples, add)
    :narrow(:staged(stages)) => stages.refill_in_parallel(triples, add)
    :wide(:direct(routes)) => routes.refill_in_parallel(triples, add)
    :wide(:staged(stages)) => stages.refill_in_parallel(triples, add)
  } catch _ {
    return none
  }

  @with_values(values)
}

// Each core takes a range of slots, and goes through the batches that have any triple in it.
fn Routes.refill_in_parallel<W: Word, T: Owned + Copy, E>(
  self,
  triples: [Triple<T>],
  add: pure fn(T, T) -> T fails E,
) -> List<T> fails PlanMismatch | E {
  placeholder = triples.first() else return []
  count = @range_count()
  if count == 1 {
    parallel.each_index(@batches.size, batch => @check_batch(batch, triples))
    return @fill(triples, add)
  }

  var values = placeholders(@slot_count, placeholder.value)
  bounds = List.filled_by(count + 1, index => @slot_count * index / count)
  spread.parts(edit values, bounds, (range, edit part) => {
    first = bounds[range]
    for batch, routes in @batches {
      if routes.last_slot < first or routes.first_slot >= first + part.size { continue }
      @each_in_batch(batch, triples, (index, triple, route) => {
        at = slot_of(route.target) - first
        if 0 <= at < part.size {
          check_position(index, triple, route)
          put(edit part[at], triple.value, is_repeat(route.target), add)
        }
      })
    }
  })

  values
}

// A batch is read once for each range that it reaches. So there are only as many ranges as keep
// that extra reading small, and just one if a typical batch reaches most of the slots.
fn Routes.range_count(self) -> Int {
  reach = @batches.sum(batch => batch.last_slot - batch.first_slot + 1) / max(@batches.size, 1)
  reaches = @slot_count / max(reach, 1)
  if reaches < 4 { 1 } else { 4 * (reaches / 32).clamp(1, max_parts / 4) }
}

// Each batch prefetches the next, so a core should take several in a row.
const batches_per_chunk = 16

fn Stages.refill_in_parallel<W: Word, T: Owned + Copy, E>(
  self,
  triples: [Triple<T>],
  add: fn(T, T) -> T fails E,
) -> List<T> fails PlanMismatch | E {
  placeholder = triples.first() else return []
  var staged = placeholders(triples.size, placeholder.value)
  staged.parallel_chunks(batches_per_chunk * batch_size, (first, edit chunk) => {
    for start in 0..chunk.size by batch_size {
      edit cells = chunk[start..]
      @stage_batch((first + start) / batch_size, triples, (at, take value) => { cells[at] = value })
    }
  })

  var values = parallel.filled_by(@sources.size, slot => fetch(staged, @sources, slot))
  @add_repeats(edit values, triples, add)
  values
}
