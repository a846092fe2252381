// The other kind of plan, for scattered triples with few repeats. Sent straight to its slot, nearly
// every value would miss the cache. So the values follow the path that the sort took: each batch is
// put in order of bucket, and then each bucket's slots take their values from there.

part of csr

type Stages<W: Word> {
  positions: Buckets<W>,

  // For each slot, the cell of the first triple at its position.
  sources: List<W>,

  // The other triples, in the order given.
  repeats: List<Repeat<W>>,
}

data Repeat<W: Word> { index: W, slot: W }

fn Stages.new(take positions: Buckets<W>, sorted: Slots<W>) -> Stages<W> {
  var sources = List.filled(sorted.count(), W.pack(0))
  var repeats = parallel
    .map_parts(edit sources, sorted.starts, (bucket, edit part) => {
      targets = sorted.buckets[bucket].targets[..]
      var found = List<Repeat<W>>(), arrival = 0
      for batch in 0..positions.batch_count() {
        (start, end) = positions.segment(batch, bucket)
        for cell in start..end {
          target = targets[arrival].unpack()
          arrival += 1
          if is_repeat(target) {
            slot = W.pack(sorted.starts[bucket] + slot_of(target))
            found.push(Repeat { index: W.pack(positions.index_of(cell)), slot })
          } else {
            part[slot_of(target)] = W.pack(cell)
          }
        }
      }

      found
    })
    .flatten()

  parallel.sort_by_int(edit repeats, repeat => repeat.index.unpack())
  Stages { positions, sources, repeats }
}

// Checks the triples' positions, and returns the value for each cell.
fn Stages.stage<W: Word, T: Owned + Copy>(self, triples: [Triple<T>]) -> List<T>
    fails PlanMismatch {
  var staged = List<T>()
  staged.reserve_exact(triples.size)
  for batch in 0..@positions.batch_count() {
    @stage_batch(batch, triples, (_, take value) => staged.push(value))
  }

  staged
}

fn Stages.fill<W: Word, T: Owned + Copy, E>(
  self,
  staged: [T],
  triples: [Triple<T>],
  add: fn(T, T) -> T fails E,
) -> List<T> fails E {
  var values = List.filled_by(@sources.size, slot => fetch(staged, @sources, slot))
  @add_repeats(edit values, triples, add)
  values
}

// Checks a batch's positions, and passes its values to `emit` in the order of its cells.
inline fn Stages.stage_batch<W: Word, T: Owned + Copy>(
  self,
  batch: Int,
  triples: [Triple<T>],
  emit: fn(Int, take T),
) fails PlanMismatch {
  first = batch * batch_size
  given = triples.chunk_up_to(batch, batch_size)
  cells = @positions.cells[first..first + given.size]
  origins = @positions.origins[first..first + given.size]
  var moved = given.size
  for at, Position { row, column } in cells {
    // A batch is read out of order, so the next one is fetched meanwhile.
    triples.prefetch(first + batch_size + at)
    origin = origins[at]
    if given[origin].row != row.unpack() or given[origin].column != column.unpack() {
      moved = min(moved, origin)
    }

    emit(at, given[origin].value)
  }

  if moved < given.size { fail :moved(first + moved) }
}

fn Stages.add_repeats<W: Word, T: Owned + Copy, E>(
  self,
  edit values: [T],
  triples: [Triple<T>],
  add: fn(T, T) -> T fails E,
) fails E {
  for at, Repeat { index, slot } in @repeats {
    if @repeats.get(at + 16) is some(later) {
      values.prefetch(later.slot.unpack())
      triples.prefetch(later.index.unpack())
    }

    values[slot.unpack()] = add(values[slot.unpack()], triples[index.unpack()].value)
  }
}

spec fn Stages.listed(self) -> List<Route<Int>> {
  List.filled_by(@positions.cells.size, index => @route(index)
    else Route { row: 0, column: 0, target: -1 })
}

spec fn Stages.route(self, index: Int) -> Route<Int>? {
  first = index - index % batch_size
  origins = try @positions.origins.slice(first, @positions.origins.size)
  cell = first + (try origins.find_where(origin => origin == index - first))
  Position { row, column } = try @positions.cells.get(cell)
  target = match @sources.find_where(source => source.unpack() == cell) {
    some(slot) => 2 * slot
    none =>
      2 * (try @repeats.first_where(repeat => repeat.index.unpack() == index)).slot.unpack() + 1
  }

  Route { row: row.unpack(), column: column.unpack(), target }
}

spec fn Stages.is_sized_for(self, triple_count: Size, slot_count: Size) -> Bool {
  @positions.origins.size == triple_count
    and @sources.size == slot_count
    and @repeats.size == triple_count - slot_count
}
