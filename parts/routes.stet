// One of the two kinds of plan. It sends each value straight to its slot, which suits triples that
// mostly go near the ones before them, as a mesh's do.
//
// A refill's time goes into reading memory, so the routes are compressed. They're cut into blocks,
// and blocks that differ only in where they start, like the elements of a regular mesh, share one
// copy of their routes.

part of csr

type Routes<W: Word> { batches: List<BatchRoutes<W>>, triple_count: Size, slot_count: Size }

// A triple's position, and its `slots.target`.
data Route<W: Word> { row: W, column: W, target: W }

const block_size = 64

// The block's routes begin at `start` in its batch's list, and each is added to `base`.
data Block<W: Word> { base: Route<W>, start: u16 }

type BatchRoutes<W: Word> {
  blocks: List<Block<W>>,
  routes: List<Route<W>>,

  // The batch's triples all go to these slots, or ones between them.
  first_slot: Int,
  last_slot: Int,
}

fn Routes.new(positions: Buckets<W>, sorted: Slots<W>) -> Routes<W> {
  batches = spread.filled_by(positions.batch_count(), positions.cells.size, batch => {
    BatchRoutes.of(routes_in_batch(positions, sorted, batch))
  })

  Routes { batches, triple_count: positions.cells.size, slot_count: sorted.count() }
}

fn routes_in_batch<W: Word>(positions: Buckets<W>, sorted: Slots<W>, batch: Int) -> List<Route<W>> {
  zero = W.pack(0)
  size = positions.cells.chunk_up_to(batch, batch_size).size
  var routes = List.filled(size, Route { row: zero, column: zero, target: zero })
  for index, bucket in sorted.buckets {
    (start, end) = positions.segment(batch, index)
    if start == end { continue }

    first = slots.target(sorted.starts[index], false)
    targets = bucket.targets[bucket.batch_starts[batch].unpack()..][..end - start]
    origins = positions.origins[start..end]
    for at, Position { row, column } in positions.cells[start..end] {
      routes[origins[at]] = Route { row, column, target: W.pack(first + targets[at].unpack()) }
    }
  }

  routes
}

// How many of the latest distinct blocks a new one is compared with.
const blocks_remembered = 16

fn BatchRoutes.of(take routes: List<Route<W>>) -> BatchRoutes<W> {
  var low = Int.max_value(), high = 0
  for route in routes {
    (low, high) = (min(low, route.target.unpack()), max(high, route.target.unpack()))
  }

  var blocks = List<Block<W>>(), kept = List<Route<W>>(), start = 0
  blocks.reserve_exact(routes.size.ceil_div(block_size))
  for index in 0..routes.size.ceil_div(block_size) {
    edit block = routes.chunk_up_to(index, block_size)
    base = Route { ..block[0], target: W.pack(block[0].target.unpack() & ~1) }
    for edit route in block { route = route.minus(base) }

    if not kept[start..].starts_with(block) {
      start = find_block(kept, block) else kept.size
      if start == kept.size { kept.extend(block) }
    }

    blocks.push(Block { base, start: u16(start) })
  }

  kept.shrink_to_fit()
  BatchRoutes { blocks, routes: kept, first_slot: slot_of(low), last_slot: slot_of(high) }
}

inline fn Route.minus(self, base: Route<W>) -> Route<W> {
  Route {
    row: W.pack(@row.unpack() - base.row.unpack()),
    column: W.pack(@column.unpack() - base.column.unpack()),
    target: W.pack(@target.unpack() - base.target.unpack()),
  }
}

inline fn Route.plus(self, base: Route<W>) -> Route<Int> {
  Route {
    row: base.row.unpack() + @row.unpack(),
    column: base.column.unpack() + @column.unpack(),
    target: base.target.unpack() + @target.unpack(),
  }
}

fn find_block<W: Word>(kept: [Route<W>], block: [Route<W>]) -> Int? {
  for start in max(kept.size - blocks_remembered * block_size, 0)..kept.size by block_size {
    if kept[start..].starts_with(block) { return start }
  }

  none
}

// Calls `visit` with the index of each of a batch's triples, the triple, and the row, the column
// and the target that were planned for it.
inline fn Routes.each_in_batch<W: Word, T, E>(
  self,
  batch: Int,
  triples: [Triple<T>],
  visit: fn(Int, Triple<T>, Route<Int>) fails E,
) fails E {
  all_routes = @batches[batch].routes[..]
  for number, Block { base, start } in @batches[batch].blocks {
    first = batch * batch_size + number * block_size
    given = triples[first..min(first + block_size, triples.size)]
    routes = all_routes[start..start + given.size]
    for at, triple in given {
      triples.prefetch(first + at + triples_ahead)
      visit(first + at, triple, routes[at].plus(base))
    }
  }
}

fn Routes.check<W: Word, T>(self, triples: [Triple<T>]) fails PlanMismatch {
  for batch in 0..@batches.size { @check_batch(batch, triples) }
}

fn Routes.check_batch<W: Word, T>(self, batch: Int, triples: [Triple<T>]) fails PlanMismatch {
  @each_in_batch(batch, triples, check_position)
}

inline fn check_position<T>(index: Int, triple: Triple<T>, route: Route<Int>) fails PlanMismatch {
  if triple.row != route.row or triple.column != route.column { fail :moved(index) }
}

// Starting each slot from its first triple means that T needs no zero.
fn Routes.fill<W: Word, T: Owned + Copy, E>(
  self,
  triples: [Triple<T>],
  add: fn(T, T) -> T fails E,
) -> List<T> fails E {
  placeholder = triples.first() else return []
  var values = List.filled(@slot_count, placeholder.value)
  for batch in 0..@batches.size {
    @each_in_batch(batch, triples, (_, triple, route) => {
      put(edit values[slot_of(route.target)], triple.value, is_repeat(route.target), add)
    })
  }

  values
}

inline fn put<T: Owned + Copy, E>(
  edit sum: T,
  take value: T,
  is_added: Bool,
  add: fn(T, T) -> T fails E,
) fails E {
  if is_added { sum = add(sum, value) } else { sum = value }
}

spec fn Routes.listed(self) -> List<Route<Int>> {
  routes = @batches.flat_map(batch => batch.blocks.flat_map(block => batch.listed(block)))
  routes.first_items(@triple_count).list()
}

spec fn BatchRoutes.listed(self, block: Block<W>) -> List<Route<Int>> {
  routes = @routes.slice(block.start, @routes.size) else return []
  routes.first_items(block_size).map(route => route.plus(block.base))
}

spec fn Routes.is_sized_for(self, triple_count: Size, slot_count: Size) -> Bool {
  @triple_count == triple_count
    and @slot_count == slot_count
    and @batches.size == triple_count.ceil_div(batch_size)
    and every index, batch in @batches {
      batch.is_sized_for(min(triple_count - index * batch_size, batch_size))
    }
}

spec fn BatchRoutes.is_sized_for(self, triple_count: Int) -> Bool {
  routes = @blocks.flat_map(block => @listed(block))
  reached = routes.first_items(max(triple_count, 0)).map(route => slot_of(route.target))
  @blocks.size == triple_count.ceil_div(block_size)
    and reached.min() == @first_slot
    and reached.max() == @last_slot
}
