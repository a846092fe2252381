// One of the two kinds of plan. It sends each value straight to its slot, which suits triples that
// mostly go near the ones before them, as a mesh's do.
//
// A refill's time goes into reading memory, so the routes are compressed. They're cut into blocks,
// and blocks that differ only in where they start, like the elements of a regular mesh, share one
// copy of their routes.

part of csr

type Routes<W: Word> { batches: List<BatchRoutes<W>>, slot_count: Size, model: ProofOnly<Slotting> }
  claim @model.is_valid() and @model.is_bounded() and @slot_count == @model.rows.size
  claim @batches.size == @model.slots.size.ceil_div(batch_size)
  claim every batch, routes in @batches { routes.is_batch_of(@model, batch) }

// A triple's position, and its `slots.target`.
data Route<W: Word> { row: W, column: W, target: W }

const block_size = 64

// The block's routes begin at `start` in its batch's list, and each is added to `base`.
data Block<W: Word> { base: Route<W>, start: u16 }

type BatchRoutes<W: Word> {
  blocks: List<Block<W>>,
  routes: List<Route<W>>,

  // The batch's triples all go to these slots, or ones between them.
  first_slot: Int,
  last_slot: Int,
}

fn Routes.new(positions: Buckets<W>, sorted: Slots<W>) -> Routes<W> {
  proved require is_sorted(positions, sorted)
  claim identical(result.model, sorted.model)

  batches = spread.filled_by(
    positions.batch_count(),
    positions.cells.size,
    batch => BatchRoutes.new(positions, sorted, batch),
  )
  Routes { batches, slot_count: sorted.count(), model: sorted.model }
}

fn BatchRoutes.new(positions: Buckets<W>, sorted: Slots<W>, batch: Int) -> BatchRoutes<W> {
  proved require is_sorted(positions, sorted), 0 <= batch < positions.batch_count()
  claim result.is_batch_of(sorted.model, batch)

  all = routes_in_batch(positions, sorted, batch)
  (first_slot, last_slot) = slot_range(all)

  (blocks, routes) = compress(all)
  BatchRoutes { blocks, routes, first_slot, last_slot }
}

fn routes_in_batch<W: Word>(positions: Buckets<W>, sorted: Slots<W>, batch: Int) -> List<Route<W>> {
  spec top = batch * batch_size
  proved require is_sorted(positions, sorted), 0 <= batch < positions.batch_count()
  claim result.size == min(batch_size, positions.cells.size - top)
  claim every at, route in result { route.is_for(sorted.model, top + at) }

  zero = W.pack(0)
  size = positions.cells.chunk_up_to(batch, batch_size).size
  var routes = List.filled(size, Route { row: zero, column: zero, target: zero })
  for index, bucket in sorted.buckets {
    (start, end) = positions.segment(batch, index)

    if start == end { continue }

    first = slots.target(sorted.starts[index], false)
    targets = bucket.targets[bucket.batch_starts[batch].unpack()..][..end - start]
    origins = positions.origins[start..end]
    for at, Position { row, column } in positions.cells[start..end] {
      invariant every origin, route in routes {
        if positions.keys[top + origin] < index
            or start <= positions.cell_of(top + origin) < start + at {
          route.is_for(sorted.model, top + origin)
        }
      }

      route = Route { row, column, target: W.pack(first + targets[at].unpack()) }
      prove route.is_for(sorted.model, top + origins[at])

      routes[origins[at]] = route
    }
  }

  routes
}

fn slot_range<W: Word>(routes: [Route<W>]) -> (Int, Int) {
  claim every route in routes { result.0 <= slot_of(route.target.unpack()) <= result.1 }

  var low = Int.max_value(), high = 0
  for route in routes {
    (low, high) = (min(low, route.target.unpack()), max(high, route.target.unpack()))
  }

  (slot_of(low), slot_of(high))
}

// How many of the latest distinct blocks a new one is compared with.
const blocks_remembered = 16

// Returns the blocks, and the routes that they share.
fn compress<W: Word>(routes: [Route<W>]) -> (List<Block<W>>, List<Route<W>>) {
  proved require routes.size <= batch_size, every route in routes { route.is_natural() }
  claim result.0.size == routes.size.ceil_div(block_size)
  claim every at, route in routes {
    result.0[at / block_size].gives(result.1, at % block_size, route)
  }

  var blocks = List<Block<W>>(), kept = List<Route<W>>(), start = 0
  var spare = [Route { row: W.pack(0), column: W.pack(0), target: W.pack(0) }; block_size]
  blocks.reserve_exact(routes.size.ceil_div(block_size))
  for index in 0..routes.size.ceil_div(block_size) {
    invariant blocks.size == index and 0 <= start <= kept.size <= index * block_size

    whole = routes.chunk_up_to(index, block_size)
    base = Route { ..whole[0], target: W.pack(whole[0].target.unpack() & ~1) }
    subtract(whole, base, edit spare[..whole.size])
    start = keep_block(edit kept, spare[..whole.size], start)
    blocks.push(Block { base, start: u16(start) })
  }

  kept.shrink_to_fit()
  (blocks, kept)
}

inline fn subtract<W: Word>(routes: [Route<W>], base: Route<W>, edit block: [Route<W>]) {
  require block.size == routes.size
  proved require base.is_natural(), every route in routes { route.is_natural() }
  claim every at, route in routes { block[at].leads_to(base, route) }

  for at, route in routes { block[at] = route.minus(base) }
}

// Returns where the block starts in `kept`, adding it if it's new. It's likeliest to be at `guess`.
inline fn keep_block<W: Word>(edit kept: List<Route<W>>, block: [Route<W>], guess: Int) -> Int {
  require 0 <= guess <= kept.size
  claim (old kept).is_prefix_of(kept) and kept.size <= old kept.size + block.size
  claim 0 <= result <= kept.size - block.size
    and every at, route in block { kept[result + at] == route }

  if kept[guess..].starts_with(block) { return guess }
  if find_block(kept, block) is some(start) { return start }
  kept.extend(block)
  kept.size - block.size
}

inline fn Route.minus(self, base: Route<W>) -> Route<W> {
  proved require @is_natural(), base.is_natural()

  Route {
    row: W.pack(@row.unpack() - base.row.unpack()),
    column: W.pack(@column.unpack() - base.column.unpack()),
    target: W.pack(@target.unpack() - base.target.unpack()),
  }
}

inline fn Route.plus(self, base: Route<W>) -> Route<Int> {
  Route {
    row: base.row.unpack() + @row.unpack(),
    column: base.column.unpack() + @column.unpack(),
    target: base.target.unpack() + @target.unpack(),
  }
}

fn find_block<W: Word>(kept: [Route<W>], block: [Route<W>]) -> Int? {
  claim if result is some(start) { 0 <= start <= kept.size and kept[start..].starts_with(block) }

  for start in max(kept.size - blocks_remembered * block_size, 0)..kept.size by block_size {
    if kept[start..].starts_with(block) { return start }
  }

  none
}

// The routes of a block's triples, from the one at `first` on. Each is added to `base`.
type Leg<W: Word> { first: Size, base: Route<W>, routes: [Route<W>] }

inline fn Routes.leg(self, batch: Int, block: Int, triple_count: Size) -> Leg<W> {
  proved require 0 <= batch < @batches.size, 0 <= block < @batches[batch].blocks.size
  proved require triple_count == @model.slots.size
  claim result.first == batch * batch_size + block * block_size
  claim result.routes.size == min(block_size, triple_count - result.first) and result.is_for(@model)

  Block { base, start } = @batches[batch].blocks[block]
  first = batch * batch_size + block * block_size
  size = min(block_size, triple_count - first)
  proof block_is_routed(@batches[batch], @model, batch, block)
  Leg { first, base, routes: @batches[batch].routes[start..start + size] }
}

fn Routes.check<W: Word, T>(self, triples: [Triple<T>]) fails PlanMismatch {
  proved require triples.size == @model.slots.size
  claim succeeds == has_triples(@model, triples)

  for batch in 0..@batches.size {
    invariant are_in_place(@model, triples, 0, batch * batch_size)

    @check_batch(batch, triples)
  }
}

fn Routes.check_batch<W: Word, T>(self, batch: Int, triples: [Triple<T>]) fails PlanMismatch {
  proved require triples.size == @model.slots.size, 0 <= batch < @batches.size
  claim succeeds == are_in_place(@model, triples, batch * batch_size, (batch + 1) * batch_size)

  for block in 0..@batches[batch].blocks.size {
    invariant are_in_place(
      @model,
      triples,
      batch * batch_size,
      batch * batch_size + block * block_size,
    )

    Leg { first, base, routes } = @leg(batch, block, triples.size)
    for at, triple in triples[first..first + routes.size] {
      triples.prefetch(first + at + triples_ahead)
      if has_moved(triple, routes[at].plus(base)) { fail :moved(first + at) }
    }
  }
}

inline fn has_moved<T>(triple: Triple<T>, route: Route<Int>) -> Bool {
  triple.row != route.row or triple.column != route.column
}

// Starting each slot from its first triple means that T needs no zero.
fn Routes.fill<W: Word, T: Owned + Copy, E>(
  self,
  triples: [Triple<T>],
  add: fn(T, T) -> T fails E,
) -> List<T> fails E {
  proved require triples.size == @model.slots.size
  claim if succeeds { result.size == @slot_count }
  claim if E is nothing and succeeds { are_sums(result, @model, triples, add) }

  var values = placeholders(triples, @slot_count)
  for batch in 0..@batches.size {
    for block in 0..@batches[batch].blocks.size {
      invariant if E is nothing {
        are_partial_sums(
          values,
          0,
          @model,
          triples,
          min(batch * batch_size + block * block_size, triples.size),
          add,
        )
      }

      Leg { first, base, routes } = @leg(batch, block, triples.size)
      for at, triple in triples[first..first + routes.size] {
        invariant if E is nothing {
          are_partial_sums(values, 0, @model, triples, first + at, add)
        }

        triples.prefetch(first + at + triples_ahead)
        target = base.target.unpack() + routes[at].target.unpack()
        proof target_has_both(@model, first + at, target)
        put(edit values[slot_of(target)], triple.value, is_repeat(target), add)
      }
    }
  }

  values
}

inline fn put<T: Owned + Copy, E>(
  edit sum: T,
  take value: T,
  is_added: Bool,
  add: fn(T, T) -> T fails E,
) fails E {
  if is_added { add_term(edit sum, value, add) } else { sum = value }
}

// Each core takes a range of slots, and goes through the batches that have any triple in it.
fn Routes.refill_in_parallel<W: Word, T: Owned + Copy, E>(
  self,
  triples: [Triple<T>],
  add: pure fn(T, T) -> T fails E,
) -> List<T>? {
  proved require triples.size == @model.slots.size
  claim if result is some(values) { has_triples(@model, triples) and values.size == @slot_count }
  claim if E is nothing and result is some(values) { are_sums(values, @model, triples, add) }

  count = @range_count()
  if count == 1 {
    if not @accepts_in_parallel(triples) { return none }
    return @fill(triples, add) catch _ { return none }
  }

  var values = placeholders_in_parallel(triples, @slot_count)
  bounds = equal_parts(@slot_count, count)
  are_filled = parallel.map_parts(edit values, bounds, (range, edit part) => {
    invariant if E is nothing and has_triples(@model, triples) {
      every slot in 0..bounds[range] {
        identical(values[slot], slot_sum(@model, triples, slot, triples.size, add))
      }
    }

    @refill_range(bounds[range], edit part, triples, add)
  })

  if are_filled.has(false) { return none }
  prove every index, triple in triples { is_in_place(@model, triple, index) } by {
    prove are_filled[part_of(bounds, @model.slots[index])]
  }

  values
}

fn Routes.accepts_in_parallel<W: Word, T>(self, triples: [Triple<T>]) -> Bool {
  proved require triples.size == @model.slots.size
  claim if result { has_triples(@model, triples) }

  are_accepted = parallel.filled_by(@batches.size, batch => @accepts_batch(batch, triples))
  prove every index, triple in triples {
    if are_accepted[index / batch_size] { is_in_place(@model, triple, index) }
  }

  not are_accepted.has(false)
}

fn Routes.accepts_batch<W: Word, T>(self, batch: Int, triples: [Triple<T>]) -> Bool {
  proved require triples.size == @model.slots.size, 0 <= batch < @batches.size
  claim result == are_in_place(@model, triples, batch * batch_size, (batch + 1) * batch_size)

  @check_batch(batch, triples) catch _ { return false }
  true
}

// Fills the slots from `low` on. Returns false if one of their triples has moved, or `add` fails.
fn Routes.refill_range<W: Word, T: Owned + Copy, E>(
  self,
  low: Size,
  edit values: [T],
  triples: [Triple<T>],
  add: fn(T, T) -> T fails E,
) -> Bool {
  proved require triples.size == @model.slots.size, low + values.size <= @slot_count
  claim if result {
    are_in_place_for(@model, triples, triples.size, low, low + values.size)
  }

  claim if E is nothing and has_triples(@model, triples) {
    every at, value in values {
      identical(value, slot_sum(@model, triples, low + at, triples.size, add))
    }
  }

  for batch, BatchRoutes { blocks, first_slot, last_slot, .. } in @batches {
    invariant if E is nothing {
      are_partial_sums(values, low, @model, triples, min(batch * batch_size, triples.size), add)
    }

    if last_slot < low or first_slot >= low + values.size {
      spec end = min((batch + 1) * batch_size, triples.size)

      proof if E is nothing {
        others_add_nothing(values, low, @model, triples, batch * batch_size, end, add)
      }

      continue
    }

    for block in 0..blocks.size {
      invariant are_in_place_for(
        @model,
        triples,
        batch * batch_size + block * block_size,
        low,
        low + values.size,
      )
      invariant if E is nothing {
        are_partial_sums(
          values,
          low,
          @model,
          triples,
          min(batch * batch_size + block * block_size, triples.size),
          add,
        )
      }

      Leg { first, base, routes } = @leg(batch, block, triples.size)
      for at, triple in triples[first..first + routes.size] {
        invariant are_in_place_for(@model, triples, first + at, low, low + values.size)
        invariant if E is nothing {
          are_partial_sums(values, low, @model, triples, first + at, add)
        }

        triples.prefetch(first + at + triples_ahead)
        route = routes[at].plus(base)
        proof target_has_both(@model, first + at, route.target)
        place = slot_of(route.target) - low
        if 0 <= place < values.size {
          if has_moved(triple, route) { return false }
          put(edit values[place], triple.value, is_repeat(route.target), add) catch _ {
            return false
          }
        }
      }
    }
  }

  true
}

// Ranges come in groups of this many, so that two or four cores get equal shares.
const ranges_per_group = 4

// If a range is this many times as wide as a batch's reach, only one batch in this many is in two.
const reaches_per_range = 8

// A batch is read once for each range that it reaches. So there are only as many groups as keep
// that extra reading small. If a batch reaches further than even one group's ranges are wide, the
// slots aren't divided at all.
fn Routes.range_count(self) -> PartCount {
  total = @batches.sum(batch => i128(batch.last_slot) - batch.first_slot + 1)
  reach = total / max(@batches.size, 1)
  reaches = Int(@slot_count / max(reach, 1))
  if reaches < ranges_per_group { return 1 }

  groups = reaches / (reaches_per_range * ranges_per_group)
  ranges_per_group * groups.clamp(1, max_parts / ranges_per_group)
}

spec fn Route.is_for(self, model: Slotting, index: Int) -> Bool {
  @row.unpack() == model.row_of(index)
    and @column.unpack() == model.column_of(index)
    and @target.unpack() == model.target_of(index)
}

// Nothing in it is negative, so a word can hold the difference between two such routes.
spec fn Route.is_natural(self) -> Bool {
  @row.unpack() >= 0 and @column.unpack() >= 0 and @target.unpack() >= 0
}

// Added to `base`, this is the route of the triple at `index`.
spec fn Route.is_from(self, base: Route<W>, model: Slotting, index: Int) -> Bool {
  base.row.unpack() + @row.unpack() == model.row_of(index)
    and base.column.unpack() + @column.unpack() == model.column_of(index)
    and base.target.unpack() + @target.unpack() == model.target_of(index)
}

spec fn Route.leads_to(self, base: Route<W>, whole: Route<W>) -> Bool {
  base.row.unpack() + @row.unpack() == whole.row.unpack()
    and base.column.unpack() + @column.unpack() == whole.column.unpack()
    and base.target.unpack() + @target.unpack() == whole.target.unpack()
}

spec fn Block.gives(self, kept: [Route<W>], at: Int, route: Route<W>) -> Bool {
  0 <= @start + at < kept.size and kept[@start + at].leads_to(@base, route)
}

spec fn Leg.is_for(self, model: Slotting) -> Bool {
  every at, route in @routes { route.is_from(@base, model, @first + at) }
}

spec fn BatchRoutes.is_batch_of(self, model: Slotting, batch: Int) -> Bool {
  opaque

  require batch >= 0
  claim if result {
    @blocks.size == min(batch_size, model.slots.size - batch * batch_size).ceil_div(block_size)
  }

  first = batch * batch_size
  size = min(batch_size, model.slots.size - first)
  @blocks.size == size.ceil_div(block_size) and every index in first..first + size {
    block = @blocks[(index - first) / block_size]
    at = block.start + (index - first) % block_size
    @first_slot <= model.slots[index] <= @last_slot
      and at < @routes.size
      and @routes[at].is_from(block.base, model, index)
  }
}
