// Assembly has two halves. The first sorts the triples' positions to find each one's slot, and the
// second puts the values there.

part of csr

// The triple at `index` in the list has a position that the shape doesn't.
pub data TripleOutside { index: Int, row: Int, column: Int, shape: Shape }

TripleOutside is Shown {
  fn text(self) -> Text {
    "triple {@index} is at ({@row}, {@column}), outside a {@shape} matrix"
  }
}

// The first way in which some triples differ from those that a plan was made for.
pub type PlanMismatch = triple_count(planned: Size, given: Size) | moved(index: Int)

PlanMismatch is Shown {
  fn text(self) -> Text {
    match self {
      :triple_count(planned, given) => {
        "the plan is for {count_of(planned, "triple")}, but was given {given}"
      }
      :moved(index) => "triple {index} isn't at the position that the plan was made for"
    }
  }
}

// Remembers where each triple in a list goes, so that new values can be assembled without sorting.
// It holds no values, so one plan serves any value type and any addition.
pub type Plan { pattern: Frozen<Pattern>, triple_count: Size, routing: Routing }
  claim @routing.model().slots.size == @triple_count and @pattern.has_slots_of(@routing.model())

type Routing = narrow(Router<i32>) | wide(Router<Int>)

// Each kind keeps the triples' positions whole, since a hash could let a changed one through.
type Router<W: Word> = direct(Routes<W>) | staged(Stages<W>)

// Builds a matrix from triples in any order. Those that share a position are combined in the order
// given, so values a, b and c become add(add(a, b), c).
pub fn Matrix.assemble<T: Owned + Copy, E>(
  shape: Shape,
  triples: [Triple<T>],
  add: fn(T, T) -> T fails E,
) -> Matrix<T> fails TripleOutside | E {
  claim if E is nothing {
    fails == any triple in triples { is_outside(triple, shape) }
  }

  claim if E is nothing and succeeds {
    result.shape() == shape and is_assembled(result, triples, add)
  }

  plan = Plan.new(shape, triples)
  matrix = plan.with_values(match plan.routing {
    :narrow(router) => router.fill(triples, add)
    :wide(router) => router.fill(triples, add)
  })

  proof if E is nothing { sums_are_entries(matrix, plan.routing.model(), triples, add) }
  matrix
}

// As `assemble`, on all cores.
pub fn Matrix.assemble_in_parallel<T: Owned + Copy, E>(
  shape: Shape,
  triples: [Triple<T>],
  add: pure fn(T, T) -> T fails E,
) -> Matrix<T> fails TripleOutside | E {
  claim if E is nothing {
    fails == any triple in triples { is_outside(triple, shape) }
  }

  claim if E is nothing and succeeds {
    result.shape() == shape and is_assembled(result, triples, add)
  }

  tested claim same as Matrix.assemble

  Plan.new_in_parallel(shape, triples).try_in_parallel(triples, add)
    else Matrix.assemble(shape, triples, add)
}

// Makes a plan for the triples' positions. Their values are ignored.
pub fn Plan.new<T>(shape: Shape, triples: [Triple<T>]) -> Plan fails TripleOutside {
  claim fails == any triple in triples { is_outside(triple, shape) }
  claim if succeeds { result.pattern.shape == shape and result.is_for(triples) }

  if fits_i32(shape.rows, shape.columns, triples.size) {
    (pattern, router) = sort_positions(shape, positions_of<T, i32>(shape, triples))
    Plan { pattern, triple_count: triples.size, routing: :narrow(router) }
  } else {
    (pattern, router) = sort_positions(shape, positions_of<T, Int>(shape, triples))
    Plan { pattern, triple_count: triples.size, routing: :wide(router) }
  }
}

// As `Plan.new`, on all cores.
pub fn Plan.new_in_parallel<T>(shape: Shape, triples: [Triple<T>]) -> Plan fails TripleOutside {
  claim fails == any triple in triples { is_outside(triple, shape) }
  claim if succeeds { result.pattern.shape == shape and result.is_for(triples) }
  tested claim same as Plan.new

  if fits_i32(shape.rows, shape.columns, triples.size) {
    (pattern, router) = sort_positions(shape, positions_in_parallel<T, i32>(shape, triples))
    Plan { pattern, triple_count: triples.size, routing: :narrow(router) }
  } else {
    (pattern, router) = sort_positions(shape, positions_in_parallel<T, Int>(shape, triples))
    Plan { pattern, triple_count: triples.size, routing: :wide(router) }
  }
}

// Returns what `Matrix.assemble` would, in time proportional to the number of triples. They must
// have the positions that the plan was made for, in the same order. If they don't, this fails
// before it calls `add`.
pub fn Plan.refill<T: Owned + Copy, E>(
  self,
  triples: [Triple<T>],
  add: fn(T, T) -> T fails E,
) -> Matrix<T> fails PlanMismatch | E {
  claim if E is nothing { succeeds == @is_for(triples) }
  claim if E is nothing and succeeds {
    result.shape() == @pattern.shape and is_assembled(result, triples, add)
  }

  @check_count(triples.size)
  matrix = @with_values(match @routing {
    :narrow(router) => router.refill(triples, add)
    :wide(router) => router.refill(triples, add)
  })

  proof if E is nothing { sums_are_entries(matrix, @routing.model(), triples, add) }
  matrix
}

// As `refill`, on all cores. It checks the positions as it goes, so it may call `add` and then find
// that a triple has moved.
pub fn Plan.refill_in_parallel<T: Owned + Copy, E>(
  self,
  triples: [Triple<T>],
  add: pure fn(T, T) -> T fails E,
) -> Matrix<T> fails PlanMismatch | E {
  claim if E is nothing { succeeds == @is_for(triples) }
  claim if E is nothing and succeeds {
    result.shape() == @pattern.shape and is_assembled(result, triples, add)
  }

  tested claim same as Plan.refill

  @check_count(triples.size)
  @try_in_parallel(triples, add) else @refill(triples, add)
}

// Returns none if anything fails. The cores don't meet failures in the order of the triples, so the
// caller then repeats the work in order, to find the one to report.
fn Plan.try_in_parallel<T: Owned + Copy, E>(
  self,
  triples: [Triple<T>],
  add: pure fn(T, T) -> T fails E,
) -> Matrix<T>? {
  require triples.size == @triple_count
  claim if E is nothing and result is some(matrix) {
    @is_for(triples) and matrix.shape() == @pattern.shape and is_assembled(matrix, triples, add)
  }

  values = try match @routing {
    :narrow(:direct(routes)) => routes.refill_in_parallel(triples, add)
    :narrow(:staged(stages)) => stages.refill_in_parallel(triples, add)
    :wide(:direct(routes)) => routes.refill_in_parallel(triples, add)
    :wide(:staged(stages)) => stages.refill_in_parallel(triples, add)
  }

  matrix = @with_values(values)
  proof if E is nothing { sums_are_entries(matrix, @routing.model(), triples, add) }
  matrix
}

fn Plan.with_values<T: Owned>(self, take slot_values: List<T>) -> Matrix<T> {
  require slot_values.size == @pattern.columns.size

  Matrix { pattern: @pattern, slot_values }
}

fn Plan.check_count(self, given: Size) fails PlanMismatch {
  if given != @triple_count { fail :triple_count(planned: @triple_count, given) }
}

// How many triples ahead to prefetch, as the processor doesn't look far enough by itself.
const triples_ahead = 256

fn positions_of<T, W: Word>(shape: Shape, triples: [Triple<T>]) -> List<Position<W>>
    fails TripleOutside {
  proved require max(shape.rows, shape.columns) <= W.largest()
  claim fails == any triple in triples { is_outside(triple, shape) }
  claim if succeeds { are_positions(result, triples) }

  var positions = List.filled(triples.size, Position { row: W.pack(0), column: W.pack(0) })
  copy_positions(shape, triples, 0, edit positions)
  positions
}

// A proof can't follow a parallel pass that fails. So each pass here says whether it succeeded, and
// if one didn't, the ordinary code finds the failure.
fn positions_in_parallel<T, W: Word>(shape: Shape, triples: [Triple<T>]) -> List<Position<W>>
    fails TripleOutside {
  proved require max(shape.rows, shape.columns) <= W.largest()
  claim fails == any triple in triples { is_outside(triple, shape) }
  claim if succeeds { are_positions(result, triples) }

  var positions = List.filled(triples.size, Position { row: W.pack(0), column: W.pack(0) })
  var are_inside = List.filled(triples.size.ceil_div(slots_per_chunk), false)
  parallel.each_index(are_inside.size, chunk => {
    invariant every index in 0..min(chunk * slots_per_chunk, triples.size) {
      if are_inside[index / slots_per_chunk] {
        is_at(triples[index], positions[index]) and not is_outside(triples[index], shape)
      }
    }

    are_inside[chunk] = {
      copy_positions(
        shape,
        triples,
        chunk * slots_per_chunk,
        edit positions.chunk_up_to(chunk, slots_per_chunk),
      )
      true
    } catch _ {
      false
    }
  })

  if are_inside.has(false) { positions_of<T, W>(shape, triples) } else { positions }
}

// Fills `positions` from the triples at `first` and after.
fn copy_positions<T, W: Word>(
  shape: Shape,
  triples: [Triple<T>],
  first: Int,
  edit positions: [Position<W>],
) fails TripleOutside {
  require 0 <= first <= triples.size - positions.size
  proved require max(shape.rows, shape.columns) <= W.largest()
  claim succeeds
    == every index in first..first + positions.size { not is_outside(triples[index], shape) }
  claim if succeeds {
    every at, position in positions { is_at(triples[first + at], position) }
  }

  for at, Triple { row, column, .. } in triples[first..first + positions.size] {
    triples.prefetch(first + at + triples_ahead)
    if not shape.has(row, column) { fail TripleOutside { index: first + at, row, column, shape } }
    positions[at] = Position { row: W.pack(row), column: W.pack(column) }
  }
}

fn sort_positions<W: Word>(
  shape: Shape,
  take given: List<Position<W>>,
) -> (Frozen<Pattern>, Router<W>) {
  proved require every position in given {
    shape.has(position.row.unpack(), position.column.unpack())
  }

  proved require 2 * given.size <= W.largest()
  claim result.0.shape == shape and result.0.has_slots_of(result.1.model())
  claim result.1.model().is_valid() and slots.has_positions(result.1.model(), old given)

  positions = Buckets.new(shape.rows, given)
  sorted = Slots.new(positions)
  offsets = sorted.offsets(positions)
  router = Router.new(positions, sorted)
  columns = sorted.columns()
  prove every slot, first in sorted.model.firsts {
    0 <= sorted.model.rows[slot] < shape.rows and sorted.model.columns[slot] < shape.columns
  } by {
    prove sorted.model.rows[slot] == (old given)[first].row.unpack()
  }

  proof slots_make_a_pattern(sorted.model, shape, offsets, columns)
  (Frozen.of(Pattern.new(shape, offsets, columns)), router)
}

fn Router.new(take positions: Buckets<W>, sorted: Slots<W>) -> Router<W> {
  proved require is_sorted(positions, sorted)
  claim identical(result.model(), sorted.model)

  has_few_repeats = sorted.count() > positions.cells.size / 4 * 3
  if has_few_repeats and positions.are_scattered() {
    :staged(Stages.new(positions, sorted))
  } else {
    :direct(Routes.new(positions, sorted))
  }
}

// This is for the very triples that the plan was made from, which need no check.
fn Router.fill<W: Word, T: Owned + Copy, E>(
  self,
  triples: [Triple<T>],
  add: fn(T, T) -> T fails E,
) -> List<T> fails E {
  proved require has_triples(@model(), triples)
  claim if succeeds { result.size == @model().rows.size }
  claim if E is nothing and succeeds { are_sums(result, @model(), triples, add) }

  match self {
    :direct(routes) => routes.fill(triples, add)
    :staged(stages) => {
      staged = stages.stage(triples) catch _ { never }
      stages.fill(staged, triples, add)
    }
  }
}

fn Router.refill<W: Word, T: Owned + Copy, E>(
  self,
  triples: [Triple<T>],
  add: fn(T, T) -> T fails E,
) -> List<T> fails PlanMismatch | E {
  proved require triples.size == @model().slots.size
  claim if succeeds {
    has_triples(@model(), triples) and result.size == @model().rows.size
  }

  claim if E is nothing and has_triples(@model(), triples) {
    succeeds and are_sums(result, @model(), triples, add)
  }

  match self {
    :direct(routes) => {
      routes.check(triples)
      routes.fill(triples, add)
    }
    :staged(stages) => stages.fill(stages.stage(triples), triples, add)
  }
}

// This doesn't call `Shape.has`, so that a slip there can't hide behind the claims.
pub spec fn is_outside<T>(triple: Triple<T>, shape: Shape) -> Bool {
  min(triple.row, triple.column) < 0 or triple.row >= shape.rows or triple.column >= shape.columns
}

// The triples have exactly the positions that the plan was made for, in the same order.
pub spec fn Plan.is_for<T>(self, triples: [Triple<T>]) -> Bool {
  has_triples(@routing.model(), triples)
}

spec fn Routing.model(self) -> Slotting {
  match self {
    :narrow(router) => router.model()
    :wide(router) => router.model()
  }
}

spec fn Router.model(self) -> Slotting {
  match self {
    :direct(routes) => routes.model
    :staged(stages) => stages.model
  }
}

// At every position, the matrix has just what the triples there combine to.
pub spec fn is_assembled<T: Owned>(
  matrix: Matrix<T>,
  triples: [Triple<T>],
  add: fn(T, T) -> T,
) -> Bool {
  every row: Int, column: Int {
    identical(matrix.entry(row, column), combined(triples, row, column, add))
  }
}

// Adds up the values at one position, in the order given. It's none if there aren't any.
pub spec fn combined<T>(triples: [Triple<T>], row: Int, column: Int, add: fn(T, T) -> T) -> T? {
  last = triples.last() else return none
  earlier = combined(triples[..triples.size - 1], row, column, add)
  if last.row != row or last.column != column { return earlier }
  if earlier is some(sum) { add(sum, last.value) } else { last.value }
}
