// Assembly has two halves. The first sorts the triples' positions to find each one's slot, and the
// second puts the values there.

part of csr

// The triple at `index` in the list has a position that the shape doesn't.
pub data TripleOutside { index: Int, row: Int, column: Int, shape: Shape }

TripleOutside is Shown {
  fn text(self) -> Text {
    "triple {@index} is at ({@row}, {@column}), outside a {@shape} matrix"
  }
}

// The first way in which some triples differ from those that a plan was made for.
pub type PlanMismatch = triple_count(planned: Size, given: Size) | moved(index: Int)

PlanMismatch is Shown {
  fn text(self) -> Text {
    match self {
      :triple_count(planned, given) => {
        "the plan is for {planned.with_noun("triple", "triples")}, but was given {given}"
      }
      :moved(index) => "triple {index} isn't at the position that the plan was made for"
    }
  }
}

// Remembers where each triple in a list goes, so that new values can be assembled without sorting.
// It holds no values, so one plan serves any value type and any addition.
pub type Plan { pattern: Frozen<Pattern>, triple_count: Size, routing: Routing }
  tested claim are_routes(@routing.listed(), @triple_count, @pattern)
  tested claim @routing.is_sized_for(@triple_count, @pattern.columns.size)

type Routing = narrow(Router<i32>) | wide(Router<Int>)

// Each kind keeps the triples' positions whole, since a hash could let a changed one through.
type Router<W: Word> = direct(Routes<W>) | staged(Stages<W>)

// Builds a matrix from triples in any order. Those that share a position are combined in the order
// given, so values a, b and c become add(add(a, b), c).
pub fn Matrix.assemble<T: Owned + Copy, E>(
  shape: Shape,
  triples: [Triple<T>],
  add: fn(T, T) -> T fails E,
) -> Matrix<T> fails TripleOutside | E {
  claim if E is nothing {
    fails == any triple in triples { is_outside(triple, shape) }
  }

  tested claim if E is nothing and succeeds {
    result.shape() == shape and is_assembled(result, triples, add)
  }

  plan = Plan.new(shape, triples)
  plan.with_values(match plan.routing {
    :narrow(router) => router.fill(triples, add)
    :wide(router) => router.fill(triples, add)
  })
}

// Makes a plan for the triples' positions. Their values are ignored.
pub fn Plan.new<T>(shape: Shape, triples: [Triple<T>]) -> Plan fails TripleOutside {
  claim fails == any triple in triples { is_outside(triple, shape) }
  tested claim if succeeds { result.pattern.shape == shape and result.is_for(triples) }

  if buckets.fits_i32(shape.rows, shape.columns, triples.size) {
    Plan.sorting<i32>(
      shape,
      triples.size,
      Routing.narrow,
      (inside, edit all) => copy_positions(inside, triples, 0, edit all),
    )
  } else {
    Plan.sorting<Int>(
      shape,
      triples.size,
      Routing.wide,
      (inside, edit all) => copy_positions(inside, triples, 0, edit all),
    )
  }
}

// Returns what `Matrix.assemble` would, in time proportional to the number of triples. They must
// have the positions that the plan was made for, in the same order. If they don't, this fails
// before it calls `add`.
pub fn Plan.refill<T: Owned + Copy, E>(
  self,
  triples: [Triple<T>],
  add: fn(T, T) -> T fails E,
) -> Matrix<T> fails PlanMismatch | E {
  tested claim if E is nothing { succeeds == @is_for(triples) }
  tested claim if E is nothing and succeeds {
    result.shape() == @pattern.shape and is_assembled(result, triples, add)
  }

  @check_count(triples.size)
  @with_values(match @routing {
    :narrow(router) => router.refill(triples, add)
    :wide(router) => router.refill(triples, add)
  })
}

fn Plan.with_values<T: Owned>(self, take slot_values: List<T>) -> Matrix<T> {
  require slot_values.size == @pattern.columns.size

  Matrix { pattern: @pattern, slot_values }
}

fn Plan.check_count(self, given: Size) fails PlanMismatch {
  if given != @triple_count { fail :triple_count(planned: @triple_count, given) }
}

// How many triples ahead to prefetch, as the processor doesn't look far enough by itself.
const triples_ahead = 256

// Fills `positions` from the triples at `first` and after.
fn copy_positions<T, W: Word>(
  shape: Shape,
  triples: [Triple<T>],
  first: Int,
  edit positions: [Position<W>],
) fails TripleOutside {
  for at, Triple { row, column, .. } in triples[first..first + positions.size] {
    triples.prefetch(first + at + triples_ahead)
    if not shape.has(row, column) { fail TripleOutside { index: first + at, row, column, shape } }
    positions[at] = Position { row: W.pack(row), column: W.pack(column) }
  }
}

// `copy_all` fills in the triples' positions, or fails if one is outside the shape that it gets.
fn Plan.sorting<W: Word>(
  shape: Shape,
  triple_count: Size,
  routing_of: fn(take Router<W>) -> Routing,
  copy_all: fn(Shape, edit [Position<W>]) fails TripleOutside,
) -> Plan fails TripleOutside {
  var given = List.filled(triple_count, Position { row: W.pack(0), column: W.pack(0) })
  copy_all(shape, edit given)
  positions = Buckets.new(shape.rows, given)
  sorted = Slots.new(positions)
  offsets = sorted.offsets(positions)
  routing = routing_of(Router.new(positions, sorted))
  columns = sorted.columns()
  pattern = Pattern { shape, shifts: row_shifts(offsets, columns), offsets, columns }
  Plan { pattern: Frozen.of(pattern), triple_count, routing }
}

fn Router.new(take positions: Buckets<W>, sorted: Slots<W>) -> Router<W> {
  has_few_repeats = sorted.count() > positions.cells.size / 4 * 3
  if has_few_repeats and positions.are_scattered() {
    :staged(Stages.new(positions, sorted))
  } else {
    :direct(Routes.new(positions, sorted))
  }
}

// This is for the very triples that the plan was made from, which need no check.
fn Router.fill<W: Word, T: Owned + Copy, E>(
  self,
  triples: [Triple<T>],
  add: fn(T, T) -> T fails E,
) -> List<T> fails E {
  match self {
    :direct(routes) => routes.fill(triples, add)
    :staged(stages) => {
      staged = stages.stage(triples) catch _ { panic("a plan refused its own triples") }
      stages.fill(staged, triples, add)
    }
  }
}

fn Router.refill<W: Word, T: Owned + Copy, E>(
  self,
  triples: [Triple<T>],
  add: fn(T, T) -> T fails E,
) -> List<T> fails PlanMismatch | E {
  match self {
    :direct(routes) => {
      routes.check(triples)
      routes.fill(triples, add)
    }
    :staged(stages) => stages.fill(stages.stage(triples), triples, add)
  }
}

// This doesn't call `Shape.has`, so that a slip there can't hide behind the claims.
pub spec fn is_outside<T>(triple: Triple<T>, shape: Shape) -> Bool {
  min(triple.row, triple.column) < 0 or triple.row >= shape.rows or triple.column >= shape.columns
}

// The triples have exactly the positions that the plan was made for, in the same order.
pub spec fn Plan.is_for<T>(self, triples: [Triple<T>]) -> Bool {
  routes = @routing.listed()
  triples.size == routes.size and every i, triple in triples {
    triple.row == routes[i].row and triple.column == routes[i].column
  }
}

// The route of each triple, in the order given.
spec fn Routing.listed(self) -> List<Route<Int>> {
  match self {
    :narrow(:direct(routes)) => routes.listed()
    :narrow(:staged(stages)) => stages.listed()
    :wide(:direct(routes)) => routes.listed()
    :wide(:staged(stages)) => stages.listed()
  }
}

// What a router keeps beside its routes agrees with them, and with these counts.
spec fn Routing.is_sized_for(self, triple_count: Size, slot_count: Size) -> Bool {
  match self {
    :narrow(:direct(routes)) => routes.is_sized_for(triple_count, slot_count)
    :narrow(:staged(stages)) => stages.is_sized_for(triple_count, slot_count)
    :wide(:direct(routes)) => routes.is_sized_for(triple_count, slot_count)
    :wide(:staged(stages)) => stages.is_sized_for(triple_count, slot_count)
  }
}

// Each triple goes to the slot at its position. The first to get there starts it, and none is left
// empty.
spec fn are_routes(routes: [Route<Int>], count: Int, pattern: Pattern) -> Bool {
  routes.size == count
    and routes.count(route => not is_repeat(route.target)) == pattern.columns.size
    and every index, route in routes {
      slot = slot_of(route.target)
      slot >= 0
        and pattern.slot_at(route.row, route.column) == slot
        and is_repeat(route.target) == routes[..index].any(other => slot_of(other.target) == slot)
    }
}

// At every position, the matrix has just what the triples there combine to.
pub spec fn is_assembled<T: Owned>(
  matrix: Matrix<T>,
  triples: [Triple<T>],
  add: fn(T, T) -> T,
) -> Bool {
  every row: Int, column: Int {
    identical(matrix.entry(row, column), combined(triples, row, column, add))
  }
}

// Adds up the values at one position, in the order given. It's none if there aren't any.
pub spec fn combined<T>(triples: [Triple<T>], row: Int, column: Int, add: fn(T, T) -> T) -> T? {
  last = triples.last() else return none
  earlier = combined(triples[..triples.size - 1], row, column, add)
  if last.row != row or last.column != column { return earlier }
  if earlier is some(sum) { add(sum, last.value) } else { last.value }
}
