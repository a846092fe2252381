// Makes matrices of many kinds, and compares every operation on them with the plain version.

import csr { Matrix, Plan, PlanMismatch, Shape, Triple }
import random
import ./plain { Table }

pub type Kind = scattered | skewed | crowded | long_rows | wide | banded | grid

pub data Sample { shape: Shape, triples: List<Triple<u64>> }

// Returns about `count` triples.
pub fn Sample.new(kind: Kind, count: Size, edit rng: random.Rng) -> Sample {
  side = count / 4 + 1 + rng.below(8)
  few = count.isqrt() / 2 + 1
  shape = match kind {
    :scattered | :skewed | :banded | :grid => Shape { rows: side, columns: side + rng.below(3) }
    :crowded => Shape { rows: few * 4, columns: few / 4 + 1 }
    :long_rows => Shape { rows: 3, columns: side * 8 }
    :wide => Shape { rows: side, columns: 1 << (30 + rng.below(26)) }
  }

  var triples = List<Triple<u64>>()
  step = rng.below(4)
  for index in 0..count {
    (row, column) = match kind {
      :scattered | :crowded | :long_rows => (rng.below(shape.rows), rng.below(shape.columns))
      :skewed => (rng.below(rng.below(side) + 1), rng.below(rng.below(side) + 1))
      :wide => (rng.below(side), shape.columns - 1 - rng.below(side) * (shape.columns / side))
      :banded => (index / 4, index / 4 * step + index % 4 * 3)
      :grid => (index / 4 + index % 2, index / 4 + index / 2 % 2 * few)
    }

    // A regular pattern gets a few flaws, which a shortcut for such patterns mustn't overlook.
    flaw = Int(rng.below(100) == 0)
    value = u64(rng.below(1 << 32))
    triples.push(Triple { row: row % shape.rows, column: (column + flaw) % shape.columns, value })
  }

  Sample { shape, triples }
}

// These are neither commutative nor associative.
fn plus(a: u64, b: u64) -> u64 { a *% 31 +% b }
fn times(a: u64, b: u64) -> u64 { (a +% 1) *% (b *% 2 +% 7) }

// Adds the number of the call to each answer, so that calls in another order give another matrix.
fn counted(edit calls: u64, answer: u64) -> u64 {
  calls += 1
  answer +% calls
}

fn check(label: Str, holds: Bool) {
  if not holds { panic("{label} differs from the plain version") }
}

// It has to equal the assembled matrix too, which shows that what a matrix caches is right.
fn check_same(label: Str, matrix: Matrix<u64>, table: Table<u64>) {
  check(label, Table.of(matrix) == table)
  check(label, matrix == Matrix.assemble(table.shape, table.entries, plus))
}

pub fn Sample.compare_everything(self, edit rng: random.Rng) {
  @compare_assembly(edit rng)
  matrix = Matrix.assemble(@shape, @triples, plus)
  compare_stacks(matrix)
  compare_extraction(matrix, edit rng)
  compare_map(matrix)
  for odds in [2, 200] { compare_filter(matrix, u64(odds)) }
  for other in @partners(matrix, edit rng) {
    compare_sum(matrix, other)
    compare_entrywise_product(matrix, other)
  }

  // The transpose of a wide matrix wouldn't fit in memory, and nor would a list for its columns.
  if @shape.columns < 1 << 30 {
    @compare_transposition()
    compare_vector_product(matrix)
    compare_renumbering(matrix, edit rng)
  }

  if @shape.rows <= @shape.columns {
    square = Shape { rows: @shape.rows, columns: @shape.rows }
    folded = @triples.map(triple => Triple { ..triple, column: triple.column % square.columns })
    left = Matrix.assemble(square, folded, plus)
    compare_product(left, matrix)

    // With few terms, a product does without its tables.
    compare_product(left.submatrix(0, 0, Shape { ..square, rows: square.rows / 8 }), matrix)
    compare_product(left.select_rows([rng.below(square.rows)]), matrix)
  } else {
    top = matrix.submatrix(0, 0, Shape { ..@shape, rows: 2 })
    compare_product(top, matrix.transposed())
  }
}

pub fn Sample.compare_assembly(self, edit rng: random.Rng) {
  var calls: u64 = 0
  table = plain.assemble(@shape, @triples, (a, b) => counted(edit calls, plus(a, b)))
  calls = 0
  matrix = Matrix.assemble(@shape, @triples, (a, b) => counted(edit calls, plus(a, b)))
  check_same("assemble", matrix, table)

  plan = Plan.new(@shape, @triples.map(triple => Triple { ..triple, value: 0 }))
  calls = 0
  check("refill", plan.refill(@triples, (a, b) => counted(edit calls, plus(a, b))) == matrix)
  check_failures("assemble", calls, (edit fuse) => {
    _ = Matrix.assemble(@shape, @triples, (a, b) => fuse.burn(plus(a, b)))
  })

  check_failures("refill", calls, (edit fuse) => {
    _ = plan.refill(@triples, (a, b) => fuse.burn(plus(a, b)))
  })

  @compare_parallel_assembly()
  if @triples.is_empty() { return }

  first = rng.below(@triples.size)
  expected = "{PlanMismatch.moved(first)}"

  // Two of these moves leave the low 32 bits as they were.
  for (down, right) in [(1 << 32, 0), (0, 1), (-1, 0), (0, -(1 << 32))] {
    var moved = copy @triples
    for index in [first, first + rng.below(moved.size - first)] {
      moved[index].row += down
      moved[index].column += right
    }

    check("a parallel refusal", refusal(() => plan.refill_in_parallel(moved, plus)) == expected)
    var fuse = Fuse { calls_left: 0 }
    refused = refusal(() => plan.refill(moved, (a, b) => fuse.burn(plus(a, b))))
    check("a refusal", refused == expected)
    check("a refused refill's number of calls", fuse.calls_left == 0)
  }
}

// Returns the message of a call's failure, or none if it succeeds.
fn refusal<R, E: Shown>(call: fn() -> R fails E) -> Text? {
  _ = call() catch e { return "{e}" }
  none
}

data Unlucky { answer: u64 }

// Fails on a few answers, with a failure that says which.
fn picky(answer: u64) -> u64 fails Unlucky {
  if answer % 101 == 0 { fail Unlucky { answer } }
  answer
}

fn picky_plus(a: u64, b: u64) -> u64 fails Unlucky { picky(plus(a, b)) }
fn picky_times(a: u64, b: u64) -> u64 fails Unlucky { picky(times(a, b)) }

// Lets some calls of the arithmetic through, and fails just the next one.
type Fuse { calls_left: Int }

data Blown {}

fn Fuse.burn(edit self, answer: u64) -> u64 fails Blown {
  @calls_left -= 1
  if @calls_left == -1 { fail Blown {} }
  answer
}

// `run` burns its fuse `calls` times if nothing fails. Whether the first, a middle or the last of
// those fails, it has to stop there and pass the failure on.
fn check_failures<E: Shown>(label: Str, calls: u64, run: fn(edit Fuse) fails E) {
  count = Int(calls)
  for passed in [0, count / 3, count / 2, max(count - 1, 0), count] {
    var fuse = Fuse { calls_left: passed }
    failure = refusal(() => run(edit fuse))
    check("{label}'s failure", failure == if passed < count { some("{Blown {}}") } else { none })
    check("{label}'s number of calls", fuse.calls_left == if passed < count { -1 } else { 0 })
  }
}

fn Sample.compare_parallel_assembly(self) {
  matrix = Matrix.assemble(@shape, @triples, plus)
  check("assemble_in_parallel", Matrix.assemble_in_parallel(@shape, @triples, plus) == matrix)
  plan = Plan.new_in_parallel(@shape, @triples)
  check("refill_in_parallel", plan.refill_in_parallel(@triples, plus) == matrix)

  expected = refusal(() => plain.assemble(@shape, @triples, picky_plus))
  check("a refill's failure", refusal(() => plan.refill(@triples, picky_plus)) == expected)
  check(
    "a parallel refill's failure",
    refusal(() => plan.refill_in_parallel(@triples, picky_plus)) == expected,
  )
  check(
    "a parallel assembly's failure",
    refusal(() => Matrix.assemble_in_parallel(@shape, @triples, picky_plus)) == expected,
  )

  half = Shape { ..@shape, rows: @shape.rows / 2 }
  check(
    "a parallel plan's failure",
    refusal(() => Plan.new_in_parallel(half, @triples)) == refusal(() => Plan.new(half, @triples)),
  )
}

pub fn Sample.compare_transposition(self) {
  matrix = Matrix.assemble(@shape, @triples, plus)
  check_same("transposed", matrix.transposed(), Table.of(matrix).transposed())
  check("transposed_in_parallel", matrix.transposed_in_parallel() == matrix.transposed())
}

fn compare_stacks(matrix: Matrix<u64>) {
  other = matrix.select_rows(List.filled_by(matrix.shape().rows, row => row / 2))
  (a, b) = (Table.of(matrix), Table.of(other))
  check_same("stack_vertically", Matrix.stack_vertically([matrix, other]), a.above(b))
  check_same("stack_horizontally", Matrix.stack_horizontally([matrix, other]), a.beside(b))
  check_same(
    "a parallel vertical stack",
    Matrix.stack_vertically_in_parallel([matrix, other]),
    a.above(b),
  )
  check_same(
    "a parallel horizontal stack",
    Matrix.stack_horizontally_in_parallel([matrix, other]),
    a.beside(b),
  )
}

fn compare_extraction(matrix: Matrix<u64>, edit rng: random.Rng) {
  table = Table.of(matrix)
  shape = table.shape
  (top, left) = (rng.below(shape.rows / 2 + 1), rng.below(shape.columns / 2 + 1))
  block = Shape { rows: shape.rows - top, columns: shape.columns - left - rng.below(left + 1) }
  cut = matrix.submatrix(top, left, block)
  check_same("submatrix", cut, table.submatrix(top, left, block))
  check("submatrix_in_parallel", matrix.submatrix_in_parallel(top, left, block) == cut)

  for rows in selections(List.filled_by(shape.rows, row => row), edit rng) {
    chosen = matrix.select_rows(rows)
    check_same("select_rows", chosen, table.select_rows(rows))
    check("select_rows_in_parallel", matrix.select_rows_in_parallel(rows) == chosen)
  }

  var used = matrix.columns().map(column => Int(column)).sorted()
  used.dedup()
  for columns in selections(used, edit rng) {
    chosen = matrix.select_columns(columns)
    check_same("select_columns", chosen, table.select_columns(columns))
    check("select_columns_in_parallel", matrix.select_columns_in_parallel(columns) == chosen)
  }
}

fn selections(all: [Int], edit rng: random.Rng) -> List<List<Int>> {
  with_repeats = List.filled_by(all.size, _ => all[rng.below(all.size)])
  [
    all.filter(_ => rng.below(200) != 0),
    all.filter(_ => rng.below(2) == 0),
    with_repeats.sorted(),
    with_repeats,
    with_repeats.first_items(3).list(),
  ]
}

fn compare_renumbering(matrix: Matrix<u64>, edit rng: random.Rng) {
  table = Table.of(matrix)
  width = 1 << 56
  for numbers in numberings(table.shape.columns, edit rng) {
    if table.first_collision(numbers) is some(collision) {
      expected = "{collision}"
      check("a collision", refusal(() => matrix.renumber_columns(numbers, width)) == expected)
      check(
        "a parallel collision",
        refusal(() => matrix.renumber_columns_in_parallel(numbers, width)) == expected,
      )
    } else {
      moved = matrix.renumber_columns(numbers, width)
      check_same("renumber_columns", moved, table.renumber_columns(numbers, width))
      check("a renumbering's twin", matrix.renumber_columns_in_parallel(numbers, width) == moved)
    }
  }
}

// The first keeps the columns' order, and most rows' shifts. The last two may repeat a number.
fn numberings(count: Size, edit rng: random.Rng) -> List<List<Int>> {
  var shuffled = List.filled_by(count, column => column * ((1 << 56) / count))
  rng.shuffle(edit shuffled)
  [
    List.filled_by(count, column => column + column / 50),
    shuffled,
    shuffled.map(number => if rng.below(50) == 0 { shuffled[rng.below(count)] } else { number }),
    List.filled_by(count, _ => rng.below(count / 8 + 1)),
  ]
}

pub fn compare_vector_product(matrix: Matrix<u64>) {
  vector = List.filled_by(matrix.shape().columns, column => u64(column))
  var calls: u64 = 0
  expected =
    Table.of(matrix).multiply_vector(vector, 5, plus, (a, b) => counted(edit calls, times(a, b)))
  calls = 0
  sums = matrix.multiply_vector(vector, u64(5), plus, (a, b) => counted(edit calls, times(a, b)))
  check("multiply_vector", sums == expected)

  check(
    "multiply_vector_in_parallel",
    matrix.multiply_vector_in_parallel(vector, u64(5), plus, times)
      == matrix.multiply_vector(vector, u64(5), plus, times),
  )

  check(
    "a parallel vector product's failure",
    refusal(() => matrix.multiply_vector_in_parallel(vector, u64(5), plus, picky_times))
      == refusal(() => matrix.multiply_vector(vector, u64(5), plus, picky_times)),
  )

  check(
    "a parallel vector product's failure to add",
    refusal(() => matrix.multiply_vector_in_parallel(vector, u64(5), picky_plus, times))
      == refusal(() => Table.of(matrix).multiply_vector(vector, 5, picky_plus, times)),
  )

  check_failures("a vector product's addition", calls, (edit fuse) => {
    _ = matrix.multiply_vector(vector, u64(5), (a, b) => fuse.burn(plus(a, b)), times)
  })

  check_failures("a vector product's multiplication", calls, (edit fuse) => {
    _ = matrix.multiply_vector(vector, u64(5), plus, (a, b) => fuse.burn(times(a, b)))
  })
}

fn compare_product(left: Matrix<u64>, right: Matrix<u64>) {
  (a, b) = (Table.of(left), Table.of(right))
  var calls: u64 = 0
  expected = a.multiply(b, plus, (x, y) => counted(edit calls, times(x, y)))
  calls = 0
  product = left.multiply(right, plus, (x, y) => counted(edit calls, times(x, y)))
  check_same("multiply", product, expected)

  check(
    "multiply_in_parallel",
    left.multiply_in_parallel(right, plus, times) == left.multiply(right, plus, times),
  )

  check(
    "a parallel product's failure",
    refusal(() => left.multiply_in_parallel(right, plus, picky_times))
      == refusal(() => left.multiply(right, plus, picky_times)),
  )

  check(
    "a parallel product's failure to add",
    refusal(() => left.multiply_in_parallel(right, picky_plus, times))
      == refusal(() => a.multiply(b, picky_plus, times)),
  )

  check_failures("a product's addition", calls - u64(product.entry_count()), (edit fuse) => {
    _ = left.multiply(right, (x, y) => fuse.burn(plus(x, y)), times)
  })

  check_failures("a product's multiplication", calls, (edit fuse) => {
    _ = left.multiply(right, plus, (x, y) => fuse.burn(times(x, y)))
  })
}

// Depends on each of its arguments, and on their order.
fn mixed(row: Int, column: Int, value: u64) -> u64 { plus(plus(u64(row), u64(column)), value) }

fn picky_mixed(row: Int, column: Int, value: u64) -> u64 fails Unlucky {
  picky(mixed(row, column, value))
}

fn compare_map(matrix: Matrix<u64>) {
  table = Table.of(matrix)
  var calls: u64 = 0
  expected = table.map((row, column, value) => counted(edit calls, mixed(row, column, value)))
  calls = 0
  mapped = matrix.map((row, column, value) => counted(edit calls, mixed(row, column, value)))
  check_same("map", mapped, expected)
  check_same("map_in_parallel", matrix.map_in_parallel(mixed), table.map(mixed))
  check(
    "a parallel map's failure",
    refusal(() => matrix.map_in_parallel(picky_mixed)) == refusal(() => table.map(picky_mixed)),
  )

  check_failures("a map", u64(matrix.entry_count()), (edit fuse) => {
    _ = matrix.map((_, _, value) => fuse.burn(value))
  })
}

// Returns matrices of the same shape, with all, some and none of the positions of `matrix`.
fn Sample.partners(self, matrix: Matrix<u64>, edit rng: random.Rng) -> List<Matrix<u64>> {
  moved = @triples.map(triple => Triple {
    ..triple,
    column: (triple.column + rng.below(2)) % @shape.columns,
  })

  [
    matrix.map(mixed),
    Matrix.assemble(@shape, moved[moved.size / 4..] + moved[..moved.size / 8], times),
    Matrix.assemble(@shape, List<Triple<u64>>(), plus),
  ]
}

fn compare_sum(left: Matrix<u64>, right: Matrix<u64>) {
  (a, b) = (Table.of(left), Table.of(right))
  var calls: u64 = 0
  expected = a.add(b, (x, y) => counted(edit calls, plus(x, y)))
  calls = 0
  check_same("add", left.add(right, (x, y) => counted(edit calls, plus(x, y))), expected)
  check_same("add_in_parallel", right.add_in_parallel(left, plus), b.add(a, plus))
  check("a sum's twin", left.add_in_parallel(right, plus) == left.add(right, plus))
  check(
    "a parallel sum's failure",
    refusal(() => left.add_in_parallel(right, picky_plus)) == refusal(() => a.add(b, picky_plus)),
  )

  check_failures("a sum", calls, (edit fuse) => {
    _ = left.add(right, (x, y) => fuse.burn(plus(x, y)))
  })
}

fn compare_entrywise_product(left: Matrix<u64>, right: Matrix<u64>) {
  (a, b) = (Table.of(left), Table.of(right))
  var calls: u64 = 0
  expected = a.multiply_entrywise(b, (x, y) => counted(edit calls, times(x, y)))
  calls = 0
  product = left.multiply_entrywise(right, (x, y) => counted(edit calls, times(x, y)))
  check_same("multiply_entrywise", product, expected)
  check_same(
    "multiply_entrywise_in_parallel",
    right.multiply_entrywise_in_parallel(left, times),
    b.multiply_entrywise(a, times),
  )

  check(
    "an entrywise product's twin",
    left.multiply_entrywise_in_parallel(right, times) == left.multiply_entrywise(right, times),
  )

  check(
    "a parallel entrywise product's failure",
    refusal(() => left.multiply_entrywise_in_parallel(right, picky_times))
      == refusal(() => a.multiply_entrywise(b, picky_times)),
  )

  check_failures("an entrywise product", u64(expected.entries.size), (edit fuse) => {
    _ = left.multiply_entrywise(right, (x, y) => fuse.burn(times(x, y)))
  })
}

// About one entry in `odds` is dropped.
fn compare_filter(matrix: Matrix<u64>, odds: u64) {
  table = Table.of(matrix)
  var calls: u64 = 0
  expected = table.filter((_, _, value) => counted(edit calls, value) % odds != 0)
  calls = 0
  check_same(
    "filter",
    matrix.filter((_, _, value) => counted(edit calls, value) % odds != 0),
    expected,
  )
  check_same(
    "filter_in_parallel",
    matrix.filter_in_parallel((row, column, value) => mixed(row, column, value) % odds != 0),
    table.filter((row, column, value) => mixed(row, column, value) % odds != 0),
  )

  check("a filter's twin", matrix.filter_in_parallel(is_even) == matrix.filter(is_even))
  check(
    "a parallel filter's failure",
    refusal(() => matrix.filter_in_parallel(is_picked)) == refusal(() => table.filter(is_picked)),
  )

  check_failures("a filter", u64(matrix.entry_count()), (edit fuse) => {
    _ = matrix.filter((_, _, value) => fuse.burn(value) % odds != 0)
  })
}

fn is_even(row: Int, column: Int, value: u64) -> Bool { mixed(row, column, value) % 2 == 0 }

fn is_picked(row: Int, column: Int, value: u64) -> Bool fails Unlucky {
  picky_mixed(row, column, value) % 2 == 0
}
