// The two jobs that the package is tuned on. Run `load solver` or `load analyst`, then optionally a
// number of repeats, and then `parallel` to use the calls whose names end in `_in_parallel`. It
// prints a fingerprint of each answer, and logs the time in each call.

import csr { Matrix, Plan, Shape, Triple }
import random

fn plus(a: F64, b: F64) -> F64 { a + b }
fn times(a: F64, b: F64) -> F64 { a * b }

// A real caller would just use one or the other of each pair.
type Calls { in_parallel: Bool }

fn Calls.assemble(self, shape: Shape, triples: [Triple<F64>]) -> Matrix<F64> {
  if @in_parallel { return Matrix.assemble_in_parallel(shape, triples, plus) }
  Matrix.assemble(shape, triples, plus)
}

fn Calls.plan(self, shape: Shape, triples: [Triple<F64>]) -> Plan {
  if @in_parallel { Plan.new_in_parallel(shape, triples) } else { Plan.new(shape, triples) }
}

fn Calls.refill(self, plan: Plan, triples: [Triple<F64>]) -> Matrix<F64> {
  if @in_parallel { plan.refill_in_parallel(triples, plus) } else { plan.refill(triples, plus) }
}

fn Calls.transposed(self, matrix: Matrix<F64>) -> Matrix<F64> {
  if @in_parallel { matrix.transposed_in_parallel() } else { matrix.transposed() }
}

fn Calls.select_rows(self, matrix: Matrix<F64>, rows: [Int]) -> Matrix<F64> {
  if @in_parallel { matrix.select_rows_in_parallel(rows) } else { matrix.select_rows(rows) }
}

fn Calls.select_columns(self, matrix: Matrix<F64>, columns: [Int]) -> Matrix<F64> {
  if @in_parallel { return matrix.select_columns_in_parallel(columns) }
  matrix.select_columns(columns)
}

fn Calls.submatrix(self, matrix: Matrix<F64>, top: Int, left: Int, block: Shape) -> Matrix<F64> {
  if @in_parallel { return matrix.submatrix_in_parallel(top, left, block) }
  matrix.submatrix(top, left, block)
}

fn Calls.stack_horizontally(self, blocks: [Matrix<F64>]) -> Matrix<F64> {
  if @in_parallel { return Matrix.stack_horizontally_in_parallel(blocks) }
  Matrix.stack_horizontally(blocks)
}

fn Calls.stack_vertically(self, blocks: [Matrix<F64>]) -> Matrix<F64> {
  if @in_parallel { return Matrix.stack_vertically_in_parallel(blocks) }
  Matrix.stack_vertically(blocks)
}

fn Calls.multiply(self, left: Matrix<F64>, right: Matrix<F64>) -> Matrix<F64> {
  if @in_parallel { return left.multiply_in_parallel(right, plus, times) }
  left.multiply(right, plus, times)
}

fn Calls.multiply_vector(self, matrix: Matrix<F64>, vector: [F64]) -> List<F64> {
  if @in_parallel {
    return matrix.multiply_vector_in_parallel(vector, 0.0, plus, times)
  }

  matrix.multiply_vector(vector, 0.0, plus, times)
}

type Stopwatch { totals: Map<Text, Duration> = Map() }

fn Stopwatch.time<R, E>(edit self, label: Str, work: fn() -> R fails E) -> R fails E {
  start = Clock.monotonic()
  answer = work()
  @totals.get_or_insert(label, 0s) += Clock.monotonic() - start
  answer
}

fn Stopwatch.report(self, repeats: Int) {
  var all = 0s
  for label, total in @totals {
    Log.line("{label} {(total / repeats).ms()} ms")
    all += total
  }

  Log.line("all calls {(all / repeats).ms()} ms")
}

// Samples the entries, so that builds can be compared without slowing the job down.
fn print_fingerprint(name: Str, matrix: Matrix<F64>) {
  var sum = 0.0
  for slot in 0..matrix.entry_count() by 997 {
    sum += matrix.values()[slot] * F64(matrix.columns()[slot] % 13 + 1)
  }

  Console.print("{name}: {matrix.shape()}, {matrix.entry_count()} entries, {sum}")
}

const side = 70
const nodes = side * side * side

fn node_at(x: Int, y: Int, z: Int) -> Int { (z * side + y) * side + x }

// Each brick couples its eight corners.
fn brick_triples() -> List<Triple<F64>> {
  var triples = List<Triple<F64>>()
  triples.reserve_exact(64 * (side - 1).pow(3))
  for z in 0..side - 1 {
    for y in 0..side - 1 {
      for x in 0..side - 1 {
        corners = List.filled_by(8, k => node_at(x + k % 2, y + k / 2 % 2, z + k / 4))
        for row in corners {
          for column in corners {
            triples.push(Triple { row, column, value: if row == column { 0.07 } else { -0.01 } })
          }
        }
      }
    }
  }

  triples
}

// Sends each node to the one that stands for it in a mesh with half as many on each side.
fn coarsening() -> Matrix<F64> {
  half = side / 2
  triples = List.filled_by(nodes, node => {
    (x, y, z) = (node % side, node / side % side, node / (side * side))
    Triple { row: node, column: (z / 2 * half + y / 2) * half + x / 2, value: 1.0 }
  })

  Matrix.assemble(Shape { rows: nodes, columns: nodes / 8 }, triples, plus)
}

fn change_values(edit triples: [Triple<F64>], round: Int) {
  for index, edit triple in triples { triple.value += F64((index + round) & 7) * 0.0001 }
}

// Returns the last round's matrix.
fn solve_rounds(calls: Calls, edit watch: Stopwatch) -> Matrix<F64> {
  shape = Shape { rows: nodes, columns: nodes }
  var triples = brick_triples()
  var matrix = watch.time("assemble", () => calls.assemble(shape, triples))
  print_fingerprint("assembled", matrix)

  plan = watch.time("plan", () => calls.plan(shape, triples))
  free_nodes = List.filled_by(nodes, node => node).filter(node => node % side != 0)
  for round in 0..20 {
    change_values(edit triples, round)
    matrix = watch.time("refill", () => calls.refill(plan, triples))
    free_rows = watch.time("select_rows", () => calls.select_rows(matrix, free_nodes))
    free = watch.time("select_columns", () => calls.select_columns(free_rows, free_nodes))

    var vector = List.filled_by(free_nodes.size, i => F64(i % 10))
    for _ in 0..10 {
      vector = watch.time("multiply_vector", () => calls.multiply_vector(free, vector))
    }

    Console.print("round {round}: {vector.sum()}")
  }

  matrix
}

fn solver(calls: Calls, edit watch: Stopwatch) {
  matrix = solve_rounds(calls, edit watch)
  print_fingerprint("squared", watch.time("square", () => calls.multiply(matrix, matrix)))

  p = coarsening()
  coarse = watch.time("coarsen", () => {
    calls.multiply(calls.multiply(calls.transposed(p), matrix), p)
  })

  print_fingerprint("coarse", coarse)

  stacked = watch.time("stack", () => {
    top = calls.stack_horizontally([matrix, matrix])
    bottom = calls.stack_horizontally([matrix, matrix])
    calls.stack_vertically([top, bottom])
  })

  for top in [0, nodes] {
    for left in [0, nodes] {
      block = watch.time("submatrix", () => calls.submatrix(stacked, top, left, matrix.shape()))
      print_fingerprint("block", block)
    }
  }
}

const users = 1_000_000
const items = 100_000

// Squaring favors a few numbers, and the multiplication scatters those among the rest.
fn skewed(edit rng: random.Rng, count: Int) -> Int {
  fraction = rng.float()
  (fraction * fraction * F64(count)).to_int_clamped(0, count - 1) * 7919 % count
}

fn analyst(calls: Calls, edit watch: Stopwatch) {
  var rng = random.new(1)
  shape = Shape { rows: users, columns: items }
  var triples = List.filled_by(10_000_000, _ => {
    Triple { row: skewed(edit rng, users), column: skewed(edit rng, items), value: rng.float() }
  })

  var ratings = watch.time("assemble", () => calls.assemble(shape, triples))
  print_fingerprint("assembled", ratings)

  plan = watch.time("plan", () => calls.plan(shape, triples))
  for round in 0..5 {
    change_values(edit triples, round)
    ratings = watch.time("refill", () => calls.refill(plan, triples))
    print_fingerprint("round {round}", ratings)
  }

  by_item = watch.time("transposed", () => calls.transposed(ratings))
  print_fingerprint("transposed", by_item)

  wanted = List.filled_by(2000, _ => rng.below(items))
  chosen = watch.time("select_rows", () => calls.select_rows(by_item, wanted))
  print_fingerprint("related", watch.time("multiply", () => calls.multiply(chosen, ratings)))
}

fn main() -> u8 {
  args = Env.args()
  repeats = if args.get(1) is some(count) { count.to_int() else 0 } else { 1 }
  if args.is_empty() or repeats < 1 or (args[0] != "solver" and args[0] != "analyst") {
    Log.line("usage: load solver|analyst [REPEATS [parallel]]")
    return 2
  }

  calls = Calls { in_parallel: args.size > 2 and args[2] == "parallel" }
  var watch = Stopwatch {}
  for _ in 0..repeats {
    if args[0] == "solver" { solver(calls, edit watch) } else { analyst(calls, edit watch) }
  }

  watch.report(repeats)
  0
}
