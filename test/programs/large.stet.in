// Runs each operation on millions of triples, checks its answer, and prints how long it took.

import csr { Matrix, Plan, Shape, Triple }
import random

const side = 1_000_000

fn plus(a: Int, b: Int) -> Int { a + b }
fn times(a: Int, b: Int) -> Int { a * b }

fn timed<R, E>(label: Str, work: fn() -> R fails E) -> R fails E {
  start = Clock.monotonic()
  answer = work()
  Console.print("  {label.pad_end(20)} {(Clock.monotonic() - start).ms()} ms")
  answer
}

fn check(label: Str, holds: Bool) {
  if not holds { panic("{label} gave a wrong answer") }
}

fn apply(matrix: Matrix<Int>, vector: [Int]) -> List<Int> {
  matrix.multiply_vector(vector, 0, plus, times)
}

// A mesh of squares, each of which couples its four corners, as in a finite element model.
fn mesh_triples(edit rng: random.Rng) -> List<Triple<Int>> {
  width = side.isqrt()
  var triples = List<Triple<Int>>()
  for y in 0..width - 1 {
    for x in 0..width - 1 {
      corner = y * width + x
      corners = [corner, corner + 1, corner + width, corner + width + 1]
      for row in corners {
        for column in corners { triples.push(Triple { row, column, value: rng.below(100) }) }
      }
    }
  }

  triples
}

fn scattered_triples(edit rng: random.Rng, count: Int, rows: Int) -> List<Triple<Int>> {
  List.filled_by(count, _ => {
    Triple { row: rng.below(rows), column: rng.below(side), value: rng.below(100) }
  })
}

fn try_entrywise(k: Matrix<Int>, m: Matrix<Int>, vector: [Int]) {
  (from_k, from_m) = (apply(k, vector), apply(m, vector))
  scaled = timed("map", () => m.map((row, _, value) => row * value))
  check("map_in_parallel", m.map_in_parallel((row, _, value) => row * value) == scaled)

  total = timed("add", () => k.add(scaled, plus))
  check("add", apply(total, vector) == List.filled_by(side, row => from_k[row] + row * from_m[row]))
  check("add_in_parallel", k.add_in_parallel(scaled, plus) == total)

  masked = timed("multiply_entrywise", () => k.multiply_entrywise(m, (value, _) => value))
  check("its twin", k.multiply_entrywise_in_parallel(m, (value, _) => value) == masked)
  check("a mask", masked == k.filter((row, column, _) => m.get(row, column) is not none))

  large = timed("filter", () => k.filter((_, _, value) => value >= 50))
  small = k.filter_in_parallel((_, _, value) => value < 50)
  check("filter", large.values().all(value => value >= 50) and large.add(small, plus) == k)
}

// `mirrored` is the matrix with its columns in the opposite order.
fn try_renumbering(matrix: Matrix<Int>, mirrored: Matrix<Int>) {
  backward = List.filled_by(side, i => side - 1 - i)
  renumbered = timed("renumber_columns", () => matrix.renumber_columns(backward, side))
  check("renumber_columns", renumbered == mirrored)

  var numbers = List.filled_by(side, column => column << 36), rng = random.new(2)
  rng.shuffle(edit numbers)
  wide = timed("its twin, shuffled", () => matrix.renumber_columns_in_parallel(numbers, 1 << 56))
  check("renumber_columns_in_parallel", wide.entry_count() == matrix.entry_count())
  check("renumber_columns_in_parallel", wide.select_columns(numbers) == matrix)
}

// Answers are checked by their products with a random vector, which a misplaced value would change.
fn try_everything(name: Str, triples: [Triple<Int>], vector: [Int]) {
  Console.print("{name}: {triples.size.with_commas()} triples")
  shape = Shape { rows: side, columns: side }
  var expected = List.filled(side, 0), expected_transposed = List.filled(side, 0)
  for triple in triples {
    expected[triple.row] += triple.value * vector[triple.column]
    expected_transposed[triple.column] += triple.value * vector[triple.row]
  }

  matrix = timed("assemble", () => Matrix.assemble(shape, triples, plus))
  check("assemble", timed("multiply_vector", () => apply(matrix, vector)) == expected)

  plan = timed("Plan.new", () => Plan.new(shape, triples))
  check("refill", timed("refill", () => plan.refill(triples, plus)) == matrix)

  transposed = timed("transposed", () => matrix.transposed())
  check("transposed", apply(transposed, vector) == expected_transposed)

  try_entrywise(matrix, plan.refill(triples, plus), vector)
  try_entrywise(matrix, transposed, vector)

  blocks = [matrix, transposed]
  tall = timed("stack_vertically", () => Matrix.stack_vertically(blocks))
  check("submatrix", timed("submatrix", () => tall.submatrix(side, 0, shape)) == transposed)
  wide = timed("stack_horizontally", () => Matrix.stack_horizontally(blocks))
  check("stack_horizontally", wide.submatrix(0, side, shape) == transposed)

  backward = List.filled_by(side, i => side - 1 - i)
  flipped = timed("select_rows", () => matrix.select_rows(backward))
  check("select_rows", apply(flipped, vector) == expected.reversed())
  mirrored = timed("select_columns", () => matrix.select_columns(backward))
  check("select_columns", apply(mirrored, vector.reversed()) == expected)
  try_renumbering(matrix, mirrored)

  product = timed("multiply", () => matrix.multiply(matrix, plus, times))
  check("multiply", apply(product, vector) == apply(matrix, expected))
  Console.print(
    "  {matrix.entry_count().with_commas()} entries, and {product.entry_count().with_commas()} in the square"
  )
}

fn main() {
  var rng = random.new(1)
  vector = List.filled_by(side, _ => rng.below(1000))
  try_everything("mesh", mesh_triples(edit rng), vector)
  try_everything("scattered", scattered_triples(edit rng, 5_000_000, side), vector)
  try_everything("four long rows", scattered_triples(edit rng, 5_000_000, 4), vector)
}
