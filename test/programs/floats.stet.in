// Compares the bits of every call's float results with the plain version's. `==` wouldn't do, since
// it takes -0.0 for 0.0, and no NaN for itself. test/floats.sh runs this on several numbers of
// cores.

import csr { Matrix, Plan, Shape, Triple }
import random
import /tests/comparison { Kind, Sample }
import /tests/plain { Table }

fn plus(a: F64, b: F64) -> F64 { a + b }
fn times(a: F64, b: F64) -> F64 { a * b }

type Values =
  // Their sum changes with their order.
  | uneven
  // Their sum changes sign if it's started from 0.0.
  | zeros
  | extremes

fn Values.draw(self, edit rng: random.Rng) -> F64 {
  extremes = [0.0 / 0.0, F64.infinity(), -F64.infinity(), F64.max_value(), F64.from_bits(1), -0.0]
  match self {
    :uneven => (rng.float() - 0.5) * F64(1 << rng.below(60))
    :zeros => [-0.0, -0.0, -0.0, 0.0, 1.0][rng.below(5)]
    :extremes => extremes.get(rng.below(40)) else rng.float()
  }
}

fn bits_of(table: Table<F64>) -> List<Triple<u64>> {
  table.entries.map(entry => Triple {
    row: entry.row,
    column: entry.column,
    value: entry.value.bits(),
  })
}

// `twins` has what an ordinary call returned, and what its twin did.
fn check(label: Str, expected: Table<F64>, twins: [Matrix<F64>]) {
  for matrix in twins {
    if matrix.shape() != expected.shape or bits_of(Table.of(matrix)) != bits_of(expected) {
      panic("the bits of {label} differ from the plain version's")
    }
  }
}

fn compare_assembly(shape: Shape, triples: [Triple<F64>]) {
  expected = plain.assemble(shape, triples, plus)
  check("an assembly", expected, [
    Matrix.assemble(shape, triples, plus),
    Matrix.assemble_in_parallel(shape, triples, plus),
  ])

  check("a refill", expected, [
    Plan.new_in_parallel(shape, triples).refill(triples, plus),
    Plan.new(shape, triples).refill_in_parallel(triples, plus),
  ])
}

fn compare_moves(matrix: Matrix<F64>) {
  table = Table.of(matrix)
  check("a transpose", table.transposed(), [matrix.transposed(), matrix.transposed_in_parallel()])

  pair = [matrix, matrix]
  check("a vertical stack", table.above(table), [
    Matrix.stack_vertically(pair),
    Matrix.stack_vertically_in_parallel(pair),
  ])

  check("a horizontal stack", table.beside(table), [
    Matrix.stack_horizontally(pair),
    Matrix.stack_horizontally_in_parallel(pair),
  ])

  side = min(table.shape.rows, table.shape.columns) - 1
  block = Shape { rows: side, columns: side }
  check("a block", table.submatrix(1, 1, block), [
    matrix.submatrix(1, 1, block),
    matrix.submatrix_in_parallel(1, 1, block),
  ])

  most = List.filled_by(side, at => at + 1)
  for chosen in [most, most.reversed()] {
    check("some rows", table.select_rows(chosen), [
      matrix.select_rows(chosen),
      matrix.select_rows_in_parallel(chosen),
    ])

    check("some columns", table.select_columns(chosen), [
      matrix.select_columns(chosen),
      matrix.select_columns_in_parallel(chosen),
    ])
  }

  width = table.shape.columns
  backward = List.filled_by(width, column => width - 1 - column)
  check("a renumbering", table.renumber_columns(backward, width), [
    matrix.renumber_columns(backward, width),
    matrix.renumber_columns_in_parallel(backward, width),
  ])
}

fn compare_products(matrix: Matrix<F64>, vector: [F64]) {
  table = Table.of(matrix)
  left = matrix.submatrix(0, 0, Shape { ..table.shape, columns: table.shape.rows })
  check("a product", Table.of(left).multiply(table, plus, times), [
    left.multiply(matrix, plus, times),
    left.multiply_in_parallel(matrix, plus, times),
  ])

  for zero in [0.0, -0.0, 0.1] {
    expected = table.multiply_vector(vector, zero, plus, times).map(sum => sum.bits())
    for sums in [
      matrix.multiply_vector(vector, zero, plus, times),
      matrix.multiply_vector_in_parallel(vector, zero, plus, times),
    ] {
      if sums.map(sum => sum.bits()) != expected {
        panic("the bits of a product with a vector differ from the plain version's")
      }
    }
  }
}

fn compare_entrywise(left: Matrix<F64>, right: Matrix<F64>) {
  (a, b) = (Table.of(left), Table.of(right))
  check("a sum", a.add(b, plus), [left.add(right, plus), left.add_in_parallel(right, plus)])
  check("an entrywise product", a.multiply_entrywise(b, times), [
    left.multiply_entrywise(right, times),
    left.multiply_entrywise_in_parallel(right, times),
  ])

  check("a map", b.map(scaled), [right.map(scaled), right.map_in_parallel(scaled)])
  check("a filter", b.filter(is_kept), [right.filter(is_kept), right.filter_in_parallel(is_kept)])
}

fn scaled(row: Int, column: Int, value: F64) -> F64 { value * F64(row - column) }
fn is_kept(_row: Int, column: Int, value: F64) -> Bool { column % 3 == 0 or value > 0.0 }

fn Values.triples_for(self, sample: Sample, edit rng: random.Rng) -> List<Triple<F64>> {
  sample.triples.map(at => Triple { row: at.row, column: at.column, value: @draw(edit rng) })
}

fn main() {
  var rng = random.new(1)
  for values in Values.all {
    for kind in [Kind.scattered, :banded, :grid] {
      // The larger is split among cores.
      for count in [300, 100_000] {
        sample = Sample.new(kind, count, edit rng)
        triples = values.triples_for(sample, edit rng)
        compare_assembly(sample.shape, triples)

        matrix = Matrix.assemble(sample.shape, triples, plus)
        compare_moves(matrix)
        compare_entrywise(matrix, matrix.map((_, _, _) => values.draw(edit rng)))
        even_rows = List.filled_by(sample.shape.rows, row => row / 2 * 2)
        compare_entrywise(matrix, matrix.select_rows(even_rows))
        compare_products(matrix, List.filled_by(sample.shape.columns, _ => values.draw(edit rng)))
      }
    }

    // It takes this many for a plan to treat triples as scattered, or to refill ranges side by
    // side.
    for kind in [Kind.skewed, :crowded, :grid] {
      sample = Sample.new(kind, 900_000, edit rng)
      compare_assembly(sample.shape, values.triples_for(sample, edit rng))
    }
  }
}
