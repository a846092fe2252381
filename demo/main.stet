// Three springs in a line join four beads. Each spring adds four triples to a stiffness matrix, and
// neighbors overlap at the bead that they share. When the springs change, a plan refills the
// matrix.

import csr { Matrix, Plan, Shape, Triple }

fn plus(a: F64, b: F64) -> F64 { a + b }
fn times(a: F64, b: F64) -> F64 { a * b }

// Spring i joins beads i and i + 1.
fn spring_triples(stiffnesses: [F64]) -> List<Triple<F64>> {
  var triples = List<Triple<F64>>()
  for bead, stiffness in stiffnesses {
    triples.push(Triple { row: bead, column: bead, value: stiffness })
    triples.push(Triple { row: bead, column: bead + 1, value: -stiffness })
    triples.push(Triple { row: bead + 1, column: bead, value: -stiffness })
    triples.push(Triple { row: bead + 1, column: bead + 1, value: stiffness })
  }

  triples
}

fn print_table(matrix: Matrix<F64>) {
  for row in 0..matrix.shape().rows {
    var line = ""
    for column in 0..matrix.shape().columns {
      cell = if matrix.get(row, column) is some(value) { "{value}" } else { "." }
      line.add(cell.pad_start(4))
    }

    Console.print(line)
  }
}

fn main() {
  plan = Plan.new(Shape { rows: 4, columns: 4 }, spring_triples([1.0, 1.0, 1.0]))
  for stiffnesses in [[1.0, 2.0, 3.0], [5.0, 5.0, 1.0]] {
    matrix = plan.refill(spring_triples(stiffnesses), plus)
    Console.print("With springs of {stiffnesses}:")
    print_table(matrix)

    forces = matrix.multiply_vector([0.0, 1.0, 2.0, 3.0], 0.0, plus, times)
    Console.print("Stretching each by 1 takes forces of {forces}")
  }

  _ = plan.refill(spring_triples([1.0, 2.0]), plus) catch e {
    Console.print("With a spring missing, {e}")
  }
}
