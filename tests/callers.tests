// Code on another thread can't do any of this, so these calls have to keep the values and the
// arithmetic on the caller's thread. If one didn't, this file wouldn't compile.

import csr { Matrix, Plan, Shape, Triple }
import tasks

shared type Tally { count: Int }

fn slow_sum(a: Tally, b: Tally) -> Tally {
  _ = tasks.sleep(1ms)
  Tally { count: a.count + b.count }
}

test "values may be tied to their thread, and arithmetic may wait" {
  shape = Shape { rows: 1, columns: 1 }
  triples = List.filled_by(2, _ => Triple { row: 0, column: 0, value: Tally { count: 1 } })
  assembled = Matrix.assemble(shape, triples, slow_sum)
  refilled = Plan.new(shape, triples).refill(triples, slow_sum)
  wide = Matrix.stack_horizontally([assembled, refilled.transposed()])
  tall = Matrix.stack_vertically([wide, wide]).select_columns([1]).select_rows([0, 1])
  product = wide.multiply(tall, slow_sum, slow_sum).submatrix(0, 0, shape)
  sums = product.multiply_vector([Tally { count: 10 }], Tally { count: 100 }, slow_sum, slow_sum)
  expect sums[0].count == 118
}
