// Code on another thread can't hold these values or call this arithmetic, so the ordinary calls
// have to keep both on the caller's thread. If one didn't, this program wouldn't compile. A test
// can't show that, as it's built without threads.

import csr { Matrix, Plan, Shape, Triple }
import tasks

shared type Tally { count: Int }

fn slow_sum(a: Tally, b: Tally) -> Tally {
  _ = tasks.sleep(1ms)
  Tally { count: a.count + b.count }
}

fn main() {
  shape = Shape { rows: 1, columns: 1 }
  triples = List.filled_by(2, _ => Triple { row: 0, column: 0, value: Tally { count: 1 } })
  assembled = Matrix.assemble(shape, triples, slow_sum)
  refilled = Plan.new(shape, triples).refill(triples, slow_sum)
  wide = Matrix.stack_horizontally([assembled, refilled.transposed()])
  tall = Matrix.stack_vertically([wide, wide]).select_columns([1]).select_rows([0, 1])
  product = wide.multiply(tall, slow_sum, slow_sum).submatrix(0, 0, shape)
  sums = product.multiply_vector([Tally { count: 10 }], Tally { count: 100 }, slow_sum, slow_sum)
  if sums[0].count != 118 { panic("the sum is {sums[0].count}, and not 118") }

  doubled = wide.map((_, _, tally) => slow_sum(tally, tally))
  first = wide.filter((_, column, tally) => slow_sum(tally, tally).count > 4 * column)
  count = doubled.add(first, slow_sum).multiply_entrywise(first, slow_sum).values()[0].count
  if count != 8 { panic("the entrywise answer is {count}, and not 8") }

  moved = first.renumber_columns([2, 0], 3).get(0, 2)?.count else 0
  if moved != 2 { panic("the renumbered value is {moved}, and not 2") }
}
