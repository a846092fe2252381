import csr { Matrix, Plan, PlanMismatch, Shape, Triple, TripleOutside }
import ./examples { at, sum }
import ./model { Dense, Extent, Spots, expect_same, plus, triples_in }

const square = Shape { rows: 3, columns: 3 }

fn planned() -> List<Triple<Int>> { [at(2, 1, 1), at(0, 2, 2), at(2, 1, 3)] }

test "each refill equals assembling from scratch" (rows: Extent, columns: Extent, spots: Spots) {
  shape = Shape { rows, columns }
  plan = Plan.new(shape, triples_in(shape, spots, "a"))
  for name in ["b", "c"] {
    triples = triples_in(shape, spots, name)
    expect plan.refill(triples, plus) == Matrix.assemble(shape, triples, plus)
    expect_same(plan.refill(triples, plus), Dense.assemble(shape, triples))
  }
}

test "a refill leaves earlier matrices alone" {
  plan = Plan.new(square, planned())
  first = plan.refill(planned(), sum)
  second = plan.refill([at(2, 1, 10), at(0, 2, 20), at(2, 1, 30)], sum)
  expect first.values() == [2, 4] and second.values() == [20, 40]
}

test "a plan serves another type of value" {
  flags = planned().map(t => Triple { row: t.row, column: t.column, value: t.value == 3 })
  expect Plan.new(square, planned()).refill(flags, (a, b) => a or b).values() == [false, true]
}

test "a plan accepts its own position for each triple, and no other" {
  index = each(0..3)
  var triples = planned()
  triples[index] = at(each(-1..4), each(-1..4), 7)

  plan = Plan.new(square, planned())
  original = planned()[index]
  if triples[index].row == original.row and triples[index].column == original.column {
    expect plan.refill(triples, sum) == Matrix.assemble(square, triples, sum)
  } else {
    expect plan.refill(triples, sum) fails PlanMismatch.moved(index)
  }
}

test "the same positions in another order are refused" {
  expect Plan.new(square, planned())
    .refill([at(2, 1, 1), at(2, 1, 3), at(0, 2, 2)], sum) fails PlanMismatch.moved(1)
}

test "one duplicate more or fewer is refused, though the pattern would be the same" {
  plan = Plan.new(square, planned())
  expect plan.refill(planned()[..2], sum) fails PlanMismatch.triple_count(3, 2)
  expect plan.refill(planned() + [at(2, 1, 1)], sum) fails PlanMismatch.triple_count(3, 4)
}

test "a refused refill adds nothing" {
  plan = Plan.new(square, planned() + [at(1, 1, 1)])
  expect plan.refill(
    planned() + [at(1, 2, 1)],
    (_, _) => panic("it added"),
  ) fails PlanMismatch.moved(3)
}

expect Plan.new(square, [at(0, 3, 1)]) fails TripleOutside { index: 0, .. }
