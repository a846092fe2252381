import csr {
  ExtractError, FactorMismatch, PlanMismatch, RenumberError, Shape, ShapeMismatch, StackError,
  TripleOutside,
}
import ./examples { at }

const two_by_three = Shape { rows: 2, columns: 3 }
const three_by_four = Shape { rows: 3, columns: 4 }

expect "{[at(0, 2, 5), at(1, 0, -7)]}" == "[(0, 2, 5), (1, 0, -7)]"

test "assembly's refusal has a message" {
  expect "{TripleOutside { index: 1, row: 3, column: 0, shape: three_by_four }}"
    == "triple 1 is at (3, 0), outside a 3 by 4 matrix"
}

test "each refusal to refill has a message" {
  expect "{PlanMismatch.triple_count(1, 2)}" == "the plan is for 1 triple, but was given 2"
  expect "{PlanMismatch.triple_count(2, 1)}" == "the plan is for 2 triples, but was given 1"
  expect "{PlanMismatch.triple_count(0, 1)}" == "the plan is for 0 triples, but was given 1"
  expect "{PlanMismatch.triple_count(1200, 1201)}"
    == "the plan is for 1200 triples, but was given 1201"
  expect "{PlanMismatch.moved(1)}" == "triple 1 isn't at the position that the plan was made for"
  expect "{PlanMismatch.moved(4)}" == "triple 4 isn't at the position that the plan was made for"
}

test "each refusal to stack has a message" {
  expect "{StackError.misfit(2, Shape { rows: 0, columns: 3 }, two_by_three)}"
    == "block 2 is 0 by 3, and block 0 is 2 by 3"
  expect "{StackError.no_blocks}" == "there are no blocks to stack"
  expect "{StackError.too_large}" == "the stack would have more than 2^56 rows or columns"
}

test "each refusal to extract has a message" {
  expect "{ExtractError.block_outside(2, 0, Shape { rows: 2, columns: 1 }, three_by_four)}"
    == "a 2 by 1 block at (2, 0) doesn't fit in a 3 by 4 matrix"
  expect "{ExtractError.block_outside(3, 1, Shape { rows: 0, columns: 2 }, two_by_three)}"
    == "a 0 by 2 block at (3, 1) doesn't fit in a 2 by 3 matrix"
  expect "{ExtractError.no_such_row(3, three_by_four)}" == "a 3 by 4 matrix has no row 3"
  expect "{ExtractError.no_such_column(-1, three_by_four)}" == "a 3 by 4 matrix has no column -1"
}

test "each refusal to renumber has a message" {
  expect "{RenumberError.wrong_length(3, 2)}"
    == "the matrix has 3 columns, but the list's length is 2"
  expect "{RenumberError.wrong_length(1200, 1199)}"
    == "the matrix has 1200 columns, but the list's length is 1199"
  expect "{RenumberError.wrong_length(1, 0)}"
    == "the matrix has 1 column, but the list's length is 0"
  expect "{RenumberError.number_outside(1, 8, 8)}"
    == "column 1 can't become column 8 of a matrix that's 8 wide"
  expect "{RenumberError.collision(0, 0, 2, 5)}"
    == "row 0 has entries in columns 0 and 2, which can't both become 5"
}

test "each refusal of two shapes has a message" {
  (square, tall) = (Shape { rows: 4, columns: 4 }, Shape { rows: 2, columns: 1 })
  expect "{FactorMismatch { left: square, right: tall }}"
    == "can't multiply a 4 by 4 matrix by a 2 by 1 one"
  expect "{ShapeMismatch { left: two_by_three, right: Shape { rows: 3, columns: 2 } }}"
    == "can't combine a 2 by 3 matrix with a 3 by 2 one, entry by entry"
}

// Every number in the message has to be `number`, or the 0 that names the first block.
fn expect_plain(message: Str, number: Size) {
  others = ascii_set_where(c => c is not '0'..='9')
  for digits in message.split_in(others) { expect digits is "" | "0" or digits == "{number}" }

  expect message.contains("{number}")
}

test "every message writes its numbers in plain digits" (drawn: Size) {
  n = each(drawn, 1, 1234, 1 << 56)
  shape = Shape { rows: n, columns: n }
  for message in [
    "{TripleOutside { index: n, row: n, column: n, shape }}",
    "{PlanMismatch.triple_count(n, n)}",
    "{PlanMismatch.moved(n)}",
    "{StackError.misfit(n, shape, shape)}",
    "{ExtractError.block_outside(n, n, shape, shape)}",
    "{ExtractError.no_such_row(n, shape)}",
    "{ExtractError.no_such_column(n, shape)}",
    "{RenumberError.wrong_length(n, n)}",
    "{RenumberError.number_outside(n, n, n)}",
    "{RenumberError.collision(n, n, n, n)}",
    "{FactorMismatch { left: shape, right: shape }}",
    "{ShapeMismatch { left: shape, right: shape }}",
  ] {
    expect_plain(message, n)
  }
}
