import csr {
  ExtractError, FactorMismatch, PlanMismatch, RenumberError, Shape, ShapeMismatch, StackError,
  TripleOutside,
}

// Every number in the message has to be `number`, or the 0 that names the first block.
fn expect_plain(message: Str, number: Size) {
  others = ascii_set_where(c => c is not '0'..='9')
  for digits in message.split_in(others) { expect digits is "" | "0" or digits == "{number}" }

  expect message.contains("{number}")
}

test "every message writes its numbers in plain digits" (drawn: Size) {
  n = each(drawn, 1, 1234, 1 << 56)
  shape = Shape { rows: n, columns: n }
  for message in [
    "{TripleOutside { index: n, row: n, column: n, shape }}",
    "{PlanMismatch.triple_count(n, n)}",
    "{PlanMismatch.moved(n)}",
    "{StackError.misfit(n, shape, shape)}",
    "{ExtractError.block_outside(n, n, shape, shape)}",
    "{ExtractError.no_such_row(n, shape)}",
    "{ExtractError.no_such_column(n, shape)}",
    "{RenumberError.wrong_length(n, n)}",
    "{RenumberError.number_outside(n, n, n)}",
    "{RenumberError.collision(n, n, n, n)}",
    "{FactorMismatch { left: shape, right: shape }}",
    "{ShapeMismatch { left: shape, right: shape }}",
  ] {
    expect_plain(message, n)
  }
}
