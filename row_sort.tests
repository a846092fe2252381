type Row = Int where 0 <= it < 5

test "each row has its own positions, in the order given" (positions: List<(Row, Size)>) {
  grouped = group_by_row(5, positions.map(p => p.0), positions.map(p => p.1))
  expect grouped.offsets.size == 6 and grouped.cells.size == positions.size

  for row in 0..5 {
    var expected = List<Cell>()
    for source, position in positions {
      if position.0 == row { expected.push(Cell { column: position.1, source }) }
    }

    expect grouped.cells[grouped.offsets[row]..grouped.offsets[row + 1]] == expected
  }
}

expect group_by_row(0, [], []) == Rows { offsets: [0], cells: [] }
