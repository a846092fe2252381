type Index = Int where 0 <= it < 3
type Spots = List<(Index, Index)> where it.size <= 12

fn triples_of(spots: Spots, first: Int) -> List<Triple<Int>> {
  List.filled_by(spots.size, at => Triple {
    row: spots[at].0,
    column: spots[at].1,
    value: first + at,
  })
}

test "refilling equals assembling" (planned: Spots, other: Spots) {
  shape = Shape { rows: 3, columns: 3 }
  given = triples_of(each(planned, other, planned.reversed()), 100)
  expect refilling_equals_assembling(shape, triples_of(planned, 1), given, (a, b) => a *% 31 +% b)
}

test "adding equals assembling" (left: Spots, right: Spots) {
  shape = Shape { rows: 3, columns: 3 }
  expect adding_equals_assembling(
    Matrix.assemble(shape, triples_of(left, 1), (a, _) => a),
    Matrix.assemble(shape, triples_of(each(left, right), 100), (a, _) => a),
    (a, b) => a *% 31 +% b,
  )
}
