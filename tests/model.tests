// A dense table that does everything the slow and obvious way, for the tests to compare with.
//
// Its values are texts, and its arithmetic only writes down what it was asked to do. So a result
// that took its operands in another order, or grouped them differently, is a different text.

import csr { Matrix, Shape, Triple }

pub fn plus(a: Text, b: Text) -> Text { "({a}+{b})" }
pub fn times(a: Text, b: Text) -> Text { "[{a}*{b}]" }

// A failure of the caller's own arithmetic.
pub data Overflow {}

// There are few rows and columns, so that positions often coincide.
pub type Extent = Int where 0 <= it <= 5
pub type Spots = List<(u8, u8)>

// Makes a triple inside the shape for each spot. Their values are name0, name1 and so on.
pub fn triples_in(shape: Shape, spots: Spots, name: Str) -> List<Triple<Text>> {
  if shape.rows == 0 or shape.columns == 0 { return [] }
  List.filled_by(spots.size, i => Triple {
    row: Int(spots[i].0) % shape.rows,
    column: Int(spots[i].1) % shape.columns,
    value: "{name}{i}",
  })
}

pub data Dense { shape: Shape, cells: List<List<Text?>> }

pub fn Dense.of(shape: Shape, cell: fn(Int, Int) -> Text?) -> Dense {
  cells =
    List.filled_by(shape.rows, row => List.filled_by(shape.columns, column => cell(row, column)))
  Dense { shape, cells }
}

pub fn Dense.assemble(shape: Shape, triples: [Triple<Text>]) -> Dense {
  Dense.of(shape, (row, column) => {
    total(triples.filter(t => t.row == row and t.column == column).map(t => t.value))
  })
}

// Returns the same table in both forms.
pub fn sample(rows: Extent, columns: Extent, spots: Spots, name: Str) -> (Matrix<Text>, Dense) {
  shape = Shape { rows, columns }
  triples = triples_in(shape, spots, name)
  (Matrix.assemble(shape, triples, plus), Dense.assemble(shape, triples))
}

// Adds from left to right.
pub fn total(terms: [Text]) -> Text? {
  var sum = copy try terms.first()
  for term in terms[1..] { sum = plus(sum, term) }
  sum
}

// Checks every way of reading a matrix, down to its flat lists.
pub fn expect_same(matrix: Matrix<Text>, dense: Dense) {
  expect matrix.shape() == dense.shape

  var offsets: List<Size> = [0], triples = List<Triple<Text>>()
  for row, cells in dense.cells {
    var columns = List<Size>(), values = List<Text>()
    for column, cell in cells {
      expect matrix.get(row, column) == cell
      value = cell else continue
      triples.push(Triple { row, column, value })
      columns.push(column)
      values.push(value)
    }

    expect matrix.row(row) is some(found) and found.columns == columns and found.values == values
    offsets.push(triples.size)
  }

  expect matrix.offsets() == offsets
  expect matrix.columns() == triples.map(t => Size(t.column))
  expect matrix.values() == triples.map(t => t.value)
  expect matrix.triples() == triples
  expect matrix.entry_count() == triples.size
}
