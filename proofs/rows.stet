// Facts about rows of columns that several proofs use.

part of csr

spec fn Pattern.row(self, row: Int) -> [Size] {
  opaque

  claim result.size == if 0 <= row < @shape.rows { @offsets[row + 1] - @offsets[row] } else { 0 }
  claim every at, column in result { column == @columns[@offsets[row] + at] }
  claim is_rising(result)

  row_in(@offsets, @columns, row)
}

spec fn is_rising(items: [Int]) -> Bool {
  every j in 0..items.size {
    every i in 0..j { items[i] < items[j] }
  }
}

proof fn rising_items_spread(items: [Int]) {
  require is_rising(items)
  decreases items.size
  claim every j in 0..items.size {
    every i in 0..j { items[j] - items[i] >= j - i }
  }

  if items.size > 1 { rising_items_spread(items[..items.size - 1]) }
}

// Where a column is in a list, or -1.
spec fn index_in(columns: [Size], column: Int) -> Int {
  opaque

  claim if result == -1 {
    every other in columns { other != column }
  } else {
    0 <= result < columns.size and columns[result] == column
  }

  columns.find_where(other => other == column) else -1
}

proof fn rising_lists_agree(a: [Size], b: [Size]) {
  require is_rising(a), every column in a { b.has(column) }
  require is_rising(b), every column in b { a.has(column) }
  claim identical(a, b)
}
