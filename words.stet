// The two sizes of number that the sort and the plans keep their indexes in.

// How a row, a column or a slot is stored. An i32 halves the memory that's moved, and an Int is for
// the matrices that are too large for that.
internal trait Word: Plain + Equal {
  pack(number: Int) -> Self
    proved require -Self.largest() - 1 <= number <= Self.largest()
    claim result.unpack() == number

  unpack(self) -> Int
    claim -Self.largest() - 1 <= result <= Self.largest()

  spec largest() -> Int
    claim 0 <= result < 1 << 63
}

pub i32 is Word {
  fn pack(number: Int) -> i32 { i32(number) }
  fn unpack(self) -> Int { self }
  spec fn largest() -> Int { (1 << 31) - 1 }
}

pub Int is Word {
  fn pack(number: Int) -> Int { number }
  fn unpack(self) -> Int { self }
  spec fn largest() -> Int { (1 << 63) - 1 }
}

// Whether an i32 can hold every row and column, and every slot with a flag beside it.
internal fn fits_i32(rows: Size, columns: Size, count: Size) -> Bool {
  max(max(rows, columns), 2 * count) <= i32.max_value()
}

internal inline fn unpack_columns<W: Word>(packed: [W], edit columns: [Size]) {
  require packed.size == columns.size
  proved require every column in packed { is_column(column) }
  claim every at, column in columns { column == packed[at].unpack() }

  for at, column in packed { columns[at] = column.unpack() }
}

internal spec fn is_column<W: Word>(column: W) -> Bool { 0 <= column.unpack() <= 1 << 56 }
