// Assembly has two halves. The first sorts the triples' positions to find each one's slot, and the
// second puts the values there.

part of csr

// The triple at `index` in the list has a position that the shape doesn't.
pub data TripleOutside { index: Int, row: Int, column: Int, shape: Shape }

TripleOutside is Shown {
  fn text(self) -> Text {
    "triple {@index} is at ({@row}, {@column}), outside a {@shape} matrix"
  }
}

// The first way in which some triples differ from those that a plan was made for.
pub type PlanMismatch = triple_count(planned: Size, given: Size) | moved(index: Int)

PlanMismatch is Shown {
  fn text(self) -> Text {
    match self {
      :triple_count(planned, given) => {
        "the plan is for {planned.with_noun("triple", "triples")}, but was given {given}"
      }
      :moved(index) => "triple {index} isn't at the position that the plan was made for"
    }
  }
}

// Remembers where each triple in a list goes, so that new values can be assembled without sorting.
// It holds no values, so one plan serves any value type and any addition.
pub type Plan {
  pattern: Frozen<Pattern>,

  // The position of each triple. They're kept whole, since a hash could let a changed one through.
  rows: List<Size>,
  columns: List<Size>,

  // For each slot, the first triple at its position.
  firsts: List<Size>,

  // For each triple, the slot that it's added to, or `no_slot` if it's one of `firsts`.
  repeat_slots: List<Int>,
}
  claim @firsts.size == @pattern.columns.size

const no_slot = -1

// Builds a matrix from triples in any order. Those that share a position are combined in the order
// given, so values a, b and c become add(add(a, b), c).
pub fn Matrix.assemble<T: Owned + Copy, E>(
  shape: Shape,
  triples: [Triple<T>],
  add: fn(T, T) -> T fails E,
) -> Matrix<T> fails TripleOutside | E {
  Plan.new(shape, triples).fill(triples, add)
}

// Makes a plan for the triples' positions. Their values are ignored.
pub fn Plan.new<T>(shape: Shape, triples: [Triple<T>]) -> Plan fails TripleOutside {
  var rows = List<Size>(), columns = List<Size>()
  rows.reserve_exact(triples.size)
  columns.reserve_exact(triples.size)
  for index, triple in triples {
    invariant rows.size == index and columns.size == index
    invariant every column in columns { column < shape.columns }

    if not shape.has(triple.row, triple.column) {
      fail TripleOutside { index, row: triple.row, column: triple.column, shape }
    }

    rows.push(triple.row)
    columns.push(triple.column)
  }

  Plan.of_positions(shape, rows, columns)
}

// Returns what `Matrix.assemble` would, in time proportional to the number of triples. They must
// have the positions that the plan was made for, in the same order. If they don't, this fails
// before it calls `add`.
pub fn Plan.refill<T: Owned + Copy, E>(
  self,
  triples: [Triple<T>],
  add: fn(T, T) -> T fails E,
) -> Matrix<T> fails PlanMismatch | E {
  @check_positions(triples)
  @fill(triples, add)
}

fn Plan.check_positions<T>(self, triples: [Triple<T>]) fails PlanMismatch {
  if triples.size != @rows.size { fail :triple_count(planned: @rows.size, given: triples.size) }
  for index, triple in triples {
    if triple.row != @rows[index] or triple.column != @columns[index] { fail :moved(index) }
  }
}

// Gives each distinct position a slot.
fn Plan.of_positions(shape: Shape, take rows: List<Size>, take columns: List<Size>) -> Plan {
  proved require every column in columns { column < shape.columns }

  sorted = row_sort.sort_by_row_and_column(shape.rows, rows, columns)
  var offsets: List<Size> = [0], slot_columns = List<Size>(), firsts = List<Size>()
  var repeat_slots = List.filled(rows.size, no_slot)
  for row in 0..shape.rows {
    invariant firsts.size == slot_columns.size and are_offsets(offsets, row, firsts.size)
    invariant every column in slot_columns { column < shape.columns }
    invariant every r in 0..row { increases(slot_columns, offsets[r], offsets[r + 1]) }

    start = sorted.offsets[row]
    for at in start..sorted.offsets[row + 1] {
      invariant firsts.size == slot_columns.size and offsets[row] <= firsts.size
      invariant every column in slot_columns { column < shape.columns }
      invariant every r in 0..row { increases(slot_columns, offsets[r], offsets[r + 1]) }
      invariant increases(slot_columns, offsets[row], firsts.size)
      invariant if at == start {
        firsts.size == offsets[row]
      } else {
        firsts.size > offsets[row] and slot_columns[firsts.size - 1] == sorted.cells[at - 1].column
      }

      cell = sorted.cells[at]
      if at > start and sorted.cells[at - 1].column == cell.column {
        repeat_slots[cell.source] = firsts.size - 1
      } else {
        slot_columns.push(cell.column)
        firsts.push(cell.source)
      }
    }

    offsets.push(firsts.size)
  }

  Plan {
    pattern: Frozen.of(Pattern { shape, offsets, columns: slot_columns }),
    rows,
    columns,
    firsts,
    repeat_slots,
  }
}

// Starting each slot from its first triple means that T needs no zero.
fn Plan.fill<T: Owned + Copy, E>(
  self,
  triples: [Triple<T>],
  add: fn(T, T) -> T fails E,
) -> Matrix<T> fails E {
  var values = @firsts.map(index => triples[index].value)
  for index, slot in @repeat_slots {
    if slot != no_slot { values[slot] = add(values[slot], triples[index].value) }
  }

  Matrix { pattern: @pattern, slot_values: values }
}
