// Assembly has two halves. The first sorts the triples' positions to find each one's slot, and the
// second puts the values there.

part of csr

// The triple at `index` in the list has a position that the shape doesn't.
pub data TripleOutside { index: Int, row: Int, column: Int, shape: Shape }

TripleOutside is Shown {
  fn text(self) -> Text {
    "triple {@index} is at ({@row}, {@column}), outside a {@shape} matrix"
  }
}

// The first way in which some triples differ from those that a plan was made for.
pub type PlanMismatch = triple_count(planned: Size, given: Size) | moved(index: Int)

PlanMismatch is Shown {
  fn text(self) -> Text {
    match self {
      :triple_count(planned, given) => {
        "the plan is for {planned.with_noun("triple", "triples")}, but was given {given}"
      }
      :moved(index) => "triple {index} isn't at the position that the plan was made for"
    }
  }
}

// Remembers where each triple in a list goes, so that new values can be assembled without sorting.
// It holds no values, so one plan serves any value type and any addition.
pub type Plan {
  pattern: Frozen<Pattern>,

  // The position of each triple. They're kept whole, since a hash could let a changed one through.
  rows: List<Size>,
  columns: List<Size>,

  // For each slot, the first triple at its position.
  firsts: List<Size>,

  // For each triple, the slot that it's added to, or `no_slot` if it's one of `firsts`.
  repeat_slots: List<Int>,
}
  claim @firsts.size == @pattern.columns.size
  claim @columns.size == @rows.size and @repeat_slots.size == @rows.size
  claim every slot, first in @firsts {
    first < @rows.size and @pattern.slot_at(@rows[first], @columns[first]) == slot
  }
  claim every index in 0..@rows.size {
    is_routed(index, @pattern.slot_at(@rows[index], @columns[index]), @firsts, @repeat_slots)
  }

// Builds a matrix from triples in any order. Those that share a position are combined in the order
// given, so values a, b and c become add(add(a, b), c).
pub fn Matrix.assemble<T: Owned + Copy, E>(
  shape: Shape,
  triples: [Triple<T>],
  add: fn(T, T) -> T fails E,
) -> Matrix<T> fails TripleOutside | E {
  claim if E is nothing {
    fails == any triple in triples { is_outside(triple, shape) }
  }

  claim if E is nothing and succeeds {
    result.shape() == shape and is_assembled(result, triples, add)
  }

  Plan.new(shape, triples).fill(triples, add)
}

// Makes a plan for the triples' positions. Their values are ignored.
pub fn Plan.new<T>(shape: Shape, triples: [Triple<T>]) -> Plan fails TripleOutside {
  claim fails == any triple in triples { is_outside(triple, shape) }
  claim if succeeds { result.pattern.shape == shape and result.is_for(triples) }

  var rows = List<Size>(), columns = List<Size>()
  rows.reserve_exact(triples.size)
  columns.reserve_exact(triples.size)
  for index, triple in triples {
    if not shape.has(triple.row, triple.column) {
      fail TripleOutside { index, row: triple.row, column: triple.column, shape }
    }

    rows.push(triple.row)
    columns.push(triple.column)
  }

  Plan.of_positions(shape, rows, columns)
}

// Returns what `Matrix.assemble` would, in time proportional to the number of triples. They must
// have the positions that the plan was made for, in the same order. If they don't, this fails
// before it calls `add`.
pub fn Plan.refill<T: Owned + Copy, E>(
  self,
  triples: [Triple<T>],
  add: fn(T, T) -> T fails E,
) -> Matrix<T> fails PlanMismatch | E {
  claim if E is nothing { succeeds == @is_for(triples) }
  claim if E is nothing and succeeds {
    result.shape() == @pattern.shape and is_assembled(result, triples, add)
  }

  @check_positions(triples)
  @fill(triples, add)
}

fn Plan.check_positions<T>(self, triples: [Triple<T>]) fails PlanMismatch {
  claim succeeds == @is_for(triples)

  if triples.size != @rows.size { fail :triple_count(planned: @rows.size, given: triples.size) }
  for index, triple in triples {
    if triple.row != @rows[index] or triple.column != @columns[index] { fail :moved(index) }
  }
}

// Gives each distinct position a slot.
fn Plan.of_positions(shape: Shape, take rows: List<Size>, take columns: List<Size>) -> Plan {
  proved require rows.size == columns.size
  proved require every i in 0..rows.size { shape.has(rows[i], columns[i]) }
  claim result.pattern.shape == shape and result.rows == old rows and result.columns == old columns

  sorted = row_sort.sort_by_row_and_column(shape.rows, rows, columns)
  var offsets: List<Size> = [0], slot_columns = List<Size>(), firsts = List<Size>()
  var repeat_slots = List.filled(rows.size, no_slot)
  spec var cell_slots = List<Int>()  // The slot of each sorted cell so far.
  for row in 0..shape.rows {
    // Each slot so far is where its first triple says.
    invariant are_firsts(firsts, offsets, slot_columns, rows, columns)
    invariant repeat_slots.size == rows.size and cell_slots.size == sorted.offsets[row]
    invariant are_routed(sorted.cells, cell_slots, firsts, repeat_slots, rows, columns)
    invariant firsts.size == slot_columns.size and are_offsets(offsets, row, firsts.size)
    invariant every column in slot_columns { column < shape.columns }

    start = sorted.offsets[row]
    for at in start..sorted.offsets[row + 1] {
      invariant are_firsts(firsts, offsets, slot_columns, rows, columns)
      invariant are_routed(sorted.cells, cell_slots, firsts, repeat_slots, rows, columns)
      invariant at == start or cell_slots[at - 1] == firsts.size - 1
      invariant every r in 0..row { increases(slot_columns, offsets[r], offsets[r + 1]) }
      invariant increases(slot_columns, offsets[row], firsts.size)
      invariant if at == start {
        firsts.size == offsets[row]
      } else {
        firsts.size > offsets[row] and slot_columns[firsts.size - 1] == sorted.cells[at - 1].column
      }

      cell = sorted.cells[at]
      if at > start and sorted.cells[at - 1].column == cell.column {
        repeat_slots[cell.source] = firsts.size - 1
      } else {
        slot_columns.push(cell.column)
        firsts.push(cell.source)
      }

      spec cell_slots = cell_slots + [firsts.size - 1]
    }

    offsets.push(firsts.size)
  }

  shifts = row_shifts(offsets, slot_columns)
  pattern = Pattern { shape, offsets, columns: slot_columns, shifts }
  prove every slot, first in firsts { pattern.slot_at(rows[first], columns[first]) == slot }
  prove every at, cell in sorted.cells {
    pattern.slot_at(rows[cell.source], columns[cell.source]) == cell_slots[at]
  }

  prove every index in 0..rows.size {
    row_sort.has_source(sorted.cells, index)
      and is_routed(index, pattern.slot_at(rows[index], columns[index]), firsts, repeat_slots)
  }

  Plan { pattern: Frozen.of(pattern), rows, columns, firsts, repeat_slots }
}

// Starting each slot from its first triple means that T needs no zero.
fn Plan.fill<T: Owned + Copy, E>(
  self,
  triples: [Triple<T>],
  add: fn(T, T) -> T fails E,
) -> Matrix<T> fails E {
  proved require @is_for(triples)
  claim if E is nothing and succeeds {
    result.shape() == @pattern.shape and is_assembled(result, triples, add)
  }

  var values = @firsts.map(index => triples[index].value)
  for index, slot in @repeat_slots {
    invariant every s, first in @firsts {
      if first >= index { identical(values[s], triples[first].value) }
    }

    invariant if E is nothing {
      every row: Int, column: Int {
        s = @pattern.slot_at(row, column)
        identical(
          combined(triples[..index], row, column, add),
          if s != no_slot and @firsts[s] < index { some(values[s]) } else { none },
        )
      }
    }

    if slot != no_slot { values[slot] = add(values[slot], triples[index].value) }
  }

  Matrix { pattern: @pattern, slot_values: values }
}

// This doesn't call `Shape.has`, so that a slip there can't hide behind the claims.
pub spec fn is_outside<T>(triple: Triple<T>, shape: Shape) -> Bool {
  min(triple.row, triple.column) < 0 or triple.row >= shape.rows or triple.column >= shape.columns
}

// The triples have exactly the positions that the plan was made for, in the same order.
pub spec fn Plan.is_for<T>(self, triples: [Triple<T>]) -> Bool {
  triples.size == @rows.size
    and every i, triple in triples { triple.row == @rows[i] and triple.column == @columns[i] }
}

// At every position, the matrix has just what the triples there combine to.
pub spec fn is_assembled<T: Owned>(
  matrix: Matrix<T>,
  triples: [Triple<T>],
  add: fn(T, T) -> T,
) -> Bool {
  every row: Int, column: Int {
    identical(matrix.entry(row, column), combined(triples, row, column, add))
  }
}

// Adds up the values at one position, in the order given. It's none if there aren't any.
pub spec fn combined<T>(triples: [Triple<T>], row: Int, column: Int, add: fn(T, T) -> T) -> T? {
  last = triples.last() else return none
  earlier = combined(triples[..triples.size - 1], row, column, add)
  if last.row != row or last.column != column { return earlier }
  if earlier is some(sum) { add(sum, last.value) } else { last.value }
}

// The triple at `index` either starts the slot, or is added to it after the one that does.
spec fn is_routed(index: Int, slot: Int, firsts: [Size], repeat_slots: [Int]) -> Bool {
  require 0 <= index < repeat_slots.size

  0 <= slot < firsts.size
    and firsts[slot] <= index
    and repeat_slots[index] == if firsts[slot] == index { no_slot } else { slot }
}

// Each slot so far is at the position of its first triple. The last row may still be open.
spec fn are_firsts(
  firsts: [Size],
  offsets: [Size],
  slot_columns: [Size],
  rows: [Size],
  columns: [Size],
) -> Bool {
  slot_columns.size == firsts.size and columns.size == rows.size and every slot, first in firsts {
    first < rows.size
      and slot_columns[slot] == columns[first]
      and rows[first] < offsets.size
      and offsets[rows[first]] <= slot
      and (rows[first] + 1 == offsets.size or slot < offsets[rows[first] + 1])
  }
}

// The cells that have a slot so far are routed to it, and the rest are untouched.
spec fn are_routed(
  cells: [Cell],
  cell_slots: [Int],
  firsts: [Size],
  repeat_slots: [Int],
  rows: [Size],
  columns: [Size],
) -> Bool {
  require columns.size == rows.size,
    repeat_slots.size == rows.size,
    every first in firsts { first < rows.size }

  every at, cell in cells {
    cell.source < rows.size
      and if at < cell_slots.size {
        is_routed(cell.source, cell_slots[at], firsts, repeat_slots)
          and rows[firsts[cell_slots[at]]] == rows[cell.source]
          and columns[firsts[cell_slots[at]]] == columns[cell.source]
      } else {
        repeat_slots[cell.source] == no_slot
      }
  }
}
