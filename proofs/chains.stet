// Why following each column's chain of places, and then sorting, makes a row of the chosen columns.

part of csr

// The link to a column's first place at or after `from`.
spec fn link_from(columns: [Int], column: Int, from: Int) -> Int {
  require from >= 0
  decreases columns.size - from
  claim result == 0 or (from < result <= columns.size and columns[result - 1] == column)
  claim every index in from..(if result == 0 { columns.size } else { result - 1 }) {
    columns[index] != column
  }

  if from >= columns.size { return 0 }
  if columns[from] == column { from + 1 } else { link_from(columns, column, from + 1) }
}

spec fn is_link(columns: [Int], column: Int, link: Int) -> Bool {
  link == 0 or (0 < link <= columns.size and columns[link - 1] == column)
}

spec fn are_links<W: Word>(next: [W], columns: [Int], first: Int) -> Bool {
  next.size == columns.size and every index, link in next {
    index < first or link.unpack() == link_from(columns, columns[index], index + 1)
  }
}

spec fn are_chains<W: Word>(
  source: Pattern,
  columns: [Int],
  next: [W],
  first_link: fn(Int) -> W,
) -> Bool {
  max(columns.size, source.columns.size) <= W.largest()
    and are_links(next, columns, 0)
    and every column in source.columns {
      first_link(column).unpack() == link_from(columns, column, 0)
    }
}

// The row has an entry for this index, and it's met before the one for `slot` and `place`.
spec fn is_taken(
  source: Pattern,
  columns: [Int],
  row: Int,
  slot: Int,
  place: Int,
  index: Int,
) -> Bool {
  column = columns.get(index) else return false
  found = source.slot_at(row, column)
  found != no_slot and (found < slot or (found == slot and index < place))
}

// Those of the first `count` indexes that are taken.
spec fn taken_before(
  source: Pattern,
  columns: [Int],
  row: Int,
  slot: Int,
  place: Int,
  count: Int,
) -> [Int] {
  decreases count
  claim result.size <= max(count, 0)

  if count <= 0 { return [] }
  earlier = taken_before(source, columns, row, slot, place, count - 1)
  if is_taken(source, columns, row, slot, place, count - 1) {
    earlier + [count - 1]
  } else {
    earlier
  }
}

spec fn taken_so_far(source: Pattern, columns: [Int], row: Int, slot: Int, link: Int) -> [Int] {
  if link == 0 {
    taken_before(source, columns, row, slot + 1, 0, columns.size)
  } else {
    taken_before(source, columns, row, slot, link - 1, columns.size)
  }
}

// The columns of a row of the result.
spec fn chosen_in_row(source: Pattern, columns: [Int], row: Int) -> [Int] {
  taken_before(source, columns, row, source.offsets.get(row + 1) else 0, 0, columns.size)
}

proof fn taken_are_listed(source: Pattern, columns: [Int], row: Int, slot: Int, count: Int) {
  spec taken = taken_before(source, columns, row, slot, 0, count)

  decreases count

  claim is_rising(taken) and every index in taken {
    index < count and is_taken(source, columns, row, slot, 0, index)
  }

  claim every index in 0..count {
    if is_taken(source, columns, row, slot, 0, index) { taken.has(index) }
  }

  if count > 0 { taken_are_listed(source, columns, row, slot, count - 1) }
}

proof fn chain_skips_nothing(
  source: Pattern,
  columns: [Int],
  row: Int,
  slot: Int,
  from: Int,
  count: Int,
) {
  require source.row_has_slot(row, slot), from >= 0

  spec link = link_from(columns, source.columns[slot], from)

  decreases count

  claim taken_before(source, columns, row, slot, from, count).size
    == if link == 0 {
      taken_before(source, columns, row, slot + 1, 0, count).size
    } else {
      taken_before(source, columns, row, slot, link - 1, count).size
    }

  if count > 0 {
    chain_skips_nothing(source, columns, row, slot, from, count - 1)
  }
}

proof fn place_is_taken(
  source: Pattern,
  columns: [Int],
  row: Int,
  slot: Int,
  place: Int,
  count: Int,
) {
  require source.row_has_slot(row, slot),
    0 <= place < columns.size,
    columns[place] == source.columns[slot]

  spec after = taken_before(source, columns, row, slot, place + 1, count).size

  decreases count

  claim after == taken_before(source, columns, row, slot, place, count).size + Int(place < count)
  claim after <= taken_before(source, columns, row, source.offsets[row + 1], 0, count).size

  if count > 0 { place_is_taken(source, columns, row, slot, place, count - 1) }
}

proof fn link_is_taken(source: Pattern, columns: [Int], row: Int, slot: Int, link: Int) {
  require source.row_has_slot(row, slot), link != 0, is_link(columns, source.columns[slot], link)

  spec after =
    taken_so_far(source, columns, row, slot, link_from(columns, source.columns[slot], link)).size
  claim after == taken_so_far(source, columns, row, slot, link).size + 1
    and after <= chosen_in_row(source, columns, row).size

  place_is_taken(source, columns, row, slot, link - 1, columns.size)
  chain_skips_nothing(source, columns, row, slot, link, columns.size)
}

spec fn Moved.has_source(self, source: Pattern, columns: [Int], row: Int) -> Bool {
  0 <= @column.unpack() < columns.size
    and @source.unpack() == source.slot_at(row, columns[@column.unpack()])
    and @source.unpack() != no_slot
}

// The first `count` entries are for different indexes, which are all taken.
spec fn are_taken<W: Word>(
  entries: [Moved<W>],
  count: Int,
  source: Pattern,
  columns: [Int],
  row: Int,
  slot: Int,
  place: Int,
) -> Bool {
  require count <= entries.size

  every j in 0..count {
    entries[j].has_source(source, columns, row)
      and is_taken(source, columns, row, slot, place, entries[j].column.unpack())
      and every i in 0..j { entries[i].column.unpack() != entries[j].column.unpack() }
  }
}

// A rising list that's as long as one that has all of its items is that list.
proof fn full_subset_is_equal(part: [Int], whole: [Int]) {
  require part.size == whole.size, is_rising(whole), every item in part { whole.has(item) }
  require every at in 1..part.size { part[at - 1] < part[at] }
  claim every at, item in part { item == whole[at] }

  places = part.map(item => whole.find(item) else -1)
  prove every at in 1..places.size { places[at - 1] < places[at] }
}

proof fn sorted_entries_are_the_row<W: Word>(
  source: Pattern,
  columns: [Int],
  row: Int,
  unsorted: [Moved<W>],
  entries: [Moved<W>],
) {
  spec chosen = chosen_in_row(source, columns, row)

  require 0 <= row < source.shape.rows, unsorted.size == chosen.size
  require are_taken(unsorted, unsorted.size, source, columns, row, source.offsets[row + 1], 0)
  require is_permutation(entries, unsorted),
    entries.size == unsorted.size,
    entries.sorted((a, b) => a.column.unpack() < b.column.unpack())

  claim every at, entry in entries {
    entry.column.unpack() == chosen[at] and entry.has_source(source, columns, row)
  }

  taken_are_listed(source, columns, row, source.offsets[row + 1], columns.size)
  places = entries.map(entry => entry.column.unpack())
  full_subset_is_equal(places, chosen)
}

spec fn are_chosen_offsets(source: Pattern, columns: [Int], offsets: [Size]) -> Bool {
  offsets.size == source.shape.rows + 1
    and are_offsets(offsets, source.shape.rows, offsets[source.shape.rows])
    and every end in 1..offsets.size {
      offsets[end] - offsets[end - 1] == chosen_in_row(source, columns, end - 1).size
    }
}

spec fn Moved.is_chosen(self, source: Pattern, columns: [Int], offsets: [Size], slot: Int) -> Bool {
  row = row_of(offsets, slot)
  @has_source(source, columns, row)
    and chosen_in_row(source, columns, row).get(slot - (offsets.get(row) else 0))
      == @column.unpack()
}

proof fn chosen_rows_make_a_pattern<W: Word>(
  source: Pattern,
  columns: [Int],
  offsets: [Size],
  entries: [Moved<W>],
  places: [Size],
) {
  require are_chosen_offsets(source, columns, offsets),
    places.size == entries.size == offsets[source.shape.rows],
    columns.size <= 1 << 56
  require every slot in 0..entries.size {
    entries[slot].is_chosen(source, columns, offsets, slot)
      and places[slot] == entries[slot].column.unpack()
  }

  claim is_pattern(Shape { ..source.shape, columns: columns.size }, offsets, places)

  prove every row in 0..source.shape.rows {
    every j in offsets[row]..offsets[row + 1] {
      every i in offsets[row]..j { places[i] < places[j] }
    }
  } by {
    taken_are_listed(source, columns, row, source.offsets[row + 1], columns.size)
  }
}

proof fn chosen_rows_have_entries<W: Word>(
  source: Pattern,
  columns: [Int],
  entries: [Moved<W>],
  shuffle: Shuffle,
) {
  spec offsets = shuffle.pattern.offsets

  require are_chosen_offsets(source, columns, offsets), entries.size == shuffle.sources.size
  require every slot in 0..entries.size {
    entries[slot].is_chosen(source, columns, offsets, slot)
      and shuffle.pattern.columns[slot] == entries[slot].column.unpack()
      and shuffle.sources[slot] == entries[slot].source.unpack()
  }

  claim every row in 0..source.shape.rows {
    every index, column in columns { shuffle.source_at(row, index) == source.slot_at(row, column) }
  } by {
    taken_are_listed(source, columns, row, source.offsets[row + 1], columns.size)
    if chosen_in_row(source, columns, row).find(index) is some(at) {
      prove row_of(offsets, offsets[row] + at) == row
    }
  }
}

spec fn Shuffle.has_columns(self, source: Pattern, columns: [Int]) -> Bool {
  @is_from(source.columns.size)
    and @pattern.shape.rows == source.shape.rows
    and @pattern.shape.columns == columns.size
    and every row in 0..source.shape.rows {
      every index, column in columns { @source_at(row, index) == source.slot_at(row, column) }
    }
}
