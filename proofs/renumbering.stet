// Why sorting each row by its new columns makes a pattern that has every entry, if none of them
// tie.

part of csr

spec fn are_new_numbers(numbers: [Int], count: Int, width: Int) -> Bool {
  numbers.size == count and every number in numbers { 0 <= number < width }
}

// No row has entries in two columns that get the same number.
spec fn Pattern.stays_apart(self, numbers: [Int]) -> Bool {
  every row in 0..@shape.rows {
    every second in 0..numbers.size {
      every first in 0..second {
        numbers[first] != numbers[second]
          or @slot_at(row, first) == no_slot
          or @slot_at(row, second) == no_slot
      }
    }
  }
}

spec fn Shuffle.renumbers(self, source: Pattern, numbers: [Int], width: Size) -> Bool {
  @is_from(source.columns.size)
    and @pattern.shape == Shape { ..source.shape, columns: width }
    and @sources.size == source.columns.size
    and (every row in 0..source.shape.rows {
      every column, number in numbers {
        source.slot_at(row, column) == no_slot
          or @source_at(row, number) == source.slot_at(row, column)
      }
    })
    and every row: Int, number: Int {
      slot = @source_at(row, number)
      slot == no_slot
        or (source.row_has_slot(row, slot) and numbers.get(source.columns[slot]) == number)
    }
}

// Slots are ordered by their keys, and then by themselves.
spec fn is_before(keys: [Size], a: Int, b: Int) -> Bool {
  0 <= a < keys.size
    and 0 <= b < keys.size
    and (keys[a] < keys[b] or (keys[a] == keys[b] and a < b))
}

// `slots` is the part of a sorted list from `first` on, where a row starts. Each is a slot of the
// row that it's listed in, and comes after those before it in that row.
spec fn Pattern.are_sorted_slots(self, keys: [Size], slots: [Int], first: Int) -> Bool {
  every at, slot in slots {
    row = row_of(@offsets, first + at)
    @row_has_slot(row, slot)
      and @offsets[row] >= first
      and every earlier in @offsets[row] - first..at { is_before(keys, slots[earlier], slot) }
  }
}

spec fn Pattern.is_sorted_by(self, keys: [Size], slots: [Int]) -> Bool {
  keys.size == slots.size == @columns.size and @are_sorted_slots(keys, slots, 0)
}

// No column in start..end is the same as the next.
spec fn has_no_ties(columns: [Size], start: Int, end: Int) -> Bool {
  require 0 <= start, end <= columns.size

  every slot in start..end - 1 { columns[slot] != columns[slot + 1] }
}

spec fn Pattern.has_keys(self, numbers: [Int], keys: [Size]) -> Bool {
  numbers.size == @shape.columns
    and keys.size == @columns.size
    and every slot, key in keys { key == numbers[@columns[slot]] }
}

spec fn are_keys_of(columns: [Size], keys: [Size], sources: [Int]) -> Bool {
  columns.size == sources.size
    and every slot, source in sources { 0 <= source < keys.size and columns[slot] == keys[source] }
}

// Where a slot is listed.
spec fn listed_at(sources: [Int], slot: Int) -> Int {
  opaque

  claim if sources.has(slot) { 0 <= result < sources.size and sources[result] == slot }

  sources.find(slot) else -1
}

// A row lists as many different slots of its own as it has, so it lists them all.
proof fn slot_is_listed(source: Pattern, keys: [Size], sources: [Int], row: Int, slot: Int) {
  require source.is_sorted_by(keys, sources), source.row_has_slot(row, slot)
  claim source.row_has_slot(row, listed_at(sources, slot))
    and sources[listed_at(sources, slot)] == slot

  (start, end) = (source.offsets[row], source.offsets[row + 1])
  pigeonhole_in_range(sources[start..end], other => other, start, end)
}

proof fn untied_rows_increase(source: Pattern, keys: [Size], sources: [Int], columns: [Size]) {
  require source.is_sorted_by(keys, sources), are_keys_of(columns, keys, sources)
  require every row in 0..source.shape.rows {
    has_no_ties(columns, source.offsets[row], source.offsets[row + 1])
  }

  claim every row in 0..source.shape.rows {
    every j in source.offsets[row]..source.offsets[row + 1] {
      every i in source.offsets[row]..j { columns[i] < columns[j] }
    }
  } by {
    prove row_of(source.offsets, j) == row and row_of(source.offsets, i + 1) == row

    // The row never falls, and with no tie its next step rises.
    prove columns[i] < columns[i + 1] <= columns[j]
  }
}

proof fn sorted_rows_are_renumbered(
  source: Pattern,
  numbers: [Int],
  keys: [Size],
  shuffle: Shuffle,
) {
  require source.has_keys(numbers, keys), source.is_sorted_by(keys, shuffle.sources)
  require are_keys_of(shuffle.pattern.columns, keys, shuffle.sources)
  require shuffle.pattern.shape.rows == source.shape.rows,
    identical(shuffle.pattern.offsets, source.offsets)
  claim shuffle.renumbers(source, numbers, shuffle.pattern.shape.columns)

  prove every row in 0..source.shape.rows {
    every column, number in numbers {
      if source.slot_at(row, column) != no_slot {
        shuffle.source_at(row, number) == source.slot_at(row, column)
      }
    }
  } by {
    slot_is_listed(source, keys, shuffle.sources, row, source.slot_at(row, column))
  }
}
