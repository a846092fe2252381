// A transpose is a counting sort of the slots by their columns.

part of csr

spec fn Pattern.column_keys(self) -> [Int] {
  opaque

  claim result.size == @columns.size
    and every slot in 0..result.size { result[slot] == @columns[slot] }

  @columns.map(column => Int(column))
}

spec fn Shuffle.transposes(self, source: Pattern) -> Bool {
  @is_from(source.columns.size)
    and @pattern.shape == Shape { rows: source.shape.columns, columns: source.shape.rows }
    and every row: Int, column: Int { @source_at(column, row) == source.slot_at(row, column) }
}

spec fn Pattern.is_sorted_by_column(self, offsets: [Size], rows: [Size], sources: [Int]) -> Bool {
  offsets.size == @shape.columns + 1
    and rows.size == @columns.size
    and sources.size == @columns.size
    and (every column, offset in offsets { offset == start_of(@column_keys(), column) })
    and every place in 0..rows.size {
      sources[place] == origin_of(@column_keys(), place)
        and rows[place] == row_of(@offsets, sources[place])
    }
}

// The first `count` slots have gone to their places, and `next` has each column's next place.
spec fn Pattern.is_partly_transposed(
  self,
  next: [Int],
  rows: [Size],
  sources: [Int],
  count: Int,
) -> Bool {
  keys = @column_keys()
  sources.size == rows.size
    and (every column, place in next {
      place == start_of(keys, column) + seen(keys, column, count)
    })
    and every place in 0..rows.size {
      slot = origin_of(keys, place)
      if 0 <= slot < count {
        sources[place] == slot and rows[place] == row_of(@offsets, slot)
      }
    }
}

spec fn Pattern.are_mirrored<W: Word>(self, positions: [Position<W>], first: Int) -> Bool {
  0 <= first <= @columns.size - positions.size and every at, position in positions {
    position.row.unpack() == @columns[first + at]
      and position.column.unpack() == row_of(@offsets, first + at)
  }
}

spec fn Moved.is_from(self, positions: Buckets<W>, index: Int) -> Bool {
  0 <= index < positions.given.size
    and @source.unpack() == index
    and @column == positions.given[index].column
}

// A bucket's first `count` positions have gone to their places, and `next` has each row's next.
spec fn is_partly_grouped<W: Word>(
  sorted: Buckets<W>,
  bucket: Int,
  next: [W],
  entries: [Moved<W>],
  count: Int,
) -> Bool {
  require 0 <= bucket < sorted.count()

  rows = sorted.rows_in(bucket)
  (every row, place in next {
    place.unpack() == start_of(rows, row) + seen(rows, row, count)
  })
    and every place, entry in entries {
      arrival = origin_of(rows, place)
      if 0 <= arrival < count { entry.is_from(sorted, sorted.member(bucket, arrival)) }
    }
}

proof fn sorting_makes_a_pattern(source: Pattern, offsets: [Size], rows: [Size], sources: [Int]) {
  require source.is_sorted_by_column(offsets, rows, sources)
  claim is_pattern(Shape { rows: source.shape.columns, columns: source.shape.rows }, offsets, rows)

  keys = source.column_keys()
  prove every j in 0..offsets.size {
    every i in 0..j { offsets[i] <= offsets[j] }
  }

  prove every column in 0..source.shape.columns {
    every j in offsets[column]..offsets[column + 1] {
      every i in offsets[column]..j { rows[i] < rows[j] }
    }
  } by {
    counting.key_fills_its_places(keys, column, i)
    counting.key_fills_its_places(keys, column, j)
  }
}

proof fn sorting_transposes(source: Pattern, shuffle: Shuffle) {
  require source.is_sorted_by_column(
    shuffle.pattern.offsets, shuffle.pattern.columns, shuffle.sources,
  )
  require shuffle.pattern.shape == Shape { rows: source.shape.columns, columns: source.shape.rows }
  claim shuffle.transposes(source)

  keys = source.column_keys()
  prove every row: Int, column: Int {
    shuffle.source_at(column, row) == source.slot_at(row, column)
  } by {
    (slot, place) = (source.slot_at(row, column), shuffle.pattern.slot_at(column, row))
    if place != no_slot { counting.key_fills_its_places(keys, column, place) }
    if slot != no_slot {
      counting.is_placed(keys, slot)
      counting.place_leads_back(keys, slot)
    }
  }
}
