// Why choosing columns picks the right slots.

part of csr

spec fn Collage.has_columns(self, source: Frozen<Pattern>, columns: [Int]) -> Bool {
  identical(@frame.sources, [source])
    and @frame.shape.rows == source.shape.rows
    and @frame.shape.columns == columns.size
    and every row in 0..source.shape.rows {
      every index, column in columns {
        identical(@pick_at(row, index), pick_of(0, source, row, column))
      }
    }
}

// The table has the place of each chosen column from the index `first` on, and 0 for all others.
spec fn are_places(places: [Int], columns: [Int], first: Int) -> Bool {
  require first >= 0

  (every index in first..columns.size { places.get(columns[index]) == index + 1 })
    and every column, place in places {
      place == 0 or (first < place <= columns.size and columns[place - 1] == column)
    }
}

// The column is chosen, and so are the `room` after it, given that the chosen ones are rising.
spec fn has_room(places: [Int], columns: [Int], column: Int, room: Int) -> Bool {
  place = places.get(column) else 0
  place > 0
    and room >= 0
    and place + room <= columns.size
    and columns[place - 1 + room] == column + room
}

spec fn are_rooms(rooms: [u8], places: [Int], columns: [Int]) -> Bool {
  rooms.size == places.size and every column, room in rooms {
    places[column] == 0 or has_room(places, columns, column, room)
  }
}

spec fn Frame.places(self) -> [Int] {
  if @placement is :looked_up(places) { places } else { [] }
}

spec fn Frame.chooses(self, columns: [Int]) -> Bool {
  @sources.size == 1
    and @placement is :looked_up(_)
    and @shape.rows == @sources[0].shape.rows
    and @shape.columns == columns.size
    and @places().size == @sources[0].shape.columns
    and is_rising(columns)
    and are_places(@places(), columns, 0)
}

spec fn ColumnCutter.is_for(self, frame: Frame) -> Bool {
  frame.chooses(@columns) and are_rooms(@rooms, frame.places(), @columns)
}

spec fn Frame.row_has_room(self, columns: [Int], row: Int, room: Int) -> Bool {
  source = @sources.first() else return false
  0 <= row < source.shape.rows
    and 0 <= room < unrelated
    and every slot in source.offsets[row]..source.offsets[row + 1] {
      has_room(@places(), columns, source.columns[slot], room)
    }
}

// The slots in start..end whose columns are chosen.
spec fn Frame.kept(self, start: Int, end: Int) -> [Pick] {
  decreases end - start

  if end <= start { return [] }
  last = Pick { source: 0, slot: end - 1 }
  if @column_of(last) >= 0 { @kept(start, end - 1) + [last] } else { @kept(start, end - 1) }
}

spec fn Frame.kept_in_row(self, row: Int) -> [Pick] {
  source = @sources.first() else return []
  if 0 <= row < source.shape.rows {
    @kept(source.offsets[row], source.offsets[row + 1])
  } else {
    []
  }
}

proof fn kept_slots_are_a_row(frame: Frame, columns: [Int], row: Int, end: Int) {
  require frame.chooses(columns), 0 <= row < frame.shape.rows

  spec start = frame.sources[0].offsets[row]

  require start <= end <= frame.sources[0].offsets[row + 1]
  decreases end

  claim frame.is_row(frame.kept(start, end))
  claim every pick in frame.kept(start, end) {
    pick.source == 0 and start <= pick.slot < end and frame.column_of(pick) >= 0
  }

  if end == start { return }
  kept_slots_are_a_row(frame, columns, row, end - 1)
}

proof fn kept_slots_have_entries(frame: Frame, columns: [Int], row: Int, end: Int, index: Int) {
  require frame.chooses(columns), 0 <= row < frame.shape.rows, 0 <= index < columns.size

  spec start = frame.sources[0].offsets[row]
  spec slot = frame.sources[0].slot_at(row, columns[index])

  require start <= end <= frame.sources[0].offsets[row + 1]
  decreases end

  claim identical(
    frame.pick_at(frame.kept(start, end), index),
    if start <= slot < end { some(Pick { source: 0, slot }) } else { none },
  )

  if end == start { return }
  kept_slots_have_entries(frame, columns, row, end - 1, index)
}

proof fn all_are_kept(frame: Frame, start: Int, end: Int) {
  require start <= end, every slot in start..end { frame.column_of(Pick { source: 0, slot }) >= 0 }
  decreases end - start
  claim identical(frame.kept(start, end), picks_in(0, start, end))

  if start < end { all_are_kept(frame, start, end - 1) }
}

// A row that moves no further than the one above had room to keeps all of its entries.
proof fn shifted_row_is_kept(frame: Frame, columns: [Int], row: Int, room: Int) {
  require frame.chooses(columns), row < frame.shape.rows, frame.row_has_room(columns, row - 1, room)

  spec source = frame.sources[0]
  spec shift = source.shifts[row]

  require shift <= room

  claim frame.row_has_room(columns, row, room - shift)
  claim identical(frame.kept_in_row(row), frame.whole_row(0, row))
  claim frame.are_moved(frame.kept_in_row(row - 1), frame.kept_in_row(row), shift)

  (above, start, end) = (source.offsets[row - 1], source.offsets[row], source.offsets[row + 1])
  places = frame.places()
  shift_moves_each_slot(source.offsets, source.columns, row, shift)
  prove every slot in start..end {
    has_room(places, columns, source.columns[slot], room - shift)
      and places[source.columns[slot]] == places[source.columns[slot - start + above]] + shift
  } by {
    room_is_used(places, columns, source.columns[slot - start + above], room, shift)
  }

  all_are_kept(frame, start, end)
}

proof fn room_is_used(places: [Int], columns: [Int], column: Int, room: Int, shift: Int) {
  require is_rising(columns),
    are_places(places, columns, 0),
    has_room(places, columns, column, room),
    0 <= shift <= room
  claim has_room(places, columns, column + shift, room - shift)
    and places[column + shift] == places[column] + shift

  rising_items_spread(columns)
  prove columns[places[column] - 1 + shift] == column + shift
}
