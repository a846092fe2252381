// Choosing columns. Leaving a few out keeps long spans of slots, and any other choice shuffles
// them.

part of csr

// Column i of the result is column columns[i] of this matrix. They can be in any order, and can
// repeat.
pub fn Matrix.select_columns<T: Owned + Copy>(self, columns: [Int]) -> Matrix<T>
    fails ExtractError {
  tested claim succeeds == every column in columns { 0 <= column < @shape().columns }
  tested claim if succeeds {
    result.shape() == Shape { rows: @shape().rows, columns: columns.size }
  }

  tested claim if succeeds {
    every row in 0..@shape().rows {
      every index, column in columns { identical(result.entry(row, index), @entry(row, column)) }
    }
  }

  match column_selection(@pattern, columns) {
    :spans(collage) => collage.apply([@values()])
    :slots(shuffle) => shuffle.apply(@slot_values)
  }
}

type Selection = spans(Collage) | slots(Shuffle)

// Spans pay if the chosen columns have at most one gap in this many.
const columns_per_gap = 16

fn column_selection(source: Frozen<Pattern>, columns: [Int]) -> Selection fails ExtractError {
  shape = source.shape
  var is_increasing = true, gaps = 0, previous = -1
  for column in columns {
    if not (0 <= column < shape.columns) { fail :no_such_column(column, shape) }
    is_increasing &= column > previous
    gaps += Int(column != previous + 1)
    previous = column
  }

  // A table with an item for each column is fastest, but a matrix may be too wide for one.
  has_table = shape.columns <= 2 * (columns.size + source.columns.size)
  if has_table and is_increasing and gaps <= columns.size / columns_per_gap + 1 {
    return :spans(columns_collage(source, columns))
  }

  if buckets.fits_i32(0, columns.size, source.columns.size) {
    :slots(columns_shuffle<i32>(source, columns, has_table))
  } else {
    :slots(columns_shuffle<Int>(source, columns, has_table))
  }
}

fn columns_collage(source: Frozen<Pattern>, columns: [Int]) -> Collage {
  proved require are_rising(columns), every column in columns { 0 <= column < source.shape.columns }
  claim result.has_columns(source, columns)

  (places, rooms) = places_of(columns, source.shape.columns)
  shape = Shape { ..source.shape, columns: columns.size }
  frame = Frame { shape, sources: [source], renumbering: :looked_up(places) }
  cut = Cut.new(ColumnCutter { columns, rooms }, frame, source.bounds())
  prove every row in 0..shape.rows {
    every index, column in columns {
      identical(frame.pick_at(cut.row_picks(row), index), pick_of(0, source, row, column))
    }
  } by {
    kept_slots_have_entries(frame, columns, row, source.offsets[row + 1], index)
  }

  Collage { frame, cut }
}

// Returns each column's place among those chosen, counting from 1, and its room. That's how many of
// the columns just after it are chosen too, as far as a byte can say.
fn places_of(columns: [Int], width: Size) -> (List<Int>, List<u8>) {
  proved require are_rising(columns), every column in columns { 0 <= column < width }
  claim result.0.size == width
    and are_places(result.0, columns, 0)
    and are_rooms(result.1, result.0, columns)

  var places = List.filled(width, 0), rooms = List<u8>.filled(width, 0)
  for index, column in reverse columns {
    invariant are_places(places, columns, index) and are_rooms(rooms, places, columns)

    rooms[column] = if columns.get(index + 1) == column + 1 {
      min(rooms[column + 1], 253) + 1
    } else {
      0
    }

    places[column] = index + 1
  }

  (places, rooms)
}

data ColumnCutter { columns: [Int], rooms: [u8] }

ColumnCutter is Cutter {
  // `room` is how far the row above could move and still keep all of its entries.
  inline fn cut_row(self, frame: Frame, row: Size, edit part: Part, edit room: Int) -> u8 {
    source = frame.sources[0]
    proof kept_slots_are_a_row(frame, @columns, row, source.offsets[row + 1])
    shift = source.shifts[row]
    if shift > room {
      room = @cut_gaps(frame, row, edit part)
      return unrelated
    }

    proof shifted_row_is_kept(frame, @columns, row, room)
    room -= shift
    part.add_row(0, source, row)
    shift
  }

  spec fn is_for(self, frame: Frame) -> Bool {
    frame.chooses(@columns) and are_rooms(@rooms, frame.places(), @columns)
  }

  spec fn is_room(self, frame: Frame, row: Int, room: Int) -> Bool {
    frame.row_has_room(@columns, row - 1, room)
  }

  spec fn picks(self, frame: Frame, row: Int) -> [Pick] { frame.kept_in_row(row) }
}

// Adds the spans between a row's gaps. Returns its room, which is -1 if it has any gap.
inline fn ColumnCutter.cut_gaps(self, frame: Frame, row: Size, edit part: Part) -> Int {
  proved require @is_for(frame), row < frame.shape.rows
  claim identical(part.picks, old part.picks + frame.kept_in_row(row))
  claim result == -1 or frame.row_has_room(@columns, row, result)

  :looked_up(places) = frame.renumbering else never
  source = frame.sources[0]
  first = source.offsets[row]
  var start = first, room = Int(unrelated) - 1
  for at, column in source.row_columns(row) {
    invariant first <= start <= first + at and -1 <= room < unrelated
    invariant identical(
      part.picks + picks_in(0, start, first + at),
      old part.picks + frame.kept(first, first + at),
    )
    invariant room == -1
      or every slot in first..first + at { has_room(places, @columns, source.columns[slot], room) }

    proof one_more_pick(0, start, first + at)
    room = min(room, @rooms[column])
    if places[column] == 0 {
      part.add(0, start, first + at)
      (start, room) = (first + at + 1, -1)
    }
  }

  part.add(0, start, source.offsets[row + 1])
  room
}

// A column's places in the result form a chain, from left to right. The links count from 1, and 0
// ends a chain. `next` has the link after each place.
fn columns_shuffle<W: Word>(source: Pattern, columns: [Int], has_table: Bool) -> Shuffle {
  var next = List.filled(columns.size, W.pack(0))
  if has_table {
    var firsts = List.filled(source.shape.columns, W.pack(0))
    for index, column in reverse columns {
      next[index] = replace(edit firsts[column], W.pack(index + 1))
    }

    return shuffle_by_chains(source, next, column => firsts[column])
  }

  var firsts = Map<Int, W>()
  for index, column in reverse columns {
    next[index] = replace(edit firsts.get_or_insert(column, W.pack(0)), W.pack(index + 1))
  }

  shuffle_by_chains(source, next, column => firsts.get(column) else W.pack(0))
}

inline fn each_place<W: Word>(first: W, next: [W], visit: fn(Int)) {
  var link = first.unpack()
  while link != 0 {
    visit(link - 1)
    link = next[link - 1].unpack()
  }
}

inline fn shuffle_by_chains<W: Word>(
  source: Pattern,
  next: [W],
  first_link: pure fn(Int) -> W,
) -> Shuffle {
  bounds = source.bounds()
  var offsets = List<Size>.filled(source.shape.rows + 1, 0)
  spread.parts(edit offsets[1..], bounds, (index, edit sizes) => {
    for at, edit size in sizes {
      for column in source.row_columns(bounds[index] + at) {
        each_place(first_link(column), next, _ => { size += 1 })
      }
    }
  })

  sizes_to_offsets(edit offsets)
  var entries =
    List.filled(offsets[source.shape.rows], Moved { column: W.pack(0), source: W.pack(0) })
  spread.parts(edit entries, slot_bounds(offsets, bounds), (index, edit part) => {
    var end = 0
    for row in bounds[index]..bounds[index + 1] {
      start = end
      for slot in source.offsets[row]..source.offsets[row + 1] {
        each_place(first_link(source.columns[slot]), next, place => {
          part[end] = Moved { column: W.pack(place), source: W.pack(slot) }
          end += 1
        })
      }

      part[start..end].sort_by_int(entry => entry.column.unpack())
    }
  })

  shape = Shape { ..source.shape, columns: next.size }
  columns = Moved.columns(entries)
  Shuffle {
    pattern: Pattern { shape, shifts: row_shifts(offsets, columns), offsets, columns },
    sources: Moved.sources(entries),
  }
}
