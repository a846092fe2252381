// Choosing columns. Leaving a few out keeps long spans of slots, and any other choice shuffles
// them.

part of csr

// Column i of the result is column columns[i] of this matrix. They can be in any order, and can
// repeat.
pub fn Matrix.select_columns<T: Owned + Copy>(self, columns: [Int]) -> Matrix<T>
    fails ExtractError {
  claim succeeds == every column in columns { 0 <= column < @shape().columns }
  claim if succeeds { has_columns(result, self, columns) }

  match column_selection(@pattern, columns) {
    :spans(collage) => collage.apply([@values()])
    :slots(shuffle) => shuffle.apply(@slot_values)
  }
}

// As `select_columns`, on all cores.
pub fn Matrix.select_columns_in_parallel<T: Owned + Copy>(self, columns: [Int]) -> Matrix<T>
    fails ExtractError {
  claim succeeds == every column in columns { 0 <= column < @shape().columns }
  claim if succeeds { has_columns(result, self, columns) }
  tested claim same as Matrix.select_columns

  match column_selection(@pattern, columns) {
    :spans(collage) => collage.apply_in_parallel([@values()])
    :slots(shuffle) => shuffle.apply_in_parallel(@slot_values)
  }
}

type Selection = spans(Collage) | slots(Shuffle)

// Spans pay if the chosen columns have at most one gap in this many.
const columns_per_gap = 16

fn column_selection(source: Frozen<Pattern>, columns: [Int]) -> Selection fails ExtractError {
  claim succeeds == every column in columns { 0 <= column < source.shape.columns }
  claim if succeeds {
    match result {
      :spans(collage) => collage.has_columns(source, columns)
      :slots(shuffle) => shuffle.has_columns(source, columns)
    }
  }

  shape = source.shape
  var is_increasing = true, gaps = 0, previous = -1
  for column in columns {
    if not (0 <= column < shape.columns) { fail :no_such_column(column, shape) }
    is_increasing &= column > previous
    gaps += Int(column != previous + 1)
    previous = column
  }

  // A table with an item for each column is fastest, but a matrix may be too wide for one.
  has_table = shape.columns <= 2 * (columns.size + source.columns.size)
  if has_table and is_increasing and gaps <= columns.size / columns_per_gap + 1 {
    return :spans(columns_collage(source, columns))
  }

  if fits_i32(0, columns.size, source.columns.size) {
    :slots(columns_shuffle<i32>(source, columns, has_table))
  } else {
    :slots(columns_shuffle<Int>(source, columns, has_table))
  }
}

fn columns_collage(source: Frozen<Pattern>, columns: [Int]) -> Collage {
  proved require is_rising(columns), every column in columns { 0 <= column < source.shape.columns }
  claim result.has_columns(source, columns)

  (places, rooms) = places_of(columns, source.shape.columns)
  shape = Shape { ..source.shape, columns: columns.size }
  frame = Frame { shape, sources: [source], placement: :looked_up(places) }
  cut = Cut.new(ColumnCutter { columns, rooms }, frame, source.bounds())
  prove every row in 0..shape.rows {
    every index, column in columns {
      identical(frame.pick_at(cut.row_picks(row), index), pick_of(0, source, row, column))
    }
  } by {
    kept_slots_have_entries(frame, columns, row, source.offsets[row + 1], index)
  }

  Collage { frame, cut }
}

// A row keeps its entries if its shift is within their room, so `unrelated` must never be.
const max_room: u8 = unrelated - 1

// Returns each column's place among those chosen, counting from 1, and its room. That's how many of
// the columns just after it are chosen too, up to `max_room`.
fn places_of(columns: [Int], width: Size) -> (List<Int>, List<u8>) {
  proved require is_rising(columns), every column in columns { 0 <= column < width }
  claim result.0.size == width
    and are_places(result.0, columns, 0)
    and are_rooms(result.1, result.0, columns)

  proof rising_items_spread(columns)
  var places = List.filled(width, 0), rooms = List<u8>.filled(width, 0)
  for index, column in reverse columns {
    rooms[column] = if columns.get(index + 1) == column + 1 {
      min(rooms[column + 1], max_room - 1) + 1
    } else {
      0
    }

    places[column] = index + 1
  }

  (places, rooms)
}

data ColumnCutter {
  columns: [Int],
  rooms: [u8],

  // The least room of any column in the row above. That row could move so far and still keep all of
  // its entries.
  room_above: Int = no_room,
}

// The room of a row that has lost an entry, or isn't in this part. No shift is this small.
const no_room = -1

ColumnCutter is Cutter {
  inline fn cut_row(edit self, frame: Frame, row: Size, edit part: Part) -> u8 {
    source = frame.sources[0]
    proof kept_slots_are_a_row(frame, @columns, row, source.offsets[row + 1])
    shift = source.shifts[row]
    if shift > @room_above {
      @room_above = @cut_gaps(frame, row, edit part)
      return unrelated
    }

    proof shifted_row_is_kept(frame, @columns, row, @room_above)
    @room_above -= shift
    part.add_row(0, source, row)
    shift
  }

  spec fn is_ready_for(self, frame: Frame, row: Int) -> Bool {
    @is_for(frame)
      and (@room_above == no_room or frame.row_has_room(@columns, row - 1, @room_above))
  }

  spec fn picks(self, frame: Frame, row: Int) -> [Pick] { frame.kept_in_row(row) }
}

// Adds the spans between a row's gaps. Returns its room, which is `no_room` if it has any gap.
inline fn ColumnCutter.cut_gaps(self, frame: Frame, row: Size, edit part: Part) -> Int {
  proved require @is_for(frame), row < frame.shape.rows
  claim identical(part.picks, old part.picks + frame.kept_in_row(row))
  claim result == no_room or frame.row_has_room(@columns, row, result)

  :looked_up(places) = frame.placement else never
  source = frame.sources[0]
  first = source.offsets[row]
  proof rising_items_spread(@columns)
  var start = first, room = Int(max_room)
  for at, column in source.row_columns(row) {
    invariant first <= start <= first + at and no_room <= room < unrelated
    invariant identical(
      part.picks + picks_in(0, start, first + at),
      old part.picks + frame.kept(first, first + at),
    )
    invariant room == no_room
      or every slot in first..first + at { has_room(places, @columns, source.columns[slot], room) }

    room = min(room, @rooms[column])
    if places[column] == 0 {
      part.add(0, start, first + at)
      (start, room) = (first + at + 1, no_room)
    }
  }

  part.add(0, start, source.offsets[row + 1])
  room
}

// A column's places in the result form a chain, from left to right. The links count from 1, and 0
// ends a chain. `next` has the link after each place.
fn columns_shuffle<W: Word>(source: Pattern, columns: [Int], has_table: Bool) -> Shuffle {
  proved require every column in columns { 0 <= column < source.shape.columns }
  proved require max(columns.size, source.columns.size) <= W.largest()
  claim result.has_columns(source, columns)

  var next = List.filled(columns.size, W.pack(0))
  if has_table {
    var firsts = List.filled(source.shape.columns, W.pack(0))
    for index, column in reverse columns {
      invariant are_links(next, columns, index)
      invariant every other, first in firsts { first.unpack() == link_from(columns, other, index) }

      next[index] = replace(edit firsts[column], W.pack(index + 1))
    }

    // No column past the table was chosen, so 0 is the right link for one.
    return shuffle_by_chains(source, columns, next, column => firsts.get(column) else W.pack(0))
  }

  var firsts = Map<Int, W>()
  for index, column in reverse columns {
    invariant are_links(next, columns, index)
    invariant every other: Int {
      (firsts.get(other) else W.pack(0)).unpack() == link_from(columns, other, index)
    }

    next[index] = replace(edit firsts.get_or_insert(column, W.pack(0)), W.pack(index + 1))
  }

  shuffle_by_chains(source, columns, next, column => firsts.get(column) else W.pack(0))
}

inline fn shuffle_by_chains<W: Word>(
  source: Pattern,
  columns: [Int],
  next: [W],
  first_link: pure fn(Int) -> W,
) -> Shuffle {
  proved require are_chains(source, columns, next, first_link)
  claim result.has_columns(source, columns)

  shape = Shape { ..source.shape, columns: columns.size }
  bounds = source.bounds()
  var offsets = List<Size>.filled(shape.rows + 1, 0)
  spread.parts(edit offsets[1..], bounds, (index, edit sizes) => {
    invariant every end in 1..=bounds[index] {
      offsets[end] == chosen_in_row(source, columns, end - 1).size
    }

    count_places(source, columns, bounds[index], edit sizes, next, first_link)
  })

  sizes_to_offsets(edit offsets)
  first_slots = slot_bounds(offsets, bounds)
  var entries = List.filled(offsets[shape.rows], Moved { column: W.pack(0), source: W.pack(0) })
  spread.parts(edit entries, first_slots, (index, edit part) => {
    invariant every slot in 0..first_slots[index] {
      entries[slot].is_chosen(source, columns, offsets, slot)
    }

    shuffle_rows(
      source,
      columns,
      offsets,
      bounds[index],
      bounds[index + 1],
      edit part,
      next,
      first_link,
    )
  })

  places = Moved.columns(entries)
  proof chosen_rows_make_a_pattern(source, columns, offsets, entries, places)
  pattern = Pattern.new(shape, offsets, places)
  shuffle = Shuffle { pattern, sources: Moved.sources(entries) }
  proof chosen_rows_have_entries(source, columns, entries, shuffle)
  shuffle
}

// Finds the size of each row from `top` on.
inline fn count_places<W: Word>(
  source: Pattern,
  columns: [Int],
  top: Size,
  edit sizes: [Size],
  next: [W],
  first_link: fn(Int) -> W,
) {
  proved require are_chains(source, columns, next, first_link),
    top + sizes.size <= source.shape.rows
  claim every at, size in sizes { size == chosen_in_row(source, columns, top + at).size }

  for at in 0..sizes.size {
    var size: Size = 0
    for slot in source.offsets[top + at]..source.offsets[top + at + 1] {
      invariant size == taken_before(source, columns, top + at, slot, 0, columns.size).size

      var link = first_link(source.columns[slot]).unpack()
      proof chain_skips_nothing(source, columns, top + at, slot, 0, columns.size)
      while link != 0 {
        invariant size == taken_so_far(source, columns, top + at, slot, link).size

        proof link_is_taken(source, columns, top + at, slot, link)
        size += 1
        link = next[link - 1].unpack()
      }
    }

    sizes[at] = size
  }
}

inline fn shuffle_rows<W: Word>(
  source: Pattern,
  columns: [Int],
  offsets: [Size],
  top: Size,
  end: Size,
  edit entries: [Moved<W>],
  next: [W],
  first_link: fn(Int) -> W,
) {
  proved require are_chains(source, columns, next, first_link),
    are_chosen_offsets(source, columns, offsets)
  proved require top <= end <= source.shape.rows, entries.size == offsets[end] - offsets[top]
  claim every at, entry in entries { entry.is_chosen(source, columns, offsets, offsets[top] + at) }

  first = offsets[top]
  for row in top..end {
    shuffle_row(
      source,
      columns,
      row,
      edit entries[offsets[row] - first..offsets[row + 1] - first],
      next,
      first_link,
    )
  }
}

inline fn shuffle_row<W: Word>(
  source: Pattern,
  columns: [Int],
  row: Size,
  edit entries: [Moved<W>],
  next: [W],
  first_link: fn(Int) -> W,
) {
  proved require are_chains(source, columns, next, first_link), row < source.shape.rows
  proved require entries.size == chosen_in_row(source, columns, row).size
  claim every at, entry in entries {
    entry.column.unpack() == chosen_in_row(source, columns, row)[at]
  }

  claim every entry in entries { entry.has_source(source, columns, row) }

  var end = 0
  for slot in source.offsets[row]..source.offsets[row + 1] {
    invariant end == taken_before(source, columns, row, slot, 0, columns.size).size
      and end <= entries.size

    var link = first_link(source.columns[slot]).unpack()
    proof chain_skips_nothing(source, columns, row, slot, 0, columns.size)
    while link != 0 {
      invariant end == taken_so_far(source, columns, row, slot, link).size and end <= entries.size
      invariant are_taken(
        entries,
        end,
        source,
        columns,
        row,
        slot,
        if link == 0 { columns.size } else { link - 1 },
      )

      proof link_is_taken(source, columns, row, slot, link)
      entries[end] = Moved { column: W.pack(link - 1), source: W.pack(slot) }
      end += 1
      link = next[link - 1].unpack()
    }
  }

  spec unsorted = entries
  entries.sort_by_int(entry => entry.column.unpack())
  proof sorted_entries_are_the_row(source, columns, row, unsorted, entries)
}

pub spec fn has_columns<T: Owned>(part: Matrix<T>, whole: Matrix<T>, columns: [Int]) -> Bool {
  part.shape().rows == whole.shape().rows
    and part.shape().columns == columns.size
    and every row in 0..whole.shape().rows {
      every index, column in columns { identical(part.entry(row, index), whole.entry(row, column)) }
    }
}
