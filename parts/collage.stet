// A stack, a block or a selection is pasted together from spans of other matrices' slots. Spans
// that meet are joined, so most of the work is in a few long copies.

part of csr

// The slots start..end of the source with that index. `at` is where they go in their part.
data Span { source: Size, start: Size, end: Size, at: Size }

// The spans of some consecutive rows.
type Part { spans: List<Span> = [], size: Size = 0, picks: ProofOnly<List<Pick>> = proof_only([]) }
  claim @picks.size == @size and start_of_span(@spans, 0, @size) == 0
  claim every index, span in @spans { span.covers(@picks, start_of_span(@spans, index + 1, @size)) }

inline fn Part.add(edit self, source: Size, start: Size, end: Size) {
  proved require start <= end
  claim identical(@picks, old @picks + picks_in(source, start, end))

  if start == end { return }
  if edit @spans.last() is some(last) and last.end == start and last.source == source {
    last.end = end
  } else {
    @spans.push(Span { source, start, end, at: @size })
  }

  @size = add_sizes(@size, end - start)
  @picks = proof_only(@picks + picks_in(source, start, end))
}

inline fn Part.add_row(edit self, source: Size, pattern: Pattern, row: Int) {
  proved require 0 <= row < pattern.shape.rows

  @add(source, pattern.offsets[row], pattern.offsets[row + 1])
}

// What a collage is made from, and the shape that it has.
type Frame { shape: Shape, sources: List<Frozen<Pattern>>, placement: Placement }

// Where a source's columns go in the result.
type Placement =
  // Each source moves this far to the right.
  | moved(List<Int>)
  // Each column is looked up, in a table that counts from 1.
  | looked_up(List<Int>)

// Says which slots make up each row of a collage. Each part has its own copy of the cutter, and
// gives it the rows in order, so it can remember something about the row above.
trait Cutter: Copy {
  // Adds a row's spans. Returns its shift if that's known already, or else `unrelated`.
  cut_row(edit self, frame: Frame, row: Size, edit part: Part) -> u8
    proved require row < frame.shape.rows, @is_ready_for(frame, row)
    claim @is_ready_for(frame, row + 1)
    claim every other: Int {
      identical(@picks(frame, other), (old self).picks(frame, other))
    }
    claim identical(part.picks, old part.picks + @picks(frame, row))
    claim frame.is_row(@picks(frame, row))
    claim result == unrelated
      or (row > 0 and frame.are_moved(@picks(frame, row - 1), @picks(frame, row), result))

  spec is_ready_for(self, frame: Frame, row: Int) -> Bool
  spec picks(self, frame: Frame, row: Int) -> [Pick]
}

// `starts` has the first slot of each part, and then the number of slots. `hints` has each row's
// shift if it's known already, or else `unrelated`.
type Cut { offsets: List<Size>, starts: List<Int>, parts: List<Part>, hints: List<u8> }
  claim are_parts(@parts, @starts) and are_offsets(@offsets, @hints.size, @starts[@parts.size])

// Cuts each part on a core of its own.
fn Cut.new<C: Cutter>(cutter: C, frame: Frame, bounds: [Int]) -> Cut {
  proved require are_bounds(bounds, frame.shape.rows),
    every top in bounds { cutter.is_ready_for(frame, top) }
  claim result.hints.size == frame.shape.rows and result.fits(frame)
  claim every row in 0..frame.shape.rows {
    identical(result.row_picks(row), cutter.picks(frame, row))
  }

  var offsets = List<Size>.filled(frame.shape.rows + 1, 0)
  pieces = spread.map_parts(edit offsets[1..], bounds, (index, edit ends) => {
    invariant every end in 1..=bounds[index] {
      offsets[end] == size_in_part(cutter, frame, bounds, end)
    }

    cut_part(cutter, frame, bounds[index], edit ends)
  })

  (parts, hints) = join_pieces(pieces, bounds)
  starts = running_totals(parts.map(part => part.size))
  add_starts(edit offsets, bounds, starts)
  prove every row, hint in hints { is_cut_well(cutter, frame, row, hint) }
  proof parts_have_offsets(cutter, frame, bounds, parts, starts, offsets)
  cut = Cut { offsets, starts, parts, hints }
  prove every row in 0..frame.shape.rows {
    identical(cut.row_picks(row), cutter.picks(frame, row))
  } by {
    row_is_cut(cutter, frame, bounds, cut, row)
  }

  proof good_rows_fit(cut, frame)
  cut
}

// Cuts the rows from `top` on, and notes where each ends in the part. Returns it, and their hints.
fn cut_part<C: Cutter>(cutter: C, frame: Frame, top: Size, edit ends: [Size]) -> (Part, List<u8>) {
  proved require cutter.is_ready_for(frame, top), top + ends.size <= frame.shape.rows
  claim identical(result.0.picks, picks_between(cutter, frame, top, top + ends.size))
  claim every at, end in ends { end == picks_between(cutter, frame, top, top + at + 1).size }
  claim result.1.size == ends.size
    and every at, hint in result.1 { is_cut_well(cutter, frame, top + at, hint) }

  var part = Part {}, own_cutter = copy cutter, hints = List.filled(ends.size, unrelated)
  for at in 0..ends.size {
    // What a cutter remembers never changes which slots it picks.
    invariant own_cutter.is_ready_for(frame, top + at)
    invariant every row: Int {
      identical(own_cutter.picks(frame, row), cutter.picks(frame, row))
    }

    hints[at] = own_cutter.cut_row(frame, top + at, edit part)
    ends[at] = part.size
  }

  (part, hints)
}

fn join_pieces(take pieces: List<(Part, List<u8>)>, bounds: [Int]) -> (List<Part>, List<u8>) {
  proved require bounds.size == pieces.size + 1, are_bounds(bounds, bounds[pieces.size])
  proved require every index, piece in pieces { piece.1.size == bounds[index + 1] - bounds[index] }
  claim result.0.size == bounds.size - 1
    and every index, part in result.0 { identical(part, (old pieces)[index].0) }
  claim result.1.size == bounds[bounds.size - 1] and every row, hint in result.1 {
    index = part_of(bounds, row)
    hint == (old pieces)[index].1[row - bounds[index]]
  }

  var parts = List<Part>(), hints = List<u8>()
  hints.reserve_exact(bounds[pieces.size])
  for at, (part, shifts) in take pieces {
    invariant parts.size == at
      and every index, done in parts { identical(done, (old pieces)[index].0) }
    invariant hints.size == bounds[at] and every row, hint in hints {
      index = part_of(bounds, row)
      hint == (old pieces)[index].1[row - bounds[index]]
    }

    parts.push(part)
    hints.extend(shifts)
  }

  (parts, hints)
}

// Turns where each row ends in its part into where it ends in the whole.
fn add_starts(edit offsets: [Size], bounds: [Int], starts: [Int]) {
  proved require are_bounds(bounds, offsets.size - 1), starts.size == bounds.size
  proved require every start in starts { 0 <= start <= 1 << 56 }
  claim offsets[0] == (old offsets)[0]
  claim every row in 1..offsets.size {
    offsets[row] == (old offsets)[row] + starts[part_of(bounds, row - 1)]
  }

  spec before = offsets
  spread.parts(edit offsets[1..], bounds, (index, edit ends) => {
    invariant every row, offset in offsets {
      offset
        == before[row] + if 0 < row <= bounds[index] { starts[part_of(bounds, row - 1)] } else { 0 }
    }

    add_start(edit ends, starts[index])
  })
}

inline fn add_start(edit ends: [Size], start: Size) {
  claim every at, end in ends { end == (old ends)[at] + start }

  for edit end in ends { end = add_sizes(end, start) }
}

fn Cut.size(self) -> Size { @offsets[@offsets.size - 1] }

type Collage { frame: Frame, cut: Cut }
  claim @cut.hints.size == @frame.shape.rows and @cut.fits(@frame)

// Returns the result's columns and its shifts.
fn Collage.columns(self) -> (List<Size>, List<u8>) {
  claim identical(result.0, @cut.new_columns(@frame))
    and are_shifts(result.1, @cut.offsets, result.0)

  // A part's rows may be few and long, or many and short, so the work is shared out afresh.
  bounds = balanced_bounds(@cut.offsets, part_count(@cut.size()))
  first_slots = slot_bounds(@cut.offsets, bounds)
  var columns = List<Size>.filled(@cut.size(), 0)
  spread.parts(edit columns, first_slots, (index, edit chunk) => {
    invariant is_written(columns, @cut.new_columns(@frame), 0, first_slots[index])

    @write_rows(bounds[index], bounds[index + 1], edit chunk)
  })

  shifts = remaining_shifts(@cut.offsets, columns, @cut.hints)
  (columns, shifts)
}

fn Collage.write_rows(self, top: Size, end: Size, edit columns: [Size]) {
  proved require top <= end <= @frame.shape.rows,
    columns.size == @cut.offsets[end] - @cut.offsets[top]
  claim is_written(columns, @cut.new_columns(@frame), @cut.offsets[top], @cut.offsets[end])

  wanted: ProofOnly<List<Size>> = proof_only(@cut.new_columns(@frame))

  // Going through the frame for each span's columns would slow down short spans.
  sources = List.filled_by(@frame.sources.size, index => @frame.sources[index].columns[..])
  (offsets, hints) = (@cut.offsets[..], @cut.hints[..])
  var row = top
  while row < end {
    invariant top <= row <= end and is_written(columns, wanted, offsets[top], offsets[row])

    next = run_end(hints, unrelated, row, end)
    @paste_columns(
      offsets[row],
      edit columns[offsets[row] - offsets[top]..offsets[next] - offsets[top]],
      sources,
    )
    row = write_shifted_rows(offsets, hints, top, next, end, edit columns, wanted)
  }
}

// Fills `run` with the columns of the slots from `first` on.
inline fn Collage.paste_columns(self, first: Size, edit run: [Size], sources: [[Size]]) {
  proved require first + run.size <= @cut.size(), @frame.has_source_columns(sources)
  claim every at, column in run { column == @cut.new_columns(@frame)[first + at] }

  starts = @cut.starts[..]
  var done = 0, index = starts.partition_point(start => start <= first) - 1
  while done < run.size {
    end = min(starts[index + 1] - first, run.size)
    proof part_has_picks(@cut, index)
    @cut.parts[index].paste_columns(
      @frame,
      first + done - starts[index],
      edit run[done..end],
      sources,
    )
    (done, index) = (end, index + 1)
  }
}

inline fn Part.paste_columns(self, frame: Frame, first: Size, edit run: [Size], sources: [[Size]]) {
  proved require first + run.size <= @size, frame.has_source_columns(sources)
  proved require every pick in @picks { frame.is_inside(pick) }
  claim every at, column in run { column == frame.column_of(@picks[first + at]) }

  var done = 0, index = @spans.partition_point(span => span.at <= first) - 1
  while done < run.size {
    invariant done == run.size
      or (0 <= index < @spans.size
        and @spans[index].at <= first + done < start_of_span(@spans, index + 1, @size))

    span = @spans[index]
    start = span.start + (first + done - span.at)
    count = min(span.end - start, run.size - done)
    prove every slot in start..start + count {
      frame.is_inside(Pick { source: span.source, slot })
    } by {
      prove frame.is_inside(@picks[first + done + slot - start])
    }

    // The last slot is in its source, so all of them are.
    prove frame.is_inside(@picks[first + done + count - 1])
    columns = sources[span.source][start..start + count]
    match frame.placement {
      :moved(distances) =>
        move_columns(columns, distances[span.source], edit run[done..done + count])
      :looked_up(places) => look_up_columns(columns, places, edit run[done..done + count])
    }

    (done, index) = (done + count, index + 1)
  }
}

inline fn look_up_columns(from: [Size], places: [Int], edit to: [Size]) {
  require from.size == to.size
  proved require every column in from {
    column < places.size and 0 <= places[column] - 1 <= 1 << 56
  }

  claim every at, column in to { column == places[from[at]] - 1 }

  for at, column in from { to[at] = places[column] - 1 }
}

// `values` has each source's. They're copied on this thread, while the other cores write the
// columns.
fn Collage.apply<T: Owned + Copy>(take self, values: [[T]]) -> Matrix<T> {
  proved require @frame.has_values(values)
  claim (old self).gives(result, values)

  // The values aren't returned from their closure, since some types can't be a parallel result.
  var slot_values = List<T>()
  (columns, shifts) = if @cut.size() < slots_per_chunk {
    slot_values = @cut.values(values)
    @columns()
  } else {
    parallel.both_complete(() => { slot_values = @cut.values(values) }, () => @columns()).1
  }

  @into_matrix(columns, shifts, slot_values, values)
}

// Finding a slot's span takes a search, which only pays if spans are this long on average. Shorter
// ones are copied on this thread, while the other cores write the columns.
const long_span = 1 << 13

fn Collage.apply_in_parallel<T: Owned + Copy>(take self, values: [[T]]) -> Matrix<T> {
  proved require @frame.has_values(values)
  claim (old self).gives(result, values)

  if @cut.parts.any(part => part.spans.size > part.size / long_span + 1) { return @apply(values) }

  (columns, shifts) = @columns()
  slot_values = @cut.values_in_parallel(values)
  @into_matrix(columns, shifts, slot_values, values)
}

fn Collage.into_matrix<T: Owned>(
  take self,
  take columns: List<Size>,
  take shifts: List<u8>,
  take slot_values: List<T>,
  _values: [[T]],
) -> Matrix<T> {
  proved require identical(columns, @cut.new_columns(@frame)),
    are_shifts(shifts, @cut.offsets, columns)
  proved require slot_values.size == @cut.size(), @cut.has_picked(slot_values, _values)
  claim (old self).gives(result, _values)

  Collage { frame, cut } = take self
  pattern = Pattern { shape: frame.shape, offsets: cut.offsets, columns, shifts }
  matrix = Matrix { pattern: Frozen.of(pattern), slot_values }
  matrix
}

fn Cut.values<T: Owned + Copy>(self, sources: [[T]]) -> List<T> {
  proved require @picks_from(sources)
  claim result.size == @size() and @has_picked(result, sources)

  var values = List<T>()
  values.reserve_exact(@size())
  for index, part in @parts {
    invariant values.size == @starts[index] and @has_picked(values, sources)

    proof part_has_picks(self, index)
    for at, span in part.spans {
      invariant values.size == @starts[index] + start_of_span(part.spans, at, part.size)

      // The span's last slot is in its source, so all of it is in range.
      prove part.picks[span.at + span.end - span.start - 1].is_in(sources)
      values.extend(sources[span.source][span.start..span.end])
    }
  }

  values
}

fn Cut.values_in_parallel<T: Owned + Copy>(self, sources: [[T]]) -> List<T> {
  proved require @picks_from(sources)
  claim result.size == @size() and @has_picked(result, sources)

  spread.joined(@size(), slot => @span_from(slot, sources))
}

// Returns the values of a slot, and of the later ones in its span.
fn Cut.span_from<T>(self, slot: Int, sources: [[T]]) -> [T] {
  from sources
  proved require 0 <= slot < @size(), @picks_from(sources)
  claim 0 < result.size <= @size() - slot
  claim every step, value in result {
    pick = @pick(slot + step)
    pick.is_in(sources) and identical(value, sources[pick.source][pick.slot])
  }

  index = @starts.partition_point(start => start <= slot) - 1
  (spans, at) = (@parts[index].spans[..], slot - @starts[index])
  span = spans[spans.partition_point(other => other.at <= at) - 1]

  // The span's last slot is in its source, so all of it is in range.
  proof part_has_picks(self, index)
  prove @parts[index].picks[span.at + span.end - span.start - 1].is_in(sources)
  sources[span.source][span.start + at - span.at..span.end]
}
