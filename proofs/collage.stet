// A collage is modeled as a list of picks, one for each of its slots.

part of csr

// A slot of the source with that index.
spec data Pick { source: Int, slot: Int }

spec fn picks_in(source: Int, start: Int, end: Int) -> [Pick] {
  opaque

  claim result.size == max(end - start, 0)
    and every at, pick in result { pick.source == source and pick.slot == start + at }

  range_list(start, end).map(slot => Pick { source, slot })
}

// The slot that has a source's entry at a position.
spec fn pick_of(source: Int, pattern: Pattern, row: Int, column: Int) -> Pick? {
  slot = pattern.slot_at(row, column)
  if slot == no_slot { none } else { Pick { source, slot } }
}

spec fn Pick.is_in<T>(self, sources: [[T]]) -> Bool {
  0 <= @source < sources.size and 0 <= @slot < sources[@source].size
}

spec fn picked<T>(pick: Pick?, sources: [[T]]) -> T? {
  if pick is some(found) and found.is_in(sources) {
    sources[found.source][found.slot]
  } else {
    none
  }
}

spec fn start_of_span(spans: [Span], index: Int, size: Int) -> Int {
  if 0 <= index < spans.size { spans[index].at } else { size }
}

// The span's slots are the picks from its `at` up to `next`.
spec fn Span.covers(self, picks: [Pick], next: Int) -> Bool {
  @start < @end and next == @at + @end - @start and next <= picks.size and every at in @at..next {
    picks[at].source == @source and picks[at].slot == @start + at - @at
  }
}

// The column that a pick has in the result. It's negative if it has none.
spec fn Frame.column_of(self, pick: Pick) -> Int {
  source = @sources.get(pick.source) else return -1
  column = source.columns.get(pick.slot) else return -1
  match @placement {
    :moved(distances) => if distances.get(pick.source) is some(distance) {
      column + distance
    } else {
      -1
    }
    :looked_up(places) => (places.get(column) else 0) - 1
  }
}

spec fn Frame.is_inside(self, pick: Pick) -> Bool { 0 <= @column_of(pick) < @shape.columns }

// The picks' columns strictly increase, and lie inside the shape.
spec fn Frame.is_row(self, picks: [Pick]) -> Bool {
  opaque

  (every pick in picks { 0 <= @column_of(pick) < @shape.columns }) and every j in 0..picks.size {
    every i in 0..j { @column_of(picks[i]) < @column_of(picks[j]) }
  }
}

spec fn Frame.are_moved(self, above: [Pick], below: [Pick], distance: Int) -> Bool {
  opaque

  below.size == above.size
    and every at in 0..below.size { @column_of(below[at]) == @column_of(above[at]) + distance }
}

spec fn Frame.pick_at(self, picks: [Pick], column: Int) -> Pick? {
  opaque

  claim if result is some(found) {
    picks.has(found) and @column_of(found) == column
  } else {
    every pick in picks { @column_of(pick) != column }
  }

  picks.first_where(pick => @column_of(pick) == column)
}

spec fn Frame.has_values<T>(self, values: [[T]]) -> Bool {
  values.size == @sources.size
    and every index in 0..values.size { values[index].size == @sources[index].columns.size }
}

spec fn Frame.has_source_columns(self, columns: [[Size]]) -> Bool {
  columns.size == @sources.size
    and every index in 0..columns.size { identical(columns[index], @sources[index].columns) }
}

spec fn are_parts(parts: [Part], starts: [Int]) -> Bool {
  starts.size == parts.size + 1
    and are_bounds(starts, starts[parts.size])
    and every index, part in parts { starts[index + 1] == starts[index] + part.size }
}

spec fn Cut.pick(self, slot: Int) -> Pick {
  opaque

  if not (0 <= slot < @size()) { return Pick { source: -1, slot: -1 } }
  index = part_of(@starts, slot)
  @parts[index].picks[slot - @starts[index]]
}

proof fn part_has_picks(cut: Cut, index: Int) {
  require 0 <= index < cut.parts.size
  claim every slot in cut.starts[index]..cut.starts[index + 1] {
    identical(cut.pick(slot), cut.parts[index].picks[slot - cut.starts[index]])
  }

  claim every at, pick in cut.parts[index].picks {
    identical(pick, cut.pick(cut.starts[index] + at))
  }
}

spec fn Cut.row_picks(self, row: Int) -> [Pick] {
  opaque

  claim result.size == if 0 <= row < @hints.size { @offsets[row + 1] - @offsets[row] } else { 0 }
  claim every at, pick in result { identical(pick, @pick(@offsets[row] + at)) }

  if not (0 <= row < @hints.size) { return [] }
  range_list(@offsets[row], @offsets[row + 1]).map(slot => @pick(slot))
}

spec fn Cut.new_columns(self, frame: Frame) -> [Size] {
  opaque

  claim result.size == @size()
    and every slot, column in result { column == frame.column_of(@pick(slot)).clamp(0, 1 << 56) }

  range_list(0, @size()).map(slot => Size(frame.column_of(@pick(slot)).clamp(0, 1 << 56)))
}

// The cut makes a well-formed pattern, and its hints are right.
spec fn Cut.fits(self, frame: Frame) -> Bool {
  (every slot in 0..@size() { 0 <= frame.column_of(@pick(slot)) < frame.shape.columns })
    and is_pattern(frame.shape, @offsets, @new_columns(frame))
    and are_hints(@hints, @offsets, @new_columns(frame))
}

spec fn Cut.picks_from<T>(self, sources: [[T]]) -> Bool {
  every slot in 0..@size() { @pick(slot).is_in(sources) }
}

// The values are those of the first slots.
spec fn Cut.has_picked<T>(self, values: [T], sources: [[T]]) -> Bool {
  every slot, value in values {
    pick = @pick(slot)
    pick.is_in(sources) and identical(value, sources[pick.source][pick.slot])
  }
}

spec fn Collage.pick_at(self, row: Int, column: Int) -> Pick? {
  @frame.pick_at(@cut.row_picks(row), column)
}

spec fn Collage.is_from(self, sources: [Frozen<Pattern>], shape: Shape) -> Bool {
  identical(@frame.sources, sources) and @frame.shape == shape
}

spec fn Collage.gives<T: Owned>(self, matrix: Matrix<T>, values: [[T]]) -> Bool {
  matrix.shape() == @frame.shape and every row: Int, column: Int {
    identical(matrix.entry(row, column), picked(@pick_at(row, column), values))
  }
}

// The picks of the rows top..end.
spec fn picks_between<C: Cutter>(cutter: C, frame: Frame, top: Int, end: Int) -> [Pick] {
  decreases end - top

  if end <= top {
    []
  } else {
    picks_between(cutter, frame, top, end - 1) + cutter.picks(frame, end - 1)
  }
}

// Where the row above `end` ends in its part.
spec fn size_in_part<C: Cutter>(cutter: C, frame: Frame, bounds: [Int], end: Int) -> Int {
  picks_between(cutter, frame, bounds.get(part_of(bounds, end - 1)) else 0, end).size
}

spec fn is_cut_well<C: Cutter>(cutter: C, frame: Frame, row: Int, hint: u8) -> Bool {
  picks = cutter.picks(frame, row)
  frame.is_row(picks)
    and (hint == unrelated
      or (row > 0 and frame.are_moved(cutter.picks(frame, row - 1), picks, hint)))
}

spec fn are_cut<C: Cutter>(
  cutter: C,
  frame: Frame,
  bounds: [Int],
  parts: [Part],
  starts: [Int],
  offsets: [Size],
) -> Bool {
  are_bounds(bounds, offsets.size - 1)
    and are_parts(parts, starts)
    and starts.size == bounds.size
    and offsets[0] == 0
    and (every index, part in parts {
      identical(part.picks, picks_between(cutter, frame, bounds[index], bounds[index + 1]))
    })
    and every end in 1..offsets.size {
      offsets[end] == starts[part_of(bounds, end - 1)] + size_in_part(cutter, frame, bounds, end)
    }
}

proof fn offset_is_in_part<C: Cutter>(
  cutter: C,
  frame: Frame,
  bounds: [Int],
  parts: [Part],
  starts: [Int],
  offsets: [Size],
  index: Int,
  row: Int,
) {
  require are_cut(cutter, frame, bounds, parts, starts, offsets), 0 <= index < bounds.size
  require row == bounds[index] or (index < parts.size and bounds[index] < row <= bounds[index + 1])
  decreases index
  claim offsets[row] == starts[index] + picks_between(cutter, frame, bounds[index], row).size

  if row <= bounds[index] and index > 0 {
    offset_is_in_part(cutter, frame, bounds, parts, starts, offsets, index - 1, row)
  }
}

proof fn parts_have_offsets<C: Cutter>(
  cutter: C,
  frame: Frame,
  bounds: [Int],
  parts: [Part],
  starts: [Int],
  offsets: [Size],
) {
  require are_cut(cutter, frame, bounds, parts, starts, offsets)
  claim are_offsets(offsets, offsets.size - 1, starts[parts.size])

  offset_is_in_part(cutter, frame, bounds, parts, starts, offsets, parts.size, offsets.size - 1)
  prove every row in 1..offsets.size { offsets[row - 1] <= offsets[row] } by {
    offset_is_in_part(
      cutter,
      frame,
      bounds,
      parts,
      starts,
      offsets,
      part_of(bounds, row - 1),
      row - 1,
    )
  }
}

proof fn row_is_among_picks<C: Cutter>(
  cutter: C,
  frame: Frame,
  top: Int,
  row: Int,
  end: Int,
  at: Int,
) {
  require top <= row < end, 0 <= at < cutter.picks(frame, row).size

  spec place = picks_between(cutter, frame, top, row).size + at
  spec all = picks_between(cutter, frame, top, end)

  decreases end - row

  claim place < all.size and identical(all[place], cutter.picks(frame, row)[at])

  if row < end - 1 { row_is_among_picks(cutter, frame, top, row, end - 1, at) }
}

proof fn row_is_cut<C: Cutter>(cutter: C, frame: Frame, bounds: [Int], cut: Cut, row: Int) {
  require are_cut(cutter, frame, bounds, cut.parts, cut.starts, cut.offsets),
    0 <= row < cut.hints.size
  claim identical(cut.row_picks(row), cutter.picks(frame, row))

  index = part_of(bounds, row)
  offset_is_in_part(cutter, frame, bounds, cut.parts, cut.starts, cut.offsets, index, row)
  prove cut.row_picks(row).size == cutter.picks(frame, row).size
  prove every at, pick in cut.row_picks(row) { identical(pick, cutter.picks(frame, row)[at]) } by {
    row_is_among_picks(cutter, frame, bounds[index], row, bounds[index + 1], at)
    part_has_picks(cut, index)
  }
}

proof fn good_rows_fit(cut: Cut, frame: Frame) {
  require cut.hints.size == frame.shape.rows
  require every row, hint in cut.hints {
    frame.is_row(cut.row_picks(row))
      and (hint == unrelated
        or (row > 0 and frame.are_moved(cut.row_picks(row - 1), cut.row_picks(row), hint)))
  }

  claim cut.fits(frame)

  (offsets, columns) = (cut.offsets, cut.new_columns(frame))
  prove every slot in 0..cut.size() { 0 <= frame.column_of(cut.pick(slot)) < frame.shape.columns }

  prove every row in 0..frame.shape.rows {
    every j in offsets[row]..offsets[row + 1] {
      every i in offsets[row]..j { columns[i] < columns[j] }
    }
  }

  prove every row, hint in cut.hints {
    if hint != unrelated { is_shifted(offsets, columns, row, hint) }
  } by {
    (above, below) = (cut.row_picks(row - 1), cut.row_picks(row))
    unfold frame.are_moved(above, below, hint)
    unfold is_shifted(offsets, columns, row, hint)
  }
}
