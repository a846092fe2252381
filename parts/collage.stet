// A stack, a block or a selection is pasted together from spans of other matrices' slots. Spans
// that meet are joined, so most of the work is in a few long copies.

part of csr

// The slots start..end of the source with that index. `at` is where they go in their part.
data Span { source: Size, start: Size, end: Size, at: Size }

// The spans of some consecutive rows.
type Part { spans: List<Span> = [], size: Size = 0 }

inline fn Part.add(edit self, source: Size, start: Size, end: Size) {
  if start == end { return }
  if edit @spans.last() is some(last) and last.end == start and last.source == source {
    last.end = end
  } else {
    @spans.push(Span { source, start, end, at: @size })
  }

  @size += end - start
}

inline fn Part.add_row(edit self, source: Size, pattern: Pattern, row: Int) {
  @add(source, pattern.offsets[row], pattern.offsets[row + 1])
}

// How to turn a source's column into the result's.
type Renumbering =
  // Each source moves this far to the right.
  | moved(List<Int>)
  // Each column is looked up, in a table that counts from 1.
  | looked_up(List<Int>)

// The parts lie between `bounds`, and each starts at its first row's offset. `hints` has each row's
// shift if it's known already, or else `unrelated`.
type Cut { offsets: List<Size>, bounds: List<Int>, parts: List<Part>, hints: List<u8> }

// Cuts each part on a core of its own. `cut_row` adds a row's spans, and returns its hint. It has a
// number of its own to remember things by, which starts at -1 in each part.
inline fn Cut.new(take bounds: List<Int>, cut_row: pure fn(Int, edit Part, edit Int) -> u8) -> Cut {
  var offsets = List<Size>.filled(bounds[bounds.size - 1] + 1, 0)
  pieces = spread.map_parts(edit offsets[1..], bounds, (index, edit ends) => {
    var part = Part {}, memo = -1
    shifts = List.filled_by(ends.size, at => {
      shift = cut_row(bounds[index] + at, edit part, edit memo)
      ends[at] = part.size
      shift
    })

    (part, shifts)
  })

  var parts = List<Part>(), hints = List<u8>()
  for (part, shifts) in take pieces {
    parts.push(part)
    hints.extend(shifts)
  }

  starts = running_totals(parts.map(part => part.size))
  spread.parts(edit offsets[1..], bounds, (index, edit ends) => {
    for edit end in ends { end += starts[index] }
  })

  Cut { offsets, bounds, parts, hints }
}

type Collage { shape: Shape, cut: Cut, sources: List<Frozen<Pattern>>, renumbering: Renumbering }
  tested claim is_pattern(@shape, @cut.offsets, @cut.columns(@sources, @renumbering).0)

// Returns the result's columns and its shifts.
fn Cut.columns(
  self,
  sources: [Frozen<Pattern>],
  renumbering: Renumbering,
) -> (List<Size>, List<u8>) {
  // A part's rows may be few and long, or many and short, so the work is shared out afresh.
  bounds = balanced_bounds(@offsets, part_count(@size()))
  var columns = List<Size>.filled(@size(), 0)
  spread.parts(edit columns, slot_bounds(@offsets, bounds), (index, edit chunk) => {
    (top, end) = (bounds[index], bounds[index + 1])
    write_rows(@offsets[top..end + 1], @hints[top..end], edit chunk, (first, edit run) => {
      @each_span(first, run.size, span => {
        from = sources[span.source].columns[span.start..span.end]
        edit to = run[span.at..span.at + from.size]
        match renumbering {
          :moved(distances) => move_columns(from, distances[span.source], edit to)
          :looked_up(places) => for at, column in from { to[at] = places[column] - 1 }
        }
      })
    })
  })

  shifts = remaining_shifts(@offsets, columns, @hints)
  (columns, shifts)
}

fn Cut.size(self) -> Size { @offsets[@offsets.size - 1] }

// Visits what goes in the `count` slots from `first` on. Each span's `at` counts from `first`.
inline fn Cut.each_span(self, first: Int, count: Int, visit: fn(Span)) {
  for index in @bounds.partition_point(row => @offsets[row] <= first) - 1..@parts.size {
    spans = @parts[index].spans[..]
    skipped = first - @offsets[@bounds[index]]
    for span in spans[max(spans.partition_point(span => span.at <= skipped) - 1, 0)..] {
      at = span.at - skipped
      if at >= count { return }
      start = span.start + max(-at, 0)
      visit(Span { ..span, start, end: min(span.end, span.start + count - at), at: max(at, 0) })
    }
  }
}

// `values` has each source's. They're copied on this thread, while the other cores write the
// columns.
fn Collage.apply<T: Owned + Copy>(take self, values: [[T]]) -> Matrix<T> {
  Collage { shape, cut, sources, renumbering } = take self

  // The values aren't returned from their closure, since some types can't be a parallel result.
  var slot_values = List<T>()
  (columns, shifts) = if cut.size() < slots_per_chunk {
    slot_values = cut.values(values)
    cut.columns(sources, renumbering)
  } else {
    parallel.both_complete(
      () => { slot_values = cut.values(values) },
      () => cut.columns(sources, renumbering),
    ).1
  }

  pattern = Pattern { shape, offsets: cut.offsets, columns, shifts }
  Matrix { pattern: Frozen.of(pattern), slot_values }
}

fn Cut.values<T: Owned + Copy>(self, sources: [[T]]) -> List<T> {
  var values = List<T>()
  values.reserve_exact(@size())
  for part in @parts {
    for span in part.spans { values.extend(sources[span.source][span.start..span.end]) }
  }

  values
}
