// A stack, a block or a selection is pasted together from spans of other matrices' slots. Spans
// that meet are joined, so most of the work is in a few long copies.

part of csr

// The slots start..end of the source with that index. `at` is where they go in their part.
data Span { source: Size, start: Size, end: Size, at: Size }

// The spans of some rows in a row.
type Part { spans: List<Span> = [], size: Size = 0 }

inline fn Part.add(edit self, source: Size, start: Size, end: Size) {
  if start == end { return }
  if edit @spans.last() is some(last) and last.end == start and last.source == source {
    last.end = end
  } else {
    @spans.push(Span { source, start, end, at: @size })
  }

  @size += end - start
}

inline fn Part.add_row(edit self, source: Size, pattern: Pattern, row: Int) {
  @add(source, pattern.offsets[row], pattern.offsets[row + 1])
}

// How to turn a source's column into the result's.
type Renumbering =
  // Each source moves this far to the right.
  | moved(List<Int>)
  // Each column is looked up, in a table that counts from 1.
  | looked_up(List<Int>)

type Pieces {
  sources: List<Frozen<Pattern>>,
  renumbering: Renumbering,
  parts: List<Part>,

  // The slot at which each part starts, and then the number of slots.
  starts: List<Int>,
}

type Collage { shape: Shape, offsets: List<Size>, pieces: Pieces }
  tested claim is_pattern(@shape, @offsets, @pieces.columns())

// Cuts each run of rows between two of `bounds` on a core of its own. `cut_row` adds a row's spans.
inline fn cut_rows(bounds: [Int], cut_row: pure fn(Int, edit Part)) -> (List<Size>, List<Part>) {
  var offsets = List<Size>.filled(bounds[bounds.size - 1] + 1, 0)
  parts = parallel.map_parts(edit offsets[1..], bounds, (index, edit ends) => {
    var part = Part {}
    for at, edit end in ends {
      cut_row(bounds[index] + at, edit part)
      end = part.size
    }

    part
  })

  starts = part_starts(parts)
  parallel.parts(edit offsets[1..], bounds, (index, edit ends) => {
    for edit end in ends { end += starts[index] }
  })

  (offsets, parts)
}

fn part_starts(parts: [Part]) -> List<Int> {
  running_totals(parts.size, index => parts[index].size)
}

fn Pieces.new(
  take sources: List<Frozen<Pattern>>,
  take renumbering: Renumbering,
  take parts: List<Part>,
) -> Pieces {
  Pieces { sources, renumbering, starts: part_starts(parts), parts }
}

fn Pieces.size(self) -> Size { @starts[@parts.size] }

// Visits what goes in the `count` slots from `first` on. Each span's `at` counts from `first`.
inline fn Pieces.each_span(self, first: Int, count: Int, visit: fn(Span)) {
  for index in @starts.partition_point(start => start <= first) - 1..@parts.size {
    spans = @parts[index].spans[..]
    skipped = first - @starts[index]
    for span in spans[max(spans.partition_point(span => span.at <= skipped) - 1, 0)..] {
      at = span.at - skipped
      if at >= count { return }
      start = span.start + max(-at, 0)
      visit(Span { ..span, start, end: min(span.end, span.start + count - at), at: max(at, 0) })
    }
  }
}

fn Pieces.columns(self) -> List<Size> {
  var columns = List<Size>.filled(@size(), 0)
  columns.parallel_chunks(slots_per_chunk, (first, edit chunk) => {
    @each_span(first, chunk.size, span => {
      from = @sources[span.source].columns[span.start..span.end]
      edit to = chunk[span.at..span.at + from.size]
      match @renumbering {
        :moved(distances) => move_columns(from, distances[span.source], edit to)
        :looked_up(places) => for at, column in from { to[at] = places[column] - 1 }
      }
    })
  })

  columns
}

inline fn move_columns(from: [Size], distance: Int, edit to: [Size]) {
  require from.size == to.size

  if distance == 0 {
    to.copy_from(from)
  } else {
    for at, column in from { to[at] = column + distance }
  }
}

// `sources` has each source's values. They're copied on this thread, while the other cores write
// the columns.
fn Collage.apply<T: Owned + Copy>(take self, sources: [[T]]) -> Matrix<T> {
  Collage { shape, offsets, pieces } = take self
  (slot_values, (columns, shifts)) = if pieces.size() < slots_per_chunk {
    (pieces.values(sources), pieces.columns_and_shifts(offsets))
  } else {
    parallel.both_complete(() => pieces.values(sources), () => pieces.columns_and_shifts(offsets))
  }

  Matrix { pattern: Frozen.of(Pattern { shape, offsets, columns, shifts }), slot_values }
}

fn Pieces.columns_and_shifts(self, offsets: [Size]) -> (List<Size>, List<u8>) {
  columns = @columns()
  shifts = row_shifts(offsets, columns)
  (columns, shifts)
}

fn Pieces.values<T: Owned + Copy>(self, sources: [[T]]) -> List<T> {
  var values = List<T>()
  values.reserve_exact(@size())
  for part in @parts {
    for span in part.spans { values.extend(sources[span.source][span.start..span.end]) }
  }

  values
}
