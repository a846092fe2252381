part of csr

// A pattern, and for each of its slots, the slot of another matrix that has its value.
type Shuffle { pattern: Pattern, sources: List<Int> } where sources.size == pattern.columns.size

// An entry's new column, and the slot that it came from.
data Moved<W: Word> { column: W, source: W }

fn Moved.columns(entries: [Moved<W>]) -> List<Size> {
  proved require every entry in entries { is_column(entry.column) }
  claim result.size == entries.size
    and every at, column in result { column == entries[at].column.unpack() }

  spread.map(entries, entry => Size(entry.column.unpack()))
}

fn Moved.sources(entries: [Moved<W>]) -> List<Int> {
  claim result.size == entries.size
    and every at, source in result { source == entries[at].source.unpack() }

  spread.map(entries, entry => entry.source.unpack())
}

fn Shuffle.apply<T: Owned + Copy>(take self, values: [T]) -> Matrix<T> {
  proved require @is_from(values.size)
  claim (old self).gives(result, values)

  Shuffle { pattern, sources } = take self
  slot_values = List.filled_by(sources.size, slot => fetch(values, sources, slot))
  Matrix { pattern: Frozen.of(pattern), slot_values }
}

fn Shuffle.apply_in_parallel<T: Owned + Copy>(take self, values: [T]) -> Matrix<T> {
  proved require @is_from(values.size)
  claim (old self).gives(result, values)

  Shuffle { pattern, sources } = take self
  slot_values = spread.filled_by(sources.size, sources.size, slot => fetch(values, sources, slot))
  Matrix { pattern: Frozen.of(pattern), slot_values }
}

spec fn Shuffle.is_from(self, slot_count: Int) -> Bool {
  every source in @sources { 0 <= source < slot_count }
}

// The other matrix's slot that has the value for a position, or `no_slot`.
spec fn Shuffle.source_at(self, row: Int, column: Int) -> Int {
  @sources.get(@pattern.slot_at(row, column)) else no_slot
}

spec fn Shuffle.gives<T: Owned>(self, matrix: Matrix<T>, values: [T]) -> Bool {
  require @is_from(values.size)

  identical(matrix.pattern, Frozen.of(@pattern))
    and every slot, value in matrix.slot_values { identical(value, values[@sources[slot]]) }
}

// The sources are out of order, so each value would miss the cache. It's asked for this many slots
// early, which gives it time to arrive.
const sources_ahead = 48

inline fn fetch<T: Copy, W: Word>(values: [T], sources: [W], slot: Int) -> T {
  proved require 0 <= slot < sources.size, 0 <= sources[slot].unpack() < values.size
  claim identical(result, values[sources[slot].unpack()])

  if sources.get(slot + sources_ahead) is some(later) { values.prefetch(later.unpack()) }
  values[sources[slot].unpack()]
}
