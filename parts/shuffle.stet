part of csr

// A pattern, and for each of its slots, the slot of another matrix that has its value.
type Shuffle { pattern: Pattern, sources: List<Int> } where sources.size == pattern.columns.size

// An entry's new column, and the slot that it came from.
data Moved<W: Word> { column: W, source: W }

fn Moved.columns(entries: [Moved<W>]) -> List<Size> {
  spread.map(entries, entry => Size(entry.column.unpack()))
}

fn Moved.sources(entries: [Moved<W>]) -> List<Int> {
  spread.map(entries, entry => entry.source.unpack())
}

fn Shuffle.apply<T: Owned + Copy>(take self, values: [T]) -> Matrix<T> {
  Shuffle { pattern, sources } = take self
  slot_values = List.filled_by(sources.size, slot => fetch(values, sources, slot))
  Matrix { pattern: Frozen.of(pattern), slot_values }
}

inline fn fetch<T: Copy, W: Word>(values: [T], sources: [W], slot: Int) -> T {
  proved require 0 <= slot < sources.size, 0 <= sources[slot].unpack() < values.size
  claim identical(result, values[sources[slot].unpack()])

  if sources.get(slot + 48) is some(later) { values.prefetch(later.unpack()) }
  values[sources[slot].unpack()]
}
