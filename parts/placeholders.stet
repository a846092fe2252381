// A list has to be full before it can be written out of order, or shared among cores. Values have
// no zero, so it's filled with copies of some triples' values. Nothing says which of those are
// large, so the only safe way is to copy none of them more than a few times.

part of csr

// Fewer would slow down matrices of numbers, since more of the triples would be read twice.
//
// README.md's worst case for memory follows from this. If all of a table's size is in the
// stand-ins, the placeholders take four times that, and the real values take the fifth.
const slots_per_placeholder = 4

// The stand-ins start at the list's size divided by this. Large values often come together at the
// start, as in a table that's given column by column, which would otherwise be the worst case.
// Starting elsewhere changes which tables are the worst, but not how bad they are.
const skip_divisor = 4

// Returns the triples that a list's placeholders come from, in order.
inline fn stand_ins<T>(triples: [Triple<T>], size: Size) -> [Triple<T>] {
  require size <= triples.size
  claim result.size == size.ceil_div(slots_per_placeholder)

  triples[size / skip_divisor..][..size.ceil_div(slots_per_placeholder)]
}

fn placeholders<T: Owned + Copy>(triples: [Triple<T>], size: Size) -> List<T> {
  require size <= triples.size
  claim result.size == size

  used = stand_ins(triples, size)
  var values = List<T>()
  values.reserve_exact(size)
  for at, triple in used[..size / slots_per_placeholder] {
    used.prefetch(at + triples_ahead)
    values.grow_by(slots_per_placeholder, triple.value)
  }

  if values.size < size { values.grow_to(size, used[used.size - 1].value) }
  values
}

// As `placeholders`, on all cores.
fn placeholders_in_parallel<T: Owned + Copy>(triples: [Triple<T>], size: Size) -> List<T> {
  require size <= triples.size
  claim result.size == size

  used = stand_ins(triples, size)
  spread.filled_by(size, size, slot => {
    at = slot / slots_per_placeholder
    used.prefetch(at + triples_ahead)
    used[at].value
  })
}
