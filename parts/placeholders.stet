// A list has to be full before it can be written out of order, or shared among cores. Values have
// no zero, so it's filled with copies of the first triples' values. Nothing says which of those are
// large, so the only safe way is to copy none of them more than a few times.

part of csr

// Fewer would slow down matrices of numbers, since more of the triples would be read twice.
const slots_per_placeholder = 4

fn placeholders<T: Owned + Copy>(triples: [Triple<T>], size: Size) -> List<T> {
  require size <= triples.size
  claim result.size == size

  var values = List<T>()
  values.reserve_exact(size)
  for at, triple in triples[..size / slots_per_placeholder] {
    triples.prefetch(at + triples_ahead)
    values.grow_by(slots_per_placeholder, triple.value)
  }

  if values.size < size {
    values.grow_to(size, triples[size / slots_per_placeholder].value)
  }

  values
}

// As `placeholders`, on all cores.
fn placeholders_in_parallel<T: Owned + Copy>(triples: [Triple<T>], size: Size) -> List<T> {
  require size <= triples.size
  claim result.size == size

  spread.filled_by(size, size, slot => {
    at = slot / slots_per_placeholder
    triples.prefetch(at + triples_ahead)
    triples[at].value
  })
}
