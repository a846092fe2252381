// A list has to be full before it can be written out of order, or shared among cores. Values have
// no zero, so it's filled with copies of real ones. Any value may be large, so each is used for
// only a short run of slots.

part of csr

// Fewer would slow down matrices of numbers. It's a prime, so that it's seldom in step with a
// pattern in the values' sizes.
const slots_per_placeholder = 41

// Grows the list to `size`. `value_for` has to give each slot a value of its own.
inline fn add_placeholders<T: Owned + Copy>(
  edit values: List<T>,
  size: Size,
  value_for: fn(Int) -> T,
) {
  require values.size <= size
  claim values.size == size and (old values).is_prefix_of(values)

  while values.size < size {
    values.grow_to(min(values.size + slots_per_placeholder, size), value_for(values.size))
  }
}

// As `add_placeholders`, for a new list, on all cores.
inline fn placeholders<T: Owned + Copy>(size: Size, value_for: pure fn(Int) -> T) -> List<T> {
  claim result.size == size

  used = spread.filled_by(size.ceil_div(slots_per_placeholder), size, run => {
    value_for(run * slots_per_placeholder)
  })

  spread.filled_by(size, size, slot => used[slot / slots_per_placeholder])
}
