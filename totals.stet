// Running totals, which turn sizes or counts into the places where things start.

import ./counting { Keys, seen, start_of }
import ./spread { are_bounds }
import ./words { Word }

// Adds up entries. Only a result that's far too large for any memory could have this many.
internal inline fn add_sizes(a: Size, b: Size) -> Size {
  Size.of(a + b) else panic("a matrix can't have more than 2^56 entries")
}

// Returns 0, and then the total after each size.
internal fn running_totals(sizes: [Size]) -> List<Int> {
  claim result.size == sizes.size + 1 and are_bounds(result, sizes.sum()) and sizes.sum() <= 1 << 56
  claim every at, size in sizes { result[at + 1] == result[at] + size }

  var totals = List.filled(sizes.size + 1, 0), total: Size = 0
  for at, size in sizes {
    total = add_sizes(total, size)
    totals[at + 1] = total
  }

  totals
}

// Adds one to a count, and returns what it was before.
internal inline fn advance<W: Word>(edit counts: [W], at: Int) -> Int {
  proved require 0 <= at < counts.size, counts[at].unpack() < W.largest()

  count = counts[at].unpack()
  counts[at] = W.pack(count + 1)
  count
}

// Replaces the count of each key by the total of those before it.
internal fn count_to_starts<W: Word>(edit counts: [W], keys: Keys) {
  proved require keys.size <= W.largest(), every key in keys { 0 <= key < counts.size }
  proved require every key, count in counts { count.unpack() == seen(keys, key, keys.size) }
  claim every key, start in counts { start.unpack() == start_of(keys, key) }

  var total = 0
  for key in 0..counts.size {
    invariant total == start_of(keys, key)

    total += replace(edit counts[key], W.pack(total)).unpack()
  }
}
