// Sorts numbers a digit at a time, from the lowest.

import ./counting { Keys, origin_of, seen, start_of }
import ./totals { advance, count_to_starts }
import ./words { Word }

internal type Shift = Int where 0 <= it <= 62
internal type Packed = Int where 0 <= it < 1 << 62

const few_keys = 24
const max_digit_bits = 12

type DigitBits = Int where 0 <= it <= max_digit_bits

// Sorts keys that are already in order of their `lowest` bits, by the `bits` above those.
internal simd fn sort<W: Word>(edit keys: List<Packed>, lowest: Shift, bits: Shift) {
  require lowest + bits <= 62
  proved require keys.size <= W.largest()
  proved require rise_in(keys, lowest), every key in keys { key < 1 << (lowest + bits) }
  claim keys.size == old keys.size and every key in keys { (old keys).has(key) }
  claim every j in 0..keys.size {
    every i in 0..j { keys[i] < keys[j] }
  }

  if keys.size <= few_keys {
    keys.sort()
    return
  }

  var spare = List<Packed>.filled(keys.size, 0)
  digit_bits = even_digit_bits(bits, min(keys.size.bit_width() - 1, max_digit_bits))
  var shift = Int(lowest)
  while shift < lowest + bits {
    // The keys are in order of their bits below `shift`.
    invariant rise_in(keys, shift)

    sort_by_digit<W>(keys, edit spare, shift, digit_bits)
    swap(edit keys, edit spare)
    shift += digit_bits
  }

  prove every key in keys { low_bits(key, shift) == key } by {
    has_no_more_bits(key, lowest + bits, min(shift, 62))
  }
}

// The shortest digit that takes no more passes than the longest does.
fn even_digit_bits(bits: Shift, longest: DigitBits) -> DigitBits {
  require longest > 0

  bits.ceil_div(max(bits.ceil_div(longest), 1))
}

inline fn sort_by_digit<W: Word>(
  keys: [Packed],
  edit sorted: [Packed],
  shift: Shift,
  bits: DigitBits,
) {
  proved require sorted.size == keys.size, keys.size <= W.largest(), rise_in(keys, shift)
  claim every key in sorted { keys.has(key) }
  claim rise_in(sorted, shift + bits)

  var counts = List.filled(1 << bits, W.pack(0))
  digits: Keys = proof_only(keys.map(key => digit_of(key, shift, bits)))
  for at, key in keys {
    invariant every digit, count in counts { count.unpack() == seen(digits, digit, at) }

    _ = advance(edit counts, digit_of(key, shift, bits))
  }

  count_to_starts(edit counts, digits)
  for at, key in keys {
    invariant every digit, next in counts {
      next.unpack() == start_of(digits, digit) + seen(digits, digit, at)
    }

    invariant every place in 0..keys.size {
      if 0 <= origin_of(digits, place) < at { sorted[place] == keys[origin_of(digits, place)] }
    }

    proof counting.only_place_of(digits, counts.size, at)
    sorted[advance(edit counts, digit_of(key, shift, bits))] = key
  }

  proof counting.places_are_filled(digits, counts.size)
  prove every j in 0..keys.size {
    every i in 0..j {
      low_bits(sorted[i], shift + bits) < low_bits(sorted[j], shift + bits)
    }
  } by {
    counting.places_are_in_order(digits, origin_of(digits, i), origin_of(digits, j))
    digit_comes_first(sorted[i], sorted[j], shift, bits)
  }
}

inline fn digit_of(key: Packed, shift: Shift, bits: DigitBits) -> Int {
  claim 0 <= result < 1 << bits

  (key >> shift) & ((1 << bits) - 1)
}

// The keys strictly increase, going by this many of their lowest bits.
internal spec fn rise_in(keys: [Packed], bits: Int) -> Bool {
  every j in 0..keys.size {
    every i in 0..j { low_bits(keys[i], bits) < low_bits(keys[j], bits) }
  }
}

internal spec fn low_bits(key: Packed, count: Int) -> Int {
  opaque

  key & ((1 << count.clamp(0, 62)) - 1)
}

proof fn has_no_more_bits(key: Packed, width: Shift, count: Shift) {
  require key < 1 << width, width <= count
  claim low_bits(key, count) == key by bits
}

proof fn digit_comes_first(a: Packed, b: Packed, shift: Shift, bits: DigitBits) {
  require digit_of(a, shift, bits) < digit_of(b, shift, bits)
    or (digit_of(a, shift, bits) == digit_of(b, shift, bits)
      and low_bits(a, shift) < low_bits(b, shift))
  claim low_bits(a, shift + bits) < low_bits(b, shift + bits) by bits
}
