// An addition may collect its terms, as by joining lists. If it were given a copy of the sum so far
// for each term, that would take quadratic time.

part of csr

// Use this for any sum that's kept in a list. It moves the sum out, so that an optimized build can
// hand it to `add` without a copy, even if `add` may fail.
inline fn add_term<T: Owned, E>(edit place: T, take term: T, add: fn(T, T) -> T fails E) fails E {
  // A list can't have a gap, and T has no zero, so the term waits in the sum's place.
  sum = replace(edit place, term)
  waiting_term = place
  place = add(sum, waiting_term)
}
