// An addition may collect its terms, as by joining lists. If it were given a copy of the sum so far
// for each term, that would take quadratic time.

part of csr

// Use this for any sum that's kept in a list. It moves the sum out, so that an optimized build can
// hand it to `add` without a copy, even if `add` may fail. The term holds its place meanwhile.
inline fn add_to<T: Owned, E>(edit sum: T, take term: T, add: fn(T, T) -> T fails E) fails E {
  earlier = replace(edit sum, term)
  sum = add(earlier, sum)
}
