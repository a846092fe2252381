// What a counting sort does, for the proofs of the four that the package has. Item i has the key
// keys[i]. The items are put in order of key, and those with the same key stay in the order given.

// The code works out each key when it needs it, so only proofs have a list of them.
internal type Keys = ProofOnly<List<Int>>

// How many of the first `count` items have this key.
internal spec fn seen(keys: [Int], key: Int, count: Int) -> Int {
  decreases count
  claim 0 <= result <= max(count, 0)

  if count <= 0 { return 0 }
  seen(keys, key, count - 1) + Int(count <= keys.size and keys[count - 1] == key)
}

// How many of the first `count` items have a smaller key.
internal spec fn below(keys: [Int], key: Int, count: Int) -> Int {
  decreases count
  claim 0 <= result <= max(count, 0)

  if count <= 0 { return 0 }
  below(keys, key, count - 1) + Int(count <= keys.size and keys[count - 1] < key)
}

// Where the items with this key start, once they're sorted.
internal spec fn start_of(keys: [Int], key: Int) -> Int {
  opaque

  claim 0 <= result <= keys.size

  below(keys, key, keys.size)
}

// Where the item at `index` goes.
internal spec fn place_of(keys: [Int], index: Int) -> Int {
  opaque

  key = keys.get(index) else return -1
  start_of(keys, key) + seen(keys, key, index)
}

// The index of the item that goes to `place`.
internal spec fn origin_of(keys: [Int], place: Int) -> Int {
  opaque

  range_list(0, keys.size).find_where(index => place_of(keys, index) == place) else -1
}

// The items with one key end where those with the next start.
internal proof fn starts_add_up(keys: [Int], key: Int) {
  claim start_of(keys, key + 1) == start_of(keys, key) + seen(keys, key, keys.size)
}

internal proof fn starts_rise(keys: [Int], low: Int, high: Int) {
  require low <= high
  claim start_of(keys, low) <= start_of(keys, high)
}

internal proof fn starts_cover(keys: [Int], key_count: Int) {
  require every key in keys { 0 <= key < key_count }
  claim start_of(keys, 0) == 0 and start_of(keys, key_count) == keys.size
}

internal proof fn seen_rises(keys: [Int], key: Int, fewer: Int, more: Int) {
  require fewer <= more
  decreases more - fewer
  claim seen(keys, key, fewer) <= seen(keys, key, more)

  if fewer < more { seen_rises(keys, key, fewer, more - 1) }
}

// An item goes among those with its key, after the ones that came before it.
internal proof fn is_placed(keys: [Int], index: Int) {
  require 0 <= index < keys.size
  claim place_of(keys, index) == start_of(keys, keys[index]) + seen(keys, keys[index], index)
  claim place_of(keys, index) < start_of(keys, keys[index] + 1)
}

internal proof fn places_are_in_order(keys: [Int], i: Int, j: Int) {
  require 0 <= i < keys.size, 0 <= j < keys.size
  claim (place_of(keys, i) < place_of(keys, j))
    == (keys[i] < keys[j] or (keys[i] == keys[j] and i < j))

  is_placed(keys, i)
  is_placed(keys, j)
}

// No two items go to the same place.
internal proof fn place_leads_back(keys: [Int], index: Int) {
  require 0 <= index < keys.size
  claim 0 <= place_of(keys, index) < keys.size and origin_of(keys, place_of(keys, index)) == index

  place = place_of(keys, index)
  other = origin_of(keys, place)
  prove 0 <= other < keys.size and place_of(keys, other) == place by {
    prove range_list(0, keys.size)[index] == index
  }

  places_are_in_order(keys, index, other)
  places_are_in_order(keys, other, index)
}

// Each place among those of a key gets an item with that key.
internal proof fn key_fills_its_places(keys: [Int], key: Int, place: Int) {
  require start_of(keys, key) <= place < start_of(keys, key + 1)
  claim 0 <= origin_of(keys, place) < keys.size
    and keys[origin_of(keys, place)] == key
    and place_of(keys, origin_of(keys, place)) == place

  index = nth_with_key(keys, key, place - start_of(keys, key), keys.size)
  place_leads_back(keys, index)
}

spec fn nth_with_key(keys: [Int], key: Int, n: Int, count: Int) -> Int {
  require 0 <= count <= keys.size, 0 <= n < seen(keys, key, count)
  decreases count
  claim 0 <= result < count and keys[result] == key and seen(keys, key, result) == n

  if seen(keys, key, count - 1) == n { count - 1 } else { nth_with_key(keys, key, n, count - 1) }
}

// No place is left empty.
internal proof fn places_are_filled(keys: [Int], key_count: Int) {
  require every key in keys { 0 <= key < key_count }
  claim every place in 0..keys.size {
    0 <= origin_of(keys, place) < keys.size and place_of(keys, origin_of(keys, place)) == place
  } by {
    key_fills_its_places(keys, key_at(keys, key_count, place), place)
  }
}

// An item goes to its own place, and to no other.
internal proof fn only_place_of(keys: [Int], key_count: Int, index: Int) {
  require 0 <= index < keys.size, every key in keys { 0 <= key < key_count }
  claim every place in 0..keys.size {
    (origin_of(keys, place) == index) == (place == place_of(keys, index))
  }

  place_leads_back(keys, index)
}

spec fn key_at(keys: [Int], key_count: Int, place: Int) -> Int {
  require key_count >= 0, start_of(keys, 0) <= place < start_of(keys, key_count)
  decreases key_count
  claim start_of(keys, result) <= place < start_of(keys, result + 1)

  if start_of(keys, key_count - 1) <= place {
    key_count - 1
  } else {
    key_at(keys, key_count - 1, place)
  }
}

// A bucket has the keys in top..end. `local` lists those in order, counting from `top`.
internal spec fn is_bucket(
  keys: [Int],
  buckets: [Int],
  bucket: Int,
  local: [Int],
  top: Int,
  end: Int,
) -> Bool {
  buckets.size == keys.size
    and local.size == seen(buckets, bucket, keys.size)
    and every index, key in keys {
      (buckets[index] < bucket) == (key < top)
        and (buckets[index] == bucket) == (top <= key < end)
        and (buckets[index] != bucket or local.get(seen(buckets, bucket, index)) == key - top)
    }
}

// Sorting by bucket, and then sorting each bucket, counts what one sort of all the keys would.
internal proof fn bucket_counts_alone(
  keys: [Int],
  buckets: [Int],
  bucket: Int,
  local: [Int],
  top: Int,
  end: Int,
  key: Int,
  count: Int,
) {
  require is_bucket(keys, buckets, bucket, local, top, end),
    top <= key <= end,
    0 <= count <= keys.size

  spec arrived = seen(buckets, bucket, count)

  decreases count

  claim below(keys, key, count) == below(buckets, bucket, count) + below(local, key - top, arrived)
  claim key == end or seen(keys, key, count) == seen(local, key - top, arrived)
  claim count < keys.size
    or start_of(keys, key) == start_of(buckets, bucket) + start_of(local, key - top)

  if count > 0 {
    bucket_counts_alone(keys, buckets, bucket, local, top, end, key, count - 1)
  }
}

// `part` has the keys from `first` on.
internal proof fn seen_in_part(keys: [Int], part: [Int], first: Int, key: Int, count: Int) {
  require 0 <= first, first + part.size <= keys.size, 0 <= count <= part.size
  require every at, other in part { other == keys[first + at] }
  decreases count
  claim seen(keys, key, first + count) == seen(keys, key, first) + seen(part, key, count)

  if count > 0 { seen_in_part(keys, part, first, key, count - 1) }
}
