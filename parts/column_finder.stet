// Finds the columns of one row of a product.

part of csr

// `bits` has one for each column, and they're all clear between rows. If it's empty, every row is
// sorted.
type ColumnFinder { bits: List<u64>, found: List<Size> = [] }

// Going through this many words of bits costs about as much as sorting one term does.
const words_per_term = 16

// Adds each column that any of these rows of `right` has, in order. Returns how many there are.
fn ColumnFinder.add_row(edit self, inners: [Size], right: Pattern) -> Size {
  proved require @is_ready_for(right), right.has_rows(inners)
  claim @is_ready_for(right) and result == reached_columns(right, inners).size
  claim identical(@found, old @found + reached_columns(right, inners))

  for inner in inners { right.offsets.prefetch(inner) }
  (low, high, terms) = term_range(inners, right)
  before = @found.size
  if terms == 0 {
    proof unreached_are_skipped(right, inners, 0, right.shape.columns)
    return 0
  }

  (first_word, end_word) = (low / 64, high / 64 + 1)
  if @bits.is_empty() or (end_word - 1 - first_word) / words_per_term > terms {
    add_by_sorting(edit @found, inners, right)
  } else {
    mark_rows(edit @bits, inners, right)
    take_marked(edit @bits, first_word, end_word, edit @found, inners, right)
  }

  @found.size - before
}

// Returns the lowest and the highest column in these rows, and how many entries they have.
inline fn term_range(inners: [Size], right: Pattern) -> (Size, Size, Size) {
  proved require right.has_rows(inners)
  claim result.2 == 0 or result.0 <= result.1 < right.shape.columns
  claim every column: Int {
    if is_reached(right, inners, inners.size, column) {
      result.2 > 0 and result.0 <= column <= result.1
    }
  }

  var low = right.shape.columns, high: Size = 0, terms: Size = 0
  for at, inner in inners {
    invariant terms <= if at == 0 { 0 } else { right.offsets[inners[at - 1] + 1] }
    invariant if terms == 0 { high == 0 } else { low <= high < right.shape.columns }
    invariant every column: Int {
      if is_reached(right, inners, at, column) { terms > 0 and low <= column <= high }
    }

    columns = right.row_columns(inner)
    if columns.is_empty() { continue }
    (low, high) = (min(low, columns[0]), max(high, columns[columns.size - 1]))
    terms += columns.size
  }

  (low, high, terms)
}

inline fn add_by_sorting(edit found: List<Size>, inners: [Size], right: Pattern) {
  proved require right.has_rows(inners)
  claim identical(found, old found + reached_columns(right, inners))

  before = found.size
  for at, inner in inners {
    invariant identical(found, old found + term_columns(right, inners, at))

    found.extend(right.row_columns(inner))
  }

  count = sort_distinct(edit found[before..])
  proof distinct_terms_are_reached(right, inners, found[before..][..count])
  found.truncate(before + count)
}

// Sorts the columns, moves one of each to the front, and returns how many those are.
fn sort_distinct(edit columns: [Size]) -> Size {
  claim result <= columns.size
    and is_rising(columns[..result])
    and have_same_members(columns[..result], old columns)

  if columns.is_empty() { return 0 }
  columns.sort()
  spec sorted = columns
  var count = 1
  for at in 1..columns.size {
    invariant 1 <= count <= at
      and increases(columns, 0, count)
      and columns[count - 1] == sorted[at - 1]
    invariant every later in at..columns.size { columns[later] == sorted[later] }
    invariant every done in 0..at {
      any kept in 0..count { columns[kept] == sorted[done] }
    }

    column = columns[at]
    is_new = column != columns[count - 1]
    columns[count] = column
    count += Int(is_new)
  }

  count
}

inline fn mark_rows(edit bits: [u64], inners: [Size], right: Pattern) {
  proved require right.has_rows(inners),
    right.shape.columns <= 64 * bits.size,
    every word in bits { word == 0 }
  claim every index, word in bits { has_marks(word, index, right, inners, 0) }

  for at, inner in inners {
    for done, column in right.row_columns(inner) {
      invariant every index, word in bits {
        every place in 0..64 {
          has_bit(word, place) == is_reached_within(right, inners, at, done, 64 * index + place)
        }
      }

      proof bit_is_set(bits[column / 64], column % 64)
      bits[column / 64] |= u64(1) << (column % 64)
    }
  }
}

// Moves the marked columns to `found`. They're all in the words first..end.
inline fn take_marked(
  edit bits: [u64],
  first: Size,
  end: Size,
  edit found: List<Size>,
  inners: [Size],
  right: Pattern,
) {
  proved require first <= end <= bits.size,
    every index, word in bits { has_marks(word, index, right, inners, 0) }
  proved require every column: Int {
    if is_reached(right, inners, inners.size, column) { 64 * first <= column < 64 * end }
  }

  claim identical(found, old found + reached_columns(right, inners))
    and every word in bits { word == 0 }

  for index in first..end {
    push_marked(
      replace(edit bits[index], 0),
      index,
      edit found,
      proof_only(old found),
      inners,
      right,
    )
  }

  proof unreached_are_skipped(
    right,
    inners,
    min(64 * end, right.shape.columns),
    max(64 * end, right.shape.columns),
  )
}

inline fn push_marked(
  marks: u64,
  index: Size,
  edit found: List<Size>,
  before: ProofOnly<List<Size>>,
  _inners: [Size],
  _right: Pattern,
) {
  proved require has_marks(marks, index, _right, _inners, 0)
  proved require identical(found, before + reached_below(_right, _inners, 64 * index))
  claim identical(found, before + reached_below(_right, _inners, 64 * index + 64))

  var word = marks
  spec var done = 0
  while word != 0 {
    invariant 0 <= done <= 64 and has_marks(word, index, _right, _inners, done)
    invariant identical(found, before + reached_below(_right, _inners, 64 * index + done))

    place = word.trailing_zeros()
    proof lowest_mark_is_next(word, index, _right, _inners, done)
    found.push(index * 64 + place)
    word &= word - 1
    spec done = place + 1
  }

  proof unreached_are_skipped(_right, _inners, 64 * index + done, 64 * index + 64)
}
