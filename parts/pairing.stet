// Lines up the entries of two matrices of one shape, by merging each row of one with that row of
// the other. That takes no values and no arithmetic, so it's done first, on all cores.

part of csr

// The slot that each matrix has at one position, or `no_slot`.
data Pair { left: Int, right: Int }

// Which of the positions that either matrix has are kept.
type Keep =
  | all
  | shared
  // Those whose slot in the left matrix is true in the list.
  | flagged(List<Bool>)

inline fn Keep.has(self, pair: Pair) -> Bool {
  match self {
    :all => true
    :shared => pair.left != no_slot and pair.right != no_slot
    :flagged(flags) => flags.get(pair.left) == true
  }
}

// The positions that were kept, and the pair for each of their slots.
type Pairing { pattern: Frozen<Pattern>, pairs: List<Pair> }

// Goes through the rows twice, first to count their pairs and then to write them in place.
fn Pairing.new(left: Pattern, right: Pattern, keep: Keep) -> Pairing {
  proved require left.shape == right.shape

  fuller = if left.columns.size >= right.columns.size {
    left.offsets[..]
  } else {
    right.offsets[..]
  }

  bounds = balanced_bounds(fuller, part_count(left.columns.size + right.columns.size))
  var offsets = List<Size>.filled(left.shape.rows + 1, 0)
  spread.parts(edit offsets[1..], bounds, (index, edit sizes) => {
    count_pairs(left, right, keep, bounds[index], edit sizes)
  })

  sizes_to_offsets(edit offsets)
  first_slots = slot_bounds(offsets, bounds)
  var pairs = List.filled(offsets[left.shape.rows], Pair { left: 0, right: 0 })
  spread.parts(edit pairs, first_slots, (index, edit part) => {
    write_pairs(left, right, keep, bounds[index], bounds[index + 1], edit part)
  })

  columns = spread.map(pairs, pair => pair.column(left, right))
  pattern = Pattern { shape: left.shape, shifts: row_shifts(offsets, columns), offsets, columns }
  Pairing { pattern: Frozen.of(pattern), pairs }
}

inline fn Pair.column(self, left: Pattern, right: Pattern) -> Size {
  if @left != no_slot { left.columns[@left] } else { right.columns[@right] }
}

// Finds the size of each row from `top` on.
fn count_pairs(left: Pattern, right: Pattern, keep: Keep, top: Size, edit sizes: [Size]) {
  for at in 0..sizes.size {
    var merge = Merge.new(left, right, top + at), size: Size = 0
    while not merge.is_done() { size += Int(keep.has(merge.next(left, right))) }

    sizes[at] = size
  }
}

// Fills `pairs` for the rows top..end.
fn write_pairs(
  left: Pattern,
  right: Pattern,
  keep: Keep,
  top: Size,
  end: Size,
  edit pairs: [Pair],
) {
  var at = 0
  for row in top..end {
    var merge = Merge.new(left, right, row)
    while not merge.is_done() {
      pair = merge.next(left, right)
      if keep.has(pair) {
        pairs[at] = pair
        at += 1
      }
    }
  }
}

// What's still to be merged of one row: the slots left..left_end and right..right_end.
data Merge { left: Size, left_end: Size, right: Size, right_end: Size }

inline fn Merge.new(left: Pattern, right: Pattern, row: Int) -> Merge {
  Merge {
    left: left.offsets[row],
    left_end: left.offsets[row + 1],
    right: right.offsets[row],
    right_end: right.offsets[row + 1],
  }
}

inline fn Merge.is_done(self) -> Bool { @left == @left_end and @right == @right_end }

// Moves past the lowest column that remains, and returns its pair.
inline fn Merge.next(edit self, left: Pattern, right: Pattern) -> Pair {
  // A side that has run out is at the matrix's edge, which is past every column.
  left_column = if @left < @left_end { left.columns[@left] } else { left.shape.columns }
  right_column = if @right < @right_end { right.columns[@right] } else { left.shape.columns }
  (has_left, has_right) = (left_column <= right_column, right_column <= left_column)
  pair = Pair {
    left: if has_left { @left } else { no_slot },
    right: if has_right { @right } else { no_slot },
  }

  @left += Int(has_left)
  @right += Int(has_right)
  pair
}
