// Lines up the entries of two matrices of one shape, by merging each row of one with that row of
// the other. That takes no values and no arithmetic, so it's done first, on all cores.

part of csr

// The slot that each matrix has at one position, or `no_slot`.
data Pair { left: Int, right: Int }

// Which of the positions that either matrix has are kept.
type Keep =
  | all
  | shared
  // Those whose slot in the left matrix is true in the list.
  | flagged(List<Bool>)

inline fn Keep.has(self, pair: Pair) -> Bool {
  match self {
    :all => true
    :shared => pair.left != no_slot and pair.right != no_slot
    :flagged(flags) => flags.get(pair.left) == true
  }
}

// The positions that were kept, and the pair for each of their slots.
type Pairing { pattern: Frozen<Pattern>, pairs: List<Pair> }

// Goes through the rows twice, first to count their pairs and then to write them in place.
fn Pairing.new(left: Pattern, right: Pattern, keep: Keep) -> Pairing {
  proved require left.shape == right.shape
  claim result.is_for(left, right, keep)

  fuller = if left.columns.size >= right.columns.size {
    left.offsets[..]
  } else {
    right.offsets[..]
  }

  bounds = balanced_bounds(fuller, part_count(left.columns.size + right.columns.size))
  var offsets = List<Size>.filled(left.shape.rows + 1, 0)
  spread.parts(edit offsets[1..], bounds, (index, edit sizes) => {
    invariant every end in 1..=bounds[index] {
      offsets[end] == row_pairs(left, right, keep, end - 1).size
    }

    count_pairs(left, right, keep, bounds[index], edit sizes)
  })

  sizes_to_offsets(edit offsets)
  first_slots = slot_bounds(offsets, bounds)
  var pairs = List.filled(offsets[left.shape.rows], Pair { left: 0, right: 0 })
  spread.parts(edit pairs, first_slots, (index, edit part) => {
    invariant every slot in 0..first_slots[index] {
      pairs[slot].belongs_in(slot, left, right, keep, offsets)
    }

    write_pairs(left, right, keep, offsets, bounds[index], bounds[index + 1], edit part)
  })

  proof pairs_are_in_rows(left, right, keep, offsets, pairs)
  columns = spread.map(pairs, pair => pair.column(left, right))
  proof pairs_make_a_pattern(left, right, keep, offsets, pairs, columns)
  pairing = Pairing { pattern: Frozen.of(Pattern.new(left.shape, offsets, columns)), pairs }
  proof pairs_are_at_their_positions(left, right, keep, pairing)
  pairing
}

inline fn Pair.column(self, left: Pattern, right: Pattern) -> Size {
  proved require @is_in(left, right)

  if @left != no_slot { left.columns[@left] } else { right.columns[@right] }
}

// Finds the size of each row from `top` on.
fn count_pairs(left: Pattern, right: Pattern, keep: Keep, top: Size, edit sizes: [Size]) {
  proved require left.shape == right.shape, top + sizes.size <= left.shape.rows
  claim every at, size in sizes { size == row_pairs(left, right, keep, top + at).size }

  for at in 0..sizes.size {
    var merge = Merge.new(left, right, top + at), size: Size = 0
    while not merge.is_done() {
      invariant size + merge.pairs(left, right, keep).size
        == row_pairs(left, right, keep, top + at).size

      pair = merge.first(left, right)
      size += Int(keep.has(pair))
      merge = merge.after(pair)
    }

    sizes[at] = size
  }
}

// Fills `pairs` for the rows top..end.
fn write_pairs(
  left: Pattern,
  right: Pattern,
  keep: Keep,
  offsets: [Size],
  top: Size,
  end: Size,
  edit pairs: [Pair],
) {
  proved require are_pair_offsets(left, right, keep, offsets)
  proved require top <= end <= left.shape.rows, pairs.size == offsets[end] - offsets[top]
  claim every at, pair in pairs {
    pair.belongs_in(offsets[top] + at, left, right, keep, offsets)
  }

  first = offsets[top]
  for row in top..end {
    write_row(left, right, keep, row, edit pairs[offsets[row] - first..offsets[row + 1] - first])
  }
}

inline fn write_row(left: Pattern, right: Pattern, keep: Keep, row: Size, edit pairs: [Pair]) {
  proved require left.shape == right.shape, row < left.shape.rows
  proved require pairs.size == row_pairs(left, right, keep, row).size
  claim every at, pair in pairs { pair == row_pairs(left, right, keep, row)[at] }

  var merge = Merge.new(left, right, row), at = 0
  while not merge.is_done() {
    invariant identical(
      pairs[..at] + merge.pairs(left, right, keep),
      row_pairs(left, right, keep, row),
    )

    pair = merge.first(left, right)
    if keep.has(pair) {
      pairs[at] = pair
      at += 1
    }

    merge = merge.after(pair)
  }
}

// What's still to be merged of one row: the slots left..left_end and right..right_end.
data Merge { left: Int, left_end: Int, right: Int, right_end: Int }

inline fn Merge.new(left: Pattern, right: Pattern, row: Int) -> Merge {
  proved require 0 <= row < left.shape.rows, left.shape == right.shape

  Merge {
    left: left.offsets[row],
    left_end: left.offsets[row + 1],
    right: right.offsets[row],
    right_end: right.offsets[row + 1],
  }
}

inline fn Merge.is_done(self) -> Bool { @left == @left_end and @right == @right_end }

// The pair for the lowest column that remains.
inline fn Merge.first(self, left: Pattern, right: Pattern) -> Pair {
  proved require @is_in(left, right)

  // A side that has run out is at the matrix's edge, which is past every column.
  left_column = if @left < @left_end { left.columns[@left] } else { left.shape.columns }
  right_column = if @right < @right_end { right.columns[@right] } else { left.shape.columns }
  Pair {
    left: if left_column <= right_column { @left } else { no_slot },
    right: if right_column <= left_column { @right } else { no_slot },
  }
}

inline fn Merge.after(self, first: Pair) -> Merge {
  proved require max(@left, @right) <= 1 << 56

  Merge {
    ..self,
    left: @left + Int(first.left != no_slot),
    right: @right + Int(first.right != no_slot),
  }
}

// At every position, there's a slot just if the pair there is kept, and it has that pair.
spec fn Pairing.is_for(self, left: Pattern, right: Pattern, keep: Keep) -> Bool {
  @pattern.shape == left.shape
    and @pairs.size == @pattern.columns.size
    and (every pair in @pairs { pair.is_in(left, right) and keep.has(pair) })
    and every row: Int, column: Int {
      pair = pair_at(left, right, row, column)
      slot = @pattern.slot_at(row, column)
      if pair.is_kept(keep) { slot != no_slot and @pairs[slot] == pair } else { slot == no_slot }
    }
}

spec fn pair_at(left: Pattern, right: Pattern, row: Int, column: Int) -> Pair {
  Pair { left: left.slot_at(row, column), right: right.slot_at(row, column) }
}

spec fn Pair.is_kept(self, keep: Keep) -> Bool {
  (@left != no_slot or @right != no_slot) and keep.has(self)
}

// It has at least one slot, and none that its matrix doesn't.
spec fn Pair.is_in(self, left: Pattern, right: Pattern) -> Bool {
  (@left != no_slot or @right != no_slot)
    and no_slot <= @left < left.columns.size
    and no_slot <= @right < right.columns.size
}
