// Why merging two rows finds each of their positions once, in order.

part of csr

spec fn Merge.is_in(self, left: Pattern, right: Pattern) -> Bool {
  left.shape == right.shape
    and 0 <= @left <= @left_end <= left.columns.size
    and 0 <= @right <= @right_end <= right.columns.size
}

spec fn Merge.size(self) -> Int { @left_end - @left + @right_end - @right }

// The pairs that the rest of a merge keeps.
spec fn Merge.pairs(self, left: Pattern, right: Pattern, keep: Keep) -> [Pair] {
  require @is_in(left, right)
  decreases @size()
  claim result.size <= @size()

  if @is_done() { return [] }
  pair = @first(left, right)
  rest = @after(pair).pairs(left, right, keep)
  if keep.has(pair) { [pair] + rest } else { rest }
}

spec fn row_pairs(left: Pattern, right: Pattern, keep: Keep, row: Int) -> [Pair] {
  if left.shape != right.shape or not (0 <= row < left.shape.rows) { return [] }
  Merge.new(left, right, row).pairs(left, right, keep)
}

// The row's slots before `slot` are those whose columns are before `column`.
spec fn Pattern.splits_at(self, row: Int, slot: Int, column: Int) -> Bool {
  0 <= row < @shape.rows
    and @offsets[row] <= slot <= @offsets[row + 1]
    and every other in @offsets[row]..@offsets[row + 1] {
      (other < slot) == (@columns[other] < column)
    }
}

// They're the row's kept pairs from the column `start` on, in order.
spec fn are_row_pairs(
  pairs: [Pair],
  left: Pattern,
  right: Pattern,
  keep: Keep,
  row: Int,
  start: Int,
) -> Bool {
  (every pair in pairs {
    pair.is_in(left, right)
      and keep.has(pair)
      and pair.column(left, right) >= start
      and pair == pair_at(left, right, row, pair.column(left, right))
  })
    and (every j in 0..pairs.size {
      every i in 0..j { pairs[i].column(left, right) < pairs[j].column(left, right) }
    })
    and every column: Int {
      pair = pair_at(left, right, row, column)
      if column >= start and pair.is_kept(keep) { pairs.has(pair) }
    }
}

proof fn merging_finds_the_pairs(
  merge: Merge,
  left: Pattern,
  right: Pattern,
  keep: Keep,
  row: Int,
  start: Int,
) {
  require merge.is_in(left, right)
  require left.splits_at(row, merge.left, start), merge.left_end == left.offsets[row + 1]
  require right.splits_at(row, merge.right, start), merge.right_end == right.offsets[row + 1]
  decreases merge.size()
  claim are_row_pairs(merge.pairs(left, right, keep), left, right, keep, row, start)

  if merge.is_done() { return }
  pair = merge.first(left, right)
  lowest = pair.column(left, right)

  // The first pair is the right one for its column,
  prove lowest >= start and pair == pair_at(left, right, row, lowest)

  // and nothing was skipped on the way there.
  prove every column in start..lowest { not pair_at(left, right, row, column).is_kept(keep) }
  merging_finds_the_pairs(merge.after(pair), left, right, keep, row, lowest + 1)
}

proof fn row_has_its_pairs(left: Pattern, right: Pattern, keep: Keep, row: Int) {
  require left.shape == right.shape, 0 <= row < left.shape.rows
  claim are_row_pairs(row_pairs(left, right, keep, row), left, right, keep, row, 0)

  merging_finds_the_pairs(Merge.new(left, right, row), left, right, keep, row, 0)
}

spec fn are_pair_offsets(left: Pattern, right: Pattern, keep: Keep, offsets: [Size]) -> Bool {
  left.shape == right.shape
    and offsets.size == left.shape.rows + 1
    and are_offsets(offsets, left.shape.rows, offsets[left.shape.rows])
    and every row in 0..left.shape.rows {
      offsets[row + 1] - offsets[row] == row_pairs(left, right, keep, row).size
    }
}

spec fn Pair.belongs_in(
  self,
  slot: Int,
  left: Pattern,
  right: Pattern,
  keep: Keep,
  offsets: [Size],
) -> Bool {
  row = row_of(offsets, slot)
  0 <= row < offsets.size and row_pairs(left, right, keep, row).get(slot - offsets[row]) == self
}

spec fn are_all_pairs(
  left: Pattern,
  right: Pattern,
  keep: Keep,
  offsets: [Size],
  pairs: [Pair],
) -> Bool {
  are_pair_offsets(left, right, keep, offsets)
    and pairs.size == offsets[left.shape.rows]
    and every slot, pair in pairs { pair.belongs_in(slot, left, right, keep, offsets) }
}

proof fn pairs_are_in_rows(
  left: Pattern,
  right: Pattern,
  keep: Keep,
  offsets: [Size],
  pairs: [Pair],
) {
  require are_all_pairs(left, right, keep, offsets, pairs)
  claim every slot, pair in pairs { pair.is_in(left, right) and keep.has(pair) } by {
    row_has_its_pairs(left, right, keep, row_of(offsets, slot))
  }
}

spec fn are_pair_columns(left: Pattern, right: Pattern, pairs: [Pair], columns: [Size]) -> Bool {
  columns.size == pairs.size and every slot, pair in pairs {
    pair.is_in(left, right) and columns[slot] == pair.column(left, right)
  }
}

proof fn pairs_make_a_pattern(
  left: Pattern,
  right: Pattern,
  keep: Keep,
  offsets: [Size],
  pairs: [Pair],
  columns: [Size],
) {
  require are_all_pairs(left, right, keep, offsets, pairs),
    are_pair_columns(left, right, pairs, columns)
  claim is_pattern(left.shape, offsets, columns)

  prove every row in 0..left.shape.rows { increases(columns, offsets[row], offsets[row + 1]) } by {
    row_has_its_pairs(left, right, keep, row)
    prove every slot in offsets[row]..offsets[row + 1] {
      pairs[slot] == row_pairs(left, right, keep, row)[slot - offsets[row]]
    }
  }
}

proof fn pairs_are_at_their_positions(left: Pattern, right: Pattern, keep: Keep, pairing: Pairing) {
  require pairing.pattern.shape == left.shape
  require are_all_pairs(left, right, keep, pairing.pattern.offsets, pairing.pairs)
  require are_pair_columns(left, right, pairing.pairs, pairing.pattern.columns)
  claim pairing.is_for(left, right, keep)

  prove every row: Int, column: Int {
    pair = pair_at(left, right, row, column)
    slot = pairing.pattern.slot_at(row, column)
    if pair.is_kept(keep) {
      slot != no_slot and pairing.pairs[slot] == pair
    } else {
      slot == no_slot
    }
  } by {
    pair_is_at_its_position(left, right, keep, pairing, row, column)
  }
}

proof fn pair_is_at_its_position(
  left: Pattern,
  right: Pattern,
  keep: Keep,
  pairing: Pairing,
  row: Int,
  column: Int,
) {
  require pairing.pattern.shape == left.shape
  require are_all_pairs(left, right, keep, pairing.pattern.offsets, pairing.pairs)
  require are_pair_columns(left, right, pairing.pairs, pairing.pattern.columns)

  spec pair = pair_at(left, right, row, column)
  spec slot = pairing.pattern.slot_at(row, column)
  claim if pair.is_kept(keep) {
    slot != no_slot and pairing.pairs[slot] == pair
  } else {
    slot == no_slot
  }

  if not (0 <= row < left.shape.rows) { return }
  row_has_its_pairs(left, right, keep, row)
  (start, in_row) = (pairing.pattern.offsets[row], row_pairs(left, right, keep, row))
  prove every at, other in in_row { pairing.pairs[start + at] == other }
  if slot != no_slot { prove in_row[slot - start] == pair }
}
