// A filter maps each entry to whether it passes, and then pairs the matrix with itself to leave out
// those that don't.

part of csr

// Returns the entries for which passes(row, column, value) is true, at their own positions. That's
// called once for each entry, by row and then by column.
pub fn Matrix.filter<T: Owned + Copy, E>(self, passes: fn(Int, Int, T) -> Bool fails E) -> Matrix<T>
    fails E {
  claim if cannot_fail(passes) and succeeds { is_filtered(result, self, passes) }

  Pairing { pattern, pairs } = true_entries(@map(passes))
  values = @values()
  Matrix { pattern, slot_values: List.filled_by(pairs.size, slot => values[pairs[slot].left]) }
}

// As `filter`, on all cores.
pub fn Matrix.filter_in_parallel<T: Owned + Copy, E>(
  self,
  passes: pure fn(Int, Int, T) -> Bool fails E,
) -> Matrix<T> fails E {
  claim if E is nothing and succeeds { is_filtered(result, self, passes) }
  tested claim same as Matrix.filter

  Pairing { pattern, pairs } = true_entries(@map_in_parallel(passes))
  values = @values()
  Matrix { pattern, slot_values: spread.map(pairs, pair => values[pair.left]) }
}

fn true_entries(take flags: Matrix<Bool>) -> Pairing {
  claim result.has_true_entries(old flags)

  Matrix { pattern, slot_values } = take flags
  Pairing.new(pattern, pattern, :flagged(slot_values))
}

spec fn Pairing.has_true_entries(self, flags: Matrix<Bool>) -> Bool {
  @pattern.shape == flags.shape()
    and @pairs.size == @pattern.columns.size
    and (every pair in @pairs { 0 <= pair.left < flags.entry_count() })
    and every row: Int, column: Int {
      slot = @pattern.slot_at(row, column)
      if flags.entry(row, column) == true {
        slot != no_slot and @pairs[slot].left == flags.pattern.slot_at(row, column)
      } else {
        slot == no_slot
      }
    }
}

pub spec fn is_filtered<T: Owned>(
  kept: Matrix<T>,
  matrix: Matrix<T>,
  passes: fn(Int, Int, T) -> Bool,
) -> Bool {
  kept.shape() == matrix.shape() and every row: Int, column: Int {
    if matrix.entry(row, column) is some(value) and passes(row, column, value) {
      identical(kept.entry(row, column), some(value))
    } else {
      kept.entry(row, column) is none
    }
  }
}
