// Combines two matrices position by position. If they have the same positions, as two that one plan
// filled do, their slots line up already, and the result shares the left one's pattern.

part of csr

// Two matrices can only be combined entry by entry if they have the same shape.
pub data ShapeMismatch { left: Shape, right: Shape }

ShapeMismatch is Shown {
  fn text(self) -> Text {
    "can't combine a {@left} matrix with a {@right} one, entry by entry"
  }
}

fn check_same_shape(left: Shape, right: Shape) fails ShapeMismatch {
  if left != right { fail ShapeMismatch { left, right } }
}

// The result has an entry wherever either matrix has one. Where both do, it's add(left value, right
// value), which is called by row and then by column. Any other value is kept as it is, so to
// subtract, negate `right` with `map` and add that.
pub fn Matrix.add<T: Owned + Copy, E>(
  self,
  right: Matrix<T>,
  add: fn(T, T) -> T fails E,
) -> Matrix<T> fails ShapeMismatch | E {
  claim if E is nothing { succeeds == (@shape() == right.shape()) }
  claim if E is nothing and succeeds { is_sum(result, self, right, add) }

  check_same_shape(@shape(), right.shape())
  (lefts, rights) = (@values(), right.values())
  if @pattern == right.pattern {
    slot_values = List.filled_by(lefts.size, slot => add(lefts[slot], rights[slot]))
    return Matrix { pattern: @pattern, slot_values }
  }

  Pairing { pattern, pairs } = Pairing.new(@pattern, right.pattern, :all)
  slot_values = List.filled_by(pairs.size, slot => pairs[slot].sum(lefts, rights, add))
  Matrix { pattern, slot_values }
}

// As `add`, on all cores.
pub fn Matrix.add_in_parallel<T: Owned + Copy, E>(
  self,
  right: Matrix<T>,
  add: pure fn(T, T) -> T fails E,
) -> Matrix<T> fails ShapeMismatch | E {
  claim if E is nothing { succeeds == (@shape() == right.shape()) }
  claim if E is nothing and succeeds { is_sum(result, self, right, add) }
  tested claim same as Matrix.add

  check_same_shape(@shape(), right.shape())
  (lefts, rights) = (@values(), right.values())
  if @pattern == right.pattern {
    slot_values = spread.filled_by(lefts.size, lefts.size, slot => add(lefts[slot], rights[slot]))
    return Matrix { pattern: @pattern, slot_values }
  }

  Pairing { pattern, pairs } = Pairing.new(@pattern, right.pattern, :all)
  slot_values =
    spread.filled_by(pairs.size, pairs.size, slot => pairs[slot].sum(lefts, rights, add))
  Matrix { pattern, slot_values }
}

inline fn Pair.sum<T: Owned + Copy, E>(
  self,
  lefts: [T],
  rights: [T],
  add: fn(T, T) -> T fails E,
) -> T fails E {
  proved require no_slot <= @left < lefts.size,
    no_slot <= @right < rights.size,
    max(@left, @right) >= 0

  if @right == no_slot { return lefts[@left] }
  if @left == no_slot { return rights[@right] }
  add(lefts[@left], rights[@right])
}

// The result has an entry exactly where both matrices have one. It's times(left value, right
// value), which is called by row and then by column.
pub fn Matrix.multiply_entrywise<T: Owned, U: Owned, V: Owned, E>(
  self,
  right: Matrix<U>,
  times: fn(T, U) -> V fails E,
) -> Matrix<V> fails ShapeMismatch | E {
  claim if E is nothing { succeeds == (@shape() == right.shape()) }
  claim if E is nothing and succeeds { is_entrywise_product(result, self, right, times) }

  check_same_shape(@shape(), right.shape())
  (lefts, rights) = (@values(), right.values())
  if @pattern == right.pattern {
    slot_values = List.filled_by(lefts.size, slot => times(lefts[slot], rights[slot]))
    return Matrix { pattern: @pattern, slot_values }
  }

  Pairing { pattern, pairs } = Pairing.new(@pattern, right.pattern, :shared)
  slot_values = List.filled_by(pairs.size, slot => {
    times(lefts[pairs[slot].left], rights[pairs[slot].right])
  })

  Matrix { pattern, slot_values }
}

// As `multiply_entrywise`, on all cores.
pub fn Matrix.multiply_entrywise_in_parallel<T: Owned, U: Owned, V: Owned, E>(
  self,
  right: Matrix<U>,
  times: pure fn(T, U) -> V fails E,
) -> Matrix<V> fails ShapeMismatch | E {
  claim if E is nothing { succeeds == (@shape() == right.shape()) }
  claim if E is nothing and succeeds { is_entrywise_product(result, self, right, times) }
  tested claim same as Matrix.multiply_entrywise

  check_same_shape(@shape(), right.shape())
  (lefts, rights) = (@values(), right.values())
  if @pattern == right.pattern {
    slot_values = spread.filled_by(lefts.size, lefts.size, slot => times(lefts[slot], rights[slot]))
    return Matrix { pattern: @pattern, slot_values }
  }

  Pairing { pattern, pairs } = Pairing.new(@pattern, right.pattern, :shared)
  slot_values = spread.filled_by(pairs.size, pairs.size, slot => {
    times(lefts[pairs[slot].left], rights[pairs[slot].right])
  })

  Matrix { pattern, slot_values }
}

pub spec fn is_sum<T: Owned>(
  sum: Matrix<T>,
  left: Matrix<T>,
  right: Matrix<T>,
  add: fn(T, T) -> T,
) -> Bool {
  sum.shape() == left.shape() and every row: Int, column: Int {
    identical(
      sum.entry(row, column),
      sum_of(left.entry(row, column), right.entry(row, column), add),
    )
  }
}

pub spec fn sum_of<T>(left: T?, right: T?, add: fn(T, T) -> T) -> T? {
  a = left else return right
  b = right else return left
  add(a, b)
}

pub spec fn is_entrywise_product<T: Owned, U: Owned, V: Owned>(
  product: Matrix<V>,
  left: Matrix<T>,
  right: Matrix<U>,
  times: fn(T, U) -> V,
) -> Bool {
  product.shape() == left.shape() and every row: Int, column: Int {
    if left.entry(row, column) is some(a) and right.entry(row, column) is some(b) {
      identical(product.entry(row, column), some(times(a, b)))
    } else {
      product.entry(row, column) is none
    }
  }
}
