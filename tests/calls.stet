// Makes each call in either of its two forms, so that one test covers both. This is a .stet file so
// that the scripts' programs can import it too.

import csr {
  ExtractError, FactorMismatch, Matrix, Plan, PlanMismatch, RenumberError, Shape, ShapeMismatch,
  StackError, Triple, TripleOutside,
}

pub type Call = ordinary | twin

pub fn Call.assemble<T: Owned + Copy, E>(
  self,
  shape: Shape,
  triples: [Triple<T>],
  add: pure fn(T, T) -> T fails E,
) -> Matrix<T> fails TripleOutside | E {
  match self {
    :ordinary => Matrix.assemble(shape, triples, add)
    :twin => Matrix.assemble_in_parallel(shape, triples, add)
  }
}

pub fn Call.plan<T>(self, shape: Shape, triples: [Triple<T>]) -> Plan fails TripleOutside {
  match self {
    :ordinary => Plan.new(shape, triples)
    :twin => Plan.new_in_parallel(shape, triples)
  }
}

pub fn Call.refill<T: Owned + Copy, E>(
  self,
  plan: Plan,
  triples: [Triple<T>],
  add: pure fn(T, T) -> T fails E,
) -> Matrix<T> fails PlanMismatch | E {
  match self {
    :ordinary => plan.refill(triples, add)
    :twin => plan.refill_in_parallel(triples, add)
  }
}

pub fn Call.transposed<T: Owned + Copy>(self, matrix: Matrix<T>) -> Matrix<T> {
  match self {
    :ordinary => matrix.transposed()
    :twin => matrix.transposed_in_parallel()
  }
}

pub fn Call.stack_vertically<T: Owned + Copy>(self, blocks: [Matrix<T>]) -> Matrix<T>
    fails StackError {
  match self {
    :ordinary => Matrix.stack_vertically(blocks)
    :twin => Matrix.stack_vertically_in_parallel(blocks)
  }
}

pub fn Call.stack_horizontally<T: Owned + Copy>(self, blocks: [Matrix<T>]) -> Matrix<T>
    fails StackError {
  match self {
    :ordinary => Matrix.stack_horizontally(blocks)
    :twin => Matrix.stack_horizontally_in_parallel(blocks)
  }
}

pub fn Call.submatrix<T: Owned + Copy>(
  self,
  matrix: Matrix<T>,
  top: Int,
  left: Int,
  block: Shape,
) -> Matrix<T> fails ExtractError {
  match self {
    :ordinary => matrix.submatrix(top, left, block)
    :twin => matrix.submatrix_in_parallel(top, left, block)
  }
}

pub fn Call.select_rows<T: Owned + Copy>(self, matrix: Matrix<T>, rows: [Int]) -> Matrix<T>
    fails ExtractError {
  match self {
    :ordinary => matrix.select_rows(rows)
    :twin => matrix.select_rows_in_parallel(rows)
  }
}

pub fn Call.select_columns<T: Owned + Copy>(self, matrix: Matrix<T>, columns: [Int]) -> Matrix<T>
    fails ExtractError {
  match self {
    :ordinary => matrix.select_columns(columns)
    :twin => matrix.select_columns_in_parallel(columns)
  }
}

pub fn Call.renumber_columns<T: Owned + Copy>(
  self,
  matrix: Matrix<T>,
  numbers: [Int],
  width: Size,
) -> Matrix<T> fails RenumberError {
  match self {
    :ordinary => matrix.renumber_columns(numbers, width)
    :twin => matrix.renumber_columns_in_parallel(numbers, width)
  }
}

pub fn Call.multiply<T: Owned, U: Owned, V: Owned + Copy, E>(
  self,
  left: Matrix<T>,
  right: Matrix<U>,
  add: pure fn(V, V) -> V fails E,
  times: pure fn(T, U) -> V fails E,
) -> Matrix<V> fails FactorMismatch | E {
  match self {
    :ordinary => left.multiply(right, add, times)
    :twin => left.multiply_in_parallel(right, add, times)
  }
}

pub fn Call.multiply_vector<T: Owned, U, V: Owned + Copy, E>(
  self,
  matrix: Matrix<T>,
  vector: [U],
  zero: V,
  add: pure fn(V, V) -> V fails E,
  times: pure fn(T, U) -> V fails E,
) -> List<V> fails FactorMismatch | E {
  match self {
    :ordinary => matrix.multiply_vector(vector, zero, add, times)
    :twin => matrix.multiply_vector_in_parallel(vector, zero, add, times)
  }
}

pub fn Call.add<T: Owned + Copy, E>(
  self,
  left: Matrix<T>,
  right: Matrix<T>,
  add: pure fn(T, T) -> T fails E,
) -> Matrix<T> fails ShapeMismatch | E {
  match self {
    :ordinary => left.add(right, add)
    :twin => left.add_in_parallel(right, add)
  }
}

pub fn Call.multiply_entrywise<T: Owned, U: Owned, V: Owned, E>(
  self,
  left: Matrix<T>,
  right: Matrix<U>,
  times: pure fn(T, U) -> V fails E,
) -> Matrix<V> fails ShapeMismatch | E {
  match self {
    :ordinary => left.multiply_entrywise(right, times)
    :twin => left.multiply_entrywise_in_parallel(right, times)
  }
}

pub fn Call.map<T: Owned, U: Owned, E>(
  self,
  matrix: Matrix<T>,
  convert: pure fn(Int, Int, T) -> U fails E,
) -> Matrix<U> fails E {
  match self {
    :ordinary => matrix.map(convert)
    :twin => matrix.map_in_parallel(convert)
  }
}

pub fn Call.filter<T: Owned + Copy, E>(
  self,
  matrix: Matrix<T>,
  passes: pure fn(Int, Int, T) -> Bool fails E,
) -> Matrix<T> fails E {
  match self {
    :ordinary => matrix.filter(passes)
    :twin => matrix.filter_in_parallel(passes)
  }
}
