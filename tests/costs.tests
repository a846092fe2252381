// A call's work should follow the size of what it reads and returns. These tests measure it by the
// memory that the call asks for, which unlike its time is the same on every machine.

import csr { Matrix, Plan, Shape, Triple }
import random
import sim
import ./calls { Call }
import ./comparison { Kind, Sample }
import ./examples { ones, sum }

const large_size = 10_000

fn text_of(is_large: Bool) -> Text {
  "x".repeat(if is_large { large_size } else { 1 })
}

// An addition that kept a large sum would itself copy it at every term.
fn keep_last(_a: Text, b: Text) -> Text { b }

test "a long text in the first triple isn't copied for every entry" {
  triples = List.filled_by(2000, row => Triple { row, column: 0, value: text_of(row == 0) })
  shape = Shape { rows: triples.size, columns: 1 }
  expect sim.bytes_allocated(() => { _ = Matrix.assemble(shape, triples, keep_last) }) < 1_000_000
}

// `cost` measures a call, with or without one large value among small ones. That value may be
// copied only a few times, since a table could have as many such values as it has entries.
fn copies<E>(cost: fn(Bool) -> Int fails E) -> Int fails E {
  (cost(true) - cost(false)) / large_size
}

const max_copies = 6

// The triple at `chosen` may have the large value.
fn texts_of(sample: Sample, chosen: Int, is_large: Bool) -> List<Triple<Text>> {
  List.filled_by(sample.triples.size, at => Triple {
    row: sample.triples[at].row,
    column: sample.triples[at].column,
    value: text_of(is_large and at == chosen),
  })
}

type Filling = assemble | refill

fn filling_cost(call: Call, how: Filling, shape: Shape, triples: [Triple<Text>]) -> Int {
  plan = Plan.new(shape, triples)
  sim.bytes_allocated(() => {
    _ = match how {
      :assemble => call.assemble(shape, triples, keep_last)
      :refill => call.refill(plan, triples, keep_last)
    }
  })
}

fn filling_copies(call: Call, how: Filling, sample: Sample, chosen: Int) -> Int {
  copies(is_large => filling_cost(call, how, sample.shape, texts_of(sample, chosen, is_large)))
}

test "assembling and refilling copy a large value only a few times" (kind: Kind, seed: u8) {
  set_time_limit(120s)
  var rng = random.new(seed)
  sample = Sample.new(kind, 300, edit rng)
  expect filling_copies(each(Call.all), each(Filling.all), sample, each(0, rng.below(300)))
    <= max_copies
}

// With so many rows, a plan treats a few triples as scattered.
test "a staged plan copies a large value only a few times" {
  var rng = random.new(1)
  triples = List.filled_by(300, _ => Triple { row: rng.below(800_000), column: 0, value: u64(0) })
  sample = Sample { shape: Shape { rows: 800_000, columns: 1 }, triples }
  expect filling_copies(each(Call.all), :refill, sample, each(0, 100, 299)) <= max_copies
}

test "a refill on several cores copies a large value only a few times" {
  triples = List.filled_by(70_000, row => Triple { row, column: 0, value: u64(0) })
  sample = Sample { shape: Shape { rows: triples.size, columns: 1 }, triples }
  expect filling_copies(:twin, :refill, sample, each(0, 20_000)) <= max_copies
}

// Makes each entry's value from its slot.
fn by_slot<T: Owned + Copy>(sample: Sample, value_at: fn(Int) -> T) -> Matrix<T> {
  entries = Matrix.assemble(sample.shape, sample.triples, (a, _) => a).triples()
  triples = List.filled_by(entries.size, slot => {
    Triple { row: entries[slot].row, column: entries[slot].column, value: value_at(slot) }
  })

  Matrix.assemble(sample.shape, triples, (a, _) => a)
}

type Move = transpose | stack_down | stack_across | block | rows | columns | renumber

fn move(call: Call, how: Move, matrix: Matrix<Text>) -> Matrix<Text> {
  shape = matrix.shape()
  block = Shape { ..shape, rows: shape.rows - 1 }
  rows = List.filled_by(shape.rows, row => shape.rows - 1 - row)
  columns = List.filled_by(shape.columns, column => column)
  match how {
    :transpose => call.transposed(matrix)
    :stack_down => call.stack_vertically([matrix])
    :stack_across => call.stack_horizontally([matrix])
    :block => call.submatrix(matrix, 1, 0, block)
    :rows => call.select_rows(matrix, rows)
    :columns => call.select_columns(matrix, columns)
    :renumber => call.renumber_columns(matrix, columns.reversed(), shape.columns)
  }
}

fn moving_cost(call: Call, how: Move, matrix: Matrix<Text>) -> Int {
  sim.bytes_allocated(() => { _ = move(call, how, matrix) })
}

// A wide matrix has too many columns to list, or to turn into rows.
test "moving values copies a large one only a few times" (kind: Kind, how: Move, seed: u8) {
  set_time_limit(120s)
  var rng = random.new(seed)
  sample = Sample.new(if kind is :wide { :scattered } else { kind }, 300, edit rng)
  call = each(Call.all)
  chosen = each(0, rng.below(100))
  small = by_slot(sample, _ => text_of(false))
  large = by_slot(sample, slot => text_of(slot == chosen))
  expect copies(is_large => moving_cost(call, how, if is_large { large } else { small }))
    <= max_copies
}

type Width = Int where 1 <= it <= 130
type Spacing = Int where 1 <= it <= 130

// Every position has a triple, and they're given row by row. One in every `spacing` may be large.
fn spaced_triples(
  shape: Shape,
  spacing: Spacing,
  first: Int,
  is_large: Bool,
) -> List<Triple<Text>> {
  List.filled_by(shape.rows * shape.columns, at => Triple {
    row: at / shape.columns,
    column: at % shape.columns,
    value: text_of(is_large and at % spacing == first % spacing),
  })
}

test "large values are copied only a few times, however they're spaced" (
  width: Width,
  spacing: Spacing,
  call: Call,
  filling: Filling,
  how: Move,
  seed: u8,
) {
  set_time_limit(120s)
  shape = Shape { rows: 300 / width + 1, columns: width }
  first = each(0, Int(seed))
  small = spaced_triples(shape, spacing, first, false)
  large = spaced_triples(shape, spacing, first, true)
  allowed = max_copies * large.count(triple => triple.value.size == large_size)
  expect copies(
    is_large => filling_cost(call, filling, shape, if is_large { large } else { small })
  ) <= allowed

  matrices = [Matrix.assemble(shape, small, keep_last), Matrix.assemble(shape, large, keep_last)]
  expect copies(is_large => moving_cost(:twin, how, matrices[Int(is_large)])) <= allowed
}

test "a row's large value is copied once for each time that the row is selected" (
  width: Width,
  column: u8,
) {
  shape = Shape { rows: 1, columns: width }
  rows = List.filled(10, 0)
  first = each(0, Int(column))
  call = each(Call.all)
  expect copies(is_large => {
    matrix = Matrix.assemble(shape, spaced_triples(shape, width, first, is_large), keep_last)
    sim.bytes_allocated(() => { _ = call.select_rows(matrix, rows) })
  }) <= rows.size
}

// The term is large if it comes from the right factor's value `large`.
fn product_cost(call: Call, left: Matrix<Int>, right: Matrix<Int>, large: Int?) -> Int {
  sim.bytes_allocated(() => {
    _ = call.multiply(left, right, keep_last, (_, value) => text_of(value == large))
  })
}

test "a product copies a large term only a few times" (kind: Kind, seed: u8) {
  set_time_limit(120s)
  var rng = random.new(seed)
  right = by_slot(Sample.new(kind, 300, edit rng), slot => slot)
  inners = right.shape().rows

  // The left factor is a diagonal, or one full row.
  height = each(inners, 1)
  triples = List.filled_by(inners, at => Triple { row: at % height, column: at, value: 0 })
  left = Matrix.assemble(Shape { rows: height, columns: inners }, triples, (a, _) => a)
  call = each(Call.all)
  chosen = each(0, rng.below(100))
  expect copies(is_large => product_cost(call, left, right, if is_large { chosen } else { none }))
    <= max_copies
}

test "one row times a wide matrix doesn't go through all of that matrix" {
  wide = ones(1000, 1 << 32, 10_000, at => (at / 10, at * 7919))
  query = ones(1, 1000, 1, _ => (0, 5))
  expect sim.bytes_allocated(() => { _ = query.multiply(wide, sum, sum) }) < 5000
}

type HeightBits = Int where 0 <= it <= 17
type WidthBits = Int where 0 <= it <= 56

test "a product's cost follows its terms, at any height and width of its right factor" (
  height_bits: HeightBits,
  width_bits: WidthBits,
  seed: u8,
) {
  set_time_limit(120s)
  var rng = random.new(seed)
  shape = Shape { rows: 1 << height_bits, columns: 1 << width_bits }

  // The right factor has entries in a few rows, and each left row picks some of those.
  inners = List.filled_by(1 + rng.below(3), _ => rng.below(shape.rows))
  right = ones(shape.rows, shape.columns, rng.below(12), at => {
    (inners[at % inners.size], rng.below(shape.columns))
  })

  rows = 1 + rng.below(4)
  left = ones(rows, shape.rows, 2 * rows, at => (at / 2, inners[rng.below(inners.size)]))
  terms = left.columns().sum(inner => right.offsets()[inner + 1] - right.offsets()[inner])
  call = each(Call.all)
  cost = sim.bytes_allocated(() => { _ = call.multiply(left, right, sum, sum) })
  expect cost <= 5000 + 2500 * terms
}

test "the width that a matrix is renumbered into costs no memory" {
  matrix = ones(100, 1000, 1000, at => (at % 100, at))
  width = each(1000, 1 << 24, 1 << 56)
  numbers = List.filled_by(1000, column => width - 1 - column * (width / 1000))
  call = each(Call.all)
  cost = sim.bytes_allocated(() => { _ = call.renumber_columns(matrix, numbers, width) })

  // An entry takes 16 bytes in the result, and 16 more while the call works.
  expect cost < 35 * matrix.entry_count()
}

type Query = multiply | select_rows | submatrix

// Whatever else the matrix holds, and however wide it is.
test "a call that reads one row costs in proportion to that row" (kind: Kind, seed: u8) {
  var rng = random.new(seed)
  sample = Sample.new(kind, 10_000, edit rng)
  matrix = by_slot(sample, _ => 1)
  row = rng.below(sample.shape.rows)
  picker = ones(1, sample.shape.rows, 1, _ => (0, row))
  allowed = 2000 + 2500 * matrix.select_rows([row]).entry_count()
  for call in Call.all {
    for query in Query.all {
      cost = sim.bytes_allocated(() => {
        _ = match query {
          :multiply => call.multiply(picker, matrix, sum, sum)
          :select_rows => call.select_rows(matrix, [row])
          :submatrix => call.submatrix(matrix, row, 0, Shape { ..sample.shape, rows: 1 })
        }
      })

      expect cost <= allowed
    }
  }
}

type Entrywise = add | multiply | map | filter

// Each keeps the values of `left`, so that only the package makes any further copies.
fn entrywise_cost<T: Owned + Copy>(
  call: Call,
  how: Entrywise,
  left: Matrix<T>,
  right: Matrix<T>,
) -> Int {
  sim.bytes_allocated(() => {
    _ = match how {
      :add => call.add(left, right, (a, _) => a)
      :multiply => call.multiply_entrywise(left, right, (a, _) => a)
      :map => call.map(left, (_, _, value) => value)
      :filter => call.filter(left, (row, _, _) => row % 3 != 1)
    }
  })
}

test "entrywise calls copy a large value only once" (kind: Kind, how: Entrywise, seed: u8) {
  set_time_limit(120s)
  var rng = random.new(seed)
  sample = Sample.new(kind, 100, edit rng)
  other = Sample { ..sample, triples: sample.triples[..each(50, 100)].list() }
  call = each(Call.all)
  chosen = each(0, rng.below(30))
  right = by_slot(other, _ => text_of(false))
  small = by_slot(sample, _ => text_of(false))
  large = by_slot(sample, slot => text_of(slot == chosen))
  expect copies(is_large => entrywise_cost(call, how, if is_large { large } else { small }, right))
    <= 1
}

// The values take 8 bytes an entry. The columns would take 8 more, and so would the offsets here.
test "a map, or a sum or entrywise product from one plan, doesn't copy the positions" {
  triples = List.filled_by(each(2000, 40_000), row => Triple { row, column: row % 7, value: 1 })
  plan = Plan.new(Shape { rows: triples.size, columns: 1 << 56 }, triples)
  (k, m) = (plan.refill(triples, sum), plan.refill(triples, sum))
  how = each(Entrywise.add, :multiply, :map)
  expect entrywise_cost(each(Call.all), how, k, m.map((_, _, value) => 2 * value))
    < 9 * triples.size
}
