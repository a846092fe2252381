// Checks the costs that tests/costs.tests can't see: time, peak memory, and copies that only an
// optimized build leaves out. It runs the case that it's given, or else lists them.

import csr { Matrix, Plan, Shape, Triple }
import random
import unix { Process }
import /tests/calls { Call }
import /tests/examples { full, ones }

// An optimized build's panic doesn't print values, so they're logged first.
fn complain(complaint: Str) {
  Log.line("{complaint}")
  panic("a call's answer or cost is wrong")
}

fn check(label: Str, holds: Bool) {
  if not holds { complain("{label} gave a wrong answer") }
}

// Unlike the time on the clock, this hardly grows when the machine is busy.
fn cpu_time() -> Duration {
  :ok(user, system, _) = Process.resource_usage() else panic("can't read the time")
  Duration.from_ms((user + system) / 1000)
}

fn in_under<R, E>(limit: Duration, label: Str, work: fn() -> R fails E) -> R fails E {
  start = cpu_time()
  answer = work()
  taken = cpu_time() - start
  if taken >= limit { complain("{label} took {taken}") }
  answer
}

fn check_peak(label: Str, megabytes: Int) {
  :ok(_, _, peak) = Process.resource_usage() else panic("can't read the peak memory")
  if peak >= megabytes * 1_000_000 { complain("{label} peaked at {peak / 1_000_000} MB") }
}

// Each term is made from the left factor's value alone.
fn product<V: Owned + Copy, E>(
  call: Call,
  left: Matrix<Int>,
  right: Matrix<Int>,
  add: pure fn(V, V) -> V fails E,
  term: pure fn(Int) -> V,
) -> Matrix<V> {
  call.multiply(left, right, add, (value, _) => term(value))
}

fn alone(item: Int) -> List<Int> { [item] }

// On texts, `a + b` always builds a new one, so it would take quadratic time in any loop.
fn join_texts(take a: Text, b: Text) -> Text {
  a += b
  a
}

fn collect_one_sum(call: Call) {
  left = full(1, 500_000)
  right = left.transposed()
  lists = in_under(1s, "joining lists", () => product(call, left, right, (a, b) => a + b, alone))
  check("joining lists", lists.shape() == Shape { rows: 1, columns: 1 })
  check("joining lists", lists.values() == [List.filled_by(500_000, k => k)])

  texts = in_under(1s, "joining texts", () => product(call, left, right, join_texts, _ => "ab"))
  check("joining texts", texts.values() == ["ab".repeat(500_000)])
}

fn collect_wide_sums(call: Call) {
  left = full(3, 200_000)
  right = ones(200_000, 1 << 40, 400_000, at => (at / 2, at % 2 * ((1 << 40) - 1)))
  lists = in_under(2s, "joining lists", () => product(call, left, right, (a, b) => a + b, alone))
  check("joining lists", lists.offsets() == [0, 2, 4, 6])
  check("joining lists", lists.values() == List.filled(6, List.filled_by(200_000, k => k)))
}

// In each of these, one sum has this many terms. Copying it for each takes half a minute, and
// no call takes a second otherwise.
const term_count = 300_000
const time_limit = 5s

// Each takes another path through a plan.
type Spread = one_position | in_order | scattered

fn Spread.rows(self) -> List<Int> {
  var rng = random.new(1)
  match self {
    :one_position => List.filled(term_count, 0)
    :in_order => List.filled_by(2 * term_count, at => max(at + 1 - term_count, 0))
    :scattered => List.filled_by(5 * term_count, at => {
      if at % 5 == 0 { 0 } else { 1 + rng.below(40 * term_count) }
    })
  }
}

// Each takes another path through a product. The rows after the first reuse its work, a wide factor
// has no tables, and a tall one has too few entries in a row for following shifts to pay.
type Factors = one_row | many_rows | wide | tall

fn Factors.left(self) -> Matrix<Int> {
  match self {
    :one_row | :wide => full(1, term_count)
    :many_rows => full(5, term_count)
    :tall => ones(term_count, term_count, term_count, column => (0, column))
  }
}

fn Factors.right(self) -> Matrix<Int> {
  full(term_count, 1).renumber_columns([0], if self is :wide { 1 << 56 } else { 1 })
}

// `term` makes a value whose size is 1, and `add` joins two values.
fn collect_everywhere<V: Owned + Copy, E>(
  name: Str,
  call: Call,
  zero: V,
  add: pure fn(V, V) -> V fails E,
  term: pure fn(Int) -> V,
  size_of: fn(V) -> Int,
) {
  for spread in Spread.all {
    label = "{name}, {spread.name}"
    triples = spread.rows().map(row => Triple { row, column: 0, value: term(row) })
    shape = Shape { rows: 1 + (triples.max_by(triple => triple.row)?.row else 0), columns: 1 }
    plan = Plan.new(shape, triples)
    assembled = in_under(time_limit, "assembling {label}", () => call.assemble(shape, triples, add))
    refilled = in_under(time_limit, "refilling {label}", () => call.refill(plan, triples, add))
    check(label, size_of(assembled.values()[0]) == term_count)
    check(label, size_of(refilled.values()[0]) == term_count)
  }

  vector = List.filled(term_count, 0)
  for factors in Factors.all {
    label = "{name}, {factors.name}"
    (left, right) = (factors.left(), factors.right())
    matrix =
      in_under(time_limit, "multiplying {label}", () => product(call, left, right, add, term))
    check(label, matrix.values().all(sum => size_of(sum) == term_count))

    sums = in_under(time_limit, "multiplying a vector by {label}", () => {
      call.multiply_vector(left, vector, zero, add, (a, _) => term(a))
    })

    check(label, size_of(sums[0]) == term_count)
  }
}

data TooLong {}

fn try_joining(take a: List<Int>, b: List<Int>) -> List<Int> fails TooLong {
  a += b
  if a.size > 2 * term_count { fail TooLong {} }
  a
}

fn collect_by_every_call(call: Call) {
  none_yet = List<Int>()
  collect_everywhere("lists", call, none_yet, (a, b) => a + b, alone, list => list.size)
  collect_everywhere("lists that may fail", call, none_yet, try_joining, alone, list => list.size)
  collect_everywhere("texts", call, Text(""), join_texts, _ => "abcdefgh", text => text.size / 8)
}

const large_size = 100_000

// A full table, row by row, whose first column is large.
fn table_triples(shape: Shape) -> List<Triple<Text>> {
  List.filled_by(shape.rows * shape.columns, at => {
    (row, column) = (at / shape.columns, at % shape.columns)
    Triple { row, column, value: "x".repeat(if column == 0 { large_size } else { 1 }) }
  })
}

fn check_table(label: Str, table: Matrix<Text>, shape: Shape) {
  check(label, table.shape() == shape and table.entry_count() == shape.rows * shape.columns)
  for slot, value in table.values() {
    check(label, value.size == if table.columns()[slot] == 0 { large_size } else { 1 })
  }
}

fn keep_first(a: Text, _b: Text) -> Text { a }

type Operation = assemble | refill | submatrix | select_columns | stack_down | stack_across

fn Operation.make(
  self,
  call: Call,
  triples: [Triple<Text>],
  tables: [Matrix<Text>],
) -> Matrix<Text> {
  shape = tables[0].shape()
  columns = List.filled_by(shape.columns, column => column)
  match self {
    :assemble => call.assemble(shape, triples, keep_first)
    :refill => call.refill(Plan.new(shape, triples), triples, keep_first)
    :submatrix => call.submatrix(tables[0], 0, 0, shape)
    :select_columns => call.select_columns(tables[0], columns)
    :stack_down => call.stack_vertically(tables)
    :stack_across => call.stack_horizontally(tables)
  }
}

fn make_tables_of_each_width(call: Call) {
  for columns in 2..=130 {
    shape = Shape { rows: 300, columns }
    triples = table_triples(shape)
    tables = [Matrix.assemble(shape, triples, keep_first)]
    for operation in Operation.all {
      label = "{operation.name} of {shape}"
      check_table(label, operation.make(call, triples, tables), shape)
      check_peak(label, 200)
    }
  }
}

// The large values come all together, at the start.
fn make_a_table_by_column(call: Call) {
  shape = Shape { rows: 300, columns: 41 }
  triples = table_triples(shape).sorted_by(triple => triple.column)
  tables = [Matrix.assemble(shape, triples, keep_first)]
  for operation in [Operation.assemble, :refill] {
    check_table(operation.name, operation.make(call, triples, tables), shape)
    check_peak(operation.name, 200)
  }
}

fn repeat_a_row(call: Call) {
  shape = Shape { rows: 1, columns: 41 }
  table = Matrix.assemble(shape, table_triples(shape), keep_first)
  rows = List.filled(1000, 0)
  repeated = call.select_rows(table, rows)
  check_table("select_rows", repeated, Shape { ..shape, rows: 1000 })
  check_peak("select_rows", 400)
}

// Every term is "a", and the addition keeps only its second operand.
fn last_terms(call: Call, matrix: Matrix<Int>, zero: Text) -> List<Text> {
  vector = List<Text>.filled(matrix.shape().columns, "a")
  call.multiply_vector(matrix, vector, zero, (_, b) => b, (_, item) => item)
}

fn start_from_a_large_value(call: Call) {
  sums = last_terms(call, full(5000, 1), "x".repeat(1_000_000))
  check("a product with a vector", sums == List<Text>.filled(5000, "a"))
  check_peak("a product with a vector", 100)
}

// Only an empty row's sum is large, and there are at most 20 of those.
fn start_any_rows_from_a_large_value(call: Call) {
  var rng = random.new(1)
  zero = "x".repeat(1_000_000)
  shape = Shape { rows: 2000, columns: 4000 }
  for length in [1, 2, 3, 5, 9, 27, 64] {
    spacing = 100 + rng.below(300)
    for is_banded in [false, true] {
      triples = List.filled_by(shape.rows * length, at => {
        row = at / length
        column = if is_banded { row + at % length } else { rng.below(shape.columns) }
        Triple { row, column, value: 1 }
      })

      matrix = Matrix.assemble(shape, triples.filter(t => t.row % spacing != 0), (a, _) => a)
      label = "rows of {length} entries, with one in {spacing} empty"
      for row, sum in last_terms(call, matrix, zero) {
        check(label, sum.size == if row % spacing == 0 { zero.size } else { 1 })
      }

      check_peak(label, 150)
    }
  }
}

fn multiply_by_a_tall_factor(call: Call) {
  height = 50_000_000
  left = ones(2, height, 2, row => (row, 0))
  for width in [1 << 32, 1 << 56] {
    right = ones(height, width, 10, column => (0, column))
    products = in_under(1s, "multiplying by {right.shape()}", () => List.filled_by(1000, _ => {
      product(call, left, right, (a, b) => a + b, value => value)
    }))

    for small in products {
      check("a tall product", small.shape() == Shape { rows: 2, columns: width })
      check(
        "a tall product",
        small.offsets() == [0, 10, 20] and small.values() == List.filled(20, 1),
      )
      check("a tall product", small.columns() == List.filled_by(20, slot => Size(slot % 10)))
    }
  }
}

type Case =
  | one_collected_sum
  | wide_collected_sums
  | any_collected_sum
  | tables_of_each_width
  | table_by_column
  | repeated_row
  | large_zero
  | any_large_zero
  | tall_factor

fn Case.run(self, call: Call) {
  match self {
    :one_collected_sum => collect_one_sum(call)
    :wide_collected_sums => collect_wide_sums(call)
    :any_collected_sum => collect_by_every_call(call)
    :tables_of_each_width => make_tables_of_each_width(call)
    :table_by_column => make_a_table_by_column(call)
    :repeated_row => repeat_a_row(call)
    :large_zero => start_from_a_large_value(call)
    :any_large_zero => start_any_rows_from_a_large_value(call)
    :tall_factor => multiply_by_a_tall_factor(call)
  }
}

fn main() {
  [name] = Env.args() else {
    for case in Case.all { Console.print(case.name) }
    return
  }

  case = Case.all.first_where(case => name == case.name) else panic("there's no such case")
  for call in Call.all { case.run(call) }
  Console.print("{case.name} passed")
}
