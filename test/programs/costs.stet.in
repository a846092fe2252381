// Checks the costs that tests/costs.tests can't see: time, peak memory, and copies that only an
// optimized build leaves out. It runs the case that it's given, or else lists them.

import csr { Matrix, Shape, Triple }
import unix { Process }

// An optimized build's panic doesn't print values, so they're logged first.
fn complain(complaint: Str) {
  Log.line("{complaint}")
  panic("a call's answer or cost is wrong")
}

fn check(label: Str, holds: Bool) {
  if not holds { complain("{label} gave a wrong answer") }
}

// Unlike the time on the clock, this hardly grows when the machine is busy.
fn cpu_time() -> Duration {
  :ok(user, system, _) = Process.resource_usage() else panic("can't read the time")
  Duration.from_ms((user + system) / 1000)
}

fn in_under<R, E>(limit: Duration, label: Str, work: fn() -> R fails E) -> R fails E {
  start = cpu_time()
  answer = work()
  taken = cpu_time() - start
  if taken >= limit { complain("{label} took {taken}") }
  answer
}

fn matrix_of<T: Owned + Copy>(shape: Shape, count: Size, entry: fn(Int) -> Triple<T>) -> Matrix<T> {
  Matrix.assemble(shape, List.filled_by(count, entry), (a, _) => a)
}

// Every position has an entry, which is its column.
fn full(rows: Size, columns: Size) -> Matrix<Int> {
  matrix_of(Shape { rows, columns }, rows * columns, at => {
    Triple { row: at / columns, column: at % columns, value: at % columns }
  })
}

fn product<V: Owned + Copy, E>(
  left: Matrix<Int>,
  right: Matrix<Int>,
  is_twin: Bool,
  add: pure fn(V, V) -> V fails E,
  term: pure fn(Int) -> V,
) -> Matrix<V> {
  if is_twin {
    return left.multiply_in_parallel(right, add, (value, _) => term(value))
  }

  left.multiply(right, add, (value, _) => term(value))
}

fn alone(item: Int) -> List<Int> { [item] }

// On texts, `a + b` always builds a new one, so it would take quadratic time in any loop.
fn join_texts(take a: Text, b: Text) -> Text {
  a += b
  a
}

fn collect_one_sum(is_twin: Bool) {
  left = full(1, 500_000)
  right = left.transposed()
  lists = in_under(1s, "joining lists", () => product(left, right, is_twin, (a, b) => a + b, alone))
  check("joining lists", lists.shape() == Shape { rows: 1, columns: 1 })
  check("joining lists", lists.values() == [List.filled_by(500_000, k => k)])

  texts = in_under(1s, "joining texts", () => product(left, right, is_twin, join_texts, _ => "ab"))
  check("joining texts", texts.values() == ["ab".repeat(500_000)])
}

fn collect_wide_sums(is_twin: Bool) {
  left = full(3, 200_000)
  right = matrix_of(Shape { rows: 200_000, columns: 1 << 40 }, 400_000, at => {
    Triple { row: at / 2, column: at % 2 * ((1 << 40) - 1), value: 1 }
  })

  lists = in_under(2s, "joining lists", () => product(left, right, is_twin, (a, b) => a + b, alone))
  check("joining lists", lists.offsets() == [0, 2, 4, 6])
  check("joining lists", lists.values() == List.filled(6, List.filled_by(200_000, k => k)))
}

type Case = one_collected_sum | wide_collected_sums

fn Case.run(self, is_twin: Bool) {
  match self {
    :one_collected_sum => collect_one_sum(is_twin)
    :wide_collected_sums => collect_wide_sums(is_twin)
  }
}

fn main() {
  [name] = Env.args() else {
    for case in Case.all { Console.print(case.name) }
    return
  }

  case = Case.all.first_where(case => name == case.name) else panic("there's no such case")
  for is_twin in [false, true] { case.run(is_twin) }
  Console.print("{case.name} passed")
}
