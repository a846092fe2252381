# csr
This Stet package is for tables that are huge and mostly empty, such as a mesh's stiffness matrix or a table of ratings. You give it (row, column, value) triples in any order. It sorts them into compressed sparse rows, which are flat lists of columns and values, with an offset for where each row starts.

It can then transpose, stack, cut, renumber and multiply those matrices, and add, mask, map and filter them entry by entry. The values can be of any type that can be copied, since you supply the addition and the multiplication. When only the values change between rounds, a plan refills a matrix without sorting again.

## Assembling a matrix
Make a program, and add the package to it.

```sh
stet new app tool empty
cd app
stet add PATH/TO/THIS/FOLDER sparse/csr
```

Put this in src/main.stet, and run it with `stet run`. Each line that prints has its output in a comment.

```stet
import sparse/csr { Matrix, Plan, Shape, Triple }

fn plus(a: F64, b: F64) -> F64 { a + b }
fn times(a: F64, b: F64) -> F64 { a * b }

fn main() {
  shape = Shape { rows: 2, columns: 3 }
  var triples: List<Triple<F64>> = [
    Triple { row: 1, column: 2, value: 4.0 },
    Triple { row: 0, column: 1, value: 2.0 },
    Triple { row: 1, column: 2, value: 1.0 },  // This is added to the first.
  ]

  matrix = Matrix.assemble(shape, triples, plus)
  Console.print("{matrix.offsets()} {matrix.columns()} {matrix.values()}")  // [0, 1, 2] [1, 2] [2, 5]

  square = matrix.multiply(matrix.transposed(), plus, times)
  Console.print("{square.get(1, 1) else 0.0}")  // 25

  // When only the values change, sort once and refill as often as you like.
  plan = Plan.new(shape, triples)
  triples[0].value = 9.0
  Console.print("{plan.refill(triples, plus).values()}")  // [2, 10]
}
```

demo/main.stet is a longer example, which refills the stiffness matrix of some springs.

## Entry by entry
Sums, entrywise products, maps and filters don't sort. Each returns a new matrix of the same shape.

```stet
import sparse/csr { Matrix, Shape, Triple }

fn plus(a: F64, b: F64) -> F64 { a + b }
fn at(row: Int, column: Int, value: F64) -> Triple<F64> { Triple { row, column, value } }

fn main() {
  shape = Shape { rows: 2, columns: 2 }
  k = Matrix.assemble(shape, [at(0, 0, 2.0), at(0, 1, -1.0)], plus)
  m = Matrix.assemble(shape, [at(0, 0, 2.0), at(1, 1, 6.0)], plus)

  // K + cM
  c = 0.5
  step = k.add(m.map((_, _, value) => c * value), plus)
  Console.print("{step.triples()}")  // [(0, 0, 3), (0, 1, -1), (1, 1, 3)]

  // K - M. Negate M and add it. If subtraction were given as the addition, it wouldn't be called
  // for (1, 1), which only M has, so that would be 6 and not -6.
  difference = k.add(m.map((_, _, value) => -value), plus)
  Console.print("{difference.triples()}")  // [(0, 0, 0), (0, 1, -1), (1, 1, -6)]

  // Values that cancel leave an entry, until you drop it.
  nonzero = difference.filter((_, _, value) => value != 0.0)
  Console.print("{nonzero.triples()}")  // [(0, 1, -1), (1, 1, -6)]

  // A mask keeps the positions at which it has an entry, whatever its value there.
  masked = step.multiply_entrywise(m, (value, _) => value)
  Console.print("{masked.triples()}")  // [(0, 0, 3), (1, 1, 3)]
}
```

Your function is called once for each position that needs it, by row and then by column. If it fails, the call stops there.

## Renumbering columns
Two tables can only be added or stacked if they number their columns alike. `renumber_columns` takes a new number for each of a matrix's columns, and the number of columns that the result is to have. The new numbers can be in any order.

```stet
import sparse/csr { Matrix, Shape, Triple }

fn plus(a: Int, b: Int) -> Int { a + b }
fn at(row: Int, column: Int, value: Int) -> Triple<Int> { Triple { row, column, value } }

fn main() {
  // Each month numbers its own items from 0.
  ratings = [at(0, 0, 1), at(0, 2, 2), at(1, 1, 3)]
  january = Matrix.assemble(Shape { rows: 2, columns: 3 }, ratings, plus)
  february = Matrix.assemble(Shape { rows: 2, columns: 2 }, [at(0, 0, 10), at(0, 1, 20)], plus)

  // The catalogue has 8 items. January's are its 1, 4 and 6, and February's are its 6 and 4.
  total = january.renumber_columns([1, 4, 6], 8).add(february.renumber_columns([6, 4], 8), plus)
  Console.print("{total.triples()}")  // [(0, 1, 1), (0, 4, 20), (0, 6, 12), (1, 4, 3)]
}
```

- **Two columns can get the same number, unless some row has an entry in both.** That's refused as a `collision`, since a position holds one value, and renumbering has no addition to combine two. To add them up, change the triples and assemble them again.
- **A list of the wrong length is refused,** as `wrong_length`. So is a new number outside the result, as `number_outside`, even if its column has no entries.

## Calls
Rows and columns count from 0. No call changes a matrix.

| Call | What it returns | How it fails |
|-|-|-|
| `Matrix.assemble(shape, triples, add)` | A matrix. Values a, b and c at one position become `add(add(a, b), c)` | `TripleOutside` |
| `Plan.new(shape, triples)` | A plan for those positions, in that order | `TripleOutside` |
| `plan.refill(triples, add)` | What `assemble` would, without sorting | `PlanMismatch` |
| `m.get(row, column)` | The value there, or none | |
| `m.row(row)` | That row's `columns` and `values`, or none if there's no such row | |
| `m.offsets()`, `m.columns()`, `m.values()` | The flat lists, without copying them | |
| `m.shape()`, `m.entry_count()`, `m.triples()` | The shape, the number of entries, and the entries in order | |
| `m.transposed()` | The transpose | |
| `Matrix.stack_vertically(blocks)`, `Matrix.stack_horizontally(blocks)` | The blocks from top to bottom, or from left to right | `StackError` |
| `m.submatrix(top, left, shape)` | The block with that corner and shape | `ExtractError` |
| `m.select_rows(rows)`, `m.select_columns(columns)` | Those rows or columns, in any order and with any repeats | `ExtractError` |
| `m.renumber_columns(numbers, width)` | The same entries in a matrix of `width` columns, with column c moved to `numbers[c]` | `RenumberError` |
| `m.multiply(right, add, times)` | The product. Terms are `times(left, right)`, added in order of the inner index | `FactorMismatch` |
| `m.multiply_vector(vector, zero, add, times)` | A list with a sum for each row, starting from `zero` | `FactorMismatch` |
| `m.add(right, add)` | An entry wherever either has one: `add(left, right)` where both do, and otherwise the one value, unchanged | `ShapeMismatch` |
| `m.multiply_entrywise(right, times)` | `times(left, right)`, just where both have an entry. All three types of value may differ | `ShapeMismatch` |
| `m.map(convert)` | `convert(row, column, value)` at each entry's position. It may be of another type | |
| `m.filter(passes)` | The entries for which `passes(row, column, value)` is true | |

- **No value counts as zero.** Values that cancel still leave an entry, and a product has a term only where both factors have an entry. So `min` and `+` find shortest paths, and `or` and `and` find what's reachable.
- **Your arithmetic may fail,** as on an overflow, and the call passes that failure on. It needn't be commutative or associative.

## Using all cores
The calls above sort and work out the columns on all cores. But they keep your values and your arithmetic on your own thread, so the values can be tied to it, and the arithmetic can have effects.

If you need neither, as with numbers, add `_in_parallel` to a call's name, as in `plan.refill_in_parallel(triples, plus)`. There's such a twin of `assemble`, `Plan.new`, `refill`, `transposed`, both stacks, `submatrix`, both selections, `renumber_columns`, all three products, `add`, `map` and `filter`. It takes the same arguments, and gives the same answer or failure, to the last bit, on any number of cores.

A twin's arithmetic has to be pure, and may be called more than once for a value, or before the call is refused. So if your arithmetic panics, as `+` does on an overflow, a twin may panic where the ordinary call would have been refused first, or would have stopped at an earlier failure of yours.

## What calls cost
### Time
- **A sum, an entrywise product, a map or a filter takes time in proportion to the rows and entries that you give.**
- **A product's time follows its left factor and its terms.** So a few rows times a huge matrix is quick, however tall or wide that matrix is.
- **The width that you renumber into costs no time or memory.** But each row is sorted on one core, so a single shuffled row of 30 million entries takes about 3 s.
- **Your addition may collect its terms.** In a program from `stet build` or a release, each sum is handed to it without a copy, so `(a, b) => a + b` on lists takes time for just the terms. But on texts, Stet's `a + b` always builds a new one, so a long sum takes quadratic time. Append instead, with `fn join(take a: Text, b: Text) -> Text { a += b; a }`.
- **The twins that stack, cut and select may be no quicker than the ordinary calls.** They may copy the values on your own thread too, unless those come in runs of several thousand.

### Memory
- **Every row costs 9 bytes, even an empty one, and columns cost nothing.** A matrix can be 2^56 columns wide. But one with more rows than memory can hold, such as that one's transpose, ends the program, so check a row count that comes from outside.
- **Values can be large, and of uneven sizes.** Besides your triples, `assemble` and `refill` usually take up to about twice the size of the whole table while they work, at any width. At worst they take five times its size, if the large values are bunched in one quarter of the triples. The calls that only move values copy them just into the result.
- **A map shares its positions with the matrix that it came from,** and takes memory for little but its values. So does a sum or an entrywise product of two matrices with the same positions, such as two that one plan filled.
- **Other sums and entrywise products take 16 more bytes for each entry of the result while they work.** So do filters and renumbering.
- **A product with a vector keeps `zero` only for the empty rows,** and for the rows that it's working on. Those are at most four for each core.
- **A twin that calls your arithmetic may hold its result's values twice for a moment.**

### Measurements
These are medians for F64 values, on a shared machine with four cores, where runs often differ by 10% or more.

bench/load.stet has two jobs. The solver's assembles the 21 million triples of a mesh, and then refills, selects and multiplies for 20 rounds. The analyst's assembles 10 million scattered triples, refills them 5 times, transposes and multiplies. Build it with `stet build bench/load.stet -o tmp/load`. Then run `tmp/load solver` for the ordinary calls, or `tmp/load solver 1 parallel` for the twins. The times are those spent in the package's calls, and the peak memory includes the caller's triples.

| Job | Ordinary calls | Twins |
|-|-|-|
| Solver | 6.8 s, 1,330 MB | 3.4 s, 1,330 MB |
| Analyst | 1.3 s, 800 MB | 0.7 s, 800 MB |

The next table is for single calls on a square mesh, whose 16 million triples make a million rows and 9 million entries.

| Work | Ordinary calls | Twins |
|-|-|-|
| Assembling it | 235 ms | 175 ms |
| Refilling it | 90 ms | 25 ms |
| Multiplying it by a vector | 9 ms | 4 ms |
| Multiplying it by itself | 190 ms | 130 ms |
| Transposing it | 75 ms | 60 ms |
| Renumbering its columns in reverse | 95 ms | 75 ms |
| K + cM, where one plan filled both | 50 ms | 35 ms |
| Adding a diagonal to it | 80 ms | 60 ms |
| Filtering out half of its entries at random | 100 ms | 80 ms |

The package is tuned for large matrices, and that adds some work to a small one. On a matrix of 20 entries, a call takes up to about a microsecond.

## What's proved
These hold for the ordinary calls and for their `_in_parallel` twins, at any size, within the limits under "Where the proofs stop".
- Every matrix is well formed: its offsets divide its flat lists into rows, and each row's columns strictly increase and lie inside the shape.
- `get` and `row` return what the flat lists hold, and `triples` lists each entry once.
- `assemble` and `Plan.new` are refused exactly when a triple is outside the shape. After assembly, each position holds its triples' values, combined in the order given, and a position with no triple has no entry.
- A plan accepts exactly the triples that have its positions, in its order, and then returns the same matrix as assembling them from scratch.
- A transpose, a stack, a submatrix or a selection has the right shape, and just the entries that it should, each in its place and unchanged.
- A renumbered matrix has the same rows and as many entries, in the width that you asked for. Every entry is in its own row, at its column's new number, with its value unchanged, and there are no others.
- Renumbering is refused exactly when the list has the wrong length, a new number is outside the result, or two entries of one row would get the same number.
- The products with a matrix and with a vector equal their textbook definitions, with operands and terms in order.
- A sum, an entrywise product, a map or a filter has the same shape as what it's given, and just the entries and values that the table of calls describes.
- A sum equals the matrix that's assembled from the left's triples followed by the right's.
- Stacking, extracting, adding and multiplying are refused exactly when their arguments don't fit.
- Each twin is refused exactly when its ordinary call is, and otherwise gives the same answer.
- The package's own indexes, sums and conversions stay in range, apart from the checks that are listed below. That includes the choice between 32-bit and 64-bit indexes, at sizes that no test reaches.

### Where the proofs stop
- They're for matrices of Int. For other types of value, they cover only the calls that the demo and the benchmark make.
- Where a call takes a function of yours, its answer and when it's refused are proved only if that function has no effects, and can't fail or panic. That goes for `assemble` and `refill`, as well as sums, products, maps and filters. So with an addition that can fail, as on an overflow, those rules are only tested.
- Staying in range is proved for matrices of Int, with one sample arithmetic that can fail and one that can't (proofs/in_range.stet).
- They don't rule out an endless loop, running out of memory, or a panic in your arithmetic or in Stet's own library.

### What's checked as it runs
A call panics if either of these checks fails.
- A result must have at most 2^56 entries, which is far more than any memory holds.
- Each row must fall in one of the sort's buckets. Only a bug in the package could break that.

## What's only tested
- Only the tests show that each call ends.
- For other types of value, the tests compare each ordinary call with a dense table of texts, whose arithmetic records the order of its operands.
- test/floats.sh compares the bits of every call's float results, and its twin's, with a plain version's, on 1, 2, 3 and 8 cores. It uses sums that depend on their order, signed zeros, infinities and NaNs. Stet gives every NaN the same bits.
- test/compare.sh checks functions of yours that have effects, and how often and in what order they're called. It compares every call with a plain version on up to 200,000 triples, and assembly on 900,000. Nothing tests a billion triples or more.
- The tests check that a failure of your function is passed on, whether it's the first call, a middle one or the last, and that an ordinary call stops there. They also check that a refused `refill`, sum or entrywise product never calls your arithmetic.
- They check which failure is reported, with its details and message, and that a twin reports the same one.
- Speed and memory are tested on matrices of a million rows, and on ones that are 2^56 columns wide. tests/costs.tests measures how often large values are copied, that positions are shared, that a renumbering's width takes no memory, and what a small product or a call that reads one row costs. test/costs.sh times additions that collect their terms and products with a tall factor, and checks the peak memory for large values and for a large `zero`.

To check all of this yourself, run `stet prove --thorough`, which can take over half an hour, and then `stet test --thorough --scripts`.
