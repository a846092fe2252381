# csr
Sparse matrices in compressed sparse row form, for Stet programs. You give it (row, column, value) triples in any order, and it sorts them into flat lists of columns and values, with an offset for where each row starts. It transposes, stacks, extracts and multiplies them. The values can be of any type that can be copied, since you supply the addition and the multiplication.

Add it to your project with `stet add PATH/TO/THIS/FOLDER sparse/csr`.

```stet
import sparse/csr { Matrix, Plan, Shape, Triple }

fn plus(a: F64, b: F64) -> F64 { a + b }
fn times(a: F64, b: F64) -> F64 { a * b }

fn main() {
  shape = Shape { rows: 2, columns: 3 }
  var triples: List<Triple<F64>> = [
    Triple { row: 1, column: 2, value: 4.0 },
    Triple { row: 0, column: 1, value: 2.0 },
    Triple { row: 1, column: 2, value: 1.0 },  // This is added to the first.
  ]

  matrix = Matrix.assemble(shape, triples, plus)
  Console.print("{matrix.offsets()} {matrix.columns()} {matrix.values()}")  // [0, 1, 2] [1, 2] [2, 5]

  square = matrix.multiply(matrix.transposed(), plus, times)
  Console.print("{square.get(1, 1) else 0.0}")  // 25

  // When only the values change, sort once and refill as often as you like.
  plan = Plan.new(shape, triples)
  triples[0].value = 9.0
  Console.print("{plan.refill(triples, plus).values()}")  // [2, 10]
}
```

demo/main.stet is a longer example, which refills the stiffness matrix of some springs.

## Calls
Rows and columns count from 0. No call changes a matrix.

| Call | What it returns | How it fails |
|-|-|-|
| `Matrix.assemble(shape, triples, add)` | A matrix. Values a, b and c at one position become `add(add(a, b), c)` | `TripleOutside` |
| `Plan.new(shape, triples)` | A plan for those positions, in that order | `TripleOutside` |
| `plan.refill(triples, add)` | What `assemble` would, without sorting | `PlanMismatch` |
| `m.get(row, column)` | The value there, or none | |
| `m.row(row)` | That row's `columns` and `values`, or none if there's no such row | |
| `m.offsets()`, `m.columns()`, `m.values()` | The flat lists, without copying them | |
| `m.shape()`, `m.entry_count()`, `m.triples()` | The shape, the number of entries, and the entries in order | |
| `m.transposed()` | The transpose | |
| `Matrix.stack_vertically(blocks)`, `Matrix.stack_horizontally(blocks)` | The blocks from top to bottom, or from left to right | `StackError` |
| `m.submatrix(top, left, shape)` | The block with that corner and shape | `ExtractError` |
| `m.select_rows(rows)`, `m.select_columns(columns)` | Those rows or columns, in any order and with any repeats | `ExtractError` |
| `m.multiply(right, add, times)` | The product. Terms are `times(left, right)`, added in order of the inner index | `FactorMismatch` |
| `m.multiply_vector(vector, zero, add, times)` | A list with a sum for each row, starting from `zero` | `FactorMismatch` |

- **No value counts as zero.** Values that cancel still leave an entry, and a product has a term only where both factors have an entry. So `min` and `+` find shortest paths, and `or` and `and` find what's reachable.
- **Your arithmetic may fail,** as on an overflow, and the call passes that failure on. It needn't be commutative or associative.
- **Every row costs 8 bytes, even an empty one, and columns cost nothing.** A matrix can be 2^56 columns wide. But one with more rows than memory can hold, such as that one's transpose, ends the program, so check a row count that comes from outside.

test/large.stet times each call. In the best runs on one core of a test machine, the 16 million triples of a mesh took about 0.4 s to assemble and 0.15 s to refill.

## What's proved
- In every matrix, each row's columns strictly increase and lie inside the shape.
- After assembly, each position holds its triples' values, combined in the order given, and a position with no triple has no entry. Assembly is refused exactly when a triple is outside the shape.
- A plan accepts exactly the triples that have its positions, in its order, and then returns the same matrix as assembling them from scratch (proved.stet).
- A transpose, a stack, a submatrix or a selection has the right shape, and the right entry or none at every position. Both products equal their textbook definitions, with operands and terms in order. Each is refused exactly when its arguments don't fit.
- `get` and `row` return what the flat lists hold, and `triples` lists each entry once.
- The package's own indexes and sums stay in range.

The proofs are checked for matrices of Int. Those about what `add` and `times` compute, and about when a call that takes them is refused, cover any such functions that have no effects and can't fail.

## What's only tested
- Other types of value. The tests compare each call with a dense table of texts, whose arithmetic records the order of its operands.
- That a failure of your arithmetic is passed on, and that a refused refill never calls `add`.
- Which failure is reported, and its details and message.
- Speed and memory, on matrices of a million rows and on ones that are 2^56 columns wide.
