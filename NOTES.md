# Notes

## Open questions about the spec
- Is it enough that joining texts is quick when the addition appends to its first operand? With `(a, b) => a + b` on texts, a long sum still takes quadratic time in every call. Stet builds a new text inside that function, and the only way round it would be to add the terms in another order.
- Is this price right for a twin that doesn't copy `zero` for every row? On numbers, `multiply_vector_in_parallel` is up to 5% slower than it was on a mesh, and 15 to 30% slower on a narrow band, or on short rows with arithmetic that may fail. It can also take 8 more bytes for each row while it works. On scattered rows it's quicker. A package can't tell numbers from large values, and every other way that was tried was slower.

## Rules that must always hold
1. The columns in each row of any matrix strictly increase, and lie inside its shape.
2. No triple is lost, counted twice or misplaced. Triples at one position combine in the order that I gave them.
3. Refilling through a plan gives me the matrix that assembling from scratch would.
4. A plan is refused exactly when my triples' positions differ from those it was made for.
5. Transposing, stacking and extracting move my values to the right places, and never change, drop or invent one.
6. A product uses only my addition and multiplication, with the operands in order, so it's right even if they don't commute.
7. The sum of two matrices equals assembling the left's triples followed by the right's, with the same addition.
8. An entrywise product has an entry exactly where both matrices do, a map exactly where its matrix does, and a filter exactly where my test passes. None is lost, moved or invented, and no value counts as zero.
9. Renumbering puts every entry in its own row, at its column's new number, with its value unchanged. None is lost or invented.

## Other rules
- When several triples, blocks, rows or columns are at fault, the failure names the first. A plan reports a wrong number of triples before any that moved.
- Stacking an empty list of blocks is refused, since its shape would be a guess. So is a stack with more than 2^56 rows or columns.
- A matrix or a block may have no rows or no columns. An empty block may start at the matrix's far edge, but not beyond it.
- A negative index is outside the matrix. It doesn't count from the end.
- Two matrices are equal when they have the same shape and the same entries. A stored zero differs from no entry.
- Every message writes its numbers in plain digits, with no separators.
- A triple prints as `(row, column, value)`, and a shape as `2 by 3`.
- A plan refuses the same positions in another order.
- A plan is a value that a program keeps between rounds. It has no file format.
- A shape with more rows than memory can hold isn't refused. It ends the program.
- A twin may panic in my arithmetic where the ordinary call would have been refused first.
- A sum or an entrywise product of different shapes is refused before any arithmetic, even by a twin, and even if both are empty. The failure gives both shapes, left first.
- Renumbering reports a list of the wrong length first, then a new number outside the result, and only then two entries that would land on one position.
- That last failure names the first row in which it happens, that row's first column at fault, the next one there with the same new number, and the number.
