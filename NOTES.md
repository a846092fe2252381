# Notes

## Rules that must always hold
1. The columns in each row of any matrix strictly increase, and lie inside its shape.
2. No triple is lost, counted twice or misplaced. Triples at one position combine in the order that I gave them.
3. Refilling through a plan gives me the matrix that assembling from scratch would.
4. A plan is refused exactly when my triples' positions differ from those it was made for.
5. Transposing, stacking, extracting and renumbering move my values to the right places, and never change, drop or invent one. A renumbered entry's place is in its own row, at its column's new number.
6. A product uses only my addition and multiplication, with the operands in order, so it's right even if they don't commute.
7. The sum of two matrices equals assembling the left's triples followed by the right's, with the same addition.
8. An entrywise product has an entry exactly where both matrices do, a map exactly where its matrix does, and a filter exactly where my test passes. None is lost, moved or invented, and no value counts as zero.

## Other rules
- When several triples, blocks, rows or columns are at fault, the failure names the first. A plan reports a wrong number of triples before any that moved.
- Renumbering reports a list of the wrong length first, then a new number outside the result, and only then a collision. That names the first row that has one, the row's first column at fault, the next one there with the same new number, and the number.
- A sum or an entrywise product of different shapes is refused before any arithmetic, even by a twin, and even if both are empty. The failure gives both shapes, left first.
- Stacking an empty list of blocks is refused, since its shape would be a guess. So is a stack with more than 2^56 rows or columns.
- A matrix or a block may have no rows or no columns. An empty block may start at the matrix's far edge, but not beyond it.
- A negative index is outside the matrix. It doesn't count from the end.
- Two matrices are equal when they have the same shape and the same entries. A stored zero differs from no entry.
- A triple prints as `(row, column, value)`, and a shape as `2 by 3`. Every message writes its numbers in plain digits, with no separators.
- A plan is a value that a program keeps between rounds. It has no file format.
