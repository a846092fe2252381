# Notes

## Open questions about the spec
- **Do the same positions in another order "differ"?** We say yes, and the plan is refused. A plan sends the nth value to the nth slot that it noted, so accepting another order would mean searching or sorting again.
- **Is a "saved" plan written to disk?** We take it to be a value that a program keeps between rounds. It has no file format.
- **Should a shape with more rows than memory can hold be refused?** Today it ends the program, as does transposing a matrix with that many columns. Refusing it would take a limit that the caller chooses, and a failure that `transposed` doesn't have.
- **May a twin panic where its ordinary call is refused?** Today it may. `refill_in_parallel` adds as it checks, so a sum that overflows can panic before it finds a triple that has moved. Checking first would read the triples twice.

## Rules that must always hold
1. The columns in each row of any matrix strictly increase, and lie inside its shape.
2. No triple is lost, counted twice or misplaced. Triples at one position combine in the order that I gave them.
3. Refilling through a plan gives me the matrix that assembling from scratch would.
4. A plan is refused exactly when my triples' positions differ from those it was made for.
5. Transposing, stacking and extracting move my values to the right places, and never change, drop or invent one.
6. A product uses only my addition and multiplication, with the operands in order, so it's right even if they don't commute.

## Other rules
- When several triples, blocks, rows or columns are at fault, the failure names the first. A plan reports a wrong number of triples before any that moved.
- Stacking an empty list of blocks is refused, since its shape would be a guess. So is a stack with more than 2^56 rows or columns.
- A matrix or a block may have no rows or no columns. An empty block may start at the matrix's far edge, but not beyond it.
- A negative index is outside the matrix. It doesn't count from the end.
- Two matrices are equal when they have the same shape and the same entries. A stored zero differs from no entry.
- A triple prints as `(row, column, value)`, and a shape as `2 by 3`.
