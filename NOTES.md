# Notes

## Open questions about the spec
- **Do the same positions in another order "differ"?** We say yes, and the plan is refused. A plan sends the nth value to the nth slot that it noted, so accepting another order would mean searching or sorting again.
- **Is a "saved" plan written to disk?** We take it to be a value that a program keeps between rounds. It has no file format.

## Rules that must always hold
1. The columns in each row of any matrix strictly increase, and lie inside its shape.
2. No triple is lost, counted twice or misplaced. Triples at one position combine in the order that I gave them.
3. Refilling through a plan gives me the matrix that assembling from scratch would.
4. A plan is refused exactly when my triples' positions differ from those it was made for.
5. Transposing, stacking and extracting move my values to the right places, and never change, drop or invent one.
6. A product uses only my addition and multiplication, with the operands in order, so it's right even if they don't commute.

## Other rules
