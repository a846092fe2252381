# Reviews

## 2027-01-07, at 45925fb
I found two bugs, both in what a call costs. I found no wrong answer.

### Bugs
**1. `multiply_vector_in_parallel` holds a copy of `zero` for every row, and can run out of memory.**
- Input: a 5,000 by 1 matrix with an entry in each row, the vector `["a"]`, and `"x".repeat(1_000_000)` as `zero`. The addition is `(_, b) => b`, and the multiplication is `(_, item) => item`.
- Right answer: 5,000 texts of one letter, in a few tens of MB. README.md says that a call "may hold some forty copies of any one value, but never a copy for each entry", and that a twin takes the same arguments. `multiply_vector` takes 13 MB and 0.1 s.
- What it did: the twin gave that answer, but took 4,793 MB and 4 s. With 1,000 rows it took 963 MB.
- A user would meet this when the addition intersects sets, since `zero` is then the set of everything. With 100,000 Ints in that set, and 10,000 rows whose answers have two each, the twin took 7,695 MB and 5.3 s, against 13 MB and 0.2 s. With 50 million rows, it was killed at 24 GB.

**2. Two rows times a tall, wide and nearly empty matrix takes time for each of that matrix's rows.**
- Input: the right factor is 50,000,000 by 2^32, with ones at (0, 0) to (0, 9). The left is 2 by 50,000,000, with ones at (0, 0) and (1, 0). Multiply them 1,000 times.
- Right answer: 20 entries, in about a microsecond a call. README.md says "A product's time follows its left factor and its terms. So a few rows times a huge matrix is quick, however wide that matrix is." The 1,000 calls take 1.5 ms in all if the right factor is 1,000 wide, and 1.3 ms if the left has one row.
- What it did: the entry count was right, but the calls took 49 s, or 51 s by the twin. With 5 million rows, they took 5 s.
- I saw it only where the product has more terms than the right factor has entries.

### For the owner to decide
- **Renumbering refuses to merge two columns that one row has entries in.** The ticket's A by `[7, 1, 7]` is refused as a `collision`, while `[7, 7, 1]` is accepted. Nothing is lost, but a list that works for one month's table can be refused for the next. This is the open question in NOTES.md.
- **Transposing a matrix that was renumbered into a huge width ends the program.** A, renumbered into 2^56 columns and transposed, stops with "out of memory". You've accepted that for shapes with too many rows, but renumbering makes it easier to reach with a tiny table.
- **A width over 2^56 panics in the caller, and isn't a `RenumberError`,** since the parameter is a `Size`. A caller has to check a width that comes from outside.
- **A twin can panic where the ordinary call is refused.** With an overflow in the first of 200,000 triples, and the last one moved, `refill` is refused and `refill_in_parallel` panics. You've accepted this already.

### What I tried
All of it was from a separate program that imports the package, built with threads.
- 6,400 chains of six random operations, on 1, 3 and 4 cores. Each result was compared with a plain list of triples, with its twin, and with a matrix assembled afresh. The inputs were banded, scattered, skewed or full of repeats, with up to 450,000 triples, and widths of 0, 2^31 - 1, 2^31 and 2^56 among others. The values were Int, `Int?`, Text, Bool, F32 and an empty record.
- Matrices as values, with twins called inside a twin's arithmetic.
- Which failure is reported: collisions among many ties, moved triples, the smallest and largest Int as an index, too wide a stack, and arithmetic that fails at many places, by the ordinary calls and by their twins.
- Times, with one argument changed: renumbering rows of 1 to 4 million entries into narrow and 2^56 widths, selecting columns at strides of a power of two, 20 million triples at one position, 200 million rows, and stacks of 500,000 blocks. None was out of proportion.

## 2027-01-07, a second look, at 7fd74f3
I found two more bugs, both in what a call costs, and no wrong answer. The code hasn't changed since the review above, so its two bugs are still open.

### Bugs
**1. `multiply` takes quadratic time when the addition collects its terms, as by joining lists or texts.**
- Input: the left factor is 1 by 500,000, with the value k at (0, k), and the right is its transpose. The multiplication is `(a, _) => [a]`, and the addition is `(a, b) => a + b` on `List<Int>`. That's how a user would list the items that two rows share.
- Right answer: one entry, which holds the list 0 to 499,999, in some milliseconds. README.md says "A product's time follows its left factor and its terms." The addition isn't slow in itself. With the same two functions, `multiply_vector` builds that list in 4 ms, and `assemble` builds it from the 500,000 terms in 20 ms.
- What it did: the list was right, but a release build took 172 s, or 170 s by the twin. With 100,000 terms it took 2.5 s, and with 200,000 it took 12 s. Joining texts took 0.8 s and 5.2 s at those two sizes.

**2. `select_rows_in_parallel` can hold a copy of one value for every entry of its result.**
- Input: a 1 by 41 matrix of texts, with `"x".repeat(100_000)` at (0, 0) and `"x"` in each other column. Select row 0 a thousand times.
- Right answer: 41,000 entries, of which 1,000 are large, in about 100 MB. `select_rows` takes 103 MB, and the twin takes 108 MB if the row has 40 entries. README.md says that a call "may hold some forty copies of any one value, but never a copy for each entry".
- What it did: the entry count was right, but it took 4,181 MB.

### For the owner to decide
- **The forty copies that README.md allows can be made of every large value at once.** Take a full table of 1,000 rows, given row by row, whose first column holds 100 KB texts and whose others hold one letter. That's 100 MB. `assemble` takes 208 MB if it has 40 columns, but 4.2 GB if it has 41 or 82. No value is copied more than README.md says, but a table of 600 MB would need about 25 GB, and nothing warns a user that its width matters.

### What I tried
All of it was from a separate program that imports the package.
- Values that the review above didn't try: `Text?`, optional lists of optionals, u8, i128, tuples, Frozen, Box, Map, a recursive variant, a ranged Int, and arrays of 3 bytes, 4 KB and 512 KB. Each operation was compared with the same one on Int, on up to 400,000 banded or scattered triples, or on fewer for the large arrays. `get` tells a stored none from no entry.
- Where the calls run: in a constant, in several tasks, in `cores.compute`, and in a task that's past its deadline. Also after an isolated call was stopped partway by a CPU limit, a memory limit or a panic in a twin's arithmetic, and with four tasks that share one plan and wait in their additions.
- The same program as JavaScript and as native code, at widths up to 2^56. Their answers agreed.
- `stet release` of a program that makes every call on F64, and additions that fail with the package's own types of failure.
- Costs: whether a result keeps memory that the call had finished with, 50 MB factors with small terms, three rows times a matrix of 20 million as the terms and the width grow, 2,000 tall blocks side by side, and additions that join lists in `assemble`, `refill` and `multiply_vector`. None was out of proportion.
