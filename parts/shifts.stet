// In a banded matrix, or one from a regular mesh, most rows have the columns of the row above, all
// moved a little to the right. A pattern notes which rows do, so that a product can reuse what it
// worked out for the row above.

part of csr

// The shift of a row that's empty, or isn't such a copy, or has moved too far for a byte.
const unrelated: u8 = 255

fn row_shifts(offsets: [Size], columns: [Size]) -> List<u8> {
  proved require are_offsets(offsets, offsets.size - 1, columns.size)
  claim are_shifts(result, offsets, columns)

  spread.filled_by(
    offsets.size - 1,
    offsets.size + columns.size,
    row => shift_of(offsets, columns, row),
  )
}

// As `row_shifts`, given `hints` that have some of them already. The others are `unrelated` there.
fn remaining_shifts(offsets: [Size], columns: [Size], hints: [u8]) -> List<u8> {
  proved require are_offsets(offsets, hints.size, columns.size), are_hints(hints, offsets, columns)
  claim are_shifts(result, offsets, columns)

  spread.filled_by(
    hints.size,
    offsets.size + columns.size,
    row => hinted_shift(offsets, columns, row, hints[row]),
  )
}

inline fn hinted_shift(offsets: [Size], columns: [Size], row: Int, hint: u8) -> u8 {
  proved require are_offsets(offsets, offsets.size - 1, columns.size), 0 <= row < offsets.size - 1
  proved require hint == unrelated or is_shifted(offsets, columns, row, hint)
  claim result == row_shift(offsets, columns, row)

  is_known = hint != unrelated and offsets[row] < offsets[row + 1]
  if is_known { hint } else { shift_of(offsets, columns, row) }
}

inline fn shift_of(offsets: [Size], columns: [Size], row: Int) -> u8 {
  proved require are_offsets(offsets, offsets.size - 1, columns.size), 0 <= row < offsets.size - 1
  claim result == row_shift(offsets, columns, row)

  if row == 0 { return unrelated }
  shift_between(columns[offsets[row - 1]..offsets[row]], columns[offsets[row]..offsets[row + 1]])
}

inline fn shift_between(above: [Size], below: [Size]) -> u8 {
  claim result == distance_between(above, below)

  if below.is_empty() or below.size != above.size { return unrelated }
  shift = below[0] - above[0]
  if not (0 <= shift < unrelated) { return unrelated }

  var differences = 0
  for at, column in below {
    invariant (differences == 0) == every done in 0..at { below[done] == above[done] + shift }

    differences |= (column - above[at]) ^ shift
  }

  if differences == 0 { u8(shift) } else { unrelated }
}

// Returns the first row after `row` whose hint isn't this one, or else `end`.
inline fn run_end(hints: [u8], hint: u8, row: Size, end: Size) -> Size {
  require row < end <= hints.size
  claim row < result <= end and every other in row + 1..result { hints[other] == hint }
  claim result == end or hints[result] != hint

  var next = row + 1
  while next < end and hints[next] == hint { next += 1 }

  next
}

// `columns` is for the rows top..end, and has those above `first` already. This writes the next
// rows for as long as they have hints, and returns the one that it stops at. They're made from the
// rows above them, which are in the cache.
inline fn write_shifted_rows(
  offsets: [Size],
  hints: [u8],
  top: Size,
  first: Size,
  end: Size,
  edit columns: [Size],
  wanted: ProofOnly<List<Size>>,
) -> Size {
  proved require are_offsets(offsets, hints.size, wanted.size), are_hints(hints, offsets, wanted)
  proved require top < first <= end <= hints.size, columns.size == offsets[end] - offsets[top]
  proved require is_written(columns, wanted, offsets[top], offsets[first])
  claim first <= result <= end and is_written(columns, wanted, offsets[top], offsets[result])
  claim (result == end or hints[result] == unrelated)
    and every row in first..result { hints[row] != unrelated }

  var row = first
  while row < end and hints[row] != unrelated {
    next = run_end(hints, hints[row], row, end)
    proof shifted_rows_repeat(offsets, wanted, row, next, hints[row])
    repeat_row(
      edit columns,
      offsets[top],
      offsets[row - 1],
      offsets[row],
      offsets[next],
      hints[row],
      wanted,
    )
    row = next
  }

  row
}

const slots_in_cache = 1024

// `columns` is for the slots from `base` on. There's a row in above..start, and start..end is
// filled with rows that each move `shift` further. Each pass copies twice as many rows as the last,
// up to a limit, since short loops are slow.
fn repeat_row(
  edit columns: [Size],
  base: Size,
  above: Size,
  start: Size,
  end: Size,
  shift: u8,
  wanted: ProofOnly<List<Size>>,
) {
  proved require base <= above <= start <= end <= min(base + columns.size, wanted.size),
    above < start or start == end
  proved require is_written(columns, wanted, base, start),
    is_periodic(wanted, above, end, start - above, shift)
  claim is_written(columns, wanted, base, end)

  var done = start - base, period = start - above, distance = Int(shift)
  while done < end - base {
    invariant 0 <= period <= base + done - above
      and done <= end - base
      and 0 <= distance <= 255 * max(period, 1)
    invariant is_written(columns, wanted, base, base + done)
      and is_periodic(wanted, above, end, period, distance)

    count = min(period, end - base - done)

    move_columns(columns[..done][done - period..][..count], distance, edit columns[done..][..count])
    done += count
    if count < slots_in_cache and done < end - base {
      (period, distance) = (2 * period, 2 * distance)
    }
  }
}

inline fn move_columns(from: [Size], distance: Int, edit to: [Size]) {
  require from.size == to.size
  proved require every column in from { 0 <= column + distance <= 1 << 56 }
  claim every at, column in to { column == from[at] + distance }

  for at, column in from { to[at] = column + distance }
}

// `columns` is for the slots from `base` on, and has the wanted ones up to the slot `end`.
spec fn is_written(columns: [Size], wanted: [Size], base: Int, end: Int) -> Bool {
  0 <= base <= end <= min(base + columns.size, wanted.size)
    and every at in 0..end - base { columns[at] == wanted[base + at] }
}

// In start..end, each column is `distance` more than the one that's `period` slots before it.
spec fn is_periodic(columns: [Size], start: Int, end: Int, period: Int, distance: Int) -> Bool {
  opaque

  0 <= start
    and end <= columns.size
    and period >= 0
    and every slot in start + period..end { columns[slot] == columns[slot - period] + distance }
}

proof fn shifted_rows_repeat(offsets: [Size], columns: [Size], first: Int, end: Int, shift: Int) {
  require are_offsets(offsets, offsets.size - 1, columns.size), 0 < first <= end < offsets.size
  require every row in first..end { is_shifted(offsets, columns, row, shift) }

  spec size = offsets[first] - offsets[first - 1]

  decreases end

  claim offsets[end] - offsets[end - 1] == size and (size > 0 or offsets[end] == offsets[first])
  claim is_periodic(columns, offsets[first - 1], offsets[end], size, shift)

  if first == end { return }
  shifted_rows_repeat(offsets, columns, first, end - 1, shift)
}

proof fn shift_moves_each_slot(offsets: [Size], columns: [Size], row: Int, shift: Int) {
  require are_offsets(offsets, offsets.size - 1, columns.size),
    row < offsets.size - 1,
    is_shifted(offsets, columns, row, shift)
  claim row > 0 and offsets[row + 1] - offsets[row] == offsets[row] - offsets[row - 1]
  claim every slot in offsets[row]..offsets[row + 1] {
    columns[slot] == columns[slot - offsets[row] + offsets[row - 1]] + shift
  }
}

// Each row's shift says just how it relates to the row above.
spec fn are_shifts(shifts: [u8], offsets: [Size], columns: [Size]) -> Bool {
  shifts.size == offsets.size - 1
    and every row, shift in shifts { shift == row_shift(offsets, columns, row) }
}

// A hint may be missing, or be for an empty row, but it's never wrong.
spec fn are_hints(hints: [u8], offsets: [Size], columns: [Size]) -> Bool {
  every row, hint in hints { hint == unrelated or is_shifted(offsets, columns, row, hint) }
}

spec fn row_shift(offsets: [Size], columns: [Size], row: Int) -> Int {
  opaque

  claim result == unrelated or is_shifted(offsets, columns, row, result)

  distance_between(row_in(offsets, columns, row - 1), row_in(offsets, columns, row))
}

spec fn distance_between(above: [Size], below: [Size]) -> Int {
  if above.is_empty() or below.is_empty() { return unrelated }
  distance = below[0] - above[0]
  if 0 <= distance < unrelated and is_moved(above, below, distance) { distance } else { unrelated }
}

spec fn is_shifted(offsets: [Size], columns: [Size], row: Int, shift: Int) -> Bool {
  opaque

  row > 0 and is_moved(row_in(offsets, columns, row - 1), row_in(offsets, columns, row), shift)
}

spec fn is_moved(above: [Size], below: [Size], distance: Int) -> Bool {
  below.size == above.size and every at in 0..below.size { below[at] == above[at] + distance }
}

// A row's part of a flat list, which is empty if there's no such row.
spec fn row_in(offsets: [Size], columns: [Size], row: Int) -> [Size] {
  if 0 <= row < offsets.size - 1 and offsets[row] <= offsets[row + 1] <= columns.size {
    columns[offsets[row]..offsets[row + 1]]
  } else {
    []
  }
}
