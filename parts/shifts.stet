// In a banded matrix, or one from a regular mesh, most rows have the columns of the row above, all
// moved a little to the right. A pattern notes which rows do, so that a product can reuse what it
// worked out for the row above.

part of csr

// The shift of a row that's empty, or isn't such a copy, or has moved too far for a byte.
const unrelated: u8 = 255

fn row_shifts(offsets: [Size], columns: [Size]) -> List<u8> {
  proved require are_offsets(offsets, offsets.size - 1, columns.size)
  claim are_shifts(result, offsets, columns)

  spread.filled_by(
    offsets.size - 1,
    offsets.size + columns.size,
    row => shift_of(offsets, columns, row),
  )
}

// As `row_shifts`, given `hints` that have some of them already. The others are `unrelated` there.
fn remaining_shifts(offsets: [Size], columns: [Size], hints: [u8]) -> List<u8> {
  proved require are_offsets(offsets, hints.size, columns.size), are_hints(hints, offsets, columns)
  claim are_shifts(result, offsets, columns)

  spread.filled_by(
    hints.size,
    offsets.size + columns.size,
    row => hinted_shift(offsets, columns, row, hints[row]),
  )
}

inline fn hinted_shift(offsets: [Size], columns: [Size], row: Int, hint: u8) -> u8 {
  proved require are_offsets(offsets, offsets.size - 1, columns.size), 0 <= row < offsets.size - 1
  proved require hint == unrelated or is_shifted(offsets, columns, row, hint)
  claim result == row_shift(offsets, columns, row)

  is_known = hint != unrelated and offsets[row] < offsets[row + 1]
  if is_known { hint } else { shift_of(offsets, columns, row) }
}

inline fn shift_of(offsets: [Size], columns: [Size], row: Int) -> u8 {
  proved require are_offsets(offsets, offsets.size - 1, columns.size), 0 <= row < offsets.size - 1
  claim result == row_shift(offsets, columns, row)

  if row == 0 { return unrelated }
  shift_between(columns[offsets[row - 1]..offsets[row]], columns[offsets[row]..offsets[row + 1]])
}

inline fn shift_between(above: [Size], below: [Size]) -> u8 {
  claim result == distance_between(above, below)

  if below.is_empty() or below.size != above.size { return unrelated }
  shift = below[0] - above[0]
  if not (0 <= shift < unrelated) { return unrelated }

  var differences = 0
  for at, column in below {
    invariant (differences == 0) == every done in 0..at { below[done] == above[done] + shift }

    differences |= (column - above[at]) ^ shift
  }

  if differences == 0 { u8(shift) } else { unrelated }
}

// Writes the columns of some rows, given their hints and their offsets, with one more for their
// end. A row with a hint is made from those above it, which are in the cache. `write` is called for
// each run of the others, and for the first row. It gets the slot at which they start.
inline fn write_rows(
  offsets: [Size],
  hints: [u8],
  edit columns: [Size],
  write: fn(Int, edit [Size]),
) {
  var row = 0
  while row < hints.size {
    shift = if row == 0 { unrelated } else { hints[row] }
    var next = row + 1
    while next < hints.size and hints[next] == shift { next += 1 }

    (start, end) = (offsets[row] - offsets[0], offsets[next] - offsets[0])
    if shift == unrelated {
      write(offsets[row], edit columns[start..end])
    } else {
      size = offsets[row + 1] - offsets[row]
      repeat_row(edit columns[start - size..end], size, shift)
    }

    row = next
  }
}

const slots_in_cache = 1024

// `columns` starts with a row of this size, and is filled with rows that each move `shift` further.
// Each pass copies twice as many rows as the last, up to a limit, since short loops are slow.
fn repeat_row(edit columns: [Size], size: Size, shift: u8) {
  var done = size, rows = 1
  while done < columns.size {
    count = min(rows * size, columns.size - done)
    move_columns(
      columns[..done][done - rows * size..][..count],
      rows * shift,
      edit columns[done..][..count],
    )
    done += count
    if count < slots_in_cache { rows *= 2 }
  }
}

inline fn move_columns(from: [Size], distance: Int, edit to: [Size]) {
  require from.size == to.size

  for at, column in from { to[at] = column + distance }
}

// Each row's shift says just how it relates to the row above.
spec fn are_shifts(shifts: [u8], offsets: [Size], columns: [Size]) -> Bool {
  shifts.size == offsets.size - 1
    and every row, shift in shifts { shift == row_shift(offsets, columns, row) }
}

// A hint may be missing, or be for an empty row, but it's never wrong.
spec fn are_hints(hints: [u8], offsets: [Size], columns: [Size]) -> Bool {
  every row, hint in hints { hint == unrelated or is_shifted(offsets, columns, row, hint) }
}

spec fn row_shift(offsets: [Size], columns: [Size], row: Int) -> Int {
  opaque

  claim result == unrelated or is_shifted(offsets, columns, row, result)

  distance_between(row_in(offsets, columns, row - 1), row_in(offsets, columns, row))
}

spec fn distance_between(above: [Size], below: [Size]) -> Int {
  if above.is_empty() or below.is_empty() { return unrelated }
  distance = below[0] - above[0]
  if 0 <= distance < unrelated and is_moved(above, below, distance) { distance } else { unrelated }
}

spec fn is_shifted(offsets: [Size], columns: [Size], row: Int, shift: Int) -> Bool {
  opaque

  row > 0 and is_moved(row_in(offsets, columns, row - 1), row_in(offsets, columns, row), shift)
}

spec fn is_moved(above: [Size], below: [Size], distance: Int) -> Bool {
  below.size == above.size and every at in 0..below.size { below[at] == above[at] + distance }
}

// A row's part of a flat list, which is empty if there's no such row.
spec fn row_in(offsets: [Size], columns: [Size], row: Int) -> [Size] {
  if 0 <= row < offsets.size - 1 and offsets[row] <= offsets[row + 1] <= columns.size {
    columns[offsets[row]..offsets[row + 1]]
  } else {
    []
  }
}
