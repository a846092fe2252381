// In a banded matrix, or one from a regular mesh, most rows have the columns of the row above, all
// moved a little to the right. A pattern notes which rows do, so that a product can reuse what it
// worked out for the row above.

part of csr

// The shift of a row that's empty, or isn't such a copy, or has moved too far for a byte.
const unrelated: u8 = 255

fn row_shifts(offsets: [Size], columns: [Size]) -> List<u8> {
  spread.filled_by(
    offsets.size - 1,
    offsets.size + columns.size,
    row => shift_of(offsets, columns, row),
  )
}

// As `row_shifts`, given `hints` that have some of them already. The others are `unrelated` there.
fn remaining_shifts(offsets: [Size], columns: [Size], hints: [u8]) -> List<u8> {
  spread.filled_by(hints.size, offsets.size + columns.size, row => {
    is_known = hints[row] != unrelated and offsets[row] < offsets[row + 1]
    if is_known { hints[row] } else { shift_of(offsets, columns, row) }
  })
}

inline fn shift_of(offsets: [Size], columns: [Size], row: Int) -> u8 {
  if row == 0 { return unrelated }
  shift_between(columns[offsets[row - 1]..offsets[row]], columns[offsets[row]..offsets[row + 1]])
}

inline fn shift_between(above: [Size], below: [Size]) -> u8 {
  if below.is_empty() or below.size != above.size { return unrelated }
  shift = below[0] - above[0]
  if not (0 <= shift < unrelated) { return unrelated }

  var differences = 0
  for at, column in below { differences |= (column - above[at]) ^ shift }
  if differences == 0 { u8(shift) } else { unrelated }
}

// Writes the columns of some rows, given their hints and their offsets, with one more for their
// end. A row with a hint is made from those above it, which are in the cache. `write` is called for
// each run of the others, and for the first row. It gets the slot at which they start.
inline fn write_rows(
  offsets: [Size],
  hints: [u8],
  edit columns: [Size],
  write: fn(Int, edit [Size]),
) {
  var row = 0
  while row < hints.size {
    shift = if row == 0 { unrelated } else { hints[row] }
    var next = row + 1
    while next < hints.size and hints[next] == shift { next += 1 }

    (start, end) = (offsets[row] - offsets[0], offsets[next] - offsets[0])
    if shift == unrelated {
      write(offsets[row], edit columns[start..end])
    } else {
      size = offsets[row + 1] - offsets[row]
      repeat_row(edit columns[start - size..end], size, shift)
    }

    row = next
  }
}

const slots_in_cache = 1024

// `columns` starts with a row of this size, and is filled with rows that each move `shift` further.
// Each pass copies twice as many rows as the last, up to a limit, since short loops are slow.
fn repeat_row(edit columns: [Size], size: Size, shift: u8) {
  var done = size, rows = 1
  while done < columns.size {
    count = min(rows * size, columns.size - done)
    move_columns(
      columns[..done][done - rows * size..][..count],
      rows * shift,
      edit columns[done..][..count],
    )
    done += count
    if count < slots_in_cache { rows *= 2 }
  }
}

inline fn move_columns(from: [Size], distance: Int, edit to: [Size]) {
  require from.size == to.size

  for at, column in from { to[at] = column + distance }
}

// Each row's shift says just how it relates to the row above.
spec fn are_shifts(shifts: [u8], offsets: [Size], columns: [Size]) -> Bool {
  shifts.size == offsets.size - 1 and every row, shift in shifts {
    if shift == unrelated {
      not any other in 0..unrelated { is_shifted(offsets, columns, row, other) }
    } else {
      is_shifted(offsets, columns, row, shift)
    }
  }
}

spec fn is_shifted(offsets: [Size], columns: [Size], row: Int, shift: Int) -> Bool {
  if not (0 < row < offsets.size - 1) { return false }
  (above, start, end) = (offsets[row - 1], offsets[row], offsets[row + 1])
  above < start < end <= columns.size
    and end - start == start - above
    and every slot in start..end { columns[slot] == columns[slot - start + above] + shift }
}
