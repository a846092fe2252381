// In a banded matrix, or one from a regular mesh, most rows have the columns of the row above, all
// moved a little to the right. A pattern notes which rows do, so that a product can reuse what it
// worked out for the row above.

part of csr

// The shift of a row that's empty, or isn't such a copy, or has moved too far for a byte.
const unrelated: u8 = 255

fn row_shifts(offsets: [Size], columns: [Size]) -> List<u8> {
  parallel.filled_by(offsets.size - 1, row => {
    if row == 0 { return unrelated }
    shift_between(columns[offsets[row - 1]..offsets[row]], columns[offsets[row]..offsets[row + 1]])
  })
}

inline fn shift_between(above: [Size], below: [Size]) -> u8 {
  if below.is_empty() or below.size != above.size { return unrelated }
  shift = below[0] - above[0]
  if not (0 <= shift < unrelated) { return unrelated }

  var differences = 0
  for at, column in below { differences |= (column - above[at]) ^ shift }
  if differences == 0 { u8(shift) } else { unrelated }
}

// Each row's shift says just how it relates to the row above.
spec fn are_shifts(shifts: [u8], offsets: [Size], columns: [Size]) -> Bool {
  shifts.size == offsets.size - 1 and every row, shift in shifts {
    if shift == unrelated {
      not any other in 0..unrelated { is_shifted(offsets, columns, row, other) }
    } else {
      is_shifted(offsets, columns, row, shift)
    }
  }
}

spec fn is_shifted(offsets: [Size], columns: [Size], row: Int, shift: Int) -> Bool {
  if not (0 < row < offsets.size - 1) { return false }
  (above, start, end) = (offsets[row - 1], offsets[row], offsets[row + 1])
  above < start < end <= columns.size
    and end - start == start - above
    and every slot in start..end { columns[slot] == columns[slot - start + above] + shift }
}
