// In a banded matrix, or one from a regular mesh, most rows have the columns of the row above, all
// moved a little to the right. A pattern notes which rows do, so that a product can reuse what it
// worked out for the row above.

part of csr

// The shift of a row that's empty, or isn't such a copy, or has moved too far for a byte.
const unrelated: u8 = 255

fn row_shifts(offsets: [Size], columns: [Size]) -> List<u8> {
  parallel.filled_by(offsets.size - 1, row => {
    if row == 0 { return unrelated }
    shift_between(columns[offsets[row - 1]..offsets[row]], columns[offsets[row]..offsets[row + 1]])
  })
}

inline fn shift_between(above: [Size], below: [Size]) -> u8 {
  if below.is_empty() or below.size != above.size { return unrelated }
  shift = below[0] - above[0]
  if not (0 <= shift < unrelated) { return unrelated }

  var differences = 0
  for at, column in below { differences |= (column - above[at]) ^ shift }
  if differences == 0 { u8(shift) } else { unrelated }
}
