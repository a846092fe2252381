// How work is divided among cores. A list of bounds cuts the rows into parts, and has each part's
// first row, and then the number of rows. The answers don't depend on where the cuts are.

part of csr

// At 8 bytes a slot this is a huge page, so two cores seldom wait for the same one to be cleared.
const slots_per_chunk = 1 << 18

const max_parts = 32

type PartCount = Int where 1 <= it <= max_parts

fn part_count(steps: Int) -> PartCount {
  require steps >= 0

  min(steps / spread.steps_per_part + 1, max_parts)
}

// Gives each part as many rows, if each row takes this many steps.
fn even_bounds(rows: Size, steps_per_row: Size) -> List<Int> {
  claim are_bounds(result, rows)

  equal_parts(rows, part_count(rows.saturating_mul(steps_per_row)))
}

fn equal_parts(total: Size, count: PartCount) -> List<Int> {
  claim are_bounds(result, total) and result.size == count + 1

  List.filled_by(count + 1, index => total * index / count)
}

// Gives each of `count` parts about as many entries.
fn balanced_bounds(offsets: [Size], count: PartCount) -> List<Int> {
  require offsets.size > 0
  claim are_bounds(result, offsets.size - 1)

  rows = offsets.size - 1
  var bounds = equal_parts(offsets[rows], count)
  for index in 1..count {
    invariant bounds[index - 1] <= rows and are_bounds(bounds[..index], bounds[index - 1])

    (top, slot) = (bounds[index - 1], bounds[index])
    bounds[index] = top + offsets[top..rows].partition_point(offset => offset < slot)
  }

  bounds[count] = rows
  bounds
}

fn Pattern.bounds(self) -> List<Int> { balanced_bounds(@offsets, part_count(@columns.size)) }

// The slot at which each part starts, and then the number of slots.
fn slot_bounds(offsets: [Size], bounds: [Int]) -> List<Int> {
  proved require are_bounds(bounds, offsets.size - 1)
  claim result.size == bounds.size
    and every index, slot in result { slot == offsets[bounds[index]] }

  bounds.map(row => Int(offsets[row]))
}

// Turns a 0 and then the size of each row into a matrix's offsets.
fn sizes_to_offsets(edit offsets: [Size]) {
  proved require offsets.size > 0, offsets[0] == 0
  claim are_offsets(offsets, offsets.size - 1, offsets[offsets.size - 1])
  claim every row in 1..offsets.size { (old offsets)[row] == offsets[row] - offsets[row - 1] }

  var total: Size = 0
  for row in 1..offsets.size {
    total = add_sizes(total, offsets[row])
    offsets[row] = total
  }
}
