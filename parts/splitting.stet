// How work is divided among cores. A list of bounds cuts the rows into parts, and has each part's
// first row, and then the number of rows. The answers don't depend on where the cuts are.

part of csr

// At 8 bytes a slot this is a huge page, so two cores seldom wait for the same one to be cleared.
const slots_per_chunk = 1 << 18

const max_parts = 32

fn part_count(steps: Int) -> Int { min(steps / spread.steps_per_part + 1, max_parts) }

// Gives each part as many rows, if each row takes this many steps.
fn even_bounds(rows: Size, steps_per_row: Size) -> List<Int> {
  count = part_count(rows.saturating_mul(steps_per_row))
  List.filled_by(count + 1, index => rows * index / count)
}

// Gives each of `count` parts about as many entries.
fn balanced_bounds(offsets: [Size], count: Int) -> List<Int> {
  rows = offsets.size - 1
  List.filled_by(count + 1, index => {
    if index == count { return rows }
    offsets.partition_point(offset => offset < offsets[rows] * index / count)
  })
}

fn Pattern.bounds(self) -> List<Int> { balanced_bounds(@offsets, part_count(@columns.size)) }

// The slot at which each part starts, and then the number of slots.
fn slot_bounds(offsets: [Size], bounds: [Int]) -> List<Int> { bounds.map(row => Int(offsets[row])) }

// Turns a 0 and then the size of each row into a matrix's offsets.
fn sizes_to_offsets(edit offsets: [Size]) {
  var total: Size = 0
  for edit offset in offsets {
    total += offset
    offset = total
  }
}

// Cores can only share out a list that's already full.
fn placeholders<T: Owned + Copy>(count: Size, value: T) -> List<T> {
  spread.filled_by(count, count, _ => value)
}
