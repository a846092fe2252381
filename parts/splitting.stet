// How work is divided among cores. A list of bounds cuts the rows into parts, and has each part's
// first row, and then the number of rows. The answers don't depend on where the cuts are.

part of csr

// At 8 bytes a slot this is a huge page, so two cores seldom wait for the same one to be cleared.
const slots_per_chunk = 1 << 18

// A part should have enough steps of work to be worth waking a core for.
const steps_per_part = 1 << 15
const max_parts = 32

fn part_count(steps: Int) -> Int { min(steps / steps_per_part + 1, max_parts) }

// Gives each part as many rows, if each row takes this many steps.
fn even_bounds(rows: Size, steps_per_row: Size) -> List<Int> {
  count = part_count(rows.saturating_mul(steps_per_row))
  List.filled_by(count + 1, index => rows * index / count)
}
