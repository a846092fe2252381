// Parallel loops that stay on this thread when there's too little work to be worth waking a core.

import parallel

// About how many steps of work, such as copying a slot, make up for waking a core.
internal const steps_per_part = 1 << 15

// `steps` is about how many the whole list takes. If several items fail, it fails as the first
// does.
internal inline fn filled_by<U, E>(
  count: Size,
  steps: Int,
  make: pure fn(Int) -> U fails E,
) -> List<U> fails E {
  if count < 2 or steps < steps_per_part {
    List.filled_by(count, make)
  } else {
    parallel.filled_by(count, make)
  }
}

internal inline fn map<T, U>(items: [T], convert: pure fn(T) -> U) -> List<U> {
  filled_by(items.size, items.size, at => convert(items[at]))
}

// Looking up an item is slow, so `joined` only does that for one in this many.
const lookup_bits = 7

// Copies some long runs of items into one list. `run_from` is given an index in that list, and
// returns the item for it, followed by the rest of its run.
internal inline fn joined<T: Owned + Copy>(count: Size, run_from: pure fn(Int) -> [T]) -> List<T> {
  runs = filled_by(count.ceil_div(1 << lookup_bits), count, at => run_from(at << lookup_bits))
  filled_by(count, count, at => {
    (run, step) = (runs[at >> lookup_bits], at & ((1 << lookup_bits) - 1))
    if step < run.size { run[step] } else { run_from(at)[0] }
  })
}

// `bounds` has to start at 0, and end at the number of items.
internal inline fn parts<T: Owned, E>(
  edit items: [T],
  bounds: [Int],
  work: pure fn(Int, edit [T]) fails E,
) fails E {
  if bounds.size == 2 { work(0, edit items) } else { parallel.parts(edit items, bounds, work) }
}

// `bounds` has to start at 0, and end at the number of items.
internal inline fn map_parts<T: Owned, U: Owned>(
  edit items: [T],
  bounds: [Int],
  work: pure fn(Int, edit [T]) -> U,
) -> List<U> {
  if bounds.size == 2 {
    [work(0, edit items)]
  } else {
    parallel.map_parts(edit items, bounds, work)
  }
}

// They cut `total` items into parts, with no gap or overlap.
internal spec fn are_bounds(bounds: [Int], total: Int) -> Bool {
  bounds.size > 0
    and bounds[0] == 0
    and bounds[bounds.size - 1] == total
    and every j in 0..bounds.size {
      every i in 0..j { bounds[i] <= bounds[j] }
    }
}

// The part that an item is in.
internal spec fn part_of(bounds: [Int], item: Int) -> Int {
  opaque

  claim if bounds.size > 0 and bounds[0] <= item < bounds[bounds.size - 1] {
    0 <= result < bounds.size - 1 and bounds[result] <= item < bounds[result + 1]
  }

  (bounds.find_where(bound => bound > item) else 0) - 1
}
