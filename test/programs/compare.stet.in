// Compares every call with the plain version, on matrices of each kind and of several sizes.

import random
import /tests/comparison { Kind, Sample }

fn main() {
  var rng = random.new(1)
  for count in [0, 1, 40, 700, 9000, 4 * 15_552, 200_000] {
    for kind in Kind.all {
      Sample.new(kind, count, edit rng).compare_everything(edit rng)
    }

    Console.print("Every call agrees on {count} triples.")
  }

  // It takes this many for a plan to treat triples as scattered.
  for kind in Kind.all {
    Sample.new(kind, 900_000, edit rng).compare_assembly(edit rng)
  }

  // And this many for transposing to sort by buckets.
  for kind in [Kind.skewed, :long_rows, :grid] {
    Sample.new(kind, 400_000, edit rng).compare_transposition()
  }
}
