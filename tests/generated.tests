import random
import ./comparison { Kind, Sample }

// test/compare.stet does the same on matrices that are large enough to be split among cores.
test "every call agrees with the plain version" (kind: Kind, count: u8, seed: u32) {
  var rng = random.new(seed)
  Sample.new(kind, count, edit rng).compare_everything(edit rng)
}
