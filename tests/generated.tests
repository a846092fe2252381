import csr { Matrix, Shape, Triple }
import random
import ./comparison { Kind, Sample }

// test/compare.sh does the same on matrices that are large enough to be split among cores.
test "every call agrees with the plain version" (kind: Kind, count: u8, seed: u32) {
  var rng = random.new(seed)
  Sample.new(kind, count, edit rng).compare_everything(edit rng)
}

test "a few triples in a great many rows agree with the plain version" {
  var rng = random.new(1)
  shape = Shape { rows: 800_000, columns: each(3, 1 << 56) }
  var triples = List.filled_by(200, at => {
    Triple { row: rng.below(shape.rows), column: rng.below(shape.columns), value: u64(at) }
  })

  triples.append(triples[..20].reversed() + triples[..10])
  Sample { shape, triples }.compare_assembly(edit rng)
}

test "a product with a vector agrees when it's large enough to follow shifts" {
  var rng = random.new(each(1, 2))
  sample = Sample.new(each(Kind.banded, Kind.grid, Kind.skewed), 10_000, edit rng)
  comparison.compare_vector_product(Matrix.assemble(sample.shape, sample.triples, (a, b) => a +% b))
}
