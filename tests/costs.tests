// A call's work should follow the size of what it reads and returns. These tests measure it by the
// memory that the call asks for, which unlike its time is the same on every machine.

import csr { Matrix, Shape, Triple }
import sim

const large_size = 10_000

fn text_of(is_large: Bool) -> Text {
  "x".repeat(if is_large { large_size } else { 1 })
}

fn keep_first(a: Text, _b: Text) -> Text { a }

test "a long text in the first triple isn't copied for every entry" {
  triples = List.filled_by(2000, row => Triple { row, column: 0, value: text_of(row == 0) })
  shape = Shape { rows: triples.size, columns: 1 }
  expect sim.bytes_allocated(() => { _ = Matrix.assemble(shape, triples, keep_first) }) < 1_000_000
}
