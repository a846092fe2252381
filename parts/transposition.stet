part of csr

// Swaps rows and columns. The result needs an offset for each of this matrix's columns.
pub fn Matrix.transposed<T: Owned + Copy>(self) -> Matrix<T> {
  claim is_transpose(result, self)

  @pattern.transposed().apply(@slot_values)
}

// As `transposed`, on all cores.
pub fn Matrix.transposed_in_parallel<T: Owned + Copy>(self) -> Matrix<T> {
  claim is_transpose(result, self)
  tested claim same as Matrix.transposed

  @pattern.transposed().apply_in_parallel(@slot_values)
}

// Up to this size the result fits in the cache, and sorting by buckets would only add work.
const max_direct_size = 1 << 18

fn Pattern.transposed(self) -> Shuffle {
  claim result.transposes(self)

  if @columns.size + @shape.columns <= max_direct_size {
    @transposed_directly()
  } else if fits_i32(@shape.rows, @shape.columns, @columns.size) {
    @transposed_with<i32>()
  } else {
    @transposed_with<Int>()
  }
}

fn Pattern.transposed_directly(self) -> Shuffle {
  claim result.transposes(self)

  spec keys = @column_keys()
  var next = List.filled(@shape.columns + 1, 0)
  for slot, column in @columns {
    invariant every key, count in next { count == seen(keys, key, slot) }

    next[column] += 1
  }

  count_to_starts(edit next, proof_only(keys))
  offsets = next.map(start => Size(start))
  var columns = List<Size>.filled(@columns.size, 0), sources = List.filled(@columns.size, 0)
  for row in 0..@shape.rows {
    invariant @is_partly_transposed(next, columns, sources, @offsets[row])

    for slot in @offsets[row]..@offsets[row + 1] {
      invariant @is_partly_transposed(next, columns, sources, slot)

      proof counting.is_placed(keys, slot)
      proof counting.only_place_of(keys, @shape.columns, slot)
      at = advance(edit next, @columns[slot])
      (columns[at], sources[at]) = (row, slot)
    }
  }

  proof counting.places_are_filled(keys, @shape.columns)
  @transpose_of(offsets, columns, sources)
}

fn Pattern.transposed_with<W: Word>(self) -> Shuffle {
  proved require max(@shape.rows, @shape.columns) <= W.largest(), 2 * @columns.size <= W.largest()
  claim result.transposes(self)

  sorted = Buckets.new(@shape.columns, @mirrored_positions<W>())
  (offsets, entries) = group_by_row(sorted)
  @transpose_of(offsets, Moved.columns(entries), Moved.sources(entries))
}

fn Pattern.transpose_of(
  self,
  take offsets: List<Size>,
  take columns: List<Size>,
  take sources: List<Int>,
) -> Shuffle {
  proved require @is_sorted_by_column(offsets, columns, sources)
  claim result.transposes(self)

  shape = Shape { rows: @shape.columns, columns: @shape.rows }
  proof sorting_makes_a_pattern(self, offsets, columns, sources)
  shuffle = Shuffle { pattern: Pattern.new(shape, offsets, columns), sources }
  proof sorting_transposes(self, shuffle)
  shuffle
}

fn Pattern.mirrored_positions<W: Word>(self) -> List<Position<W>> {
  proved require max(@shape.rows, @shape.columns) <= W.largest()
  claim result.size == @columns.size and @are_mirrored(result, 0)

  var positions = List.filled(@columns.size, Position { row: W.pack(0), column: W.pack(0) })
  positions.parallel_chunks(slots_per_chunk, (first, edit part) => {
    invariant @are_mirrored(positions[..min(first, positions.size)], 0)

    @mirror(first, edit part)
  })

  positions
}

// Writes the mirror image of each slot's position, from the slot `first` on.
fn Pattern.mirror<W: Word>(self, first: Size, edit positions: [Position<W>]) {
  require first + positions.size <= @columns.size
  proved require max(@shape.rows, @shape.columns) <= W.largest()
  claim @are_mirrored(positions, first)

  var row = @offsets.partition_point(offset => offset <= first) - 1
  for at in 0..positions.size {
    invariant 0 <= row <= @shape.rows
      and @offsets[row] <= first + at
      and @are_mirrored(positions[..at], first)

    while @offsets[row + 1] <= first + at {
      invariant 0 <= row < @shape.rows and @offsets[row] <= first + at

      row += 1
    }

    positions[at] = Position { row: W.pack(@columns[first + at]), column: W.pack(row) }
  }
}

// The positions were given in order of their new column, and grouping keeps that order, so the new
// rows need no sorting.
fn group_by_row<W: Word>(take sorted: Buckets<W>) -> (List<Size>, List<Moved<W>>) {
  claim result.0.size == (old sorted).row_count() + 1 and result.1.size == (old sorted).cells.size
  claim every row, offset in result.0 { offset == start_of((old sorted).rows(), row) }
  claim every slot, entry in result.1 {
    entry.is_from(old sorted, origin_of((old sorted).rows(), slot))
  }

  first_slots = running_totals(parallel.filled_by(sorted.count(), bucket => sorted.size_of(bucket)))
  proof counting.starts_cover(sorted.keys, sorted.count())
  prove every bucket in 0..first_slots.size {
    first_slots[bucket] == start_of(sorted.keys, bucket)
  } by {
    counting.starts_add_up(sorted.keys, bucket - 1)
  }

  var entries = List.filled(sorted.cells.size, Moved { column: W.pack(0), source: W.pack(0) })
  row_ends = spread.map_parts(edit entries, first_slots, (bucket, edit part) => {
    invariant every slot in 0..first_slots[bucket] {
      entries[slot].is_from(sorted, origin_of(sorted.rows(), slot))
    }

    group_bucket(sorted, bucket, edit part)
  })

  ends = List.filled_by(row_ends.size, bucket => row_ends[bucket][..])
  offsets = sorted.join_offsets(first_slots, ends)
  proof counting.starts_cover(sorted.rows(), sorted.row_count())
  prove every row in 1..offsets.size { offsets[row] == start_of(sorted.rows(), row) } by {
    bucket = part_of(sorted.tops, row - 1)
    prove offsets[row]
      == first_slots[bucket] + row_ends[bucket][row - 1 - sorted.tops[bucket]].unpack()
  }

  (offsets, entries)
}

// Returns where each of the bucket's rows ends in `entries`.
fn group_bucket<W: Word>(sorted: Buckets<W>, bucket: Int, edit entries: [Moved<W>]) -> List<W> {
  proved require 0 <= bucket < sorted.count(), entries.size == sorted.member_count(bucket)
  spec first = start_of(sorted.keys, bucket)
  claim result.size == sorted.tops[bucket + 1] - sorted.tops[bucket]
  claim every row, end in result {
    first + end.unpack() == start_of(sorted.rows(), sorted.tops[bucket] + row + 1)
  }

  claim every at, entry in entries { entry.is_from(sorted, origin_of(sorted.rows(), first + at)) }

  top = sorted.tops[bucket]
  spec rows = sorted.rows_in(bucket)
  var next = row_starts(sorted, bucket)
  for batch in 0..sorted.batch_count() {
    invariant is_partly_grouped(sorted, bucket, next, entries, sorted.arrived(bucket, batch))

    (start, end) = sorted.next_segment(batch, bucket)
    for at, position in sorted.cells[start..end] {
      invariant is_partly_grouped(sorted, bucket, next, entries, sorted.arrived(bucket, batch) + at)

      spec arrival = sorted.arrived(bucket, batch) + at
      proof counting.is_placed(rows, arrival)
      proof counting.only_place_of(rows, next.size, arrival)
      entries[advance(edit next, position.row.unpack() - top)] = Moved {
        column: position.column,
        source: W.pack(sorted.index_of(start + at)),
      }
    }
  }

  proof buckets.bucket_sorts_alone(sorted, bucket)
  next
}

// Returns where each of a bucket's rows starts, among that bucket's entries.
fn row_starts<W: Word>(sorted: Buckets<W>, bucket: Int) -> List<W> {
  proved require 0 <= bucket < sorted.count()
  claim result.size == sorted.tops[bucket + 1] - sorted.tops[bucket]
  claim every row, start in result { start.unpack() == start_of(sorted.rows_in(bucket), row) }

  top = sorted.tops[bucket]
  spec rows = sorted.rows_in(bucket)
  var counts = List.filled(sorted.tops[bucket + 1] - top, W.pack(0))
  for batch in 0..sorted.batch_count() {
    (start, end) = sorted.next_segment(batch, bucket)
    for at, position in sorted.cells[start..end] {
      invariant every row, count in counts {
        count.unpack() == seen(rows, row, sorted.arrived(bucket, batch) + at)
      }

      _ = advance(edit counts, position.row.unpack() - top)
    }
  }

  count_to_starts(edit counts, proof_only(rows))
  counts
}

pub spec fn is_transpose<T: Owned>(transpose: Matrix<T>, matrix: Matrix<T>) -> Bool {
  transpose.shape() == Shape { rows: matrix.shape().columns, columns: matrix.shape().rows }
    and every row: Int, column: Int {
      identical(transpose.entry(column, row), matrix.entry(row, column))
    }
}
