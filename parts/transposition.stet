part of csr

// Swaps rows and columns. The result needs an offset for each of this matrix's columns.
pub fn Matrix.transposed<T: Owned + Copy>(self) -> Matrix<T> {
  tested claim result.shape() == Shape { rows: @shape().columns, columns: @shape().rows }
  tested claim every row: Int, column: Int {
    identical(result.entry(column, row), @entry(row, column))
  }

  @pattern.transposed().apply(@slot_values)
}

// Up to this size the result fits in the cache, and sorting by buckets would only add work.
const max_direct_size = 1 << 18

fn Pattern.transposed(self) -> Shuffle {
  if @columns.size + @shape.columns <= max_direct_size {
    @transposed_directly()
  } else if buckets.fits_i32(@shape.rows, @shape.columns, @columns.size) {
    @transposed_with<i32>()
  } else {
    @transposed_with<Int>()
  }
}

fn Pattern.transposed_directly(self) -> Shuffle {
  var offsets = List<Size>.filled(@shape.columns + 1, 0)
  for column in @columns { offsets[column + 1] += 1 }
  sizes_to_offsets(edit offsets)

  var next = copy offsets
  var columns = List<Size>.filled(@columns.size, 0), sources = List.filled(@columns.size, 0)
  for row in 0..@shape.rows {
    for slot in @offsets[row]..@offsets[row + 1] {
      at = next[@columns[slot]]
      next[@columns[slot]] = at + 1
      (columns[at], sources[at]) = (row, slot)
    }
  }

  shape = Shape { rows: @shape.columns, columns: @shape.rows }
  Shuffle {
    pattern: Pattern { shape, shifts: row_shifts(offsets, columns), offsets, columns },
    sources,
  }
}

fn Pattern.transposed_with<W: Word>(self) -> Shuffle {
  (offsets, entries) = group_by_row(Buckets.new(@shape.columns, @mirrored_positions<W>()))
  columns = Moved.columns(entries)
  shape = Shape { rows: @shape.columns, columns: @shape.rows }
  Shuffle {
    pattern: Pattern { shape, shifts: row_shifts(offsets, columns), offsets, columns },
    sources: Moved.sources(entries),
  }
}

fn Pattern.mirrored_positions<W: Word>(self) -> List<Position<W>> {
  var positions = List.filled(@columns.size, Position { row: W.pack(0), column: W.pack(0) })
  positions.parallel_chunks(1 << 18, (first, edit part) => {
    var row = @offsets.partition_point(offset => offset <= first) - 1
    for at, edit position in part {
      while @offsets[row + 1] <= first + at { row += 1 }
      position = Position { row: W.pack(@columns[first + at]), column: W.pack(row) }
    }
  })

  positions
}

// The positions were given in order of their new column, and grouping keeps that order, so the new
// rows need no sorting.
fn group_by_row<W: Word>(take sorted: Buckets<W>) -> (List<Size>, List<Moved<W>>) {
  sizes = parallel.filled_by(sorted.count(), bucket => sorted.size_of(bucket))
  first_slots = running_totals(sizes)
  var entries = List.filled(sorted.cells.size, Moved { column: W.pack(0), source: W.pack(0) })
  row_ends = spread.map_parts(edit entries, first_slots, (bucket, edit part) => {
    group_bucket(sorted, bucket, edit part)
  })

  (sorted.join_offsets(first_slots, bucket => row_ends[bucket]), entries)
}

// Returns where each of the bucket's rows ends in `entries`.
fn group_bucket<W: Word>(sorted: Buckets<W>, bucket: Int, edit entries: [Moved<W>]) -> List<W> {
  top = sorted.tops[bucket]
  rows: Keys = proof_only(
    range_list(0, sorted.member_count(bucket)).map(arrival => {
      sorted.given[sorted.member(bucket, arrival)].row.unpack() - top
    })
  )

  var next = List.filled(sorted.tops[bucket + 1] - top, W.pack(0))
  for batch in 0..sorted.batch_count() {
    (start, end) = sorted.next_segment(batch, bucket)
    for position in sorted.cells[start..end] { _ = advance(edit next, position.row.unpack() - top) }
  }

  count_to_starts(edit next, rows)
  for batch in 0..sorted.batch_count() {
    (start, end) = sorted.next_segment(batch, bucket)
    for at, position in sorted.cells[start..end] {
      entries[advance(edit next, position.row.unpack() - top)] = Moved {
        column: position.column,
        source: W.pack(sorted.index_of(start + at)),
      }
    }
  }

  next
}
