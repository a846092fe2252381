// Which position each of a bucket's cells holds, and why sorting each bucket sorts them all.

part of buckets

// How many of the positions are in a bucket.
internal spec fn Buckets.member_count(self, bucket: Int) -> Int { seen(@keys, bucket, @keys.size) }

// How many of them are in the batches before this one.
internal spec fn Buckets.arrived(self, bucket: Int, batch: Int) -> Int {
  opaque

  claim 0 <= result <= @member_count(bucket)
  claim if batch == 0 { result == 0 }
  claim if batch == @starts.size { result == @member_count(bucket) }

  proof counting.seen_rises(@keys, bucket, min(batch * batch_size, @keys.size), @keys.size)

  seen(@keys, bucket, min(batch * batch_size, @keys.size))
}

// The index of the position that has `arrival` others before it in its bucket.
internal spec fn Buckets.member(self, bucket: Int, arrival: Int) -> Int {
  opaque

  claim if 0 <= arrival < @member_count(bucket) {
    0 <= result < @keys.size and @keys[result] == bucket and @arrival_of(result) == arrival
  }

  place = start_of(@keys, bucket) + arrival
  proof if 0 <= arrival < @member_count(bucket) {
    counting.starts_add_up(@keys, bucket)
    counting.key_fills_its_places(@keys, bucket, place)
    counting.is_placed(@keys, origin_of(@keys, place))
  }

  origin_of(@keys, place)
}

// How many positions came before this one in its bucket.
internal spec fn Buckets.arrival_of(self, index: Int) -> Int {
  opaque

  seen(@keys, @keys.get(index) else 0, index)
}

// The index of the position that's in a cell.
internal spec fn Buckets.source_of(self, cell: Int) -> Int {
  opaque

  require 0 <= cell < @cells.size
  claim 0 <= result < @cells.size and @cells[cell] == @given[result]
  claim result == @index_of(cell) and @origins[cell] < batch_size

  @index_of(cell)
}

// The cell that a position was moved to.
internal spec fn Buckets.cell_of(self, index: Int) -> Int {
  opaque

  require 0 <= index < @cells.size
  claim 0 <= result < @cells.size and result / batch_size == index / batch_size
  claim @origins[result] == index % batch_size

  keys = batch_keys(@keys, index / batch_size)
  proof counting.place_leads_back(keys, index % batch_size)
  index - index % batch_size + place_of(keys, index % batch_size)
}

// The row of each position, in the order given.
internal spec fn Buckets.rows(self) -> [Int] {
  opaque

  claim result.size == @given.size and every index, row in result {
    row == @given[index].row.unpack() and 0 <= row < @row_count()
  } by {
    prove every index, position in @given {
      @tops[@keys[index]] <= position.row.unpack() < @tops[@keys[index] + 1]
    }
  }

  @given.map(position => position.row.unpack())
}

// The rows of a bucket's positions, counting from its top.
internal spec fn Buckets.rows_in(self, bucket: Int) -> [Int] {
  opaque

  require 0 <= bucket < @count()
  claim result.size == @member_count(bucket) and every arrival, row in result {
    row == @given[@member(bucket, arrival)].row.unpack() - @tops[bucket]
      and 0 <= row < @tops[bucket + 1] - @tops[bucket]
  }

  range_list(0, @member_count(bucket))
    .map(arrival => @given[@member(bucket, arrival)].row.unpack() - @tops[bucket])
}

// Sorting a bucket by row puts its positions where sorting them all would.
internal proof fn bucket_sorts_alone<W: Word>(buckets: Buckets<W>, bucket: Int) {
  require 0 <= bucket < buckets.count()

  spec rows = buckets.rows()
  spec local = buckets.rows_in(bucket)
  spec first = start_of(buckets.keys, bucket)
  spec top = buckets.tops[bucket]
  spec end = buckets.tops[bucket + 1]
  claim every row in 0..end - top {
    first + start_of(local, row) + seen(local, row, local.size) == start_of(rows, top + row + 1)
  } by {
    counting.bucket_counts_alone(
      rows,
      buckets.keys,
      bucket,
      local,
      top,
      end,
      top + row + 1,
      rows.size,
    )
  }

  claim every place in first..first + local.size {
    arrival = origin_of(local, place - first)
    0 <= arrival < local.size and origin_of(rows, place) == buckets.member(bucket, arrival)
  } by {
    counting.places_are_filled(local, end - top)
    index = buckets.member(bucket, origin_of(local, place - first))

    counting.bucket_counts_alone(
      rows,
      buckets.keys,
      bucket,
      local,
      top,
      end,
      rows[index],
      rows.size,
    )
    counting.bucket_counts_alone(rows, buckets.keys, bucket, local, top, end, rows[index], index)
    counting.place_leads_back(rows, index)
  }

  prove every index, row in rows {
    buckets.keys[index] != bucket or local.get(seen(buckets.keys, bucket, index)) == row - top
  } by {
    is_a_member(buckets, index)
  }
}

spec fn batch_keys(keys: [Int], batch: Int) -> [Int] {
  opaque

  claim if 0 <= batch * batch_size <= keys.size {
    result.size == min(batch_size, keys.size - batch * batch_size)
      and every at, key in result { key == keys[batch * batch_size + at] }
  }

  first = (batch * batch_size).clamp(0, keys.size)
  keys[first..min(first + batch_size, keys.size)]
}

spec fn bucket_of(row: Int, row_bits: RowBits) -> Int {
  opaque

  row >> row_bits
}

spec fn are_keys<W: Word>(keys: [Int], positions: [Position<W>], row_bits: RowBits) -> Bool {
  keys.size == positions.size
    and every at, key in keys { key == bucket_of(positions[at].row.unpack(), row_bits) }
}

spec fn Tally.count_of(self, counts: [u16], bucket: Int) -> Int {
  require 0 <= bucket < counts.size

  if bucket == @bucket { @count } else { counts[bucket] }
}

spec fn are_starts(starts: [u16], keys: [Int], bucket_count: Int) -> Bool {
  starts.size == bucket_count + 1
    and every bucket, start in starts { start == start_of(keys, bucket) }
}

// The cell has the position and the origin that sorting its batch by bucket puts there.
spec fn is_ordered<W: Word>(
  given: [Position<W>],
  keys: [Int],
  cell: Int,
  position: Position<W>,
  origin: Int,
) -> Bool {
  index = cell - cell % batch_size + origin
  origin == origin_of(batch_keys(keys, cell / batch_size), cell % batch_size)
    and origin < batch_size
    and 0 <= index < given.size
    and position == given[index]
}

internal proof fn is_a_member<W: Word>(buckets: Buckets<W>, index: Int) {
  require 0 <= index < buckets.keys.size
  claim 0 <= buckets.arrival_of(index) < buckets.member_count(buckets.keys[index])
  claim buckets.member(buckets.keys[index], buckets.arrival_of(index)) == index
}

internal proof fn arrivals_are_in_order<W: Word>(buckets: Buckets<W>, i: Int, j: Int) {
  require 0 <= i < buckets.keys.size, 0 <= j < buckets.keys.size, buckets.keys[i] == buckets.keys[j]
  claim (buckets.arrival_of(i) < buckets.arrival_of(j)) == (i < j)
}

proof fn cell_is_in_segment<W: Word>(buckets: Buckets<W>, index: Int) {
  require 0 <= index < buckets.cells.size

  spec starts = buckets.starts[index / batch_size]
  claim starts[buckets.keys[index]]
    <= buckets.cell_of(index) % batch_size
    < starts[buckets.keys[index] + 1]

  counting.is_placed(batch_keys(buckets.keys, index / batch_size), index % batch_size)
}

proof fn segment_has_members<W: Word>(buckets: Buckets<W>, batch: Int, bucket: Int) {
  spec keys = batch_keys(buckets.keys, batch)
  spec first = batch * batch_size
  spec start = first + start_of(keys, bucket)
  spec end = first + start_of(keys, bucket + 1)

  require 0 <= batch < buckets.batch_count(), 0 <= bucket < buckets.count()

  claim start <= end <= min(first + batch_size, buckets.cells.size)
  claim buckets.arrived(bucket, batch) + end - start == buckets.arrived(bucket, batch + 1)
  claim every cell in start..end {
    buckets.index_of(cell) == buckets.member(bucket, buckets.arrived(bucket, batch) + cell - start)
  }

  counting.starts_add_up(keys, bucket)
  counting.seen_in_part(buckets.keys, keys, first, bucket, keys.size)
  prove every cell in start..end {
    buckets.index_of(cell) == buckets.member(bucket, buckets.arrived(bucket, batch) + cell - start)
  } by {
    origin = origin_of(keys, cell - first)
    prove cell / batch_size == batch and buckets.origins[cell] == origin
    counting.key_fills_its_places(keys, bucket, cell - first)
    counting.is_placed(keys, origin)
    is_a_member(buckets, first + origin)
  }
}
