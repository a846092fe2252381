// Sorts positions on all cores, in pieces that fit in a core's cache.
//
// The positions are cut into batches, and the rows into buckets. First each batch is put in order
// of bucket, in place. Then each bucket collects its positions from all the batches, and sorts
// them. Both steps are stable, so equal positions stay in the order given.

import parallel
import ./counting { Keys, origin_of, place_of, seen, start_of }
import ./spread { are_bounds }
import ./words { Word, is_column }

part proofs/buckets

internal data Position<W: Word> { row: W, column: W }

// A batch of triples fits in a core's cache with room to spare. Its size isn't a power of two,
// since then a bucket's cells in different batches would compete for the same few places in the
// cache.
internal const batch_size = 64 * 243

// A bucket is meant to hold about this many positions. But each batch has a count for each bucket,
// so past a limit the buckets grow instead.
const bucket_size = 24_000
const max_buckets = 1024

internal type Buckets<W: Word> {
  // The first row in each bucket, and then the number of rows.
  internal readonly tops: List<Int>,

  // The positions, with each batch in order of bucket.
  internal readonly cells: List<Position<W>>,

  // Where each cell was in its batch at first.
  internal readonly origins: List<u16>,

  // For each batch, where each bucket starts in it, and then its size.
  starts: List<List<u16>>,

  // The positions in the order given, and the bucket of each.
  internal readonly given: ProofOnly<List<Position<W>>>,
  internal readonly keys: Keys,
}
  claim @tops.size > 0 and are_bounds(@tops, @tops[@tops.size - 1])
  claim @tops[@tops.size - 1] <= 1 << 56
  claim @given.size == @cells.size and @keys.size == @cells.size and @origins.size == @cells.size
  claim 2 * @cells.size <= W.largest()
  claim every index, key in @keys {
    0 <= key < @tops.size - 1 and @tops[key] <= @given[index].row.unpack() < @tops[key + 1]
  }
  claim every position in @given { is_column(position.column) }
  claim @starts.size == @cells.size.ceil_div(batch_size)
  claim every batch, starts in @starts {
    are_starts(starts, batch_keys(@keys, batch), @tops.size - 1)
  }
  claim every cell in 0..@cells.size {
    is_ordered(@given, @keys, cell, @cells[cell], @origins[cell])
  }

internal fn Buckets.new(row_count: Size, take positions: List<Position<W>>) -> Buckets<W> {
  proved require every position in positions {
    0 <= position.row.unpack() < row_count and is_column(position.column)
  }

  proved require 2 * positions.size <= W.largest()
  claim result.given == old positions and result.row_count() == row_count

  wanted = min((positions.size + row_count) / bucket_size + 1, max_buckets)
  row_bits = (max(row_count - 1, 0) / wanted).bit_width()
  tops = bucket_tops(row_count, row_bits)
  batch_count = positions.size.ceil_div(batch_size)
  given: ProofOnly<List<Position<W>>> = proof_only(positions)
  keys: Keys = proof_only(positions.map(position => bucket_of(position.row.unpack(), row_bits)))

  var cells = take positions
  var origins = List<u16>.filled(cells.size, 0), starts = List<List<u16>>.filled(batch_count, [])
  parallel.each_index(batch_count, batch => {
    invariant every done in 0..batch {
      are_starts(starts[done], batch_keys(keys, done), tops.size - 1)
    }

    invariant every cell in 0..min(batch * batch_size, cells.size) {
      is_ordered(given, keys, cell, cells[cell], origins[cell])
    }

    invariant every cell in batch * batch_size..cells.size { cells[cell] == given[cell] }

    starts[batch] = order_batch(
      edit cells.chunk_up_to(batch, batch_size),
      edit origins.chunk_up_to(batch, batch_size),
      row_bits,
      tops.size - 1,
      keys_in_batch(keys, batch),
    )
  })

  Buckets { tops, cells, origins, starts, given, keys }
}

fn keys_in_batch(keys: Keys, batch: Int) -> Keys { proof_only(batch_keys(keys, batch)) }

type RowBits = Int where 0 <= it <= 56

fn bucket_tops(row_count: Size, row_bits: RowBits) -> List<Int> {
  claim are_bounds(result, row_count)
  claim every row in 0..row_count {
    bucket = bucket_of(row, row_bits)
    0 <= bucket < result.size - 1 and result[bucket] <= row < result[bucket + 1]
  }

  count = row_count.ceil_div(1 << row_bits)
  List.filled_by(count + 1, bucket => min(bucket << row_bits, row_count))
}

// Returns where each bucket starts, and then the number of cells. A parallel pass can't prove a
// requirement about what its cells hold, so that's a condition of the claims.
fn order_batch<W: Word>(
  edit cells: [Position<W>],
  edit origins: [u16],
  row_bits: RowBits,
  bucket_count: Size,
  expected: Keys,
) -> List<u16> {
  require origins.size == cells.size <= batch_size, bucket_count > 0
  claim if are_keys(expected, old cells, row_bits) {
    are_starts(result, expected, bucket_count) and every at, origin in origins {
      origin == origin_of(expected, at) and origin < cells.size and cells[at] == (old cells)[origin]
    }
  }

  given = copy cells
  keys: Keys = proof_only(given.map(position => bucket_of(position.row.unpack(), row_bits)))
  starts = bucket_starts(given, row_bits, bucket_count, keys)
  var next = copy starts
  var tally = Tally { bucket: 0, count: next[0] }
  for origin, position in given {
    invariant every bucket in 0..=bucket_count {
      tally.count_of(next, bucket) == start_of(keys, bucket) + seen(keys, bucket, origin)
    }

    invariant every at in 0..cells.size {
      source = origin_of(keys, at)
      if 0 <= source < origin { origins[at] == source and cells[at] == given[source] }
    }

    proof counting.is_placed(keys, origin)
    at = tally.advance(edit next, position.row.unpack() >> row_bits)
    cells[at] = position
    origins[at] = u16(origin)
  }

  proof counting.places_are_filled(keys, bucket_count)
  starts
}

inline fn bucket_starts<W: Word>(
  positions: [Position<W>],
  row_bits: RowBits,
  bucket_count: Size,
  keys: Keys,
) -> List<u16> {
  proved require are_keys(keys, positions, row_bits), keys.size <= batch_size, bucket_count > 0
  claim are_starts(result, keys, bucket_count) and every key in keys { 0 <= key < bucket_count }

  var starts = List<u16>.filled(bucket_count + 1, 0), tally = Tally { bucket: 0, count: 0 }
  for at, position in positions {
    invariant 0 <= tally.bucket < bucket_count
      and every done in 0..at { 0 <= keys[done] < bucket_count }
    invariant every bucket in 0..=bucket_count {
      tally.count_of(starts, bucket) == seen(keys, bucket, at)
    }

    _ = tally.advance(edit starts[..bucket_count], position.row.unpack() >> row_bits)
  }

  starts[tally.bucket] = u16(tally.count)
  var total: u16 = 0
  for bucket in 0..starts.size {
    invariant total == start_of(keys, bucket)
    invariant every other, start in starts {
      start == if other < bucket { start_of(keys, other) } else { seen(keys, other, keys.size) }
    }

    total += replace(edit starts[bucket], total)
  }

  starts
}

// The count of the latest bucket, which is newer than the one in the list of counts. It stays in a
// register while its bucket repeats, or each addition would wait for the last.
type Tally { bucket: Int, count: Int }

// Adds one to a bucket's count, and returns what it was before.
inline fn Tally.advance(edit self, edit counts: [u16], bucket: Int) -> Int {
  if bucket != @bucket {
    counts[@bucket] = u16(@count)
    (@bucket, @count) = (bucket, counts.get(bucket) else panic("each row has a bucket"))
  }

  @count += 1
  @count - 1
}

internal fn Buckets.count(self) -> Size { @tops.size - 1 }

internal fn Buckets.row_count(self) -> Int { @tops[@tops.size - 1] }

internal fn Buckets.batch_count(self) -> Size { @starts.size }

// The cells start..end are those of a batch that are in a bucket.
internal inline fn Buckets.segment(self, batch: Int, bucket: Int) -> (Int, Int) {
  proved require 0 <= batch < @batch_count(), 0 <= bucket < @count()
  claim batch * batch_size <= result.0 <= result.1 <= min((batch + 1) * batch_size, @cells.size)
  claim @arrived(bucket, batch) + result.1 - result.0 == @arrived(bucket, batch + 1)
  claim every index in batch * batch_size..min((batch + 1) * batch_size, @cells.size) {
    @keys[index] != bucket or result.0 <= @cell_of(index) < result.1
  } by {
    cell_is_in_segment(self, index)
  }

  claim every cell in result.0..result.1 {
    @index_of(cell) == @member(bucket, @arrived(bucket, batch) + cell - result.0)
  }

  proof segment_has_members(self, batch, bucket)
  starts = @starts[batch][..]
  (batch * batch_size + starts[bucket], batch * batch_size + starts[bucket + 1])
}

// As `segment`, for a loop through the batches. It fetches a later one's cells meanwhile.
internal inline fn Buckets.next_segment(self, batch: Int, bucket: Int) -> (Int, Int) {
  proved require 0 <= batch < @batch_count(), 0 <= bucket < @count()

  @prefetch_segment(batch + 4, bucket)
  @segment(batch, bucket)
}

inline fn Buckets.prefetch_segment(self, batch: Size, bucket: Int) {
  proved require 0 <= bucket < @count()

  if batch >= @batch_count() { return }
  (start, end) = @segment(batch, bucket)
  for cell in start..min(end, start + 256) by 8 { @cells.prefetch(cell) }
}

// The index that a cell had in the list that was given.
internal inline fn Buckets.index_of(self, cell: Int) -> Int {
  cell - cell % batch_size + @origins[cell]
}

internal fn Buckets.size_of(self, bucket: Int) -> Size {
  proved require 0 <= bucket < @count()
  claim result == @member_count(bucket)

  var size = 0
  for batch in 0..@batch_count() {
    invariant size == @arrived(bucket, batch)

    (start, end) = @segment(batch, bucket)
    size += end - start
  }

  size
}

// Whether a typical batch has cells in more buckets than a cache could hold the values of.
internal fn Buckets.are_scattered(self) -> Bool {
  var segments = 0
  for starts in @starts {
    for at in 1..starts.size {
      if starts[at] > starts[at - 1] { segments += 1 }
    }
  }

  segments > 16 * @batch_count()
}

// Joins each bucket's offsets, which count from that bucket's first slot, into a matrix's.
internal fn Buckets.join_offsets(self, first_slots: [Int], row_ends: [[W]]) -> List<Size> {
  proved require first_slots.size == @tops.size, row_ends.size == @count()
  proved require every bucket in 0..@count() {
    row_ends[bucket].size == @tops[bucket + 1] - @tops[bucket]
  }

  proved require every bucket in 0..@count() {
    every end in row_ends[bucket] { 0 <= first_slots[bucket] + end.unpack() <= 1 << 56 }
  }

  claim result.size == @row_count() + 1 and result[0] == 0
  claim every bucket in 0..@count() {
    every end in @tops[bucket] + 1..=@tops[bucket + 1] {
      result[end] == first_slots[bucket] + row_ends[bucket][end - 1 - @tops[bucket]].unpack()
    }
  }

  var offsets = List<Size>.filled(@row_count() + 1, 0)
  spread.parts(edit offsets[1..], @tops, (bucket, edit ends) => {
    write_offsets(row_ends[bucket], first_slots[bucket], edit ends)
  })

  offsets
}

inline fn write_offsets<W: Word>(row_ends: [W], first_slot: Int, edit offsets: [Size]) {
  require row_ends.size == offsets.size
  proved require every end in row_ends { 0 <= first_slot + end.unpack() <= 1 << 56 }
  claim every at, offset in offsets { offset == first_slot + row_ends[at].unpack() }

  for at, end in row_ends { offsets[at] = first_slot + end.unpack() }
}
