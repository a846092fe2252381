// Sorts positions on all cores, in pieces that fit in a core's cache.
//
// The positions are cut into batches, and the rows into buckets. First each batch is put in order
// of bucket, in place. Then each bucket collects its positions from all the batches, and sorts
// them. Both steps are stable, so equal positions stay in the order given.

import parallel

// How a row, a column or a slot is stored. An i32 halves the memory that's moved, and an Int is for
// the matrices that are too large for that.
pub trait Word: Plain + Equal {
  pack(number: Int) -> Self
  unpack(self) -> Int
}

pub i32 is Word {
  fn pack(number: Int) -> i32 { i32(number) }
  fn unpack(self) -> Int { self }
}

pub Int is Word {
  fn pack(number: Int) -> Int { number }
  fn unpack(self) -> Int { self }
}

// Whether an i32 can hold every row and column, and every slot with a flag beside it.
pub fn fits_i32(rows: Size, columns: Size, count: Size) -> Bool {
  max(max(rows, columns), 2 * count) <= i32.max_value()
}

pub data Position<W: Word> { row: W, column: W }

// A batch of triples fits in a core's cache with room to spare. Its size isn't a power of two,
// since then a bucket's cells in different batches would compete for the same few places in the
// cache.
pub const batch_size = 64 * 243

// A bucket is meant to hold about this many positions. But each batch has a count for each bucket,
// so past a limit the buckets grow instead.
const bucket_size = 24_000
const max_buckets = 1024

pub type Buckets<W: Word> {
  row_count: Size,

  // A row's bucket is `row >> row_bits`.
  row_bits: Int where 0 <= it <= 56,

  // The positions, with each batch in order of bucket.
  pub readonly cells: List<Position<W>>,

  // Where each cell was in its batch at first.
  pub readonly origins: List<u16>,

  // For each batch, where each bucket starts in it, and then its size.
  starts: List<u16>,
}

pub fn Buckets.new(row_count: Size, take positions: List<Position<W>>) -> Buckets<W> {
  wanted = min((positions.size + row_count) / bucket_size + 1, max_buckets)
  row_bits = (max(row_count - 1, 0) / wanted).bit_width()
  stride = row_count.ceil_div(1 << row_bits) + 1
  batch_count = positions.size.ceil_div(batch_size)

  var cells = take positions
  var origins = List<u16>.filled(cells.size, 0), starts = List<u16>.filled(batch_count * stride, 0)
  parallel.each_index(batch_count, batch => {
    order_batch(
      edit cells.chunk_up_to(batch, batch_size),
      edit origins.chunk_up_to(batch, batch_size),
      edit starts.chunk(batch, stride),
      row_bits,
    )
  })

  Buckets { row_count, row_bits, cells, origins, starts }
}

fn order_batch<W: Word>(
  edit cells: [Position<W>],
  edit origins: [u16],
  edit starts: [u16],
  row_bits: Int,
) {
  require 0 <= row_bits <= 56, origins.size == cells.size <= batch_size

  given = copy cells
  each_arrival(given, edit starts[1..], row_bits, (_, _) => {})
  for bucket in 1..starts.size { starts[bucket] += starts[bucket - 1] }

  var next = copy starts
  each_arrival(given, edit next, row_bits, (origin, at) => {
    cells[at] = given[origin]
    origins[at] = u16(origin)
  })
}

// Adds one to the count of each position's bucket, and passes `visit` the position's index and the
// count before. A count stays in a register while its bucket repeats, or each would wait for the
// last.
inline fn each_arrival<W: Word>(
  positions: [Position<W>],
  edit counts: [u16],
  row_bits: Int,
  visit: fn(Int, Int),
) {
  require 0 <= row_bits <= 56

  var current = 0, count = Int(counts[0])
  for index, position in positions {
    bucket = position.row.unpack() >> row_bits
    if bucket != current {
      counts[current] = u16(count)
      (current, count) = (bucket, counts[bucket])
    }

    visit(index, count)
    count += 1
  }

  counts[current] = u16(count)
}

pub fn Buckets.count(self) -> Size { @row_count.ceil_div(1 << @row_bits) }

pub fn Buckets.batch_count(self) -> Size { @cells.size.ceil_div(batch_size) }

// The first row in a bucket. For the bucket after the last, it's the number of rows.
pub fn Buckets.first_row(self, bucket: Int) -> Int { min(bucket << @row_bits, @row_count) }

// The cells start..end are those of a batch that are in a bucket.
pub inline fn Buckets.segment(self, batch: Int, bucket: Int) -> (Int, Int) {
  at = batch * (((@row_count - 1) >> @row_bits) + 2) + bucket
  (batch * batch_size + @starts[at], batch * batch_size + @starts[at + 1])
}

// The index that a cell had in the list that was given.
pub inline fn Buckets.index_of(self, cell: Int) -> Int { cell - cell % batch_size + @origins[cell] }

pub fn Buckets.size_of(self, bucket: Int) -> Size {
  var size = 0
  for batch in 0..@batch_count() {
    (start, end) = @segment(batch, bucket)
    size += end - start
  }

  size
}

// Whether a typical batch has cells in more buckets than a cache could hold the values of.
pub fn Buckets.are_scattered(self) -> Bool {
  var segments = 0
  for at in 1..@starts.size { segments += Int(@starts[at] > @starts[at - 1]) }
  segments > 16 * @batch_count()
}

// Visits a bucket's cells in the order that they were given, a batch at a time. `visit` gets the
// index of the first, and the cells.
pub inline fn Buckets.each_segment(self, bucket: Int, visit: fn(Int, [Position<W>])) {
  batch_count = @batch_count()
  for batch in 0..batch_count {
    if batch + 4 < batch_count {
      (start, end) = @segment(batch + 4, bucket)
      for cell in start..min(end, start + 256) by 8 { @cells.prefetch(cell) }
    }

    (start, end) = @segment(batch, bucket)
    visit(start, @cells[start..end])
  }
}

pub inline fn Buckets.each_cell(self, bucket: Int, visit: fn(Int, Position<W>)) {
  @each_segment(bucket, (first, segment) => {
    for at, position in segment { visit(first + at, position) }
  })
}

// Joins each bucket's offsets, which count from that bucket's first slot, into a matrix's.
pub fn Buckets.join_offsets(self, first_slots: [Int], row_ends: pure fn(Int) -> [W]) -> List<Size> {
  var offsets = List<Size>.filled(@row_count + 1, 0)
  offsets[1..].parallel_chunks(1 << @row_bits, (first_row, edit ends) => {
    bucket = first_row >> @row_bits
    for row, end in row_ends(bucket) { ends[row] = first_slots[bucket] + end.unpack() }
  })

  offsets
}

// Replaces each count by the total of those before it.
pub fn count_to_starts<W: Word>(edit counts: [W]) {
  var total = 0
  for edit count in counts {
    size = count.unpack()
    count = W.pack(total)
    total += size
  }
}

// Adds one to a count, and returns what it was before.
pub inline fn advance<W: Word>(edit counts: [W], at: Int) -> Int {
  count = counts[at].unpack()
  counts[at] = W.pack(count + 1)
  count
}

// Returns 0, and then the total after each size.
pub fn running_totals(count: Size, size_of: fn(Int) -> Int) -> List<Int> {
  var total = 0
  List.filled_by(count + 1, at => {
    if at > 0 { total += size_of(at - 1) }
    total
  })
}
