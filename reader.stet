// Hands out a source's bits in order, any number at a time, so that no draw can tell how the source
// cut them into chunks.

import ./source { Dry, Source }

pub type BitCount = Int where 0 <= it <= 64

pub type Reader<S: Source> {
  source: S,
  // The bits that have been fetched but not yet used are the highest `buffered` bits of `buffer`.
  // The rest of it is zeros.
  buffer: u64 = 0,
  buffered: BitCount = 0,
  fetched: Int = 0,
  pub readonly has_failed: Bool = false,
}

pub fn Reader.new(take source: S) -> Reader<S> { Reader { source } }

pub fn Reader.bits_used(self) -> Int { @fetched - @buffered }

// Every draw begins with this. Some outcomes need more bits than others, so a draw that was cut off
// and then started afresh would favor those that need few.
pub inline fn Reader.check_usable(self) fails Dry {
  if @has_failed { fail Dry {} }
}

// Returns the next `count` bits, with the first of them highest.
pub inline fn Reader.read_bits(edit self, count: BitCount) -> u64 fails Dry | S.Failure {
  proved require not @has_failed
  claim fails == @has_failed
  claim if succeeds { result < 1 << count }

  if count <= @buffered { return @read_buffered(count) }

  var bits: u64 = 0, missing: BitCount = count
  while missing > @buffered {
    invariant missing <= count and bits < 1 << (count - missing)

    missing -= @buffered
    bits = @append_buffered(bits, count - missing - @buffered, @buffered)
    @fetch()
  }

  @append_buffered(bits, count - missing, missing)
}

// Reads up to and including the next one bit, and returns how many zeros came before it. If `limit`
// zeros come first, it stops after those.
pub inline fn Reader.count_zeros(edit self, limit: Size) -> Size fails Dry | S.Failure {
  proved require not @has_failed
  claim fails == @has_failed

  var zeros: Size = 0
  loop {
    run = min(@buffer.leading_zeros(), @buffered)
    if run >= limit - zeros {
      _ = @read_buffered(limit - zeros)
      return limit
    }

    if run < @buffered {
      _ = @read_buffered(run + 1)
      return zeros + run
    }

    zeros += run
    _ = @read_buffered(run)
    @fetch()
  }
}

// Reads `count` bits onto the end of `bits`, which has `width` of them so far.
inline fn Reader.append_buffered(edit self, bits: u64, width: BitCount, count: BitCount) -> u64 {
  require count <= @buffered, width + count <= 64
  claim if bits < 1 << width { result < 1 << (width + count) } by bits

  shift_left(bits, count) | @read_buffered(count)
}

inline fn Reader.read_buffered(edit self, count: BitCount) -> u64 {
  require count <= @buffered
  claim result < 1 << count

  bits = shift_right(@buffer, 64 - count)
  @buffer = shift_left(@buffer, count)
  @buffered -= count
  bits
}

inline fn Reader.fetch(edit self) fails Dry | S.Failure {
  require @buffered == 0
  proved require not @has_failed
  claim fails == @has_failed

  @has_failed = true  // This stays set if the source ends or fails.
  chunk = @source.next_chunk() else fail Dry {}
  @has_failed = false
  @buffer = chunk.bits <<% (64 - chunk.count)
  @buffered = chunk.count
  @fetched += chunk.count
}

// Unlike the operators, these two can shift by a whole word.
inline fn shift_left(word: u64, count: BitCount) -> u64 {
  if count == 64 { 0 } else { word <<% count }
}

inline fn shift_right(word: u64, count: BitCount) -> u64 {
  if count == 64 { 0 } else { word >> count }
}
