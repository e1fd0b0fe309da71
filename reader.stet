// Hands out a source's bits in order, any number at a time, so that no draw can tell how the source
// cut them into chunks.

import ./source { Source }
import ./stream {
  appends_digits, digits_of, digits_read_back, later_bits_are_ignored, number_at, number_splits,
}
import ./types { Dry }

pub type BitCount = Int where 0 <= it <= 64

pub type Reader<S: Source> {
  source: S,
  // The bits that have been fetched but not yet used are the highest `buffered` bits of `buffer`.
  // The rest of it is zeros.
  buffer: u64 = 0,
  buffered: BitCount = 0,
  fetched: Int = 0,
  pub readonly has_failed: Bool = false,
  // Every bit that the source has handed over, in order.
  received: ProofOnly<List<Bool>> = proof_only([]),
}
  claim @buffered <= @fetched and @fetched == @received.size
  claim @buffer == number_at(@received, @fetched - @buffered, @buffered) << (64 - @buffered)
  claim if @has_failed { @buffered == 0 }

pub fn Reader.new(take source: S) -> Reader<S> {
  claim result.bits_used() == 0 and result.received == [] and not result.has_failed

  Reader { source }
}

pub fn Reader.bits_used(self) -> Int { @fetched - @buffered }

// How many more bits it can count. This falls with each one that's used, so it shows that a loop
// can't go on without reading.
pub spec fn Reader.bits_to_go(self) -> Int { Int.max_value() - @bits_used() }

// Whether `stream` could be all of the source's bits, going by what it has handed over so far.
pub spec fn Reader.is_reading(self, stream: [Bool]) -> Bool {
  claim if result { 0 <= @bits_used() <= stream.size }

  @received.is_prefix_of(stream) and (not @has_failed or stream.size == @received.size)
}

// Every draw begins with this. Some outcomes need more bits than others, so a draw that was cut off
// and then started afresh would favor those that need few.
pub inline fn Reader.check_usable(self) fails Dry {
  if @has_failed { fail Dry {} }
}

// Returns the next `count` bits, with the first of them highest.
internal inline fn Reader.read_bits(edit self, count: BitCount) -> u64 fails Dry | S.Failure {
  spec start = (old self).bits_used()

  proved require not @has_failed
  claim fails == @has_failed
  claim if succeeds { result < 1 << count and @bits_used() == start + count }
  claim every stream: List<Bool> {
    if @is_reading(stream) {
      (old self).is_reading(stream)
        and if succeeds {
          result == number_at(stream, start, count)
        } else {
          stream.size < start + count
        }
    }
  }

  if count <= @buffered { return @read_buffered(count) }

  var bits: u64 = 0, missing: BitCount = count
  while missing > @buffered {
    invariant missing <= count and bits < 1 << (count - missing)
    invariant @bits_used() == start + count - missing and not @has_failed
    invariant every stream: List<Bool> {
      if @is_reading(stream) {
        (old self).is_reading(stream) and bits == number_at(stream, start, count - missing)
      }
    }

    missing -= @buffered
    bits = @append_buffered(bits, count - missing - @buffered, @buffered)
    @fetch()
  }

  @append_buffered(bits, count - missing, missing)
}

// Reads up to and including the next one bit, and returns how many zeros came before it. If `limit`
// zeros come first, it stops after those.
internal inline fn Reader.count_zeros(edit self, limit: Size) -> Size fails Dry | S.Failure {
  spec start = (old self).bits_used()

  proved require not @has_failed
  claim fails == @has_failed
  claim if succeeds {
    result <= limit and @bits_used() == start + min(result + 1, limit)
  }

  claim every stream: List<Bool> {
    if @is_reading(stream) {
      (old self).is_reading(stream)
        and if succeeds {
          number_at(stream, start, @bits_used() - start) == Int(result < limit)
        } else {
          stream.size < start + limit and number_at(stream, start, stream.size - start) == 0
        }
    }
  }

  var zeros: Size = 0
  loop {
    decreases (limit - zeros, Int(@buffered == 0))
    invariant zeros <= limit and @bits_used() == start + zeros and not @has_failed
    invariant every stream: List<Bool> {
      if @is_reading(stream) {
        (old self).is_reading(stream) and number_at(stream, start, zeros) == 0
      }
    }

    run = min(@buffer.leading_zeros(), @buffered)
    if run >= limit - zeros {
      _ = @read_buffered(limit - zeros)
      prove every stream: List<Bool> {
        if @is_reading(stream) { number_at(stream, start, limit) == 0 }
      } by {
        number_splits(stream, start, zeros, limit - zeros)
      }

      return limit
    }

    if run < @buffered {
      _ = @read_buffered(run + 1)
      prove every stream: List<Bool> {
        if @is_reading(stream) { number_at(stream, start, zeros + run + 1) == 1 }
      } by {
        number_splits(stream, start, zeros, run + 1)
      }

      return zeros + run
    }

    zeros += run
    _ = @read_buffered(run)
    prove every stream: List<Bool> {
      if @is_reading(stream) { number_at(stream, start, zeros) == 0 }
    } by {
      number_splits(stream, start, zeros - run, run)
    }

    @fetch()
  }
}

// Reads `count` bits onto the end of `bits`, which has `width` of them so far.
inline fn Reader.append_buffered(edit self, bits: u64, width: BitCount, count: BitCount) -> u64 {
  spec start = (old self).bits_used() - width

  require count <= @buffered, width + count <= 64
  proved require bits < 1 << width
  claim result < 1 << (width + count)
  claim @has_taken(count, since: old self)
  claim every stream: List<Bool> {
    if @is_reading(stream) and bits == number_at(stream, start, width) {
      result == number_at(stream, start, width + count)
    }
  } by {
    number_splits(stream, start, width, count)
  }

  low = @read_buffered(count)
  proof if count < 64 { appends_digits(bits, width, low, count) }
  shift_left(bits, count) | low
}

inline fn Reader.read_buffered(edit self, count: BitCount) -> u64 {
  spec start = (old self).bits_used()

  require count <= @buffered
  claim result < 1 << count and result == shift_right(old @buffer, 64 - count)
  claim @has_taken(count, since: old self)
  claim every stream: List<Bool> {
    if @is_reading(stream) { result == number_at(stream, start, count) }
  } by {
    later_bits_are_ignored(@received, stream, start, count)
  }

  proof {
    number_splits(@received, start, count, @buffered - count)
    splits_word(
      @buffer,
      number_at(@received, start, count),
      count,
      number_at(@received, start + count, @buffered - count),
      @buffered - count,
    )
  }

  bits = shift_right(@buffer, 64 - count)
  @buffer = shift_left(@buffer, count)
  @buffered -= count
  bits
}

// Whether the only change is that `count` bits have left the buffer.
spec fn Reader.has_taken(self, count: Int, since: Reader<S>) -> Bool {
  @buffered == since.buffered - count
    and @received == since.received
    and @has_failed == since.has_failed
}

inline fn Reader.fetch(edit self) fails Dry | S.Failure {
  require @buffered == 0
  proved require not @has_failed
  claim fails == @has_failed
  claim @bits_used() == (old self).bits_used() and (old @received).is_prefix_of(@received)

  @has_failed = true  // This stays set if the source ends or fails.
  chunk = @source.next_chunk() else fail Dry {}
  @has_failed = false
  proof digits_read_back(@received, chunk.bits, chunk.count)
  @received = proof_only(@received + digits_of(chunk.bits, chunk.count))
  @buffer = chunk.bits <<% (64 - chunk.count)
  @buffered = chunk.count
  @fetched = @fetched.checked_add(chunk.count) else panic("a sampler can count only 2^63 bits")
}

// Unlike the operators, these two can shift by a whole word.
inline fn shift_left(word: u64, count: BitCount) -> u64 {
  if count == 64 { 0 } else { word <<% count }
}

inline fn shift_right(word: u64, count: BitCount) -> u64 {
  if count == 64 { 0 } else { word >> count }
}

proof fn splits_word(word: u64, high: Int, count: BitCount, low: Int, rest: BitCount) {
  require count + rest <= 64, 0 <= high < 1 << count, 0 <= low < 1 << rest
  require word == (high * (1 << rest) + low) << (64 - count - rest)
  claim shift_right(word, 64 - count) == high
  claim shift_left(word, count) == low << (64 - rest)
}
