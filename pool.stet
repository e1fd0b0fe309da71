// Keeps the randomness that draws leave over, as one number that's uniform below `range`.
//
// Everything rests on that number being independent of every answer given so far. Each step here
// keeps it so, by being one-to-one: it splits a uniform number into two independent ones, or joins
// two into one. The idea is from Draper and Saad, "Efficient Online Random Sampling via Randomness
// Recycling".

import big { bit_size }
import ./model { Drawn, State, bits_to_add, first_depth, from_pool, tries }
import ./reader { Reader }
import ./source { Source }
import ./stream { appends_digits, followed_by, width_is_size }
import ./types { Dry }

const max_reserve = 24

// The most bits that one draw may take from the pool, so that they and the reserve fit in a word.
pub const max_width = 63 - max_reserve

// The reserve stops growing after this many draws, so no more are counted.
const max_draws = 1 << (max_reserve - 1)

type Width = Int where 0 <= it <= max_width
type Reserve = Int where 0 <= it <= max_reserve
type DrawCount = Int where 0 <= it <= max_draws

pub type Pool { value: u64 = 0, range: u64 = 1, draws: DrawCount = 0 }
  claim @value < @range

pub fn Pool.new() -> Pool { Pool {} }

// The model's view of a pool and the reader that feeds it.
pub spec fn Pool.state<S: Source>(self, reader: Reader<S>) -> State {
  State { at: reader.bits_used(), value: @value, range: @range, draws: @draws }
}

// Whether a number below `range` can be put back. If this called `u64.max_value()`, a careful
// program that has a Map, as any deal does, would have to assume that it returns, and lose all its
// bounds.
pub spec fn Pool.can_put_back(self, range: Int) -> Bool { @range * range < 1 << 64 }

// Returns how many bits the next draw keeps in the pool beyond those that it needs. Each one halves
// the chance that the draw has to start again, which is when randomness is lost. But they're read
// before they're needed, so there are none at first, and one more each time the draws double.
inline fn Pool.reserve(self) -> Reserve { @draws.bit_width() }

// Takes out a uniform number below `limit`, and keeps the rest.
internal inline fn Pool.draw_below<S: Source>(edit self, limit: u64, edit reader: Reader<S>) -> u64
    fails Dry | S.Failure {
  require 1 <= limit <= 1 << max_width
  proved require not reader.has_failed
  claim fails == reader.has_failed
  claim if succeeds {
    result < limit and reader.bits_used() >= (old reader).bits_used()
  }

  claim every stream: List<Bool> {
    if reader.is_reading(stream) {
      (old reader).is_reading(stream)
        and from_pool(stream, (old self).state(old reader), limit)
          == if succeeds { Drawn { answer: result, after: @state(reader) } } else { none }
    }
  }

  proof width_is_size(limit - 1)
  @draw(limit, (limit - 1).bit_width(), edit reader, by_shifting: false)
}

// Returns how many digits the next draw should take at once, to pick among 2^width outcomes. With
// as many to spare as the reserve, they seldom fail to settle it. A first draw takes none, and so
// reads no more than it needs.
pub inline fn Pool.digits_to_draw(self, width: Size) -> Width {
  claim every outcomes: Size {
    if width == bit_size(outcomes - 1) { result == first_depth(@draws, outcomes) }
  }

  proof width_is_size(u64(@draws))
  min(@reserve() + min(width, @reserve()), max_width)
}

// The same as `draw_below` for a limit of 2^count, but with no division.
internal inline fn Pool.draw_digits<S: Source>(
  edit self,
  count: Width,
  edit reader: Reader<S>,
) -> u64 fails Dry | S.Failure {
  proved require not reader.has_failed
  claim fails == reader.has_failed
  claim if succeeds { result < 1 << count and @can_put_back(1 << count) }
  claim every stream: List<Bool> {
    if reader.is_reading(stream) {
      (old reader).is_reading(stream)
        and from_pool(stream, (old self).state(old reader), 1 << count)
          == if succeeds { Drawn { answer: result, after: @state(reader) } } else { none }
    }
  }

  @draw(u64(1) << count, count, edit reader, by_shifting: true)
}

// The limit is at most 2^width. `by_shifting` is a constant in each caller, so it costs no test.
inline fn Pool.draw<S: Source>(
  edit self,
  limit: u64,
  width: Width,
  edit reader: Reader<S>,
  by_shifting: Bool,
) -> u64 fails Dry | S.Failure {
  spec before = (old self).state(old reader)

  proved require 1 <= limit <= 1 << max_width, width == bit_size(limit - 1)
  proved require if by_shifting { limit == 1 << width }
  proved require not reader.has_failed
  claim fails == reader.has_failed
  claim if succeeds {
    result < limit and @can_put_back(limit) and reader.bits_used() >= before.at
  }

  claim every stream: List<Bool> {
    if reader.is_reading(stream) {
      (old reader).is_reading(stream)
        and from_pool(stream, before, limit)
          == if succeeds { Drawn { answer: result, after: @state(reader) } } else { none }
    }
  }

  proof width_is_size(u64(@draws))
  reserve = @reserve()
  @draws = min(@draws + 1, max_draws)
  loop {
    decreases (reader.bits_to_go(), @range)
    invariant every stream: List<Bool> {
      if reader.is_reading(stream) {
        (old reader).is_reading(stream)
          and from_pool(stream, before, limit) == tries(stream, @state(reader), limit, reserve)
      }
    }

    spec start = @state(reader)
    spec added = bits_to_add(@range, limit, reserve)
    prove added
      == if @range >> (width + reserve) == 0 {
        min(width + 2 * reserve, 63) + 1 - @range.bit_width()
      } else {
        0
      }

    // A draw that runs short reads a second reserve, so that the next few needn't read at all.
    if @range >> (width + reserve) == 0 { @fill(min(width + 2 * reserve, 63), edit reader) }

    // The range is some whole runs, each as long as the limit, and then a partial run.
    (runs, partial) = divide(@range, limit, width, by_shifting)
    (run, place) = divide(@value, limit, width, by_shifting)

    // This is why `put_back` has room for as much as the draw took out.
    prove runs * limit <= @range
    prove reader.bits_used() == start.at + added and @range == start.range * (1 << added)
    prove every stream: List<Bool> {
      if reader.is_reading(stream) { @value == followed_by(start.value, stream, start.at, added) }
    }

    if run < runs {
      (@value, @range) = (run, runs)
      return place
    }

    // The partial run would favor low answers. But the value is uniform within it, so keep that.
    (@value, @range) = (place, partial)
  }
}

// Returns a number's quotient and remainder by the limit.
inline fn divide(number: u64, limit: u64, width: Width, by_shifting: Bool) -> (u64, u64) {
  proved require limit >= 1, if by_shifting { limit == 1 << width }
  claim result == (number / limit, number % limit)

  if by_shifting { return (number >> width, number & (limit - 1)) }
  (number / limit, number % limit)
}

// Adds the part of a draw that its answer didn't reveal, which has to be uniform below `range`.
internal inline fn Pool.put_back(edit self, value: u64, range: u64) {
  require value < range
  proved require @can_put_back(range)
  claim never panics
  claim @value == old @value * range + value and @range == old @range * range
  claim @draws == old @draws

  (@value, @range) = (@value * range + value, @range * range)
}

// Appends as few bits as it takes to make the range at least 2^width.
fn Pool.fill<S: Source>(edit self, width: Int, edit reader: Reader<S>) fails Dry | S.Failure {
  spec start = (old reader).bits_used()
  spec added = width + 1 - (old @range).bit_width()

  require 0 <= width <= 63, @range >> width == 0
  proved require not reader.has_failed
  claim fails == reader.has_failed
  claim @draws == old @draws
  claim if succeeds {
    reader.bits_used() == start + added and @range == old @range * (1 << added)
  }

  claim every stream: List<Bool> {
    if reader.is_reading(stream) {
      (old reader).is_reading(stream)
        and if succeeds {
          @value == followed_by(old @value, stream, start, added)
        } else {
          stream.size < start + added
        }
    }
  }

  count = width + 1 - @range.bit_width()
  bits = reader.read_bits(count)
  proof appends_digits(@value, @range.bit_width(), bits, count)
  (@value, @range) = ((@value << count) | bits, @range << count)
}
