// Keeps the randomness that draws leave over, as one number that's uniform below `range`.
//
// Everything rests on that number being independent of every answer given so far. Each step here
// keeps it so, by being one-to-one: it splits a uniform number into two independent ones, or joins
// two into one. The idea is from Draper and Saad, "Efficient Online Random Sampling via Randomness
// Recycling".

import ./reader { Reader }
import ./source { Dry, Source }

const max_reserve = 24

// The most bits that one draw may take from the pool, so that they and the reserve fit in a word.
pub const max_width = 63 - max_reserve

// The reserve stops growing after this many draws, so no more are counted.
const max_draws = 1 << (max_reserve - 1)

type Width = Int where 0 <= it <= max_width
type Reserve = Int where 0 <= it <= max_reserve
type DrawCount = Int where 0 <= it <= max_draws

pub type Pool { value: u64 = 0, range: u64 = 1, draws: DrawCount = 0 }
  claim @value < @range

pub fn Pool.new() -> Pool { Pool {} }

// Returns how many bits the next draw keeps in the pool beyond those that it needs. Each one halves
// the chance that the draw has to start again, which is when randomness is lost. But they're read
// before they're needed, so there are none at first, and one more each time the draws double.
inline fn Pool.reserve(self) -> Reserve { @draws.bit_width() }

// Takes out a uniform number below `limit`, and keeps the rest.
pub inline fn Pool.draw_below<S: Source>(edit self, limit: u64, edit reader: Reader<S>) -> u64
    fails Dry | S.Failure {
  require 1 <= limit <= 1 << max_width
  proved require not reader.has_failed
  claim fails == reader.has_failed
  claim if succeeds { result < limit }

  @draw((limit - 1).bit_width(), edit reader, number => (number / limit, number % limit))
}

// Returns how many digits the next draw should take at once, to pick among 2^width outcomes. With
// as many to spare as the reserve, they seldom fail to settle it. A first draw takes none, and so
// reads no more than it needs.
pub inline fn Pool.digits_to_draw(self, width: Size) -> Width {
  min(@reserve() + min(width, @reserve()), max_width)
}

// The same as `draw_below` for a limit of 2^count, but with no division.
pub inline fn Pool.draw_digits<S: Source>(edit self, count: Width, edit reader: Reader<S>) -> u64
    fails Dry | S.Failure {
  proved require not reader.has_failed
  claim fails == reader.has_failed
  claim if succeeds { result < 1 << count }

  mask = (u64(1) << count) - 1
  @draw(count, edit reader, number => (number >> count, number & mask))
}

// `divide` gives a number's quotient and remainder by the limit, which is at most 2^width.
inline fn Pool.draw<S: Source>(
  edit self,
  width: Width,
  edit reader: Reader<S>,
  divide: fn(u64) -> (u64, u64),
) -> u64 fails Dry | S.Failure {
  reserve = @reserve()
  @draws = min(@draws + 1, max_draws)
  loop {
    // A draw that runs short reads a second reserve, so that the next few needn't read at all.
    if @range >> (width + reserve) == 0 { @fill(min(width + 2 * reserve, 63), edit reader) }

    // The range is some whole runs, each as long as the limit, and then a partial run.
    (runs, partial) = divide(@range)
    (run, place) = divide(@value)
    if run < runs {
      (@value, @range) = (run, runs)
      return place
    }

    // The partial run would favor low answers. But the value is uniform within it, so keep that.
    (@value, @range) = (place, partial)
  }
}

// Adds the part of a draw that its answer didn't reveal, which has to be uniform below `range`.
// There's room, so long as that's no more than the draw took out.
pub inline fn Pool.put_back(edit self, value: u64, range: u64) {
  require value < range

  (@value, @range) = (@value * range + value, @range * range)
}

// Appends as few bits as it takes to make the range at least 2^width.
fn Pool.fill<S: Source>(edit self, width: Int, edit reader: Reader<S>) fails Dry | S.Failure {
  require 0 <= width <= 63, @range >> width == 0
  proved require not reader.has_failed
  claim fails == reader.has_failed

  count = width + 1 - @range.bit_width()
  bits = reader.read_bits(count)
  (@value, @range) = ((@value << count) | bits, @range << count)
}
