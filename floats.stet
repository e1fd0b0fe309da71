// Draws a uniform real number, and rounds it down to a double. doubles.stet explains ranks, gaps
// and cells.

import ./doubles { Doubles, double_of, fraction_bits, narrow }
import ./integers { below }
import ./model { Drawn, float_in_range, float_tries, is_gap_above, is_short_of_a_double, rank_of }
import ./odds { Odds, decide }
import ./pool { Pool }
import ./reader { Reader }
import ./source { Source }
import ./stream { number_at, number_splits }
import ./types { Dry }

// A number that has this many zeros after its binary point is subnormal, and has no leading one.
const subnormal_zeros = 1022

// Returns a double in [0, 1).
internal inline fn from_0_to_1<S: Source>(edit reader: Reader<S>) -> F64 fails Dry | S.Failure {
  spec start = (old reader).bits_used()

  proved require not reader.has_failed
  claim fails == reader.has_failed
  claim if succeeds { 0.0 <= result < 1.0 }
  claim every stream: List<Bool> {
    if reader.is_reading(stream) {
      (old reader).is_reading(stream)
        and if succeeds {
          is_gap_above(result.bits(), stream, start, reader.bits_used())
        } else {
          is_short_of_a_double(stream, start)
        }
    }
  }

  // The stream is the real number's binary digits, so its leading zeros give the exponent.
  zeros = reader.count_zeros(subnormal_zeros)
  prove every stream: List<Bool> {
    if reader.is_reading(stream) and stream.size < reader.bits_used() + fraction_bits {
      is_short_of_a_double(stream, start)
    }
  } by {
    short_fraction_is_short(stream, start, zeros)
  }

  fraction = reader.read_bits(fraction_bits)
  bits = (u64(subnormal_zeros - zeros) << fraction_bits) | fraction
  prove bits == (1022 - zeros) * (1 << 52) + fraction
  prove every stream: List<Bool> {
    if reader.is_reading(stream) { is_gap_above(bits, stream, start, reader.bits_used()) }
  } by {
    digits_make_a_double(stream, start, zeros, fraction)
  }

  F64.from_bits(bits)
}

// Returns a double from `low` up to but not including `high`.
internal inline fn between<S: Source>(
  low: F64,
  high: F64,
  edit pool: Pool,
  edit reader: Reader<S>,
) -> F64 fails Dry | S.Failure {
  spec before = (old pool).state(old reader)
  spec lowest = rank_of(low)
  spec highest = rank_of(high) - 1

  require low.is_finite(), high.is_finite(), low < high
  proved require not reader.has_failed
  claim fails == reader.has_failed
  claim if succeeds { low <= result < high and result.bits() != 1 << 63 }
  claim every stream: List<Bool> {
    if reader.is_reading(stream) {
      (old reader).is_reading(stream)
        and float_in_range(stream, before, lowest, highest)
          == if succeeds {
            Drawn { answer: rank_of(result), after: pool.state(reader) }
          } else {
            none
          }
    }
  }

  var range = Doubles.between(low, high)

  // Trying again wastes bits, and half a cell can be a quarter of a narrow range's tries.
  if range.lone_half() is some(end) {
    odds = Odds.small(1, u64(2 * range.cell_count() - 1))
    if decide(odds, edit pool, edit reader) { return double_of(end) }
    range = range.without(end)
  }

  loop {
    decreases reader.bits_to_go()
    invariant not reader.has_failed
    invariant every stream: List<Bool> {
      if reader.is_reading(stream) {
        (old reader).is_reading(stream)
          and float_in_range(stream, before, lowest, highest)
            == float_tries(stream, pool.state(reader), range.lowest, range.highest)
      }
    }

    cell = range.first_cell() + below(range.cell_count(), edit pool, edit reader)
    rank = narrow(cell, range.scale(), edit reader)

    // The cell at the end that's nearer 0 may still stick out, if there are over 2^51 of them.
    if range.has(rank) { return double_of(rank) }
  }
}

proof fn digits_make_a_double(stream: [Bool], start: Int, zeros: Int, fraction: Int) {
  spec lead = min(zeros + 1, 1022)
  spec bits = (1022 - zeros) * (1 << 52) + fraction

  require 0 <= zeros <= 1022, start + lead + 52 <= stream.size
  require number_at(stream, start, lead) == Int(zeros < 1022)
  require number_at(stream, start + lead, 52) == fraction

  claim is_gap_above(bits, stream, start, start + lead + 52)

  number_splits(stream, start, lead, 52)
}

proof fn short_fraction_is_short(stream: [Bool], start: Int, zeros: Int) {
  spec lead = min(zeros + 1, 1022)

  require 0 <= zeros <= 1022, start + lead <= stream.size < start + lead + 52
  require number_at(stream, start, lead) <= 1

  claim is_short_of_a_double(stream, start)

  number_splits(stream, start, lead, stream.size - start - lead)
}
