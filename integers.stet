// Draws an integer below a limit.
//
// A *narrow* limit is one that the pool can take whole, which is up to 2^39. For a *wide* one, only
// the leading digits go through the pool, and the rest come straight from the source. That
// overshoots the limit less than once in 2^38 tries, and then the draw starts again.

import big { Nat, limbs_value }
import ./model { Drawn, high_limit, integer, narrow_integer, wide_integer }
import ./pool { Pool, max_width }
import ./reader { Reader }
import ./source { Source }
import ./stream { appends_digits, followed_by, follows_in_two, power_is_shift, width_is_size }
import ./types { Dry }

pub inline fn is_narrow(limit: Int) -> Bool { limit <= 1 << max_width }

// Returns an integer from 0 to `limit - 1`.
internal inline fn below<S: Source>(limit: Int, edit pool: Pool, edit reader: Reader<S>) -> Int
    fails Dry | S.Failure {
  spec before = (old pool).state(old reader)

  require limit >= 1
  proved require not reader.has_failed
  claim fails == reader.has_failed
  claim if succeeds { 0 <= result < limit and reader.bits_used() >= before.at }
  claim every stream: List<Bool> {
    if reader.is_reading(stream) {
      (old reader).is_reading(stream)
        and integer(stream, before, limit)
          == if succeeds { Drawn { answer: result, after: pool.state(reader) } } else { none }
    }
  }

  if is_narrow(limit) { return Int(below_narrow(u64(limit), edit pool, edit reader)) }
  below_wide(limit, edit pool, edit reader)
}

internal inline fn below_narrow<S: Source>(
  limit: u64,
  edit pool: Pool,
  edit reader: Reader<S>,
) -> u64 fails Dry | S.Failure {
  spec before = (old pool).state(old reader)

  require 1 <= limit <= 1 << max_width
  proved require not reader.has_failed
  claim fails == reader.has_failed
  claim if succeeds { result < limit and reader.bits_used() >= before.at }
  claim every stream: List<Bool> {
    if reader.is_reading(stream) {
      (old reader).is_reading(stream)
        and narrow_integer(stream, before, limit)
          == if succeeds { Drawn { answer: result, after: pool.state(reader) } } else { none }
    }
  }

  proof width_is_size(limit - 1)
  prove limit.is_power_of_two() == (limit == 1 << (limit - 1).bit_width())

  // A power of two leaves nothing over, so it has no need of the pool or its reserve.
  if limit.is_power_of_two() { return reader.read_bits(limit.trailing_zeros()) }
  pool.draw_below(limit, edit reader)
}

internal inline fn below_wide<S: Source>(limit: Int, edit pool: Pool, edit reader: Reader<S>) -> Int
    fails Dry | S.Failure {
  spec before = (old pool).state(old reader)

  proved require not reader.has_failed, limit > 1 << max_width
  claim fails == reader.has_failed
  claim if succeeds { 0 <= result < limit and reader.bits_used() >= before.at }
  claim every stream: List<Bool> {
    if reader.is_reading(stream) {
      (old reader).is_reading(stream)
        and wide_integer(stream, before, limit)
          == if succeeds { Drawn { answer: result, after: pool.state(reader) } } else { none }
    }
  }

  largest = u64(limit - 1)
  low_width = largest.bit_width() - max_width
  proof width_is_size(largest)
  prove low_width == model.low_width(limit) and (largest >> low_width) + 1 == high_limit(limit)
  loop {
    decreases reader.bits_to_go()
    invariant every stream: List<Bool> {
      if reader.is_reading(stream) {
        (old reader).is_reading(stream)
          and wide_integer(stream, before, limit) == wide_integer(stream, pool.state(reader), limit)
      }
    }

    high = below_narrow((largest >> low_width) + 1, edit pool, edit reader)
    low = reader.read_bits(low_width)
    proof appends_digits(high, max_width, low, low_width)
    drawn = (high << low_width) | low
    if drawn <= largest { return Int(drawn) }
  }
}

// The same as `below`, for a limit of any length. It doesn't share the loop of `below_wide`, which
// is quick because it makes no Nats.
internal fn below_big<S: Source>(limit: Nat, edit pool: Pool, edit reader: Reader<S>) -> Nat
    fails Dry | S.Failure {
  spec before = (old pool).state(old reader)

  proved require not reader.has_failed, limit.value() >= 1
  claim fails == reader.has_failed
  claim if succeeds { result.value() < limit.value() }
  claim every stream: List<Bool> {
    if reader.is_reading(stream) {
      (old reader).is_reading(stream)
        and integer(stream, before, limit.value())
          == if succeeds {
            Drawn { answer: result.value(), after: pool.state(reader) }
          } else {
            none
          }
    }
  }

  if limit.to_u64() is some(word) and Int.of(word) is some(small) {
    return Nat.from_u64(u64(below(small, edit pool, edit reader)))
  }

  largest = limit.checked_sub(Nat.from_u64(1)) else never
  low_width = largest.bit_length() - max_width
  prove low_width == model.low_width(limit.value())
  proof power_is_shift(low_width)
  prove largest.value() / (1 << low_width) + 1 == high_limit(limit.value())
  largest_high = largest.shr(low_width).to_u64() else never
  loop {
    decreases reader.bits_to_go()
    invariant every stream: List<Bool> {
      if reader.is_reading(stream) {
        (old reader).is_reading(stream)
          and wide_integer(stream, before, limit.value())
            == wide_integer(stream, pool.state(reader), limit.value())
      }
    }

    high = below_narrow(largest_high + 1, edit pool, edit reader)
    drawn = append_bits(high, low_width, edit reader)
    if drawn.compare(largest) <= 0 { return drawn }
  }
}

// Returns the number whose binary digits are those of `high`, and then the next `count` bits.
fn append_bits<S: Source>(high: u64, count: Size, edit reader: Reader<S>) -> Nat
    fails Dry | S.Failure {
  spec start = (old reader).bits_used()

  proved require not reader.has_failed
  claim fails == reader.has_failed
  claim if succeeds { reader.bits_used() == start + count }
  claim every stream: List<Bool> {
    if reader.is_reading(stream) {
      (old reader).is_reading(stream)
        and if succeeds {
          result.value() == followed_by(high, stream, start, count)
        } else {
          stream.size < start + count
        }
    }
  }

  whole = count / 64
  partial = count % 64
  var limbs = List.filled(whole + 2, u64(0))
  if partial > 0 { limbs[whole + 1] = high >> (64 - partial) }
  low = reader.read_bits(partial)
  limbs[whole] = (high <<% partial) | low
  proof spans_two_limbs(limbs[whole..], high, low, partial)
  for at in reverse 0..whole {
    spec taken = count - 64 * at

    invariant limbs.size == whole + 2
      and not reader.has_failed
      and reader.bits_used() == start + taken
    invariant every stream: List<Bool> {
      if reader.is_reading(stream) {
        (old reader).is_reading(stream)
          and limbs_value(limbs[at..]) == followed_by(high, stream, start, taken)
      }
    }

    limbs[at] = reader.read_bits(64)
    prove every stream: List<Bool> {
      followed_by(high, stream, start, count - 64 * at) == followed_by(
        followed_by(high, stream, start, count - 64 * at - 64),
        stream,
        start + count - 64 * at - 64,
        64,
      )
    } by {
      follows_in_two(high, stream, start, count - 64 * at - 64, 64)
    }
  }

  while limbs.last() == 0 {
    proof big.prefix_value_step(limbs, limbs.size - 1)
    _ = limbs.pop()
  }

  Nat { limbs }
}

proof fn spans_two_limbs(limbs: [u64], high: u64, low: u64, count: Int) {
  require 0 <= count < 64, low < 1 << count, limbs.size == 2
  require limbs[0] == (high <<% count) | low
  require limbs[1] == if count > 0 { high >> (64 - count) } else { 0 }
  claim limbs_value(limbs) == high * (1 << count) + low

  prove limbs_value(limbs) == limbs[1] * (1 << 64) + limbs[0]
}
