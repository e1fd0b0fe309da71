// Reads the stream as a real number from 0 to 1, and rounds it down to a double. doubles.stet is
// for a float between other ends.

import ./doubles { fraction_bits }
import ./model { is_gap_above, is_short_of_a_double }
import ./reader { Reader }
import ./source { Source }
import ./stream { number_at, number_splits }
import ./types { Dry }

// A number that has this many zeros after its binary point is subnormal, and has no leading one.
const subnormal_zeros = 1022

// Returns a double in [0, 1).
internal inline fn from_0_to_1<S: Source>(edit reader: Reader<S>) -> F64 fails Dry | S.Failure {
  spec start = (old reader).bits_used()

  proved require not reader.has_failed
  claim fails == reader.has_failed
  claim if succeeds { 0.0 <= result < 1.0 }
  claim every stream: List<Bool> {
    if reader.is_reading(stream) {
      (old reader).is_reading(stream)
        and if succeeds {
          is_gap_above(result.bits(), stream, start, reader.bits_used())
        } else {
          is_short_of_a_double(stream, start)
        }
    }
  }

  // The stream is the real number's binary digits, so its leading zeros give the exponent.
  zeros = reader.count_zeros(subnormal_zeros)
  prove every stream: List<Bool> {
    if reader.is_reading(stream) and stream.size < reader.bits_used() + fraction_bits {
      is_short_of_a_double(stream, start)
    }
  } by {
    short_fraction_is_short(stream, start, zeros)
  }

  fraction = reader.read_bits(fraction_bits)
  bits = (u64(subnormal_zeros - zeros) << fraction_bits) | fraction
  prove bits == (1022 - zeros) * (1 << 52) + fraction
  prove every stream: List<Bool> {
    if reader.is_reading(stream) { is_gap_above(bits, stream, start, reader.bits_used()) }
  } by {
    digits_make_a_double(stream, start, zeros, fraction)
  }

  F64.from_bits(bits)
}

proof fn digits_make_a_double(stream: [Bool], start: Int, zeros: Int, fraction: Int) {
  spec lead = min(zeros + 1, 1022)
  spec bits = (1022 - zeros) * (1 << 52) + fraction

  require 0 <= zeros <= 1022, start + lead + 52 <= stream.size
  require number_at(stream, start, lead) == Int(zeros < 1022)
  require number_at(stream, start + lead, 52) == fraction

  claim is_gap_above(bits, stream, start, start + lead + 52)

  number_splits(stream, start, lead, 52)
}

proof fn short_fraction_is_short(stream: [Bool], start: Int, zeros: Int) {
  spec lead = min(zeros + 1, 1022)

  require 0 <= zeros <= 1022, start + lead <= stream.size < start + lead + 52
  require number_at(stream, start, lead) <= 1

  claim is_short_of_a_double(stream, start)

  number_splits(stream, start, lead, stream.size - start - lead)
}
