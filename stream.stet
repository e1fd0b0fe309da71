// The words that claims use for a stream of bits. Nothing here is built into a program.

import big

// The number whose binary digits are the `count` bits from `at` on, with the first of them highest.
pub spec fn number_at(stream: [Bool], at: Int, count: Int) -> Int {
  claim result >= 0 and (count < 0 or result < 1 << count)

  if count <= 0 { return 0 }
  2 * number_at(stream, at, count - 1) + Int(stream.get(at + count - 1) == true)
}

// The number whose binary digits are those of `high`, and then the `count` bits from `at` on.
pub spec fn followed_by(high: Int, stream: [Bool], at: Int, count: Int) -> Int {
  high * (1 << max(count, 0)) + number_at(stream, at, count)
}

// A number's lowest `count` binary digits, with the highest of them first.
pub spec fn digits_of(number: Int, count: Int) -> [Bool] {
  claim result.size == max(count, 0)

  if count <= 0 { [] } else { digits_of(number / 2, count - 1) + [number % 2 == 1] }
}

pub proof fn number_splits(stream: [Bool], at: Int, first: Int, second: Int) {
  require first >= 0, second >= 0
  claim number_at(stream, at, first + second)
    == number_at(stream, at, first) * (1 << second) + number_at(stream, at + first, second)

  if second > 0 { number_splits(stream, at, first, second - 1) }
}

pub proof fn follows_in_two(high: Int, stream: [Bool], at: Int, first: Int, second: Int) {
  require first >= 0, second >= 0
  claim followed_by(high, stream, at, first + second)
    == followed_by(followed_by(high, stream, at, first), stream, at + first, second)

  number_splits(stream, at, first, second)
  shift_of_sum(first, second)
}

pub proof fn later_bits_are_ignored(stream: [Bool], longer: [Bool], at: Int, count: Int) {
  require stream.is_prefix_of(longer), at >= 0, at + count <= stream.size
  claim number_at(longer, at, count) == number_at(stream, at, count)

  if count > 0 { later_bits_are_ignored(stream, longer, at, count - 1) }
}

pub proof fn digits_read_back(before: [Bool], number: Int, count: Int) {
  require number >= 0, count >= 0
  decreases count
  claim number_at(before + digits_of(number, count), before.size, count) == number % (1 << count)

  if count > 0 {
    digits_read_back(before, number / 2, count - 1)
    later_bits_are_ignored(
      before + digits_of(number / 2, count - 1),
      before + digits_of(number, count),
      before.size,
      count - 1,
    )
  }
}

pub proof fn width_is_size(word: u64) {
  claim word.bit_width() == big.bit_size(word)

  if word > 0 { width_is_size(word / 2) }
}

// Joining two words' digits with a shift and an `or` is arithmetic, if there's room for them all.
pub proof fn appends_digits(high: u64, width: Int, low: u64, count: Int) {
  require 0 <= width, 0 <= count < 64, width + count <= 64, high < 1 << width, low < 1 << count
  claim (high <<% count) | low == high * (1 << count) + low
  claim high <<% count == high << count and (high <<% count) | low < 1 << (width + count)
}

pub proof fn size_bounds(number: Int) {
  require number >= 0
  claim number < 1 << big.bit_size(number)
  claim number == 0 or 1 << (big.bit_size(number) - 1) <= number

  if number > 0 { size_bounds(number / 2) }
}

// The package big writes powers of two in its own way.
pub proof fn power_is_shift(exponent: Int) {
  require exponent >= 0
  claim big.power(2, exponent) == 1 << exponent

  if exponent > 0 { power_is_shift(exponent - 1) }
}
