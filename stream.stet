// The words that claims use for a stream of bits. Nothing here is built into a program.

import big

// The number whose binary digits are the `count` bits from `at` on, with the first of them highest.
pub spec fn number_at(stream: [Bool], at: Int, count: Int) -> Int {
  claim result >= 0 and (count < 0 or result < 1 << count)

  if count <= 0 { return 0 }
  2 * number_at(stream, at, count - 1) + Int(stream.get(at + count - 1) == true)
}

// A number's lowest `count` binary digits, with the highest of them first.
pub spec fn digits_of(number: Int, count: Int) -> [Bool] {
  claim result.size == max(count, 0)

  if count <= 0 { [] } else { digits_of(number / 2, count - 1) + [number % 2 == 1] }
}

pub proof fn number_splits(stream: [Bool], at: Int, first: Int, second: Int) {
  require first >= 0, second >= 0
  claim number_at(stream, at, first + second)
    == number_at(stream, at, first) * (1 << second) + number_at(stream, at + first, second)

  if second > 0 { number_splits(stream, at, first, second - 1) }
}

pub proof fn later_bits_are_ignored(stream: [Bool], longer: [Bool], at: Int, count: Int) {
  require stream.is_prefix_of(longer), at >= 0, at + count <= stream.size
  claim number_at(longer, at, count) == number_at(stream, at, count)

  if count > 0 { later_bits_are_ignored(stream, longer, at, count - 1) }
}

pub proof fn digits_read_back(before: [Bool], number: Int, count: Int) {
  require number >= 0, count >= 0
  decreases count
  claim number_at(before + digits_of(number, count), before.size, count) == number % (1 << count)

  if count > 0 {
    digits_read_back(before, number / 2, count - 1)
    later_bits_are_ignored(
      before + digits_of(number / 2, count - 1),
      before + digits_of(number, count),
      before.size,
      count - 1,
    )
    big.division_by_product(number, 2, 1 << (count - 1))
  }
}

pub proof fn width_is_size(word: u64) {
  claim word.bit_width() == big.bit_size(word)

  if word > 0 { width_is_size(word / 2) }
}

// Joining two words' digits with a shift and an `or` is arithmetic, if there's room for them all.
pub proof fn appends_digits(high: u64, width: Int, low: u64, count: Int) {
  require 0 <= width, 0 <= count < 64, width + count <= 64, high < 1 << width, low < 1 << count
  claim (high <<% count) | low == high * (1 << count) + low
  claim high <<% count == high << count and (high <<% count) | low < 1 << (width + count)
}
