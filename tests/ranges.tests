// Floats between two ends.

import fairdraw { ByteSource, Dry, Sampler }
import random
import ./census { census }
import ./helpers { bits_of, bits_of_words, eight_bytes, ones, seeded_bits, zeros }
import ./script { ChunkSize, on_bytes, playing }

const tiniest = F64.from_bits(1)

fn next_up(number: F64) -> F64 { number.nextafter(F64.infinity()) }
fn next_down(number: F64) -> F64 { number.nextafter(-F64.infinity()) }

test "from 0 or -0 to 1, eight known bytes give a known float" {
  var sampler = on_bytes(eight_bytes)
  expect sampler.float_between(each(0.0, -0.0), 1.0) == 0.6044444404708014
  expect sampler.bits_used() == 53
}

test "from 0 to 1, it replays a run of floats and dice" {
  var sampler = Sampler.new(random.new(1)), old_run = Sampler.new(random.new(1))
  for _ in 0..1000 {
    expect sampler.float_between(0.0, 1.0) == old_run.float()
    expect sampler.below(6) == old_run.below(6)
    expect sampler.bits_used() == old_run.bits_used()
  }
}

test "from 0 to 1, it's `float` at every exponent, and needs each bit that that does" (tail: u64) {
  for leading_zeros in 0..=1080 {
    stream = zeros(leading_zeros) + ones(1) + bits_of_words([tail])
    var sampler = playing(stream), old_run = playing(stream)
    expect sampler.float_between(0.0, 1.0).bits() == old_run.float().bits()
    expect sampler.bits_used() == old_run.bits_used()

    var short = playing(stream[..old_run.bits_used() - 1])
    expect short.float_between(0.0, 1.0) fails Dry {}
  }
}

test "equal bands of a range get equal shares" {
  (low, high, width, bands) = each(
    (-10.0, 35.0, 5.0, 9),
    (-8.0, -4.0, 1.0, 4),
    (-35.0, 0.0, 5.0, 7),
    (0.1, 0.7, 0.1, 6),
    (-F64.max_value(), F64.max_value(), F64.max_value(), 2),
  )

  edges = List.filled_by(bands - 1, at => low + F64(at + 1) * width)
  var sampler = Sampler.new(random.new(2)), counts = List.filled(bands, 0)
  for _ in 0..10_000 * bands {
    drawn = sampler.float_between(low, high)
    expect low <= drawn < high
    counts[edges.count(edge => drawn >= edge)] += 1
  }

  expect every count in counts { 9500 <= count <= 10_500 }
}

test "the draws are the same, whether the source gives one bit at a time or 64" {
  var generator = random.new(3)
  stream = seeded_bits(edit generator, words: 25)
  var by_bits = playing(stream, 1), by_words = playing(stream, 64)
  for _ in 0..10 {
    expect by_bits.float_between(0.5, 2.0) == by_words.float_between(0.5, 2.0)
  }
}

test "two bytes are too few, and then a die fails too" {
  var sampler = Sampler.new(ByteSource.new([0x9a, 0xbc]))
  expect sampler.float_between(-10.0, 35.0) fails Dry {}
  expect sampler.below(6) fails Dry {}
}

fn drawn_from(stream: [Bool], low: F64, high: F64) -> F64 {
  var sampler = playing(stream)
  sampler.float_between(low, high)
}

test "the low end can come up, and so can the double below the high end" {
  (low, high) = each((-8.0, -4.0), (-1.0, 1.0), (-1.0, 0.0), (-1.0, -0.0), (0.0, 1024.0))
  expect drawn_from(zeros(1100), low, high) == low
  expect drawn_from(ones(1100), low, high) == next_down(high)
}

test "the tiniest doubles can come up on both sides of 0, and a zero is never -0" {
  expect drawn_from(bits_of("1") + zeros(1074), -1.0, 1.0).bits() == 0
  expect drawn_from(bits_of("1") + zeros(1073) + ones(1), -1.0, 1.0) == tiniest
  expect drawn_from(bits_of("0") + ones(1074), -1.0, 1.0) == -tiniest
  expect drawn_from(zeros(1074), -0.0, 1.0).bits() == 0
}

// The first cell starts at 0, so a stream of zeros leads below the range.
test "a try that's outside the range is dropped, and never moved to an end" {
  var sampler = playing(zeros(1074) + bits_of("1") + zeros(52))
  expect sampler.float_between(tiniest, 1.0) == 0.5

  var mirrored = playing(ones(1074) + bits_of("0") + ones(52))
  expect mirrored.float_between(-1.0, -tiniest) == next_down(-0.5)
}

test "a range of one double takes no bits" {
  low = each(0.0, -tiniest, next_down(1.0), 1.0, -1.0, -F64.max_value(), next_down(F64.max_value()))
  var sampler = playing([])
  expect sampler.float_between(low, next_up(low)).bits() == low.bits()
}

// The gaps change their width at each power of two, except at the smallest normal double.
test "each double of a narrow range has exactly its gap's share" {
  middle = each(0.0, 1.0, 1.5, F64.smallest_normal(), 2.0 * F64.smallest_normal(), 2.0.powi(1023))
  var doubles: List<F64> = [middle * each(1.0, -1.0)]
  for _ in 0..each(0..4) { doubles.insert(0, next_down(doubles[0])) }
  for _ in 0..each(1..4) { doubles.push(next_up(doubles[doubles.size - 1])) }

  count = doubles.size - 1
  gaps = List.filled_by(count, at => doubles[at + 1] - doubles[at])
  narrowest = gaps.min() else panic("there's a gap")
  found = census(count, 16, (edit sampler) => {
    doubles[..count].find(sampler.float_between(doubles[0], doubles[count]))
      else panic("it's out of range")
  })

  expect found.is_within_shares(gaps.map(gap => if gap == narrowest { 1 } else { 2 }))
  expect found.is_settled_to(6)
}

test "whatever the ends and the bits are, an answer is in range and isn't -0" (
  a: F64,
  b: F64,
  words: List<u64>,
  chunk_size: ChunkSize,
) {
  if not a.is_finite() or not b.is_finite() or a == b { return }

  var sampler = playing(bits_of_words(words), chunk_size)
  for _ in 0..4 {
    drawn = sampler.float_between(min(a, b), max(a, b)) catch Dry(_) { return }
    expect min(a, b) <= drawn < max(a, b) and drawn.bits() != 1 << 63
  }
}
