import fairdraw { Dry }
import ./helpers { bits_of, bits_of_words, ones, zeros }
import ./script { ChunkSize, playing }

// Adds up the digits' place values. It's exact for digits that fit in a double.
fn binary_fraction(digits: [Bool]) -> F64 {
  var sum = 0.0, place = 1.0
  for digit in digits {
    place /= 2.0
    if digit { sum += place }
  }

  sum
}

test "the ends of the range can come up" {
  tiniest = F64.from_bits(1)
  expect float_of(zeros(1074)) == 0.0
  expect float_of(zeros(1073) + ones(1)) == tiniest
  expect float_of(zeros(1022) + ones(52)) == 2.2250738585072014e-308 - tiniest
  expect float_of(zeros(1021) + ones(1) + zeros(52)) == 2.2250738585072014e-308
  expect float_of(bits_of("11") + zeros(51)) == 0.75
  expect float_of(ones(200)) == 1.0 - F64.epsilon() / 2.0
}

fn float_of(digits: [Bool]) -> F64 {
  var sampler = playing(digits)
  sampler.float()
}

test "at every exponent, a float is the stream's digits, cut off where a double ends" (
  tail: u64,
  chunk_size: ChunkSize,
) {
  for leading_zeros in 0..=1080 {
    stream = zeros(leading_zeros) + ones(1) + bits_of_words([tail])
    needed = min(leading_zeros + 53, 1074)
    var sampler = playing(stream, chunk_size)
    expect sampler.float() == binary_fraction(stream[..needed])
    expect sampler.bits_used() == needed
  }
}

test "a float that's short of even one bit is an error" {
  stream = each(ones(52), zeros(70) + ones(52), zeros(1021), zeros(1073), zeros(0))
  var sampler = playing(stream)
  expect sampler.float() fails Dry {}
}
