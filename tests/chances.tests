import big { Nat }
import fairdraw { ByteSource, Dry, Sampler, Weights }
import random
import ./census { census }
import ./helpers { bits_of, nat }
import ./script { playing }

data Fraction { numerator: Int, denominator: Int }
  where 0 <= numerator <= denominator, denominator >= 1

test "an event has exactly its odds" {
  for denominator in 1..=20 {
    for numerator in 0..=denominator {
      found = census(2, 60, (edit sampler) => Int(sampler.chance(numerator, denominator)))
      expect found.is_within_shares([denominator - numerator, numerator])
      expect found.is_settled_to(60)
    }
  }
}

test "events that use leftovers are independent of the draws that left them" {
  found = census(24, 30, (edit sampler) => {
    first = Int(sampler.chance(1, 3)) * 3 + sampler.below(3)
    (first * 2 + Int(sampler.chance(2, 7))) * 2 + Int(sampler.chance(9, 10))
  })

  joint = [2, 2, 2, 1, 1, 1].flat_map(a => [5, 2].flat_map(b => [a * b, a * b * 9].list()))
  expect found.is_within_shares(joint)
  expect found.is_settled_to(14)
}

test "a first draw reads up to the first bit that differs from the probability's digits" {
  // 1/3 is 0.010101… in binary. This goes well past the digits that a boundary keeps.
  third = bits_of("01".repeat(100))
  for depth, digit in third {
    var sampler = playing(third[..depth] + [not digit, true, true])
    expect sampler.chance(1, 3) == digit
    expect sampler.bits_used() == depth + 1
  }
}

test "odds that no float could tell apart are told apart" {
  // These are 1/2 and 1/2 + 2^-1000, and the bits lie between them.
  whole = nat(1).shl(1000)
  half = nat(1).shl(999)
  stream = [true] + List.filled(999, false)
  var even = playing(stream), better = playing(stream)
  expect not even.chance_big(half, whole)
  expect better.chance_big(half.add(nat(1)), whole)
}

test "bits that never leave the probability's digits run dry, and a retry is refused" {
  var sampler = Sampler.new(ByteSource.new(List.filled(1000, u8(0x55))))
  expect sampler.chance(1, 3) fails Dry {}
  expect sampler.chance(1, 3) fails Dry {}
}

test "impossible and certain events take no bits" {
  var sampler = playing([])
  expect not sampler.chance(0, 5) and sampler.chance(5, 5)
  expect not sampler.chance_big(nat(0), nat(9).pow(99))
  expect sampler.chance_big(nat(9).pow(99), nat(9).pow(99))
}

test "equal odds give the same draws in every form" (fractions: List<Fraction>, seed: u64) {
  var small = Sampler.new(random.new(seed)), large = Sampler.new(random.new(seed))
  var table = Sampler.new(random.new(seed))
  factor = nat(7).pow(50)
  for fraction in fractions {
    Fraction { numerator, denominator } = fraction
    weights = Weights.new([numerator, denominator - numerator])
    for _ in 0..10 {
      happens = small.chance(numerator, denominator)
      expect large.chance_big(nat(numerator).mul(factor), nat(denominator).mul(factor)) == happens
      expect (table.choose(weights) == 0) == happens
    }
  }
}
