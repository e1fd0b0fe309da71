// How many bits the draws use, beside the information in their outcomes, which is the least that
// any method could use.

import big { Nat }
import fairdraw { ByteSource, Dry, Sampler, Weights }
import random
import ./census { census }
import ./script { Script }

fn surprise(probability: F64) -> F64 { -probability.log2() }

// Returns the average number of bits that a sampler's first draw reads.
fn mean_bits(draw: fn(edit Sampler<Script>) -> Int fails Dry) -> F64 {
  depth = 50
  found = census(depth + 1, depth, (edit sampler) => {
    _ = draw(edit sampler)
    sampler.bits_used()
  })

  var sum = 0.0
  for bits, count in found.counts { sum += F64(bits) * F64(count) }
  sum / F64(1 << depth)
}

test "a lone event takes two bits on average, however long its odds are" {
  denominator = Nat.from_u64(10).pow(1000)
  numerator = Nat.from_u64(7).pow(1183)
  mean = mean_bits((edit sampler) => Int(sampler.chance_big(numerator, denominator)))
  expect (mean - 2.0).abs() < 1e-9
}

test "a lone roll of a die takes 11/3 bits on average, which is the least possible" {
  expect (mean_bits((edit sampler) => sampler.below(6)) - 11.0 / 3.0).abs() < 1e-9
}

test "a lone choice takes less than three bits more than its entropy" {
  shares: List<Int> =
    each([1, 2, 3, 4].list(), [1_000_000].list() + List.filled(99, 1), List.filled(37, 1))
  weights = Weights.new(shares)
  var entropy = 0.0
  for share in shares {
    probability = F64(share) / F64(shares.sum())
    entropy += probability * surprise(probability)
  }

  expect mean_bits((edit sampler) => sampler.choose(weights)) < entropy + 3.0
}

test "32 bytes, which could hold 99 dice, give more than 92 on average" {
  var generator = random.new(3), dice = 0
  for _ in 0..200 {
    var sampler = Sampler.new(ByteSource.new(generator.bytes(32)))
    loop {
      _ = sampler.below(6) catch _ { break }
      dice += 1
    }
  }

  expect dice > 92 * 200
}

type Kind = die | rare_event | choice | wide

// The excess depends on the bits, so this pins one seed. Others go up to about 230 (README.md).
test "for one seed, 100,000 small draws use under 150 bits more than their outcomes' information" {
  kinds: List<Kind> =
    each([Kind.die].list(), [Kind.rare_event].list(), [Kind.choice].list(), Kind.all.list())
  shares: List<Int> = [70, 0, 20, 9, 1]
  weights = Weights.new(shares)
  var sampler = Sampler.new(random.new(5)), information = 0.0
  for at in 0..100_000 {
    information += surprise(match kinds[at % kinds.size] {
      :die => {
        _ = sampler.below(6)
        1.0 / 6.0
      }
      :rare_event => if sampler.chance(1, 1000) { 0.001 } else { 0.999 }
      :choice => F64(shares[sampler.choose(weights)]) / 100.0
      :wide => {
        _ = sampler.below(1_000_000_000_000_000_000)
        1e-18
      }
    })
  }

  expect 0.0 <= F64(sampler.bits_used()) - information < 150.0
}

// Returns how many more bits 100,000 choices use than the information in their outcomes.
fn excess_of_choices(shares: [Int], seed: u64) -> F64 {
  weights = Weights.new(shares)
  total = F64(shares.sum())
  var sampler = Sampler.new(random.new(seed)), information = 0.0
  for _ in 0..100_000 {
    information += surprise(F64(shares[sampler.choose(weights)]) / total)
  }

  F64(sampler.bits_used()) - information
}

// Until it has made about √n draws, a sampler's first digits are too few to settle a choice among n
// weights. Those choices read on a bit at a time, and save nothing.
test "100,000 choices among n weights use under 300 + 6√n bits more than their information" {
  count = each(4, 100, 1000, 10_000, 100_000, 1_000_000)
  shares = each(
    List.filled(count, 1),
    List.filled_by(count, at => at + 1),
    List.filled_by(count, at => 1_000_000_000_000 / (at + 1)),
  )

  expect 0.0 <= excess_of_choices(shares, seed: 1) < 300.0 + 6.0 * F64(count).sqrt()
}

// The narrow ranges cross a power of two, so that one end's gap is half of the other's.
test "100,000 floats between two ends use under 150 bits more than their information" {
  step = F64.epsilon() / 2.0
  (low, high) = each(
    (-10.0, 35.0),
    (0.1, 0.7),
    (0.7, 1.3),
    (1e-300, 1000.0),
    (1.0, 1.0 + 6.0 * step),
    (1.0 - step, 1.0 + 2.0 * step),
    (-1.0 - 4.0 * step, -1.0 + 3.0 * step),
  )

  var sampler = Sampler.new(random.new(5)), information = 0.0
  for _ in 0..100_000 {
    drawn = sampler.float_between(low, high)
    information += surprise((drawn.nextafter(high) - drawn) / (high - low))
  }

  expect 0.0 <= F64(sampler.bits_used()) - information < 150.0
}
