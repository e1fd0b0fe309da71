import big { Nat }
import fairdraw { ByteSource, Dry, Sampler }
import random
import ./helpers { Limit, bits_of }
import ./script { playing }

fn power_of_two(exponent: Size) -> Nat { Nat.from_u64(1).shl(exponent) }

test "a limit that fits in an Int gives the same draws either way" (
  limits: List<Limit>,
  seed: u64,
) {
  var small = Sampler.new(random.new(seed)), large = Sampler.new(random.new(seed))
  for limit in limits {
    expect large.below_big(Nat.from_u64(u64(limit))).to_u64() == u64(small.below(limit))
  }
}

test "below a power of two, the integer is the stream's next bits" (seed: u64) {
  var generator = random.new(seed)
  bytes = generator.bytes(40)
  for width in 0..=320 {
    var sampler = Sampler.new(ByteSource.new(bytes))
    expect sampler.below_big(power_of_two(width)) == Nat.from_bytes(bytes).shr(320 - width)
    expect sampler.bits_used() == width
  }
}

test "the largest integer can come up, and the limit itself starts the draw again" {
  width = each(63, 64, 65, 102, 103, 104, 128, 500)
  limit = power_of_two(width).add(Nat.from_u64(5))
  largest = power_of_two(width).add(Nat.from_u64(4))
  var fits = playing(bits_of(largest.to_radix(2)))
  expect fits.below_big(limit) == largest

  // The second try reads two bits more than the first, which stay in the pool.
  var overshoots = playing(bits_of(limit.to_radix(2)) + List.filled(width + 2, false) + [true])
  expect overshoots.below_big(limit) == Nat.from_u64(1)
}

test "a huge integer that's short of even one bit is an error" {
  var sampler = playing(List.filled(999, false))
  expect sampler.below_big(power_of_two(1000)) fails Dry {}
}

test "each third of a huge range comes up about as often" {
  third = power_of_two(200)
  limit = third.mul(Nat.from_u64(3))
  var sampler = Sampler.new(random.new(1)), counts = [0; 3]
  for _ in 0..3000 {
    counts[Int(sampler.below_big(limit).shr(200).to_u64() else panic("it's small"))] += 1
  }

  // Four standard deviations. Taking 202 bits modulo the limit would give 1500, 750 and 750.
  expect counts.all(count => (count - 1000).abs() < 104)
}
