import fairdraw { ByteSource, Dry, Sampler }
import random
import ./census { census }
import ./helpers { Limit, bits_of, bits_of_words }
import ./script { playing }

test "every integer below a limit has exactly its share" {
  limit = each(1..=40)
  found = census(limit, 48, (edit sampler) => sampler.below(limit))
  expect found.is_within_shares(List.filled(limit, 1))
  expect found.is_settled_to(40)
}

test "draws that use leftovers are independent of the draws that left them" {
  (a, b, c) = each((3, 3, 3), (5, 3, 7), (6, 4, 5), (9, 1, 6))
  found = census(a * b * c, 40, (edit sampler) => {
    (sampler.below(a) * b + sampler.below(b)) * c + sampler.below(c)
  })

  expect found.is_within_shares(List.filled(a * b * c, 1))
  expect found.is_settled_to(24)
}

test "wherever the source ends, the integers that finish are still equally likely" {
  for depth in 0..=14 {
    found = census(15, depth, (edit sampler) => sampler.below(3) * 5 + sampler.below(5))
    expect found.counts.all(count => count == found.counts[0])
  }
}

test "an integer is below its limit" (limits: List<Limit>, seed: u64) {
  var sampler = Sampler.new(random.new(seed))
  for limit in limits + [Int.max_value(), (1 << 39) - 1, (1 << 39) + 1] {
    expect 0 <= sampler.below(limit) < limit
  }
}

test "a wide draw that overshoots its limit starts again" {
  // Just above 2^40, a try is 39 bits through the pool and then 2 more. The second try also reads
  // 2 bits that stay in the pool.
  high = bits_of_words([1 << 38])[25..]
  limit = (1 << 40) + 2
  var fits = playing(high + bits_of("01"))
  expect fits.below(limit) == limit - 1
  var overshoots = playing(high + bits_of("10") + List.filled(41, false) + bits_of("11"))
  expect overshoots.below(limit) == 3
}

test "powers of two use every last bit of a source" {
  var sampler = Sampler.new(ByteSource.new([0xa5, 0x0f]))
  expect sampler.below(1) == 0
  expect sampler.below(2) == 1
  expect sampler.below(128) == 0x25
  expect sampler.below(256) == 0x0f
  expect sampler.below(2) fails Dry {}
}

test "a source that's stuck on ones runs dry, and gives no answer" {
  var sampler = Sampler.new(ByteSource.new(List.filled(1000, u8(0xff))))
  expect sampler.below(each(3, 6, 1_000_000_007, Int.max_value())) fails Dry {}
}
