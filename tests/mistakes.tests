// A draw whose arguments give no probabilities has no right answer, so it has to panic.

import big { Nat }
import fairdraw { BadWeights, ByteSource, Dry, Sampler, TooFewEntries, Urn }
import random { Rng }
import sim
import tasks
import ./helpers { nat }
import ./script { on_bytes }

fn panics(draw: concurrent fn(edit Sampler<Rng>) fails Dry | BadWeights | TooFewEntries) -> Bool {
  sim.allow_panics(1)
  tasks.isolated(() => {
    var sampler = Sampler.new(random.new(1))
    draw(edit sampler)
  }) catch tasks.StopReport(_) {
    return true
  }

  false
}

test "odds that aren't from 0 to 1 panic" {
  (numerator, denominator) = each((4, 3), (-1, 3), (0, 0), (1, 0), (-1, -1))
  expect panics((edit sampler) => _ = sampler.chance(numerator, denominator))
}

test "big odds panic if they're above 1 by any amount, and not if they're 1" {
  denominator = each(nat(1), nat(3), nat(1).shl(64), nat(10).pow(100))
  numerator = denominator.add(each(nat(1), nat(1).shl(400)))
  expect panics((edit sampler) => _ = sampler.chance_big(numerator, denominator))
  expect not panics((edit sampler) => _ = sampler.chance_big(denominator, denominator))
}

test "big odds with a denominator of 0 panic" {
  numerator = nat(each(0, 1))
  expect panics((edit sampler) => _ = sampler.chance_big(numerator, Nat.zero()))
}

test "a limit below 1 panics" {
  limit = each(0, -1, Int.min_value())
  expect panics((edit sampler) => _ = sampler.below(limit))
  expect panics((edit sampler) => _ = sampler.below_big(Nat.zero()))
}

test "a count of bits that isn't from 0 to 64 panics" {
  count = each(-1, 65)
  expect panics((edit sampler) => _ = sampler.bits(count))
}

test "a float's ends panic unless the low one is less than the high one" {
  (low, high) = each((3.0, 3.0), (5.0, 2.0), (-0.0, 0.0), (0.0, -0.0), (-2.0, -5.0))
  expect panics((edit sampler) => _ = sampler.float_between(low, high))
}

test "a float's ends panic unless both are finite" {
  end = each(F64.infinity(), -F64.infinity(), F64.nan())
  expect panics((edit sampler) => _ = sampler.float_between(0.0, end))
  expect panics((edit sampler) => _ = sampler.float_between(end, 1.0))
}

test "a deal panics if its count is below 0 or above its limit" {
  (count, limit) = each((6, 5), (1, 0), (-1, 5), (-1, 0), (Int.max_value(), 5))
  expect panics((edit sampler) => _ = sampler.deal(count, limit))
  expect panics((edit sampler) => _ = sampler.deal_big(count, nat(limit)))
}

test "a deal of nothing panics if its limit is negative" {
  limit = each(-1, Int.min_value())
  expect panics((edit sampler) => _ = sampler.deal(0, limit))
}

// An urn of three has room for a fourth, which mustn't be in reach.
test "an index that isn't one of an urn's panics" {
  index = each(-1, 3, 4, Int.max_value())
  expect panics((edit _) => _ = Urn.new([1, 2, 3]).weight(index))
  expect panics((edit _) => {
    var urn = Urn.new([1, 2, 3])
    urn.set(index, 1)
  })

  expect panics((edit _) => {
    var urn = Urn.new([1, 2, 3])
    urn.set_big(index, nat(1))
  })
}

test "a negative count of winners panics" {
  count = each(-1, Int.min_value())
  expect panics((edit sampler) => {
    var urn = Urn.new([1, 2, 3])
    _ = sampler.draw_winners(edit urn, count)
  })
}

fn panics_when_dry(
  draw: concurrent fn(edit Sampler<ByteSource>) fails Dry | BadWeights | TooFewEntries,
) -> Bool {
  panics((edit _) => {
    var sampler = on_bytes([])
    expect sampler.bits(1) fails Dry {}
    draw(edit sampler)
  })
}

test "a mistake panics even if the sampler has run dry" {
  expect panics_when_dry((edit sampler) => _ = sampler.below(0))
  expect panics_when_dry((edit sampler) => _ = sampler.chance(4, 3))
  expect panics_when_dry((edit sampler) => _ = sampler.bits(65))
  expect panics_when_dry((edit sampler) => _ = sampler.float_between(5.0, 2.0))
  expect panics_when_dry((edit sampler) => _ = sampler.deal(6, 5))
  expect panics_when_dry((edit sampler) => _ = sampler.deal_big(6, nat(5)))
  expect panics_when_dry((edit sampler) => {
    var urn = Urn.new([1, 2])
    _ = sampler.draw_winners(edit urn, -1)
  })

  // A call that's no mistake only fails.
  expect panics_when_dry((edit sampler) => _ = sampler.below(1)) fails Dry {}
}
