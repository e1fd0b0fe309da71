import big { Nat }
import fairdraw { Dry, Sampler, Weights }
import random
import ./census { census }
import ./helpers { bits_of, nat }
import ./script { playing }

type Weight = Int where 0 <= it <= 1000
type SomeWeights = List<Weight> where it.size <= 12

test "every outcome has exactly its share" (drawn: SomeWeights) {
  shares = drawn.map(weight => Int(weight)) + [3, 0]
  weights = Weights.new(shares)
  found = census(shares.size, 60, (edit sampler) => sampler.choose(weights))
  expect found.is_within_shares(shares)
  expect found.is_settled_to(56)
}

test "choices that use leftovers are independent of the draws that left them" {
  shares: List<Int> = each([1, 2].list(), [5, 0, 2, 3].list(), [1, 1, 6].list())
  weights = Weights.new(shares)
  n = shares.size
  found = census(n * n * n * 3, 26, (edit sampler) => {
    ((sampler.choose(weights) * n + sampler.choose(weights)) * n + sampler.choose(weights)) * 3
      + sampler.below(3)
  })

  joint =
    shares.flat_map(a => shares.flat_map(b => shares.flat_map(c => List.filled(3, a * b * c))))
  expect found.is_within_shares(joint)
  expect found.is_settled_to(10)
}

test "a zero weight isn't chosen, even by bits that land right on it" {
  weights = Weights.new([0, 0, 1, 0, 0, 1, 0])
  (digits, outcome) = each(("0000", 2), ("0111", 2), ("1000", 5), ("1111", 5))
  var sampler = playing(bits_of(digits))
  expect sampler.choose(weights) == outcome
  expect sampler.bits_used() == 1
}

test "a certain outcome takes no bits" {
  weights = each(Weights.new([0, 7, 0]), Weights.from_big([nat(0), nat(7).shl(500)]))
  var sampler = playing([])
  for _ in 0..100 { expect sampler.choose(weights) == 1 }
}

test "a weight of one in 2^300 comes up for just its own bits" {
  half = nat(1).shl(299)
  weights = Weights.from_big([
    half,
    nat(0),
    nat(1),
    nat(0),
    half.checked_sub(nat(1)) else panic("it's large"),
  ])
  var exactly = playing([true] + List.filled(299, false))
  expect exactly.choose(weights) == 2
  var just_after = playing([true] + List.filled(298, false) + [true])
  expect just_after.choose(weights) == 4
  var unsettled = playing([true] + List.filled(298, false))
  expect unsettled.choose(weights) fails Dry {}
}

test "weights may add up to more than a word" {
  weights = Weights.new(List.filled(8, Int.max_value()))
  found = census(8, 3, (edit sampler) => sampler.choose(weights))
  expect found.counts == List.filled(8, 1)
}

test "scaling the weights doesn't change the draws" (drawn: SomeWeights, seed: u64) {
  shares = drawn.map(weight => Int(weight)) + [1]
  factor = nat(3).pow(100)
  small = Weights.new(shares)
  large = Weights.from_big(shares.map(share => nat(share).mul(factor)))
  var one = Sampler.new(random.new(seed)), other = Sampler.new(random.new(seed))
  for _ in 0..50 { expect one.choose(small) == other.choose(large) }
}

test "weights that give no probabilities are refused" {
  expect Weights.new([]) fails :all_zero
  expect Weights.new([0, 0]) fails :all_zero
  expect Weights.new([4, -1, -2]) fails :negative(1)
  expect Weights.from_big([]) fails :all_zero
  expect Weights.from_big([nat(0)]) fails :all_zero
}

test "a table with no weight above zero says so" {
  var words = ""
  _ = Weights.new(List.filled(each(0, 2), 0)) catch failure { words = "{failure}" }
  expect words == "no weight is above zero"
}
