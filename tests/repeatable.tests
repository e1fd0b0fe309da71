import big { Nat }
import fairdraw { Sampler, Weights }
import random

// People keep seeds and files of bits, so a change that alters these draws would break their runs.
test "the same bits give the draws that they always have" {
  var sampler = Sampler.new(random.new(2027)), draws = ""
  weights = Weights.new([5, 0, 3, 2])
  for _ in 0..20 {
    draws.add("{sampler.below(6)}{sampler.choose(weights)}{Int(sampler.chance(2, 7))}")
  }

  expect draws == "430201430300030000231321430531521530521420130100300220200420"
  expect sampler.below(Int.max_value()) == 2305339209647922139
  expect sampler.below_big(Nat.from_u64(10).pow(30)).decimal() == "484699678870748440161478216796"
  expect sampler.float() == 0.5311630999473592
  expect sampler.bits_used() == 336
}

test "the same bits give the floats between two ends that they always have" {
  var sampler = Sampler.new(random.new(2027))
  expect sampler.float_between(-10.0, 35.0) == 23.64796181389057
  expect sampler.float_between(0.7, 1.3) == 0.993235774869153
  expect sampler.float_between(-1e300, -1e-300) == -2.7903324674300573e299
}
