import big { Nat }
import fairdraw { ByteSource, Dry, Sampler, Urn, Weights }
import random
import ./helpers { eight_bytes }
import ./script { on_bytes }

// People keep seeds and files of bits, so a change that alters these draws would break their runs.
test "the same bits give the draws that they always have" {
  var sampler = Sampler.new(random.new(2027)), draws = ""
  weights = Weights.new([5, 0, 3, 2])
  for _ in 0..20 {
    draws.add("{sampler.below(6)}{sampler.choose(weights)}{Int(sampler.chance(2, 7))}")
  }

  expect draws == "430201430300030000231321430531521530521420130100300220200420"
  expect sampler.below(Int.max_value()) == 2305339209647922139
  expect sampler.below_big(Nat.from_u64(10).pow(30)).decimal() == "484699678870748440161478216796"
  expect sampler.float() == 0.5311630999473592
  expect sampler.bits_used() == 336
}

test "the same bits give the floats between two ends that they always have" {
  var sampler = Sampler.new(random.new(2027))
  expect sampler.float_between(-10.0, 35.0) == 23.64796181389057
  expect sampler.float_between(0.7, 1.3) == 0.993235774869153
  expect sampler.float_between(-1e300, -1e-300) == -2.7903324674300573e299
}

fn on_32_bytes() -> Sampler<ByteSource> {
  on_bytes(eight_bytes + eight_bytes + eight_bytes + eight_bytes)
}

test "known bytes give a known run of different kinds of draw" {
  var sampler = on_32_bytes(), names = ["ann", "bob", "cy", "di", "ed"], urn = Urn.new([5, 0, 3, 2])
  expect sampler.below(6) == 4
  sampler.shuffle(edit names)
  expect names == ["bob", "di", "ed", "ann", "cy"]
  expect not sampler.chance(2, 7)
  expect sampler.deal(3, 1_000_000) == [518_082, 223_682, 117_133]
  expect sampler.draw_winners(edit urn, 2) == [2, 3]
  expect sampler.float_between(-10.0, 35.0) == 22.875555555555554
  expect sampler.below(6) == 1
  expect sampler.bits_used() == 137
}

test "known bytes give a known deal below 10^30" {
  var sampler = on_32_bytes()
  expect sampler.deal_big(2, Nat.from_u64(10).pow(30)).map(number => number.decimal())
    == ["766224357767427745399274598145", "698616330792446350653744865899"]
  expect sampler.bits_used() == 202
}

test "one known byte picks between the two doubles that meet at 1" {
  (byte, expected, used) = each((0x40, 0.9999999999999999, 4), (0x60, 1.0, 3))
  var sampler = on_bytes([u8(byte)])
  expect sampler.float_between(0.9999999999999999, 1.0000000000000002) == expected
  expect sampler.bits_used() == used
}

fn one_of_three_largest(edit sampler: Sampler<ByteSource>, from_urn: Bool) -> Size {
  weights = List.filled(3, Int.max_value())
  if from_urn { sampler.draw(Urn.new(weights)) } else { sampler.choose(Weights.new(weights)) }
}

test "after 80 digits of 1/3, a table and an urn stop at the first bit that differs" {
  (last, expected, used) = each((0x00, 0, 82), (0xff, 1, 81))
  var sampler = on_bytes(List.filled(10, u8(0x55)) + [u8(last)])
  expect one_of_three_largest(edit sampler, from_urn: each(false, true)) == expected
  expect sampler.bits_used() == used
}

test "with only 80 digits of 1/3, a table and an urn use them all and run dry" {
  var sampler = on_bytes(List.filled(10, u8(0x55)))
  expect one_of_three_largest(edit sampler, from_urn: each(false, true)) fails Dry {}
  expect sampler.bits_used() == 80
}

test "two samplers that are given one source each use the same bits" {
  source = ByteSource.new(eight_bytes)
  var one = Sampler.new(source), other = Sampler.new(source)
  expect one.deal(3, 52) == [38, 23, 25]
  expect other.deal(3, 52) == [38, 23, 25]
}
