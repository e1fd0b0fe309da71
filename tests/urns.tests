import big { Nat }
import fairdraw { ByteSource, Dry, Sampler, TooFewEntries, Urn, Weights }
import random
import ./plain { nat }
import ./script { Script, bits_of_words, playing }

type Whole = Int where it >= 0
type Wholes = List<Whole> where it.size <= 9
type Limbs = List<u64> where it.size <= 3

fn on_eight_bytes() -> Sampler<ByteSource> {
  Sampler.new(ByteSource.new([0x9a, 0xbc, 0xde, 0xf0, 0x12, 0x34, 0x56, 0x78]))
}

fn weights_of(urn: Urn) -> List<Nat> { List.filled_by(urn.size(), at => urn.weight(at)) }

// An index is taken modulo the size.
type Step = set(u8, Int) | set_big(u8, Limbs) | clear(u8) | add(Int) | add_big(Limbs)
type Steps = List<Step> where it.size <= 40

// Makes one change to an urn, and to the plain list that it should match.
fn change(edit urn: Urn, edit weights: List<Nat>, step: Step) {
  match step {
    :add(weight) if weight < 0 => expect urn.add(weight) fails :negative(weights.size)
    :add(weight) => {
      urn.add(weight)
      weights.push(nat(weight))
    }
    :add_big(limbs) => {
      urn.add_big(Nat.from_limbs(limbs))
      weights.push(Nat.from_limbs(limbs))
    }
    _ if weights.is_empty() => {}
    :set(at, weight) if weight < 0 =>
      expect urn.set(at % weights.size, weight) fails :negative(at % weights.size)
    :set(at, weight) => {
      urn.set(at % weights.size, weight)
      weights[at % weights.size] = nat(weight)
    }
    :set_big(at, limbs) => {
      urn.set_big(at % weights.size, Nat.from_limbs(limbs))
      weights[at % weights.size] = Nat.from_limbs(limbs)
    }
    :clear(at) => {
      urn.set(at % weights.size, 0)
      weights[at % weights.size] = nat(0)
    }
  }
}

fn sum_of(weights: [Nat]) -> Nat {
  var sum = nat(0)
  for weight in weights { sum = sum.add(weight) }
  sum
}

fn expect_to_hold(urn: Urn, weights: [Nat]) {
  expect weights_of(urn) == weights
  expect urn.total() == sum_of(weights)
  expect urn.count_above_zero() == weights.count(weight => weight != nat(0))
}

test "an urn reads as a plain list would after any changes" (start: Wholes, steps: Steps) {
  var urn = Urn.new(start.map(weight => Int(weight))), weights = start.map(weight => nat(weight))
  expect_to_hold(urn, weights)
  for step in steps {
    change(edit urn, edit weights, step)
    expect_to_hold(urn, weights)
  }
}

test "an urn may be empty or all zero, but a negative weight is refused" {
  expect_to_hold(Urn.new([]), [])
  expect_to_hold(Urn.from_big([nat(0), nat(0)]), [nat(0), nat(0)])
  expect Urn.new([4, -1, -2]) fails :negative(1)
}

test "an urn's sum can outgrow a word between draws, and shrink again" {
  var urn = Urn.new([]), sampler = on_eight_bytes()
  for _ in 0..3 { urn.add(1) }
  expect sampler.draw(urn) == 1 and sampler.bits_used() == 3

  urn.set_big(0, nat(1).shl(200))
  urn.add_big(nat(1).shl(201))
  expect sampler.draw(urn) == 3 and sampler.bits_used() == 12

  urn.set(0, 0)
  urn.set(3, 0)
  expect sampler.draw(urn) == 1 and sampler.bits_used() == 18
  expect urn.set(1, -1) fails :negative(1)
  expect urn.total() == nat(2)
}

test "an urn with no weight above zero fails, takes no bits and leaves the sampler usable" {
  urn = each(Urn.new([]), Urn.new([0, 0, 0]))
  var sampler = on_eight_bytes()
  expect sampler.draw(urn) fails TooFewEntries { asked: 1, above_zero: 0 }
  expect sampler.bits(8) == 0x9a
}

test "the urn's own error says what was asked and what there is" {
  expect "{TooFewEntries { asked: 2, above_zero: 1 }}"
    == "the urn was asked for 2, but has 1 weight above zero"
}

// A sampler that draws from urns, and one on the same bits that makes a table for each draw.
type Twins { real: Sampler<Script>, by_hand: Sampler<Script> }

fn Twins.new(stream: [Bool]) -> Twins { Twins { real: playing(stream), by_hand: playing(stream) } }

// Returns false once they've both run dry.
fn Twins.expect_same_draw(edit self, urn: Urn, weights: [Nat]) -> Bool {
  table = Weights.from_big(weights) catch _ {
    expect @real.draw(urn) fails TooFewEntries { asked: 1, above_zero: 0 }
    return true
  }

  expected = @by_hand.choose(table) catch _ {
    expect @real.draw(urn) fails Dry {}
    return false
  }

  expect @real.draw(urn) == expected
  expect @real.bits_used() == @by_hand.bits_used()
  true
}

fn expect_same_draws(stream: [Bool], steps: [Step]) {
  var twins = Twins.new(stream), urn = Urn.new([]), weights = List<Nat>()
  for step in steps {
    change(edit urn, edit weights, step)
    for _ in 0..3 {
      if not twins.expect_same_draw(urn, weights) { return }
    }
  }
}

test "on fair bits, each draw is a new table's choice" (steps: Steps, seed: u64) {
  var generator = random.new(seed)
  expect_same_draws(bits_of_words(List.filled_by(10, _ => generator.next())), steps)
}

test "on lopsided bits, each draw is a new table's choice" (steps: Steps, words: List<u64>) {
  expect_same_draws(bits_of_words(words), steps)
}

type Bigs = List<Limbs> where it.size <= 9
type Followed = Int where 0 <= it <= 260

test "on bits that follow a boundary, a draw is a new table's choice" (
  shares: Bigs,
  pick: u8,
  followed: Followed,
  tail: u64,
) {
  weights = [nat(1)] + shares.map(share => Nat.from_limbs(share))
  part = sum_of(weights[..pick % weights.size])
  digits = part.shl(followed).div_rem(sum_of(weights))?.quotient else panic("the total isn't zero")
  stream = List.filled_by(followed, at => digits.has_bit(followed - 1 - at))
  var twins = Twins.new(stream + bits_of_words([tail]))
  _ = twins.expect_same_draw(Urn.from_big(weights), weights)
}

// A table's size sets how many digits a seasoned sampler takes at once, and so its zeros count.
test "in a long run, each draw is a new table's choice" {
  size = each(2, 64, 65, 40_000)
  weights = List.filled_by(size, at => if at < size * 2 / 3 + 1 { 1 + at % 7 } else { 0 })
  (urn, table) = (Urn.new(weights), Weights.new(weights))
  var real = Sampler.new(random.new(9)), by_hand = Sampler.new(random.new(9))
  for _ in 0..70_000 { expect real.draw(urn) == by_hand.choose(table) }
  expect real.bits_used() == by_hand.bits_used()
}
