import big { Nat }
import fairdraw { ByteSource, Dry, Sampler, TooFewEntries, Urn, Weights }
import random
import ./census { census }
import ./helpers {
  Bigs, Followed, Limbs, Wholes, big_with_a_one, bits_of_words, eight_bytes, following_a_boundary,
  nat, seeded_bits, total_of,
}
import ./script { Script, on_bytes, playing }

fn weights_of(urn: Urn) -> List<Nat> { List.filled_by(urn.size(), at => urn.weight(at)) }

// An index is taken modulo the size.
type Step = set(u8, Int) | set_big(u8, Limbs) | clear(u8) | add(Int) | add_big(Limbs)
type Steps = List<Step> where it.size <= 40

// Makes one change to an urn, and to the plain list that it should match.
fn change(edit urn: Urn, edit weights: List<Nat>, step: Step) {
  match step {
    :add(weight) if weight < 0 => expect urn.add(weight) fails :negative(weights.size)
    :add(weight) => {
      urn.add(weight)
      weights.push(nat(weight))
    }
    :add_big(limbs) => {
      urn.add_big(Nat.from_limbs(limbs))
      weights.push(Nat.from_limbs(limbs))
    }
    _ if weights.is_empty() => {}
    :set(at, weight) if weight < 0 =>
      expect urn.set(at % weights.size, weight) fails :negative(at % weights.size)
    :set(at, weight) => {
      urn.set(at % weights.size, weight)
      weights[at % weights.size] = nat(weight)
    }
    :set_big(at, limbs) => {
      urn.set_big(at % weights.size, Nat.from_limbs(limbs))
      weights[at % weights.size] = Nat.from_limbs(limbs)
    }
    :clear(at) => {
      urn.set(at % weights.size, 0)
      weights[at % weights.size] = nat(0)
    }
  }
}

fn expect_to_hold(urn: Urn, weights: [Nat]) {
  expect weights_of(urn) == weights
  expect urn.total() == total_of(weights)
  expect urn.count_above_zero() == weights.count(weight => weight != nat(0))
}

test "an urn reads as a plain list would after any changes" (start: Wholes, steps: Steps) {
  var urn = Urn.new(start.map(weight => Int(weight))), weights = start.map(weight => nat(weight))
  expect_to_hold(urn, weights)
  for step in steps {
    change(edit urn, edit weights, step)
    expect_to_hold(urn, weights)
  }
}

test "an urn may be empty or all zero, but a negative weight is refused" {
  expect_to_hold(Urn.new([]), [])
  expect_to_hold(Urn.from_big([nat(0), nat(0)]), [nat(0), nat(0)])
  expect Urn.new([4, -1, -2]) fails :negative(1)
}

test "an urn's sum can outgrow a word between draws, and shrink again" {
  var urn = Urn.new([]), sampler = on_bytes(eight_bytes)
  for _ in 0..3 { urn.add(1) }
  expect sampler.draw(urn) == 1 and sampler.bits_used() == 3

  urn.set_big(0, nat(1).shl(200))
  urn.add_big(nat(1).shl(201))
  expect sampler.draw(urn) == 3 and sampler.bits_used() == 12

  urn.set(0, 0)
  urn.set(3, 0)
  expect sampler.draw(urn) == 1 and sampler.bits_used() == 18
  expect urn.set(1, -1) fails :negative(1)
  expect urn.total() == nat(2)
}

test "an urn with no weight above zero fails, takes no bits and leaves the sampler usable" {
  urn = each(Urn.new([]), Urn.new([0, 0, 0]))
  var sampler = on_bytes(eight_bytes)
  expect sampler.draw(urn) fails TooFewEntries { asked: 1, above_zero: 0 }
  expect sampler.bits(8) == 0x9a
}

test "the urn's own error says what was asked and what there is" {
  expect "{TooFewEntries { asked: 2, above_zero: 1 }}"
    == "the urn was asked for 2, but has 1 weight above zero"
}

// A sampler that draws from urns, and one on the same bits that makes a table for each draw.
type Twins { real: Sampler<Script>, by_hand: Sampler<Script> }

fn Twins.new(stream: [Bool]) -> Twins { Twins { real: playing(stream), by_hand: playing(stream) } }

// Returns false once they've both run dry.
fn Twins.expect_same_draw(edit self, urn: Urn, weights: [Nat]) -> Bool {
  table = Weights.from_big(weights) catch _ {
    expect @real.draw(urn) fails TooFewEntries { asked: 1, above_zero: 0 }
    return true
  }

  expected = @by_hand.choose(table) catch _ {
    expect @real.draw(urn) fails Dry {}
    return false
  }

  expect @real.draw(urn) == expected
  expect @real.bits_used() == @by_hand.bits_used()
  true
}

fn expect_same_draws(stream: [Bool], steps: [Step]) {
  var twins = Twins.new(stream), urn = Urn.new([]), weights = List<Nat>()
  for step in steps {
    change(edit urn, edit weights, step)
    for _ in 0..3 {
      if not twins.expect_same_draw(urn, weights) { return }
    }
  }
}

test "on fair bits, each draw is a new table's choice" (steps: Steps, seed: u64) {
  var generator = random.new(seed)
  expect_same_draws(seeded_bits(edit generator, words: 10), steps)
}

test "on lopsided bits, each draw is a new table's choice" (steps: Steps, words: List<u64>) {
  expect_same_draws(bits_of_words(words), steps)
}

test "on bits that follow a boundary, a draw is a new table's choice" (
  shares: Bigs,
  pick: u8,
  followed: Followed,
  tail: u64,
) {
  weights = big_with_a_one(shares)
  var twins = Twins.new(following_a_boundary(weights, pick, followed, tail))
  _ = twins.expect_same_draw(Urn.from_big(weights), weights)
}

// A table's size sets how many digits a seasoned sampler takes at once, and so its zeros count.
test "in a long run, each draw is a new table's choice" {
  size = each(2, 64, 65, 40_000)
  weights = List.filled_by(size, at => if at < size * 2 / 3 + 1 { 1 + at % 7 } else { 0 })
  (urn, table) = (Urn.new(weights), Weights.new(weights))
  var real = Sampler.new(random.new(9)), by_hand = Sampler.new(random.new(9))
  for _ in 0..70_000 { expect real.draw(urn) == by_hand.choose(table) }
  expect real.bits_used() == by_hand.bits_used()
}

test "winners leave the urn, until there are too few" {
  var urn = Urn.new([5, 0, 3, 2, 4]), sampler = on_bytes(eight_bytes)
  expect sampler.draw_winners(edit urn, 3) == [3, 0, 4] and sampler.bits_used() == 16
  expect_to_hold(urn, [0, 0, 3, 0, 0].map(nat))

  too_many = each(2, Int.max_value())
  expect sampler.draw_winners(edit urn, too_many) fails TooFewEntries {
    asked: too_many,
    above_zero: 1,
  }

  expect_to_hold(urn, [0, 0, 3, 0, 0].map(nat))

  expect sampler.draw_winners(edit urn, 1) == [2] and sampler.bits_used() == 16
  expect sampler.draw(urn) fails TooFewEntries { asked: 1, above_zero: 0 }
}

test "one byte is enough for one winner" {
  var urn = Urn.new([5, 0, 3, 2, 4]), sampler = Sampler.new(ByteSource.new([0x9a]))
  expect sampler.draw_winners(edit urn, 1) == [3] and sampler.bits_used() == 5
}

test "one byte isn't enough for four winners, and then every draw is dry" {
  var urn = Urn.new([5, 0, 3, 2, 4]), sampler = Sampler.new(ByteSource.new([0x9a]))
  for count in [4, 9, 0] {
    expect sampler.draw_winners(edit urn, count) fails Dry {}
    expect_to_hold(urn, [5, 0, 3, 2, 4].map(nat))
  }

  var nothing = List<Int>()
  expect sampler.shuffle(edit nothing) fails Dry {}
}

test "drawing no winners takes no bits" {
  var urn = each(Urn.new([]), Urn.new([0]), Urn.new([1, 2])), sampler = playing([])
  expect sampler.draw_winners(edit urn, 0).is_empty()
}

test "a raffle is one that's run by hand, or else runs dry where that does and changes nothing" (
  steps: Steps,
  seed: u64,
) {
  var generator = random.new(seed), urn = Urn.new([]), weights = List<Nat>()
  for step in steps { change(edit urn, edit weights, step) }
  stream = seeded_bits(edit generator, words: 3)
  count = generator.below(urn.count_above_zero() + 1)

  var twins = Twins.new(stream[..generator.below(stream.size)])
  var left = copy weights, winners = List<Size>()
  for _ in 0..count {
    winner = twins.by_hand.choose(Weights.from_big(left)) catch Dry(_) {
      expect twins.real.draw_winners(edit urn, count) fails Dry {}
      expect_to_hold(urn, weights)
      return
    }

    winners.push(winner)
    left[winner] = nat(0)
  }

  expect twins.real.draw_winners(edit urn, count) == winners
  expect twins.real.bits_used() == twins.by_hand.bits_used()
  expect_to_hold(urn, left)
  _ = twins.expect_same_draw(urn, left)
}

// The probability of each sequence of three winners, in 1/whole. Its code is their digits.
fn shares_of_three(weights: [Int], whole: Int) -> List<Int> {
  (n, total) = (weights.size, weights.sum())
  List.filled_by(n * n * n, code => {
    (a, b, c) = (code / (n * n), code / n % n, code % n)
    if a == b or a == c or b == c { return 0 }
    ways = total * (total - weights[a]) * (total - weights[a] - weights[b])
    weights[a] * weights[b] * weights[c] * whole / ways
  })
}

test "every sequence of winners has exactly its probability" {
  weights: List<Int> = each([5, 0, 3, 2, 4].list(), [1, 1, 1].list(), [1, 2, 3, 7].list())
  var factorial = 1
  for factor in 1..=weights.sum() { factorial *= factor }
  shares = shares_of_three(weights, factorial * 720)
  expect shares.sum() == factorial * 720  // So none of them was rounded.

  full = Urn.new(weights)
  n = weights.size
  found = census(n * n * n, 28, (edit sampler) => {
    var urn = copy full
    winners = sampler.draw_winners(edit urn, 3) catch TooFewEntries(_) { panic("there are three") }
    (winners[0] * n + winners[1]) * n + winners[2]
  })

  expect found.is_within_shares(shares)
  expect found.is_settled_to(10)
}
