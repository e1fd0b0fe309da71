// Compares the sampler with the plain version, on mixtures of bits, integers, events, choices and
// floats. tests/shuffles.tests and tests/urns.tests compare the other draws with these.

import random
import ./pool { pool_after }
import ./tests/helpers {
  Bigs, BitCount, Followed, Limbs, Whole, Wholes, big_with_a_one, bits_of_words,
  following_a_boundary, nat, seeded_bits,
}
import ./tests/plain { OutOfBits, Plain }
import ./tests/script { ChunkSize, Script, playing }

type Doublings = Int where 0 <= it <= 26
type Finite = F64 where it.is_finite()

type Draw =
  | bits(BitCount)
  | below(Whole)
  | below_big(Limbs)
  | chance(Whole, Whole)
  | chance_big(Limbs, Limbs)
  | choose(Wholes)
  | choose_big(Bigs)
  | float
  | float_between(Finite, Finite)

type Draws = List<Draw> where it.size <= 24

// Returns a sampler with the reserve of one that has made `draws` draws.
fn seasoned(stream: [Bool], chunk_size: ChunkSize, draws: Size) -> Sampler<Script> {
  var sampler = playing(stream, chunk_size)
  sampler.pool = pool_after(draws)
  sampler
}

// Each draw's numbers are adjusted to make it a valid one, and its answer is written as text.
fn real_answer(edit sampler: Sampler<Script>, draw: Draw) -> Text {
  match draw {
    :bits(count) => "{sampler.bits(count)}"
    :below(limit) => "{sampler.below(max(limit, 1))}"
    :below_big(limit) => "{sampler.below_big(positive(limit))}"
    :chance(a, b) => "{sampler.chance(min(a, b), max(max(a, b), 1))}"
    :chance_big(a, b) =>
      "{sampler.chance_big(Nat.from_limbs(a), Nat.from_limbs(a).add(positive(b)))}"
    :choose(shares) => "{sampler.choose(Weights.new(with_a_one(shares)))}"
    :choose_big(shares) => "{sampler.choose(Weights.from_big(big_with_a_one(shares)))}"
    :float => "{sampler.float()}"
    :float_between(a, b) => {
      (low, high) = ends(a, b)
      "{sampler.float_between(low, high)}"
    }
  }
}

fn plain_answer(edit model: Plain, draw: Draw) -> Text {
  match draw {
    :bits(count) => "{model.append_bits(nat(0), count)}"
    :below(limit) => "{model.below(nat(max(limit, 1)))}"
    :below_big(limit) => "{model.below(positive(limit))}"
    :chance(a, b) => "{model.chance(nat(min(a, b)), nat(max(max(a, b), 1)))}"
    :chance_big(a, b) => "{model.chance(Nat.from_limbs(a), Nat.from_limbs(a).add(positive(b)))}"
    :choose(shares) => "{model.choose(with_a_one(shares).map(nat))}"
    :choose_big(shares) => "{model.choose(big_with_a_one(shares))}"
    :float => "{model.float()}"
    :float_between(a, b) => {
      (low, high) = ends(a, b)
      "{model.float_between(low, high)}"
    }
  }
}

fn ends(a: F64, b: F64) -> (F64, F64) {
  if a == b { (0.0, 1.0) } else { (min(a, b), max(a, b)) }
}

fn positive(limbs: [u64]) -> Nat { Nat.from_limbs(limbs).add(nat(1)) }
fn with_a_one(shares: [Whole]) -> List<Int> { shares.map(share => Int(share)) + [1, 0] }

// Expects the same answers and the same use of bits, and an error exactly when the bits run out.
// From then on, every draw has to fail.
fn expect_agreement(draws: [Draw], stream: [Bool], chunk_size: ChunkSize, earlier_draws: Size) {
  var sampler = seasoned(stream, chunk_size, earlier_draws)
  var model = Plain.new(copy stream, earlier_draws)
  for at, draw in draws {
    expected = plain_answer(edit model, draw) catch OutOfBits(_) {
      for later in draws[at..] { expect real_answer(edit sampler, later) fails Dry {} }
      return
    }

    expect real_answer(edit sampler, draw) == expected
    expect sampler.bits_used() == model.used
  }
}

test "it agrees with the plain version on fair bits, until they run out" (
  draws: Draws,
  seed: u64,
  chunk_size: ChunkSize,
  doublings: Doublings,
) {
  var generator = random.new(seed)
  stream = seeded_bits(edit generator, words: 30)
  expect_agreement(draws, stream[..generator.below(stream.size)], chunk_size, (1 << doublings) - 1)
}

// Generated words are often all zeros or all ones, which leads to restarts and long walks.
test "it agrees with the plain version on lopsided bits" (
  draws: Draws,
  words: List<u64>,
  chunk_size: ChunkSize,
  doublings: Doublings,
) {
  expect_agreement(draws, bits_of_words(words), chunk_size, (1 << doublings) - 1)
}

// Fair bits would all but never get past the digits that a table keeps, so these are made to.
test "it agrees with the plain version on bits that follow a boundary" (
  shares: Bigs,
  pick: u8,
  followed: Followed,
  tail: u64,
) {
  stream = following_a_boundary(big_with_a_one(shares), pick, followed, tail)
  expect_agreement([:choose_big(shares), :below(6)], stream, 64, 0)
}

test "it agrees with the plain version at the widest draws, with the full reserve" (seed: u64) {
  var generator = random.new(seed)
  stream = seeded_bits(edit generator, words: 12)
  widest: List<Draw> = [
    :below((1 << 39) - 1),
    :below((1 << 38) + 1),
    :below(1 << 39),
    :below((1 << 39) + 1),
    :below(Int.max_value()),
    :chance(Int.max_value() - 1, Int.max_value()),
    :below_big([1 << 63]),
    :choose([Int.max_value(), Int.max_value() - 1]),
    :choose([Int.max_value(), Int.max_value(), 1]),
  ]

  expect_agreement(widest, stream, 64, 1 << 30)
}

test "it agrees with the plain version on a table that takes the pool's widest draw" {
  shares = List.filled_by(33_000, at => at % 7)
  stream = bits_of_words([0x1234_5678_9abc_def0, 0x0fed_cba9_8765_4321, 0x5555_aaaa_3333_cccc])
  table = Weights.new(shares)
  var sampler = seasoned(stream, 64, 1 << 30), model = Plain.new(stream, 1 << 30)
  for _ in 0..3 {
    expect sampler.choose(table) == model.choose(shares.map(nat))
  }

  expect sampler.bits_used() == model.used
}

// The doubles at and beside some of the places where the gaps change their width or their sign.
fn awkward_ends() -> List<F64> {
  var found: List<F64> = [0.0, -0.0]
  for power in [
    F64.from_bits(2),
    F64.smallest_normal(),
    0.5,
    1.0,
    2.0,
    2.0.powi(64),
    2.0.powi(1023),
  ] {
    for bits in power.bits() - 1..=power.bits() + 1 {
      found.extend([F64.from_bits(bits), -F64.from_bits(bits)])
    }
  }

  found + [F64.max_value(), -F64.max_value()]
}

// A run of equal bits leads to the first or the last cell, which may stick out of the range.
test "it agrees with the plain version between any two awkward ends" {
  var generator = random.new(1)
  run = List.filled(each(0, 56, 130), each(false, true))
  for low in awkward_ends() {
    for high in awkward_ends().filter(end => end > low) {
      stream = run + seeded_bits(edit generator, words: 4)
      expect_agreement(
        [:float_between(low, high), :float_between(low, high), :below(6)],
        stream,
        64,
        0,
      )
    }
  }
}
