// Makes every public call of the package, including those that draw nothing, and relies on each
// draw's bounds. test/public_calls.sh fails if a call is missing. It's proved, and never run.

must only panic explicitly

import big { Nat }
import me/fairdraw {
  BadWeights, ByteSource, Chunk, Dry, Sampler, Source, TooFewEntries, Urn, Weights,
}
import random

pub data Unplugged {}

// It may wait, end, fail or hand over anything at all.
type Device {}

Device is Source {
  fn next_chunk(edit self) -> Chunk? fails Unplugged {
    while Random.below(2) == 0 {}
    if Random.below(1000) == 0 { fail Unplugged {} }
    bytes = Random.bytes(Random.below(1000) + 1)
    Chunk { bits: try bytes.be64(0), count: 1 + Random.below(64) }
  }
}

// A table that's made elsewhere is known by its `values()`.
fn pick<S: Source>(edit sampler: Sampler<S>, table: Weights, prizes: [Int]) -> Int {
  proved require table.values().size == prizes.size

  prizes[sampler.choose(table)]
}

// Each `never` has to be proved unreachable.
fn draw_numbers_and_choices<S: Source>(
  take source: S,
  count: Int,
  limit: Int,
  shares: [Int],
  big_shares: [Nat],
) {
  require 0 <= count <= 64, limit >= 1

  var sampler = Sampler.new(source)
  _ = sampler.chance(1, limit)
  _ = sampler.chance_big(Nat.from_u64(1), Nat.from_u64(u64(limit)))
  _ = sampler.float()
  _ = sampler.bits_used()

  if sampler.bits(count) >= i128(1) << count { never }

  drawn = sampler.below(limit)
  if drawn < 0 or drawn >= limit { never }

  if shares[sampler.choose(Weights.new(shares))] == 0 { never }
  _ = pick(edit sampler, Weights.new(shares), shares)

  big_limit = big_shares[sampler.choose(Weights.from_big(big_shares))]
  if big_limit.is_zero() { never }
  if sampler.below_big(big_limit).compare(big_limit) >= 0 { never }
}

fn draw_between<S: Source>(take source: S, low: F64, high: F64) {
  if not (low.is_finite() and high.is_finite() and low < high) { return }

  var sampler = Sampler.new(source)
  drawn = sampler.float_between(low, high)
  if not (low <= drawn < high) { never }
}

fn deal_each<S: Source>(take source: S, count: Int, limit: Int, big_limit: Nat, words: [Text]) {
  require 0 <= count <= limit

  var sampler = Sampler.new(source), names = copy words
  size = names.size
  sampler.shuffle(edit names)
  if names.size != size { never }

  dealt = sampler.deal(count, limit)
  if dealt.size != count { never }
  for number in dealt {
    if number < 0 or number >= limit { never }
  }

  big_dealt = sampler.deal_big(count, big_limit)
  if big_dealt.size != count { never }
  for number in big_dealt {
    if number.compare(big_limit) >= 0 { never }
  }
}

// An urn that's made elsewhere is known by its `size()`.
fn raffle<S: Source>(edit sampler: Sampler<S>, edit urn: Urn, count: Int, prizes: [Int]) {
  require count >= 0, urn.size() == prizes.size

  _ = prizes[sampler.draw(urn)]
  if urn.count_above_zero() > 0 { _ = prizes[sampler.draw(urn)] }
  winners = sampler.draw_winners(edit urn, count) catch _ {
    if urn.size() != prizes.size { never }
    return
  }

  if winners.size != count or urn.size() != prizes.size { never }
  for winner in winners { _ = (prizes[winner], urn.weight(winner)) }
}

fn raffle_each<S: Source>(take source: S, count: Int, shares: [Int], big_shares: [Nat]) {
  require count >= 0

  var sampler = Sampler.new(source), urn = Urn.new(shares), big_urn = Urn.from_big(big_shares)
  raffle(edit sampler, edit urn, count, shares)

  big_urn.add(1)
  big_urn.add_big(big_urn.total())
  big_urn.set(0, 1)
  big_urn.set_big(1, Nat.zero())
  if sampler.draw(big_urn) >= big_shares.size + 2 { never }
}

fn draw_with_any_arguments<S: Source + Copy>(source: S, words: [Text]) {
  shares = words.map(word => word.to_int() else 0)
  big_shares = shares.map(share => Nat.from_u64(u64.wrap(share)).shl(Random.below(1000)))
  draw_numbers_and_choices(
    source,
    Random.below(65),
    1 + Random.below(Int.max_value()),
    shares,
    big_shares,
  )

  ends = Random.bytes(16)
  draw_between(source, F64.from_bits(ends.load_be64(0)), F64.from_bits(ends.load_be64(8)))

  limit = Random.below(Int.max_value())
  deal_each(source, Random.below(limit + 1), limit, Nat.from_bytes(Random.bytes(20)), words)
  raffle_each(source, Random.below(Int.max_value()), shares, big_shares)
}

fn use_as_source<S: Source>(take source: S) {
  if source.next_chunk() is some(chunk) { Console.print("{chunk.bits} {64 / chunk.count}") }
}

fn use_as_shown<T: Shown>(failure: T) { Console.print("{failure}") }

pub fn make_every_call(words: [Text]) {
  use_as_source<ByteSource>(ByteSource.new(Random.bytes(1000)))
  use_as_source<random.Rng>(random.new(Random.below(1000)))
  use_as_shown<Dry>(Dry {})
  use_as_shown<BadWeights>(:negative(words.size))
  use_as_shown<TooFewEntries>(TooFewEntries { asked: words.size, above_zero: 0 })

  draw_with_any_arguments(ByteSource.new(Random.bytes(1000)), words)
  draw_with_any_arguments(random.new(Random.below(1000)), words)
  draw_with_any_arguments(Device {}, words)
}
