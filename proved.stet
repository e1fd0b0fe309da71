// A generic function is proved only for the types that it's used with. So this file makes every
// draw from a source that can behave as any other would.

// The claims are about calls that come back, so a draw that panicked on some bits could meet them
// all and still be biased. This line has every index and sum in the package proved safe.
must only panic explicitly

import big { Nat }
import ./fairdraw { Chunk, Sampler, Source, Urn, Weights }
import ./fairness

pub data SourceFailure {}
pub type Reply = chunk(Chunk) | end | failure
pub type AnySource { replies: List<Reply> }

pub AnySource is Source {
  fn next_chunk(edit self) -> Chunk? fails SourceFailure {
    match try @replies.pop() {
      :chunk(chunk) => chunk
      :end => none
      :failure => fail SourceFailure {}
    }
  }
}

pub fn draw_numbers_and_choices(
  take source: AnySource,
  count: Int,
  a: Int,
  b: Int,
  big_a: Nat,
  big_b: Nat,
  weights: Weights,
) {
  require 0 <= count <= 64, 0 <= a <= b, b >= 1, not big_b.is_zero()

  // A draw that hung on some bits would be biased too. Each loop has to read a bit, or get nearer
  // to its end without one.
  claim terminates

  var sampler = Sampler.new(source)
  _ = sampler.bits(count)
  _ = sampler.below(b)
  _ = sampler.below_big(big_b)
  _ = sampler.chance(a, b)
  _ = sampler.chance_big(big_a, big_b)
  _ = sampler.choose(weights)
  _ = sampler.float()
}

pub fn draw_between(take source: AnySource, low: F64, high: F64) {
  require low.is_finite(), high.is_finite(), low < high
  claim terminates

  var sampler = Sampler.new(source)
  _ = sampler.float_between(low, high)
}

// An item that can't be copied.
pub unique type Item { id: Int }

pub fn shuffle_and_deal(
  take source: AnySource,
  edit items: [Item],
  count: Int,
  limit: Int,
  big_limit: Nat,
) {
  require 0 <= count <= limit
  claim terminates

  var sampler = Sampler.new(source)
  sampler.shuffle(edit items)
  _ = sampler.deal(count, limit)
  _ = sampler.deal_big(count, big_limit)
}

pub fn use_an_urn(take source: AnySource, weights: [Int], index: Int, weight: Int, count: Int) {
  require 0 <= index < weights.size, count >= 0
  claim terminates

  var sampler = Sampler.new(source), urn = Urn.new(weights)
  urn.set(index, weight)
  urn.add(weight)
  _ = (urn.weight(index), urn.total())
  _ = sampler.draw(urn)
  _ = sampler.draw_winners(edit urn, count)
}
