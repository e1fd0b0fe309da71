// A generic function is proved only for the types that it's used with. So this file makes every
// draw from a source that can behave as any other would.

import big { Nat }
import ./fairdraw { Chunk, Sampler, Source, Weights }

pub data SourceFailure {}
pub type Reply = chunk(Chunk) | end | failure
pub type AnySource { replies: List<Reply> }

pub AnySource is Source {
  fn next_chunk(edit self) -> Chunk? fails SourceFailure {
    match try @replies.pop() {
      :chunk(chunk) => chunk
      :end => none
      :failure => fail SourceFailure {}
    }
  }
}

pub fn draw_each(take source: AnySource, a: Int, b: Int, big_a: Nat, big_b: Nat, weights: Weights) {
  var sampler = Sampler.new(source)
  _ = sampler.bits(a)
  _ = sampler.below(b)
  _ = sampler.below_big(big_b)
  _ = sampler.chance(a, b)
  _ = sampler.chance_big(big_a, big_b)
  _ = sampler.choose(weights)
  _ = sampler.float()
}
