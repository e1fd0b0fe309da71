// Measures a draw's probabilities with no sampling error, by trying it on every string of bits.

import fairdraw { Dry, Sampler }
import ./script { Script, playing }

// Of the 2^depth strings of `depth` bits, how many gave each outcome.
pub data Census { depth: Int, counts: List<Int> }

// `draw` returns an outcome below `outcomes`.
pub fn census(
  outcomes: Size,
  depth: Int,
  draw: fn(edit Sampler<Script>) -> Int fails Dry,
) -> Census {
  var counts = List.filled(outcomes, 0)
  try_every_string(depth, (prefix, strings) => {
    var sampler = playing(prefix)
    counts[draw(edit sampler)] += strings
  })

  Census { depth, counts }
}

// Gives `attempt` the start of a string, and how many strings of `depth` bits start that way. One
// that settles a draw stands for them all, so only those that run dry are made longer.
pub fn try_every_string(depth: Int, attempt: fn([Bool], Int) fails Dry) {
  var prefixes: List<List<Bool>> = [[]]
  while prefixes.pop() is some(prefix) {
    attempt(prefix, 1 << (depth - prefix.size)) catch _ {
      if prefix.size < depth { prefixes.extend([prefix + [false], prefix + [true]]) }
    }
  }
}

// Whether no outcome has more than its share of all the strings. Every string settles in the end,
// so an outcome can only have too little in the end if another has too much.
pub fn Census.is_within_shares(self, weights: [Int]) -> Bool {
  total = weights.sum()
  every i, count in @counts { i128(count) * total <= i128(weights[i]) << @depth }
}

// Whether at most one string in 2^bits is unsettled, which is then the most that a share is short.
pub fn Census.is_settled_to(self, bits: Int) -> Bool {
  (1 << @depth) - @counts.sum() <= 1 << (@depth - bits)
}
