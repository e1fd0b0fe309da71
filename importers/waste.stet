// Checks the published figures for the bits that a very long run of choices wastes. slow/waste.sh
// runs it.

import random
import me/fairdraw { Sampler, Weights }

// Returns the extra bits that have been used after 100 million draws, and after a billion.
fn waste(shares: [Int]) -> Text {
  weights = Weights.new(shares)
  var sampler = Sampler.new(random.new(1)), counts = List.filled(shares.size, 0)
  var figures = List<Text>()
  for draws in [100_000_000, 900_000_000] {
    for _ in 0..draws { counts[sampler.choose(weights)] += 1 }
    figures.push((F64(sampler.bits_used()) - information(counts, shares)).to_fixed(0))
  }

  figures.join(" and ")
}

// Adding this up a draw at a time would lose more to rounding than the draws waste.
fn information(counts: [Int], shares: [Int]) -> F64 {
  total = F64(shares.sum())
  var bits = 0.0
  for at, count in counts { bits += F64(count) * (total / F64(shares[at])).log2() }
  bits
}

fn confirm(shares: [Int], expected: Str) {
  found = waste(shares)
  Console.print("{shares.size} weights: {found} extra bits")
  if found != expected { panic("the published figures differ") }
}

fn main() {
  confirm([1, 2], "189 and 965")
  confirm([1, 2, 3, 4], "557 and 1614")
  confirm(List.filled(1000, 1), "636 and 2033")
  confirm(List.filled(100_000, 1), "2373 and 6938")
  confirm(List.filled(1_000_000, 1), "9578 and 48088")
}
