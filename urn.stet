// Weights that can change between draws.

import big { Nat }
import ./sums { SumTree }
import ./weights { BadWeights, to_nats }

// Weights that can change between draws. It may be empty or all zero, and its entries keep their
// indexes. A change takes time in proportion to the logarithm of its size.
pub type Urn { sums: SumTree, above_zero: Size }

// Makes an urn with these weights. Their sum doesn't have to fit in an Int.
pub fn Urn.new(weights: [Int]) -> Urn fails BadWeights {
  if weights.find_where(weight => weight < 0) is some(at) { fail :negative(at) }
  Urn.from_big(to_nats(weights))
}

// The same as `new`, for weights of any length.
pub fn Urn.from_big(take weights: List<Nat>) -> Urn {
  above_zero = weights.count(weight => not weight.is_zero())
  Urn { sums: SumTree.new(weights), above_zero }
}

// Returns how many entries there are, including those whose weight is zero.
pub fn Urn.size(self) -> Size { @sums.size }

// Returns how many weights are above zero, which is the most winners that can be drawn.
pub fn Urn.count_above_zero(self) -> Size { @above_zero }

// Returns the sum of the weights.
pub fn Urn.total(self) -> Nat { @sums.total() }

// Returns one entry's weight.
pub fn Urn.weight(self, index: Int) -> Nat {
  require 0 <= index < @size()

  @sums.weight(index)
}

// Changes one entry's weight. A negative one is refused, and changes nothing.
pub fn Urn.set(edit self, index: Int, weight: Int) fails BadWeights {
  require 0 <= index < @size()

  if weight < 0 { fail :negative(index) }
  @set_big(index, Nat.from_u64(u64(weight)))
}

// The same as `set`, for a weight of any length.
pub fn Urn.set_big(edit self, index: Int, take weight: Nat) {
  require 0 <= index < @size()

  added = Int(not weight.is_zero())
  removed = Int(not @sums.set(index, weight).is_zero())
  @above_zero += added - removed
}

// Adds an entry at the end. A negative weight is refused, and changes nothing. Each time the size
// doubles, one call visits every entry.
pub fn Urn.add(edit self, weight: Int) fails BadWeights {
  if weight < 0 { fail :negative(@size()) }
  @add_big(Nat.from_u64(u64(weight)))
}

// The same as `add`, for a weight of any length.
pub fn Urn.add_big(edit self, take weight: Nat) {
  added = Int(not weight.is_zero())
  @sums.push(weight)
  @above_zero += added
}
