// A list of weights with a binary tree of their sums, so that a change or a search takes one step
// for each level.
//
// Each sum is as long as it has to be. So a huge weight only makes the sums above it huge, and the
// tree needn't be remade when its total outgrows a word.

import big { Nat }
import ./amount { Amount }

pub type SumTree {
  // Node 1 is the root, and node i is the sum of nodes 2i and 2i + 1. The second half of the list
  // is the leaves, which are the weights and then zeros. Node 0 isn't used.
  nodes: List<Amount>,
  // How many leaves there are, which is a power of two.
  capacity: Size,
  pub readonly size: Size,
}

pub fn SumTree.new(take weights: List<Nat>) -> SumTree {
  size = weights.size
  var capacity = 1
  while capacity < size { capacity *= 2 }

  var nodes = List.filled(2 * capacity, Amount.small(0))
  for index, weight in take weights { nodes[capacity + index] = Amount.of(weight) }
  for node in reverse 1..capacity { nodes[node] = nodes[2 * node].add(nodes[2 * node + 1]) }

  SumTree { nodes, capacity, size }
}

pub fn SumTree.total(self) -> Nat { @nodes[1].to_nat() }

pub fn SumTree.weight(self, index: Size) -> Nat {
  require index < @size

  @nodes[@capacity + index].to_nat()
}

// Changes a weight, and returns what it was.
pub fn SumTree.set(edit self, index: Size, take weight: Nat) -> Nat {
  require index < @size

  var node = @capacity + index
  before = replace(edit @nodes[node], Amount.of(weight))
  while node > 1 {
    node /= 2
    @nodes[node] = @nodes[2 * node].add(@nodes[2 * node + 1])
  }

  before.to_nat()
}

// Adds a weight at the end. If there's no leaf for it, the tree is remade with twice as many.
pub fn SumTree.push(edit self, take weight: Nat) {
  if @size == @capacity {
    var weights = @nodes[@capacity..].map(leaf => leaf.to_nat())
    weights.push(weight)
    self = SumTree.new(weights)
    return
  }

  @size += 1
  _ = @set(@size - 1, weight)
}

// With the weights laid end to end from 0, entry `index` covers `start` up to but not `end`.
pub data Span { index: Size, start: Nat, end: Nat }

// Returns the span that covers a point, which has to be below the total.
internal fn SumTree.span_at(self, point: Nat) -> Span {
  var node = 1, offset = Amount.of(point)
  while node < @capacity {
    node *= 2
    if offset.checked_sub(@nodes[node]) is some(rest) {
      offset = rest
      node += 1
    }
  }

  start = point.checked_sub(offset.to_nat()) else never
  Span { index: node - @capacity, end: start.add(@nodes[node].to_nat()), start }
}
