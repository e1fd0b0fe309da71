// A list of weights with a binary tree of their sums, so that a change or a search takes one step
// for each level.
//
// Every sum is a Nat from the start. A tree of words would be quicker, but it would have to be
// remade as soon as its total outgrew one. A huge weight only makes the sums above it huge.

import big { Nat }

pub type SumTree {
  // Node 1 is the root, and node i is the sum of nodes 2i and 2i + 1. The second half of the list
  // is the leaves, which are the weights and then zeros. Node 0 isn't used.
  nodes: List<Nat>,
  // How many leaves there are, which is a power of two.
  capacity: Size,
  pub readonly size: Size,
}

pub fn SumTree.new(take weights: List<Nat>) -> SumTree {
  size = weights.size
  var capacity = 1
  while capacity < size { capacity *= 2 }

  var nodes = List.filled(capacity, Nat.zero())
  nodes.append(weights)
  nodes.grow_to(2 * capacity, Nat.zero())
  for node in reverse 1..capacity { nodes[node] = nodes[2 * node].add(nodes[2 * node + 1]) }

  SumTree { nodes, capacity, size }
}

pub fn SumTree.total(self) -> read Nat { @nodes[1] }

pub fn SumTree.weight(self, index: Size) -> read Nat {
  require index < @size

  @nodes[@capacity + index]
}

// Changes a weight, and returns what it was.
pub fn SumTree.set(edit self, index: Size, take weight: Nat) -> Nat {
  require index < @size

  var node = @capacity + index
  before = replace(edit @nodes[node], weight)
  while node > 1 {
    node /= 2
    @nodes[node] = @nodes[2 * node].add(@nodes[2 * node + 1])
  }

  before
}

// Adds a weight at the end. If there's no leaf for it, the tree is remade with twice as many.
pub fn SumTree.push(edit self, take weight: Nat) {
  if @size == @capacity {
    var weights = copy @nodes[@capacity..]
    weights.push(weight)
    self = SumTree.new(weights)
    return
  }

  @size += 1
  _ = @set(@size - 1, weight)
}

// With the weights laid end to end from 0, entry `index` covers `start` up to but not `end`.
pub data Span { index: Size, start: Nat, end: Nat }

// Returns the span that covers a point, which has to be below the total.
internal fn SumTree.span_at(self, point: Nat) -> Span {
  var node = 1, offset = copy point
  while node < @capacity {
    node *= 2
    if offset.checked_sub(@nodes[node]) is some(rest) {
      offset = rest
      node += 1
    }
  }

  start = point.checked_sub(offset) else never
  Span { index: node - @capacity, end: start.add(@nodes[node]), start }
}
