// A list of weights with a binary tree of their sums, so that a change or a search takes one step
// for each level.
//
// Each sum is as long as it has to be. So a huge weight only makes the sums above it huge, and the
// tree needn't be remade when its total outgrows a word.

import big { Nat }
import ./amount { Amount }
import ./nats { values_of }

type Height = Int where 0 <= it <= 56

pub type SumTree {
  // Node 1 is the root, and node i is the sum of nodes 2i and 2i + 1. The second half of the list
  // is the leaves, which are the weights and then zeros. Node 0 isn't used.
  nodes: List<Amount>,
  // There are 2^height leaves.
  height: Height,
  pub readonly size: Size,
}
  claim @size <= 1 << @height and @nodes.size == 2 * (1 << @height)
  claim every node in 1..1 << @height { adds_up(@nodes, node) }
  claim every leaf in (1 << @height) + @size..@nodes.size { @nodes[leaf].value() == 0 }

pub fn SumTree.new(take weights: List<Nat>) -> SumTree {
  claim result.values() == values_of(old weights)

  size = weights.size
  height = max(size - 1, 0).bit_width()
  leaves = 1 << height
  var nodes = List.filled(2 * leaves, Amount.small(0))
  for index, weight in take weights { nodes[leaves + index] = Amount.of(weight) }

  spec filled = nodes
  for node in reverse 1..leaves {
    invariant nodes.size == 2 * leaves and nodes[leaves..] == filled[leaves..]
    invariant every done in node..leaves { adds_up(nodes, done) }

    nodes[node] = nodes[2 * node].add(nodes[2 * node + 1])
  }

  SumTree { nodes, height, size }
}

pub fn SumTree.total(self) -> Nat {
  claim result.value() == @values().sum()

  proof @level_sums_to_root(@height)
  @nodes[1].to_nat()
}

pub fn SumTree.weight(self, index: Size) -> Nat {
  require index < @size
  claim result.value() == @values()[index]

  @nodes[(1 << @height) + index].to_nat()
}

// Changes a weight, and returns what it was.
pub fn SumTree.set(edit self, index: Size, take weight: Nat) -> Nat {
  require index < @size
  claim result.value() == (old self).values()[index]
  claim @values() == (old self).values().with_item_at(index, (old weight).value())

  leaves = 1 << @height
  var node = leaves + index
  before = replace(edit @nodes[node], Amount.of(weight))
  spec changed = @nodes
  while node > 1 {
    invariant @nodes[leaves..] == changed[leaves..]
    invariant every other in 1..leaves { other == node / 2 or adds_up(@nodes, other) }

    node /= 2
    @nodes[node] = @nodes[2 * node].add(@nodes[2 * node + 1])
  }

  before.to_nat()
}

// Adds a weight at the end. If there's no leaf for it, the tree is remade with twice as many.
pub fn SumTree.push(edit self, take weight: Nat) {
  claim @values() == (old self).values() + [(old weight).value()]

  if @size == 1 << @height {
    var weights = @nodes[@size..].map(leaf => leaf.to_nat())
    weights.push(weight)
    self = SumTree.new(weights)
    return
  }

  index = @size
  @size = index + 1
  _ = @set(index, weight)
}

// With the weights laid end to end from 0, entry `index` covers `start` up to but not `end`.
pub data Span { index: Size, start: Nat, end: Nat }

// Returns the span that covers a point.
internal fn SumTree.span_at(self, point: Nat) -> Span {
  proved require point.value() < @values().sum()
  claim result.is_in(@values()) and result.start.value() <= point.value() < result.end.value()

  proof @level_sums_to_root(@height)
  var node = 1, offset = Amount.of(point)
  for level in 0..@height {
    invariant 1 << level <= node < 2 * (1 << level) and offset.value() < @nodes[node].value()
    invariant point.value() == @sum_of(1 << level, node) + offset.value()

    proof @children_have_the_same_sum(1 << level, node)
    node *= 2
    if offset.checked_sub(@nodes[node]) is some(rest) {
      offset = rest
      node += 1
    }
  }

  start = point.checked_sub(offset.to_nat()) else never
  Span { index: node - (1 << @height), end: start.add(@nodes[node].to_nat()), start }
}

// The claims above are written in terms of these definitions.

pub spec fn SumTree.values(self) -> [Int] {
  claim result.size == @size and every weight in result { weight >= 0 }

  @nodes[1 << @height..(1 << @height) + @size].map(leaf => leaf.value())
}

pub spec fn Span.is_in(self, weights: [Int]) -> Bool {
  @index < weights.size
    and @start.value() == weights[..@index].sum()
    and @end.value() == weights[..@index + 1].sum()
}

// Whether the span covers the point `scaled / scale`.
pub spec fn Span.covers(self, scaled: Int, scale: Int) -> Bool {
  @start.value() * scale <= scaled < @end.value() * scale
}

spec fn adds_up(nodes: [Amount], node: Int) -> Bool {
  0 <= node < nodes.size / 2
    and nodes[node].value() == nodes[2 * node].value() + nodes[2 * node + 1].value()
}

spec fn SumTree.sum_of(self, from: Int, to: Int) -> Int {
  require 0 <= from <= to <= @nodes.size

  @nodes[from..to].sum(node => node.value())
}

// Spans end at whole numbers, so a point is in the same one after it's rounded down.
pub proof fn rounds_down(number: Int, divisor: Int, low: Int, high: Int) {
  require number >= 0, divisor > 0
  claim (low <= number / divisor) == (low * divisor <= number)
  claim (number / divisor < high) == (number < high * divisor)
}

proof fn SumTree.children_have_the_same_sum(self, from: Int, to: Int) {
  require 1 <= from <= to <= 1 << @height
  decreases to
  claim @sum_of(2 * from, 2 * to) == @sum_of(from, to)

  if from < to { @children_have_the_same_sum(from, to - 1) }
}

proof fn SumTree.level_sums_to_root(self, level: Int) {
  require 0 <= level <= @height
  decreases level
  claim @sum_of(1 << level, 2 * (1 << level)) == @nodes[1].value()

  if level > 0 {
    @level_sums_to_root(level - 1)
    @children_have_the_same_sum(1 << (level - 1), 1 << level)
  }
}
