// An urn, and the walk along binary digits that picks one of its entries. boundary.stet explains
// intervals and cells.

import big { Nat }
import ./boundary { Boundary, Depth }
import ./model { count_above_zero }
import ./pool { Pool }
import ./reader { Reader }
import ./source { Dry, Source }
import ./sums { Span, SumTree }
import ./weights { BadWeights, to_nats, values_of }

// An urn was asked for more winners than it has weights above zero. One index is one winner.
pub data TooFewEntries { asked: Int, above_zero: Size }

TooFewEntries is Shown {
  fn text(self) -> Text {
    "the urn was asked for {@asked}, but has {@above_zero.with_noun("weight", "weights")} above zero"
  }
}

// Weights that can change between draws. It may be empty or all zero, and its entries keep their
// indexes. A change takes time in proportion to the logarithm of its size.
pub type Urn { sums: SumTree, above_zero: Size }
  claim @above_zero == count_above_zero(@sums.values())

// Makes an urn with these weights. Their sum doesn't have to fit in an Int.
pub fn Urn.new(weights: [Int]) -> Urn fails BadWeights {
  claim fails == weights.any(weight => weight < 0)
  claim if succeeds { result.values() == weights }

  if weights.find_where(weight => weight < 0) is some(at) { fail :negative(at) }
  Urn.from_big(to_nats(weights))
}

// The same as `new`, for weights of any length.
pub fn Urn.from_big(take weights: List<Nat>) -> Urn {
  claim result.values() == values_of(old weights)

  above_zero = weights.count(weight => not weight.is_zero())
  Urn { sums: SumTree.new(weights), above_zero }
}

// Returns how many entries there are, including those whose weight is zero.
pub fn Urn.size(self) -> Size {
  claim result == @values().size

  @sums.size
}

// Returns how many weights are above zero, which is the most winners that can be drawn.
pub fn Urn.count_above_zero(self) -> Size {
  claim result == count_above_zero(@values())

  @above_zero
}

// Returns the sum of the weights.
pub fn Urn.total(self) -> Nat {
  claim result.value() == @values().sum()

  @sums.total()
}

// Returns one entry's weight.
pub fn Urn.weight(self, index: Int) -> Nat {
  require 0 <= index < @size()
  claim result.value() == @values()[index]

  @sums.weight(index)
}

// Changes one entry's weight. A negative one is refused, and changes nothing.
pub fn Urn.set(edit self, index: Int, weight: Int) fails BadWeights {
  require 0 <= index < @size()
  claim fails == (weight < 0)
  claim if fails { identical(self, old self) }
  claim if succeeds { @values() == (old self).values().with_item_at(index, weight) }

  if weight < 0 { fail :negative(index) }
  @set_big(index, Nat.from_u64(u64(weight)))
}

// The same as `set`, for a weight of any length.
pub fn Urn.set_big(edit self, index: Int, take weight: Nat) {
  require 0 <= index < @size()
  claim @values() == (old self).values().with_item_at(index, (old weight).value())

  _ = @exchange(index, weight)
}

// Changes one entry's weight, and returns what it was.
fn Urn.exchange(edit self, index: Size, take weight: Nat) -> Nat {
  require index < @size()
  claim result.value() == (old self).values()[index]
  claim @values() == (old self).values().with_item_at(index, (old weight).value())

  added = Int(not weight.is_zero())
  before = @sums.set(index, weight)
  @above_zero += added - Int(not before.is_zero())
  before
}

// Adds an entry at the end. A negative weight is refused, and changes nothing. Each time the size
// doubles, one call visits every entry.
pub fn Urn.add(edit self, weight: Int) fails BadWeights {
  claim fails == (weight < 0)
  claim if fails { identical(self, old self) }
  claim if succeeds { @values() == (old self).values() + [weight] }

  if weight < 0 { fail :negative(@size()) }
  @add_big(Nat.from_u64(u64(weight)))
}

// The same as `add`, for a weight of any length.
pub fn Urn.add_big(edit self, take weight: Nat) {
  claim @values() == (old self).values() + [(old weight).value()]

  added = Int(not weight.is_zero())
  @sums.push(weight)
  @above_zero += added
}

// Every draw from an urn checks this before it takes any bits.
internal fn Urn.check_enough(self, asked: Int) fails TooFewEntries {
  if asked > @above_zero { fail TooFewEntries { asked, above_zero: @above_zero } }
}

// Picks `count` entries in turn, and sets each one's weight to zero. There have to be enough.
internal fn Urn.pick_winners<S: Source>(
  edit self,
  count: Size,
  edit pool: Pool,
  edit reader: Reader<S>,
) -> List<Size> fails Dry | S.Failure {
  var winners = List<Size>(), their_weights = List<Nat>()
  for _ in 0..count {
    winner = @pick(edit pool, edit reader) catch failure {
      @restore(winners, their_weights)
      fail failure
    }

    winners.push(winner)
    their_weights.push(@exchange(winner, Nat.zero()))
  }

  winners
}

// Gives some winners their weights back.
fn Urn.restore(edit self, winners: [Size], their_weights: [Nat]) {
  for at, winner in reverse winners { _ = @exchange(winner, their_weights[at]) }
}

// Picks an entry just as `weights.pick` would from a table, but works out only the two boundaries
// that it needs. Some weight has to be above zero.
internal fn Urn.pick<S: Source>(self, edit pool: Pool, edit reader: Reader<S>) -> Size
    fails Dry | S.Failure {
  if @above_zero == 1 { return @sums.span_at(Nat.zero()).index }

  total = @sums.total()
  depth = pool.digits_to_draw((@size() - 1).bit_width())
  cell = pool.draw_digits(depth, edit reader)
  span = @sums.span_at(total.mul(Nat.from_u64(cell)).shr(depth))
  first = Boundary.of_big(span.start, total).first_cell_above(depth)
  end = Boundary.of_big(span.end, total).cells_below(depth)
  if cell >= end { return walk_on(@sums, span, cell, depth, edit reader) }

  pool.put_back(cell - first, end - first)
  span.index
}

// Finishes a draw whose cell starts in `first_span` and ends beyond it, by reading one more digit
// at a time. It's `weights.walk_exactly`, with a search of the tree in place of a scan.
fn walk_on<S: Source>(
  sums: SumTree,
  take first_span: Span,
  cell: u64,
  first_depth: Depth,
  edit reader: Reader<S>,
) -> Size fails Dry | S.Failure {
  // Lengths are scaled so that a cell is always `total` long. `gap` is the distance from the start
  // of the cell to the end of the span, so it stays short however many digits are read.
  total = sums.total().to_integer()
  var span = first_span, depth: Size = first_depth
  var gap = span.end.shl(depth).to_integer().sub(total.mul_int(Int(cell)))
  while gap.compare(total) < 0 {
    depth = Size.of(depth + 1) else panic("a draw can follow only 2^56 digits")
    gap = gap.shl(1)
    if reader.read_bits(1) == 1 { gap = gap.sub(total) }
    if gap.sign() <= 0 {
      next = sums.span_at(span.end.add(gap.magnitude.shr(depth)))
      passed = next.end.checked_sub(span.end) else never
      gap = gap.add(passed.shl(depth).to_integer())
      span = next
    }
  }

  span.index
}

// The urn's present weights.
pub spec fn Urn.values(self) -> [Int] { @sums.values() }
