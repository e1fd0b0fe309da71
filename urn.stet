// An urn, and how its entries are picked.

import big { Nat }
import ./boundary { Boundary, Depth, nothing_is_rounded }
import ./exact_walk { walk_exactly }
import ./intervals { boundaries_place_cell }
import ./model {
  Drawn, DrawnList, State, after_wins, are_weights, choice, count_above_zero, end_cell, first_cell,
  holder, raffle,
}
import ./nats { to_nats, values_of }
import ./orders { is_selection }
import ./pool { Pool }
import ./reader { Reader }
import ./source { Source }
import ./stream { power_is_shift, width_is_size }
import ./sums { Span, SumTree, rounds_down }
import ./types { BadWeights, Dry, TooFewEntries }

// Weights that can change between draws. It may be empty or all zero, and its entries keep their
// indexes. A change takes time in proportion to the logarithm of its size.
pub type Urn { sums: SumTree, above_zero: Size }
  claim @above_zero == count_above_zero(@sums.values())

// Makes an urn with these weights. Their sum doesn't have to fit in an Int.
pub fn Urn.new(weights: [Int]) -> Urn fails BadWeights {
  claim fails == weights.any(weight => weight < 0)
  claim if succeeds { result.values() == weights }

  if weights.find_where(weight => weight < 0) is some(at) { fail :negative(at) }
  Urn.from_big(to_nats(weights))
}

// The same as `new`, for weights of any length.
pub fn Urn.from_big(take weights: List<Nat>) -> Urn {
  claim result.values() == values_of(old weights)

  above_zero = weights.count(weight => not weight.is_zero())
  Urn { sums: SumTree.new(weights), above_zero }
}

// Returns how many entries there are, including those whose weight is zero.
pub fn Urn.size(self) -> Size {
  claim result == @values().size

  @sums.size
}

// Returns how many weights are above zero, which is the most winners that can be drawn.
pub fn Urn.count_above_zero(self) -> Size {
  claim result == count_above_zero(@values())

  @above_zero
}

// Returns the sum of the weights.
pub fn Urn.total(self) -> Nat {
  claim result.value() == @values().sum()

  @sums.total()
}

// Returns one entry's weight.
pub fn Urn.weight(self, index: Int) -> Nat {
  require 0 <= index < @size()
  claim result.value() == @values()[index]

  @sums.weight(index)
}

// Changes one entry's weight. A negative one is refused, and changes nothing.
pub fn Urn.set(edit self, index: Int, weight: Int) fails BadWeights {
  require 0 <= index < @size()
  claim fails == (weight < 0)
  claim if fails { identical(self, old self) }
  claim if succeeds { @values() == (old self).values().with_item_at(index, weight) }

  if weight < 0 { fail :negative(index) }
  @set_big(index, Nat.from_u64(u64(weight)))
}

// The same as `set`, for a weight of any length.
pub fn Urn.set_big(edit self, index: Int, take weight: Nat) {
  require 0 <= index < @size()
  claim @values() == (old self).values().with_item_at(index, (old weight).value())

  _ = @exchange(index, weight)
}

// Changes one entry's weight, and returns what it was.
fn Urn.exchange(edit self, index: Size, take weight: Nat) -> Nat {
  require index < @size()
  claim result.value() == (old self).values()[index]
  claim @values() == (old self).values().with_item_at(index, (old weight).value())

  added = Int(not weight.is_zero())
  before = @sums.set(index, weight)
  @above_zero += added - Int(not before.is_zero())
  before
}

// Adds an entry at the end. A negative weight is refused, and changes nothing. Each time the size
// doubles, one call visits every entry.
pub fn Urn.add(edit self, weight: Int) fails BadWeights {
  claim fails == (weight < 0)
  claim if fails { identical(self, old self) }
  claim if succeeds { @values() == (old self).values() + [weight] }

  if weight < 0 { fail :negative(@size()) }
  @add_big(Nat.from_u64(u64(weight)))
}

// The same as `add`, for a weight of any length.
pub fn Urn.add_big(edit self, take weight: Nat) {
  claim @values() == (old self).values() + [(old weight).value()]

  added = Int(not weight.is_zero())
  @sums.push(weight)
  @above_zero += added
}

// Every draw from an urn checks this before it takes any bits.
internal fn Urn.check_enough(self, asked: Int) fails TooFewEntries {
  if asked > @above_zero { fail TooFewEntries { asked, above_zero: @above_zero } }
}

// Picks `count` entries in turn, and sets each one's weight to zero.
internal fn Urn.pick_winners<S: Source>(
  edit self,
  count: Size,
  edit pool: Pool,
  edit reader: Reader<S>,
) -> List<Size> fails Dry | S.Failure {
  spec weights = (old self).values()
  spec state = (old pool).state(old reader)

  // This and `pick` name the field. If they called `count_above_zero`, a careful program that calls
  // it too would have to assume that it returns, and lose all its bounds.
  proved require not reader.has_failed, count <= @above_zero
  claim fails == reader.has_failed
  claim @values() == if succeeds { after_wins(weights, result) } else { weights }
  claim if succeeds { result.size == count and are_winners(result, weights) }
  claim every stream: List<Bool> {
    if reader.is_reading(stream) {
      (old reader).is_reading(stream)
        and raffle(stream, state, weights, count)
          == if succeeds { DrawnList { answers: result, after: pool.state(reader) } } else { none }
    }
  }

  var winners = List<Size>(), their_weights = List<Nat>()
  for done in 0..count {
    invariant not reader.has_failed and @above_zero == (old @above_zero) - done
    invariant winners.size == done and their_weights.size == done and are_winners(winners, weights)
    invariant @values() == after_wins(weights, winners)
    invariant every at, winner in winners { their_weights[at].value() == weights[winner] }
    invariant every stream: List<Bool> {
      if reader.is_reading(stream) {
        (old reader).is_reading(stream)
          and raffle(stream, state, weights, done)
            == DrawnList { answers: winners, after: pool.state(reader) }
      }
    }

    winner = @pick(edit pool, edit reader) catch failure {
      for at, earlier in winners {
        invariant @values() == after_wins(weights, winners[at..])

        _ = @exchange(earlier, their_weights[at])
      }

      prove every stream: List<Bool> {
        if reader.is_reading(stream) { raffle(stream, state, weights, count) is none }
      } by {
        raffle_stays_dry(stream, state, weights, done + 1, count)
      }

      fail failure
    }

    winners.push(winner)
    their_weights.push(@exchange(winner, Nat.zero()))
  }

  winners
}

// Picks an entry just as `weights.pick` would from a table, but works out only the two boundaries
// that it needs.
internal fn Urn.pick<S: Source>(self, edit pool: Pool, edit reader: Reader<S>) -> Size
    fails Dry | S.Failure {
  proved require not reader.has_failed, @above_zero > 0
  claim fails == reader.has_failed
  claim if succeeds { result < @values().size and @values()[result] > 0 }
  claim every stream: List<Bool> {
    if reader.is_reading(stream) {
      (old reader).is_reading(stream)
        and choice(stream, (old pool).state(old reader), @values())
          == if succeeds { Drawn { answer: result, after: pool.state(reader) } } else { none }
    }
  }

  proof certain_if_alone(@values())
  if @above_zero == 1 { return @sums.span_at(Nat.zero()).index }

  proof width_is_size(u64(@size() - 1))
  depth = pool.digits_to_draw((@size() - 1).bit_width())
  cell = pool.draw_digits(depth, edit reader)
  Placing { span, first, end } = place_cell(@sums, cell, depth)
  if cell >= end {
    return walk_exactly(:in_tree(@sums, span), cell, depth, edit reader)
  }

  pool.put_back(cell - first, end - first)
  span.index
}

// The span that a cell starts in. The cells from `first` up to but not `end` lie wholly within it.
data Placing { span: Span, first: u64, end: u64 }

fn place_cell(sums: SumTree, cell: u64, depth: Depth) -> Placing {
  spec values = sums.values()

  proved require are_weights(values), cell < 1 << depth
  claim result.span.is_in(values) and result.span.covers(cell * values.sum(), 1 << depth)
  claim holder(values, cell, depth)
    == if cell < result.end { some(result.span.index) } else { none }
  claim result.first == first_cell(values, result.span.index, depth)
  claim result.end == end_cell(values, result.span.index, depth)
  claim result.first <= cell and result.end <= 1 << depth

  total = sums.total()
  proof power_is_shift(depth)
  span = sums.span_at(total.mul(Nat.from_u64(cell)).shr(depth))
  proof rounds_down(cell * values.sum(), 1 << depth, span.start.value(), span.end.value())
  lower = Boundary.of_big(span.start, total)
  upper = Boundary.of_big(span.end, total)
  proof {
    nothing_is_rounded(lower, span.start.value(), total.value(), cell, depth)
    nothing_is_rounded(upper, span.end.value(), total.value(), cell, depth)
    boundaries_place_cell(values, span.index, lower, upper, cell, depth)
  }

  Placing { span, first: lower.first_cell_above(depth), end: upper.cells_below(depth) }
}

// The claims above are written in terms of these definitions.

// The urn's present weights.
pub spec fn Urn.values(self) -> [Int] { @sums.values() }

// Whether these are different indexes of the weights, none of which is zero.
pub spec fn are_winners(winners: [Int], weights: [Int]) -> Bool {
  is_selection(winners, weights.size) and every winner in winners { weights[winner] > 0 }
}

// One weight is the whole sum just when it's the only one above zero.
proof fn certain_if_alone(weights: [Int]) {
  require count_above_zero(weights) > 0, every weight in weights { weight >= 0 }
  claim are_weights(weights)
  claim every weight in weights {
    (weight == weights.sum()) == (weight > 0 and count_above_zero(weights) == 1)
  }
}

proof fn raffle_stays_dry(stream: [Bool], state: State, weights: [Int], done: Int, count: Int) {
  require done <= count, raffle(stream, state, weights, done) is none
  decreases count - done
  claim raffle(stream, state, weights, count) is none

  if done < count { raffle_stays_dry(stream, state, weights, done, count - 1) }
}
