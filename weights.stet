// A table of weights, and the walk along binary digits that picks one of them. boundary.stet
// explains intervals and cells.

import big { Nat, bit_size }
import ./boundary { Boundary, Depth, kept_digits }
import ./exact_walk { walk_exactly }
import ./intervals { boundaries_place_cell }
import ./model { Drawn, Walked, are_weights, choice, holder, walk }
import ./nats { sum_of, to_nats, values_of }
import ./pool { Pool }
import ./reader { Reader }
import ./source { Source }
import ./stream { width_is_size }
import ./types { BadWeights, Dry }

// Weights that are ready to choose from. The table never changes, so samplers can share it.
pub type Weights {
  exact: Exact,
  // Outcome i has the interval from boundaries[i] to boundaries[i + 1].
  boundaries: List<Boundary>,
  // How many bits it takes to number the outcomes.
  width: Size,
  // For each cell at `guide_depth`, the outcome that it starts in. There are at least as many of
  // those cells as outcomes, so a search from there takes one more step at most, on average.
  guide: List<Size>,
  guide_depth: Depth,
  // The outcome that has all of the weight, if one does.
  certain: Size?,
}
  claim are_weights(@exact.values()) and are_running_sums(@boundaries, @exact.values())
  claim @width == bit_size(@exact.values().size - 1)
  claim @certain == @exact.values().find(@exact.values().sum())
  claim @guide.size == 1 << @guide_depth and @width <= @guide_depth
  claim every cell, outcome in @guide { starts_in(@boundaries, outcome, cell, @guide_depth) }

// Running totals would be quicker to search, but one huge weight would make them all huge.
type Exact = small(List<Int>) | large(List<Nat>)

// Makes a table in which outcome i has the probability weights[i] / (the sum of the weights). The
// sum doesn't have to fit in an Int.
pub fn Weights.new(weights: [Int]) -> Weights fails BadWeights {
  claim fails == (weights.any(weight => weight < 0) or weights.all(weight => weight == 0))
  claim if succeeds { result.values() == weights }

  if weights.find_where(weight => weight < 0) is some(at) { fail :negative(at) }

  var total: u64 = 0
  for at, weight in weights {
    invariant total == weights[..at].sum()

    total = total.checked_add(u64(weight)) else return Weights.from_big(to_nats(weights))
  }

  if total == 0 { fail :all_zero }

  var boundaries: List<Boundary> = [Boundary.of(0, total)], sum: u64 = 0
  for at, weight in weights {
    invariant sum == weights[..at].sum() and boundaries.size == at + 1

    // Each boundary is the share of the weights that come before it.
    invariant every i, boundary in boundaries { boundary.stands_for(weights[..i].sum(), total) }

    sum += u64(weight)
    boundaries.push(Boundary.of(sum, total))
  }

  prepare(:small(copy weights), boundaries, weights.find_where(weight => weight == total))
}

// The same as `new`, for weights of any length. It takes time in proportion to their number times
// the length of their sum.
pub fn Weights.from_big(take weights: List<Nat>) -> Weights fails BadWeights {
  claim fails == (old weights).all(weight => weight.value() == 0)
  claim if succeeds { result.values() == values_of(old weights) }

  total = sum_of(weights)
  if total.is_zero() { fail :all_zero }

  var boundaries: List<Boundary> = [Boundary.of(0, 1)], sum = Nat.zero()
  for at, weight in weights {
    invariant sum.value() == values_of(weights)[..at].sum() and boundaries.size == at + 1

    sum = sum.add(weight)
    boundaries.push(Boundary.of_big(sum, total))
  }

  certain = weights.find(total)
  prove every weight in weights { (weight == total) == (weight.value() == total.value()) } by {
    weight.equals_by_value(total)
  }

  prepare(:large(weights), boundaries, certain)
}

fn prepare(take exact: Exact, take boundaries: List<Boundary>, certain: Size?) -> Weights {
  proved require are_weights(exact.values()), are_running_sums(boundaries, exact.values())
  proved require certain == exact.values().find(exact.values().sum())
  claim result.values() == (old exact).values()

  width = (boundaries.size - 2).bit_width()
  proof width_is_size(u64(boundaries.size - 2))

  // A finer guide makes the search's branch predictable, which pays while it fits in the cache.
  guide_depth = max(width, min(width + 3, 14))
  var guide = List<Size>(), outcome = 0
  for cell in 0..1 << guide_depth {
    invariant guide.size == cell and starts_by(boundaries, outcome, cell, guide_depth)
    invariant ends_near(boundaries, outcome, cell, guide_depth)

    outcome = outcome_at(boundaries, outcome, u64(cell), guide_depth)
    guide.push(outcome)
  }

  Weights { exact, boundaries, width, guide, guide_depth, certain }
}

// Returns the outcome that a cell starts in.
inline fn Weights.outcome_of(self, cell: u64, depth: Depth) -> Size {
  proved require cell < 1 << depth
  claim starts_in(@boundaries, result, cell, depth)

  guess = @guide[(cell << (kept_digits - depth)) >> (kept_digits - @guide_depth)]
  outcome_at(@boundaries, guess, cell, depth)
}

// The same, given that it's no earlier than `from`.
inline fn outcome_at(boundaries: [Boundary], from: Size, cell: u64, depth: Depth) -> Size {
  proved require starts_by(boundaries, from, cell, depth), cell < 1 << depth
  proved require boundaries[boundaries.size - 1].stands_for(1, 1)

  // This goes one outcome at a time, so from further off it would take as long as the table is.
  proved require ends_near(boundaries, from, cell, depth)
  claim starts_in(boundaries, result, cell, depth)

  var outcome = from
  while boundaries[outcome + 1].first_cell_above(depth) <= cell { outcome += 1 }

  outcome
}

// Picks an outcome. Nearly always, one helping of digits from the pool settles it.
internal inline fn pick<S: Source>(
  weights: Weights,
  edit pool: Pool,
  edit reader: Reader<S>,
) -> Size fails Dry | S.Failure {
  proved require not reader.has_failed
  claim fails == reader.has_failed
  claim if succeeds { is_possible(weights.values(), result) }
  claim every stream: List<Bool> {
    if reader.is_reading(stream) {
      (old reader).is_reading(stream)
        and choice(stream, (old pool).state(old reader), weights.values())
          == if succeeds { Drawn { answer: result, after: pool.state(reader) } } else { none }
    }
  }

  if weights.certain is some(outcome) { return outcome }

  depth = pool.digits_to_draw(weights.width)
  cell = pool.draw_digits(depth, edit reader)
  outcome = weights.outcome_of(cell, depth)
  first = weights.boundaries[outcome].first_cell_above(depth)
  end = weights.boundaries[outcome + 1].cells_below(depth)
  proof weights.places_cell(outcome, cell, depth)
  if cell >= end { return walk_on(weights, cell, depth, edit reader) }

  // The answer doesn't tell which of its cells came up, so that's still random.
  pool.put_back(cell - first, end - first)
  outcome
}

// Finishes a draw whose cell has a boundary inside it, by reading one more digit at a time.
internal fn walk_on<S: Source>(
  weights: Weights,
  start: u64,
  start_depth: Depth,
  edit reader: Reader<S>,
) -> Size fails Dry | S.Failure {
  spec at = (old reader).bits_used()

  proved require not reader.has_failed
  proved require start < 1 << start_depth, holder(weights.values(), start, start_depth) is none
  claim fails == reader.has_failed
  claim if succeeds { is_possible(weights.values(), result) }
  claim every stream: List<Bool> {
    if reader.is_reading(stream) {
      (old reader).is_reading(stream)
        and walk(stream, at, weights.values(), start, start_depth)
          == if succeeds { Walked { answer: result, at: reader.bits_used() } } else { none }
    }
  }

  var cell = start
  for depth in start_depth + 1..=kept_digits {
    invariant not reader.has_failed and holder(weights.values(), cell, depth - 1) is none
    invariant cell < 1 << (depth - 1)
    invariant every stream: List<Bool> {
      if reader.is_reading(stream) {
        (old reader).is_reading(stream)
          and walk(stream, at, weights.values(), start, start_depth)
            == walk(stream, reader.bits_used(), weights.values(), cell, depth - 1)
      }
    }

    cell = 2 * cell + reader.read_bits(1)
    outcome = weights.outcome_of(cell, depth)
    proof weights.places_cell(outcome, cell, depth)
    if cell < weights.boundaries[outcome + 1].cells_below(depth) { return outcome }
  }

  // With fair bits, a draw gets this far less than once in 2^62 for each boundary.
  match weights.exact {
    :small(small) => walk_exactly(:in_list(to_nats(small), 0), cell, kept_digits, edit reader)
    :large(large) => walk_exactly(:in_list(large, 0), cell, kept_digits, edit reader)
  }
}

// The claims above are written in terms of these definitions.

// The weights that the table was made from.
pub spec fn Weights.values(self) -> [Int] { @exact.values() }

spec fn Exact.values(self) -> [Int] {
  match self {
    :small(small) => small
    :large(large) => values_of(large)
  }
}

spec fn is_possible(weights: [Int], outcome: Int) -> Bool {
  0 <= outcome < weights.size and weights[outcome] != 0
}

spec fn are_running_sums(boundaries: [Boundary], weights: [Int]) -> Bool {
  boundaries.size == weights.size + 1
    and every at, boundary in boundaries { boundary.stands_for(weights[..at].sum(), weights.sum()) }
}

// Whether an outcome's interval starts no later than a cell does.
spec fn starts_by(boundaries: [Boundary], outcome: Int, cell: Int, depth: Int) -> Bool {
  0 <= outcome < boundaries.size
    and 0 <= depth <= kept_digits
    and boundaries[outcome].is_at_most(cell, depth)
}

// Whether a cell starts within an outcome's interval.
spec fn starts_in(boundaries: [Boundary], outcome: Int, cell: Int, depth: Int) -> Bool {
  starts_by(boundaries, outcome, cell, depth)
    and outcome + 1 < boundaries.size
    and not boundaries[outcome + 1].is_at_most(cell, depth)
}

// Whether one of n outcomes ends less than 1/n before a cell starts, if it ends before it at all.
// So short a stretch holds at most one boundary on average.
spec fn ends_near(boundaries: [Boundary], outcome: Int, cell: Int, depth: Int) -> Bool {
  closeness = bit_size(boundaries.size - 2)
  0 <= outcome < boundaries.size - 1
    and 0 <= depth <= kept_digits
    and closeness <= kept_digits
    and boundaries[outcome + 1].comes_near(cell, depth, closeness)
}

proof fn Weights.places_cell(self, outcome: Int, cell: Int, depth: Depth) {
  spec first = @boundaries[outcome].first_cell_above(depth)
  spec end = @boundaries[outcome + 1].cells_below(depth)

  require starts_in(@boundaries, outcome, cell, depth)

  claim holder(@values(), cell, depth) == if cell < end { some(outcome) } else { none }
  claim first == model.first_cell(@values(), outcome, depth)
    and end == model.end_cell(@values(), outcome, depth)
  claim first <= cell and end <= 1 << depth

  boundaries_place_cell(
    @values(),
    outcome,
    @boundaries[outcome],
    @boundaries[outcome + 1],
    cell,
    depth,
  )
}
