// What each draw gives, as plain arithmetic on one list of bits. The sampler's claims say that it
// does just this, and fairness.stet proves that this is fair. Nothing here is built into a program.
//
// It shares no code or constant with the sampler, so a change that alters any draw breaks a claim.
// Each function gives none if the stream ends before the draw is settled.

import big { bit_size }
import ./stream { followed_by, number_at, size_bounds }

// A sampler between draws. It has taken `at` bits, and holds a saved `value` that's below `range`.
pub spec data State { at: Int, value: Int, range: Int, draws: Int }

pub spec data Drawn { answer: Int, after: State }

// The size of the double with these IEEE 754 bits, as a multiple of the tiniest one, 2^-1074. The
// next double up has the next bits.
pub spec fn in_tiniest_units(bits: Int) -> Int {
  (exponent, fraction) = (bits / (1 << 52), bits % (1 << 52))
  if exponent <= 0 { fraction } else { ((1 << 52) + fraction) * (1 << (exponent - 1)) }
}

// Whether the real numbers that begin with the stream's bits from `start` to `end` are just those
// from one double up to the next. So that double comes up as often as the gap above it is wide.
pub spec fn is_gap_above(bits: Int, stream: [Bool], start: Int, end: Int) -> Bool {
  digits = number_at(stream, start, end - start)
  start <= end <= min(start + 1074, stream.size)
    and in_tiniest_units(bits) == digits * (1 << (start + 1074 - end))
    and in_tiniest_units(bits + 1) == (digits + 1) * (1 << (start + 1074 - end))
}

// Whether the rest of the stream has fewer digits than a double that began with them would.
pub spec fn is_short_of_a_double(stream: [Bool], start: Int) -> Bool {
  stream.size < start + 1074 and number_at(stream, start, stream.size - start) < 1 << 52
}

// The stream's next `count` bits, as they are.
pub spec fn raw_bits(stream: [Bool], state: State, count: Int) -> Drawn? {
  if state.at + count > stream.size { return none }
  Drawn {
    answer: number_at(stream, state.at, count),
    after: State { ..state, at: state.at + count },
  }
}

// An integer below a limit of any length.
pub spec fn integer(stream: [Bool], state: State, limit: Int) -> Drawn? {
  require limit >= 1
  claim if result is some(drawn) { drawn.after.at >= state.at }

  if limit <= 1 << 39 {
    narrow_integer(stream, state, limit)
  } else {
    wide_integer(stream, state, limit)
  }
}

pub spec fn narrow_integer(stream: [Bool], state: State, limit: Int) -> Drawn? {
  require 1 <= limit <= 1 << 39
  claim if result is some(drawn) { drawn.after.at >= state.at }

  width = bit_size(limit - 1)
  if limit == 1 << width { raw_bits(stream, state, width) } else { from_pool(stream, state, limit) }
}

// Draws the leading 39 digits and then the rest, until they make a number that's below the limit.
pub spec fn wide_integer(stream: [Bool], state: State, limit: Int) -> Drawn? {
  require limit > 1 << 39
  decreases max(stream.size - state.at, 0)
  claim if result is some(drawn) { drawn.after.at >= state.at }

  high = try narrow_integer(stream, state, high_limit(limit))
  low = try raw_bits(stream, high.after, low_width(limit))
  answer = high.answer * (1 << low_width(limit)) + low.answer
  if answer < limit { Drawn { ..low, answer } } else { wide_integer(stream, low.after, limit) }
}

pub spec fn low_width(limit: Int) -> Int {
  require limit > 1 << 39
  claim result >= 1 and limit <= (1 << 39) * (1 << result)

  proof {
    size_bounds(limit - 1)
    big.bit_size_is_monotonic(1 << 39, limit - 1)
    shift_of_sum(39, bit_size(limit - 1) - 39)
  }

  bit_size(limit - 1) - 39
}

pub spec fn high_limit(limit: Int) -> Int {
  require limit > 1 << 39
  claim 1 <= result <= 1 << 39

  (limit - 1) / (1 << low_width(limit)) + 1
}

// Takes a number below `limit` out of the saved value.
pub spec fn from_pool(stream: [Bool], state: State, limit: Int) -> Drawn? {
  require 1 <= limit <= 1 << 39

  draws = min(state.draws + 1, 1 << 23)
  tries(stream, State { ..state, draws }, limit, reserve: min(bit_size(state.draws), 24))
}

// Appends some bits to the value, and divides it by the limit. If it's in the range's last, partial
// run of `limit` numbers, that run becomes the range for another try.
pub spec fn tries(stream: [Bool], state: State, limit: Int, reserve: Int) -> Drawn? {
  require 1 <= limit <= 1 << 39, 0 <= reserve <= 24
  decreases (max(stream.size - state.at, 0), max(state.range, 0))
  claim if result is some(drawn) {
    state.at + bits_to_add(state.range, limit, reserve) <= drawn.after.at <= stream.size
  }

  count = bits_to_add(state.range, limit, reserve)
  at = state.at + count
  if at > stream.size { return none }

  value = followed_by(state.value, stream, state.at, count)
  range = state.range * (1 << count)
  if value / limit < range / limit {
    return Drawn {
      answer: value % limit,
      after: State { ..state, at, value: value / limit, range: range / limit },
    }
  }

  tries(stream, State { ..state, at, value: value % limit, range: range % limit }, limit, reserve)
}

// Any rule would be fair here, so long as it can't see the value.
pub spec fn bits_to_add(range: Int, limit: Int, reserve: Int) -> Int {
  require 1 <= limit <= 1 << 39, 0 <= reserve <= 24
  claim result > 0 or (result == 0 and range >= limit)
  claim result <= 64

  width = bit_size(limit - 1)

  // A limit has at most 39 digits, and a range with more digits than it is above it.
  proof {
    size_bounds(limit - 1)
    prove width <= 39
    big.bit_size_is_monotonic(range, limit - 1)
  }

  if bit_size(range) > width + reserve { return 0 }
  min(width + 2 * reserve, 63) + 1 - bit_size(range)
}

// How many doubles a finite one is above 0. doubles.stet explains ranks, gaps, cells and scales.
pub spec fn rank_of(number: F64) -> Int {
  if number.bits() >= 1 << 63 { (1 << 63) - number.bits() } else { number.bits() }
}

pub spec fn gap_scale(rank: Int) -> Int { max(max(rank, -1 - rank) / (1 << 52), 1) - 1 }

// A double's gap, as a cell of its own scale.
pub spec fn gap_number(rank: Int) -> Int {
  claim -(1 << 53) <= result < 1 << 53

  if rank < 0 { rank + gap_scale(rank) * (1 << 52) } else { rank - gap_scale(rank) * (1 << 52) }
}

// Whether a cell is too narrow to have a double inside it.
pub spec fn is_gap(cell: Int, scale: Int) -> Bool {
  scale <= 0 or cell >= 1 << 52 or cell < -(1 << 52)
}

pub spec fn cell_holding(rank: Int, scale: Int) -> Int {
  decreases max(scale, 0)
  claim if scale <= gap_scale(rank) {
    result == gap_number(rank)
  } else {
    not is_gap(result, scale)
  }

  if scale <= gap_scale(rank) {
    gap_number(rank)
  } else {
    cell_holding(rank, scale - 1).floor_div(2)
  }
}

pub spec fn widest_scale(lowest: Int, highest: Int) -> Int {
  max(gap_scale(lowest), gap_scale(highest))
}

pub spec fn cell_count(lowest: Int, highest: Int) -> Int {
  require lowest <= highest
  claim 1 <= result <= 1 << 54

  scale = widest_scale(lowest, highest)
  cell_holding(highest, scale) - cell_holding(lowest, scale) + 1
}

// The rank of one of the doubles from `lowest` to `highest`. An event settles any lone half first.
pub spec fn float_in_range(stream: [Bool], state: State, lowest: Int, highest: Int) -> Drawn? {
  require lowest <= highest

  end = lone_half(lowest, highest) else return float_tries(stream, state, lowest, highest)
  Drawn { answer, after } = try event(stream, state, 1, 2 * cell_count(lowest, highest) - 1)
  if answer == 0 { return Drawn { answer: end, after } }
  float_tries(stream, after, lowest + Int(end == lowest), highest - Int(end == highest))
}

// An end whose gap is half of a cell, if the other half is outside the range.
pub spec fn lone_half(lowest: Int, highest: Int) -> Int? {
  half_scale = widest_scale(lowest, highest) - 1
  if gap_scale(lowest) == half_scale and lowest.floor_mod(2) == 1 { return lowest }
  if gap_scale(highest) == half_scale and highest.floor_mod(2) == 0 { return highest }
  none
}

// Draws a cell and halves it down to a gap, until that's one of the range's. A whole cell always
// is.
pub spec fn float_tries(stream: [Bool], state: State, lowest: Int, highest: Int) -> Drawn? {
  require lowest <= highest
  decreases max(stream.size - state.at, 0)

  scale = widest_scale(lowest, highest)
  Drawn { answer, after } = try integer(stream, state, cell_count(lowest, highest))
  cell = cell_holding(lowest, scale) + answer
  Walked { answer: rank, at } = try halved(stream, after.at, cell, scale)
  if is_gap(cell, scale) or lowest <= rank <= highest {
    return Drawn { answer: rank, after: State { ..after, at } }
  }

  float_tries(stream, State { ..after, at }, lowest, highest)
}

// Halves a cell by each of the next bits until it's a gap, and gives the rank of that gap's double.
pub spec fn halved(stream: [Bool], at: Int, cell: Int, scale: Int) -> Walked? {
  decreases max(scale, 0)
  claim if result is some(walked) and not is_gap(cell, scale) { at < walked.at <= stream.size }

  if is_gap(cell, scale) {
    answer = if cell < 0 { cell - scale * (1 << 52) } else { cell + scale * (1 << 52) }
    return Walked { answer, at }
  }

  if at >= stream.size { return none }
  halved(stream, at + 1, followed_by(cell, stream, at, 1), scale - 1)
}

pub spec fn are_weights(weights: [Int]) -> Bool {
  weights.sum() > 0 and every weight in weights { weight >= 0 }
}

// The index of one of the weights. Its first digits come from the pool, and if those settle it,
// their place among the answer's cells goes back. boundary.stet explains intervals and cells.
pub spec fn choice(stream: [Bool], state: State, weights: [Int]) -> Drawn? {
  if weights.find(weights.sum()) is some(certain) { return Drawn { answer: certain, after: state } }

  depth = first_depth(state.draws, weights.size)
  Drawn { answer: cell, after } = try from_pool(stream, state, 1 << depth)
  if holder(weights, cell, depth) is some(answer) {
    return Drawn { answer, after: with_place_saved(after, weights, answer, cell, depth) }
  }

  Walked { answer, at } = try walk(stream, after.at, weights, cell, depth)
  Drawn { answer, after: State { ..after, at } }
}

// An event is a choice between two weights, and happens if the answer is 0.
pub spec fn event(stream: [Bool], state: State, numerator: Int, denominator: Int) -> Drawn? {
  choice(stream, state, [numerator, denominator - numerator])
}

// As with `bits_to_add`, all that matters for fairness is that this can't see the value.
pub spec fn first_depth(draws: Int, outcomes: Int) -> Int {
  claim 0 <= result <= 39 and 1 <= 1 << result <= 1 << 39

  reserve = min(bit_size(draws), 24)
  min(reserve + min(bit_size(outcomes - 1), reserve), 39)
}

pub spec fn with_place_saved(
  state: State,
  weights: [Int],
  outcome: Int,
  cell: Int,
  depth: Int,
) -> State {
  first = first_cell(weights, outcome, depth)
  cells = end_cell(weights, outcome, depth) - first
  State { ..state, value: state.value * cells + (cell - first), range: state.range * cells }
}

pub spec data Walked { answer: Int, at: Int }

// Halves a cell by each bit from `at` on, until it lies within one outcome's interval.
pub spec fn walk(stream: [Bool], at: Int, weights: [Int], cell: Int, depth: Int) -> Walked? {
  decreases max(stream.size - at, 0)
  claim if result is some(walked) { 0 <= walked.answer < weights.size and walked.at >= at }

  if holder(weights, cell, depth) is some(answer) { return Walked { answer, at } }
  if at >= stream.size { return none }
  walk(stream, at + 1, weights, followed_by(cell, stream, at, 1), depth + 1)
}

// The outcome whose interval holds all of a cell, if there is one.
pub spec fn holder(weights: [Int], cell: Int, depth: Int) -> Int? {
  opaque

  claim if result is some(outcome) {
    holds(weights, outcome, cell, depth)
  } else {
    every outcome in 0..weights.size { not holds(weights, outcome, cell, depth) }
  }

  range_list(0, weights.size).find_where(outcome => holds(weights, outcome, cell, depth))
}

pub spec fn holds(weights: [Int], outcome: Int, cell: Int, depth: Int) -> Bool {
  0 <= outcome < weights.size
    and start_of(weights, outcome, depth) <= cell * weights.sum()
    and (cell + 1) * weights.sum() <= start_of(weights, outcome + 1, depth)
}

// Where an outcome's interval starts, on a scale where each cell is as long as the weights' sum.
pub spec fn start_of(weights: [Int], outcome: Int, depth: Int) -> Int {
  weights[..outcome.clamp(0, weights.size)].sum() * (1 << max(depth, 0))
}

// An outcome holds the cells from `first_cell` up to, but not including, `end_cell`.
pub spec fn first_cell(weights: [Int], outcome: Int, depth: Int) -> Int {
  (start_of(weights, outcome, depth) + weights.sum() - 1) / max(weights.sum(), 1)
}

pub spec fn end_cell(weights: [Int], outcome: Int, depth: Int) -> Int {
  start_of(weights, outcome + 1, depth) / max(weights.sum(), 1)
}

pub spec data DrawnList { answers: List<Int>, after: State }

// For each of the first `count` places of `limit`, the place from there on that it's swapped with.
pub spec fn partners(stream: [Bool], state: State, count: Int, limit: Int) -> DrawnList? {
  require count <= limit
  decreases max(count, 0)
  claim if result is some(drawn) { drawn.answers.size == max(count, 0) }

  if count <= 0 { return DrawnList { answers: [], after: state } }
  place = count - 1
  earlier = try partners(stream, state, place, limit)
  last = try integer(stream, earlier.after, limit - place)
  DrawnList { answers: earlier.answers + [place + last.answer], after: last.after }
}

pub spec fn are_partners(partners: [Int], limit: Int) -> Bool {
  partners.size <= limit and every place, partner in partners { place <= partner < limit }
}

// The list of 0 to limit - 1, once each place in turn has been swapped with its partner.
pub spec fn shuffled(partners: [Int], limit: Int) -> [Int] {
  decreases partners.size
  claim result.size == max(limit, 0)

  partner = partners.last() else return range_list(0, limit)
  place = partners.size - 1
  before = shuffled(partners[..place], limit)
  if place <= partner < limit { before.swapped(place, partner) } else { before }
}

// A deal is the start of the shuffled list. A shuffle deals all of its items' positions.
pub spec fn deal(stream: [Bool], state: State, count: Int, limit: Int) -> DrawnList? {
  require 0 <= count <= limit

  drawn = try partners(stream, state, count, limit)
  DrawnList { ..drawn, answers: shuffled(drawn.answers, limit)[..count] }
}

pub spec fn count_above_zero(weights: [Int]) -> Int { weights.count(weight => weight > 0) }

// Each winner is a choice from all of the weights, with those of the earlier winners set to zero.
pub spec fn raffle(stream: [Bool], state: State, weights: [Int], count: Int) -> DrawnList? {
  decreases max(count, 0)

  if count <= 0 { return DrawnList { answers: [], after: state } }
  earlier = try raffle(stream, state, weights, count - 1)
  last = try choice(stream, earlier.after, after_wins(weights, earlier.answers))
  DrawnList { answers: earlier.answers + [last.answer], after: last.after }
}

pub spec fn after_wins(weights: [Int], winners: [Int]) -> [Int] {
  claim result.size == weights.size

  range_list(0, weights.size).map(at => if winners.has(at) { 0 } else { weights[at] })
}
