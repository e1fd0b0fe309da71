// Why the model's draws are exact. Nothing here is built into a program.
//
// Suppose that the saved value is uniform below its range, and that the unread bits are fair. A
// *case* is a value together with the next n bits, so the `range << n` cases are equally likely.
// These lemmas count the cases that give each answer. They also show that whatever a draw saves is
// uniform given its answer, which is what the next draw supposes.

import big { bit_size }
import ./intervals { held_cells_are_a_run, holder_holds, intervals_are_in_order }
import ./model {
  Drawn, State, Walked, are_partners, are_weights, bits_to_add, cell_count, cell_holding, choice,
  end_cell, first_cell, first_depth, float_in_range, from_pool, gap_number, gap_scale, halved,
  high_limit, holder, holds, in_tiniest_units, is_gap, is_gap_above, is_short_of_a_double,
  lone_half, low_width, rank_of, shuffled, start_of, tries, walk, widest_scale,
}
import ./orders {
  is_selection, later_swaps_keep_the_start, partners_for, partners_go_on, swaps_lose_nothing,
  swaps_repeat_nothing,
}
import ./stream { followed_by, follows_in_two, number_at, number_splits, size_bounds }

// The number of the case that a state is in, looking as far as position `end` of the stream.
spec fn case_number(stream: [Bool], state: State, end: Int) -> Int {
  followed_by(state.value, stream, state.at, end - state.at)
}

spec fn case_count(state: State, end: Int) -> Int { state.range * (1 << max(end - state.at, 0)) }

// No two cases have the same number, so each number below their count is one case's.
pub proof fn cases_are_numbered_once(
  stream: [Bool],
  state: State,
  other_stream: [Bool],
  other_value: Int,
  end: Int,
) {
  spec other = State { ..state, value: other_value }

  require 0 <= state.value < state.range,
    0 <= state.at <= end <= min(stream.size, other_stream.size)
  decreases end

  claim 0 <= case_number(stream, state, end) < case_count(state, end)
  claim (case_number(stream, state, end) == case_number(other_stream, other, end))
    == (state.value == other_value and every at in state.at..end { stream[at] == other_stream[at] })

  if end > state.at {
    cases_are_numbered_once(stream, state, other_stream, other_value, end - 1)
  }
}

// The pool is one-to-one. Take any way that a draw can end: how many bits it read, and what range
// it left. Then each answer, with each value left in that range, comes from exactly one case.
pub proof fn one_case_for_each_outcome(
  stream: [Bool],
  state: State,
  limit: Int,
  drawn: Drawn,
  answer: Int,
  value_left: Int,
  other_stream: [Bool],
  other_value: Int,
) {
  spec end = drawn.after.at
  spec outcome = Drawn { answer, after: State { ..drawn.after, value: value_left } }
  spec other = State { ..state, value: other_value }
  spec its_case = case_number(stream, state, end)
    + (value_left - drawn.after.value) * limit
    + answer
    - drawn.answer

  require 1 <= limit <= 1 << 39, 0 <= state.value < state.range
  require from_pool(stream, state, limit) == drawn
  require 0 <= answer < limit, 0 <= value_left < drawn.after.range
  require 0 <= other_value < state.range, other_stream.size >= end

  claim 0 <= its_case < case_count(state, end)
  claim (from_pool(other_stream, other, limit) == outcome)
    == (case_number(other_stream, other, end) == its_case)

  counted = State { ..state, draws: min(state.draws + 1, 1 << 23) }
  reserve = min(bit_size(state.draws), 24)
  outcome_has_a_case(stream, counted, limit, reserve, drawn, answer, value_left)
  no_other_case(
    stream, counted, limit, reserve, drawn, answer, value_left, other_stream, other_value,
  )
}

// Every try settles more than half of its cases, and nearly all once there's a reserve. So with
// fair bits a draw is sure to end.
pub proof fn few_tries_start_again(range: Int, limit: Int, reserve: Int) {
  spec full = range * (1 << bits_to_add(range, limit, reserve))

  require 1 <= limit <= 1 << 39, 0 <= reserve <= 24, range >= 1

  claim (full % limit) * max(2, 1 << reserve) < full

  width = bit_size(limit - 1)
  count = bits_to_add(range, limit, reserve)
  size_bounds(range)
  size_bounds(limit - 1)
  shift_of_sum(bit_size(range) - 1, count)
  shift_of_sum(width, reserve)
  shift_of_sum(width + reserve, bit_size(range) - 1 + count - width - reserve)
}

// A try at a wide integer is uniform on a range that includes every answer, and is barely longer.
pub proof fn wide_tries_cover_the_limit(limit: Int) {
  spec tried = high_limit(limit) * (1 << low_width(limit))

  require limit > 1 << 39

  claim limit <= tried and (tried - limit) * (1 << 38) < limit

  size_bounds(limit - 1)
  shift_of_sum(38, low_width(limit))
}

// A choice's digits from the pool, followed by the rest of the stream, are a uniform cell. The
// choice gives an outcome just when that's one of the outcome's cells.
pub proof fn choice_follows_its_cell(
  stream: [Bool],
  state: State,
  weights: [Int],
  digits: Drawn,
  outcome: Int,
) {
  spec unread = stream.size - digits.after.at
  spec cell = followed_by(digits.answer, stream, digits.after.at, unread)
  spec depth = first_depth(state.draws, weights.size) + unread

  require are_weights(weights), not weights.has(weights.sum()), 0 <= outcome < weights.size
  require from_pool(stream, state, 1 << first_depth(state.draws, weights.size)) == digits

  claim (choice(stream, state, weights) is some(drawn) and drawn.answer == outcome)
    == (first_cell(weights, outcome, depth) <= cell < end_cell(weights, outcome, depth))

  walk_follows_its_cell(
    stream,
    digits.after.at,
    weights,
    digits.answer,
    first_depth(state.draws, weights.size),
    outcome,
  )
  held_cells_are_a_run(weights, outcome, cell, depth)
}

// Of the 2^depth cells, an outcome has no more than its weight's share, and is short by fewer than
// two. So as the stream gets longer, its probability comes to exactly that share.
pub proof fn cells_match_the_weight(weights: [Int], outcome: Int, depth: Int) {
  spec first = first_cell(weights, outcome, depth)
  spec end = end_cell(weights, outcome, depth)

  require are_weights(weights), 0 <= outcome < weights.size, depth >= 0

  claim 0 <= first and end <= 1 << depth
  claim (end - first) * weights.sum()
    <= weights[outcome] * (1 << depth)
    < (end - first + 2) * weights.sum()

  // The outcome's interval starts at 0 or later, and ends no later than the last one does.
  intervals_are_in_order(weights, outcome, outcome + 1, depth)
  intervals_are_in_order(weights, outcome + 1, weights.size, depth)
}

// What a choice saves is one-to-one too. If its first digits settle it, the new value numbers each
// pair of one of the answer's cells and a value that the digits left. Otherwise it's just that
// value.
pub proof fn choice_saves_each_case_once(
  stream: [Bool],
  state: State,
  weights: [Int],
  digits: Drawn,
  drawn: Drawn,
) {
  spec depth = first_depth(state.draws, weights.size)
  spec first = first_cell(weights, drawn.answer, depth)
  spec cells = end_cell(weights, drawn.answer, depth) - first
  spec (left, saved) = (digits.after, drawn.after)

  require are_weights(weights), not weights.has(weights.sum())
  require from_pool(stream, state, 1 << depth) == digits, 0 <= left.value < left.range
  require choice(stream, state, weights) == drawn

  claim if first <= digits.answer < first + cells {
    saved.at == left.at
      and saved.range == left.range * cells
      and 0 <= saved.value < saved.range
      and (saved.value / cells, first + saved.value % cells) == (left.value, digits.answer)
  } else {
    saved.at > left.at and (saved.value, saved.range) == (left.value, left.range)
  }

  holder_holds(weights, drawn.answer, digits.answer, depth)
  held_cells_are_a_run(weights, drawn.answer, digits.answer, depth)
  if first <= digits.answer < first + cells {
    big.division_is_unique(saved.value, cells, left.value, digits.answer - first)
  }
}

// The value of the double with this rank, as a multiple of the tiniest one.
spec fn position(rank: Int) -> Int {
  if rank < 0 { -in_tiniest_units(-rank) } else { in_tiniest_units(rank) }
}

spec fn gap_above(rank: Int) -> Int { position(rank + 1) - position(rank) }

// A try at a float between two ends picks one of its cells evenly. Each double of the range comes
// from just one of those, followed by just one string of `depth` bits, and its gap is a cell halved
// that many times. So a try gives each double in proportion to its gap.
pub proof fn one_try_for_each_double(
  stream: [Bool],
  at: Int,
  lowest: Int,
  highest: Int,
  picked: Int,
  rank: Int,
) {
  spec scale = widest_scale(lowest, highest)
  spec first = cell_holding(lowest, scale)
  spec depth = scale - gap_scale(rank)
  spec its_cell = cell_holding(rank, scale)
  spec its_bits = gap_number(rank) - its_cell * (1 << max(depth, 0))

  require lowest <= rank <= highest, 0 <= picked < cell_count(lowest, highest), at <= stream.size

  claim depth >= 0 and gap_above(rank) * (1 << depth) == 1 << scale
  claim 0 <= its_cell - first < cell_count(lowest, highest) and 0 <= its_bits < 1 << depth
  claim (halved(stream, at, first + picked, scale) is some(walked) and walked.answer == rank)
    == (first + picked == its_cell
      and at + depth <= stream.size
      and number_at(stream, at, depth) == its_bits)

  gap_is_its_cell(rank)
  cells_are_in_order(lowest, rank, scale)
  cells_are_in_order(rank, highest, scale)
  cell_holds_the_gap(rank, scale)
  halving_follows_the_digits(stream, at, first + picked, scale, rank)
}

// The event that gives a lone half has just the odds of its gap, out of the whole range's width.
pub proof fn lone_half_has_its_share(lowest: Int, highest: Int, end: Int) {
  require lowest <= highest, lone_half(lowest, highest) == end

  claim gap_above(end) * (2 * cell_count(lowest, highest) - 1)
    == position(highest + 1) - position(lowest)

  gap_is_its_cell(lowest)
  gap_is_its_cell(highest)
  prove 1 << widest_scale(lowest, highest) == 2 * gap_above(end)
  prove if end == lowest {
    gap_number(lowest) == 2 * cell_holding(lowest, gap_scale(highest)) + 1
  } else {
    gap_number(highest) == 2 * cell_holding(highest, gap_scale(lowest))
  }
}

// Whatever `float` claims to have done with a stream, the draw from 0 to 1 does too. It gives the
// same double, stops at the same bit and leaves the pool alone, or else it fails as well.
pub proof fn from_0_to_1_is_a_float(stream: [Bool], state: State, number: F64, end: Int) {
  spec drawn = float_in_range(stream, state, rank_of(0.0), rank_of(1.0) - 1)

  require 0 <= state.at <= stream.size

  claim if 0.0 <= number < 1.0 and is_gap_above(number.bits(), stream, state.at, end) {
    drawn == Drawn { answer: rank_of(number), after: State { ..state, at: end } }
  }

  claim if is_short_of_a_double(stream, state.at) { drawn is none }

  prove rank_of(0.0) == 0 and rank_of(1.0) == 1023 << 52
  first_try_takes_53_bits(stream, state)
  if 0.0 <= number < 1.0 and is_gap_above(number.bits(), stream, state.at, end) {
    digits_are_the_gaps(stream, state.at, number.bits(), end)
    number_splits(stream, state.at, 53, end - state.at - 53)
    halving_follows_the_digits(
      stream,
      state.at + 53,
      number_at(stream, state.at, 53),
      1021,
      number.bits(),
    )
  }

  if is_short_of_a_double(stream, state.at) and state.at + 53 <= stream.size {
    number_splits(stream, state.at, 53, stream.size - state.at - 53)
    too_few_digits(stream, state.at + 53, number_at(stream, state.at, 53), 1021)
  }
}

// A deal's partners are integer draws, so each list of them is equally likely. These two lemmas
// show that each ordered selection comes from exactly one such list. A shuffle selects every place.
pub proof fn every_selection_can_be_dealt(selection: [Int], limit: Int) {
  spec partners = partners_for(selection, limit)

  require is_selection(selection, limit), limit >= 0
  decreases selection.size

  claim are_partners(partners, limit) and shuffled(partners, limit)[..selection.size] == selection

  if selection.last() is some(number) {
    place = selection.size - 1
    earlier = partners_for(selection[..place], limit)
    every_selection_can_be_dealt(selection[..place], limit)
    swaps_lose_nothing(earlier, limit, number)
  }
}

pub proof fn other_partners_deal_another_selection(partners: [Int], others: [Int], limit: Int) {
  spec count = partners.size

  require are_partners(partners, limit), are_partners(others, limit), others.size == count
  require shuffled(partners, limit)[..count] == shuffled(others, limit)[..count]
  decreases partners.size

  claim partners == others

  if count > 0 {
    place = count - 1
    other_partners_deal_another_selection(partners[..place], others[..place], limit)
    swaps_repeat_nothing(partners[..place], limit)
  }
}

// From the same bits, asking for more never changes the first ones.
pub proof fn longer_deal_starts_the_same(
  stream: [Bool],
  state: State,
  count: Int,
  longer_count: Int,
  limit: Int,
) {
  require 0 <= count <= longer_count <= limit

  claim if model.deal(stream, state, longer_count, limit) is some(longer) {
    model.deal(stream, state, count, limit) is some(shorter)
      and shorter.answers == longer.answers[..count]
  }

  // The longer deal begins with the same partners.
  partners_go_on(stream, state, count, longer_count, limit)
  if model.partners(stream, state, longer_count, limit) is some(longer) {
    // Its other swaps are all further on.
    later_swaps_keep_the_start(longer.answers, count, limit)
  }
}

// The rest is the induction on a float's halvings, on a walk's bits, and on the pool's tries.

proof fn gap_is_its_cell(rank: Int) {
  claim position(rank) == gap_number(rank) * (1 << gap_scale(rank))
  claim gap_above(rank) == 1 << gap_scale(rank)

  magnitude = max(rank, -1 - rank)
  scale = gap_scale(rank)
  prove in_tiniest_units(magnitude) == gap_number(magnitude) * (1 << scale)
}

proof fn cells_are_in_order(lower: Int, higher: Int, scale: Int) {
  require lower <= higher, widest_scale(lower, higher) <= scale
  decreases scale
  claim cell_holding(lower, scale) <= cell_holding(higher, scale)

  if scale > widest_scale(lower, higher) { cells_are_in_order(lower, higher, scale - 1) }
}

proof fn cell_holds_the_gap(rank: Int, scale: Int) {
  spec parts = 1 << max(scale - gap_scale(rank), 0)

  decreases max(scale, 0)

  claim 0 <= gap_number(rank) - cell_holding(rank, scale) * parts < parts

  if scale > gap_scale(rank) {
    cell_holds_the_gap(rank, scale - 1)
    prove 0 <= cell_holding(rank, scale - 1) - 2 * cell_holding(rank, scale) <= 1
  }
}

proof fn halving_follows_the_digits(stream: [Bool], at: Int, cell: Int, scale: Int, rank: Int) {
  spec depth = scale - gap_scale(rank)

  require -(1 << 53) <= cell < 1 << 53, scale >= 0, at <= stream.size
  decreases scale

  claim if depth >= 0
      and at + depth <= stream.size
      and followed_by(cell, stream, at, depth) == gap_number(rank) {
    halved(stream, at, cell, scale) == Walked { answer: rank, at: at + depth }
  } else {
    not (halved(stream, at, cell, scale) is some(walked) and walked.answer == rank)
  }

  if depth > 0 { follows_in_two(cell, stream, at, 1, depth - 1) }
  if not is_gap(cell, scale) and at < stream.size {
    halving_follows_the_digits(stream, at + 1, followed_by(cell, stream, at, 1), scale - 1, rank)
  }
}

proof fn first_try_takes_53_bits(stream: [Bool], state: State) {
  spec highest = (1023 << 52) - 1

  claim lone_half(0, highest) is none and widest_scale(0, highest) == 1021
  claim cell_holding(0, 1021) == 0 and cell_count(0, highest) == 1 << 53
  claim model.integer(stream, state, 1 << 53) == model.raw_bits(stream, state, 53)

  prove low_width(1 << 53) == 14 and high_limit(1 << 53) == 1 << 39
  prove bit_size((1 << 39) - 1) == 39
  number_splits(stream, state.at, 39, 14)
}

proof fn digits_are_the_gaps(stream: [Bool], start: Int, bits: Int, end: Int) {
  require bits >= 0, is_gap_above(bits, stream, start, end)
  claim end - start == 1074 - gap_scale(bits)
    and number_at(stream, start, end - start) == gap_number(bits)

  gap_is_its_cell(bits)
}

proof fn too_few_digits(stream: [Bool], at: Int, cell: Int, scale: Int) {
  spec unread = stream.size - at

  require 0 <= unread < scale, cell >= 0, followed_by(cell, stream, at, unread) < 1 << 52
  decreases scale

  claim halved(stream, at, cell, scale) is none

  if unread > 0 {
    follows_in_two(cell, stream, at, 1, unread - 1)
    too_few_digits(stream, at + 1, followed_by(cell, stream, at, 1), scale - 1)
  }
}

proof fn walk_follows_its_cell(
  stream: [Bool],
  at: Int,
  weights: [Int],
  cell: Int,
  depth: Int,
  outcome: Int,
) {
  spec unread = stream.size - at
  spec last_cell = followed_by(cell, stream, at, unread)

  require are_weights(weights), 0 <= outcome < weights.size, depth >= 0, at <= stream.size
  decreases stream.size - at

  claim (walk(stream, at, weights, cell, depth) is some(walked) and walked.answer == outcome)
    == holds(weights, outcome, last_cell, depth + unread)

  holder_holds(weights, outcome, cell, depth)
  if holder(weights, cell, depth) is some(answer) {
    parts_are_held(weights, answer, cell, depth, unread, number_at(stream, at, unread))
  } else if unread > 0 {
    walk_follows_its_cell(
      stream,
      at + 1,
      weights,
      followed_by(cell, stream, at, 1),
      depth + 1,
      outcome,
    )
    follows_in_two(cell, stream, at, 1, unread - 1)
  }
}

proof fn parts_are_held(weights: [Int], outcome: Int, cell: Int, depth: Int, more: Int, part: Int) {
  require are_weights(weights), depth >= 0, more >= 0, 0 <= part < 1 << more
  require holds(weights, outcome, cell, depth)
  claim holds(weights, outcome, cell * (1 << more) + part, depth + more)

  (scale, total) = (1 << more, weights.sum())
  shift_of_sum(depth, more)
  prove start_of(weights, outcome, depth + more) == start_of(weights, outcome, depth) * scale
  prove start_of(weights, outcome + 1, depth + more)
    == start_of(weights, outcome + 1, depth) * scale
}

// Where a state stands once a try has added its bits.
spec fn filled(stream: [Bool], state: State, limit: Int, reserve: Int) -> State {
  require 1 <= limit <= 1 << 39, 0 <= reserve <= 24

  end = state.at + bits_to_add(state.range, limit, reserve)
  State { ..state, at: end, value: case_number(stream, state, end), range: case_count(state, end) }
}

spec fn restarted(full: State, limit: Int) -> State {
  require limit >= 1

  State { ..full, value: full.value % limit, range: full.range % limit }
}

// A try keeps the cases in order. Those that it settles come first, and the rest move down to 0.
proof fn try_keeps_order(stream: [Bool], state: State, limit: Int, reserve: Int, end: Int) {
  spec full = filled(stream, state, limit, reserve)
  spec next = restarted(full, limit)
  spec settled = case_count(state, end) - case_count(next, end)

  require 1 <= limit <= 1 << 39, 0 <= reserve <= 24, 0 <= state.value < state.range, full.at <= end

  claim 0 <= full.value < full.range and settled >= 0
  claim bits_to_add(next.range, limit, reserve) > 0
  claim if full.value / limit < full.range / limit {
    case_number(stream, state, end) < settled
  } else {
    0 <= next.value < next.range
      and case_number(stream, state, end) == settled + case_number(stream, next, end)
  }

  later = 1 << (end - full.at)
  whole_runs = full.range - next.range
  follows_in_two(state.value, stream, state.at, full.at - state.at, end - full.at)
  prove 0 <= full.value < full.range
  prove settled == whole_runs * later
  prove case_number(stream, state, end)
    == full.value * later + number_at(stream, full.at, end - full.at)
  prove if full.value / limit < full.range / limit {
    full.value < whole_runs
  } else {
    full.value == whole_runs + next.value
  }
}

proof fn outcome_has_a_case(
  stream: [Bool],
  state: State,
  limit: Int,
  reserve: Int,
  drawn: Drawn,
  answer: Int,
  value_left: Int,
) {
  spec end = drawn.after.at
  spec its_case = case_number(stream, state, end)
    + (value_left - drawn.after.value) * limit
    + answer
    - drawn.answer

  require 1 <= limit <= 1 << 39, 0 <= reserve <= 24, 0 <= state.value < state.range
  require tries(stream, state, limit, reserve) == drawn
  require 0 <= answer < limit, 0 <= value_left < drawn.after.range
  decreases (max(stream.size - state.at, 0), state.range)

  claim 0 <= its_case < case_count(state, end)

  full = filled(stream, state, limit, reserve)
  try_keeps_order(stream, state, limit, reserve, end)
  if full.value / limit >= full.range / limit {
    outcome_has_a_case(stream, restarted(full, limit), limit, reserve, drawn, answer, value_left)
  }
}

proof fn no_other_case(
  stream: [Bool],
  state: State,
  limit: Int,
  reserve: Int,
  drawn: Drawn,
  answer: Int,
  value_left: Int,
  other_stream: [Bool],
  other_value: Int,
) {
  spec end = drawn.after.at
  spec outcome = Drawn { answer, after: State { ..drawn.after, value: value_left } }
  spec other = State { ..state, value: other_value }
  spec its_case = case_number(stream, state, end)
    + (value_left - drawn.after.value) * limit
    + answer
    - drawn.answer

  require 1 <= limit <= 1 << 39, 0 <= reserve <= 24, 0 <= state.value < state.range
  require tries(stream, state, limit, reserve) == drawn
  require 0 <= answer < limit, 0 <= value_left < drawn.after.range
  require 0 <= other_value < state.range, other_stream.size >= end
  decreases (max(stream.size - state.at, 0), state.range)

  claim (tries(other_stream, other, limit, reserve) == outcome)
    == (case_number(other_stream, other, end) == its_case)

  full = filled(stream, state, limit, reserve)
  other_full = filled(other_stream, other, limit, reserve)
  try_keeps_order(stream, state, limit, reserve, end)
  try_keeps_order(other_stream, other, limit, reserve, end)
  if full.value / limit < full.range / limit {
    big.division_is_unique(its_case, limit, value_left, answer)
  } else {
    next = restarted(full, limit)
    outcome_has_a_case(stream, next, limit, reserve, drawn, answer, value_left)
    if other_full.value / limit >= full.range / limit {
      no_other_case(
        stream,
        next,
        limit,
        reserve,
        drawn,
        answer,
        value_left,
        other_stream,
        other_full.value % limit,
      )
    }
  }
}
