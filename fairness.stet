// Why the model's draws are exact. Nothing here is built into a program.
//
// Suppose that the saved value is uniform below its range, and that the unread bits are fair. A
// *case* is a value together with the next n bits, so the `range << n` cases are equally likely.
// These lemmas count the cases that give each answer. They also show that whatever a draw saves is
// uniform given its answer, which is what the next draw supposes.

import big { bit_size }
import ./model { Drawn, State, bits_to_add, from_pool, high_limit, low_width, tries }
import ./stream { followed_by, follows_in_two, number_at, size_bounds }

// The number of the case that a state is in, looking as far as position `end` of the stream.
spec fn case_number(stream: [Bool], state: State, end: Int) -> Int {
  followed_by(state.value, stream, state.at, end - state.at)
}

spec fn case_count(state: State, end: Int) -> Int { state.range * (1 << max(end - state.at, 0)) }

// No two cases have the same number, so each number below their count is one case's.
pub proof fn cases_are_numbered_once(
  stream: [Bool],
  state: State,
  other_stream: [Bool],
  other_value: Int,
  end: Int,
) {
  spec other = State { ..state, value: other_value }

  require 0 <= state.value < state.range,
    0 <= state.at <= end <= min(stream.size, other_stream.size)
  decreases end

  claim 0 <= case_number(stream, state, end) < case_count(state, end)
  claim (case_number(stream, state, end) == case_number(other_stream, other, end))
    == (state.value == other_value and every at in state.at..end { stream[at] == other_stream[at] })

  if end > state.at {
    cases_are_numbered_once(stream, state, other_stream, other_value, end - 1)
    follows_in_two(state.value, stream, state.at, end - 1 - state.at, 1)
    follows_in_two(other_value, other_stream, state.at, end - 1 - state.at, 1)
  }
}

// The pool is one-to-one. Take any way that a draw can end: how many bits it read, and what range
// it left. Then each answer, with each value left in that range, comes from exactly one case.
pub proof fn one_case_for_each_outcome(
  stream: [Bool],
  state: State,
  limit: Int,
  drawn: Drawn,
  answer: Int,
  value_left: Int,
  other_stream: [Bool],
  other_value: Int,
) {
  spec end = drawn.after.at
  spec outcome = Drawn { answer, after: State { ..drawn.after, value: value_left } }
  spec other = State { ..state, value: other_value }
  spec its_case = case_number(stream, state, end)
    + (value_left - drawn.after.value) * limit
    + answer
    - drawn.answer

  require 1 <= limit <= 1 << 39, 0 <= state.value < state.range
  require from_pool(stream, state, limit) == drawn
  require 0 <= answer < limit, 0 <= value_left < drawn.after.range
  require 0 <= other_value < state.range, other_stream.size >= end

  claim 0 <= its_case < case_count(state, end)
  claim (from_pool(other_stream, other, limit) == outcome)
    == (case_number(other_stream, other, end) == its_case)

  counted = State { ..state, draws: min(state.draws + 1, 1 << 23) }
  reserve = min(bit_size(state.draws), 24)
  outcome_has_a_case(stream, counted, limit, reserve, drawn, answer, value_left)
  no_other_case(
    stream, counted, limit, reserve, drawn, answer, value_left, other_stream, other_value,
  )
}

// Every try settles more than half of its cases, and nearly all once there's a reserve. So with
// fair bits a draw is sure to end.
pub proof fn few_tries_start_again(range: Int, limit: Int, reserve: Int) {
  spec full = range * (1 << bits_to_add(range, limit, reserve))

  require 1 <= limit <= 1 << 39, 0 <= reserve <= 24, range >= 1

  claim (full % limit) * max(2, 1 << reserve) < full

  width = bit_size(limit - 1)
  count = bits_to_add(range, limit, reserve)
  size_bounds(range)
  size_bounds(limit - 1)
  big.bit_size_is_monotonic(limit - 1, (1 << 39) - 1)
  prove width <= 39
  shift_of_sum(bit_size(range) - 1, count)
  shift_of_sum(width, reserve)
  shift_of_sum(width + reserve, bit_size(range) - 1 + count - width - reserve)
  prove full >= 1 << (bit_size(range) - 1 + count)
  prove full >= (1 << width) * (1 << reserve)
  prove full >= limit * (1 << reserve)
}

// A try at a wide integer is uniform on a range that includes every answer, and is barely longer.
pub proof fn wide_tries_cover_the_limit(limit: Int) {
  spec tried = high_limit(limit) * (1 << low_width(limit))

  require limit > 1 << 39

  claim limit <= tried and (tried - limit) * (1 << 38) < limit

  size_bounds(limit - 1)
  shift_of_sum(38, low_width(limit))
}

// The rest is the induction on tries.

// Where a state stands once a try has added its bits.
spec fn filled(stream: [Bool], state: State, limit: Int, reserve: Int) -> State {
  require 1 <= limit <= 1 << 39, 0 <= reserve <= 24

  end = state.at + bits_to_add(state.range, limit, reserve)
  State { ..state, at: end, value: case_number(stream, state, end), range: case_count(state, end) }
}

spec fn restarted(full: State, limit: Int) -> State {
  require limit >= 1

  State { ..full, value: full.value % limit, range: full.range % limit }
}

// A try keeps the cases in order. Those that it settles come first, and the rest move down to 0.
proof fn try_keeps_order(stream: [Bool], state: State, limit: Int, reserve: Int, end: Int) {
  spec full = filled(stream, state, limit, reserve)
  spec next = restarted(full, limit)
  spec settled = case_count(state, end) - case_count(next, end)

  require 1 <= limit <= 1 << 39, 0 <= reserve <= 24, 0 <= state.value < state.range, full.at <= end

  claim 0 <= full.value < full.range and settled >= 0
  claim bits_to_add(next.range, limit, reserve) > 0
  claim if full.value / limit < full.range / limit {
    case_number(stream, state, end) < settled
  } else {
    0 <= next.value < next.range
      and case_number(stream, state, end) == settled + case_number(stream, next, end)
  }

  later = 1 << (end - full.at)
  whole_runs = full.range - next.range
  follows_in_two(state.value, stream, state.at, full.at - state.at, end - full.at)
  shift_of_sum(full.at - state.at, end - full.at)
  prove 0 <= full.value < full.range
  prove case_count(state, end) == full.range * later
  prove settled == whole_runs * later
  prove case_number(stream, state, end)
    == full.value * later + number_at(stream, full.at, end - full.at)
  prove if full.value / limit < full.range / limit {
    full.value < whole_runs
  } else {
    full.value == whole_runs + next.value
  }
}

proof fn outcome_has_a_case(
  stream: [Bool],
  state: State,
  limit: Int,
  reserve: Int,
  drawn: Drawn,
  answer: Int,
  value_left: Int,
) {
  spec end = drawn.after.at
  spec its_case = case_number(stream, state, end)
    + (value_left - drawn.after.value) * limit
    + answer
    - drawn.answer

  require 1 <= limit <= 1 << 39, 0 <= reserve <= 24, 0 <= state.value < state.range
  require tries(stream, state, limit, reserve) == drawn
  require 0 <= answer < limit, 0 <= value_left < drawn.after.range
  decreases (max(stream.size - state.at, 0), state.range)

  claim 0 <= its_case < case_count(state, end)

  full = filled(stream, state, limit, reserve)
  unfold tries(stream, state, limit, reserve)
  try_keeps_order(stream, state, limit, reserve, end)
  if full.value / limit >= full.range / limit {
    outcome_has_a_case(stream, restarted(full, limit), limit, reserve, drawn, answer, value_left)
  } else {
    prove end == full.at and its_case == value_left * limit + answer
    prove (value_left + 1) * limit <= full.range
  }
}

proof fn no_other_case(
  stream: [Bool],
  state: State,
  limit: Int,
  reserve: Int,
  drawn: Drawn,
  answer: Int,
  value_left: Int,
  other_stream: [Bool],
  other_value: Int,
) {
  spec end = drawn.after.at
  spec outcome = Drawn { answer, after: State { ..drawn.after, value: value_left } }
  spec other = State { ..state, value: other_value }
  spec its_case = case_number(stream, state, end)
    + (value_left - drawn.after.value) * limit
    + answer
    - drawn.answer

  require 1 <= limit <= 1 << 39, 0 <= reserve <= 24, 0 <= state.value < state.range
  require tries(stream, state, limit, reserve) == drawn
  require 0 <= answer < limit, 0 <= value_left < drawn.after.range
  require 0 <= other_value < state.range, other_stream.size >= end
  decreases (max(stream.size - state.at, 0), state.range)

  claim (tries(other_stream, other, limit, reserve) == outcome)
    == (case_number(other_stream, other, end) == its_case)

  full = filled(stream, state, limit, reserve)
  other_full = filled(other_stream, other, limit, reserve)
  unfold tries(stream, state, limit, reserve)
  unfold tries(other_stream, other, limit, reserve)
  try_keeps_order(stream, state, limit, reserve, end)
  try_keeps_order(other_stream, other, limit, reserve, end)
  if full.value / limit < full.range / limit {
    prove end == full.at and its_case == value_left * limit + answer
    big.division_is_unique(its_case, limit, value_left, answer)
    if other_full.value / limit >= full.range / limit {
      prove tries(other_stream, other, limit, reserve) != outcome
    }
  } else {
    next = restarted(full, limit)
    outcome_has_a_case(stream, next, limit, reserve, drawn, answer, value_left)
    prove end > full.at
    if other_full.value / limit >= full.range / limit {
      no_other_case(
        stream,
        next,
        limit,
        reserve,
        drawn,
        answer,
        value_left,
        other_stream,
        other_full.value % limit,
      )
    }
  }
}
