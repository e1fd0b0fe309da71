// What each draw gives, as plain arithmetic on one list of bits. The sampler's claims say that it
// does just this, and fairness.stet proves that this is fair. Nothing here is built into a program.
//
// It shares no code or constant with the sampler, so a change that alters any draw breaks a claim.
// Each function gives none if the stream ends before the draw is settled.

import big { bit_size }
import ./stream { number_at }

// A sampler between draws. It has taken `at` bits, and holds a saved `value` that's below `range`.
pub spec data State { at: Int, value: Int, range: Int, draws: Int }

pub spec data Drawn { answer: Int, after: State }

// Takes a number below `limit` out of the saved value.
pub spec fn from_pool(stream: [Bool], state: State, limit: Int) -> Drawn? {
  require 1 <= limit <= 1 << 39

  draws = min(state.draws + 1, 1 << 23)
  tries(stream, State { ..state, draws }, limit, reserve: min(bit_size(state.draws), 24))
}

// Appends some bits to the value, and divides it by the limit. If it's in the range's last, partial
// run of `limit` numbers, that run becomes the range for another try.
pub spec fn tries(stream: [Bool], state: State, limit: Int, reserve: Int) -> Drawn? {
  require 1 <= limit <= 1 << 39, 0 <= reserve <= 24
  decreases (max(stream.size - state.at, 0), max(state.range, 0))

  count = bits_to_add(state.range, limit, reserve)
  at = state.at + count
  if at > stream.size { return none }

  value = state.value * (1 << count) + number_at(stream, state.at, count)
  range = state.range * (1 << count)
  if value / limit < range / limit {
    return Drawn {
      answer: value % limit,
      after: State { ..state, at, value: value / limit, range: range / limit },
    }
  }

  tries(stream, State { ..state, at, value: value % limit, range: range % limit }, limit, reserve)
}

// Any rule would be fair here, so long as it can't see the value.
pub spec fn bits_to_add(range: Int, limit: Int, reserve: Int) -> Int {
  require 1 <= limit <= 1 << 39, 0 <= reserve <= 24
  claim result > 0 or (result == 0 and range >= limit)
  claim result <= 64

  width = bit_size(limit - 1)
  proof if range < limit { big.bit_size_is_monotonic(max(range, 0), limit - 1) }
  if bit_size(range) > width + reserve { return 0 }
  min(width + 2 * reserve, 63) + 1 - bit_size(range)
}
