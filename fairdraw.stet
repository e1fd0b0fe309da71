// Exactly distributed draws from a stream of fair bits.

pub module

import big { Nat }
import ./deals { dealt_by, dealt_by_big, draw_partners }
import ./doubles { Doubles, double_of, halve_to_gap }
import ./floats
import ./integers { below_narrow, below_wide, is_narrow }
import ./model {
  Drawn, DrawnList, State, after_wins, choice, event, float_in_range, float_tries, integer,
  is_gap_above, is_short_of_a_double, raffle, rank_of, shuffled,
}
import ./nats { values_of }
import ./odds { decide }
import ./orders { is_selection, swaps_repeat_nothing }
import ./pool { Pool }
import ./reader { Reader }
import ./source
import ./stream { number_at }
import ./types
import ./urn as urns { are_winners }
import ./weights { pick }

pub trait Source = source.Source
pub type Chunk = types.Chunk
pub type ByteSource = source.ByteSource
pub type Dry = types.Dry
pub type Weights = weights.Weights
pub type BadWeights = types.BadWeights
pub type Urn = urns.Urn
pub type TooFewEntries = types.TooFewEntries

// Makes draws from a source's bits. It can't be copied, since a copy would use the same bits again.
//
// A draw fails with Dry if the source ends before the answer is settled, and passes on any failure
// of the source's own. After either, every draw fails with Dry.
pub unique type Sampler<S: Source> { reader: Reader<S>, pool: Pool }
  // A draw fails just when the source has let the sampler down, and from then on every draw does.
  // A draw from an urn also fails if that has too few entries, so it has its own claim.
  claim every pub method except [draw, draw_winners] { fails == @reader.has_failed }
  claim every pub method {
    if old @reader.has_failed { fails Dry }
  }
  // The claims of all of a sampler's draws can be about one and the same stream.
  claim every pub method {
    every stream: List<Bool> {
      if @reader.is_reading(stream) { (old @reader).is_reading(stream) }
    }
  }

// Makes a sampler. It reads nothing until a draw needs a bit.
pub fn Sampler.new(take source: S) -> Sampler<S> {
  claim result.state() == State { at: 0, value: 0, range: 1, draws: 0 }
  claim every stream: List<Bool> { result.reader.is_reading(stream) }

  Sampler { reader: Reader.new(source), pool: Pool.new() }
}

// Returns how many of the source's bits the draws have taken, including those that are saved for
// later draws. The rest of a chunk doesn't count until it's taken too.
pub fn Sampler.bits_used(self) -> Int { @reader.bits_used() }

// Returns the source's next `count` bits as a number, with the first of them highest.
pub fn Sampler.bits(edit self, count: Int) -> u64 fails Dry | S.Failure {
  spec start = (old self).bits_used()

  require 0 <= count <= 64
  claim if succeeds { result < 1 << count }
  claim if succeeds {
    @bits_used() == start + count and identical(@pool, old @pool)
  }

  claim every stream: List<Bool> {
    if @has_read(stream, since: old self) {
      if succeeds { result == number_at(stream, start, count) } else { stream.size < start + count }
    }
  }

  @reader.check_usable()
  @reader.read_bits(count)
}

// Returns an integer from 0 to `limit - 1`, each exactly as likely as the others.
pub fn Sampler.below(edit self, limit: Int) -> Int fails Dry | S.Failure {
  require limit >= 1
  claim if succeeds {
    0 <= result < limit and @bits_used() >= (old self).bits_used()
  }

  claim every stream: List<Bool> {
    if @has_read(stream, since: old self) {
      integer(stream, (old self).state(), limit) == if succeeds { @drew(result) } else { none }
    }
  }

  @reader.check_usable()

  // Going through `integers.below` here makes a die take a quarter longer.
  if is_narrow(limit) {
    return Int(below_narrow(u64(limit), edit @pool, edit @reader))
  }

  below_wide(limit, edit @pool, edit @reader)
}

// The same as `below`, for a limit of any length. For a limit that fits in an Int, the two give the
// same draws. The time is linear in the limit's length.
pub fn Sampler.below_big(edit self, limit: Nat) -> Nat fails Dry | S.Failure {
  require not limit.is_zero()
  claim if succeeds { result.value() < limit.value() }
  claim every stream: List<Bool> {
    if @has_read(stream, since: old self) {
      integer(stream, (old self).state(), limit.value())
        == if succeeds { @drew(result.value()) } else { none }
    }
  }

  @reader.check_usable()
  integers.below_big(limit, edit @pool, edit @reader)
}

// Returns true with a probability of exactly numerator / denominator.
pub fn Sampler.chance(edit self, numerator: Int, denominator: Int) -> Bool fails Dry | S.Failure {
  require 0 <= numerator <= denominator, denominator >= 1
  claim if succeeds and numerator == 0 { not result }
  claim if succeeds and numerator == denominator { result }
  claim every stream: List<Bool> {
    if @has_read(stream, since: old self) {
      event(stream, (old self).state(), numerator, denominator)
        == if succeeds { @drew(Int(not result)) } else { none }
    }
  }

  @reader.check_usable()
  if numerator == 0 or numerator == denominator { return numerator != 0 }

  decide(:small(u64(numerator), u64(denominator)), edit @pool, edit @reader)
}

// The same as `chance`, for a fraction of any length. Equal fractions give the same draws. Each
// call divides the two numbers, so for many draws it's quicker to `choose` from two weights.
// It panics if the fraction is more than 1.
pub fn Sampler.chance_big(edit self, numerator: Nat, denominator: Nat) -> Bool
    fails Dry | S.Failure {
  require not denominator.is_zero()
  claim numerator.value() <= denominator.value()  // No other call comes back.
  claim if succeeds and numerator.is_zero() { not result }
  claim if succeeds and numerator == denominator { result }
  claim every stream: List<Bool> {
    if @has_read(stream, since: old self) {
      event(stream, (old self).state(), numerator.value(), denominator.value())
        == if succeeds { @drew(Int(not result)) } else { none }
    }
  }

  // As a `require`, this comparison would give every caller a warning that it runs a loop.
  if numerator.compare(denominator) > 0 { panic("the numerator is larger than the denominator") }

  @reader.check_usable()

  // Two Nats that differ have different values. An importer's proof doesn't find that by itself.
  proof numerator.equals_by_value(denominator)
  if numerator.is_zero() or numerator == denominator { return not numerator.is_zero() }

  decide(:large(numerator, denominator), edit @pool, edit @reader)
}

// Returns the index of one of the weights, with a probability of exactly its share of their sum.
pub fn Sampler.choose(edit self, weights: Weights) -> Size fails Dry | S.Failure {
  claim if succeeds {
    result < weights.values().size and weights.values()[result] != 0
  }

  claim every stream: List<Bool> {
    if @has_read(stream, since: old self) {
      choice(stream, (old self).state(), weights.values())
        == if succeeds { @drew(result) } else { none }
    }
  }

  @reader.check_usable()
  pick(weights, edit @pool, edit @reader)
}

// Returns a uniform real number in [0, 1), rounded down to a double. So every double in that range
// can come up, including 0 and the subnormals, and its probability is exactly the distance to the
// next one. It takes 54 bits on average.
pub fn Sampler.float(edit self) -> F64 fails Dry | S.Failure {
  spec start = (old self).bits_used()

  claim if succeeds { 0.0 <= result < 1.0 and identical(@pool, old @pool) }
  claim every stream: List<Bool> {
    if @has_read(stream, since: old self) {
      if succeeds {
        is_gap_above(result.bits(), stream, start, @bits_used())
      } else {
        is_short_of_a_double(stream, start)
      }
    }
  }

  @reader.check_usable()
  floats.from_0_to_1(edit @reader)
}

// Returns a uniform real number from `low` up to but not including `high`, rounded down to a
// double. So every double in that range can come up, in proportion to the distance to the next one,
// and a zero is never -0. From 0 to 1, it gives the same draws as `float`.
pub fn Sampler.float_between(edit self, low: F64, high: F64) -> F64 fails Dry | S.Failure {
  spec lowest = rank_of(low)
  spec highest = rank_of(high) - 1

  require low.is_finite(), high.is_finite(), low < high
  claim if succeeds { low <= result < high and result.bits() != 1 << 63 }
  claim every stream: List<Bool> {
    if @has_read(stream, since: old self) {
      float_in_range(stream, (old self).state(), lowest, highest)
        == if succeeds { @drew(rank_of(result)) } else { none }
    }
  }

  @reader.check_usable()
  var range = Doubles.between(low, high)

  // Trying again wastes bits, and half a cell can be a quarter of a narrow range's tries.
  if range.lone_half() is some(end) {
    if @chance(1, 2 * range.cell_count() - 1) { return double_of(end) }
    range = range.without(end)
  }

  loop {
    decreases @reader.bits_to_go()
    invariant not @reader.has_failed
    invariant every stream: List<Bool> {
      if @reader.is_reading(stream) {
        (old @reader).is_reading(stream)
          and float_in_range(stream, (old self).state(), lowest, highest)
            == float_tries(stream, @state(), range.lowest, range.highest)
      }
    }

    cell = range.first_cell() + @below(range.cell_count())
    rank = halve_to_gap(cell, range.scale(), edit @reader)

    // The cell at the end that's nearer 0 may still stick out, if there are over 2^51 of them.
    if range.has(rank) { return double_of(rank) }
  }
}

// Puts the items in an order that's exactly as likely as any other. If it fails, none has moved.
pub fn Sampler.shuffle<S, T: Any>(edit self, edit items: [T]) fails Dry | S.Failure {
  spec size = items.size

  claim is_permutation(items, old items)
  claim if fails { identical(items, old items) }
  claim every stream: List<Bool> {
    if @has_read(stream, since: old self) {
      if model.deal(stream, (old self).state(), size, size) is some(order) {
        succeeds
          and @state() == order.after
          and every at, from in order.answers { identical(items[at], (old items)[from]) }
      } else {
        fails
      }
    }
  }

  @reader.check_usable()
  partners = draw_partners(items.size, Int(items.size), edit @pool, edit @reader)
  for place, partner in partners {
    invariant every at, from in shuffled(partners[..place], size) {
      0 <= from < size and identical(items[at], (old items)[from])
    }

    items.swap(place, partner)
  }
}

// Returns `count` different integers from 0 to `limit - 1`, with every ordered selection equally
// likely. They're the start of the list that `shuffle` would make of all those integers, but the
// time and memory depend only on the count.
pub fn Sampler.deal(edit self, count: Int, limit: Int) -> List<Int> fails Dry | S.Failure {
  require 0 <= count <= limit
  claim if succeeds { result.size == count and is_selection(result, limit) }
  claim every stream: List<Bool> {
    if @has_read(stream, since: old self) {
      model.deal(stream, (old self).state(), count, limit)
        == if succeeds { @drew_list(result) } else { none }
    }
  }

  @reader.check_usable()
  partners = draw_partners(count, limit, edit @pool, edit @reader)
  proof swaps_repeat_nothing(partners, limit)
  dealt_by(partners, proof_only(limit))
}

// The same as `deal`, for a limit of any length. For a limit that fits in an Int, the two give the
// same draws. It panics if the count is above the limit.
pub fn Sampler.deal_big(edit self, count: Int, limit: Nat) -> List<Nat> fails Dry | S.Failure {
  require count >= 0
  claim count <= limit.value()  // No other call comes back.
  claim if succeeds {
    result.size == count and is_selection(values_of(result), limit.value())
  }

  claim every stream: List<Bool> {
    if @has_read(stream, since: old self) {
      model.deal(stream, (old self).state(), count, limit.value())
        == if succeeds { @drew_list(values_of(result)) } else { none }
    }
  }

  // This isn't a `require`, for the same reason as in `chance_big`.
  if Nat.from_u64(u64(count)).compare(limit) > 0 { panic("the count is above the limit") }

  @reader.check_usable()
  partners = draw_partners(count, limit, edit @pool, edit @reader)
  proof swaps_repeat_nothing(values_of(partners), limit.value())
  dealt_by_big(partners, proof_only(limit))
}

// Returns the index of one of the urn's entries. It gives the same answer, and takes the same bits,
// as `choose` would with a new table of the urn's weights. If they're all zero, it takes no bits
// and the sampler can still be used.
pub fn Sampler.draw(edit self, urn: Urn) -> Size fails Dry | TooFewEntries | S.Failure {
  claim fails == (@reader.has_failed or urn.count_above_zero() == 0)
  claim if not old @reader.has_failed and urn.count_above_zero() == 0 {
    fails TooFewEntries and identical(self, old self)
  }

  claim if succeeds { result < urn.size() and urn.values()[result] > 0 }
  claim every stream: List<Bool> {
    if @has_read(stream, since: old self) and urn.count_above_zero() > 0 {
      choice(stream, (old self).state(), urn.values())
        == if succeeds { @drew(result) } else { none }
    }
  }

  @reader.check_usable()
  urn.check_enough(1)
  urn.pick(edit @pool, edit @reader)
}

// Returns `count` different indexes of the urn, in the order that they won. Each is a `draw`, after
// which the winner's weight becomes zero. If it fails, the urn is as it was. If that's because too
// few weights are above zero, it takes no bits and the sampler can still be used.
pub fn Sampler.draw_winners(edit self, edit urn: Urn, count: Int) -> List<Size>
    fails Dry | TooFewEntries | S.Failure {
  spec weights = (old urn).values()
  spec has_enough = count <= (old urn).count_above_zero()

  require count >= 0
  claim fails == (@reader.has_failed or not has_enough)
  claim if not old @reader.has_failed and not has_enough {
    fails TooFewEntries and identical(self, old self)
  }

  claim urn.values() == if succeeds { after_wins(weights, result) } else { weights }
  claim urn.size() == (old urn).size()
  claim if succeeds { result.size == count and are_winners(result, weights) }
  claim every stream: List<Bool> {
    if @has_read(stream, since: old self) and has_enough {
      raffle(stream, (old self).state(), weights, count)
        == if succeeds { @drew_list(result) } else { none }
    }
  }

  @reader.check_usable()
  urn.check_enough(count)
  urn.pick_winners(count, edit @pool, edit @reader)
}

// Whether a draw began with a working sampler, and `stream` could be all of its source's bits.
spec fn Sampler.has_read(self, stream: [Bool], since: Sampler<S>) -> Bool {
  not since.reader.has_failed and @reader.is_reading(stream)
}

spec fn Sampler.state(self) -> State { @pool.state(@reader) }

// The model's account of a draw that gave `answer`, and left the sampler as it is now.
spec fn Sampler.drew(self, answer: Int) -> Drawn { Drawn { answer, after: @state() } }

spec fn Sampler.drew_list(self, answers: [Int]) -> DrawnList {
  DrawnList { answers, after: @state() }
}
