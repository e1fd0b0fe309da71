// Runs each kind of draw at a large size, in a built program. It panics if an answer is wrong.

import big { Nat }
import fairdraw { BadWeights, ByteSource, Dry, Sampler, TooFewEntries, Urn, Weights }
import random

fn confirm<E>(what: Str, holds: fn() -> Bool fails E) fails E {
  start = Clock.monotonic()
  if not holds() { panic("wrong: {what}") }
  Console.print("{what}: {Clock.monotonic() - start}")
}

fn nat(n: Int) -> Nat { Nat.from_u64(u64(n)) }

// Ten million draws are enough to reach the pool's full reserve.
fn dice_are_even_and_cheap() -> Bool {
  var sampler = Sampler.new(random.new(1)), pairs = [0; 36]
  for _ in 0..5_400_000 { pairs[6 * sampler.below(6) + sampler.below(6)] += 1 }

  // With 35 degrees of freedom, fair dice pass 75 once in 10,000 seeds.
  chi_squared = F64(pairs.sum(count => (count - 150_000).pow(2))) / 150_000.0
  chi_squared < 75.0 and F64(sampler.bits_used()) < 10_800_000.0 * F64(6).log2() + 150.0
}

// The reserve is full after 2^23 draws, which no other pinned run reaches.
fn long_run_of_choices_is_as_it_was() -> Bool {
  weights = Weights.new([1, 2])
  var sampler = Sampler.new(random.new(1)), ones = 0
  for _ in 0..10_000_000 { ones += sampler.choose(weights) }

  ones == 6_669_019 and sampler.bits_used() == 9_180_712
}

// Half of the floats are below 1/2, a quarter below 1/4 and so on, and half end in a one.
fn floats_are_even_at_every_scale() -> Bool {
  var sampler = Sampler.new(random.new(4)), counts = [0; 12], odd = 0
  for _ in 0..1 << 23 {
    drawn = sampler.float()
    odd += Int(drawn.bits() & 1)
    for scale in 0..12 { counts[scale] += Int(drawn * F64(2 << scale) < 1.0) }
  }

  is_near(odd, 1 << 22) and every scale in 0..12 { is_near(counts[scale], 1 << (22 - scale)) }
}

// This range is too wide for a double to hold its width. Each side of 0 is as even as `float` is.
fn widest_range_is_even_at_every_scale() -> Bool {
  largest = F64.max_value()
  var sampler = Sampler.new(random.new(9)), counts = [0; 24], odd = 0
  for _ in 0..1 << 23 {
    drawn = sampler.float_between(-largest, largest)
    if not (-largest <= drawn < largest) { return false }
    odd += Int(drawn.bits() & 1)
    for scale in 0..12 {
      counts[2 * scale + Int(drawn < 0.0)] += Int(drawn.abs() < largest / F64(1 << scale))
    }
  }

  is_near(odd, 1 << 22) and every at, count in counts { is_near(count, 1 << (22 - at / 2)) }
}

// That's four standard deviations or more.
fn is_near(count: Int, expected: Int) -> Bool { (count - expected).pow(2) < 16 * expected }

fn huge_limit_takes_its_own_length() -> Bool {
  limit = nat(3).shl(100_000_000)
  var sampler = Sampler.new(random.new(2))
  drawn = sampler.below_big(limit)
  drawn.compare(limit) < 0 and drawn.bit_length() > 99_999_950 and sampler.bits_used() < 100_000_050
}

fn huge_odds_take_a_few_bits() -> Bool {
  var sampler = Sampler.new(ByteSource.new([0b0100_0000]))
  numerator = nat(1).shl(100_000_000)
  sampler.chance_big(numerator, numerator.mul(nat(3)).add(nat(1))) and sampler.bits_used() == 4
}

fn million_weights_keep_their_shares() -> Bool {
  unit = nat(3).pow(600)
  weights = Weights.from_big(List.filled_by(1_000_000, at => unit.mul(nat(at % 4))))
  var sampler = Sampler.new(random.new(3)), counts = [0; 4]
  for _ in 0..600_000 { counts[sampler.choose(weights) % 4] += 1 }

  // That's four standard deviations or more.
  counts[0] == 0 and every kind in 1..4 { (counts[kind] - 100_000 * kind).abs() < 1600 }
}

// Returns the shortest of a few runs, since a busy machine only ever adds time.
fn best_time<E>(work: fn() fails E) -> Duration fails E {
  var best = 24h
  for _ in 0..5 {
    start = Clock.monotonic()
    work()
    best = min(best, Clock.monotonic() - start)
  }

  best
}

// A program may share one table, and make a sampler for each seed or request. Making the table
// visits every weight, so a thousand choices beat that only if they don't. They take about a
// fortieth as long.
fn first_choices_are_quick(shares: [Int]) -> Bool {
  var weights = Weights.new([1]), chosen = 0
  making = best_time(() => { weights = Weights.new(shares) })
  choosing = best_time(() => {
    for seed in 0..1000 {
      var sampler = Sampler.new(random.new(seed))
      chosen += sampler.choose(weights)
    }
  })

  chosen > 0 and choosing < making
}

// Only a stream of 100,000 ones leads to the last weight.
fn reaches_a_tiny_weight<E>(pick: fn(edit Sampler<ByteSource>, List<Nat>) -> Size fails E) -> Bool
    fails E {
  huge = nat(1).shl(100_000).checked_sub(nat(10_000)) else panic("it's larger")
  var sampler = Sampler.new(ByteSource.new(List.filled(12_500, u8(0xff))))
  pick(edit sampler, [huge] + List.filled(10_000, nat(1))) == 10_000
    and sampler.bits_used() == 100_000
}

// Whether a draw that one repeated byte never settles reads them all, and then fails.
fn megabyte_runs_dry(
  byte: u8,
  draw: fn(edit Sampler<ByteSource>) fails BadWeights | Dry | TooFewEntries,
) -> Bool {
  var sampler = Sampler.new(ByteSource.new(List.filled(1_000_000, byte)))
  draw(edit sampler) catch Dry(_) { return sampler.bits_used() == 8_000_000 }
  false
}

fn entrants() -> List<Int> { List.filled_by(1_000_000, at => 1 + at % 50) }

fn raffle(weights: [Int], count: Size) -> List<Size> {
  var urn = Urn.new(weights), sampler = Sampler.new(random.new(5))
  sampler.draw_winners(edit urn, count)
}

fn large_raffle_is_quick_and_replays() -> Bool {
  var weights = entrants(), winners = List<Size>()
  time = best_time(() => { winners = raffle(weights, 100_000) })

  var by_hand = Sampler.new(random.new(5))
  for winner in winners[..20] {
    if by_hand.choose(Weights.new(weights)) != winner { return false }
    weights[winner] = 0
  }

  time < 1s and winners.size == 100_000 and Set.of(winners).size == 100_000
}

// Making an urn visits every entry, so 200 rounds beat that only if nothing in them does. Each
// takes the sum past a word and back, draws on bits that need 300 digits, and undoes a failed
// raffle.
fn changes_and_draws_are_quick() -> Bool {
  weights = entrants()
  var urn = Urn.new([]), is_right = true
  making = best_time(() => { urn = Urn.new(weights) })
  using = best_time(() => {
    for round in 0..200 {
      urn.set_big(round, nat(1).shl(300))
      urn.add(1)
      var sampler = Sampler.new(ByteSource.new(List.filled(40, u8(0xff))))
      is_right = is_right and sampler.draw(urn) == urn.size() - 1
      urn.set(round, 1)
      _ = sampler.draw_winners(edit urn, 5) catch _ { continue }
      is_right = false
    }
  })

  is_right and using < making
}

fn urn_grows_and_empties() -> Bool {
  var urn = Urn.new([]), sampler = Sampler.new(random.new(6))
  for weight in entrants() { urn.add(weight) }
  sampler.draw_winners(edit urn, 1_000_000).sorted() == numbers(1_000_000) and urn.total().is_zero()
}

fn numbers(count: Size) -> List<Int> { List.filled_by(count, at => at) }

fn long_shuffle_is_a_full_deal() -> Bool {
  var shuffler = Sampler.new(random.new(7)), dealer = Sampler.new(random.new(7))
  var items = numbers(3_000_000)
  shuffler.shuffle(edit items)
  items == dealer.deal(items.size, items.size) and items.sorted() == numbers(items.size)
}

fn long_deals_have_no_repeats() -> Bool {
  var sampler = Sampler.new(random.new(8))
  Set.of(sampler.deal(1_000_000, 10.pow(18))).size == 1_000_000
    and Set.of(sampler.deal_big(200_000, nat(10).pow(100))).size == 200_000
}

fn main() {
  confirm("ten million dice", dice_are_even_and_cheap)
  confirm("ten million choices from one seed", long_run_of_choices_is_as_it_was)
  confirm("eight million floats", floats_are_even_at_every_scale)
  confirm("eight million floats from the widest range", widest_range_is_even_at_every_scale)
  confirm("a megabyte that keeps missing a range", () => {
    // Each try halves its cell down to 0, which is just outside the range.
    (low, high) = (F64.from_bits(1), F64.max_value())
    megabyte_runs_dry(0, (edit sampler) => _ = sampler.float_between(low, high))
  })

  confirm("a limit of 100 million bits", huge_limit_takes_its_own_length)
  confirm("odds of 100 million bits", huge_odds_take_a_few_bits)
  confirm("a million weights of 950 bits", million_weights_keep_their_shares)
  confirm(
    "first choices from a million equal weights",
    () => first_choices_are_quick(List.filled(1_000_000, 1)),
  )
  confirm(
    "first choices across a million zero weights",
    () => first_choices_are_quick([1] + List.filled(1_000_000, 0) + [2]),
  )
  confirm("a weight of one in 2^100000", () => {
    reaches_a_tiny_weight((edit sampler, weights) => sampler.choose(Weights.from_big(weights)))
  })

  confirm("a megabyte that follows the digits of 1/3", () => {
    megabyte_runs_dry(0x55, (edit sampler) => _ = sampler.chance(1, 3))
  })

  confirm("100,000 winners from a million entrants", large_raffle_is_quick_and_replays)
  confirm("changes and draws in an urn of a million", changes_and_draws_are_quick)
  confirm("a million entrants who are added, and all win", urn_grows_and_empties)
  confirm("an urn's weight of one in 2^100000", () => {
    reaches_a_tiny_weight((edit sampler, weights) => sampler.draw(Urn.from_big(weights)))
  })

  confirm("a megabyte that follows an urn's boundary", () => {
    megabyte_runs_dry(0x55, (edit sampler) => _ = sampler.draw(Urn.new([1, 2])))
  })

  confirm("a shuffle and a deal of three million", long_shuffle_is_a_full_deal)
  confirm("long deals below 10^18 and 10^100", long_deals_have_no_repeats)
}
