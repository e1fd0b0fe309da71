// Prints the time and the bits that each kind of draw takes.

import big { Nat }
import fairdraw { Dry, Sampler, TooFewEntries, Urn, Weights }
import random { Rng }

const rounds = 40

// Reports the best round, since a busy machine only ever adds time. The answers are added up and
// printed so that the compiler can't drop the work.
fn measure(name: Str, draws: Int, draw: fn(edit Sampler<Rng>) -> u64 fails Dry | TooFewEntries) {
  var sampler = Sampler.new(random.new(1)), checksum: u64 = 0, best = F64.infinity()
  for _ in 0..rounds {
    start = Clock.monotonic()
    for _ in 0..draws { checksum = checksum +% draw(edit sampler) }
    best = min(best, (Clock.monotonic() - start).float_seconds())
  }

  nanoseconds = best * 1e9 / F64(draws)
  bits = F64(sampler.bits_used()) / F64(rounds * draws)
  columns = nanoseconds.to_fixed(1).pad_start(10) + bits.to_fixed(5).pad_start(16)
  Console.print("{name.pad_end(36)}{columns}  {checksum.hex(16)}")
}

fn main() {
  many = 500_000
  six = 6 + Env.args().size  // This keeps the limits from being constants.
  medium = Nat.from_u64(10).pow(77)
  huge = Nat.from_u64(10).pow(300_000)
  part = Nat.from_u64(3).pow(161)
  four = Weights.new([1, 2, 3, 4])
  thousand =
    Weights.from_big(List.filled_by(1000, at => huge.shr(990_000).mul(Nat.from_u64(u64(at)))))
  million = Weights.new(List.filled_by(1_000_000, at => 1_000_000_000_000 / (at + 1)))

  Console.print("{"draw".pad_end(36)}{"ns".pad_start(10)}{"bits".pad_start(16)}  checksum")
  measure("below(6)", many, (edit sampler) => u64(sampler.below(six)))
  measure(
    "below(6 * 10^17)",
    many,
    (edit sampler) => u64(sampler.below(six * 100_000_000_000_000_000)),
  )
  measure("below_big(10^77)", many / 10, (edit sampler) => sampler.below_big(medium).limbs[0])
  measure("below_big(10^300000)", 50, (edit sampler) => sampler.below_big(huge).limbs[0])
  measure("chance(2, 6)", many, (edit sampler) => u64(Int(sampler.chance(2, six))))
  measure("chance(1, 6000)", many, (edit sampler) => u64(Int(sampler.chance(1, six * 1000))))
  measure(
    "chance_big(3^161, 10^77)",
    many / 10,
    (edit sampler) => u64(Int(sampler.chance_big(part, medium))),
  )
  measure("choose, 4 weights", many, (edit sampler) => u64(sampler.choose(four)))
  measure(
    "choose, 1000 weights of 6500 bits",
    many,
    (edit sampler) => u64(sampler.choose(thousand)),
  )
  measure("choose, a million weights", many, (edit sampler) => u64(sampler.choose(million)))
  measure("float()", many, (edit sampler) => sampler.float().bits())
  measure(
    "float_between(-10, 35)",
    many,
    (edit sampler) => sampler.float_between(-10.0, F64(six + 29)).bits(),
  )
  measure(
    "float_between(0.7, 1.3)",
    many,
    (edit sampler) => sampler.float_between(0.7, F64(six + 7) / 10.0).bits(),
  )

  var deck = List.filled_by(52, at => u64(at))
  measure("shuffle, 52 items", many / 50, (edit sampler) => {
    sampler.shuffle(edit deck)
    deck[0]
  })

  measure("deal(5, 52)", many / 10, (edit sampler) => u64(sampler.deal(5, 52)[4]))
  measure(
    "deal_big(5, 10^77)",
    many / 50,
    (edit sampler) => sampler.deal_big(5, medium)[4].limbs[0],
  )
  small_urn = Urn.new([1, 2, 3, 4])
  large_urn = Urn.new(List.filled_by(1_000_000, at => 1 + at % 50))
  measure("draw, an urn of 4", many / 10, (edit sampler) => u64(sampler.draw(small_urn)))
  measure("draw, an urn of a million", many / 50, (edit sampler) => u64(sampler.draw(large_urn)))
  measure("draw_winners, 3 from an urn of 4", many / 10, (edit sampler) => {
    var urn = copy small_urn
    u64(sampler.draw_winners(edit urn, 3)[2])
  })
}
