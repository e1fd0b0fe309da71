// Makes each kind of draw from the system's random bits, and then rolls dice until 16 bytes run
// out.

import big { Nat }
import fairdraw { ByteSource, Chunk, Sampler, Source, Urn, Weights }

// A source of your own only has to hand over its next bits.
type SystemBits {}

SystemBits is Source {
  fn next_chunk(edit self) -> Chunk? { Chunk { bits: Random.bytes(8).load_be64(0), count: 64 } }
}

fn show_each_draw() {
  var sampler = Sampler.new(SystemBits {})
  Console.print("A die: {1 + sampler.below(6)}")
  Console.print("An event with odds of 2 in 7: {sampler.chance(2, 7)}")

  prizes = ["nothing", "a sticker", "a pony", "a bicycle"]
  weights = Weights.new([70, 29, 0, 1])
  Console.print("A prize, which is never a pony: {prizes[sampler.choose(weights)]}")

  googol = Nat.from_u64(10).pow(100)
  Console.print("A number below a googol: {sampler.below_big(googol)}")
  Console.print(
    "An event with odds of 1 in a googol: {sampler.chance_big(Nat.from_u64(1), googol)}"
  )
  Console.print("A float: {sampler.float()}")
  Console.print("A temperature from -10 to 35: {sampler.float_between(-10.0, 35.0)}")

  var names = ["Ann", "Bob", "Cy", "Di", "Ed"]
  sampler.shuffle(edit names)
  Console.print("A running order: {names}")
  Console.print("Three records to audit, of a billion: {sampler.deal(3, 1_000_000_000)}")
  Console.print("Two different numbers below a googol: {sampler.deal_big(2, googol)}")

  var tickets = Urn.new([5, 0, 3, 2, 4])
  Console.print("Two winners, who are never entrant 1: {sampler.draw_winners(edit tickets, 2)}")
  Console.print("All of that took {sampler.bits_used()} bits.")
}

fn roll_until_dry(bytes: List<u8>) {
  var sampler = Sampler.new(ByteSource.new(bytes)), rolls = ""
  loop {
    roll = sampler.below(6) catch dry {
      Console.print("{bytes.size} bytes gave {rolls.size} dice, {rolls}, and then {dry}.")
      return
    }

    rolls.add("{roll + 1}")
  }
}

fn main() {
  show_each_draw()
  roll_until_dry(Random.bytes(16))
}
