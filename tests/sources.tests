import big { Nat }
import fairdraw { ByteSource, Chunk, Dry, Sampler, Source, Urn, Weights }
import random
import ./helpers { BitCount, bits_of, bits_of_words }
import ./script { ChunkSize, playing }

test "bits come out in order, however the source cuts them up" (
  words: List<u64>,
  chunk_size: ChunkSize,
  counts: List<BitCount>,
) {
  stream = bits_of_words(words)
  var sampler = playing(stream, chunk_size), used = 0
  for count in counts {
    if used + count > stream.size {
      expect sampler.bits(count) fails Dry {}
      return
    }

    drawn = bits_of(sampler.bits(count).to_radix(2, 64))
    expect drawn == List.filled(64 - count, false) + stream[used..used + count]
    used += count
    expect sampler.bits_used() == used
  }
}

test "a byte source gives every bit of its bytes, and then runs dry" (bytes: List<u8>) {
  var sampler = Sampler.new(ByteSource.new(bytes))
  for byte in bytes {
    expect sampler.bits(3) == byte >> 5
    expect sampler.bits(5) == byte & 31
  }

  expect sampler.bits(1) fails Dry {}
}

test "a seeded generator is a source" {
  var sampler = Sampler.new(random.new(7)), generator = random.new(7)
  for _ in 0..3 { expect sampler.bits(64) == generator.next() }
}

data Unplugged {}

type Outage = ends | breaks

// Gives one byte of ones, ends or fails once, and then works again.
type Flaky { outage: Outage, calls: Int = 0 }

Flaky is Source {
  fn next_chunk(edit self) -> Chunk? fails Unplugged {
    @calls += 1
    if @calls == 1 { return Chunk { bits: 0xff, count: 8 } }
    if @calls > 2 { return Chunk { bits: 0x0123_4567_89ab_cdef, count: 64 } }
    if @outage == :breaks { fail Unplugged {} }
    none
  }
}

test "a source isn't asked until a bit is needed, and its own failure ends the sampler" {
  var sampler = Sampler.new(Flaky { outage: :breaks })
  expect sampler.bits(8) == 0xff
  expect sampler.bits(0) == 0
  expect sampler.bits(1) fails Unplugged {}
  expect sampler.bits(1) fails Dry {}
}

// One draw for each way into the sampler. Those up to `float` need more than a byte of ones.
type Route =
  | bits
  | narrow
  | power_of_two
  | wide
  | small_nat
  | huge_nat
  | event
  | big_event
  | choice
  | shuffle
  | deal
  | big_deal
  | from_urn
  | winners
  | float_between
  | float
  | no_bits
  | only_integer
  | sure_event
  | impossible_big_event
  | sure_choice
  | only_float
  | empty_shuffle
  | lone_shuffle
  | empty_deal
  | empty_big_deal
  | from_sure_urn
  | from_empty_urn
  | no_winners
  | too_many_winners

fn draw(edit sampler: Sampler<Flaky>, route: Route) {
  match route {
    :bits => _ = sampler.bits(9)
    :narrow => _ = sampler.below(3)
    :power_of_two => _ = sampler.below(512)
    :wide => _ = sampler.below(Int.max_value())
    :small_nat => _ = sampler.below_big(Nat.from_u64(3))
    :huge_nat => _ = sampler.below_big(Nat.from_u64(10).pow(30))
    :event => _ = sampler.chance(999, 1000)
    :big_event => _ = sampler.chance_big(Nat.from_u64(999), Nat.from_u64(1000))
    :choice => _ = sampler.choose(Weights.new([999, 1]))
    :shuffle => shuffle(edit sampler, 9)
    :deal => _ = sampler.deal(3, 8)
    :big_deal => _ = sampler.deal_big(3, Nat.from_u64(8))
    :from_urn => _ = sampler.draw(Urn.new([999, 1]))
    :winners => raffle(edit sampler, [999, 1], 2)
    :float_between => _ = sampler.float_between(-10.0, 35.0)
    :float => _ = sampler.float()
    :no_bits => _ = sampler.bits(0)
    :only_integer => _ = sampler.below(1)
    :sure_event => _ = sampler.chance(1, 1)
    :impossible_big_event => _ = sampler.chance_big(Nat.zero(), Nat.from_u64(1))
    :sure_choice => _ = sampler.choose(Weights.new([0, 1]))
    :only_float => _ = sampler.float_between(1.0, 1.0 + F64.epsilon())
    :empty_shuffle => shuffle(edit sampler, 0)
    :lone_shuffle => shuffle(edit sampler, 1)
    :empty_deal => _ = sampler.deal(0, 0)
    :empty_big_deal => _ = sampler.deal_big(0, Nat.zero())
    :from_sure_urn => _ = sampler.draw(Urn.new([0, 1]))
    :from_empty_urn => _ = sampler.draw(Urn.new([]))
    :no_winners => raffle(edit sampler, [], 0)
    :too_many_winners => raffle(edit sampler, [1], 2)
  }
}

fn raffle(edit sampler: Sampler<Flaky>, weights: [Int], count: Size) {
  var urn = Urn.new(weights)
  _ = sampler.draw_winners(edit urn, count)
}

fn shuffle(edit sampler: Sampler<Flaky>, size: Size) {
  var items = List.filled(size, 0)
  sampler.shuffle(edit items)
}

test "after any draw is cut off, every draw fails, though the source works again" {
  outage = each(Outage.all)
  cut_off = each(Route.all[..=Int(Route.float)])
  var sampler = Sampler.new(Flaky { outage })
  match outage {
    :ends => expect draw(edit sampler, cut_off) fails Dry {}
    :breaks => expect draw(edit sampler, cut_off) fails Unplugged {}
  }

  for later in Route.all { expect draw(edit sampler, later) fails Dry {} }
  expect sampler.bits_used() == 8
}

test "a shuffle whose source ends or fails partway moves nothing" {
  outage = each(Outage.all)
  var sampler = Sampler.new(Flaky { outage }), items = [0, 1, 2, 3, 4, 5, 6, 7]
  match outage {
    :ends => expect sampler.shuffle(edit items) fails Dry {}
    :breaks => expect sampler.shuffle(edit items) fails Unplugged {}
  }

  expect items == [0, 1, 2, 3, 4, 5, 6, 7]
}

// The byte of ones is enough for the last entry to win, and not for them all to.
test "a raffle whose source ends or fails partway leaves the urn as it was" {
  outage = each(Outage.all)
  var sampler = Sampler.new(Flaky { outage }), urn = Urn.new([1, 2, 3, 4, 5, 6])
  match outage {
    :ends => expect sampler.draw_winners(edit urn, 6) fails Dry {}
    :breaks => expect sampler.draw_winners(edit urn, 6) fails Unplugged {}
  }

  expect every at in 0..6 { urn.weight(at).to_u64() == u64(at + 1) }
  expect urn.total().to_u64() == 21 and urn.count_above_zero() == 6
}
