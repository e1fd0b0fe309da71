# fairdraw
fairdraw is a Stet package for random draws that have to be exactly fair, such as raffles, audit samples and games of chance. Taking a random word modulo a range quietly favors some answers. This package never rounds a probability: given fair bits, each outcome has exactly the odds that you state. The same bits always give the same draws, so anyone who has them can check a result. It also saves the randomness that each draw leaves over, so a long run of dice takes only 2.585 bits a roll.

## Getting started
In your project, run `stet add DIR me/fairdraw`, where DIR is this folder. Then put this in src/main.stet, and run it with `stet run`.

```stet
import big { Nat }
import me/fairdraw { Sampler, Urn, Weights }
import random

fn main() {
  // A seed gives the same draws every time. For unpredictable ones, see "Sources" below.
  var sampler = Sampler.new(random.new(2027))
  Console.print("Die: {1 + sampler.below(6)}")
  Console.print("Rain: {sampler.chance(2, 7)}")
  Console.print("Prize: {sampler.choose(Weights.new([70, 29, 0, 1]))}")  // This is never 2.
  Console.print("Serial number: {sampler.below_big(Nat.from_u64(10).pow(30))}")
  Console.print("Fraction: {sampler.float()}")
  Console.print("Temperature: {sampler.float_between(-10.0, 35.0)}")

  var names = ["ann", "bob", "cy", "di"], tickets = Urn.new([5, 0, 3, 2])
  sampler.shuffle(edit names)
  Console.print("Order: {names}")
  Console.print("Records to audit: {sampler.deal(3, 1_000_000)}")
  Console.print("Winners: {sampler.draw_winners(edit tickets, 2)}")
  Console.print("Bits used: {sampler.bits_used()}")
}
```

It prints this:

```text
Die: 5
Rain: false
Prize: 0
Serial number: 986550208134194321380207661377
Fraction: 0.6945285792951807
Temperature: 31.01360267020955
Order: ["bob", "di", "ann", "cy"]
Records to audit: [745103, 366397, 157019]
Winners: [0, 2]
Bits used: 290
```

## The draws
Every draw is a method of a `Sampler`. Those whose names end in `_big` take `big.Nat`s of any length.

| Call | What it gives |
|-|-|
| `below(limit)`, `below_big(limit)` | An integer from 0 to `limit - 1` |
| `chance(a, b)`, `chance_big(a, b)` | True with the probability a/b |
| `choose(weights)` | An index, in proportion to its weight. Make the table once, with `Weights.new` or `Weights.from_big` |
| `float()` | A uniform real in [0, 1), rounded down to a double. Any such double can come up, down to 2^-1074 and 0 |
| `float_between(low, high)` | A uniform real from `low` up to but not including `high`, rounded down to a double. Any such double can come up, and a zero is never -0. From 0 to 1, it gives the same draws as `float()` |
| `shuffle(edit items)` | The same items, in place, with every order equally likely |
| `deal(count, limit)`, `deal_big(count, limit)` | That many different integers from 0 to `limit - 1`, with every ordered selection equally likely |
| `draw(urn)` | An index, in proportion to its weight in an urn, which is left as it is |
| `draw_winners(edit urn, count)` | That many indexes of an urn, in order. Each one's weight becomes zero before the next is drawn |
| `bits(count)` | The next 0 to 64 bits, as they are |
| `bits_used()` | How many bits the draws have taken |

An `Urn` holds weights that can change between draws. It may be empty or all zero, and its entries keep their indexes. Make one with `Urn.new(weights)`, and change it with `set(index, weight)` and `add(weight)`, or use `from_big`, `set_big` and `add_big`. You can read its `size()`, `count_above_zero()`, `weight(index)` and `total()`. No draw or change visits every entry, except that adding one does each time the size doubles. If the weights never change, a table is quicker.

A call can fail in three ways, besides passing on a failure of your source's own. A call that fails leaves your list or urn as it was.
- It fails with `Dry` if the source runs out of bits.
- It fails with `BadWeights` if a weight is negative, or if a table has none above zero.
- It fails with `TooFewEntries` if you ask an urn for more indexes than it has weights above zero. That takes no bits, and the sampler can still be used.

A caller's mistake panics. A limit has to be at least 1, except in a deal of nothing, and odds have to be from 0 to 1. A count can't be negative or above a deal's limit, and an urn's index has to be in range. A float's ends have to be finite, with the low one less than the high one, where -0 counts as 0.

## Sources
A sampler reads its bits from a source. That can be a seeded `random.new(seed)`, some bytes as in `ByteSource.new(Random.bytes(128))`, or any type of yours that meets `Source` by handing over 1 to 64 bits at a time. [demo/main.stet](demo/main.stet) makes one from the system's random bits, which never runs dry.

- **Give each sampler bits of its own.** Two samplers that are given one `ByteSource` or generator each get a copy of it, and so use the same bits. That's only what you want if you're replaying a source.
- **Don't retry or drop a draw that runs dry.** Some outcomes need more bits than others, so either would favor the quick ones. From sources of one byte, that makes `chance(1, 10)` come true 8.6% of the time. So once a source ends or fails, every draw from that sampler fails with `Dry`, even one that needs no bits or asks for too many winners. Give the sampler enough bits for all of your draws, and have a source wait if its bits are only late.
- **The draws are only as fair as the bits.** A seeded generator has only 2^64 seeds, which can't reach every order of more than 20 items.
- **A stuck source can keep a draw reading for as long as it lasts.** Endless 1 bits do that to `below(3)`, and endless 0 bits do it to `float_between(0.1, 1.0)`. There's no cutoff, since any answer then would be biased.
- **A draw's time depends on its answer,** so it doesn't hide a secret from someone who can time it.

## Budgeting bits
If a sampler's very first draw is an event or a choice, it stops at the first bit that settles it, so such an event takes at most 2 bits on average. Most later draws read ahead to keep a reserve, which grows slowly to at most 63 bits. They fail if the source can't fill it, even when the bits that are left could have given an answer. One byte gives eight `below(2)`, but only two `chance(1, 2)`.

To budget for a run, start from its outcomes' information, which is log2(1/p) bits for an outcome whose probability is p. Add the extra bits from this table, and leave a margin, since they're measurements and not limits. The waste keeps growing for as long as a run lasts. Unless the outcomes are equally likely, their information varies from run to run too, usually by much more than the waste.

| Draw | Extra bits in 100,000 draws | In 100 million | For each million after that |
|-|-:|-:|-:|
| `below(6)` | under 90 | 63 | under 0.1 |
| `float_between(-10.0, 35.0)` | under 50 | 28 | 0.3 to 0.5 |
| `chance(1, 3)` | under 200 | 189 | 0.6 to 1.0 |
| `choose` or `draw` from 1,000 equal weights | under 420 | 636 | 1.4 to 2.0 |
| `choose` or `draw` from a million equal weights | under 6,100 | 9,578 | 40 to 43 |

The figures for 100,000 draws cover 1,000 seeds, and those for 100 million are from just one. [docs/measurements.md](docs/measurements.md) has more of them, and says how long each draw takes.

## Replaying a draw
An auditor can replay a shuffle or a deal from integer draws. A shuffle of n items has a count and a limit of n, and a deal starts from the list of 0 to `limit - 1`.
1. For each `place` from 0 to `count - 1`, in that order, draw `partner[place] = place + below(limit - place)`. `below_big` gives the same draws, and `below(1)` takes no bits.
2. For each `place` in the same order, swap the items at `place` and `partner[place]`.
3. The answer is the first `count` items.

They take just the bits that those draws do, and leave later draws the same. So asking for a longer deal never changes how it starts. To replay a deal whose list is too long to make, find its item i like this: start with `x = partner[i]`, and for each `place` from i - 1 down to 0, set `x = place` if `partner[place] == x`.

Each draw from an urn gives the same index, takes the same bits and leaves later draws the same as `choose` would, with a new table of the urn's present weights, zeros included. So a raffle that remakes its table for each winner replays with the same winners.

## In a careful program
Under `must only panic explicitly`, a program or a library has to prove its own indexes, sums and divisions. It can rely on these with no check of its own on the answer, whatever its source, and whichever of the package's calls it makes:
- `below(limit)` is at least 0 and less than `limit`, and `below_big(limit)` is less than `limit`.
- `bits(n)` is less than 2^n.
- `float_between(low, high)` is at least `low` and less than `high`.
- `choose` gives an index of the list that the table was made from, and the weight there isn't zero.
- `shuffle` keeps the list's size.
- `deal`, `deal_big` and `draw_winners` give exactly `count` answers, and each integer that's dealt is at least 0 and less than `limit`.
- `draw` and each winner are below the urn's `size()`, and no draw changes that size.

So `names[sampler.below(3)]` proves and releases if there are three names, and `names[sampler.below(4)]` is refused if it could be out of range. Where a table is made in one place and used in another, say what you need of its weights, `table.values()`, in a claim or as in `proved require table.values().size == names.size`. For an urn, `require urn.size() == names.size` will do.

Such a program proves the package's claims again for its own source, which takes up to a minute the first time. One that asks for no proofs doesn't have to prove any of them.

## In a library for another language
An export can pass on `Dry`, `BadWeights` and `TooFewEntries` to Python, Rust, C and JavaScript, as in `export fn roll(bytes: [u8]) -> Int fails Dry`. Each arrives as a type of its own, with its details. In Python, Rust and JavaScript it has its words too. C gets only the data, so if it needs the words, export a function that returns `"{failure}"`. An export can also take or return a `Chunk`. To keep a sampler, an urn or a table between calls, put it in a private field of your own type.

## What's proved and what's only tested
These are proved at every size, for a source that gives any bits at all and may end or fail at any point:
- **A draw depends on the bits alone,** however the source cuts them up. It fails just when it can't get the bits that it asks for, or an urn has too few entries. A call that fails leaves your list or urn as it was.
- **Each step of a draw is exact,** if the bits are fair and what earlier draws left over is uniform.
- **Nothing impossible comes up.** Each answer is in its range, a weight of zero is never picked, nothing is dealt or wins twice in one call, and a shuffle loses no item.
- **The replays above are right,** and `float_between(0.0, 1.0)` gives the same draws as `float()`.
- **Unlucky bits can't cause a panic,** short of using 2^63 of them in all or 2^56 in one draw. A draw can't go on forever without reading.

These are only tested:
- The exact steps add up to exact probabilities for a whole draw or run. That's argued on paper, and small draws are tried on every string of bits up to a fixed length.
- The sampler keeps every chunk that the source hands over, stops asking when the source ends or fails, and passes on the source's own failure.
- The draws use few bits and little time, and a caller's mistakes panic.
- A library can pass on the failures to Python, Rust and C. One for JavaScript is built, but never run.

The proofs assume that Stet's own libraries are right and that memory doesn't run out. Nothing can show that your source is fair. [docs/proofs-and-tests.md](docs/proofs-and-tests.md) has the fine print, and [AGENTS.md](AGENTS.md) has a map of the code for anyone who changes it.
