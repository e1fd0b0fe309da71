# fairdraw
A Stet package that turns fair bits into exactly distributed integers, events, weighted choices, doubles, shuffles, deals and raffles. It never rounds a probability, and it saves what each draw leaves over, so a long run of dice takes 2.585 bits each.

Add it with `stet add DIR me/fairdraw`, where DIR is this folder.

```stet
import big { Nat }
import me/fairdraw { ByteSource, Sampler, Urn, Weights }

fn main() {
  var sampler = Sampler.new(ByteSource.new(Random.bytes(128)))
  die = 1 + sampler.below(6)
  rains = sampler.chance(2, 7)
  prize = sampler.choose(Weights.new([70, 29, 0, 1]))  // This is never 2.
  ticket = sampler.below_big(Nat.from_u64(10).pow(100))
  degrees = sampler.float_between(-10.0, 35.0)
  Console.print("{die} {rains} {prize} {ticket} {sampler.float()} {degrees}")

  var names = ["ann", "bob", "cy", "di"], tickets = Urn.new([5, 0, 3, 2])
  sampler.shuffle(edit names)
  audited = sampler.deal(3, 1_000_000)  // No record comes up twice.
  winners = sampler.draw_winners(edit tickets, 2)  // These now have no tickets.
  Console.print("{names} {audited} {winners}")
}
```

| Call | What it gives |
|-|-|
| `below(limit)`, `below_big(limit)` | An integer from 0 to `limit - 1` |
| `chance(a, b)`, `chance_big(a, b)` | True with the probability a/b |
| `choose(weights)` | An index, in proportion to its weight. Make the table once, with `Weights.new` or `Weights.from_big` |
| `float()` | A uniform real in [0, 1), rounded down to a double. Any such double can come up, down to 2^-1074 and 0 |
| `float_between(low, high)` | A uniform real from `low` up to but not including `high`, rounded down to a double. Any such double can come up, and a zero is never -0. From 0 to 1, it gives the same draws as `float()` |
| `shuffle(edit items)` | The same items, in place, with every order equally likely |
| `deal(count, limit)`, `deal_big(count, limit)` | That many different integers from 0 to `limit - 1`, with every ordered selection equally likely |
| `draw(urn)` | An index, in proportion to its weight in an urn, which is left as it is |
| `draw_winners(edit urn, count)` | That many indexes of an urn, in order. Each one's weight becomes zero before the next is drawn |
| `bits(count)` | The next 0 to 64 bits, as they are |
| `bits_used()` | How many bits the draws have taken |

The `big` forms take `big.Nat`s of any length. A limit below 1, odds that aren't from 0 to 1, or a count that's below 0 or above a deal's limit, is a caller's mistake and panics. So is a float's end that isn't finite, or a low end that isn't less than the high one, where -0 counts as 0. A deal of 0 may have a limit of 0. Weights that are negative or all zero fail with `BadWeights`. Making a table takes time in proportion to the number of weights times the length of their sum. The time that a draw takes depends on its answer, so it doesn't hide a secret from someone who can time it.

## Shuffles and deals
An auditor can replay either from integer draws. A shuffle of n items has a count and a limit of n, and a deal starts from the list of 0 to `limit - 1`.
1. For each `place` from 0 to `count - 1`, in that order, draw `partner[place] = place + below(limit - place)`. `below_big` gives the same draws, and `below(1)` takes no bits.
2. For each `place` in the same order, swap the items at `place` and `partner[place]`.
3. The answer is the first `count` items.

They take just the bits that those draws do, and leave later draws the same. So asking for a longer deal never changes how it starts. To replay a deal whose list is too long to make, find its item i like this: start with `x = partner[i]`, and for each `place` from i - 1 down to 0, set `x = place` if `partner[place] == x`.

A deal's time and memory grow with its count times the number of digits in its limit, and not with the limit itself. A shuffle takes any kind of item, and needs 8 bytes for each. It makes all of its draws before it moves anything, so if it fails, the list is as it was. A seeded generator has only 2^64 seeds, which can't reach every order of more than 20 items.

## Urns
An `Urn` holds weights that can change between draws. It may be empty or all zero, and its entries keep their indexes.

| Call | What it does |
|-|-|
| `Urn.new(weights)`, `Urn.from_big(weights)` | Makes one |
| `size()`, `count_above_zero()` | Count its entries, or those whose weight is above zero |
| `weight(index)`, `total()` | Give one weight, or the sum of them all, as a `Nat` |
| `set(index, weight)`, `set_big(index, weight)` | Change a weight |
| `add(weight)`, `add_big(weight)` | Add an entry at the end |

A negative weight fails with `BadWeights`, and changes nothing. An index that's out of range, or a negative count of winners, is a caller's mistake, and panics.

Each draw from an urn gives the same index, takes the same bits and leaves later draws the same as `choose` would, with a new table of the urn's present weights, zeros included. So a raffle that remakes its table for each winner replays with the same winners.

Asking for more winners than there are weights above zero, or for one index when there's none, fails with `TooFewEntries`. That takes no bits, and the sampler can still be used. Whatever a draw fails with, it gives no winners and leaves the urn as it was.

A draw or a change takes a step for each doubling of the urn's size, and a step takes longer once the sums outgrow a machine word. Only adding an entry ever visits them all, once each time the size doubles. Making an urn of a million entrants and drawing 100,000 winners takes about 0.25 s, or 0.6 s with weights of 200 bits. If the weights never change, a table is quicker.

## Sources
A source is a `ByteSource`, a seeded `random.new(seed)`, or any type of yours that meets `Source` by handing over 1 to 64 bits at a time. demo/main.stet makes one from the system's random bits, which never runs dry. Run it with `stet run demo/main.stet`.

Give each sampler bits of its own. Two samplers that are given one `ByteSource` or generator each get a copy of it, and so use the same bits. That's only what you want if you're replaying a source.

A draw gives an answer only once the bits have settled it. If the source ends before that, the draw fails with `Dry`. A failure of the source's own is passed on. After either, every draw from that sampler fails with `Dry`, even one that needs no bits or asks for too many winners. Some outcomes need more bits than others, so trying a cut-off draw again would favor the quick ones, and so would dropping it and keeping the rest. From sources of one byte, that makes `chance(1, 10)` come true 8.6% of the time. Give the sampler enough bits for all of your draws, and have a source wait if its bits are only late.

## In a careful program
Under `must only panic explicitly`, a program or a library has to prove its own indexes, sums and divisions. It can rely on these with no check of its own on the answer, whatever its source, and whichever of the package's calls it makes:
- `below(limit)` is at least 0 and less than `limit`, and `below_big(limit)` is less than `limit`.
- `bits(n)` is less than 2^n.
- `float_between(low, high)` is at least `low` and less than `high`.
- `choose` gives an index of the list that the table was made from, and the weight there isn't zero.
- `shuffle` keeps the list's size.
- `deal`, `deal_big` and `draw_winners` give exactly `count` answers, and each integer that's dealt is at least 0 and less than `limit`.
- `draw` and each winner are below the urn's `size()`, and no draw changes that size.

So `names[sampler.below(3)]` proves and releases if there are three names, and `names[sampler.below(4)]` is refused if it could be out of range. Where a table is made in one place and used in another, say what you need of its weights, `table.values()`, in a claim or as in `proved require table.values().size == names.size`. For an urn, `require urn.size() == names.size` will do.

Such a program proves the package's claims again for its own source, which takes some 10 to 30 seconds the first time, or a minute if it makes every kind of draw. One that asks for no proofs doesn't have to prove any of them.

## In a library for another language
An export can pass on `Dry`, `BadWeights` and `TooFewEntries` to Python, Rust, C and JavaScript, as in `export fn roll(bytes: [u8]) -> Int fails Dry`. Each arrives as a type of its own, with its details. In Python, Rust and JavaScript it has its words too. C gets only the data, so if it needs the words, export a function that returns `"{failure}"`. An export can also take or return a `Chunk`. To keep a sampler, an urn or a table between calls, put it in a private field of your own type.

## Bits and speed
If a sampler's very first draw is an event or a choice, it stops at the first bit that settles it, so such an event takes 2 bits on average at most, however long its odds are. Later draws also keep a reserve, which grows slowly to at most 63 bits.

A long run uses a little more than its outcomes' information. How much more depends on the bits, so these are measurements and not limits. They're for 100,000 draws, from each of the seeds 1 to 1,000.

| Draw | Extra bits in all: median | Most |
|-|-:|-:|
| `below`, with limits from 3 to 10^18 | 21 to 35 | 88 |
| `chance(1, 3)` or `chance(1, 1000)` | 98 | 192 |
| `float_between(-10.0, 35.0)` | 26 | 48 |
| `float_between`, for two doubles with gaps of 2^-53 and 2^-52 | 98 | 191 |
| `choose` from 1, 2, 3 and 4 | 123 | 229 |
| `choose` from 1,000 equal weights | 271 | 419 |
| `choose` from a million equal weights | 5,561 | 6,020 |

Each of those runs with n weights stayed under 300 + 6√n. A large table costs more because a sampler's early choices take too few digits at once to settle them, and so save nothing.

**The waste keeps growing for as long as a run lasts.** The reserve stops growing after about 8 million draws, and from then on bits are lost at a steady rate. For events and two-way choices, that's about one more bit for each million draws. From the seed 1, choices from the weights 1 and 2 took 77 extra bits in 100,000 draws, 189 in 100 million, 965 in a billion and 8,452 in ten billion. A larger table loses them faster, and above some 30,000 weights the rate grows about as its size does.

| Draw | Extra bits in 100 million draws | In a billion | For each further million draws |
|-|-:|-:|-:|
| `below(6)` | 63 | 88 | under 0.1 |
| `below` 10^18 | 78 | 460 | 0.4 to 0.7 |
| `float_between(-10.0, 35.0)` | 28 | 355 | 0.3 to 0.5 |
| `chance(1, 3)`, or `choose` from 1 and 2 | 189 | 965 | 0.6 to 1.0 |
| `choose` from 1, 2, 3 and 4 | 557 | 1,614 | 1.1 to 1.7 |
| `choose` from 1,000 equal weights | 636 | 2,033 | 1.4 to 2.0 |
| `choose` from 100,000 equal weights | 2,373 | 6,938 | 4.2 to 5.1 |
| `choose` from a million equal weights | 9,578 | 48,088 | 40 to 43 |

The totals are from the seed 1. The rates are between those two lengths, from the seeds 1 to 5, or 1 to 3 for the two largest tables. An urn wastes what a table of its weights would. To budget for a long run, take its outcomes' information, add the figure for 100 million draws and the rate for each million after that, and leave a margin. Unless the outcomes are equally likely, their information varies from run to run too, usually by much more than the waste.

These times include a seeded generator, on a 2.1 GHz Xeon. `stet build bench/main.stet -o tmp/bench && tmp/bench` measures yours. They're for long runs. A new sampler's choice from a million weights takes about 200 ns, so many samplers can share one table.

| Draw | ns | Bits |
|-|-:|-:|
| `below(6)` | 8 | 2.585 |
| `below_big` of 10^77 | 65 | 255.788 |
| `chance(1, 3)` | 12 | 0.918 |
| `chance(1, 6000)` | 11 | 0.002 |
| `choose` from 1, 2, 3 and 4 | 13 | 1.846 |
| `choose` from a million weights | 100 | 13.41 |
| `float()` | 6 | 54 |
| `float_between(-10.0, 35.0)` | 45 | 54.714 |
| `shuffle` of 52 items | 510 | 225.581 |
| `deal(5, 52)` | 125 | 28.216 |
| `draw` from an urn of 1, 2, 3 and 4 | 160 | 1.846 |
| `draw` from an urn of a million | 720 | 19.68 |

## What's proved
These hold at every size and every stage of a run, for a source that gives any chunks at all and may end or fail at any point (proved.stet).

**A draw depends on the bits alone.** model.stet says what each draw gives, as arithmetic on one list of bits. The sampler gives just that answer, takes just those bits and saves just that leftover, however the source cuts them up.

**A draw fails just when it can't get the bits that it asks for,** or an urn has too few weights above zero. Most draws read ahead to keep a reserve, so one can fail even though the bits that were left could have settled it. One byte gives eight `below(2)`, but only two `chance(1, 2)`. Once a draw has failed for lack of bits, every later one fails with `Dry`.

**`float_between(0.0, 1.0)` gives the same answer as `float()`.** It takes the same bits, leaves the same for later draws, and fails on the same streams.

**Shuffles and deals follow their recipe,** so a deal is the start of the shuffled list, and a longer one starts the same. A shuffle loses no item, and nothing that's dealt is repeated or out of range. Each order or ordered selection comes from exactly one list of integer draws.

**An urn draws what a new table would,** with the same bits and the same leftover, and so does each winner in turn. Nobody wins twice in one call or with a weight of zero, and only the winners' weights change. Its size, weights, total and count above zero are those of a plain list that's had the same changes.

**A call that fails leaves your list or urn as it was.** Asking for too many winners leaves the sampler as it was too.

**A `ByteSource` hands over each of its bytes once,** in order, and ends only when none is left.

**Each step of a draw is exact** (fairness.stet), if the bits are fair and the leftover from earlier draws is uniform. Some draws make a try, and try again if it gives no answer.
- For a limit up to 2^39, each answer and new leftover comes from exactly one old leftover and string of bits. So the answers are equally likely, and the new leftover is uniform. A try gives an answer more than half of the time.
- For a larger limit, a try can give any answer, and overshoots the limit less than once in 2^38.
- Of the 2^n strings of n digits that a choice or an event could follow, an outcome gets no more than its exact share, and falls short by fewer than two strings. Its leftover is uniform too.
- `float()` is the source's bits as a real number, rounded down to a double. It takes just the bits that settle that, so a double's probability is the gap up to the next one.
- A try at `float_between` gives each double of the range in proportion to its gap.

**Nothing impossible comes up.** An integer is at least 0 and below its limit, `bits(n)` is below 2^n, and `float()` is in [0, 1). `float_between` is in its range, since each try is checked and one that's outside is dropped, and it's never -0. A choice is the index of a weight that isn't zero. Odds of 0 never come true, odds of 1 never come false, and odds above 1 never get an answer. A table is refused exactly when a weight is negative or all are zero, and an urn only for a negative one.

**No index or sum in the package can go out of range,** so unlucky bits can't cause a panic, short of using 2^63 of them in all or 2^56 in one draw. Those two counts, and a caller's arguments, are checked at run time.

**A draw can't go on forever without reading.** A source that isn't fair can still keep it reading, as a stream of only 1 bits does to `below(3)`, and one of only 0 bits does to `float_between(0.1, 1.0)`.

### Where the proofs stop
- They show that each step is exact. That the steps add up to exact probabilities for a whole draw or run is argued on paper, and tested:
  - Each draw leaves the uniform leftover that the next one needs.
  - A limit that's a power of two takes its bits as they are.
  - An integer with a limit above 2^39, or a `float_between`, is the first try that's in range.
  - For some ranges, `float_between` first decides by an event whether to give the lowest or highest double. The formula for that double's share is proved, but not that the event uses it.
  - The probability of a shuffle, a deal or a raffle is the product of its draws'.
- They start from the package's own record of what the source handed over (`Reader.fetch`). It's only tested that this has every chunk, that the sampler stops asking just when the source first ends or fails, and that the source's own failure is passed on. A seeded generator's bits are only tested too.
- They assume the claims of Stet's `big` package and standard library, and that memory doesn't run out. That includes the room in a deal's `Map`, which is enough for a count of 2^32 - 1. Nothing can show that your source is fair.

## What's tested
- **Exact probabilities, from end to end.** Small draws, alone and in sequence, are run on every string of bits to a depth of 26 to 60, and no outcome may exceed its share. Draws with reserves of 3 to 13 bits are run on every leftover too, and the new leftover has to be uniform (pool.tests). Large numbers and long runs are compared with a plain version (tests/plain.tests). Floats are compared with their digits at every exponent. Narrow ranges of floats are run on every string of 16 bits, and wide ones are compared with the plain version and counted in bands. Small shuffles, deals and raffles are run on every string too. Larger ones are compared with the recipe above, or with a table that's remade for each draw.
- **The same bits give the same draws,** however the source cuts them up. One seed's draws are pinned.
- **A dry source is an error,** at exactly the draw where the plain version runs out. Every kind of draw still fails when the source works again.
- **A caller's mistakes panic** (tests/mistakes.tests).
- **The number of bits used,** which no proof limits. tests/thrift.tests tries lone draws, and long runs from one seed with tables of up to a million weights. test/large.stet pins the answers and bits of ten million choices. slow/waste.stet checks the totals above for a billion choices, and is only run by hand.
- **Size.** test/large.stet tries limits and odds of 100 million bits, a million weights, ten million dice, eight million floats from 0 to 1 and from the widest range, a shuffle of three million, a deal of a million and a million winners.
- **Time,** which no proof limits. test/large.stet checks that a new sampler's choice doesn't visit every weight, that an urn's draws and changes don't either, and that 100,000 winners from a new urn of a million take under a second.
- **Importing.** test/importer.sh runs the example above in a new program, which doesn't have to prove any of this again. test/bounds.sh has a careful program and a careful library prove each bound, for any arguments and bits, from a `ByteSource`, a generator and a source of their own. They make every public call, and the script fails if the package has one that they don't. test/careful.sh releases and runs some everyday programs, and checks that an index that can be out of range is refused.
- **Other languages.** test/library.sh releases a careful library for Python, Rust, C and JavaScript, and checks its answers and failures from the first three, so it needs python3, cargo and cc. The JavaScript is only built. test/bounds.sh checks that every public call's failures can be exported to all four.
