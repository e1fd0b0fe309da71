# The fine print of the proofs and tests
[README.md](../README.md) says what's proved and what's only tested. This page gives the details.

## What's proved
These hold at every size and every stage of a run, for a source that gives any chunks at all and may end or fail at any point (proved.stet).

**A draw depends on the bits alone.** model.stet says what each draw gives, as arithmetic on one list of bits. The sampler gives just that answer, takes just those bits and saves just that leftover, however the source cuts them up.

**A draw fails just when it can't get the bits that it asks for,** or an urn has too few weights above zero. Most draws read ahead to keep a reserve, so one can fail even though the bits that were left could have settled it. One byte gives eight `below(2)`, but only two `chance(1, 2)`. Once a draw has failed for lack of bits, every later one fails with `Dry`.

**`float_between(0.0, 1.0)` gives the same answer as `float()`.** It takes the same bits, leaves the same for later draws, and fails on the same streams.

**Shuffles and deals follow their recipe,** so a deal is the start of the shuffled list, and a longer one starts the same. A shuffle loses no item, and nothing that's dealt is repeated or out of range. Each order or ordered selection comes from exactly one list of integer draws.

**An urn draws what a new table would,** with the same bits and the same leftover, and so does each winner in turn. Nobody wins twice in one call or with a weight of zero, and only the winners' weights change. Its size, weights, total and count above zero are those of a plain list that's had the same changes.

**A call that fails leaves your list or urn as it was.** Asking for too many winners leaves the sampler as it was too.

**A `ByteSource` hands over each of its bytes once,** in order, and ends only when none is left.

**Each step of a draw is exact** (fairness.stet), if the bits are fair and the leftover from earlier draws is uniform. Some draws make a try, and try again if it gives no answer.
- For a limit up to 2^39, each answer and new leftover comes from exactly one old leftover and string of bits. So the answers are equally likely, and the new leftover is uniform. A try gives an answer more than half of the time.
- For a larger limit, a try can give any answer, and overshoots the limit less than once in 2^38.
- Of the 2^n strings of n digits that a choice or an event could follow, an outcome gets no more than its exact share, and falls short by fewer than two strings. Its leftover is uniform too.
- `float()` is the source's bits as a real number, rounded down to a double. It takes just the bits that settle that, so a double's probability is the gap up to the next one.
- A try at `float_between` gives each double of the range in proportion to its gap.

**Nothing impossible comes up.** An integer is at least 0 and below its limit, `bits(n)` is below 2^n, and `float()` is in [0, 1). `float_between` is in its range, since each try is checked and one that's outside is dropped, and it's never -0. A choice is the index of a weight that isn't zero. Odds of 0 never come true, odds of 1 never come false, and odds above 1 never get an answer. A table is refused exactly when a weight is negative or all are zero, and an urn only for a negative one.

**No index or sum in the package can go out of range,** so unlucky bits can't cause a panic, short of using 2^63 of them in all or 2^56 in one draw. Those two counts, and a caller's arguments, are checked at run time.

**A draw can't go on forever without reading.** A source that isn't fair can still keep it reading, as a stream of only 1 bits does to `below(3)`, and one of only 0 bits does to `float_between(0.1, 1.0)`.

### Where the proofs stop
- They show that each step is exact. That the steps add up to exact probabilities for a whole draw or run is argued on paper, and tested:
  - Each draw leaves the uniform leftover that the next one needs.
  - A limit that's a power of two takes its bits as they are.
  - An integer with a limit above 2^39, or a `float_between`, is the first try that's in range.
  - For some ranges, `float_between` first decides by an event whether to give the lowest or highest double. The formula for that double's share is proved, but not that the event uses it.
  - The probability of a shuffle, a deal or a raffle is the product of its draws'.
- They start from the package's own record of what the source handed over (`Reader.fetch`). It's only tested that this has every chunk, that the sampler stops asking just when the source first ends or fails, and that the source's own failure is passed on. A seeded generator's bits are only tested too.
- They assume the claims of Stet's `big` package and standard library, and that memory doesn't run out. That includes the room in a deal's `Map`, which is enough for a count of 2^32 - 1. Nothing can show that your source is fair.

## What's tested
- **Exact probabilities, from end to end.** Small draws, alone and in sequence, are run on every string of bits to a depth of 26 to 60, and no outcome may exceed its share. Draws with reserves of 3 to 13 bits are run on every leftover too, and the new leftover has to be uniform (pool.tests). Large numbers and long runs are compared with a plain version (tests/plain.tests). Floats are compared with their digits at every exponent. Narrow ranges of floats are run on every string of 16 bits, and wide ones are compared with the plain version and counted in bands. Small shuffles, deals and raffles are run on every string too. Larger ones are compared with README.md's recipe, or with a table that's remade for each draw.
- **The same bits give the same draws,** however the source cuts them up. The draws from one seed and from some known bytes are pinned (tests/repeatable.tests).
- **A dry source is an error,** at exactly the draw where the plain version runs out. Every kind of draw still fails when the source works again.
- **A caller's mistakes panic** (tests/mistakes.tests).
- **The number of bits used,** which no proof limits. tests/thrift.tests tries lone draws, and long runs from one seed with tables of up to a million weights. test/large.stet pins the answers and bits of ten million choices. slow/waste.sh checks the totals in [measurements.md](measurements.md) for a billion choices, and is only run by hand.
- **Size.** test/large.stet tries limits and odds of 100 million bits, a million weights, ten million dice, eight million floats from 0 to 1 and from the widest range, a shuffle of three million, a deal of a million and a million winners.
- **Time,** which no proof limits. test/large.stet checks that a new sampler's choice doesn't visit every weight, that an urn's draws and changes don't either, and that 100,000 winners from a new urn of a million take under a second.
- **Importing.** test/importer.sh runs README.md's example in a new program, which has to print what README.md shows and doesn't have to prove any of this again. test/bounds.sh has a careful program and a careful library prove each bound, for any arguments and bits, from a `ByteSource`, a generator and a source of their own. They make every public call, and test/public_calls.sh fails if the package has one that they don't. test/careful.sh releases and runs some everyday programs, and checks that an index that can be out of range is refused.
- **Other languages.** test/library.sh releases a careful library for Python, Rust, C and JavaScript, and checks its answers and failures from the first three, so it needs python3, cargo and cc. The JavaScript is only built. test/exports.sh checks that every public call's failures can be exported to all four.
