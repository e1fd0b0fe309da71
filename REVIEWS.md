# Reviews

## 2027-01-07, at 22b427b
No bug found.

### Tried
- **Answers and bits.** About 430,000 steps of mixed runs, through a program that imports the package, against a separate version in Python's exact integers. Every answer, count of bits and failure agreed, in the optimized build and in a development or JavaScript one. They had limits around 2^39, 2^63 and 2^64, bits that follow a boundary for 300 digits, chunks of 1 to 64 bits, sources that end partway, and urns that change. Floats had ends at both zeros, subnormals, powers of two and the largest double, and ranges of one to six doubles.
- **Size and time.** Deals of five million, deals below 2^1,000,000, a million winners of a million with the largest Int weights, an urn grown to two million, four million weights with only two above zero, and 100 million mixed draws. Each took under 5 s.
- **Mistakes.** Fifteen bad calls, including the ticket's five, all panic in a release, with a sampler that has already failed.
- **Careful programs.** Five proved and released, including README.md's example. They had sources that read a file, wrap another source or wrap a sampler, and shuffles of floats, records, maps and urns.

### Named gaps, for the owner to decide
- **A stuck source can hang a float.** Given only 0 bits, `float_between(0.1, 1.0)` read all million that it had and failed as dry, so on a device that's stuck at 0 it would never return. `float()` always returns, so a caller who switches from stretching it gains this risk. NOTES.md allows it, since a cutoff would be biased.
- **A short source can fail with bits to spare.** Any one byte gives eight `below(2)`, but only two `chance(1, 2)`, since the third can't fill the reserve. That's safe, but could surprise someone who counts out their bits.

The owner has already accepted these three, and they're as described. Two samplers that are given one `ByteSource` deal the same numbers. Drawing `chance(1, 10)` from each single byte until it's dry comes true 41 times in 479. A table of a million-bit weight and then 100,000 small ones takes 6 s to make.

## 2027-01-07, at fb86a15
One bug found. It stops a program from being released, and gives no wrong draw.

### Bug: a careful program loses every draw's bounds if it draws from an urn and calls `count_above_zero()`
**Input.** This is src/main.stet of a new program that has added the package as `me/fairdraw`.

```stet
must only panic explicitly

import me/fairdraw { ByteSource, Sampler, Urn }

fn main() {
  var sampler = Sampler.new(ByteSource.new(Random.bytes(64)))
  names = ["ann", "bob", "cy"]
  urn = Urn.new([5, 0, 3])
  if urn.count_above_zero() > 0 { Console.print(names[sampler.draw(urn)]) }
}
```

**The right answer.** It proves, releases and prints ann or cy. README.md says that a careful program can rely on a `draw` being below the urn's `size()`, and rule 7 of NOTES.md says the same of every draw's bounds. Asking whether anyone is left is the plain way to avoid `TooFewEntries`.

**What it did.** `stet prove` ends in NOT READY, and `stet release` builds nothing. Both say ``Can't prove `sampler.draw(urn) < 3` ``. Without the `if`, the same program proves and releases.

Draws that have nothing to do with the urn lose their bounds too. With this as the body of `main`, the last line is refused, though it releases if the count isn't printed:

```stet
  var sampler = Sampler.new(ByteSource.new(Random.bytes(64))), urn = Urn.new([5, 0, 3])
  Console.print("{sampler.draw_winners(edit urn, 1)} won, {urn.count_above_zero()} left")
  Console.print(["ann", "bob", "cy"][sampler.below(3)])
```

In a program that made every kind of draw, printing the count left all seven of its guards unproved, on `below`, `bits`, `choose`, `draw`, `deal`, `draw_winners` and `float_between`. A careful library for Python, C, JavaScript or Wasm is refused in the same way.

### Tried
- **Careful programs that do other things.** Apart from the bug, they kept their bounds beside the urn's other methods, printed failures, and calls on lists, integers, floats, `Nat`s, JSON and hashes. They also kept them with a sampler in a record, a `const` table, draws in closures, and sources that sleep, recurse or store a function.
- **Other builds.** One seed's 50,000 rounds of mixed draws were the same in native code, Wasm and JavaScript. Its first 200 were the same when worked out in a `const`.
- **Independence, without the model.** For each ordered pair of nine kinds of draw, a million runs of three draws fit the product of their stated odds, from new samplers and from old ones. Neighboring seeds gave independent dice.
- **Tasks.** Two tasks can't capture one sampler. A deadline partway through a raffle, with a source that waits, gave `Dry` and left the urn whole.
- **Bits, time and memory.** Skewed and sparse tables stayed under 300 + 6√n extra bits in a million draws. An urn of 20,000 doubling weights, one with a million-bit weight among a million small ones, and a deal of 30 million each took under 6 s. A shuffle of 70 million took about 8 bytes an item. Sources that repeat one word gave deals and raffles, or failed and left the urn whole.

### For the owner to decide
- **A library for Python or Rust can't pass on the package's failures.** `export fn roll(bytes: [u8]) -> Int fails Dry` is refused as `not-exportable`, though it builds for C and JavaScript. Its author has to catch the failure. Nothing promises otherwise.
- **Very long runs of events keep losing about a bit in a million draws.** A billion choices from the weights 1 and 2 took 924 extra bits, and from 1 and 10^15 took 987. README.md gives at most 192 for 100,000 events, and says that longer runs go "a little higher".
