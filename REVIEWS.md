# Reviews

## 2027-01-07, at 22b427b
No bug found.

### Tried
- **Answers and bits.** About 430,000 steps of mixed runs, through a program that imports the package, against a separate version in Python's exact integers. Every answer, count of bits and failure agreed, in the optimized build and in a development or JavaScript one. They had limits around 2^39, 2^63 and 2^64, bits that follow a boundary for 300 digits, chunks of 1 to 64 bits, sources that end partway, and urns that change. Floats had ends at both zeros, subnormals, powers of two and the largest double, and ranges of one to six doubles.
- **Size and time.** Deals of five million, deals below 2^1,000,000, a million winners of a million with the largest Int weights, an urn grown to two million, four million weights with only two above zero, and 100 million mixed draws. Each took under 5 s.
- **Mistakes.** Fifteen bad calls, including the ticket's five, all panic in a release, with a sampler that has already failed.
- **Careful programs.** Five proved and released, including README.md's example. They had sources that read a file, wrap another source or wrap a sampler, and shuffles of floats, records, maps and urns.

### Named gaps, for the owner to decide
- **A stuck source can hang a float.** Given only 0 bits, `float_between(0.1, 1.0)` read all million that it had and failed as dry, so on a device that's stuck at 0 it would never return. `float()` always returns, so a caller who switches from stretching it gains this risk. NOTES.md allows it, since a cutoff would be biased.
- **A short source can fail with bits to spare.** Any one byte gives eight `below(2)`, but only two `chance(1, 2)`, since the third can't fill the reserve. That's safe, but could surprise someone who counts out their bits.

The owner has already accepted these three, and they're as described. Two samplers that are given one `ByteSource` deal the same numbers. Drawing `chance(1, 10)` from each single byte until it's dry comes true 41 times in 479. A table of a million-bit weight and then 100,000 small ones takes 6 s to make.
