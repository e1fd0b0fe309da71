# Notes

## Open questions
None.

## Rules that must always hold
1. Given fair bits, each outcome has exactly its stated probability, whatever was drawn before it. That includes every order of a shuffle, every deal and every sequence of winners. Every double in a float's range can come up, down to the tiniest, in proportion to the gap from it up to the next one.
2. I never get an impossible outcome: one of zero weight, an integer at or above its limit, or a float that's -0 or outside its range, which doesn't include its high end. Nothing is dealt or wins twice in one call, and a shuffle loses no item.
3. The same bits always give me the same draws, however my source hands them over.
4. I get an answer only once the bits have settled it, so it's the one that any longer stream would have given. If my source runs dry before that, I get an error, and never an answer that's made from padding or from reused bits. A call that fails for any reason gives me no partial result, and leaves my list or urn untouched.
5. My bits aren't wasted: a lone draw reads few, and a long run reads hardly more than its outcomes' information. README.md says how much more.
6. I can replay one kind of draw with another. These give the same answer, take the same bits and leave later draws the same:
   - a draw from an urn, and a choice from a new table of its present weights, zeros included
   - a shuffle or a deal, and drawing each place by hand, so that a deal is the start of the shuffled list of 0 to its limit - 1
   - a float between 0 and 1, and `float`
7. If my program or library has to prove its own guards, it can rely on a draw's bounds, and on the size of a shuffled list, a deal, a list of winners and an urn. That's so whatever its source, and whatever else it asks of the package. If it asks for no proofs, it has to prove none of the package's claims.
8. My library can pass `Dry`, `BadWeights` and `TooFewEntries` on to Python, Rust, C and JavaScript. Its caller can tell them apart, and gets their details.

## Other rules
- A "fraction" in SPEC.md is an event with exact fractional odds.
- A float between two ends is rounded toward the low end even if it's negative. Its range may be wider than the largest double.
- A source is asked for a chunk only when a draw needs another bit, and never again once it has ended or failed.
- With fair bits, a choice doesn't search its whole table, however new its sampler is.
- A draw with only one possible outcome takes no bits. That includes a count of 0, a shuffle of fewer than two items, and a range that holds one double.
- A caller's mistake panics even if the sampler has failed.
- A negative weight that an urn refuses is named by the index that it would have had.
- A deal sets no memory aside for its count before it draws, so a huge one from a short source fails as dry.
- `bits`, `float` and a limit that's a power of two take their bits straight from the source. They leave nothing over, and don't use what other draws have saved. A float between other ends than 0 and 1 may use and add to what's saved, as an integer does, so it isn't `float` stretched to fit.
- Equal odds give the same draws in every form: `chance(a, b)`, `chance_big` of any equal fraction, and index 0 of the weights a and b - a. So do weights that are all scaled alike. Adding a zero weight to a table may change its draws, but not their probabilities.
- If a source follows the digits of a huge fraction, each bit takes time in proportion to the fraction's length.
