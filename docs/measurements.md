# Bits and speed
These are the measurements behind [README.md](../README.md)'s advice on budgeting bits.

## Bits
A long run uses a little more than its outcomes' information. How much more depends on the bits, so these are measurements and not limits. They're for 100,000 draws, from each of the seeds 1 to 1,000.

| Draw | Extra bits in all: median | Most |
|-|-:|-:|
| `below`, with limits from 3 to 10^18 | 21 to 35 | 88 |
| `chance(1, 3)` or `chance(1, 1000)` | 98 | 192 |
| `float_between(-10.0, 35.0)` | 26 | 48 |
| `float_between`, for two doubles with gaps of 2^-53 and 2^-52 | 98 | 191 |
| `choose` from 1, 2, 3 and 4 | 123 | 229 |
| `choose` from 1,000 equal weights | 271 | 419 |
| `choose` from a million equal weights | 5,561 | 6,020 |

Each of those runs with n weights stayed under 300 + 6√n. A large table costs more because a sampler's early choices take too few digits at once to settle them, and so save nothing.

**The waste keeps growing for as long as a run lasts.** The reserve stops growing after about 8 million draws, and from then on bits are lost at a steady rate. For events and two-way choices, that's about one more bit for each million draws. From the seed 1, choices from the weights 1 and 2 took 77 extra bits in 100,000 draws, 189 in 100 million, 965 in a billion and 8,452 in ten billion. A larger table loses them faster, and above some 30,000 weights the rate grows about as its size does.

| Draw | Extra bits in 100 million draws | In a billion | For each further million draws |
|-|-:|-:|-:|
| `below(6)` | 63 | 88 | under 0.1 |
| `below` 10^18 | 78 | 460 | 0.4 to 0.7 |
| `float_between(-10.0, 35.0)` | 28 | 355 | 0.3 to 0.5 |
| `chance(1, 3)`, or `choose` from 1 and 2 | 189 | 965 | 0.6 to 1.0 |
| `choose` from 1, 2, 3 and 4 | 557 | 1,614 | 1.1 to 1.7 |
| `choose` from 1,000 equal weights | 636 | 2,033 | 1.4 to 2.0 |
| `choose` from 100,000 equal weights | 2,373 | 6,938 | 4.2 to 5.1 |
| `choose` from a million equal weights | 9,578 | 48,088 | 40 to 43 |

The totals are from the seed 1. The rates are between those two lengths, from the seeds 1 to 5, or 1 to 3 for the two largest tables. An urn wastes what a table of its weights would.

## Time
These times include a seeded generator, on a 2.1 GHz Xeon. `stet build bench/main.stet -o tmp/bench && tmp/bench` measures yours. They're for long runs. A new sampler's choice from a million weights takes about 200 ns, so many samplers can share one table.

| Draw | ns | Bits |
|-|-:|-:|
| `below(6)` | 8 | 2.585 |
| `below_big` of 10^77 | 65 | 255.788 |
| `chance(1, 3)` | 12 | 0.918 |
| `chance(1, 6000)` | 11 | 0.002 |
| `choose` from 1, 2, 3 and 4 | 13 | 1.846 |
| `choose` from a million weights | 100 | 13.41 |
| `float()` | 6 | 54 |
| `float_between(-10.0, 35.0)` | 45 | 54.714 |
| `shuffle` of 52 items | 510 | 225.581 |
| `deal(5, 52)` | 125 | 28.216 |
| `draw` from an urn of 1, 2, 3 and 4 | 160 | 1.846 |
| `draw` from an urn of a million | 720 | 19.68 |

Making a table takes time in proportion to the number of weights times the length of their sum. A deal's time and memory grow with its count times the number of digits in its limit. A shuffle needs 8 bytes for each item.

A draw or a change takes a step for each doubling of the urn's size, and a step takes longer once the sums outgrow a machine word. Only adding an entry ever visits them all, once each time the size doubles. Making an urn of a million entrants and drawing 100,000 winners takes about 0.25 s, or 0.6 s with weights of 200 bits.
