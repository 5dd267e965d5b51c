# Notes

## Open questions about the spec
None.

## Rules that must always hold
1. A decoded value is the exact sum of the calibrated weights, rounded once.
2. I never get weights that my readings couldn't tell apart. With a tolerance, that's the remaining readings.
3. The weights that I get are the best fit to the readings that were used, and exact readings give the exact weights.
4. Every weight that's too large for the later ones to cover is reported as a gap, and no other is. This is about the weights returned.
5. If no gap is reported and each mistake stays within half of its position's margin, my measurement is right to one step. This is about a sensor's true weights, which exact readings give. README.md gives the limits of a sweep's estimate.
6. Every reading that's set aside is further off than my tolerance, by the error listed, and no reading that was used is.
7. The weights are just what I'd get by deleting the listed readings and calibrating again without a tolerance.
8. The order of a burst's codes never changes their average.
9. An average is never below the lowest value that its codes decode to, nor above the highest.
10. An average is the mean of the codes' exact sums, rounded once.
11. If I go through my forced codes in turn dozens of times, and the code freezes for up to 2% of the readings, a tolerance gives me the right weights or a refusal. A frozen reading that's within the tolerance stays in the fit, by rule 6.
12. A tolerance never gets a sweep past a refusal for a gap by listing the inputs in that gap.

## Other rules
- The owner has settled these:
  - Calibration learns an offset, which is part of the exact sum.
  - The later weights get one step of cover. Every gap is reported, however narrow.
  - The noise limit is 4 by default, and is on each weight alone.
  - A sweep takes no labels, and isn't refused merely for a low base, or for being sparse or noisy.
  - A wrong reference is the tolerance's job. Without one, it's fitted like any other.
  - A tolerance keeps its own calls, result and failure.
  - A wrong reading that only a sweep's first fit uses is set aside just when putting it back would change the answer. In a very large sweep, some may be listed that could have stayed.
  - If most of a weight's readings are wrong in the same way, they may win, even when they're under 2% of the whole.
  - A sweep may show a gap at positions 0 to 3 at any fraction of its width, miss it, or show one that isn't there.
- A weight has to be above zero. Weights needn't rise from one position to the next, since real ones that are close may swap.
- `decode_into` stops at the first code with a stray bit. The values before it are written, and the rest are left alone.
- A burst's average is rounded to the nearest unit, and a tie goes up on both sides of zero. It takes any number of codes from one up, with any weights, allocates nothing, and costs about a decoding for each code.
- A burst with a stray bit is refused, and the refusal names the first such code. An empty burst gets a different refusal, which says that there are no codes.
- A reading with a stray bit or a reference out of range refuses the whole calibration, even if it would have been left out.
- A fit with a weight at or below zero is refused.
- A sweep is refused if the readings that it keeps can't distinguish the weights. That happens with fewer than three positions. It can happen when a weight is so oversized that it passes the one above it, or below base 1.47 with a converter that decides at an edge of its margins.
- A sweep's readings that end in 01, 10, 011 or 100 are *scattered* if there are at least 32, counting repeats, and their mean error is over a quarter of a step and over 1.6 times the others'. If just one ending is, the fit is tried again without it, and with the endings 0111 and 1000 unless position 3 shows a gap. A sweep is refused if one ending is still scattered and its position shows no more than a step of gap, or if several are and one's position shows none.
- A sweep that isn't exact is refused if position 1, 2 or 3 comes out over an eighth larger than the one above it, yet shows no more than a step of gap.

With a tolerance, which is zero or more:
- If calibrating without it succeeds, with a worst error no greater than the tolerance, that's the answer. This comes first where rules clash, so it stands even if deleting a reading that its final fit leaves out would change it.
- Otherwise wrong readings are set aside, and listed by index and error, lowest index first. An error is the reference less the exact sum. The count of readings used and the worst error are those of the remaining readings.
- A sweep never sets aside a reading that it would leave out anyway.
- At most one reading is set aside for every twenty in the final fit.
- If any is set aside, the final fit's readings still distinguish the weights with any one of them taken away.
- Stray bits, references out of range and indistinguishable weights are judged first, on all the readings.
- If the remaining readings agree, but are refused as uncertain, implausible or having an unmeasured gap, that's the refusal. Otherwise, when no answer is found, the readings are refused as inconsistent.
- The remaining readings get their own refusal only if they keep both limits above: one set aside for twenty, and any one taken away.
- A reading *could be good* if its reference is less than the tolerance past the sum of the next code on that side. A sweep is refused for an unmeasured gap if it would be once those readings were put back.
- A sweep is refused as inconsistent if it would have to set aside an input that may be in a gap that its weights show. That's one between its code's sum and half a step past the sum across the gap, unless the fit leaves out one of that position's runs, or one at an end of the range if the gap is over a step.
- The same input always gives the same answer. The search needn't find every one. It's meant for thousands of readings with up to 2% wrong, scattered or in one burst, and a tolerance well above their noise and step. README.md says how often it fails there.
