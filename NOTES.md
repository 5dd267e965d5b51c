# Notes

## Open questions about the spec
None.

## Rules that must always hold
1. A decoded value is the exact sum of the calibrated weights, rounded once.
2. I never get weights that my readings couldn't tell apart. With a tolerance, that's the remaining readings.
3. The weights that I get are the best fit to the readings that were used, and exact readings give the exact weights.
4. Every weight that's too large for the later ones to cover is reported as a gap, however narrow, and no other is. This is about the weights returned.
5. If no gap is reported and each mistake stays within half of its position's margin, my measurement is right to one step. This is about a sensor's true weights, which exact readings give. README.md gives the limits of a sweep's estimate.
6. Every reading that's set aside is further off than my tolerance, by the error listed, and no reading that was used is.
7. The weights are just what I'd get by deleting the listed readings and calibrating again without a tolerance.
8. An average is the mean of the codes' exact sums, rounded once. So their order never changes it, and it's never below the lowest value that they decode to, nor above the highest.
9. If I go through my forced codes in turn dozens of times, and the code freezes for up to 2% of the readings, a tolerance gives me the right weights or a refusal. A frozen reading that's within the tolerance stays in the fit, by rule 6.
10. A tolerance never gets a sweep past a refusal for a gap by listing the inputs in that gap. But a wrong reading that's within the tolerance stays in the fit, and can still hide a gap.

## Other rules
- A weight has to be above zero, and a fit with one that isn't is refused. Weights needn't rise from one position to the next, since real ones that are close may swap.
- The refusal of an empty burst says that there are no codes.

In a sweep:
- It takes no labels, and isn't refused merely for a low base, or for being sparse or noisy.
- It's refused if the readings that it keeps can't distinguish the weights. That happens with fewer than three positions. It can happen when a weight is so oversized that it passes the one above it, or below base 1.47 with a converter that decides at an edge of its margins.
- The readings that end in 01, 10, 011 or 100 are *scattered* if there are at least 32, counting repeats, and their mean error is over a quarter of a step and over 1.6 times that of each other ending of the four. An error counts for four steps at most, and 011 and 100 aren't compared with each other.
- If just one ending is scattered, the fit is tried again without it, and with the endings 0111 and 1000 unless position 3 shows a gap. The sweep is refused if one ending is still scattered and its position shows no more than a step of gap, or if several are and one's position shows none.
- Unless it's exact, it's refused if position 1, 2 or 3 comes out over an eighth larger than the one above it, yet shows no more than a step of gap.

With a tolerance:
- The remaining readings get their own refusal only if they keep both of README.md's limits on setting aside: one reading for every twenty, and any one taken away.
- A reading *could be good* if its reference is less than the tolerance past the sum of the next code on that side. A sweep is refused for an unmeasured gap if it would be once those readings were put back.
- A sweep is refused as inconsistent if it would have to set aside an input that may be in a gap that its weights show. That's an input between its code's sum and half a step past the sum across the gap, unless the fit leaves out one of that position's two endings. It's also one at an end of the range that's off by no more than the gap and the tolerance, if the gap is over a step.
