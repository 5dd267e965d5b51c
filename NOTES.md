# Notes

## Open questions about the spec
- **Should a sweep be refused below base 1.65?** There rules 3 and 5 conflict. The best fit to a sweep has its small weights too low, so a healthy sensor can read up to 4 steps off near the ends of its range, with no warning. Elsewhere it's right to a step unless it makes a mistake, so the sweep is accepted. The alternatives are to refuse it, or to fit the points where the code changes and give up rule 3.
- **Should the noise limit cover the offset and decoded values?** It covers each weight alone. At 64 positions, forced codes can pass it and still move the offset, or a sum, by 63 times a reading's error. Covering sums would refuse the usual way of measuring each weight once.
- **Should a sparse or noisy sweep be refused?** The search for a low gap needs thousands of references, and noise under half a step. Without them it can miss a gap, yet the sweep is accepted if it meets the noise limit.
- **Should a wrong reference be refused?** It's fitted like any other, and shows only in `worst_error`. Refusing it would take a limit from the caller.
- **Is there an offset?** SPEC.md speaks only of weights, but a real sensor doesn't read zero at zero, and a fit that ignored this would spread the error over the weights. So calibration also learns an offset, which is a weight that every code keeps, and it's part of "the exact sum".
- **When do later weights "cover" one?** Taken strictly, the last few weights of every series would be gaps, since 1.8 is more than 1. So they're allowed one step, which is the smallest weight. Plain binary then has no margin and no gap.
- **When can't readings "distinguish" weights?** Certainly when other weights would fit just as well. We also refuse when a weight's error would be over four times a reading's. The caller can change that limit. In a sweep, readings of one code count as sharing one error.
- **Should a gap narrower than a step be reported?** SPEC.md says any gap, so it is. But a sweep can't place the smallest weights that finely, and a healthy sensor often shows a gap of a tenth of a step at position 1 or 2.
- **Can rules 4 and 5 hold of the true weights, after a sweep?** Not always. A sensor with a gap at position 1 can give the very same sweep as one without, since a sweep sees where a sensor decides and not what it then subtracts. Nor does a sweep see position 0's true weight. So `from_sweep` looks for the signs of a low gap, and refuses if its weights would hide one. Only forced codes settle it. Should a sweep also take the labels, to tell such sensors apart?

## Rules that must always hold
1. A decoded value is the exact sum of the calibrated weights, rounded once.
2. I never get weights that my readings couldn't tell apart.
3. The weights that I get are the best fit to the readings that were used, and exact readings give the exact weights.
4. Every weight that's too large for the later ones to cover is reported as a gap, and no other is.
5. If no gap is reported and each mistake stays within half of its position's margin, my measurement is right to one step.

## Other rules
- A weight has to be above zero. Weights needn't rise from one position to the next, since real ones that are close may swap.
- `decode_into` stops at the first code with a stray bit. The values before it are written, and the rest are left alone.
- A reading with a stray bit or a reference out of range refuses the whole calibration, even if it would have been left out.
- A fit with a weight at or below zero is refused.
- A sweep is refused if the readings that it keeps can't distinguish the weights. That happens with fewer than three positions. It can happen when a weight is so oversized that it passes the one above it, or below base 1.47 with a converter that decides at an edge of its margins.
- A sweep's readings that end in 01, 10, 011 or 100 are *scattered* if there are at least 32, counting repeats, and their mean error is over a quarter of a step and over 1.6 times the others'. If just one ending is, the fit is tried again without it, and with the endings 0111 and 1000 unless position 3 shows a gap. A sweep is refused if one ending is still scattered and its position shows no more than a step of gap, or if several are and one's position shows none.
- A sweep that isn't exact is refused if position 1, 2 or 3 comes out over an eighth larger than the one above it, yet shows no more than a step of gap.
