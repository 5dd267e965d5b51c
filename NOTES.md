# Notes

## Open questions about the spec
- **Is there an offset?** SPEC.md speaks only of weights, but a real sensor doesn't read zero at zero, and a fit that ignored this would spread the error over the weights. So calibration also learns an offset, which is a weight that every code keeps, and it's part of "the exact sum".
- **When do later weights "cover" one?** Taken strictly, the last few weights of every series would be gaps, since 1.8 is more than 1. So they're allowed one step, which is the smallest weight. Plain binary then has no margin and no gap.

## Rules that must always hold
1. A decoded value is the exact sum of the calibrated weights, rounded once.
2. I never get weights that my readings couldn't tell apart.
3. The weights that I get are the best fit to my readings, and exact readings give the exact weights.
4. Every weight that's too large for the later ones to cover is reported as a gap, and no other is.
5. If no gap is reported and each mistake stays within its margin, my measurement is right to one step.

## Other rules
- A weight has to be above zero. Weights needn't rise from one position to the next, since real ones that are close may swap.
- `decode_into` stops at the first code with a stray bit. The values before it are written, and the rest are left alone.
