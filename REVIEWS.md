# Reviews

## 2027-01-09, at c62d39c
I tried the package through callers that aren't committed: about 16,000 sets with up to 2% of wrong readings, about 25,000 sweeps with a gap, healthy sweeps that were noisy, sparse or repeated, readings shuffled and put in another unit, 20,000 averages against a plain sum, README.md's example and the demo. I saw no panic and no wrong decoded value or average. The slowest call took 18 s, for 200,000 readings at 64 positions with a low gap and 2% wrong.

### Bugs
All three sweep a noiseless converter that keeps a weight whenever it fits, from the highest position down, as `convert` in samples.tests does with `:bottom`. The offset is 0, and weights are listed from position 0 up.

**1. A sweep reports a gap of three steps at a twentieth of its width, so it passes for a healthy sensor's.**
- Input: the weights 1, 1.8, 6.8, 10.5, 19, 34, 61, 110, 198 and 357, whose only gap is at position 2 and is 3 wide. There are 8,000 readings, and reading i has the reference i / 10. Call `from_sweep(10, readings)`.
- Right answer: a gap of at least about 0.75, or `unmeasured_gap(2)`. README.md says that such a gap can show at a quarter of its width, and at less if its weight passes the one above. This one doesn't, and there's no second gap, noise or shortage of references.
- What it did: it succeeded with a gap of 0.151, a step of 1.966 and a worst error of 2.371. README.md says that a gap narrower than a step may not be real, and its healthy example shows one of 0.089. A very similar sensor, whose weights from position 3 are 10, 18, 32, 58, 105, 189 and 340, shows a gap of 3.3.

**2. A tolerance calls the inputs in a gap wrong, and so turns a refusal for that gap into a calibration that hides it.**
- Input: the weights 1, 1.7, 6.7, 10, 17, 29, 49, 83, 142 and 241, whose only gap is at position 2 and is 3 wide. There are 5,800 readings, reading i has the reference i / 10, and none is wrong. Call `from_sweep_within(10, readings, Fixed.whole(2))`, which is the tolerance that README.md advises.
- Right answer: a refusal, or weights that show the gap with nothing listed. README.md says that an input in a wide gap isn't listed. Without a tolerance, or with one of 3, this sweep is refused with `unmeasured_gap(2)`.
- What it did: it succeeded and listed 184 good readings, all of them in the gap. The first is reading 64, with an error of 2.051. It reported the gap as 0.165 wide, with a step of 2.004 and a worst error of 1.996. Good readings were listed in 335 of 20,000 clean sweeps with a wide gap, some of them by the package's own `Sensor`.

**3. A sweep with one burst of 2% stuck codes is refused as inconsistent.**
- Input: `Weights.geometric(18, 1.5)`, and 5,000 readings, where reading i has the reference 0.591 × i. Set the codes of readings 4,000 to 4,099 to 158995, which is over 700 units off. Call `from_sweep_within(18, readings, Fixed.whole(5))`.
- Right answer: those 100 are set aside. NOTES.md says that an answer is found for thousands of readings with up to 2% wrong in one burst, and the ticket for tolerances required it. Deleting them gives a fit to 2,830 readings with a worst error of 0.528, which can spare any one of them.
- What it did: it failed with `Inconsistent`, and did so with tolerances of 2, 10 and 20 too. So did, by one refusal or another, 101 of 400 stuck codes on this sweep. README.md admits such refusals, at 62 in 11,000, but NOTES.md makes no exception. Similar sweeps in bases 1.55 to 1.65 had none.

### For the owner to decide
README.md names these limits. I tried each, and each gives a wrong answer with no warning.
- **A burst can outvote a weight's good readings.** Measure code 0 and then each of 32 weights alone in base 1.8, 150 times each and in order. Add 500 to the references of readings 3,000 to 3,089, which is 1.8% of them. With a tolerance of 2, the 60 good readings of that weight are listed, the weight is 500 off, and the worst error is 0. NOTES.md's promise for a 2% burst doesn't leave this out. Should it, or should such an answer be refused?
- **A sweep misses a wide gap in a low base.** Take the weights 1, 1.3 and 6.3, and 11 more that are each 1.3 times the last. `Sensor` has a gap of 3 at position 2, and a noiseless sweep of 5,000 references over its range reports no gap at all. README.md says to use forced codes below base 1.65, but SPEC.md says that every gap is reported.
- **A sweep misses a gap that comes from weight 0.** With the 14 labels of base 1.8 and weight 0 at 0.2, `Sensor` has gaps of 7, 5 and 2 steps at positions 1 to 3. The same kind of sweep reports one gap, of 0.084, or a tenth of the step that it learned.
