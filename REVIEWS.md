# Reviews
Each review is of the commit that it names. What the two below found has since been fixed, or is among README.md's limits.

## 2027-01-09, at c62d39c
I tried the package through callers that aren't committed: about 16,000 sets with up to 2% of wrong readings, about 25,000 sweeps with a gap, healthy sweeps that were noisy, sparse or repeated, readings shuffled and put in another unit, 20,000 averages against a plain sum, README.md's example and the demo. I saw no panic and no wrong decoded value or average. The slowest call took 18 s, for 200,000 readings at 64 positions with a low gap and 2% wrong.

### Bugs
All three sweep a noiseless converter that keeps a weight whenever it fits, from the highest position down, as `convert` in samples.tests does with `:bottom`. The offset is 0, and weights are listed from position 0 up.

**1. A sweep reports a gap of three steps at a twentieth of its width, so it passes for a healthy sensor's.**
- Input: the weights 1, 1.8, 6.8, 10.5, 19, 34, 61, 110, 198 and 357, whose only gap is at position 2 and is 3 wide. There are 8,000 readings, and reading i has the reference i / 10. Call `from_sweep(10, readings)`.
- Right answer: a gap of at least about 0.75, or `unmeasured_gap(2)`. README.md says that such a gap can show at a quarter of its width, and at less if its weight passes the one above. This one doesn't, and there's no second gap, noise or shortage of references.
- What it did: it succeeded with a gap of 0.151, a step of 1.966 and a worst error of 2.371. README.md says that a gap narrower than a step may not be real, and its healthy example shows one of 0.089. A very similar sensor, whose weights from position 3 are 10, 18, 32, 58, 105, 189 and 340, shows a gap of 3.3.

**2. A tolerance calls the inputs in a gap wrong, and so turns a refusal for that gap into a calibration that hides it.**
- Input: the weights 1, 1.7, 6.7, 10, 17, 29, 49, 83, 142 and 241, whose only gap is at position 2 and is 3 wide. There are 5,800 readings, reading i has the reference i / 10, and none is wrong. Call `from_sweep_within(10, readings, Fixed.whole(2))`, which is the tolerance that README.md advises.
- Right answer: a refusal, or weights that show the gap with nothing listed. README.md says that an input in a wide gap isn't listed. Without a tolerance, or with one of 3, this sweep is refused with `unmeasured_gap(2)`.
- What it did: it succeeded and listed 184 good readings, all of them in the gap. The first is reading 64, with an error of 2.051. It reported the gap as 0.165 wide, with a step of 2.004 and a worst error of 1.996. Good readings were listed in 335 of 20,000 clean sweeps with a wide gap, some of them by the package's own `Sensor`.

**3. A sweep with one burst of 2% stuck codes is refused as inconsistent.**
- Input: `Weights.geometric(18, 1.5)`, and 5,000 readings, where reading i has the reference 0.591 × i. Set the codes of readings 4,000 to 4,099 to 158995, which is over 700 units off. Call `from_sweep_within(18, readings, Fixed.whole(5))`.
- Right answer: those 100 are set aside. NOTES.md says that an answer is found for thousands of readings with up to 2% wrong in one burst, and the ticket for tolerances required it. Deleting them gives a fit to 2,830 readings with a worst error of 0.528, which can spare any one of them.
- What it did: it failed with `Inconsistent`, and did so with tolerances of 2, 10 and 20 too. So did, by one refusal or another, 101 of 400 stuck codes on this sweep. README.md admits such refusals, at 62 in 11,000, but NOTES.md makes no exception. Similar sweeps in bases 1.55 to 1.65 had none.

### For the owner to decide
README.md names these limits. I tried each, and each gives a wrong answer with no warning.
- **A burst can outvote a weight's good readings.** Measure code 0 and then each of 32 weights alone in base 1.8, 150 times each and in order. Add 500 to the references of readings 3,000 to 3,089, which is 1.8% of them. With a tolerance of 2, the 60 good readings of that weight are listed, the weight is 500 off, and the worst error is 0. NOTES.md's promise for a 2% burst doesn't leave this out. Should it, or should such an answer be refused?
- **A sweep misses a wide gap in a low base.** Take the weights 1, 1.3 and 6.3, and 11 more that are each 1.3 times the last. `Sensor` has a gap of 3 at position 2, and a noiseless sweep of 5,000 references over its range reports no gap at all. README.md says to use forced codes below base 1.65, but SPEC.md says that every gap is reported.
- **A sweep misses a gap that comes from weight 0.** With the 14 labels of base 1.8 and weight 0 at 0.2, `Sensor` has gaps of 7, 5 and 2 steps at positions 1 to 3. The same kind of sweep reports one gap, of 0.084, or a tenth of the step that it learned.

## 2027-01-09, at f1e74c3
I looked where the review above didn't, again through callers that aren't committed:
- About 50,000 sets with a bench's faults, such as a frozen code or reference, a reference that's still settling, a stuck bit, a shifted code or just one wrong reading. They were sweeps, with and without a low gap, and forced codes in six patterns.
- About 11,000 healthy sweeps that were partial, past both ends, sinusoidal, mostly at rest, on a coarse grid or with a noisy input.
- 8,000 small sets at the limits of the positions, amounts, tolerance and noise limit. None panicked.
- 24 sweeps of 10 million readings with 1% wrong. An answer took up to 6 s and a refusal up to 28 s, which is within README.md's times.

The code hasn't changed, so the three bugs above are still open.

### Bugs
The offset is 0, weights are listed from position 0 up, and `Sensor` has no mismatch or noise.

**1. Three wrong readings outvote 50 good ones, and a weight of a billion comes back as 2.**
- Input: `Weights.geometric(64, 1.4)`. Force code 0 and then each weight alone, and go through those 65 codes 50 times, with exact references. The code then freezes: readings 1,364 to 1,427 keep their references, but have the code of reading 1,363, which is 2^62. That's 64 of 3,250, or just under 2%. Call `from_forced_codes_within(64, readings, Fixed.whole(1))`.
- Right answer: those 64 are set aside, and the weights are the true ones, as they are when the 64 are deleted. NOTES.md promises an answer for a burst of 2%. README.md's limit is for readings that are "wrong in the same way", but these have 64 different references, while the 50 good readings of that weight agree exactly. The order is mixed, as README.md advises.
- What it did: it succeeded, with weight 62 at 2.035 and not 1,147,989,031.828, and a worst error of 0.709. It listed 111 readings: all 50 good ones of that weight, and 61 of the wrong ones. Tolerances of 2 and 10 give much the same. Of the 65 codes at which such a burst can freeze, 7 gave a wrong weight and 2 were refused as inconsistent. It also happens at 30 positions in base 1.8, with the codes 2^k - 1 and 2^k.

**2. One wrong reference shrinks a gap of two steps to less than a step, and nothing shows that a reading was wrong.**
- Input: a `Sensor` with the weights 1, 1.8, 3.2, 9, 16, 29, 52, 94, 169, 304, 547 and 985, whose only gap is at position 3 and is 2 wide. Take `sweep(0, 2200, 8800)`, and set the reference of reading 6,000 to 0, from 1,500. Call `from_sweep_within(12, readings, Fixed.whole(2))`.
- Right answer: reading 6,000 is set aside. Deleting it gives a gap of 2.401 at position 3, with a step of 0.827. README.md and NOTES.md say that a wrong reading which only the first fit uses is set aside just when putting it back would change the answer, and this one does change it.
- What it did: it succeeded with nothing listed, a worst error of 1.056, a step of 1.245 and a gap of 0.918, which README.md says may not be real. `from_sweep` gives the same, though README.md says that a wrong reference shows in `worst_error`. So the rule that a tolerance keeps any plain answer whose worst error is within it calls for this answer, and the two rules conflict here.

**3. One flipped bit gets a sweep refused, even with a tolerance.**
- Input: a `Sensor` with the weights 1, 1.8, 5.8, 5.8, 10.5, 19, 34, 61, 110, 198, 357 and 643, which has a gap of 2 at position 2. Take `sweep(0, 1425, 5700)`, and invert bit 11 of reading 600's code. Call `from_sweep_within(12, readings, Fixed.whole(5))`.
- Right answer: reading 600 is set aside, by the rule quoted in bug 2 and by NOTES.md's promise for up to 2% wrong. Deleting it gives a fit to 5,695 readings, with a worst error of 1.150 and a gap of 0.523 at position 2.
- What it did: it failed with `unmeasured_gap(2)`, and did so with tolerances of 2 and 20 too. Flipping that bit in each reading in turn, 1,620 of the 5,700 sweeps were refused.

### For the owner to decide
- **A sweep can be outvoted too, by under 1% of its readings.** Give `Sensor` the weights 1, 1.7, 2.9, 9.6, 8.4, 14.2, 24.1, 41, 69.8, 118.6, 201.6, 342.7, 582.6 and 990.5, which have a gap of 3 at position 3. Take `sweep(0, 2408, 2408)`, and invert bit 13 of the first 20 codes. With a tolerance of 2, weights 2 and 3 and the offset are each about 990 off, the good reading 2,407 is listed, and the worst error is 0.454. README.md admits outvoting, but its advice to measure each weight three times is no help in a sweep.
- **Outvoting can also blame a healthy sensor.** At 30 positions in base 1.8, force the codes 2^k - 1 and 2^k for each k in turn, 50 times over, and set the codes of readings 1,260 to 1,319 to all ones. With a tolerance of 1, the refusal says that weight 29 isn't above zero.
- **A noisy input gives a healthy sensor wide gaps.** Sweep the 18 labels of base 1.8 with 5,000 references, 9.6 apart, and add normal noise with a deviation of 10 steps to what the sensor sees. Of 200 such sweeps, 31 reported a gap of over a true step, and one had a gap of 1.638 with a step of 0.053. The worst error is about 40, but README.md warns of a false wide gap only for 200 references or fewer.
