# subradix
This package decodes and calibrates measurements that are written in a base below two.

A sensor measures by trying a falling series of weights, and sets one bit of its *code* for each weight that it keeps. If each weight is more than half of the one before, later decisions can repair an early mistake. But real weights differ from their labels. This package learns them from reference readings, decodes with a few table lookups, and reports each position's margin for mistakes. A weight that's too large for the later ones to cover is reported as a *gap*.

## Sweep, or force codes?
- **Sweep** if you can only give the sensor known inputs and record its codes. Cover the whole range, with a few thousand different references.
- **Force codes** if you can set a code and measure its level. You need to if the base is below 1.65, or to settle whether positions 0 to 3 have a gap. Measure each weight at least three times, and best of all, go through your codes in turn dozens of times.

Either way, give a *tolerance* if some readings may be wrong.

## Using it
Add the package to a program with `stet add PATH/TO/subradix lab/subradix`.

```stet
import lab/subradix { Calibration, Decoder, Fixed, Sensor, Weights }

fn main() {
  // A simulated sensor in base 1.8, whose weights are up to 2% off their labels.
  base = Fixed.from_float(1.8) else panic("1.8 is in range")
  labels = Weights.geometric(18, base)
  var sensor = Sensor.new(labels, mismatch: 0.02, noise: Fixed.whole(0), seed: 1)

  // With real hardware, make a Reading { code, reference } for each known input.
  var readings = sensor.sweep(Fixed.whole(0), Fixed.whole(48_000), 5000)
  readings[1000].reference = Fixed.whole(0)  // This one hadn't settled.

  found = Calibration.from_sweep_within(18, readings, tolerance: Fixed.whole(2))
  for wrong in found.set_aside { Console.print("reading {wrong.index} is off by {wrong.error}") }
  learned = found.calibration.weights

  // Even a healthy sensor may show a narrow gap. See "A sweep's limits".
  for gap in learned.gaps() { Console.print("gap at position {gap.position}, {gap.width} wide") }

  decoder = Decoder.new(learned)
  Console.print("{decoder.decode(sensor.measure(Fixed.whole(30_000)))}")

  // A real stick jitters, so measure it several times for each report.
  burst = [29_999, 30_001, 30_000, 30_001].map(input => sensor.measure(Fixed.whole(i32(input))))
  Console.print("{decoder.average(burst)}")
}
```

It prints:
```
reading 1000 is off by -9599.655
gap at position 1, 0.089 wide
30000
30000
```

demo/main.stet calibrates a healthy joystick and a faulty one. Run it with `stet run demo/main.stet`.

| Call | What it does |
|-|-|
| `Calibration.from_sweep`, `from_forced_codes` | Returns `weights`, with the final fit's `readings_used` and `worst_error`, or fails with a `Refusal` |
| `from_sweep_within`, `from_forced_codes_within` | Does the same with a tolerance |
| `Weights.new(list, offset)`, `list()`, `offset()` | Makes weights and reads them back. To keep a calibration, save each number's `raw` |
| `Weights.geometric(positions, base)` | Makes the labels 1, base, base² and so on |
| `margins()`, `gaps()`, `step()` | Reports on a set of weights |
| `Decoder.new(weights)` | Builds 16 KB of tables, so do it once |
| `decode(code)`, `decode_into(codes, edit values)` | Returns or writes values in whole units |
| `exact(code)` | Returns a value before rounding |
| `average(codes)` | Averages a burst. Averaging decoded values would round twice, and can be a unit off |
| `Sensor.new`, `measure`, `sweep`, `measure_with_errors` | Simulates a sensor, with random noise or chosen mistakes |

- A code is a u64 with 1 to 64 *positions*. Position i is bit i, and the highest is tried first. A *stray bit* above them is refused.
- A `Fixed` has 64 bits, 24 of them for the fraction, in a unit of your choice. A weight, an offset or a reference can be up to 2^32 units in size.
- A code's *exact sum* is an offset, which is learned too, plus the weights that it keeps. It's rounded to the nearest unit, and a tie goes up on both sides of zero.
- The *step* is the smallest weight. A position's *margin* is the sum of the later weights and one step, less its own weight. A margin below zero is a gap.

## When calibration is refused
It's refused, with the positions at fault, as `indistinguishable` if other weights would fit just as well. It's refused as `uncertain` if a weight's error would be more than `max_noise_gain` times a reading's. That's an optional last argument, and 4 by default. It limits each weight alone, so the offset or a sum of many weights can be much further off. It's refused as `implausible` if no working sensor could have the best fit's weights.

## Wrong readings
Without a tolerance, a wrong reading is fitted like any other. It shows only in `worst_error`, and only if the final fit uses it.

With one, you get a `calibration` and a list, `set_aside`. That gives each wrong reading's `index`, from 0, and its `error`, which is the reference less the exact sum. If the remaining readings agree but would be refused, you get that `Refusal`. If no answer is found, the failure is `Inconsistent`.

A tolerance is zero or more. Choose one well above any good reading's error, and below the errors that would do harm. Start at two steps for a sweep, or five below base 1.65, plus five or six times the standard deviation of your noise. Twice the `worst_error` of a run that you trust will also do. If it's too tight, good readings are listed or the whole set is refused.

A tolerance has these limits:
- A wrong reading that's within it stays in the fit. That can move the weights by about as much, hide a low gap, or get the readings refused.
- A wrong reading that nothing contradicts can't be found. If it alone measures a weight, the fit follows it.
- **If most of a weight's readings are wrong in the same way, they win,** even when they're under 2% of the whole, and the good ones are listed instead. That can happen in a sweep too, where few readings may measure a weight beside a gap or in a low base.
- At most one reading is set aside for every twenty in the final fit. If any is, that fit has to distinguish the weights with any one of its readings taken away.
- The search always gives the same answer, but doesn't find every possible one. It's made for thousands of readings with up to 2% wrong, scattered or in a burst. Of 32,000 simulated sweeps with harsh faults, whose good readings alone were fine, it refused about 1 in 3,000 from healthy sensors and 1 in 200 from sensors with a gap.

## A sweep's limits
A sweep leaves out the readings whose last three decisions agree, since the input may have been in a gap or out of range. A gap at position 1 or 2 shows as larger errors among the codes that end in 01, 10, 011 or 100. The sweep then tries a second fit without those, and refuses with `unmeasured_gap` if the weights would still hide the gap. Those signs are statistical, so a healthy sensor could be refused, though that's rare.

- **A real gap at positions 0 to 3 can be shown at any fraction of its width, or missed,** even with no noise. A sensor with a gap at position 1 can give the very same sweep as one without. A miss is likelier for a gap under a step, in a low base, with a second gap, with noise of half a step or more, or with only a few hundred references. Values near a missed gap can be off by its width and a step.
- Position 0's true weight isn't measured, since no decision follows it. So a gap of any width can be missed if it comes from that weight being too large or too small.
- **A gap that's shown may not be real.** The smallest weights come out about a quarter of a step low in base 1.8, and up to a step off in lower bases, so doubt a gap that's narrower than a step. Doubt a wider one too with 200 references or fewer, or with several steps of noise on the input.
- **Below base 1.65, values can be off by more than a step,** with no gap and a small `worst_error`. That happens near the ends of the range, or after a mistake that uses up its margin. It's up to about 1.5 steps in base 1.5, and 4 in base 1.2.
- Readings with the same code are taken to share one error, so it takes new references, and not repeats, to meet `max_noise_gain`. With only a few dozen, the worst error can be near zero while the weights are several steps off.

With a tolerance, a sweep has these limits too:
- It doesn't list a reading that it leaves out anyway, whether or not that's wrong. So an input in a wide gap, or past an end of the range, isn't listed.
- A gap at position 1 or 2 puts good readings further off. Where a sweep can't tell those from wrong ones, it's refused, for that gap or as inconsistent. A tolerance that covers the gap may then get an answer, if the call without one would.
- An answer without a tolerance stands if its worst error is within the tolerance, even when deleting a reading that its final fit leaves out would change it. Such a reading can make a low gap look narrower.
- Otherwise, a wrong reading that only the first of two fits uses is set aside just when putting it back would change the answer. Above about 50,000 readings they can't all be tried, so some may be listed that could have stayed. Those are still further off than the tolerance plus the gap.

## Speed
These times are from bench/main.stet, on one core of an x86-64 server.

| | 20 positions | 64 positions |
|-|-:|-:|
| A code, by a plain loop over the weights | 8 ns | 25 ns |
| A code, by `decode` | 1.3 ns | 2.1 ns |
| A code, by `decode_into` | 0.9 ns | 1.9 ns |
| A code, by `average` | 1.6 ns | 2.4 ns |
| Calibrating from 5,000 readings | 0.6 ms | 27 ms |
| Calibrating from 10 million readings | 180 ms | 350 ms |

Ten million readings take up to two seconds more if their repeats bring a sweep near `max_noise_gain`. With a tolerance and 1% wrong, they take 2 to 12 seconds, and 300 to 400 MB beside the readings. If the search has to start over, as it does before it refuses them, that can be a minute.

## What's proved
**Decoding and averaging,** for any weights and any codes
- `exact` gives the exact sum, and `decode` and `decode_into` give it rounded once. `average` gives the mean of the exact sums, rounded once. The codes' order never changes that, and it lies between the lowest and highest values that they decode to.
- Each fails with `StrayBits` just when a code has a stray bit, and `average` with `NoCodes` just when there are no codes. `decode_into` and `average` name the first bad code. `decode_into` has then written the values before it, and left the rest unchanged.
- None of them can panic, given a `values` as long as `codes`. `decode`, `decode_into` and `average` don't allocate.

**Calibration** without a tolerance, for any readings
- You never get weights that the readings used can't distinguish.
- The weights and the offset are a least-squares fit to those readings, each rounded to the nearest `Fixed`, and `readings_used` and `worst_error` are right for them. If some weights give every reading exactly, you get those weights or a refusal.
- `from_forced_codes` uses every reading. `from_sweep` chooses by a code's last four bits, and never uses 0000 or 1111.
- It's refused for a stray bit or a reference out of range just when some reading has one, even one that a sweep would leave out. Otherwise it's refused as `indistinguishable` just when the readings can't distinguish the weights. A sweep judges that on those of its first fit.

**Calibration with a tolerance.** The search isn't proved, but its answer is checked against these rules on every call.
- If the call without a tolerance succeeds with a worst error within it, you get that answer, and nothing is set aside. If that call is refused for a stray bit, a reference out of range or indistinguishable weights, so is this one, and only then.
- The calibration is just what you'd get by deleting the listed readings and calibrating without a tolerance, so all of the above holds of it.
- Those readings are listed lowest index first, each with its exact error, which is over the tolerance. No reading that was used is further off than the tolerance. The errors are measured from the weights returned, so it isn't proved that a listed reading is really wrong.
- The limits of one in twenty, and of any one reading taken away, are kept. A sweep never lists a code that ends in 0000 or 1111.

The proofs rely on the solver's divisions leaving no remainder, which is checked on every call. **It isn't proved** that good readings are accepted, that calibration can't panic, or that the weights are near the true ones when readings aren't exact, as a real sweep's never are.

**Margins and gaps,** for the weights that you pass in
- `margins` gives the margins defined above. `gaps` reports every gap with its width, once each and lowest first, and nothing else.
- If an input is in range and each of the simulated sensor's mistakes is within half of its position's margin, the code's exact sum is within one step of the input. Rounding can add half a unit, which is many steps if your step is far below one unit.
- Larger mistakes don't add up: the error grows only by the most that any one exceeds half of its margin. So a gap can add half of its width even with no mistake. Without a gap, the noise in `measure` adds no more than its own size.

## What's only tested
- The positions that a refusal names are compared with a full search at three positions, and with a separate elimination at up to 64. The noise limit is compared with gains that are measured by moving readings, at up to 14 positions.
- Good readings aren't refused as `uncertain`, `implausible` or `unmeasured_gap`, and bad ones are. A tolerance gives those refusals, or `Inconsistent`, when it should.
- Which readings a sweep leaves out, beyond 0000 and 1111, is tested by example. Sweeps of simulated sensors decode to within a unit, and find an oversized weight's gap. For noiseless converters in bases from about 1.5 to 2, a lone gap of over a step at position 1, 2, 3 or 6 is reported, or the sweep is refused. From base 1.65 up, mistakes within half of the learned margins leave the exact sum right to a step.
- Noisy forced codes find a gap at positions 1 to 9, and no other.
- With 2% of flipped bits, stuck codes or wrong references, scattered or in a burst, the wrong readings are found and no good one is listed. That's also tried in low bases, beside a gap, and on 10 million readings.
- If codes are forced in turn dozens of times, and the code freezes for up to 2% of the readings, you get the right weights or a refusal.
- A tolerance doesn't get a sweep past a refusal for a gap by listing that gap's inputs. Nor does it list what the sweep would leave out anyway.
- A bad reading's index, the messages, the limits on weights, the labels and the conversions to and from floats are tested by example.
