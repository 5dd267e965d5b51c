# subradix
Decodes and calibrates measurements that are written in a base below two.

A sensor measures by trying a falling series of weights, and sets one bit of its *code* for each weight that it keeps. If each weight is more than half of the one before, several codes describe the same value, and later decisions can repair an early mistake. But real weights differ from their labels. This package learns them from reference readings, decodes with a few byte-indexed table lookups, and reports each position's margin for mistakes.

## Using it
Add it to a program with `stet add PATH/TO/subradix lab/subradix`.

```stet
import lab/subradix { Calibration, Decoder, Fixed, Sensor, Weights }

fn main() {
  // A simulated sensor in base 1.8, whose weights are up to 2% off their labels.
  base = Fixed.from_float(1.8) else panic("1.8 is in range")
  labels = Weights.geometric(18, base)
  var sensor = Sensor.new(labels, mismatch: 0.02, noise: Fixed.whole(0), seed: 1)

  // With real hardware, make a Reading { code, reference } for each known input.
  var readings = sensor.sweep(Fixed.whole(0), Fixed.whole(48_000), 5000)
  readings[1000].reference = Fixed.whole(0)  // One that hadn't settled.

  // A step is about 1 here, so no good reading is off by 2. See "Wrong readings".
  found = Calibration.from_sweep_within(18, readings, tolerance: Fixed.whole(2))
  for wrong in found.set_aside { Console.print("reading {wrong.index} is off by {wrong.error}") }
  learned = found.calibration.weights

  // Even a healthy sensor may show a narrow gap at position 1 or 2. See "Calibrating".
  for gap in learned.gaps() { Console.print("gap at position {gap.position}, {gap.width} wide") }

  decoder = Decoder.new(learned)
  code = sensor.measure(Fixed.whole(30_000))
  Console.print("{decoder.decode(code)}")  // 30000

  // A real stick jitters by a step or so, so measure it several times for each report.
  burst = [29_999, 30_001, 30_000, 30_001].map(input => sensor.measure(Fixed.whole(i32(input))))
  Console.print("{decoder.average(burst)}")  // 30000
}
```

demo/main.stet calibrates a healthy joystick and a faulty one. Build and run it with `stet build demo/main.stet -o tmp/demo && tmp/demo`.

| Call | What it does |
|-|-|
| `Calibration.from_sweep(positions, readings)` | Learns the weights from a sensor's measurements of known inputs |
| `Calibration.from_forced_codes(positions, readings)` | Learns them from codes that you set, and the levels that you then measured |
| `Calibration.from_sweep_within(positions, readings, tolerance)`, `from_forced_codes_within` | The same with a tolerance, which sets wrong readings aside and names them |
| `Weights.new(list, offset)`, `list()`, `offset()` | Makes weights and reads them back. To keep a calibration, save each number's `raw` |
| `Weights.geometric(positions, base)` | Makes the labels 1, base, base² and so on |
| `margins()`, `gaps()`, `step()` | Reports on a set of weights |
| `Decoder.new(weights)` | Builds 16 KB of tables. Do this once, and keep the decoder |
| `decode(code)`, `decode_into(codes, edit values)` | Returns or writes corrected values, in whole units |
| `average(codes)` | Returns the mean of a burst's exact sums, rounded once to a whole unit. It fails with `StrayBits` for the first code that has one, or with `NoCodes` if the burst is empty |
| `exact(code)` | Returns the value before rounding |
| `Sensor.new`, `measure`, `sweep`, `measure_with_errors` | Simulates a sensor, with random noise or with mistakes that you choose |

## What the numbers mean
- **Positions.** A code is a u64 with 1 to 64 positions. Position i is bit i, so the highest is tried first. A code with a bit above its positions is refused.
- **Amounts.** A `Fixed` has 64 bits, 24 of them for the fraction, in a unit of your choice. A weight, an offset or a reference can be up to 2^32 units in size.
- **Values.** A code stands for an offset plus the weights that it keeps. Calibration learns the offset too. Decoding rounds that sum once to the nearest unit, and a tie goes up.
- **Averages.** `average` takes the mean of the codes' `exact` sums, and rounds it once to the nearest unit. A tie goes up, on both sides of zero. Averaging what `decode` gives would round twice, and can be a unit off.
- **Margins.** The *step* is the smallest weight. A position's margin is the sum of the later weights and one step, less its own weight. A sensor that decides in the middle of that margin can be wrong by half of it either way. A margin below zero is a *gap*.

## Calibrating
The fit is by least squares, solved exactly in integers and then rounded to `Fixed`. It's refused, with the positions at fault, if other weights would fit just as well, or if a weight's error would be more than `max_noise_gain` times a reading's. That's an optional last argument, and 4 by default. In a sweep, readings with the same code are taken to share one error, since the sensor rounds the same way each time. So it takes new references to meet the limit, and not repeats. The limit is on each weight alone. The offset, or a sum of many weights, can be much further off.

Sweep the whole range, with a few thousand different references. `from_sweep` leaves out those whose last three decisions agree, since the input may have been in a gap or out of range. A gap at position 1 or 2 shows up as larger errors among the codes that end in 01, 10, 011 or 100. It then tries to fit without those, and refuses with `unmeasured_gap` if the weights would still hide the gap. `readings_used` counts the readings in the final fit. Without a tolerance it doesn't look for wrong references, which show only in `worst_error`, and only if the final fit uses them. With only a few dozen references, the worst error can be near zero while the weights are several steps off.

**A sweep can't settle whether positions 0 to 3 have a gap. Forced codes can.** The sensor's own rounding limits what a sweep learns, and a sensor with a gap at position 1 can give the very same sweep as one without. After a sweep:
- In base 1.8 the smallest weights come out about a quarter of a step low, and in lower bases up to a step off. So a gap that's narrower than a step may not be real. With 200 references or fewer, a wider one may not be either.
- **Below base 1.65, values can be off by more than a step,** with no gap and a small `worst_error`. That happens near the ends of the range, or after a mistake that uses up its margin. It's up to about 1.5 steps in base 1.5, and 4 in base 1.2. Use forced codes there.
- Position 0's true weight isn't measured, since no decision follows it. So a sweep can miss a gap of any width that comes from that weight being too large or too small.
- **A real gap at positions 0 to 3 can be shown at any fraction of its width, or missed,** even with no noise. That's likelier if it's narrower than a step, in a low base, if there's a second gap, if the noise is half a step or more, or if there are only a few hundred references. Wrong readings that are within a tolerance can hide one too. Values near a missed gap can be off by its width as well as a step.
- Noise of several steps on the input can show a wide gap that isn't there.

## Wrong readings
One flipped bit or unsettled reference can spoil a fit. To guard against that, give a *tolerance*, which is zero or more, to `from_sweep_within` or `from_forced_codes_within`. They return a `Screened`:
- `set_aside` lists each wrong reading's `index`, from 0, and its `error`, lowest index first. The error is the reference less the exact sum for the code. Each is further off than the tolerance.
- `calibration` is just what you'd get by deleting those and calibrating without a tolerance. No reading that it used is further off than the tolerance. If that's so with all the readings, nothing is set aside.

Stray bits, references out of range and indistinguishable weights are judged first, on all the readings. If the remaining readings agree but would be refused, you get that `Refusal`. A sweep is also refused for a gap if it would be once it had back the readings that could be that gap's inputs. If no answer is found, the failure is `Inconsistent`, so check the readings or the tolerance. These are separate calls and types so that programs which match every `Refusal`, or take a `Calibration` apart, still build.

**Choose a tolerance** well above the error of any good reading, and below the errors that would do harm. Start at two steps for a sweep, plus five or six times the standard deviation of your noise, or at twice the `worst_error` of a run that you trust. Below base 1.65, allow a sweep five steps. If it's too tight, good readings are listed or the whole set is refused. If it's too loose, wrong ones stay in the fit.

**Its limits:**
- **A wrong reading that nothing contradicts can't be found.** If one reading alone measures a weight, the fit follows it.
- **If most of a weight's readings are wrong in the same way, they win,** even when they're under 2% of the whole, and the good ones are listed instead. That can happen in a sweep too, where a weight beside a gap or in a low base may be measured by only a few readings. With forced codes, measure each weight at least three times. Best of all, go through your codes in turn dozens of times. If the code then freezes for up to 2% of the readings, you get the right weights or a refusal.
- An answer without a tolerance whose worst error is within the tolerance always stands, even if deleting a reading that its final fit leaves out would change it. Such a reading can make a low gap look narrower.
- A wrong reading that's within the tolerance stays in the fit. It can move the weights by about that much, hide a low gap, or get the readings refused.
- At most one reading is set aside for every twenty in the final fit. If any is, that fit has to distinguish the weights with any one of its readings taken away, since two that disagree can't say which is right.
- A sweep doesn't list a reading that it leaves out anyway, whether or not it's wrong. So an input in a wide gap, or past an end of the range, isn't listed. A gap at position 1 or 2 makes good readings further off. Where a sweep can't tell those from wrong ones, it's refused, for that gap or as inconsistent. A tolerance that covers the gap may then get an answer, if one without a tolerance would.
- When a low gap makes a sweep fit twice, a wrong reading that only the first fit uses is set aside just when putting it back would change the answer, unless the answer without a tolerance stands. In a very large sweep, above about 50,000 readings, they can't all be tried, so some may be listed that could have stayed. Those are still further off than the tolerance plus the gap.
- The search always gives the same answer, but doesn't find every possible one. It's made for thousands of readings with up to 2% wrong, scattered or in a burst. Of 32,000 simulated sweeps with harsh faults, whose good readings alone were fine, it refused about 1 in 3,000 from healthy sensors and 1 in 200 from sensors with a gap.

## Speed
These are from bench/main.stet, on one core of an x86-64 server.

| | 20 positions | 64 positions |
|-|-:|-:|
| A code, by a plain loop over the weights | 8 ns | 25 ns |
| A code, by `decode` | 1.3 ns | 2.1 ns |
| A code, by `decode_into` | 0.9 ns | 1.9 ns |
| A code, by `average` | 1.6 ns | 2.4 ns |
| Calibrating from 5,000 readings | 0.6 ms | 27 ms |
| Calibrating from 10 million readings | 180 ms | 350 ms |

A sweep whose repeats could put it over the noise limit has its codes sorted, which takes up to about two seconds for 10 million.

With a tolerance, 10 million readings with 1% wrong take 2 to 12 seconds, depending on the positions and how varied the errors are, and 300 to 400 MB beside the readings. If the search has to start over, as it does before it refuses them, that can be a minute.

## What's proved
**Decoding**
- For any weights and any code, `decode` and `decode_into` give the exact sum, rounded once, and `exact` gives it unrounded. They fail just when a code has a stray bit. Given a `values` as long as `codes`, they can't panic, and `decode` and `decode_into` don't allocate.
- When `decode_into` fails, it names the first code with a stray bit. The values before that one are decoded, and the rest are unchanged.

**Averaging,** for any weights and any number of codes
- `average` gives the mean of the codes' exact sums, rounded once to the nearest unit with a tie going up. It can't panic or overflow, and doesn't allocate.
- The order of the codes never changes their average. It's never below the lowest value that they decode to, nor above the highest.
- It fails with `NoCodes` just when the burst is empty, and with `StrayBits` just when a code has a stray bit. Then it names the first such code.

**Calibration,** for any readings at 1 to 64 positions, by either call without a tolerance
- You never get weights that the readings can't distinguish: any change to the weights or the offset would change the sum for the code of some reading that was used.
- The weights and the offset are a least-squares fit to the readings that were used, each rounded to the nearest `Fixed`. `readings_used` and `worst_error` are right for those readings.
- `from_forced_codes` uses every reading. `from_sweep` chooses readings by their codes' last four bits, and never uses a code that ends in 0000 or 1111. Which other endings it uses is only tested.
- If some weights give every reading exactly, you get those weights or a refusal.
- It's refused for a stray bit or a reference out of range just when some reading has one. Otherwise it's refused as `indistinguishable` just when the readings can't distinguish the weights. A sweep judges that on the readings that it chooses at first, and not on all of yours.

**With a tolerance,** by either call
- The readings that are set aside are listed in order, each with its exact error, which is over the tolerance. No reading that was used is further off than the tolerance. These errors are measured from the weights returned, so it isn't proved that a listed reading is really wrong.
- The calibration is the one that the call without a tolerance gives for the remaining readings, so all of the above holds of those.
- At most one is set aside for every twenty used. If any is, the readings used distinguish the weights with any one of them taken away.
- If the call without a tolerance succeeds, with a worst error within it, you get that answer and nothing is set aside.
- It's refused for a stray bit, a reference out of range or indistinguishable weights just when the call without a tolerance is.
- A sweep never sets aside a code that ends in 0000 or 1111.

The search for wrong readings isn't proved, but its answer is checked against these rules on every call.

**With or without a tolerance, it isn't proved** that good readings are accepted, that the weights are near the true ones when readings aren't exact, or that calibration can't panic. The proofs rely on the solver's divisions leaving no remainder, which is checked on every call.

**Margins and gaps**
- `margins` gives the margins defined above. `gaps` reports every weight that the later ones can't cover, with its shortfall, and no others. Each is listed once, lowest first.
- If an input is in range and each of the simulated sensor's mistakes is within half of its position's margin, the code's exact sum is within one step of the input. `decode` then rounds it, which can add half a unit. That's many steps if your step is far below one unit.
- Larger mistakes don't add up: the error grows only by the most that any one of them exceeds half of its margin. A gap is a margin below zero, so it can add half of its width even with no mistake. Without a gap, the noise in `measure` adds no more than its own size.

These rules are about the weights that you pass in. Learned weights are proved to be the sensor's true ones only when the readings are exact, and a real sweep's aren't. **So a sweep can miss a real gap, or report it as far narrower than it is.** See "Calibrating", and REVIEWS.md.

## What's only tested
- **Which positions a refusal names.** They're compared with a full search for every set of three-bit codes, and with a separate elimination at up to 64 positions. A bad reading's index is tested by example.
- **The noise limit.** It's compared with gains that are measured by moving one reading at a time, or in a sweep one code's readings, at up to 14 positions, and by example at 20. Repeating a sweep doesn't help it to pass.
- **That good readings aren't refused** as `uncertain`, `implausible` or `unmeasured_gap`, and that bad ones are. The signs of a low gap are statistical, so a healthy sensor could be refused, though that's rare.
- **Which readings a sweep uses,** and how near its weights come to the true ones. Sweeps of simulated sensors decode to within a unit, and find an oversized weight's gap. The tests also sweep noiseless converters in bases from about 1.5 to 2, which decide at the bottom, the middle or the top of their margins. There, a lone gap of over a step at position 1, 2, 3 or 6 is reported, or the sweep is refused. From base 1.65 up, the simulated sensor's mistakes within half of the learned margins leave the exact sum right to a step.
- **That wrong readings are found.** Simulated sweeps and forced codes get 2% of flipped bits, stuck codes and wrong references, scattered or in a burst, and no good reading is listed. Wrong codes are also tried in low bases, and beside a gap. A script runs 10 million readings.
- **That a frozen code doesn't win** when codes are forced in turn. It's frozen at random places and codes, where it outnumbers a weight's good readings.
- **That a tolerance doesn't get a sweep past a refusal for a gap** by listing that gap's inputs. Sweeps with a gap at position 1 or 2 get tolerances just around those inputs' errors.
- **That a sweep doesn't set aside what it would leave out anyway,** beyond the codes that end in 0000 or 1111. Also when a tolerance gives `uncertain`, `implausible` or `unmeasured_gap`, and when `Inconsistent`.
- **That noisy forced codes find a gap** at positions 1 to 9, and no other.
- The message for an empty burst, the limits on weights, the labels, and the conversions to and from floats.
