# subradix
Decodes and calibrates measurements that are written in a base below two.

A sensor measures by trying a falling series of weights, and sets one bit of its *code* for each weight that it keeps. If each weight is more than half of the one before, several codes describe the same value, and later decisions can repair an early mistake. But real weights differ from their labels. This package learns them from reference readings, decodes with a few byte-indexed table lookups, and reports each position's margin for mistakes.

## Using it
Add it to a program with `stet add PATH/TO/subradix lab/subradix`.

```stet
import lab/subradix { Calibration, Decoder, Fixed, Sensor, Weights }

fn main() {
  // A simulated sensor in base 1.8, whose weights are up to 2% off their labels.
  base = Fixed.from_float(1.8) else panic("1.8 is in range")
  labels = Weights.geometric(18, base)
  var sensor = Sensor.new(labels, mismatch: 0.02, noise: Fixed.whole(0), seed: 1)

  // With real hardware, make a Reading { code, reference } for each known input.
  readings = sensor.sweep(Fixed.whole(0), Fixed.whole(48_000), 5000)
  found = Calibration.from_sweep(18, readings)
  if found.worst_error > Fixed.whole(2) { panic("a reference is wrong, or the sensor is noisy") }
  learned = found.weights

  // Even a healthy sensor may show a narrow gap at position 1 or 2. See "Calibrating".
  for gap in learned.gaps() { Console.print("gap at position {gap.position}, {gap.width} wide") }

  code = sensor.measure(Fixed.whole(30_000))
  Console.print("{Decoder.new(learned).decode(code)}")  // 30000
}
```

demo/main.stet calibrates a healthy joystick and a faulty one. Build and run it with `stet build demo/main.stet -o tmp/demo && tmp/demo`.

| Call | What it does |
|-|-|
| `Calibration.from_sweep(positions, readings)` | Learns the weights from a sensor's measurements of known inputs |
| `Calibration.from_forced_codes(positions, readings)` | Learns them from codes that you set, and the levels that you then measured |
| `Weights.new(list, offset)`, `list()`, `offset()` | Makes weights and reads them back. To keep a calibration, save each number's `raw` |
| `Weights.geometric(positions, base)` | Makes the labels 1, base, base² and so on |
| `margins()`, `gaps()`, `step()` | Reports on a set of weights |
| `Decoder.new(weights)` | Builds 16 KB of tables. Do this once, and keep the decoder |
| `decode(code)`, `decode_into(codes, edit values)` | Returns or writes corrected values, in whole units |
| `exact(code)` | Returns the value before rounding |
| `Sensor.new`, `measure`, `sweep`, `measure_with_errors` | Simulates a sensor, with random noise or with mistakes that you choose |

## What the numbers mean
- **Positions.** A code is a u64 with 1 to 64 positions. Position i is bit i, so the highest is tried first. A code with a bit above its positions is refused.
- **Amounts.** A `Fixed` has 64 bits, 24 of them for the fraction, in a unit of your choice. A weight, an offset or a reference can be up to 2^32 units in size.
- **Values.** A code stands for an offset plus the weights that it keeps. Calibration learns the offset too. Decoding rounds that sum once to the nearest unit, and a tie goes up.
- **Margins.** The *step* is the smallest weight. A position's margin is the sum of the later weights and one step, less its own weight. A sensor that decides in the middle of that margin can be wrong by half of it either way. A margin below zero is a *gap*.

## Calibrating
The fit is by least squares, solved exactly in integers and then rounded to `Fixed`. It's refused, with the positions at fault, if other weights would fit just as well, or if a weight's error would be more than `max_noise_gain` times a reading's. That's an optional third argument, and 4 by default. In a sweep, readings with the same code are taken to share one error, since the sensor rounds the same way each time. So it takes new references to meet the limit, and not repeats. The limit is on each weight alone. The offset, or a sum of many weights, can be much further off.

Sweep the whole range, with a few thousand different references. `from_sweep` leaves out those whose last three decisions agree, since the input may have been in a gap or out of range. A gap at position 1 or 2 shows up as larger errors among the codes that end in 01, 10, 011 or 100. It then tries to fit without those, and refuses with `unmeasured_gap` if the weights would still hide the gap. `readings_used` counts the readings in the final fit. It doesn't look for wrong references, so check that `worst_error` is near your sensor's noise. With only a few dozen references, it can be near zero while the weights are several steps off.

**A sweep can't settle whether positions 0 to 3 have a gap. Forced codes can.** The sensor's own rounding limits what a sweep learns, and a sensor with a gap at position 1 can give the very same sweep as one without. After a sweep:
- In base 1.8 the smallest weights come out about a quarter of a step low, and in lower bases up to a step off. So a gap that's narrower than a step may not be real. With 200 references or fewer, a wider one may not be either.
- **Below base 1.65, values can be off by more than a step,** with no gap and a small `worst_error`. That happens near the ends of the range, or after a mistake that uses up its margin. It's up to about 1.5 steps in base 1.5, and 4 in base 1.2. Use forced codes there.
- Position 0's true weight isn't measured, since no decision follows it. So a sweep can miss a gap of any width that comes from that weight being too large or too small.
- A real gap at position 1 or 2 can be reported at a quarter of its width, or less if its weight passes the one above.
- A gap that's narrower than a step can be missed. So can a wider one, if there's a second gap, if the noise is half a step or more, or if there are only a few hundred references. Values near a missed gap can be off by its width as well as a step.

## Speed
These are from bench/main.stet, on one core of an x86-64 server.

| | 20 positions | 64 positions |
|-|-:|-:|
| A code, by a plain loop over the weights | 8 ns | 25 ns |
| A code, by `decode` | 1.3 ns | 2.1 ns |
| A code, by `decode_into` | 0.9 ns | 1.9 ns |
| Calibrating from 5,000 readings | 0.6 ms | 27 ms |
| Calibrating from 10 million readings | 180 ms | 350 ms |

A sweep whose repeats could put it over the noise limit has its codes sorted, which takes up to about two seconds for 10 million.

## What's proved
**Decoding**
- For any weights and any code, `decode` and `decode_into` give the exact sum, rounded once, and `exact` gives it unrounded. They fail just when a code has a stray bit. Given a `values` as long as `codes`, they can't panic, and `decode` and `decode_into` don't allocate.
- When `decode_into` fails, it names the first code with a stray bit. The values before that one are decoded, and the rest are unchanged.

**Calibration,** for any readings at 1 to 64 positions, by either call
- You never get weights that the readings can't distinguish: any change to the weights or the offset would change the sum for the code of some reading that was used.
- The weights and the offset are a least-squares fit to the readings that were used, each rounded to the nearest `Fixed`. `readings_used` and `worst_error` are right for those readings. `from_forced_codes` uses every reading. `from_sweep` chooses them by their codes' last four bits, and never uses a code that ends in 0000 or 1111.
- If some weights give every reading exactly, and you get weights at all, you get those.
- It's refused for a stray bit or a reference out of range just when some reading has one. Otherwise it's refused as `indistinguishable` just when the readings can't distinguish the weights. For a sweep, that's the readings of its first fit.

These cover the calls that return, and it isn't proved that calibration can't panic. They rely on the solver's divisions leaving no remainder, which is checked on every call.

**Margins and gaps**
- `margins` gives the margins defined above. `gaps` reports every weight that the later ones can't cover, with its shortfall, and no others. Each is listed once, lowest first.
- If an input is in range and each of the simulated sensor's mistakes is within half of its position's margin, the code is within one step of the input. Larger mistakes and gaps add only their greatest excess. Without a gap, the noise in `measure` adds no more than its own size.

Both are about the weights that a report or a sensor is given. They carry over to a sensor's true weights when the readings are exact, but with noise or a sweep, that's only tested.

## What's only tested
- **Which positions a refusal names.** They're compared with a full search for every set of three-bit codes, and with a separate elimination at up to 64 positions. A bad reading's index is tested by example.
- **The noise limit.** It's compared with gains that are measured by moving one reading at a time, or in a sweep one code's readings, at up to 14 positions, and by example at 20. Repeating a sweep doesn't help it to pass.
- **That good readings aren't refused** as `uncertain`, `implausible` or `unmeasured_gap`, and that bad ones are. The signs of a low gap are statistical, so a healthy sensor could be refused, though that's rare.
- **Which readings a sweep uses,** and how near its weights come to the true ones. Sweeps of simulated sensors decode to within a unit, and find an oversized weight's gap. The tests also sweep noiseless converters in bases from about 1.5 to 2, which decide at the bottom, the middle or the top of their margins. There, a lone gap of over a step at position 1, 2, 3 or 6 is reported, or the sweep is refused. From base 1.65 up, the simulated sensor's mistakes within half of the learned margins leave the exact sum right to a step.
- **That noisy forced codes find a gap** at positions 1 to 9, and no other.
- The limits on weights, the labels, and the conversions to and from floats.
