# subradix
Decodes and calibrates measurements that are written in a base below two.

A sensor measures by trying a falling series of weights, and sets one bit of its *code* for each weight that it keeps. If each weight is more than half of the one before, several codes describe the same value, and later decisions can repair an early mistake. But real weights differ from their labels. This package learns them from reference readings, decodes with a few byte-indexed table lookups, and reports each position's margin for mistakes.

## Using it
Add it to a program with `stet add PATH/TO/subradix lab/subradix`.

```stet
import lab/subradix { Calibration, Decoder, Fixed, Sensor, Weights }

fn main() {
  // A simulated sensor in base 1.8, whose weights are up to 2% off their labels.
  base = Fixed.from_float(1.8) else panic("1.8 is in range")
  labels = Weights.geometric(18, base)
  var sensor = Sensor.new(labels, mismatch: 0.02, noise: Fixed.whole(0), seed: 1)

  // With real hardware, make a Reading { code, reference } for each known input.
  readings = sensor.sweep(Fixed.whole(0), Fixed.whole(48_000), 5000)
  learned = Calibration.from_sweep(18, readings).weights
  for gap in learned.gaps() {
    if gap.width > learned.step() { Console.print("values are missing at position {gap.position}") }
  }

  code = sensor.measure(Fixed.whole(30_000))
  Console.print("{Decoder.new(learned).decode(code)}")  // 30000
}
```

demo/main.stet calibrates a healthy joystick and a faulty one. Build and run it with `stet build demo/main.stet -o tmp/demo && tmp/demo`.

| Call | What it does |
|-|-|
| `Calibration.from_sweep(positions, readings)` | Learns the weights from a sensor's measurements of known inputs |
| `Calibration.from_forced_codes(positions, readings)` | Learns them from codes that you set, and the levels that you then measured |
| `Weights.new(list, offset)`, `list()`, `offset()` | Makes weights and reads them back. To keep a calibration, save each number's `raw` |
| `Weights.geometric(positions, base)` | Makes the labels 1, base, base² and so on |
| `margins()`, `gaps()`, `step()` | Reports on a set of weights |
| `Decoder.new(weights)` | Builds 16 KB of tables. Do this once, and keep the decoder |
| `decode(code)`, `decode_into(codes, edit values)` | Returns or writes corrected values, in whole units |
| `exact(code)` | Returns the value before rounding |
| `Sensor.new`, `measure`, `sweep`, `measure_with_errors` | Simulates a sensor, with random noise or with mistakes that you choose |

## What the numbers mean
- **Positions.** A code is a u64 with 1 to 64 positions. Position i is bit i, so the highest is tried first. A code with a bit above its positions is refused.
- **Amounts.** A `Fixed` has 64 bits, 24 of them for the fraction, in a unit of your choice. A weight, an offset or a reference can be up to 2^32 units in size.
- **Values.** A code stands for an offset plus the weights that it keeps. Calibration learns the offset too. Decoding rounds that sum once to the nearest unit, and a tie goes up.
- **Margins.** The *step* is the smallest weight. A position's margin is the sum of the later weights and one step, less its own weight. A sensor that decides in the middle of that margin can be wrong by half of it either way. A margin below zero is a *gap*.

## Calibrating
The fit is by least squares, solved exactly in integers and then rounded to `Fixed`. It's refused, with the positions at fault, if other weights would fit just as well, or if a weight's error would be more than `max_noise_gain` times a reading's. That's an optional third argument, and 4 by default.

Sweep the whole range, with a few thousand readings. `from_sweep` leaves out those whose last three decisions agree, since the input may have been in a gap or out of range. `readings_used` counts the rest. It doesn't look for wrong references, so check that `worst_error` is near your sensor's noise.

The sensor's own rounding limits what a sweep can learn. In base 1.8 the smallest weights come out about a quarter of a step low, and in lower bases up to a step off. So a gap that's narrower than a step may not be real, and the width of a gap in the lowest three positions is only rough.

## Speed
These are from bench/main.stet, on one core of an x86-64 server.

| | 20 positions | 64 positions |
|-|-:|-:|
| A code, by a plain loop over the weights | 8 ns | 25 ns |
| A code, by `decode` | 1.3 ns | 2.1 ns |
| A code, by `decode_into` | 0.9 ns | 1.9 ns |
| Calibrating from 5,000 readings | 0.5 ms | 24 ms |
| Calibrating from 10 million readings | 110 ms | 240 ms |

## What's proved
- For any weights and any code, `decode` and `decode_into` give the exact sum, rounded once, and `exact` gives it unrounded. They fail just when a code has a stray bit. Given a `values` as long as `codes`, they can't panic, and `decode` and `decode_into` don't allocate.
- `margins` gives the margins defined above. `gaps` reports every weight that the later ones can't cover, with its shortfall, and no others.
- If an input is in range and each of the simulated sensor's mistakes is within half of its position's margin, the code is within one step of the input. Larger mistakes and gaps add only their greatest excess. That's proved of `measure_with_errors`. The noise that `measure` gives it is only tested.

## What's only tested
Calibration is tested, and not proved:
- Exact readings give back the exact weights, at widths up to 64 positions, and noisy ones give a least-squares fit.
- For every set of three-bit codes, it's refused exactly when a separate search finds other weights that fit as well. Wider codes and the noise limit are tested by example.
- Sweeps of simulated sensors decode to within a unit, and find an oversized weight's gap.

So are the limits on weights, the labels, and the conversions to and from floats.
