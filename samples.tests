// Helpers that several modules' tests share.

import random
import ./fixed { Fixed }
import ./readings { Reading }
import ./sensor { Sensor }
import ./weights { Weights }

pub fn units(amount: F64) -> Fixed { Fixed.from_float(amount) else panic("a sample is in range") }

pub fn weights_of(amounts: [F64], offset: F64 = 0.0) -> Weights {
  Weights.new(amounts.map(amount => units(amount)), units(offset))
}

pub fn powers(base: F64, count: Int) -> List<F64> { List.filled_by(count, i => base.powi(i)) }

// These weights, whose step is 1, with one of them raised to leave a gap of this width.
pub fn with_gap(take amounts: List<F64>, position: Int, width: F64) -> Weights {
  amounts[position] = amounts[..position].sum() + 1.0 + width
  weights_of(amounts)
}

// Weights in no order, each of which uses all of its fraction bits, and is at most 2^bits when raw.
pub fn random_weights(positions: Int, bits: Int, edit rng: random.Rng) -> Weights {
  weights = List.filled_by(positions, _ => Fixed { raw: 1 + rng.below(1 << bits) })
  Weights.new(weights, Fixed { raw: rng.below(1 << bits) - rng.below(1 << bits) })
}

pub fn random_code(positions: Int, edit rng: random.Rng) -> u64 { rng.next() >> (64 - positions) }

// The plain version of decoding, before rounding: one position at a time, with no tables.
pub fn plain_sum(weights: Weights, code: u64) -> Fixed {
  var sum = weights.offset().raw
  for position, weight in weights.list() {
    if (code >> position) % 2 == 1 { sum += weight.raw }
  }

  Fixed { raw: sum }
}

pub fn exact_readings(actual: Weights, codes: [u64]) -> List<Reading> {
  codes.map(code => Reading { code, reference: plain_sum(actual, code) })
}

// Code 0, and then each weight alone.
pub fn each_alone(positions: Int) -> List<u64> {
  [u64(0)] + List.filled_by(positions, position => u64(1) << position)
}

// Exact readings that go through the codes in turn, `rounds` times.
pub fn in_turn(actual: Weights, codes: [u64], rounds: Int) -> List<Reading> {
  exact_readings(actual, List.filled_by(rounds * codes.size, i => codes[i % codes.size]))
}

// Exact readings that stay at each code for `repeats` readings.
pub fn in_blocks(actual: Weights, codes: [u64], repeats: Int) -> List<Reading> {
  exact_readings(actual, List.filled_by(repeats * codes.size, i => codes[i / repeats]))
}

// A noiseless converter that shares no code with `Sensor`. It keeps a weight if what's left of the
// input is above it by at least that position's `leads`.
pub fn convert(actual: Weights, leads: [Int], input: Fixed) -> u64 {
  var code: u64 = 0, left = input.raw - actual.offset().raw
  for position, weight in reverse actual.list() {
    if left >= weight.raw + leads[position] {
      code |= u64(1) << position
      left -= weight.raw
    }
  }

  code
}

// Where in each margin a converter decides. At `bottom`, it keeps a weight whenever that fits.
pub type Lean = bottom | middle | top

// Evenly spaced inputs over the whole range.
pub fn whole_range(actual: Weights, count: Int) -> List<Fixed> {
  span = actual.list().sum(weight => weight.raw) + actual.step().raw
  List.filled_by(count, i => Fixed { raw: actual.offset().raw + Int(i128(span) * i / count) })
}

// Inputs that are `spacing` apart, from 0 up.
pub fn spaced(count: Int, spacing: F64) -> List<Fixed> {
  List.filled_by(count, i => units(spacing * F64(i)))
}

// What `convert` gives for each of these references.
pub fn sweep_at(actual: Weights, lean: Lean, references: [Fixed]) -> List<Reading> {
  leads = actual.margins().map(margin => margin.raw * Int(lean) / 2)
  references.map(reference => Reading { code: convert(actual, leads, reference), reference })
}

pub fn sweep_by(actual: Weights, lean: Lean, count: Int) -> List<Reading> {
  sweep_at(actual, lean, whole_range(actual, count))
}

// A simulated sensor with no mismatch or noise.
pub fn ideal(actual: Weights) -> Sensor { Sensor.new(actual, 0.0, units(0.0), seed: 0) }

// Sweeps such a sensor from 0 up to `top`.
pub fn ideal_sweep(actual: Weights, top: F64, count: Size) -> List<Reading> {
  var device = ideal(actual)
  device.sweep(units(0.0), units(top), count)
}
