// A simulated sensor, which measures by trying its weights from the highest position down.

import random
import ./calibration { Reading }
import ./fixed { Fixed }
import ./weights { InvalidWeights, Weights, max_amount }

// The most that a weight may differ from its label, as a share of the label.
pub type Mismatch = F64 where 0.0 <= it < 1.0

// `weights` has the true weights, which a real sensor wouldn't tell you.
pub type Sensor { pub readonly weights: Weights, noise: Fixed, rng: random.Rng }
  where 0 <= noise.raw <= max_amount

// Makes a sensor whose weights are each off their label by up to `mismatch`, and whose comparisons
// are each off by up to `noise`. The same seed gives the same weights and the same noise.
pub fn Sensor.new(labels: Weights, mismatch: Mismatch, noise: Fixed, seed: Int) -> Sensor
    fails InvalidWeights {
  require 0 <= noise.raw <= max_amount

  var rng = random.new(seed), actual = List<Fixed>()
  for label in labels.raw_weights {
    deviation = F64(label) * mismatch * (2.0 * rng.float() - 1.0)
    actual.push(Fixed {
      raw: label + (deviation.to_int() else panic("it's smaller than its label")),
    })
  }

  Sensor { weights: Weights.new(actual, labels.offset()), noise, rng }
}

// Measures an input, with fresh noise in each comparison. One that's out of range gives the
// nearest end's code.
pub fn Sensor.measure(edit self, input: Fixed) -> u64 {
  var errors = List<Fixed>()
  for _ in 0..@weights.positions() {
    errors.push(Fixed { raw: @rng.below(2 * @noise.raw + 1) - @noise.raw })
  }

  @measure_with_errors(input, errors)
}

// Measures `count` references, spread evenly from `low` up to but not including `high`.
pub fn Sensor.sweep(edit self, low: Fixed, high: Fixed, count: Size) -> List<Reading> {
  var readings = List<Reading>()
  for i in 0..count {
    reference = Fixed { raw: Int(low.raw + (i128(high.raw) - low.raw) * i / count) }
    readings.push(Reading { code: @measure(reference), reference })
  }

  readings
}

// Measures an input with mistakes that you choose, and no other noise. The comparison for position
// i sees the input as higher than it is by `errors[i]`.
pub fn Sensor.measure_with_errors(self, input: Fixed, errors: [Fixed]) -> u64 {
  require errors.size == @weights.positions()

  margins = @weights.margins()
  var code: u64 = 0, left = i128(input.raw) - @weights.raw_offset
  for position, weight in reverse @weights.raw_weights {
    // Deciding in the middle of the margin leaves room to repair a mistake in either direction.
    if 2 * (left + errors[position].raw - weight) >= margins[position].raw {
      code |= u64(1) << position
      left -= weight
    }
  }

  code
}
