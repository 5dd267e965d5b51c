// A simulated sensor, which measures by trying its weights from the highest position down.

import random
import ./fixed { Fixed }
import ./readings { Reading }
import ./weights { InvalidWeights, Position, PositionCount, Weights, all_kept, max_amount }

// The most that a weight may differ from its label, as a share of the label.
pub type Mismatch = F64 where 0.0 <= it < 1.0

// `weights` has the true weights, which a real sensor wouldn't tell you.
pub type Sensor { pub readonly weights: Weights, noise: Fixed, rng: random.Rng }
  where 0 <= noise.raw <= max_amount

// Makes a sensor whose weights are each off their label by up to `mismatch`, and whose comparisons
// are each off by up to `noise`. The same seed gives the same weights and the same noise.
pub fn Sensor.new(labels: Weights, mismatch: Mismatch, noise: Fixed, seed: Int) -> Sensor
    fails InvalidWeights {
  require 0 <= noise.raw <= max_amount

  var rng = random.new(seed), actual = List<Fixed>()
  for label in labels.raw_weights {
    deviation = F64(label) * mismatch * (2.0 * rng.float() - 1.0)
    actual.push(Fixed {
      raw: label + (deviation.to_int() else panic("it's smaller than its label")),
    })
  }

  Sensor { weights: Weights.new(actual, labels.offset()), noise, rng }
}

// Measures an input, with fresh noise in each comparison. One that's well out of range gives the
// nearest end's code.
pub fn Sensor.measure(edit self, input: Fixed) -> u64 {
  claim @weights == old @weights and @noise == old @noise and result <= @weights.largest_code()

  // Without a gap, noise adds no more than its own size to the error.
  claim if @weights.gaps().is_empty() and is_in_range(@weights, input) {
    -@noise.raw <= input.raw - @weights.value_of(result) < @weights.step().raw + @noise.raw
  }

  var errors = List<Fixed>()
  for _ in 0..@weights.positions() {
    errors.push(Fixed { raw: @rng.below(2 * @noise.raw + 1) - @noise.raw })
  }

  prove if @weights.gaps().is_empty() { are_within_margins(@weights, errors, @noise.raw) }
  @measure_with_errors(input, errors)
}

// Measures `count` references, spread evenly from `low` up to but not including `high`.
pub fn Sensor.sweep(edit self, low: Fixed, high: Fixed, count: Size) -> List<Reading> {
  var readings = List<Reading>()
  for i in 0..count {
    reference = Fixed { raw: Int(low.raw + (i128(high.raw) - low.raw) * i / count) }
    readings.push(Reading { code: @measure(reference), reference })
  }

  readings
}

// Measures an input with mistakes that you choose, and no other noise. The comparison for position
// i sees the input as higher than it is by `errors[i]`.
pub fn Sensor.measure_with_errors(self, input: Fixed, errors: [Fixed]) -> u64 {
  require errors.size == @weights.positions()
  claim result <= @weights.largest_code()

  // Mistakes within their margins are repaired, however many there are. Larger ones, and gaps, add
  // only their greatest excess to the error.
  claim every excess: Int {
    if excess >= 0
        and is_in_range(@weights, input)
        and are_within_margins(@weights, errors, excess) {
      -excess <= input.raw - @weights.value_of(result) < @weights.step().raw + excess
    }
  }

  margins = @weights.margins()
  var code: u64 = 0, left = i128(input.raw) - @weights.raw_offset
  for position, weight in reverse @weights.raw_weights {
    invariant every later in 0..position { (code >> later) & 1 == 0 }
    invariant left == input.raw - @weights.value_of(code)
    invariant every excess: Int {
      if excess >= 0
          and is_in_range(@weights, input)
          and are_within_margins(@weights, errors, excess) {
        -excess <= left < @weights.reach(position) + excess
      }
    }

    // Deciding in the middle of the margin leaves room to repair a mistake in either direction.
    if 2 * (left + errors[position].raw - weight) >= margins[position].raw {
      proof one_more_kept(@weights, code, position, @weights.positions())
      proof stays_a_code(code, position, @weights.positions())
      code |= u64(1) << position
      left -= weight
    }
  }

  code
}

spec fn is_in_range(weights: Weights, input: Fixed) -> Bool {
  0 <= input.raw - weights.raw_offset < weights.reach(weights.positions())
}

// Whether each error is at most `excess` more than half of its position's margin.
spec fn are_within_margins(weights: Weights, errors: [Fixed], excess: Int) -> Bool {
  every position, error in errors {
    position < weights.positions()
      and 2 * (max(error.raw, -error.raw) - excess)
        <= weights.reach(position) - weights.raw_weights[position]
  }
}

proof fn one_more_kept(weights: Weights, code: u64, position: Int, count: Int) {
  require 0 <= position < weights.positions(),
    count <= weights.positions(),
    (code >> position) & 1 == 0
  claim weights.kept_below(code | (u64(1) << position), count)
    == weights.kept_below(code, count)
      + if position < count { weights.raw_weights[position] } else { 0 }
}

proof fn stays_a_code(code: u64, position: Position, positions: PositionCount) {
  require position < positions, code <= all_kept(positions)
  claim code | (u64(1) << position) <= all_kept(positions) by bits
}
