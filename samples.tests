// Helpers that several modules' tests share.

import random
import ./fixed { Fixed }
import ./weights { Weights }

pub fn units(amount: F64) -> Fixed { Fixed.from_float(amount) else panic("a sample is in range") }

pub fn weights_of(amounts: [F64], offset: F64 = 0.0) -> Weights {
  Weights.new(amounts.map(amount => units(amount)), units(offset))
}

// Weights in no order, each of which uses all of its fraction bits, and is at most 2^bits when raw.
pub fn random_weights(positions: Int, bits: Int, edit rng: random.Rng) -> Weights {
  weights = List.filled_by(positions, _ => Fixed { raw: 1 + rng.below(1 << bits) })
  Weights.new(weights, Fixed { raw: rng.below(1 << bits) - rng.below(1 << bits) })
}

pub fn random_code(positions: Int, edit rng: random.Rng) -> u64 { rng.next() >> (64 - positions) }

// The plain version of decoding, before rounding: one position at a time, with no tables.
pub fn plain_sum(weights: Weights, code: u64) -> Fixed {
  var sum = weights.offset().raw
  for position, weight in weights.list() {
    if (code >> position) % 2 == 1 { sum += weight.raw }
  }

  Fixed { raw: sum }
}

// A noiseless converter that shares no code with `Sensor`. It keeps a weight if what's left of the
// input is above it by at least that position's `leads`.
pub fn convert(actual: Weights, leads: [Int], input: Fixed) -> u64 {
  var code: u64 = 0, left = input.raw - actual.offset().raw
  for position, weight in reverse actual.list() {
    if left >= weight.raw + leads[position] {
      code |= u64(1) << position
      left -= weight.raw
    }
  }

  code
}

// Where in each margin a converter decides. At `bottom`, it keeps a weight whenever that fits.
pub type Lean = bottom | middle | top

pub fn leads_for(actual: Weights, lean: Lean) -> List<Int> {
  actual.margins().map(margin => margin.raw * Int(lean) / 2)
}

// Evenly spaced inputs over the whole range.
pub fn whole_range(actual: Weights, count: Int) -> List<Fixed> {
  span = actual.list().sum(weight => weight.raw) + actual.step().raw
  List.filled_by(count, i => Fixed { raw: actual.offset().raw + Int(i128(span) * i / count) })
}
