import ./fixed { one }
import ./samples { ideal, plain_sum, units, weights_of }

// Measures with one comparison off by `error`, and returns how far the code falls short.
fn shortfall(weights: Weights, input: Fixed, position: Int, error: Int) -> Int {
  errors =
    List.filled_by(weights.positions(), i => Fixed { raw: if i == position { error } else { 0 } })
  input.raw - plain_sum(weights, ideal(weights).measure_with_errors(input, errors)).raw
}

test "a binary sensor counts, and stops at its ends" {
  var sensor = ideal(weights_of([1.0, 2.0, 4.0], offset: -4.0))
  for code in 0..8 { expect sensor.measure(units(F64(code) - 3.5)) == u64(code) }
  expect sensor.measure(Fixed { raw: Int.min_value() }) == 0
  expect sensor.measure(Fixed { raw: Int.max_value() }) == 7
}

test "later decisions repair an early mistake" {
  sensor = ideal(weights_of([1.0, 2.0, 3.0, 5.0]))
  none_wrong = List.filled(4, units(0.0))
  expect sensor.measure_with_errors(units(6.5), none_wrong) == 0b1001
  expect sensor.measure_with_errors(units(6.5), none_wrong[..3] + [units(-1.0)]) == 0b0111
}

test "half a margin is repaired for every input, and any more isn't" {
  weights = weights_of([1.0, 2.0, 3.0, 5.0, 9.0, 16.0])
  position = each(0..6)
  sign = each(1, -1)
  half_margin = weights.margins()[position].raw / 2
  expect repairs_every_input(weights, position, sign * half_margin)
  expect not repairs_every_input(weights, position, sign * (half_margin + one / 8))
}

// Tries the whole range, an eighth of a unit at a time.
fn repairs_every_input(weights: Weights, position: Int, error: Int) -> Bool {
  eighths = 8 * (plain_sum(weights, weights.largest_code()).round() + 1)
  eighths.all_below(i => 0 <= shortfall(weights, Fixed { raw: i * one / 8 }, position, error) < one)
}

test "an input inside a gap can't be measured to one step" {
  weights = weights_of([1.0, 2.0, 7.0])
  expect shortfall(weights, units(5.0), 0, 0) == 2 * one
  expect shortfall(weights, units(6.0), 0, 0) == -one
}

test "weights stay near their labels, and a seed repeats them" (seed: Int) {
  labels = Weights.geometric(20, units(1.8))
  actual = Sensor.new(labels, 0.02, units(0.0), seed).weights
  expect actual != labels and actual == Sensor.new(labels, 0.02, units(0.0), seed).weights
  for position, label in labels.list() {
    expect (actual.list()[position].raw - label.raw).abs() <= label.raw / 50
  }
}

test "noise varies the code, and adds no more than its own size to the error" (seed: Int) {
  var sensor = Sensor.new(Weights.geometric(12, units(1.8)), 0.0, units(2.0), seed)
  codes = List.filled_by(40, _ => sensor.measure(units(700.0)))
  expect Set.of(codes).size > 1
  expect codes.all(code => units(697.0) < plain_sum(sensor.weights, code) <= units(702.0))
}

test "a sweep measures evenly spaced references" {
  var sensor = ideal(weights_of([1.0, 2.0, 4.0]))
  readings = sensor.sweep(units(0.0), units(8.0), 4)
  expect readings.map(reading => (reading.code, reading.reference.round()))
    == [(0, 0), (2, 2), (4, 4), (6, 6)]
  expect sensor.sweep(units(0.0), units(8.0), 0).is_empty()
}

test "a sweep may run downward" {
  var sensor = ideal(weights_of([1.0, 2.0, 4.0]))
  readings = sensor.sweep(units(8.0), units(0.0), 4)
  expect readings.map(reading => reading.reference)
    == [units(8.0), units(6.0), units(4.0), units(2.0)]
  expect readings.map(reading => reading.code) == [7, 6, 4, 2]
}

test "a mistake at every position at once is repaired" (seed: Int) {
  var rng = random.new(seed)
  weights = Sensor.new(Weights.geometric(18, units(1.8)), 0.02, units(0.0), seed).weights
  errors = weights.margins().map(margin => Fixed { raw: margin.raw / 2 * (2 * rng.below(2) - 1) })
  input = Fixed { raw: rng.below(plain_sum(weights, weights.largest_code()).raw) }
  code = ideal(weights).measure_with_errors(input, errors)
  expect 0 <= input.raw - plain_sum(weights, code).raw < weights.step().raw
}
