// These go the whole way, from a simulated sensor to decoded values and reported gaps.

import ./samples { plain_sum, units }

// Sweeps the sensor's range, and a twentieth more at each end.
fn sweep_past_ends(edit device: Sensor, count: Size) -> List<Reading> {
  top = plain_sum(device.weights, device.weights.largest_code()).to_float()
  device.sweep(units(-0.05 * top), units(1.05 * top), count)
}

fn worst_difference(learned: Weights, actual: Weights) -> F64 {
  var worst = 0.0
  for position, weight in learned.list() {
    worst = max(worst, (weight.to_float() - actual.list()[position].to_float()).abs())
  }

  worst
}

test "a calibrated sensor reads true to a unit, where its labels are far off" {
  labels = Weights.geometric(16, units(each(1.6, 1.8, 1.9)))
  var device = Sensor.new(labels, 0.02, units(0.2), seed: each(1, 2, 3))
  found = Calibration.from_sweep(16, sweep_past_ends(edit device, 2000))
  expect worst_difference(found.weights, device.weights) < 0.5
  expect found.worst_error < units(1.0)

  calibrated = Decoder.new(found.weights)
  labeled = Decoder.new(labels)
  top = plain_sum(device.weights, labels.largest_code()).round()
  inputs = List.filled_by(300, i => i * top / 300)
  codes = inputs.map(input => device.measure(Fixed.whole(i32(input))))
  expect 300.all_below(i => (calibrated.decode(codes[i]) - inputs[i]).abs() <= 1)
  expect 300.any_below(i => (labeled.decode(codes[i]) - inputs[i]).abs() > 5)
}

test "a sweep finds an oversized weight, and the width of its gap" {
  position = each(3..14)
  var labels = Weights.geometric(14, units(1.8)).list()
  labels[position].raw = labels[position].raw * 3 / 2
  var device = Sensor.new(Weights.new(labels), 0.01, units(0.2), seed: position)
  found = Calibration.from_sweep(14, sweep_past_ends(edit device, 3000))

  // A sweep places the smallest weights only to a fraction of a step.
  wide_gaps = found.weights.gaps().filter(gap => gap.width > found.weights.step())
  expect wide_gaps.map(gap => Int(gap.position)) == [position]
  actual_width = -device.weights.margins()[position].to_float()
  expect (wide_gaps[0].width.to_float() - actual_width).abs() < 1.0 + actual_width / 100.0
}

test "a sweep of only the lower half can't find the top weight" {
  labels = Weights.geometric(14, units(1.8))
  var device = Sensor.new(labels, 0.02, units(0.2), seed: 1)
  readings = device.sweep(units(0.0), labels.list()[13], 1000)
  expect Calibration.from_sweep(14, readings) fails :indistinguishable([13])
}
