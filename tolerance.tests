// Both calls, on readings whose faults are drawn at random.

import random
import ./answers { Source, calibrate, calibrate_within, expect_rules_kept, indexes_in }
import ./faults { Fault, deleting, spoil, two_percent_of }
import ./samples { plain_sum, random_code, random_weights, units }
import ./sensor { Sensor }
import ./weights { max_amount }

test "2% of wrong readings are found in ordinary use, scattered or in a burst" (
  source: Source,
  fault: Fault,
  is_burst: Bool,
  seed: Int,
) {
  set_time_limit(120s)
  var rng = random.new(seed)
  positions = 10 + rng.below(9)
  var device =
    Sensor.new(Weights.geometric(positions, units(1.7 + 0.2 * rng.float())), 0.01, units(0.2), seed)
  top = plain_sum(device.weights, device.weights.largest_code()).to_float()
  var readings = device.sweep(units(-0.02 * top), units(1.02 * top), 2000)
  if source is :forced_codes {
    for edit reading in readings {
      reading.code = random_code(positions, edit rng)
      reading.reference.raw =
        plain_sum(device.weights, reading.code).raw + units(0.2 * rng.normal()).raw
    }
  }

  wrong = two_percent_of(2000, is_burst, edit rng)
  spoil(edit readings, wrong, fault, positions, edit rng)

  found = calibrate_within(source, positions, readings, units(2.0))
  expect_rules_kept(found, source, readings, units(2.0))
  expect indexes_in(found).all(index => wrong.has(index))
  expect positions.all_below(
    i => (found.calibration.weights.list()[i].raw - device.weights.list()[i].raw).abs()
      < units(1.0).raw
  )
  expect calibrate_within(source, positions, readings, units(2.0)) == found
}

test "small, odd sets of readings get an answer that keeps the rules, or a refusal" (
  source: Source,
  fault: Fault,
  seed: Int,
) {
  set_time_limit(120s)
  var rng = random.new(seed)
  positions = 1 + rng.below(5)
  actual = random_weights(positions, 1 + rng.below(50), edit rng)
  noise = 1 << rng.below(20)
  var readings = List.filled_by(1 + rng.below(90), _ => {
    // Some positions are rarely kept, so that few readings measure them.
    code = random_code(positions, edit rng) >> (if rng.chance(0.9) { seed & 1 } else { 0 })
    Reading { code, reference: Fixed { raw: plain_sum(actual, code).raw + rng.below(noise) } }
  })

  spoil(
    edit readings,
    rng.sample(List.filled_by(readings.size, i => i), min(rng.below(4), readings.size)),
    fault,
    positions,
    edit rng,
  )
  tolerance = Fixed {
    raw: [0, noise / 2, noise, 4 * noise, max_amount, Int.max_value()][rng.below(6)],
  }

  found = calibrate_within(source, positions, readings, tolerance) catch _ {
    expect (calibrate(source, positions, readings) catch _ { return }).worst_error > tolerance
    return
  }

  expect_rules_kept(found, source, readings, tolerance)
  if found.set_aside.is_empty() { return }
  expect (calibrate(source, positions, readings).worst_error > tolerance) catch _ { true }

  remaining = deleting(readings, indexes_in(found))
  expect remaining.size.all_below(index => {
    _ = calibrate(source, positions, deleting(remaining, [index])) catch refusal {
      return refusal is not :indistinguishable(_)
    }

    true
  })
}
