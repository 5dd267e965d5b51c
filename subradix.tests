// These go the whole way, from a simulated sensor to decoded values and reported gaps.

import random
import ./samples {
  Lean, convert, each_alone, exact_readings, ideal, plain_sum, powers, random_code, spaced,
  sweep_at, sweep_by, units, weights_of, whole_range, with_gap,
}

// Sweeps the sensor's range, and a twentieth more at each end.
fn sweep_past_ends(edit device: Sensor, count: Size) -> List<Reading> {
  top = plain_sum(device.weights, device.weights.largest_code()).to_float()
  device.sweep(units(-0.05 * top), units(1.05 * top), count)
}

fn worst_difference(learned: Weights, actual: Weights) -> F64 {
  var worst = 0.0
  for position, weight in learned.list() {
    worst = max(worst, (weight.to_float() - actual.list()[position].to_float()).abs())
  }

  worst
}

test "a calibrated sensor reads true to a unit, where its labels are far off" {
  labels = Weights.geometric(16, units(each(1.6, 1.8, 1.9)))
  var device = Sensor.new(labels, 0.02, units(0.2), seed: each(1, 2, 3))
  found = Calibration.from_sweep(16, sweep_past_ends(edit device, 2000))
  expect worst_difference(found.weights, device.weights) < 0.5
  expect found.worst_error < units(1.0)

  calibrated = Decoder.new(found.weights)
  labeled = Decoder.new(labels)
  top = plain_sum(device.weights, labels.largest_code()).round()
  inputs = List.filled_by(300, i => i * top / 300)
  codes = inputs.map(input => device.measure(Fixed.whole(i32(input))))
  expect 300.all_below(i => (calibrated.decode(codes[i]) - inputs[i]).abs() <= 1)
  expect 300.any_below(i => (labeled.decode(codes[i]) - inputs[i]).abs() > 5)
}

test "a sweep finds an oversized weight, and the width of its gap" {
  position = each(3..14)
  var labels = Weights.geometric(14, units(1.8)).list()
  labels[position].raw = labels[position].raw * 3 / 2
  var device = Sensor.new(Weights.new(labels), 0.01, units(0.2), seed: position)
  found = Calibration.from_sweep(14, sweep_past_ends(edit device, 3000))

  // A sweep places the smallest weights only to a fraction of a step.
  wide_gaps = found.weights.gaps().filter(gap => gap.width > found.weights.step())
  expect wide_gaps.map(gap => Int(gap.position)) == [position]
  actual_width = -device.weights.margins()[position].to_float()
  expect (wide_gaps[0].width.to_float() - actual_width).abs() < 1.0 + actual_width / 100.0
}

test "a sweep of only the lower half can't find the top weight" {
  labels = Weights.geometric(14, units(1.8))
  var device = Sensor.new(labels, 0.02, units(0.2), seed: 1)
  readings = device.sweep(units(0.0), labels.list()[13], 1000)
  expect Calibration.from_sweep(14, readings) fails :indistinguishable([13])
}

test "a sweep that's too sparse is still refused when it's run a hundred times" {
  var device = Sensor.new(Weights.geometric(14, units(1.8)), 0.02, units(0.0), seed: 29)
  var readings = List<Reading>()
  for _ in 0..each(1, 100) { readings.extend(device.sweep(units(0.0), units(4600.0), 36)) }
  expect Calibration.from_sweep(14, readings) fails :uncertain(_)
}

// The powers of `base` that span about a thousand steps of one unit.
fn thousand_steps(base: F64) -> List<F64> {
  powers(base, 20).filter(weight => weight < 1000.0 * (1.0 - 1.0 / base))
}

test "a gap at position 2 isn't hidden by a converter that keeps whatever fits" {
  actual = with_gap(powers(1.8, 14), 2, 1.7)
  learned = Calibration.from_sweep(14, sweep_by(actual, :bottom, 5000)).weights
  wide_gaps = learned.gaps().filter(gap => gap.width > learned.step())
  expect wide_gaps.map(gap => Int(gap.position)) == [2]
  expect (wide_gaps[0].width.to_float() - 1.7).abs() < 0.25
  expect worst_difference(learned, actual) < 0.5
}

test "a sweep never passes over a lone gap of more than a step, wherever the converter decides" {
  set_time_limit(120s)
  position = each(1, 2, 3, 6)
  actual = with_gap(thousand_steps(each(1.5, 1.65, 1.8, 1.95)), position, each(1.2, 1.7, 3.0))
  readings = sweep_by(actual, each(Lean.all), 1500)
  found = Calibration.from_sweep(actual.positions(), readings) catch refusal {
    expect position <= 3 and refusal is :unmeasured_gap(_) | :indistinguishable(_)
    return
  }

  expect found.weights.gaps().any(gap => gap.position == position)
}

test "a gap at position 2 is reported, and not refused, while the weights still rise" {
  (base, width) = each((1.8, 1.2), (1.8, 1.7), (1.95, 1.2), (1.95, 1.7), (1.95, 3.0))
  actual = with_gap(thousand_steps(base), 2, width)
  lean = each(Lean.all)
  learned = Calibration.from_sweep(actual.positions(), sweep_by(actual, lean, 1500)).weights
  reported = -learned.margins()[2].to_float()

  // Deciding in the middle scatters both runs of two, so no readings are left to measure the gap.
  if lean == :middle {
    expect width / 5.0 < reported < width
  } else {
    expect (reported - width).abs() < 0.6
  }
}

test "a sweep is refused if it shows a gap that it can't measure" {
  // The readings that end in 01 are in the gap, and no others keep position 0.
  lopsided = with_gap(thousand_steps(1.95), 1, 1.7)
  expect Calibration.from_sweep(
    lopsided.positions(),
    sweep_by(lopsided, :bottom, 1500),
  ) fails :unmeasured_gap(1)

  // Position 2 is so far above position 3 that a fit finds 2.3, 3.1 and 6.6, and no gap.
  overshot = with_gap(thousand_steps(1.52), 2, 2.1)
  expect Calibration.from_sweep(
    overshot.positions(),
    sweep_by(overshot, :middle, 1500),
  ) fails :unmeasured_gap(2)
}

test "a healthy converter isn't refused and shows no gap of a step, wherever it decides" {
  actual = weights_of(thousand_steps(each(1.47, 1.55, 1.65, 1.8, 1.95, 2.0)))
  readings = sweep_by(actual, each(Lean.all), each(300, 1500))
  learned = Calibration.from_sweep(actual.positions(), readings).weights
  expect learned.gaps().all(gap => gap.width < learned.step())
}

test "one wrong reference shows in the worst error, and doesn't pass for a gap" {
  actual = weights_of(thousand_steps(1.8))
  var readings = sweep_by(actual, :middle, 3000)
  ending = each(u64(0b001), 0b010, 0b011, 0b100)
  wrong = readings.find_where(reading => reading.code & 7 == ending) else panic("all four occur")
  readings[wrong].reference.raw += units(100.0).raw
  expect Calibration.from_sweep(actual.positions(), readings).worst_error > units(95.0)
}

// This is why README.md promises less of a sweep than of forced codes.
test "a sensor with a gap at position 1 can give the very same sweep as one without" {
  gapped = weights_of([1.0, 2.5, 4.0, 7.0, 13.0])
  gapless = weights_of([1.5, 2.5, 4.0, 7.0, 13.0], offset: -0.5)
  expect gapped.gaps() == [Gap { position: 1, width: units(0.5) }] and gapless.gaps().is_empty()

  half = units(0.5).raw
  leads = [0, half, half, half, half]
  expect 5.all_below(i => leads[i] <= gapless.margins()[i].raw)
  for reading in sweep_by(gapped, :bottom, 1000) {
    expect convert(gapless, leads, reading.reference) == reading.code
  }
}

test "a sweep can show a low gap at a small fraction of its width, which forced codes measure" {
  actual = weights_of([1.0, 1.8, 6.8, 10.5, 19.0, 34.0, 61.0, 110.0, 198.0, 357.0])
  swept = Calibration.from_sweep(10, sweep_at(actual, :bottom, spaced(6400, 0.125)))
  gaps = swept.weights.gaps()
  expect swept.readings_used == 5355 and gaps.map(gap => Int(gap.position)) == [2]
  expect (gaps[0].width.to_float() - 0.128).abs() < 0.0005

  forced = Calibration.from_forced_codes(10, exact_readings(actual, each_alone(10)))
  expect forced.weights.gaps() == [Gap { position: 2, width: units(3.0) }]
}

// Forces random codes, and measures each level to within a tenth of a unit.
fn noisy_levels(actual: Weights, seed: Int) -> List<Reading> {
  var rng = random.new(seed)
  List.filled_by(2000, _ => {
    code = random_code(actual.positions(), edit rng)
    noise = units(0.2 * rng.float() - 0.1)
    Reading { code, reference: Fixed { raw: plain_sum(actual, code).raw + noise.raw } }
  })
}

test "forced codes find a gap at any position, and no other" {
  position = each(1..10)
  actual = with_gap(thousand_steps(1.8), position, each(0.1, 1.7, 40.0))
  readings = noisy_levels(actual, seed: position)
  found = Calibration.from_forced_codes(actual.positions(), readings).weights.gaps()
  expect found.map(gap => gap.position) == [position]
  expect (found[0].width.to_float() - actual.gaps()[0].width.to_float()).abs() < 0.05
}

// This is rule 5 as a user meets it, with margins and values that come only from learned weights.
test "mistakes within half of the learned margins leave a decoded value right to a step" {
  actual = weights_of(thousand_steps(each(1.65, 1.8, 1.95)))
  learned =
    Calibration.from_sweep(actual.positions(), sweep_by(actual, each(Lean.all), 1500)).weights
  decoder = Decoder.new(learned)
  device = ideal(actual)
  halves = learned.margins().map(margin => max(margin.raw, 0) / 2)
  var rng = random.new(1), worst = 0
  for input in whole_range(actual, 700) {
    errors = halves.map(half => Fixed { raw: half * (2 * rng.below(2) - 1) })
    worst =
      max(worst, (decoder.exact(device.measure_with_errors(input, errors)).raw - input.raw).abs())
  }

  expect worst <= actual.step().raw
}

// A sweep can miss a gap that's narrower than a step, so rule 5 holds only with this allowance.
test "a gap that a sweep misses adds no more than its own width to the error" {
  set_time_limit(120s)
  width = each(0.1, 0.3, 0.6, 0.9)
  actual = with_gap(thousand_steps(each(1.65, 1.8, 1.95)), each(1, 2, 3), width)
  readings = sweep_by(actual, each(Lean.all), 1500)
  found = Calibration.from_sweep(actual.positions(), readings) catch refusal {
    expect refusal is :unmeasured_gap(_) | :indistinguishable(_)
    return
  }

  if not found.weights.gaps().is_empty() { return }
  decoder = Decoder.new(found.weights)
  errors = readings.map(reading => decoder.exact(reading.code).raw - reading.reference.raw)
  expect errors.all(error => error.abs() <= units(1.0 + width).raw)
}

// A sweep places the small weights too low, and their errors add up in a code that ends in a run.
test "in a low base, a sweep is right to a step except at the ends, and forced codes everywhere" {
  actual = weights_of(thousand_steps(each(1.2, 1.3, 1.4, 1.5)))
  readings = sweep_by(actual, :middle, 3000)
  swept = Calibration.from_sweep(actual.positions(), readings).weights
  expect furthest_off(swept, readings[150..2850]) <= 1.0
  expect 1.0 < furthest_off(swept, readings) < 3.5

  levels = noisy_levels(actual, seed: 1)
  forced = Calibration.from_forced_codes(actual.positions(), levels).weights
  expect furthest_off(forced, readings) < 1.05
}

// The furthest that a reading is from its code's sum, in units. A step is at least one.
fn furthest_off(learned: Weights, readings: [Reading]) -> F64 {
  errors = readings.map(reading => plain_sum(learned, reading.code).raw - reading.reference.raw)
  Fixed { raw: errors.map(error => error.abs()).max() else 0 }.to_float()
}

// No decision follows position 0, so a sweep sees where that position decides and nothing else.
test "a sweep can't see that weight 0 is oversized, and forced codes can" {
  actual = weights_of([7.0] + thousand_steps(1.8)[1..])
  expect actual.gaps().map(gap => Int(gap.position)) == [0]

  readings = sweep_by(actual, :middle, 1500)
  swept = Calibration.from_sweep(actual.positions(), readings).weights
  expect swept.list()[0] < units(1.0)

  // That does no harm but at the ends of the range, where the code stops changing.
  unsaturated = readings.filter(reading => 0 < reading.code < actual.largest_code())
  expect furthest_off(swept, unsaturated) < 1.0

  levels = exact_readings(actual, readings.map(reading => reading.code))
  expect Calibration.from_forced_codes(actual.positions(), levels).weights.gaps() == actual.gaps()
}

// This stops building if either type grows, as a user's program would.
test "a program may name every refusal, and every field of a calibration" {
  var device = Sensor.new(Weights.geometric(8, units(1.8)), 0.0, units(0.0), seed: 1)
  readings = device.sweep(units(0.0), units(each(60.0, 136.0)), 500)
  found = Calibration.from_sweep(8, readings) catch refusal {
    expect match refusal {
      :indistinguishable(positions) => positions == [7]
      :stray_bits(_)
        | :reference_too_large(_)
        | :uncertain(_)
        | :implausible(_)
        | :unmeasured_gap(_) => false
    }

    return
  }

  Calibration { weights, readings_used, worst_error } = found
  expect weights.positions() == 8 and readings_used > 400 and worst_error < units(1.0)
}
