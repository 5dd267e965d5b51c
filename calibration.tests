import random
import ./answers { Source, calibrate }
import ./samples {
  Lean, exact_readings, plain_sum, random_code, random_weights, sweep_by, units, weights_of,
}
import ./weights { max_amount }

fn readings_of(pairs: [(u64, F64)]) -> List<Reading> {
  pairs.map(((code, reference)) => Reading { code, reference: units(reference) })
}

test "a fit, worked by hand" {
  // The last reading is 1 too high, and the fit shares that equally among all four.
  found =
    Calibration.from_forced_codes(2, readings_of([(0, 10.0), (1, 12.0), (2, 13.0), (3, 16.0)]))
  expect found.weights == weights_of([2.5, 3.5], offset: 9.75)
  expect found.worst_error == units(0.25)
}

test "exact readings give the exact weights" {
  set_time_limit(120s)
  positions = each(1, 2, 8, 9, 20, 33, 64)
  var rng = random.new(positions)
  actual = random_weights(positions, 49, edit rng)
  codes = List.filled_by(positions + 40, _ => random_code(positions, edit rng))
  found = Calibration.from_forced_codes(positions, exact_readings(actual, codes))
  expect found.weights == actual and found.worst_error.raw == 0
}

// At the least sum of squares, the errors of the readings that keep any one weight cancel out.
fn expect_best_fit(found: Calibration, readings: [Reading]) {
  positions = found.weights.positions()
  errors =
    readings.map(reading => reading.reference.raw - plain_sum(found.weights, reading.code).raw)
  expect found.worst_error.raw == errors.map(error => error.abs()).max()
  expect found.readings_used == readings.size

  // Rounding moved each weight and the offset by at most half of their last bit.
  rounding = readings.size * (positions + 1) / 2
  expect errors.sum().abs() <= rounding
  for position in 0..positions {
    kept = List.filled_by(readings.size, i => errors[i] * Int((readings[i].code >> position) & 1))
    expect kept.sum().abs() <= rounding
  }
}

fn noisy_readings(positions: Int, count: Int, edit rng: random.Rng) -> List<Reading> {
  labels = Weights.new(List.filled_by(positions, i => Fixed.whole(i32(100 + i))))
  List.filled_by(count, _ => {
    code = random_code(positions, edit rng)
    Reading { code, reference: Fixed { raw: plain_sum(labels, code).raw + rng.below(1 << 26) } }
  })
}

fn without_endings(readings: [Reading], mask: u64, left_out: [u64]) -> List<Reading> {
  readings.filter(reading => not left_out.has(reading.code & mask))
}

test "no weight could be moved to fit noisy readings better" (seed: Int) {
  var rng = random.new(seed)
  positions = 1 + rng.below(10)
  readings = noisy_readings(positions, 100, edit rng)
  expect_best_fit(Calibration.from_forced_codes(positions, readings), readings)
}

test "both calls find the best fit to wide, noisy readings" {
  set_time_limit(120s)
  positions = each(3, 11, 16, 17, 32, 33, 48, 63, 64)
  var rng = random.new(positions)
  readings = noisy_readings(positions, 300, edit rng)
  expect_best_fit(Calibration.from_forced_codes(positions, readings), readings)
  expect_best_fit(Calibration.from_sweep(positions, readings), without_endings(readings, 7, [0, 7]))
}

test "a real sweep gives the best fit to its readings outside of the gap, in any order" {
  is_faulty = each(false, true)
  actual = weights_of(
    [1.0, 1.8, if is_faulty { 5.5 } else { 3.24 }, 5.83, 10.5, 18.9, 34.0],
    offset: -30.0,
  )
  var readings = sweep_by(actual, :bottom, 800)
  var rng = random.new(1)
  rng.shuffle(edit readings)

  used = if is_faulty {
    without_endings(readings, 15, [0b0000, 0b1111, 0b0011, 0b1011])
  } else {
    without_endings(readings, 7, [0, 7])
  }

  expect_best_fit(Calibration.from_sweep(7, readings), used)
}

// Looks for changes to three weights and the offset that move no code's sum, and returns the
// positions that they touch. Changes of -2 to 2 are enough, since no 3 by 3 determinant of zeros
// and ones is larger.
fn hidden_positions(codes: [u64]) -> List<Int> {
  var hidden = Set<Int>()
  for choice in 0..125 {
    changes = [choice % 5 - 2, choice / 5 % 5 - 2, choice / 25 - 2]
    moves = codes.map(code => List.filled_by(3, i => changes[i] * Int((code >> i) & 1)).sum())

    // A move that every code shares is undone by the offset.
    if moves.all(move => move == moves[0]) { hidden.extend([0, 1, 2].filter(i => changes[i] != 0)) }
  }

  hidden.keys().sorted()
}

test "every set of three-bit codes is refused exactly when other weights would fit as well" {
  actual = weights_of([1.0, 1.75, 3.25], offset: -3.0)
  for chosen in 0..256 {
    codes = List.filled_by(8, code => u64(code)).filter(code => (chosen >> Int(code)) & 1 == 1)
    hidden = hidden_positions(codes)
    found = Calibration.from_forced_codes(
      3,
      exact_readings(actual, codes),
    ) catch :indistinguishable(positions) {
      expect not hidden.is_empty() and positions.map(position => Int(position)) == hidden
      continue
    }

    expect hidden.is_empty() and found.weights == actual
  }
}

const prime = (1 << 61) - 1

// The same for wide codes, by elimination modulo a prime. An unknown is known just if some
// combination of the readings keeps it alone, and then the reduced rows include that combination.
fn hidden_by_elimination(positions: Int, codes: [u64]) -> List<Int> {
  var rows = codes.map(code => List.filled_by(positions, i => Int((code >> i) & 1)) + [1])
  var rank = 0
  for column in 0..=positions {
    found = rows[rank..].find_where(row => row[column] != 0) else continue
    rows.swap(rank, rank + found)
    pivot = copy rows[rank]
    for i, edit row in rows {
      factor = row[column]
      if i == rank or factor == 0 { continue }
      for j, edit entry in row {
        entry = Int((i128(entry) * pivot[column] - i128(pivot[j]) * factor) % prime)
      }
    }

    rank += 1
  }

  alone = rows.filter(row => row.count(entry => entry != 0) == 1)
  List.filled_by(positions, i => i).filter(i => not alone.any(row => row[i] != 0))
}

// Ways in which one position's decisions can say nothing of their own.
type Flaw = sound | never_kept | always_kept | copies | opposes | is_a_sum | too_few

fn flawed_codes(positions: Int, flaw: Flaw, edit rng: random.Rng) -> List<u64> {
  var order = List.filled_by(positions, i => u64(1) << i)
  rng.shuffle(edit order)
  (a, b, c) = (order[0], order[1], order[2])
  List.filled_by(if flaw is :too_few { positions } else { 2 * positions + 20 }, _ => {
    code = random_code(positions, edit rng)
    match flaw {
      :sound | :too_few => code
      :never_kept => code & ~a
      :always_kept => code | a
      :copies => if code & b != 0 { code | a } else { code & ~a }
      :opposes => if code & b != 0 { code & ~a } else { code | a }
      :is_a_sum => if code & b != 0 {
        (code | a) & ~c
      } else if code & c != 0 {
        code | a
      } else {
        code & ~a
      }
    }
  })
}

fn used_by(source: Source, readings: [Reading]) -> List<Reading> {
  if source is :sweep { without_endings(readings, 7, [0, 7]) } else { copy readings }
}

fn expect_right_refusal(source: Source, positions: Int, flaw: Flaw, seed: Int) {
  var rng = random.new(seed)
  actual = random_weights(positions, 49, edit rng)
  readings = exact_readings(actual, flawed_codes(positions, flaw, edit rng))
  hidden = hidden_by_elimination(positions, used_by(source, readings).map(reading => reading.code))
  found = calibrate(source, positions, readings, F64.infinity()) catch :indistinguishable(named) {
    expect not hidden.is_empty() and named.map(position => Int(position)) == hidden
    return
  }

  expect hidden.is_empty() and found.weights == actual and flaw is :sound
}

test "a refusal names just the positions that elimination can't find" (
  flaw: Flaw,
  source: Source,
  seed: Int,
) {
  expect_right_refusal(source, 3 + seed.floor_mod(12), flaw, seed)
}

test "the same goes for the widest codes" {
  set_time_limit(120s)
  (source, positions) = each((Source.forced_codes, 33), (:sweep, 40), (:forced_codes, 64))
  expect_right_refusal(source, positions, each(Flaw.all), seed: positions)
}

test "many readings don't help if two positions always agree, but one more can" {
  var rng = random.new(1)
  actual = random_weights(12, 40, edit rng)
  var codes = List
    .filled_by(2000, _ => random_code(12, edit rng))
    .filter(code => (code >> 3) & 1 == (code >> 9) & 1)
  expect Calibration.from_forced_codes(12, exact_readings(actual, codes)) fails :indistinguishable([
    3, 9,
  ])

  codes.push(1 << 3)
  expect Calibration.from_forced_codes(12, exact_readings(actual, codes)).weights == actual
}

test "a bad reading is refused by its index" {
  good = Reading { code: 1, reference: Fixed { raw: max_amount } }
  expect Calibration.from_forced_codes(2, [good, Reading { ..good, code: 4 }]) fails :stray_bits(1)

  far = Fixed { raw: each(max_amount + 1, -max_amount - 1, Int.min_value()) }
  expect Calibration.from_forced_codes(2, [
    good,
    Reading { code: 0, reference: far },
  ]) fails :reference_too_large(1)
}

test "a fit that no sensor could have is refused" {
  limit = F64(1 << 32)
  expect Calibration.from_forced_codes(1, readings_of([
    (0, 5.0),
    (1, each(5.0, 4.0)),
  ])) fails :implausible(:not_positive(0))
  expect Calibration.from_forced_codes(1, readings_of([(0, -1.0), (1, limit)])) fails :implausible(
    :too_large(0)
  )
  expect Calibration.from_forced_codes(2, readings_of([
    (1, -limit),
    (2, -limit),
    (3, 1.0 - limit),
  ])) fails :implausible(:offset_too_large)
}

test "readings that would multiply their noise are refused, unless the limit is raised" {
  // Each code keeps one new position, and those 1 and 3 below it. So each weight is a reading less
  // two earlier weights, and an error grows by nearly half at every position.
  actual = Weights.geometric(20, units(1.8))
  codes = [u64(0)] + List.filled_by(20, position => (u64(0b1101) << position) >> 3)
  readings = exact_readings(actual, codes)

  // Position 3 has a gain of 2.8, position 4 of 4.5, and position 19 of 1,300.
  expect Calibration.from_forced_codes(20, readings) fails :uncertain([
    4, 5, 6, 7, 8, 9, 10, 11, 12, 13, 14, 15, 16, 17, 18, 19,
  ])

  no_limit = F64.infinity()
  expect Calibration.from_forced_codes(20, readings, no_limit).weights == actual

  var nudged = readings
  nudged[1].reference.raw += 1
  expect (
    Calibration.from_forced_codes(20, nudged, no_limit).weights.list()[19].raw
      - actual.list()[19].raw
  ).abs() > 500
}

test "measuring each weight alone has a noise gain of the square root of two" {
  readings = exact_readings(weights_of([1.0, 2.0, 3.0]), [0, 1, 2, 4])
  expect Calibration.from_forced_codes(3, readings, max_noise_gain: 1.42) succeeds
  expect Calibration.from_forced_codes(3, readings, max_noise_gain: 1.41) fails :uncertain([
    0, 1, 2,
  ])
}

// Measures each weight's noise gain from its meaning: make one error at a time, and add up the
// squares of how far the weight follows. In a sweep, one error moves every reading of a code.
fn gains_by_nudging(source: Source, positions: Int, readings: [Reading]) -> List<F64> {
  nudge = units(1000.0).raw
  at_rest = Calibration.from_forced_codes(positions, readings, F64.infinity()).weights.list()
  var squares = List.filled(positions, 0.0)
  for i, first in readings {
    if source is :sweep and readings[..i].any(earlier => earlier.code == first.code) { continue }
    var nudged = copy readings
    for j, edit reading in nudged {
      if j == i or source is :sweep and reading.code == first.code {
        reading.reference.raw += nudge
      }
    }

    moved = Calibration.from_forced_codes(positions, nudged, F64.infinity()).weights.list()
    for position, edit square in squares {
      square += (F64(moved[position].raw - at_rest[position].raw) / F64(nudge)).powi(2)
    }
  }

  squares.map(square => square.sqrt())
}

test "the noise limit refuses just the weights that a reading's error would move too far" {
  set_time_limit(120s)
  source = each(Source.all)
  positions = each(3, 5, 9, 14)
  var rng = random.new(each(1, 2, 3))
  actual = weights_of(List.filled(positions, 1_000_000.0))

  // The fewest readings that distinguish the weights give them the most varied gains.
  var codes = List<u64>()
  while not hidden_by_elimination(positions, codes).is_empty() {
    code = random_code(positions, edit rng)
    if source is :forced_codes or 0 < code & 7 < 7 { codes.push(code) }
  }

  // A few codes come up many times, as they do where a joystick rests.
  for _ in 0..each(0, 3) {
    codes.grow_by(1 + rng.below(12), codes[rng.below(codes.size)])
  }

  // A sweep leaves these out, so they mustn't make it any surer.
  if source is :sweep { codes.extend([0, 7, 0, 7]) }
  readings = exact_readings(actual, codes)
  gains = gains_by_nudging(source, positions, used_by(source, readings))
  for limit in gains.flat_map(gain => [gain * 0.9999, gain * 1.0001]) {
    too_noisy = List.filled_by(positions, i => i).filter(i => gains[i] > limit)
    found = calibrate(source, positions, readings, limit) catch :uncertain(named) {
      expect not too_noisy.is_empty() and named.map(position => Int(position)) == too_noisy
      continue
    }

    expect too_noisy.is_empty() and found.weights == actual
  }
}

// The positions that a sweep is refused for at this limit, if that's why it's refused.
fn uncertain_in(positions: Int, readings: [Reading], limit: NoiseGain) -> List<Position> {
  _ = Calibration.from_sweep(positions, readings, limit) catch refusal {
    if refusal is :uncertain(named) { return named }
  }

  []
}

test "a sweep is no surer for being repeated, even if its references drift a little" (seed: Int) {
  var rng = random.new(seed)
  actual = weights_of(List.filled_by(4 + rng.below(12), i => 1.8.powi(i) + 0.1 * rng.float()))
  once = sweep_by(actual, Lean.all[rng.below(3)], 20 + rng.below(80))

  var repeated = List<Reading>()
  for _ in 0..2 + rng.below(50) { repeated.extend(once) }
  for edit reading in repeated { reading.reference.raw += rng.below(1000) }

  limit = 0.3 + 4.0 * rng.float()
  expect uncertain_in(actual.positions(), repeated, limit)
    == uncertain_in(actual.positions(), once, limit)
}

test "a gain of exactly the limit is allowed" {
  readings = exact_readings(weights_of([1.0]), [0, 0, 1, 1])
  expect Calibration.from_forced_codes(1, readings, max_noise_gain: 1.0) succeeds
  expect Calibration.from_forced_codes(1, readings, max_noise_gain: 0.999_999) fails :uncertain([0])
}

test "both calls have a limit of 4 unless it's given" {
  // The top weight is one reading, less `count` weights that were each measured alone, plus the
  // offset `count - 1` times. So its variance is 1 + count + (count - 1)², which is 14 and then 22.
  count = each(4, 5)
  positions = count + 4
  ends: List<u64> = [1, 2, 3, 4]
  codes = ends + List.filled_by(count, i => (u64(8) << i) | 1) + [(all_kept(positions) & ~7) | 1]
  readings = exact_readings(weights_of(List.filled(positions, 1.0)), codes)
  if count == 4 {
    expect Calibration.from_forced_codes(positions, readings) succeeds
    expect Calibration.from_sweep(positions, readings) succeeds
  } else {
    expect Calibration.from_forced_codes(positions, readings) fails :uncertain([8])
    expect Calibration.from_sweep(positions, readings) fails :uncertain([8])
  }
}

test "a sweep leaves out just the readings whose last three decisions agree" {
  actual = weights_of([1.0, 1.75, 3.25, 6.0])
  var readings = exact_readings(actual, List.filled_by(16, code => u64(code)))
  for code in [0b0000, 0b0111, 0b1000, 0b1111] { readings[code].reference = units(999.0) }
  expect Calibration.from_sweep(4, readings)
    == Calibration { weights: actual, readings_used: 12, worst_error: units(0.0) }
  expect Calibration.from_forced_codes(4, readings[1..7] + [readings[9]]).readings_used == 7
}

test "a reading that would be left out is still checked" {
  expect Calibration.from_sweep(4, readings_of([(0b1_0000, 0.0)])) fails :stray_bits(0)
}

// Every code once, with references that are exact but for one last bit.
fn nearly_exact(amounts: [F64]) -> List<Reading> {
  var readings =
    exact_readings(weights_of(amounts), List.filled_by(1 << amounts.size, code => u64(code)))
  readings[1].reference.raw += 100
  readings
}

test "a sweep is refused if a low weight is over an eighth above the next, with under a step of gap" {
  expect Calibration.from_sweep(5, nearly_exact([1.0, 1.9, 1.6, 4.0, 8.0])) fails :unmeasured_gap(1)
  expect Calibration.from_sweep(5, nearly_exact([1.0, 2.0, 4.9, 4.0, 8.0])) fails :unmeasured_gap(2)
  expect Calibration.from_sweep(5, nearly_exact([1.0, 2.0, 4.0, 7.0, 6.2])) fails :unmeasured_gap(3)

  expect Calibration.from_sweep(5, nearly_exact([1.0, 2.0, 4.0, 7.0, 6.3])) succeeds
  expect Calibration.from_sweep(5, nearly_exact([1.0, 2.0, 5.1, 4.0, 8.0])) succeeds
  expect Calibration.from_sweep(6, nearly_exact([1.0, 2.0, 4.0, 7.0, 12.0, 8.0])) succeeds
  expect Calibration.from_forced_codes(5, nearly_exact([1.0, 2.0, 4.9, 4.0, 8.0])) succeeds
}

test "a sweep's second fit keeps to the noise limit too" {
  swept = sweep_by(weights_of([1.0, 1.8, 5.5, 5.83, 10.5, 18.9, 34.0]), :bottom, 800)

  // Only the second fit needs a run of three, and it gets just one. Its gain is over 1.1, and the
  // first fit's is under 0.7.
  readings = swept.filter(reading => 1 <= reading.code & 7 <= 4)
    + swept.filter(reading => reading.code == 0b1000)[..1]
  expect Calibration.from_sweep(7, readings).weights.gaps().any(gap => gap.position == 2)
  expect Calibration.from_sweep(7, readings, max_noise_gain: 0.9) fails :unmeasured_gap(2)
}

test "a refusal says what to look at" {
  expect "{Refusal.stray_bits(7)}" == "reading 7 has a bit above the sensor's positions"
  expect "{Refusal.indistinguishable([3, 9])}".ends_with("the weights of positions [3, 9]")
  expect "{Refusal.uncertain([4])}".ends_with("positions [4] within max_noise_gain")
  expect "{Refusal.implausible(:not_positive(2))}".ends_with("position 2 isn't above zero")
  expect "{Refusal.unmeasured_gap(2)}".starts_with("position 2 seems to have a gap")
}
