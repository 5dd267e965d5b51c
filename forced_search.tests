import random
import ./answers { indexes_in }
import ./samples {
  each_alone, in_blocks, in_turn, plain_sum, powers, random_code, units, weights_of,
}

// Many codes measure the lower weights, but one code measures each of the top two. So 2% of the
// readings can outnumber all of a weight's good ones.
fn uneven_codes(edit rng: random.Rng) -> (Weights, List<u64>) {
  lower = 4 + rng.below(4)
  top = [1e3, 1e6].map(size => size * (1.0 + rng.float()))
  actual = weights_of(powers(1.8, lower) + top, offset: 100.0 * rng.float())
  others = List.filled_by(30 + rng.below(60), _ => random_code(lower, edit rng))
  (actual, each_alone(lower + 2) + others)
}

// The right weights leave every good reading within the tolerance. If no wrong reading is near
// enough to stay in the fit, they're the true ones exactly, and there's no reason to refuse.
fn expect_right_weights(actual: Weights, readings: [Reading], tolerance: Fixed) {
  errors =
    readings.map(reading => (reading.reference.raw - plain_sum(actual, reading.code).raw).abs())
  is_clear = errors.all(error => error == 0 or error > 2 * tolerance.raw)
  found = Calibration.from_forced_codes_within(actual.positions(), readings, tolerance) catch _ {
    expect not is_clear
    return
  }

  expect indexes_in(found).all(index => errors[index] > 0)
  expect not is_clear or found.calibration.weights == actual
}

test "a stuck code doesn't get the readings of the offset blamed" {
  // Each weight is measured alone. The stuck code keeps many, so a small move of the offset fits
  // it.
  (positions, stuck) = each((14, u64(0x3fff)), (21, 0x1f_ffff), (21, 0b111))
  actual = Weights.geometric(positions, units(1.8))
  var readings = in_blocks(actual, each_alone(positions), 150)
  start = each(150, 1500)
  wrong = List.filled_by(each(3, 45), i => start + i)
  for index in wrong { readings[index].code = stuck }
  found = Calibration.from_forced_codes_within(positions, readings, units(0.5))
  expect indexes_in(found) == wrong and found.calibration.weights == actual
}

test "a few frozen readings that happen to agree don't outvote a weight's fifty good ones" {
  set_time_limit(120s)
  actual = Weights.geometric(64, units(1.4))
  var readings = in_turn(actual, each_alone(64), 50)
  frozen = List.filled_by(64, i => 1364 + i)
  for index in frozen { readings[index].code = 1 << 62 }

  found = Calibration.from_forced_codes_within(64, readings, units(each(1.0, 2.0, 10.0)))
  expect indexes_in(found) == frozen
  expect found.calibration
    == Calibration { weights: actual, readings_used: 3186, worst_error: units(0.0) }
}

test "a code that freezes at all ones is set aside, where it would make a weight implausible" {
  actual = Weights.geometric(30, units(1.8))
  codes = List.filled_by(30, k => u64(1) << k).flat_map(alone => [alone - 1, alone])
  var readings = in_turn(actual, codes, 50)
  frozen = List.filled_by(60, i => 1260 + i)
  for index in frozen { readings[index].code = actual.largest_code() }
  expect Calibration.from_forced_codes(30, readings) fails :implausible(_)

  found = Calibration.from_forced_codes_within(30, readings, units(1.0))
  expect indexes_in(found) == frozen
  expect found.calibration
    == Calibration { weights: actual, readings_used: 2940, worst_error: units(0.0) }
}

test "codes that are forced in turn give the right weights, wherever the code freezes" (seed: Int) {
  set_time_limit(120s)
  var rng = random.new(seed)
  (actual, codes) = uneven_codes(edit rng)
  var readings = in_turn(actual, codes, 24 + rng.below(25))
  freezes = 1 + rng.below(2)
  length = readings.size / 50 / freezes - rng.below(2) * rng.below(readings.size / 50 / freezes)
  for _ in 0..freezes {
    // It freezes after one of the first codes, at that code or at any other.
    last_good = codes.size * rng.below(22) + rng.below(actual.positions() + 1)
    stuck = if rng.chance(0.7) {
      readings[last_good].code
    } else {
      random_code(actual.positions(), edit rng)
    }

    for edit reading in readings[last_good + 1..][..length] { reading.code = stuck }
  }

  expect_right_weights(actual, readings, units([0.0, 0.01, 1.0, 10.0, 100.0][rng.below(5)]))
}

test "a code that freezes at the same place in many rounds doesn't win either" (seed: Int) {
  set_time_limit(120s)
  var rng = random.new(seed)
  (actual, codes) = uneven_codes(edit rng)
  rounds = 24 + rng.below(25)
  var readings = in_turn(actual, codes, rounds)
  length = 2 + rng.below(3)
  place = rng.below(actual.positions() + 1)
  freezes = min(readings.size / 50 / length, rounds - 2)
  for round in rng.sample(List.filled_by(rounds, i => i), freezes) {
    last_good = codes.size * round + place
    for edit reading in readings[last_good + 1..][..length] { reading.code = codes[place] }
  }

  expect_right_weights(actual, readings, units([0.0, 1.0, 10.0, 100.0][rng.below(4)]))
}

test "most of a weight's readings win if they're wrong in the same way" {
  labels = Weights.geometric(32, units(1.8))
  var readings = in_blocks(labels, each_alone(32), 150)
  for edit reading in readings[3000..3090] { reading.reference.raw += units(500.0).raw }

  found = Calibration.from_forced_codes_within(32, readings, units(2.0))
  expect indexes_in(found) == List.filled_by(60, i => 3090 + i)
  expect found.set_aside.all(wrong => wrong.error == units(-500.0))

  var shifted = labels.list()
  shifted[19].raw += units(500.0).raw
  expect found.calibration.weights == Weights.new(shifted)
}

test "wrong readings outvote a code's good ones only if more of them agree" (seed: Int) {
  set_time_limit(120s)
  var rng = random.new(seed)
  (actual, codes) = uneven_codes(edit rng)
  rounds = 24 + rng.below(25)
  var readings = in_turn(actual, codes, rounds)
  rng.shuffle(edit readings)

  // They all claim a top weight's code, and each reference is shared by too few of them to win.
  code = u64(1) << (actual.positions() - 1 - rng.below(2))
  others = List.filled_by(readings.size, i => i).filter(index => readings[index].code != code)
  sharing = 1 + rng.below(rounds - 1)
  for nth, index in rng.sample(others, readings.size / 50) {
    readings[index] = Reading { code, reference: units(300.0 + 5.0 * F64(nth / sharing)) }
  }

  expect_right_weights(actual, readings, units(1.0))
}
