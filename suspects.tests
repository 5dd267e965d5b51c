import random
import ./endings { every_ending, short_runs }
import ./samples {
  each_alone, exact_readings, in_blocks, random_code, random_weights, units, weights_of,
}
import ./weights { Weights, max_amount }

fn indexes(start: Int, count: Int) -> List<Size> { List.filled_by(count, i => Size(start + i)) }

test "wrong readings of every size are found among exact ones" (seed: Int) {
  var rng = random.new(seed)
  positions = 1 + rng.below(12)
  actual = random_weights(positions, 40, edit rng)
  var readings = exact_readings(actual, List.filled_by(500, _ => random_code(positions, edit rng)))
  wrong = rng.sample(indexes(0, 500), rng.below(21)).sorted()
  for index in wrong {
    readings[index].reference.raw += (1 << rng.below(56)) * (2 * rng.below(2) - 1)
  }

  expect find(positions, readings, every_ending, units(0.0)) == wrong
}

test "a burst is found even if it's nearly half of the readings that measure a weight" {
  actual = Weights.geometric(20, units(1.8))
  var readings = in_blocks(actual, each_alone(20), 100)
  wrong = indexes(each(0, 720), each(1, 30, 42, 49))
  error = units(each(-5000.0, 3.0))
  for index in wrong { readings[index].reference.raw += error.raw }
  expect find(20, readings, every_ending, units(1.0)) == wrong
}

test "only the readings in use are suspected" {
  actual = weights_of([1.0, 1.75, 3.25, 6.0])
  var readings = exact_readings(actual, List.filled_by(160, i => u64(i % 16)))
  for index in [7, 8, 9] { readings[index].reference.raw = max_amount }
  expect find(4, readings, short_runs(4), units(1.0)) == [9]
  expect find(4, readings, every_ending, units(1.0)) == [7, 8, 9]
}

test "if too many are far off, the worst tenth are returned" {
  var readings = exact_readings(weights_of([1.0]), List.filled_by(40, i => u64(i / 20)))
  for i, edit reading in readings { reading.reference.raw += (i % 20 - 10).pow(3) * 1000 + 1000 }
  expect find(1, readings, every_ending, units(0.0)) == [0, 19, 20, 39]
}

test "readings can agree on weights that no sensor could have" {
  readings = [(0, 5.0), (0, 7.0), (1, -3.0)].map(((code, reference)) => Reading {
    code: u64(code),
    reference: units(reference),
  })

  expect agree(1, readings, every_ending, units(1.0))
  expect not agree(1, readings, every_ending, units(0.99))
  expect not agree(1, readings[..2], every_ending, units(1.0))
}
