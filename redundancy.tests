import random
import ./samples { random_code, units }

// `hidden_by_elimination` is in calibration.tests.
fn each_can_be_spared(positions: Int, codes: [u64]) -> Bool {
  codes.size > 0
    and codes.size.all_below(
      i => hidden_by_elimination(positions, codes[..i] + codes[i + 1..]).is_empty()
    )
}

test "a reading can be spared just when elimination finds every weight without it" (seed: Int) {
  var rng = random.new(seed)
  positions = 1 + rng.below(6)
  codes = List.filled_by(rng.below(3 * positions + 6), _ => random_code(positions, edit rng))
  readings = codes.map(code => Reading { code, reference: units(0.0) })
  expect can_spare_any(positions, readings) == each_can_be_spared(positions, codes)
}

test "one reading among thousands can be the only one that measures a weight" {
  var readings = List.filled_by(2000, i => Reading { code: u64(i % 8), reference: units(0.0) })
  lone = Reading { code: 8, reference: units(0.0) }
  readings.insert(each(0, 1, 1000, 2000), lone)
  expect not can_spare_any(4, readings)

  readings.insert(each(0, 1001, 2001), lone)
  expect can_spare_any(4, readings)
}
