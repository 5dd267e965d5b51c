import random
import ./endings { short_runs }
import ./samples { exact_readings, random_code, weights_of }
import ./weights { max_amount }

test "the totals agree with plain counting, on both sides of a block's edge" {
  positions = each(1, 7, 8, 9, 33, 64)
  count = each(0, 1, 63, 64, 65, 128, 150)
  var rng = random.new(positions * 1000 + count), totals = Totals.new(positions)
  var products = List.filled_by(positions + 1, i => List.filled(i + 1, 0))
  var moments = List.filled(positions + 1, i128(0))
  for _ in 0..count {
    code = random_code(positions, edit rng)
    reference = rng.below(max_amount) - rng.below(max_amount)
    totals.add(code, reference)

    kept = List.filled_by(positions + 1, i => i == positions or (code >> i) % 2 == 1)
    for i in 0..=positions {
      if not kept[i] { continue }
      moments[i] += reference
      for j in 0..=i { products[i][j] += Int(kept[j]) }
    }
  }

  expect totals.count == count
  expect totals.products() == products
  expect totals.moments() == moments
}

test "a total may be too large for 64 bits" {
  var totals = Totals.new(1)
  for _ in 0..1024 { totals.add(1, max_amount) }
  expect totals.moments() == [i128(max_amount) * 1024, i128(max_amount) * 1024]
}

test "readings can be chosen for the totals by their endings, or by their indexes" {
  readings = exact_readings(weights_of([1.0, 2.0, 4.0]), [0, 1, 7, 6, 3])
  chosen = Totals.new(3).plus([readings[1]]).plus(readings[3..])
  for sums in [
    Totals.new(3).plus(readings, short_runs(3)),
    Totals.at_indexes(3, readings, [1, 3, 4]),
  ] {
    expect sums.count == 3
    expect sums.products() == chosen.products() and sums.moments() == chosen.moments()
  }
}
