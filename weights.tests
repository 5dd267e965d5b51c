import ./samples { units, weights_of }

test "weights and their offset come back as they went in" (weights: Weights) {
  expect Weights.new(weights.list(), weights.offset()) == weights
}

test "there are 1 to 64 positions" {
  unit = Fixed.whole(1)
  expect Weights.new([]) fails :position_count(0)
  expect Weights.new([unit]).positions() == 1
  expect Weights.new(List.filled(64, unit)).positions() == 64
  expect Weights.new(List.filled(65, unit)) fails :position_count(65)
}

test "a weight is above zero and at most 2^32 units" {
  expect Weights.new([Fixed { raw: 1 }, Fixed { raw: 1 << 56 }]) succeeds
  expect Weights.new([Fixed { raw: 1 }, Fixed { raw: each(0, -1) }]) fails :not_positive(1)
  expect Weights.new([Fixed { raw: (1 << 56) + 1 }]) fails :too_large(0)
}

test "an offset is within 2^32 units of zero" {
  sign = each(1, -1)
  unit = Fixed.whole(1)
  expect Weights.new([unit], Fixed { raw: sign * (1 << 56) }) succeeds
  expect Weights.new([unit], Fixed { raw: sign * ((1 << 56) + 1) }) fails :offset_too_large
}

test "labels are the powers of their base" {
  expect Weights.geometric(4, Fixed { raw: one * 3 / 2 }) == weights_of([1.0, 1.5, 2.25, 3.375])
  expect Weights.geometric(33, Fixed.whole(2)).list().last() == Fixed { raw: max_amount }
}

test "labels that leave the range are refused" {
  expect Weights.geometric(34, Fixed.whole(2)) fails :too_large(33)
  expect Weights.geometric(3, Fixed { raw: Int.max_value() }) fails :too_large(1)
  expect Weights.geometric(3, Fixed { raw: Int.min_value() }) fails :not_positive(1)
}

test "margins, worked by hand" {
  weights = weights_of([1.0, 1.5, 3.0, 5.0])
  expect weights.margins() == [units(0.0), units(0.5), units(0.5), units(1.5)]
  expect weights.gaps().is_empty()
}

test "plain binary has no margin and no gap, until a weight grows by the least amount" {
  binary = Weights.geometric(16, Fixed.whole(2))
  expect binary.margins().all(margin => margin.raw == 0) and binary.gaps().is_empty()

  var grown = binary.list()
  grown[9].raw += 1
  expect Weights.new(grown).gaps() == [Gap { position: 9, width: Fixed { raw: 1 } }]
}

test "every gap is reported, even at the last position to be tried" {
  expect weights_of([4.0, 1.0, 2.0, 20.0]).gaps()
    == [Gap { position: 0, width: units(3.0) }, Gap { position: 3, width: units(12.0) }]
}

test "one position has no margin and no gap" {
  expect weights_of([7.0]).margins() == [units(0.0)] and weights_of([7.0]).gaps().is_empty()
}

test "the largest weights don't overflow a margin" {
  weights = Weights.new(List.filled(64, Fixed { raw: max_amount }))
  expect weights.margins().last() == Fixed { raw: 63 * max_amount }
}

// This judges gaps by their harm, with no formula for a margin.
test "rising weights have a gap exactly when two neighboring values are over a step apart" {
  sizes = [each(2..4), each(2..8), each(3..14), each(7, 12, 19, 27)].sorted()
  var values = List.filled_by(16, code => {
    List.filled_by(4, position => sizes[position] * ((code >> position) & 1)).sum()
  })

  values.sort()

  has_hole = 15.any_below(i => values[i + 1] - values[i] > sizes[0])
  expect has_hole == not weights_of(sizes.map(size => F64(size))).gaps().is_empty()
}
