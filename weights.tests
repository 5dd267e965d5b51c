import ./samples { weights_of }

test "weights and their offset come back as they went in" (weights: Weights) {
  expect Weights.new(weights.list(), weights.offset()) == weights
}

test "there are 1 to 64 positions" {
  unit = Fixed.whole(1)
  expect Weights.new([]) fails :position_count(0)
  expect Weights.new([unit]).positions() == 1
  expect Weights.new(List.filled(64, unit)).positions() == 64
  expect Weights.new(List.filled(65, unit)) fails :position_count(65)
}

test "a weight is above zero and at most 2^32 units" {
  expect Weights.new([Fixed { raw: 1 }, Fixed { raw: 1 << 56 }]) succeeds
  expect Weights.new([Fixed { raw: 1 }, Fixed { raw: each(0, -1) }]) fails :not_positive(1)
  expect Weights.new([Fixed { raw: (1 << 56) + 1 }]) fails :too_large(0)
}

test "an offset is within 2^32 units of zero" {
  sign = each(1, -1)
  unit = Fixed.whole(1)
  expect Weights.new([unit], Fixed { raw: sign * (1 << 56) }) succeeds
  expect Weights.new([unit], Fixed { raw: sign * ((1 << 56) + 1) }) fails :offset_too_large
}

test "labels are the powers of their base" {
  expect Weights.geometric(4, Fixed { raw: one * 3 / 2 }) == weights_of([1.0, 1.5, 2.25, 3.375])
  expect Weights.geometric(33, Fixed.whole(2)).list().last() == Fixed { raw: max_amount }
}

test "labels that leave the range are refused" {
  expect Weights.geometric(34, Fixed.whole(2)) fails :too_large(33)
  expect Weights.geometric(3, Fixed { raw: Int.max_value() }) fails :too_large(1)
  expect Weights.geometric(3, Fixed { raw: Int.min_value() }) fails :not_positive(1)
}
