import random
import ./samples { plain_sum, random_code, random_weights, units, weights_of }

fn plain_decode(weights: Weights, code: u64) -> Int {
  Int((2 * i128(plain_sum(weights, code).raw) + (1 << 24)).floor_div(1 << 25))
}

fn expect_plain_answers(weights: Weights, codes: [u64]) {
  decoder = Decoder.new(weights)
  var values = List.filled(codes.size, 0)
  decoder.decode_into(codes, edit values)
  for i, code in codes {
    expect decoder.exact(code) == plain_sum(weights, code)
    expect decoder.decode(code) == plain_decode(weights, code)
    expect values[i] == plain_decode(weights, code)
  }
}

test "two patterns can describe the same value" {
  decoder = Decoder.new(weights_of([1.0, 2.0, 3.0, 5.0], offset: -10.0))
  expect decoder.decode(0b1000) == -5 and decoder.decode(0b0110) == -5
}

test "the sum is rounded once, and not once for each byte" {
  decoder = Decoder.new(weights_of(List.filled(24, 0.375)))
  expect decoder.decode(0x000001) == 0
  expect decoder.decode(0x010101) == 1
  expect decoder.exact(0x010101) == units(1.125)
}

test "a tie goes up" {
  expect_plain_answers(weights_of([0.5, 1.0, 2.0], offset: -2.0), [0, 1, 2, 3, 4, 5, 6, 7])
  expect Decoder.new(weights_of([0.5], offset: -2.0)).decode(1) == -1
}

test "tables agree with a plain sum at every width" {
  positions = each(1..=64)
  var rng = random.new(positions)
  weights = random_weights(positions, each(26, 56), edit rng)
  codes = List.filled_by(50, _ => random_code(positions, edit rng))
  expect_plain_answers(weights, codes + [0, weights.largest_code()])
}

test "tables agree with a plain sum on generated weights" (weights: Weights, codes: List<u64>) {
  expect_plain_answers(weights, codes.map(code => code & weights.largest_code()))
}

test "the largest sum doesn't overflow" {
  largest = Fixed { raw: max_amount }
  weights = Weights.new(List.filled(64, largest), largest)
  expect Decoder.new(weights).decode(u64.max_value()) == 65 << 32
  expect_plain_answers(weights, [0, u64.max_value()])
}

test "a bit above the positions is refused" {
  positions = each(1, 8, 20, 32, 63)
  decoder = Decoder.new(weights_of(List.filled(positions, 1.0)))
  stray = u64(1) << each(positions, 63)
  expect decoder.decode(stray) fails StrayBits { .. }

  var values = [9, 9, 9]
  expect decoder.decode_into([1, stray, 1], edit values) fails StrayBits { .. }
  expect values == [1, 9, 9]
}

test "a batch stops at its first stray bit, wherever that is and at every width" {
  positions = each(1..64)
  var rng = random.new(positions)
  weights = random_weights(positions, 50, edit rng)
  decoder = Decoder.new(weights)
  good = List.filled_by(70, _ => random_code(positions, edit rng))
  before = List.filled_by(70, i => Int.min_value() + i)
  for bad in [0, 1, 7, 8, 33, 68, 69] {
    var codes = copy good, values = copy before
    codes[69] |= u64(1) << 63
    codes[bad] |= u64(1) << (positions + rng.below(64 - positions))
    expect decoder.decode_into(codes, edit values) fails StrayBits(stray)
      and stray.code == codes[bad]
    expect values == good[..bad].map(code => plain_decode(weights, code)) + before[bad..]
  }
}

test "a batch of no codes succeeds" {
  var values = List<Int>()
  expect Decoder.new(weights_of([1.0, 2.0])).decode_into([], edit values) succeeds
}

fn four_positions(offset: F64 = 100.0) -> Decoder {
  Decoder.new(weights_of([10.0, 18.0, 32.0, 58.0], offset))
}

test "one code averages its own value, however often it's repeated" {
  expect four_positions().average(List.filled(each(1, 7), u64(5))) == 142
}

test "an average is rounded to the nearest unit, in any order" {
  decoder = four_positions()
  expect decoder.decode(7) == 160 and decoder.decode(8) == 158
  expect decoder.average([7, 8]) == 159 and decoder.average([8, 7]) == 159

  (usual, odd) = each((u64(7), u64(8)), (8, 7))
  var codes = [usual; 3]
  codes[each(0..3)] = odd
  expect decoder.average(codes) == 159
}

test "a tied average goes up on both sides of zero" {
  expect four_positions().average([0, 0, 0, 1]) == 103
  expect four_positions(offset: -100.0).average([0, 0, 0, 1]) == -97
}

test "an average is of the exact sums, and not of the decoded values" {
  expect Decoder.new(weights_of([1.0, 1.8])).average([1, 2]) == 1
  expect Decoder.new(weights_of([0.5])).average([0, 1]) == 0
  expect Decoder.new(weights_of([0.5], offset: -1.75)).average([0, 1]) == -1
}

test "a mean that's under a half by less than any Fixed goes down" {
  weights = Weights.new([Fixed { raw: 1 }], offset: Fixed { raw: units(0.5).raw - 1 })
  expect Decoder.new(weights).average([0, 1]) == 0
}

test "a burst is refused for its first code with a stray bit" {
  expect four_positions().average([3, 16, 32]) fails StrayBits { code: 16 }
  expect four_positions().average([3, 32, 16]) fails StrayBits { code: 32 }
}

test "an empty burst is refused, and the message says that there are no codes" {
  expect four_positions().average([]) fails NoCodes(refusal)
    and "{refusal}" == "there are no codes to average"
}

test "a million codes with the largest weights average exactly" {
  decoder = Decoder.new(Weights.new(List.filled(64, Fixed { raw: max_amount })))
  codes = List.filled_by(1_000_000, i => if i % 2 == 0 { u64.max_value() } else { 0 })
  expect decoder.average(codes) == 137_438_953_472
}

// Divides as one would by hand, with a remainder, and checks the burst both ways round.
fn expect_plain_average(weights: Weights, codes: [u64]) {
  decoder = Decoder.new(weights)
  total = codes.sum(code => i128(plain_sum(weights, code).raw))
  divisor = i128(codes.size) * one
  is_nearer_above = 2 * total.floor_mod(divisor) >= divisor
  expected = Int(total.floor_div(divisor)) + if is_nearer_above { 1 } else { 0 }
  expect decoder.average(codes) == expected and decoder.average(codes.reversed()) == expected
}

test "an average agrees with a plain one at every width" {
  positions = each(1..=64)
  var rng = random.new(positions)
  weights = random_weights(positions, each(26, 56), edit rng)
  codes = List.filled_by(50, _ => random_code(positions, edit rng))
  for count in [1, 2, 3, 4, 9, 50] { expect_plain_average(weights, codes[..count]) }
}

test "an average agrees with a plain one on generated weights" (
  weights: Weights,
  first: u64,
  rest: List<u64>,
) {
  expect_plain_average(weights, ([first] + rest).map(code => code & weights.largest_code()))
}
