// Decodes a code by looking up its bytes in tables.
//
// The tables keep every fraction bit, and only the final sum is rounded. If each entry were
// rounded, their errors would add up.

must not panic

import ./fixed { Fixed, fraction_bits, is_rounded, one }
import ./weights { Weights, max_amount }

// A code that has a bit set above the sensor's positions. No weight belongs to that bit, so
// ignoring it would turn a damaged or misaligned code into a believable value.
pub data StrayBits { code: u64 }

pub StrayBits is Shown {
  fn text(self) -> Text {
    "the code 0x{@code.hex(1)} has a bit above the sensor's positions"
  }
}

// A burst with no codes, which has no average.
pub data NoCodes {}

pub NoCodes is Shown {
  fn text(self) -> Text { "there are no codes to average" }
}

// The sum of up to eight weights.
type Entry = Int where 0 <= it <= 8 * max_amount

// `tables[byte][bits]` is the sum of the weights that `bits` keeps in that byte of a code.
pub type Decoder { pub readonly weights: Weights, tables: [[Entry; 256]; 8], largest_code: u64 }
  claim @largest_code == (1 << @weights.positions()) - 1
  claim every byte in 0..8 {
    every bits in 0..256 { @tables[byte][bits] == byte_sum(@weights, byte, bits, 8) }
  }

// The sum of the weights that the lowest `count` of `bits` keep, in one byte of a code.
spec fn byte_sum(weights: Weights, byte: Int, bits: Int, count: Int) -> Int {
  if count <= 0 or count > 8 or byte < 0 { return 0 }
  bit = count - 1
  is_kept = 8 * byte + bit < weights.positions() and (bits >> bit) & 1 == 1
  byte_sum(weights, byte, bits, bit) + if is_kept { weights.raw_weights[8 * byte + bit] } else { 0 }
}

proof fn adds_a_byte(weights: Weights, code: u64, byte: Int, count: Int) {
  require 0 <= byte < 8, 0 <= count <= 8
  claim weights.kept_below(code, 8 * byte + count)
    == weights.kept_below(code, 8 * byte)
      + byte_sum(weights, byte, Int((code >> (8 * byte)) & 255), count)

  if count > 0 {
    adds_a_byte(weights, code, byte, count - 1)
    prove (Int((code >> (8 * byte)) & 255) >> (count - 1)) & 1
      == Int((code >> (8 * byte + count - 1)) & 1) by bits
  }
}

pub fn Decoder.new(take weights: Weights) -> Decoder {
  claim result.weights == weights

  var tables: [[Entry; 256]; 8] = [[0; 256]; 8]
  for byte in 0..8 {
    for bits in 0..256 { tables[byte][bits] = entry_for(weights, byte, bits) }
  }

  Decoder { largest_code: weights.largest_code(), weights, tables }
}

fn entry_for(weights: Weights, byte: Int, bits: Int) -> Entry {
  require 0 <= byte < 8, 0 <= bits < 256
  claim result == byte_sum(weights, byte, bits, 8)

  var sum = 0
  for bit in 0..8 {
    position = 8 * byte + bit
    if position < weights.positions() and (bits >> bit) & 1 == 1 {
      sum += weights.raw_weights[position]
    }
  }

  sum
}

// Returns the offset plus the weights that the code keeps, with no rounding.
pub fn Decoder.exact(self, code: u64) -> Fixed fails StrayBits {
  claim fails == (code >= 1 << @weights.positions())
  claim if succeeds { result.raw == @weights.value_of(code) }

  if code > @largest_code { fail StrayBits { code } }
  sum = if @weights.positions() <= 32 { @look_up(code, 4) } else { @look_up(code, 8) }
  Fixed { raw: @weights.raw_offset + sum }
}

// Returns the offset plus the weights that the code keeps, rounded once to a whole unit.
pub fn Decoder.decode(self, code: u64) -> Int fails StrayBits {
  claim fails == (code >= 1 << @weights.positions())
  claim if succeeds { is_rounded(@weights.value_of(code), result) }
  claim never allocates

  @exact(code).round()
}

// Decodes each code into the same place in `values`. If it fails, the codes before the bad one
// have been decoded, and the rest of `values` is unchanged.
pub fn Decoder.decode_into(self, codes: [u64], edit values: [Int]) fails StrayBits {
  require values.size == codes.size
  claim fails == codes.any(code => code >= 1 << @weights.positions())
  claim if succeeds {
    every i, code in codes { is_rounded(@weights.value_of(code), values[i]) }
  }

  claim every bad, code in codes {
    if @is_first_stray(codes, bad) {
      (fails StrayBits(stray) and stray.code == code)
        and (every i in 0..bad { is_rounded(@weights.value_of(codes[i]), values[i]) })
        and (every i in bad..codes.size { values[i] == (old values)[i] })
    }
  }

  claim never allocates

  // Each width gets a loop of its own, with its lookups unrolled.
  match @weights.positions() {
    1..=16 => @decode_bytes(codes, edit values, 2)
    17..=24 => @decode_bytes(codes, edit values, 3)
    25..=32 => @decode_bytes(codes, edit values, 4)
    33..=48 => @decode_bytes(codes, edit values, 6)
    else => @decode_bytes(codes, edit values, 8)
  }
}

// Returns the mean of the codes' exact sums, rounded once to the nearest unit. A tie goes up, on
// both sides of zero. A refusal for a stray bit names the first code that has one.
pub fn Decoder.average(self, codes: [u64]) -> Int fails StrayBits | NoCodes {
  claim (fails NoCodes(_)) == codes.is_empty()
  claim (fails StrayBits(_)) == codes.any(code => code >= 1 << @weights.positions())
  claim every bad, code in codes {
    if @is_first_stray(codes, bad) { fails StrayBits(stray) and stray.code == code }
  }

  claim if succeeds {
    is_rounded_mean(codes.sum(code => @weights.value_of(code)), codes.size, result)
  }

  claim never allocates

  if codes.is_empty() { fail NoCodes {} }

  // With the largest weights, two sums would overflow an Int.
  var total: i128 = 0
  for i, code in codes {
    invariant total == codes[..i].sum(done => @weights.value_of(done))

    total += @exact(code).raw
  }

  divisor = i128(codes.size) * one
  Int((2 * total + divisor).floor_div(2 * divisor))
}

pub proof fn average_ignores_order(decoder: Decoder, codes: [u64], reordered: [u64]) {
  require is_permutation(codes, reordered)
  claim if decoder.average(codes) returns average {
    decoder.average(reordered) returns same and same == average
  }

  // The average depends only on the total and the count.
  permutation_sum(codes, reordered, code => decoder.weights.value_of(code))
}

// An average is within any limits that hold every decoded value, such as the lowest and highest.
pub proof fn average_is_in_range(decoder: Decoder, codes: [u64], lowest: Int, highest: Int) {
  require every code in codes {
    decoder.decode(code) returns value and lowest <= value <= highest
  }

  claim if not codes.is_empty() {
    decoder.average(codes) returns average and lowest <= average <= highest
  }

  // Every sum is in the band that rounds to within the limits, so their mean is too.
  sum_bounds(
    codes,
    code => decoder.weights.value_of(code),
    lowest * one - one / 2,
    highest * one + one / 2 - 1,
  )
}

// Whether `units` is the whole number nearest to the mean of `count` raw amounts, with ties going
// up.
spec fn is_rounded_mean(total: Int, count: Int, units: Int) -> Bool {
  -count * one <= 2 * (total - units * count * one) < count * one
}

spec fn Decoder.is_first_stray(self, codes: [u64], at: Int) -> Bool {
  0 <= at < codes.size
    and codes[at] >= 1 << @weights.positions()
    and every i in 0..at { codes[i] < 1 << @weights.positions() }
}

inline fn Decoder.decode_bytes(self, codes: [u64], edit values: [Int], bytes: Int) fails StrayBits {
  require values.size == codes.size, @weights.positions() <= 8 * bytes <= 64

  // With half a unit added ahead of time, rounding is just a shift.
  start = @weights.raw_offset + one / 2
  largest_code = @largest_code
  for i, code in codes {
    invariant every done in 0..i {
      codes[done] <= largest_code and is_rounded(@weights.value_of(codes[done]), values[done])
    }

    if code > largest_code { fail StrayBits { code } }
    values[i] = (start + @look_up(code, bytes)) >> fraction_bits
  }
}

// Adds up the entries for a code's lowest bytes, which have to include every position.
inline fn Decoder.look_up(self, code: u64, bytes: Int) -> Int {
  require @weights.positions() <= 8 * bytes <= 64
  claim result == @weights.kept_below(code, @weights.positions())
  claim 0 <= result <= 64 * max_amount

  var sum = 0
  for byte in 0..bytes {
    invariant sum == @weights.kept_below(code, 8 * byte) and 0 <= sum <= 8 * byte * max_amount

    sum += @tables[byte][Int((code >> (8 * byte)) & 255)]
    proof adds_a_byte(@weights, code, byte, 8)
  }

  sum
}
