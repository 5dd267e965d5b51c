// Decodes a code with one table lookup for each of its bytes.
//
// The tables keep every fraction bit, and only the final sum is rounded. If each entry were
// rounded, their errors would add up.

import ./fixed { Fixed, fraction_bits, one }
import ./weights { Weights, max_amount }

// A code that has a bit set above the sensor's positions. No weight belongs to that bit, so
// ignoring it would turn a damaged or misaligned code into a believable value.
pub data StrayBits { code: u64 }

pub StrayBits is Shown {
  fn text(self) -> Text {
    "the code 0x{@code.hex(1)} has a bit above the sensor's positions"
  }
}

// The sum of up to eight weights.
type Entry = Int where 0 <= it <= 8 * max_amount

// `tables[byte][bits]` is the sum of the weights that `bits` keeps in that byte of a code.
pub type Decoder { pub readonly weights: Weights, tables: [[Entry; 256]; 8], largest_code: u64 }

pub fn Decoder.new(take weights: Weights) -> Decoder {
  var tables: [[Entry; 256]; 8] = [[0; 256]; 8]
  for byte in 0..8 {
    for bits in 0..256 { tables[byte][bits] = entry_for(weights, byte, bits) }
  }

  Decoder { largest_code: weights.largest_code(), weights, tables }
}

fn entry_for(weights: Weights, byte: Int, bits: Int) -> Entry {
  require 0 <= byte < 8, 0 <= bits < 256

  var sum = 0
  for bit in 0..8 {
    position = 8 * byte + bit
    if position < weights.positions() and (bits >> bit) & 1 == 1 {
      sum += weights.raw_weights[position]
    }
  }

  sum
}

// Returns the offset plus the weights that the code keeps, with no rounding.
pub fn Decoder.exact(self, code: u64) -> Fixed fails StrayBits {
  if code > @largest_code { fail StrayBits { code } }
  sum = if @weights.positions() <= 32 { @look_up(code, 4) } else { @look_up(code, 8) }
  Fixed { raw: @weights.raw_offset + sum }
}

// Returns the offset plus the weights that the code keeps, rounded once to a whole unit.
pub fn Decoder.decode(self, code: u64) -> Int fails StrayBits { @exact(code).round() }

// Decodes each code into the same place in `values`. If it fails, the codes before the bad one
// have been decoded, and the rest of `values` is unchanged.
pub fn Decoder.decode_into(self, codes: [u64], edit values: [Int]) fails StrayBits {
  require values.size == codes.size

  // Each width gets a loop of its own, with its lookups unrolled.
  match @weights.positions() {
    1..=16 => @decode_bytes(codes, edit values, 2)
    17..=24 => @decode_bytes(codes, edit values, 3)
    25..=32 => @decode_bytes(codes, edit values, 4)
    33..=48 => @decode_bytes(codes, edit values, 6)
    else => @decode_bytes(codes, edit values, 8)
  }
}

inline fn Decoder.decode_bytes(self, codes: [u64], edit values: [Int], bytes: Int) fails StrayBits {
  require values.size == codes.size, 0 <= bytes <= 8

  // With half a unit added ahead of time, rounding is just a shift.
  start = @weights.raw_offset + one / 2
  largest_code = @largest_code
  for i, code in codes {
    if code > largest_code { fail StrayBits { code } }
    values[i] = (start + @look_up(code, bytes)) >> fraction_bits
  }
}

// Adds up the entries for a code's lowest bytes.
inline fn Decoder.look_up(self, code: u64, bytes: Int) -> Int {
  require 0 <= bytes <= 8

  var sum = 0
  for byte in 0..bytes { sum += @tables[byte][Int((code >> (8 * byte)) & 255)] }
  sum
}
