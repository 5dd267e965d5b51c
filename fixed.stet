// Wide fixed point: 64 bits, of which the lowest 24 are the fraction.
//
// The unit is whatever the caller measures in, such as microvolts. Decoding rounds to whole units.

pub const fraction_bits = 24

// The raw form of one unit.
pub const one = 1 << fraction_bits

// The number `raw / 2^24`.
pub data Fixed { raw: Int }

Fixed is Ordered

pub Fixed is Shown {
  fn text(self) -> Text { @to_float().to_fixed(3) }
}

pub fn Fixed.whole(units: i32) -> Fixed { Fixed { raw: Int(units) * one } }

// Returns the nearest Fixed, or none if `units` isn't finite or is beyond about 2^39.
pub fn Fixed.from_float(units: F64) -> Fixed? {
  Fixed { raw: try (units * F64(one)).round().to_int() }
}

// This is exact up to 2^29 units.
pub fn Fixed.to_float(self) -> F64 { F64(@raw) / F64(one) }

// Returns the nearest whole number. A tie goes up, on both sides of zero, so that the middle of a
// joystick's range is no wider than the rest.
pub fn Fixed.round(self) -> Int {
  claim is_rounded(@raw, result)

  (@raw >> fraction_bits) + ((@raw >> (fraction_bits - 1)) & 1)
}

// Whether `units` is the whole number nearest to a raw amount, with ties going up.
pub spec fn is_rounded(raw: Int, units: Int) -> Bool { -one <= 2 * (raw - units * one) < one }
