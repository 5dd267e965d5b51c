// Helpers that several modules' tests share.

import ./fixed { Fixed }
import ./weights { Weights }

pub fn units(amount: F64) -> Fixed { Fixed.from_float(amount) else panic("a sample is in range") }

pub fn weights_of(amounts: [F64], offset: F64 = 0.0) -> Weights {
  Weights.new(amounts.map(amount => units(amount)), units(offset))
}
