// Calibrates ten million readings of which 1% are wrong, by amounts of every size, and prints how
// long that takes.

import random
import subradix { Calibration, Decoder, Fixed, Reading, Weights }

const count = 10_000_000

fn is_wrong(index: Int) -> Bool { index % 100 == 50 }

fn readings_for(actual: Weights) -> List<Reading> {
  var rng = random.new(1)
  decoder = Decoder.new(actual)
  List.filled_by(count, index => {
    code = rng.next() & actual.largest_code()
    error = if is_wrong(index) { -(1 << (26 + rng.below(30))) } else { rng.below(1 << 22) }
    Reading { code, reference: Fixed { raw: decoder.exact(code).raw + error } }
  })
}

fn check(positions: Int, is_sweep: Bool) {
  actual = Weights.geometric(positions, Fixed.from_float(1.35) else panic("1.35 is in range"))
  readings = readings_for(actual)
  start = Clock.monotonic()
  found = if is_sweep {
    Calibration.from_sweep_within(positions, readings, Fixed.whole(2))
  } else {
    Calibration.from_forced_codes_within(positions, readings, Fixed.whole(2))
  }

  elapsed = Clock.monotonic() - start
  Console.print(
    "{positions} positions, {if is_sweep { "a sweep" } else { "forced codes" }}: {elapsed}"
  )

  var expected = List<Size>()
  for index, reading in readings {
    if is_wrong(index) and (not is_sweep or 0 < reading.code & 7 < 7) { expected.push(index) }
  }

  if found.set_aside.map(wrong => wrong.index) != expected {
    panic("just the wrong ones are listed")
  }

  if elapsed > 2m { panic("it takes seconds, even on a slow machine") }
}

fn main() {
  check(20, is_sweep: true)
  check(64, is_sweep: false)
}
