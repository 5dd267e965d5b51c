// Calibrates ten million readings of which 1% or 2% are wrong, and prints how long that takes.

import random
import subradix { Calibration, Decoder, Fixed, Reading, Sensor, Weights }

const count = 10_000_000

fn is_wrong(index: Int) -> Bool { index % 100 == 50 }

fn readings_for(actual: Weights) -> List<Reading> {
  var rng = random.new(1)
  decoder = Decoder.new(actual)
  List.filled_by(count, index => {
    code = rng.next() & actual.largest_code()
    error = if is_wrong(index) { -(1 << (26 + rng.below(30))) } else { rng.below(1 << 22) }
    Reading { code, reference: Fixed { raw: decoder.exact(code).raw + error } }
  })
}

fn check(positions: Int, is_sweep: Bool) {
  actual = Weights.geometric(positions, Fixed.from_float(1.35) else panic("1.35 is in range"))
  readings = readings_for(actual)
  start = Clock.monotonic()
  found = if is_sweep {
    Calibration.from_sweep_within(positions, readings, Fixed.whole(2))
  } else {
    Calibration.from_forced_codes_within(positions, readings, Fixed.whole(2))
  }

  elapsed = Clock.monotonic() - start
  Console.print(
    "{positions} positions, {if is_sweep { "a sweep" } else { "forced codes" }}: {elapsed}"
  )

  var expected = List<Size>()
  for index, reading in readings {
    if is_wrong(index) and (not is_sweep or 0 < reading.code & 7 < 7) { expected.push(index) }
  }

  if found.set_aside.map(wrong => wrong.index) != expected {
    panic("just the wrong ones are listed")
  }

  if elapsed > 2m { panic("it takes seconds, even on a slow machine") }
}

// Goes through code 0 and then each weight alone, and freezes for 2% of the readings.
fn check_frozen_code() {
  actual = Weights.geometric(64, Fixed.from_float(1.4) else panic("1.4 is in range"))
  decoder = Decoder.new(actual)
  var readings = List.filled_by(count, index => {
    code = if index % 65 == 0 { 0 } else { u64(1) << (index % 65 - 1) }
    Reading { code, reference: decoder.exact(code) }
  })

  for edit reading in readings[1364..][..count / 50] { reading.code = 1 << 62 }
  start = Clock.monotonic()
  found = Calibration.from_forced_codes_within(64, readings, Fixed.whole(1))
  Console.print("64 positions, a frozen code: {Clock.monotonic() - start}")
  if found.calibration.weights != actual { panic("the weights are the true ones") }
}

// Few good readings keep an oversized weight, so its flipped bit makes the search start over.
fn check_flipped_sweep() {
  var labels = Weights.geometric(14, Fixed.from_float(1.8) else panic("1.8 is in range")).list()
  labels[3].raw = labels[3].raw * 19 / 10
  var sensor = Sensor.new(Weights.new(labels), 0.0, Fixed.whole(0), seed: 1)
  var readings = sensor.sweep(Fixed.whole(0), Fixed.whole(5000), count)
  var expected = List<Size>()
  for index, edit reading in readings {
    if not is_wrong(index) { continue }
    reading.code ^= 1 << 3
    if 0 < reading.code & 7 < 7 { expected.push(index) }
  }

  start = Clock.monotonic()
  found = Calibration.from_sweep_within(14, readings, Fixed.whole(2))
  Console.print("14 positions, a flipped sweep: {Clock.monotonic() - start}")
  if found.set_aside.map(wrong => wrong.index) != expected {
    panic("just the flipped ones are listed")
  }
}

fn main() {
  check(20, is_sweep: true)
  check(64, is_sweep: false)
  check_frozen_code()
  check_flipped_sweep()
}
