// Times table decoding beside a loop over the weights, and calibration on many readings.

import random
import subradix { Calibration, Decoder, Fixed, Reading, Weights }
import extra/timing

const batch_size = 4096

// The base is low enough for the sum of 64 weights to be a valid reference.
fn labels_for(positions: Int) -> Weights {
  Weights.geometric(positions, Fixed.from_float(1.35) else panic("1.35 is in range"))
}

fn plain_decode(weights: [Fixed], code: u64) -> Int {
  var sum = 0
  for position, weight in weights { sum += weight.raw * Int((code >> position) & 1) }
  Fixed { raw: sum }.round()
}

fn time_decoding(positions: Int) {
  var rng = random.new(1)
  labels = labels_for(positions)
  weights = labels.list()
  decoder = Decoder.new(labels)
  batches = timing.inputs(List.filled_by(4, _ => {
    List.filled_by(batch_size, _ => rng.next() & labels.largest_code())
  }))

  var values = List.filled(batch_size, 0)
  report = timing.run((edit bench) => {
    bench.time("plain", batches, codes => codes.sum(code => plain_decode(weights, code)))
    bench.time("decode", batches, codes => codes.sum(code => decoder.decode(code)))
    bench.time("decode_into", batches, codes => {
      decoder.decode_into(codes, edit values)
      values[0]
    })

    bench.time("average", batches, codes => decoder.average(codes))
  })

  Console.print("Decoding {batch_size} codes of {positions} positions")
  Console.print(report.comparison_text("plain"))
}

fn time_calibration(positions: Int, count: Size) {
  var rng = random.new(1)
  labels = labels_for(positions)
  decoder = Decoder.new(labels)
  readings = List.filled_by(count, _ => {
    code = rng.next() & labels.largest_code()
    Reading { code, reference: decoder.exact(code) }
  })

  start = Clock.monotonic()
  found = Calibration.from_sweep(positions, readings)
  elapsed = Clock.monotonic() - start
  if found.weights != labels { panic("exact readings give the exact weights") }
  Console.print("Calibrating {positions} positions from {count.with_commas()} readings: {elapsed}")
}

fn main() {
  for positions in [20, 32, 64] { time_decoding(positions) }
  for positions in [20, 64] {
    for count in [5_000, 10_000_000] { time_calibration(positions, count) }
  }
}
