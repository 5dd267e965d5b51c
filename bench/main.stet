// Times table decoding beside a loop over the weights.

import random
import subradix { Decoder, Fixed, Weights }
import extra/timing

const batch_size = 4096

fn plain_decode(weights: [Fixed], code: u64) -> Int {
  var sum = 0
  for position, weight in weights { sum += weight.raw * Int((code >> position) & 1) }
  Fixed { raw: sum }.round()
}

fn time_decoding(positions: Int) {
  var rng = random.new(1)
  labels = Weights.geometric(positions, Fixed.from_float(1.4) else panic("1.4 is in range"))
  weights = labels.list()
  decoder = Decoder.new(labels)
  batches = timing.inputs(List.filled_by(4, _ => {
    List.filled_by(batch_size, _ => rng.next() & labels.largest_code())
  }))

  var values = List.filled(batch_size, 0)
  report = timing.run((edit bench) => {
    bench.time("plain", batches, codes => codes.sum(code => plain_decode(weights, code)))
    bench.time("decode", batches, codes => codes.sum(code => decoder.decode(code)))
    bench.time("decode_into", batches, codes => {
      decoder.decode_into(codes, edit values)
      values[0]
    })
  })

  Console.print("Decoding {batch_size} codes of {positions} positions")
  Console.print(report.comparison_text("plain"))
}

fn main() {
  for positions in [20, 32, 64] { time_decoding(positions) }
}
