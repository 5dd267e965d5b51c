// Averages a burst whose values add up to more than an Int can hold.

import subradix { Decoder, Fixed, Weights }

const count = 40_000_000

fn main() {
  largest = Fixed { raw: 1 << 56 }
  decoder = Decoder.new(Weights.new(List.filled(64, largest), offset: largest))

  // Half of the codes decode to 65 times 2^32, and the others to 64 times.
  codes = List.filled_by(count, index => u64.max_value() >> (index % 2))
  start = Clock.monotonic()
  average = decoder.average(codes)
  Console.print("{count.with_commas()} codes: {Clock.monotonic() - start}")
  if average != 129 << 31 { panic("the average is exact") }
}
