// Calibrates one axis of a simulated joystick, and then a faulty one.

import subradix { Calibration, Decoder, Fixed, Sensor, Weights }

const positions = 18

// The stick reads from -24,000 at the far left to 24,000 at the far right.
const travel = 24_000

fn units(amount: F64) -> Fixed {
  Fixed.from_float(amount) else panic("the demo's numbers are small")
}

// Builds a sensor whose weights are up to 2% off, with a little noise in each comparison.
fn build(design: Weights) -> Sensor {
  Sensor.new(design, mismatch: 0.02, noise: units(0.3), seed: 1)
}

fn calibrate(edit sensor: Sensor) -> Weights {
  readings = sensor.sweep(Fixed.whole(-travel), Fixed.whole(travel), 5000)
  found = Calibration.from_sweep(positions, readings)
  Console.print(
    "Fitted {found.readings_used} of {readings.size} readings, to within {found.worst_error}."
  )
  found.weights
}

fn print_row(cells: [Text]) {
  Console.print(cells.map(cell => cell.pad_start(11)).join(""))
}

fn print_weights(labels: Weights, actual: Weights, learned: Weights) {
  print_row(["position", "label", "true", "learned", "margin"])
  columns = [labels.list(), actual.list(), learned.list(), learned.margins()]
  for position in reverse 0..positions {
    print_row(["{position}"] + columns.map(column => "{column[position]}"))
  }
}

fn print_measurements(edit sensor: Sensor, labels: Weights, learned: Weights) {
  by_label = Decoder.new(labels)
  calibrated = Decoder.new(learned)
  print_row(["stick", "code", "by label", "calibrated"])
  for stick in [-20_000, -7, 0, 7, 12_345] {
    code = sensor.measure(Fixed.whole(i32(stick)))
    print_row([
      "{stick}",
      "0x{code.hex(5)}",
      "{by_label.decode(code)}",
      "{calibrated.decode(code)}",
    ])
  }
}

fn print_gaps(learned: Weights) {
  for gap in learned.gaps() {
    verdict = if gap.width > learned.step() { "values are missing" } else { "less than a step" }
    Console.print("Gap at position {gap.position}, {gap.width} wide: {verdict}.")
  }
}

fn main() {
  labels = Weights.new(Weights.geometric(positions, units(1.8)).list(), offset: units(-24_600.0))

  Console.print("A joystick in base 1.8")
  var healthy = build(labels)
  learned = calibrate(edit healthy)
  print_weights(labels, healthy.weights, learned)
  print_gaps(learned)
  Console.print("")
  print_measurements(edit healthy, labels, learned)

  Console.print("\nThe same joystick, with weight 12 too large by two fifths")
  var oversized = labels.list()
  oversized[12].raw = oversized[12].raw * 7 / 5
  var faulty = build(Weights.new(oversized, labels.offset()))
  print_gaps(calibrate(edit faulty))
}
