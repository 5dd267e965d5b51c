import ./samples { in_turn, units, weights_of }
import ./weights { Weights }

// Each code's sum is the code itself.
fn binary() -> Weights { weights_of([1.0, 2.0, 4.0, 8.0]) }

test "a spell is frozen if it seldom comes round again, whatever its length" {
  var readings = in_turn(binary(), [0, 0, 1, 2, 4], 40)
  expect frozen(readings, units(10.0)).is_empty()

  for index in [8, 9] { readings[index].code = 1 }
  readings[18].code = 7
  expect frozen(readings, units(10.0)) == [7, 8, 9, 18]
}

test "a spell that often comes round is frozen from where its reference moves on" {
  var readings = in_turn(binary(), [0, 1, 2, 4], 40)
  for round in 0..15 { readings[4 * round + 3].code = 2 }
  expect frozen(readings, units(0.9)) == List.filled_by(15, round => Size(4 * round + 3))
  expect frozen(readings, units(1.0)).is_empty()
}

test "nothing is frozen unless most spells come round again" {
  var readings = in_turn(binary(), [0, 1, 2, 4], 40)
  readings.sort_by(reading => reading.code)
  expect frozen(readings, units(10.0)).is_empty()
  expect frozen(in_turn(binary(), [0, 1, 2, 4], 11), units(10.0)).is_empty()
  expect frozen([], units(10.0)).is_empty()
}

test "a code's readings are outvoted by the most that agree, though those aren't half" {
  var readings = in_turn(binary(), List.filled_by(10, code => u64(code)), 12)
  references = [9.0, 50.0, 11.0, 51.0, 10.0, 60.0, 9.5, 70.0, 11.0, 80.0, 52.0, 11.5]
  for round, reference in references { readings[10 * round].reference = units(reference) }
  expect outvoted(readings, units(1.0)) == [10, 30, 50, 70, 90, 100, 110]
  expect outvoted(readings, Fixed { raw: Int.max_value() }).is_empty()
}
