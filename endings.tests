import ./samples { units, weights_of }

fn members_of(endings: Endings) -> List<Int> {
  List.filled_by(16, ending => ending).filter(ending => endings.has(u64(ending)))
}

test "the first fit leaves out a run of three, and one that fills the code" {
  expect members_of(short_runs(each(3, 4, 64))) == [1, 2, 3, 4, 5, 6, 9, 10, 11, 12, 13, 14]
  expect members_of(short_runs(2)) == [1, 2, 5, 6, 9, 10, 13, 14]
  expect members_of(short_runs(1)).is_empty()
}

test "runs of three replace a scattered run, unless they may be in a gap or out of range" {
  rest: List<Int> = [1, 2, 4, 5, 6, 9, 10, 12, 13, 14]
  first = short_runs(4)
  expect members_of(first.without(:two_kept, weights_of([1.0, 2.0, 4.0, 8.0])))
    == (rest + [7, 8]).sorted()
  expect members_of(first.without(:two_kept, weights_of([1.0, 2.0, 4.0, 8.5]))) == rest
  expect members_of(first.without(:two_kept, weights_of([1.0, 2.0, 4.0]))) == rest
}

// Gives `count` readings to each of the endings 01, 10, 011 and 100, with these errors in steps.
fn scattered(errors: [F64], count: Int = 32) -> List<Run> {
  var scatter = Scatter.new(units(1.0))
  for i, error in errors {
    for _ in 0..count { scatter.add(u64(i + 1), units(error).raw) }
  }

  scatter.scattered_runs()
}

test "a run is scattered if its errors stand out, are wider than a step and aren't too few" {
  expect scattered([0.25, 0.25, 0.41, 0.25]) == [:two_kept]
  expect scattered([0.25, 0.25, 0.41, 0.41]) == [:two_kept, :two_dropped]
  expect scattered([0.25, 0.41, 0.25, 0.25]) == [:one_dropped]
  expect scattered([0.25, 0.25, 0.39, 0.39]).is_empty()
  expect scattered([0.01, 0.01, 0.24, 0.01]).is_empty()
  expect scattered([3.0, 3.0, 3.0, 3.0]).is_empty()
  expect scattered([0.25, 0.25, 0.41, 0.25], count: 31).is_empty()
}
