fn fit(rows: [List<Int>], observed: [Int]) -> List<Estimate> {
  count = rows[0].size
  products =
    List.filled_by(count, i => List.filled_by(i + 1, j => rows.sum(row => row[i] * row[j])))
  moments =
    List.filled_by(count, i => i128(List.filled_by(rows.size, n => rows[n][i] * observed[n]).sum()))
  solve(products, moments)
}

fn values(estimates: [Estimate]) -> List<Int> {
  estimates.map(estimate => estimate.value.to_int() else panic("the samples are small"))
}

test "a line through three points, worked by hand" {
  // The inverse of XᵀX is [[5, -3], [-3, 3]] / 6.
  estimates = fit([[1, 0], [1, 1], [1, 2]], [600, 0, 0])
  expect values(estimates) == [500, -300]
  expect estimates[0].covariances == [5.0 / 6.0, -0.5] and estimates[1].covariances == [-0.5, 0.5]
}

test "a value is rounded to the nearest whole number" {
  expect values(fit([[1], [1], [1]], [1, 2, 2])) == [2]
  expect values(fit([[1], [1], [1]], [-1, -1, -2])) == [-1]
}

test "it names just the unknowns that can trade against each other" {
  // Column 3 is the sum of columns 0 and 2, and column 4 is empty.
  rows: List<List<Int>> = [
    [1, 0, 0, 1, 0, 0],
    [0, 1, 0, 0, 0, 1],
    [0, 1, 1, 1, 0, 0],
    [0, 1, 0, 0, 0, 0],
  ]
  expect fit(rows, [1, 2, 3, 4]) fails Undetermined { unknowns: [0, 2, 3, 4] }
}

test "columns that a float couldn't tell apart are solved exactly" {
  large = 1 << 30
  expect values(fit([[large, large], [large, large + 1]], [large, large - 1])) == [2, -1]
}
