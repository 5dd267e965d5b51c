// Solves the normal equations of a least-squares fit, exactly.
//
// Floats would need a threshold to tell a zero pivot from a tiny one, and a wrong guess would
// accept readings that say nothing about a weight. Here every number is a whole one.

import big { Integer }

// An unknown's best value, rounded once to a whole number. Its `noise_gain` is the standard
// deviation that it would have if each observation had an independent error of deviation 1.
pub data Estimate { value: Integer, noise_gain: F64 }

// The unknowns that could change without changing the fit at all, in rising order.
pub data Undetermined { unknowns: List<Size> }

// For observations X·w ≈ y, `products` is the lower triangle of XᵀX, and `moments` is Xᵀy.
pub fn solve(products: [List<Int>], moments: [i128]) -> List<Estimate> fails Undetermined {
  require products.size == moments.size

  count = moments.size
  var rows = products.map(row => row.map(product => Integer.from_int(product)))
  rows.push(moments.map(moment => Integer.from_i128(moment)) + [Integer.from_int(0)])

  var matrix = Matrix { rows, denominator: Integer.from_int(1) }, undetermined = Set<Size>()
  for unknown in 0..count {
    row = matrix.rows[unknown]
    if row[unknown].is_zero() {
      // This column of X is a combination of earlier ones, and its row holds their coefficients.
      undetermined.add(unknown)
      for earlier in 0..unknown {
        if not row[earlier].is_zero() { undetermined.add(earlier) }
      }
    } else {
      matrix.sweep(unknown)
    }
  }

  if not undetermined.is_empty() { fail Undetermined { unknowns: undetermined.keys().sorted() } }

  // The last row now holds the solution, and the rest is the inverse of XᵀX, negated.
  List.filled_by(count, unknown => {
    value = matrix.rows[count][unknown].div_rounded(matrix.denominator, :half_even)
      else panic("a pivot isn't zero")
    variance = matrix.rows[unknown][unknown].neg().divide_to_float(matrix.denominator)
      else panic("a variance is finite")
    Estimate { value, noise_gain: variance.sqrt() }
  })
}

// The lower triangle of a symmetric matrix of fractions, which share one denominator.
type Matrix { rows: List<List<Integer>>, denominator: Integer }

// Eliminates one unknown from every other row, in a way that keeps the matrix symmetric (the sweep
// operator). As in Bareiss's method, each entry is a determinant of part of the first matrix, so
// the division is exact and the numbers grow only in proportion to the count of unknowns.
fn Matrix.sweep(edit self, unknown: Size) {
  column = List.filled_by(@rows.size, i => @rows[max(i, unknown)][min(i, unknown)])
  pivot = column[unknown]
  for i in 0..@rows.size {
    for j in 0..=i {
      if i == unknown or j == unknown { continue }
      scaled = @rows[i][j].mul(pivot).sub(column[i].mul(column[j]))
      @rows[i][j] =
        scaled.div_rem_truncated(@denominator)?.quotient else panic("a pivot isn't zero")
    }
  }

  @rows[unknown][unknown] = @denominator.neg()
  @denominator = pivot
}
