// Solves the normal equations of a least-squares fit, exactly.
//
// Floats would need a threshold to tell a zero pivot from a tiny one, and a wrong guess would
// accept readings that say nothing about a weight. Here every number is a whole one.

part proofs/least_squares

import big { Integer }

// An unknown's best value, rounded once to a whole number. `covariances` has its covariance with
// each unknown, if each observation had an independent error of deviation 1. It's a row of (XᵀX)⁻¹.
pub data Estimate { value: Integer, covariances: List<F64> }

// The unknowns that could change without changing the fit at all, in rising order.
pub data Undetermined { unknowns: List<Size> }

// A value for each unknown, as fractions of any size. With a denominator of zero, the observed
// values drop out of every equation, and the numerators are then a change to the unknowns.
pub spec data Fractions { numerators: List<Int>, denominator: Int }

pub spec fn Fractions.at(self, unknown: Int) -> Int { @numerators.get(unknown) else 0 }

// Whether `whole` is as near to an unknown's fraction as a whole number can be.
pub spec fn Fractions.rounds_to(self, unknown: Int, whole: Int) -> Bool {
  size = max(@denominator, -@denominator)
  -size <= 2 * (whole * @denominator - @at(unknown)) <= size
}

// An entry of a symmetric matrix, given its lower triangle.
pub spec fn product_at(products: [List<Int>], i: Int, j: Int) -> Int {
  row = products.get(max(i, j)) else return 0
  row.get(min(i, j)) else 0
}

// Whether `trial` meets the first `count` normal equations.
pub spec fn solves(products: [List<Int>], moments: [i128], trial: Fractions, count: Int) -> Bool {
  every i, moment in moments {
    if i < count {
      range_list(0, moments.size).sum(j => product_at(products, i, j) * trial.at(j))
        == moment * trial.denominator
    }
  }
}

// For observations X·w ≈ y, `products` is the lower triangle of XᵀX, and `moments` is Xᵀy.
pub fn solve(products: [List<Int>], moments: [i128]) -> List<Estimate> fails Undetermined {
  require products.size == moments.size, every i, row in products { row.size == i + 1 }
  claim if succeeds { result.size == moments.size }

  // The equations have a solution, and every solution rounds to the result.
  claim if succeeds {
    any exact: Fractions {
      exact.denominator != 0 and solves(products, moments, exact, moments.size)
    }
  }

  claim if succeeds {
    every trial: Fractions {
      if solves(products, moments, trial, moments.size) {
        every i, estimate in result { trial.rounds_to(i, estimate.value.value()) }
      }
    }
  }

  // It fails only if some unknown can change, along with earlier ones, and their equations not show
  // it.
  claim if fails {
    any last in 0..moments.size {
      any change: Fractions { is_unseen(products, moments, change, last) }
    }
  }

  count = moments.size
  var matrix = Matrix.new(products, moments), undetermined = Set<Size>()
  for unknown in 0..count {
    invariant if undetermined.is_empty() {
      matrix.stands_for(products, moments, unknown)
    } else {
      any last in 0..count {
        any change: Fractions { is_unseen(products, moments, change, last) }
      }
    }

    row = matrix.rows[unknown]
    if row[unknown].is_zero() {
      proof if undetermined.is_empty() {
        zero_pivot_hides_a_change(matrix, products, moments, unknown)
      }

      // This column of X is a combination of earlier ones, and its row holds their coefficients.
      undetermined.add(unknown)
      for earlier in 0..unknown {
        if not row[earlier].is_zero() { undetermined.add(earlier) }
      }
    } else {
      spec before = matrix
      matrix.sweep(unknown)
      proof if undetermined.is_empty() {
        sweep_keeps_solutions(before, matrix, products, moments, unknown)
      }
    }
  }

  if not undetermined.is_empty() { fail Undetermined { unknowns: undetermined.keys().sorted() } }

  // The last row now holds the solution, and the rest is the inverse of XᵀX, negated.
  estimates = List.filled_by(count, unknown => matrix.estimate(unknown))
  proof last_row_is_the_solution(matrix, products, moments, estimates)
  estimates
}

// Whether `change` moves unknown `last` and no later one, yet meets the equations up to that one.
pub spec fn is_unseen(
  products: [List<Int>],
  moments: [i128],
  change: Fractions,
  last: Int,
) -> Bool {
  change.denominator == 0
    and change.numerators.size == last + 1
    and change.at(last) != 0
    and solves(products, moments, change, last + 1)
}

// The lower triangle of a symmetric matrix of fractions, which share one denominator. It has a row
// for each unknown, and then one for the moments.
type Matrix { rows: List<List<Integer>>, denominator: Integer }

fn Matrix.new(products: [List<Int>], moments: [i128]) -> Matrix {
  require products.size == moments.size, every i, row in products { row.size == i + 1 }
  claim result.has_unknowns(moments.size) and result.stands_for(products, moments, 0)

  var rows = products.map(row => row.map(product => Integer.from_int(product)))
  rows.push(moments.map(moment => Integer.from_i128(moment)) + [Integer.from_int(0)])
  matrix = Matrix { rows, denominator: Integer.from_int(1) }
  proof starts_as_the_equations(matrix, products, moments)
  matrix
}

// Eliminates one unknown from every other row, in a way that keeps the matrix symmetric (the sweep
// operator). As in Bareiss's method, each entry is a determinant of part of the first matrix, so
// the division is exact and the numbers grow only in proportion to the count of unknowns.
fn Matrix.sweep(edit self, unknown: Size) {
  proved require @has_unknowns(@rows.size - 1) and unknown < @rows.size - 1
  proved require @at(unknown, unknown) != 0
  claim @has_unknowns((old @rows).size - 1) and @is_sweep_of(old self, unknown)

  spec before = self
  column = List.filled_by(@rows.size, i => @rows[max(i, unknown)][min(i, unknown)])
  pivot = column[unknown]
  for i in 0..@rows.size {
    invariant @has_unknowns(before.rows.size - 1) and @denominator == before.denominator
    invariant every a in 0..@rows.size {
      every b in 0..a + 1 {
        if a < i {
          before.sweeps_to(unknown, a, b, @rows[a][b].value())
        } else {
          @rows[a][b] == before.rows[a][b]
        }
      }
    }

    for j in 0..i + 1 {
      invariant @has_unknowns(before.rows.size - 1) and @denominator == before.denominator
      invariant every a in 0..@rows.size {
        every b in 0..a + 1 {
          if a < i or a == i and b < j {
            before.sweeps_to(unknown, a, b, @rows[a][b].value())
          } else {
            @rows[a][b] == before.rows[a][b]
          }
        }
      }

      if i == unknown or j == unknown { continue }
      scaled = @rows[i][j].mul(pivot).sub(column[i].mul(column[j]))
      @rows[i][j] = divide_exactly(scaled, @denominator)
    }
  }

  @rows[unknown][unknown] = @denominator.neg()
  @denominator = pivot
}

// The proofs need the division to be exact, and that's checked here since it isn't proved.
fn divide_exactly(dividend: Integer, divisor: Integer) -> Integer {
  claim result.value() * divisor.value() == dividend.value()

  division = dividend.div_rem_truncated(divisor) else panic("a pivot isn't zero")
  if not division.remainder.is_zero() { panic("a determinant is a whole number") }
  take division.quotient
}

// Reads an unknown's estimate, once every unknown has been swept.
fn Matrix.estimate(self, unknown: Size) -> Estimate {
  require unknown < @rows.size - 1
  claim @solution().rounds_to(unknown, result.value.value())

  value = @rows[@rows.size - 1][unknown].div_rounded(@denominator, :half_even)
    else panic("a pivot isn't zero")
  covariances = List.filled_by(@rows.size - 1, other => {
    entry = @rows[max(unknown, other)][min(unknown, other)]
    entry.neg().divide_to_float(@denominator) else panic("a covariance is finite")
  })

  Estimate { value, covariances }
}
