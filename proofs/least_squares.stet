// Why sweeping a matrix solves its equations: each row stands for one equation, and a sweep only
// scales rows and subtracts one from the others, which neither loses a solution nor adds one.

part of least_squares

spec fn Matrix.has_unknowns(self, count: Int) -> Bool {
  @rows.size == count + 1
    and @denominator.value() != 0
    and every i, row in @rows { row.size == i + 1 }
}

spec fn Matrix.at(self, i: Int, j: Int) -> Int {
  row = @rows.get(max(i, j)) else return 0
  entry = row.get(min(i, j)) else return 0
  entry.value()
}

// Whether a sweep of unknown `k` may leave `entry` at row i and column j.
spec fn Matrix.sweeps_to(self, k: Int, i: Int, j: Int, entry: Int) -> Bool {
  if i == k or j == k { return entry == @at(i, j) }
  entry * @denominator.value() == @at(i, j) * @at(k, k) - @at(i, k) * @at(j, k)
}

spec fn Matrix.is_sweep_of(self, before: Matrix, k: Int) -> Bool {
  @rows.size == before.rows.size
    and @denominator.value() == before.at(k, k)
    and every i in 0..@rows.size {
      every j in 0..@rows.size { i == k and j == k or before.sweeps_to(k, i, j, @at(i, j)) }
    }
}

// The terms of row i for the unknowns that start at `first`, less its right-hand side.
spec fn Matrix.terms(self, i: Int, trial: Fractions, first: Int) -> Int {
  decreases @rows.size - first

  if first >= @rows.size - 1 { return -@at(i, @rows.size - 1) * trial.denominator }
  @at(i, first) * trial.at(first) + @terms(i, trial, first + 1)
}

// How far `trial` is from meeting row i's equation, once the first `swept` unknowns have been
// swept. Each of those is left only in its own row.
spec fn Matrix.miss(self, i: Int, trial: Fractions, swept: Int) -> Int {
  @terms(i, trial, swept) + if i < swept { @denominator.value() * trial.at(i) } else { 0 }
}

spec fn Matrix.is_met(self, trial: Fractions, swept: Int, count: Int) -> Bool {
  every i in 0..count { @miss(i, trial, swept) == 0 }
}

// Whether the first rows have the same solutions as the first equations, for any number of them
// that includes the swept ones.
spec fn Matrix.stands_for(self, products: [List<Int>], moments: [i128], swept: Int) -> Bool {
  every trial: Fractions {
    every count in swept..moments.size + 1 {
      @is_met(trial, swept, count) == solves(products, moments, trial, count)
    }
  }
}

spec fn Matrix.solution(self) -> Fractions {
  count = @rows.size - 1
  Fractions {
    numerators: range_list(0, count).map(i => @at(count, i)),
    denominator: @denominator.value(),
  }
}

spec fn Matrix.holds(self, products: [List<Int>], moments: [i128]) -> Bool {
  @has_unknowns(moments.size) and every i, moment in moments {
    @at(i, moments.size) == moment
      and every j in 0..moments.size { @at(i, j) == product_at(products, i, j) }
  }
}

proof fn starts_as_the_equations(matrix: Matrix, products: [List<Int>], moments: [i128]) {
  require matrix.holds(products, moments)
  claim matrix.stands_for(products, moments, 0)

  prove every trial: Fractions {
    every i, moment in moments {
      matrix.miss(i, trial, 0)
        == range_list(0, moments.size).sum(j => product_at(products, i, j) * trial.at(j))
          - moment * trial.denominator
    }
  } by {
    first_terms(matrix, products, moments, trial, i, moments.size)
  }
}

proof fn first_terms(
  matrix: Matrix,
  products: [List<Int>],
  moments: [i128],
  trial: Fractions,
  i: Int,
  count: Int,
) {
  require matrix.holds(products, moments), 0 <= i < moments.size, 0 <= count <= moments.size
  claim matrix.terms(i, trial, 0)
    == range_list(0, count).sum(j => product_at(products, i, j) * trial.at(j))
      + matrix.terms(i, trial, count)

  if count > 0 { first_terms(matrix, products, moments, trial, i, count - 1) }
}

proof fn sweep_combines_terms(
  before: Matrix,
  after: Matrix,
  k: Int,
  trial: Fractions,
  i: Int,
  first: Int,
) {
  require after.is_sweep_of(before, k), 0 <= k < first < before.rows.size, 0 <= i < before.rows.size
  decreases before.rows.size - first
  claim if i == k {
    after.terms(i, trial, first) == before.terms(i, trial, first)
  }

  claim if i != k {
    after.terms(i, trial, first) * before.denominator.value()
      == before.terms(i, trial, first) * before.at(k, k)
        - before.at(i, k) * before.terms(k, trial, first)
  }

  prove before.sweeps_to(k, i, first, after.at(i, first))
  prove before.at(first, k) == before.at(k, first)

  if first < before.rows.size - 1 { sweep_combines_terms(before, after, k, trial, i, first + 1) }
}

proof fn sweep_combines_rows(before: Matrix, after: Matrix, k: Int, trial: Fractions, i: Int) {
  require after.is_sweep_of(before, k), 0 <= k < before.rows.size - 1, 0 <= i < before.rows.size
  claim if i == k { after.miss(i, trial, k + 1) == before.miss(i, trial, k) }
  claim if i != k {
    after.miss(i, trial, k + 1) * before.denominator.value()
      == before.miss(i, trial, k) * before.at(k, k) - before.at(i, k) * before.miss(k, trial, k)
  }

  sweep_combines_terms(before, after, k, trial, i, k + 1)
}

proof fn sweep_keeps_a_solution(
  before: Matrix,
  after: Matrix,
  k: Int,
  trial: Fractions,
  count: Int,
) {
  require after.is_sweep_of(before, k), 0 <= k < count < before.rows.size
  require before.denominator.value() != 0, before.at(k, k) != 0
  claim after.is_met(trial, k + 1, count) == before.is_met(trial, k, count)

  sweep_combines_rows(before, after, k, trial, k)
  prove every i in 0..count {
    if before.miss(k, trial, k) == 0 {
      (after.miss(i, trial, k + 1) == 0) == (before.miss(i, trial, k) == 0)
    }
  } by {
    sweep_combines_rows(before, after, k, trial, i)
  }
}

proof fn sweep_keeps_solutions(
  before: Matrix,
  after: Matrix,
  products: [List<Int>],
  moments: [i128],
  k: Int,
) {
  require before.has_unknowns(moments.size), before.stands_for(products, moments, k)
  require after.is_sweep_of(before, k), 0 <= k < moments.size, before.at(k, k) != 0
  claim after.stands_for(products, moments, k + 1)

  prove every trial: Fractions {
    every count in k + 1..moments.size + 1 {
      after.is_met(trial, k + 1, count) == before.is_met(trial, k, count)
    }
  } by {
    sweep_keeps_a_solution(before, after, k, trial, count)
  }
}

proof fn no_later_terms(matrix: Matrix, i: Int, change: Fractions, first: Int) {
  require change.denominator == 0, change.numerators.size <= first
  decreases matrix.rows.size - first
  claim matrix.terms(i, change, first) == 0

  if first < matrix.rows.size - 1 { no_later_terms(matrix, i, change, first + 1) }
}

proof fn zero_pivot_hides_a_change(matrix: Matrix, products: [List<Int>], moments: [i128], k: Int) {
  require matrix.has_unknowns(moments.size), matrix.stands_for(products, moments, k)
  require 0 <= k < moments.size, matrix.at(k, k) == 0
  claim any change: Fractions { is_unseen(products, moments, change, k) }

  change = Fractions {
    numerators: range_list(0, k).map(i => -matrix.at(i, k)) + [matrix.denominator.value()],
    denominator: 0,
  }

  prove every i in 0..k + 1 { matrix.miss(i, change, k) == 0 } by {
    no_later_terms(matrix, i, change, k + 1)
  }
}

proof fn equal_fractions_round_alike(a: Fractions, b: Fractions, i: Int, whole: Int) {
  require a.denominator != 0,
    a.rounds_to(i, whole),
    a.denominator * b.at(i) == a.at(i) * b.denominator
  claim b.rounds_to(i, whole)
}

proof fn last_row_is_the_solution(
  matrix: Matrix,
  products: [List<Int>],
  moments: [i128],
  estimates: [Estimate],
) {
  require matrix.has_unknowns(moments.size), matrix.stands_for(products, moments, moments.size)
  require estimates.size == moments.size,
    every i, estimate in estimates { matrix.solution().rounds_to(i, estimate.value.value()) }
  claim solves(products, moments, matrix.solution(), moments.size)
  claim every trial: Fractions {
    if solves(products, moments, trial, moments.size) {
      every i, estimate in estimates { trial.rounds_to(i, estimate.value.value()) }
    }
  }

  count = moments.size
  prove every i in 0..count { matrix.solution().at(i) == matrix.at(i, count) }
  prove matrix.is_met(matrix.solution(), count, count)
  prove every trial: Fractions {
    every i, estimate in estimates {
      if matrix.is_met(trial, count, count) { trial.rounds_to(i, estimate.value.value()) }
    }
  } by {
    equal_fractions_round_alike(matrix.solution(), trial, i, estimate.value.value())
  }
}
