// The result of an analysis, and how its matrices are made from the transitions that were found.

part of facies

// Each matrix is indexed as [from][to], where from is the facies below and to is the one above.
pub type Analysis {
  // The scheme, which gives the order of the rows and of the columns.
  pub readonly facies: List<Text>,
  pub readonly observed: List<List<Int>>,
  // The counts to expect by chance, given how often each facies was left and entered.
  pub readonly expected: List<List<F64>>,
  // How likely each facies is to come next. A facies that nothing follows has a row of zeros.
  pub readonly probabilities: List<List<F64>>,
  // Observed less expected, so it's positive where a transition is more common than chance.
  // Rounding can leave a zero slightly to either side, so compare it with a threshold, and not with
  // zero.
  pub readonly differences: List<List<F64>>,
  // The same in probabilities, which some authors call the difference matrix. It's from -1 to 1,
  // within rounding.
  pub readonly probability_differences: List<List<F64>>,
  // The number of transitions in observed.
  pub readonly total: Int,
  // How many of those span lost core. It's zero unless analyze_across_gaps was used.
  pub readonly across_gaps: Int,
  // How many logged beds were thinner than the minimum. Lost core is never among them.
  pub readonly beds_left_out: Int,
}
  claim is_square(@observed, @facies.size) and every at, row in @observed { row[at] == 0 }
  claim is_square(@expected, @facies.size)
    and every at, row in @expected { identical(row[at], 0.0) }
  claim every row in @expected {
    every count in row { count.is_finite() and count >= 0.0 }
  }
  claim @total == @observed.sum(row => row.sum())
  claim chain.are_counts(@observed)
  claim @probabilities.size == @observed.size and every from, counts in @observed {
    probability.are_probabilities(@probabilities[from], counts)
  }
  claim has_zero_diagonal(@probabilities, @facies.size)
  claim has_zero_diagonal(@differences, @facies.size)
  claim has_zero_diagonal(@probability_differences, @facies.size)
  claim every from, counts in @observed {
    chance.are_differences(@differences[from], counts, @expected[from])
  }
  claim every from, counts in @observed {
    probability.are_differences(@probability_differences[from], counts, @expected[from])
  }

fn summarize(found: [chain.Transition], scheme: [Text], beds_left_out: Int) -> Analysis {
  proved require every step in found {
    step.from != step.to and step.from < scheme.size and step.to < scheme.size
  }

  claim result.facies == scheme and result.beds_left_out == beds_left_out
  claim result.total == chain.count_in(found, :touching, :whole) + result.across_gaps
  claim result.across_gaps == chain.count_in(found, :across_gap, :whole)
  claim every from, row in result.observed {
    every to, count in row {
      count
        == chain.count_in(found, :touching, :cell(from, to))
          + chain.count_in(found, :across_gap, :cell(from, to))
    }
  }

  observed = chain.count_matrix(found, scheme.size)
  expected = chance.expected_counts(observed)
  differences =
    List.filled_by(scheme.size, from => { chance.row_differences(observed[from], expected[from]) })

  probability_differences = List.filled_by(scheme.size, from => {
    probability.row_differences(observed[from], observed[from].sum(), differences[from])
  })

  prove every at, row in probability_differences { row.size == scheme.size and row[at] == 0.0 } by {
    probability.nothing_differs_by_zero(row, observed[at], expected[at], at)
  }

  Analysis {
    facies: scheme,
    observed,
    expected,
    probabilities: observed.map(row => probability.row_probabilities(row, row.sum())),
    differences,
    probability_differences,
    total: found.size,
    across_gaps: found.count(step => step.contact is :across_gap),
    beds_left_out,
  }
}

// Whether a matrix is square, and has a zero of either sign all along its diagonal.
spec fn has_zero_diagonal(matrix: [List<F64>], size: Int) -> Bool {
  is_square(matrix, size) and every at, row in matrix { row[at] == 0.0 }
}
