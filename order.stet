// Tests whether an analysis shows more order than chance would give.

part of facies

// An expected count below this is small. It's just under 5, so that rounding can't make a 5 small.
const small_count = 4.999999

// A preferred transition beats its expected count by more than this, so rounding can't be why. That
// rules out no tail probability below a half. A binomial's median is within ln 2 of its mean
// (Hamza, 1995), so a count with such a tail is more than 0.3 above the mean.
const least_excess = 0.25

// The significance level isn't above 0 and below 0.5.
pub data BadLevel { level: F64 }

BadLevel is Shown {
  fn text(self) -> Text {
    "the significance level is {@level}, but must be above 0 and below 0.5"
  }
}

// A study is untestable if its totals allow only one matrix.
pub type Verdict = ordered | not_shown | untestable

// A transition that was observed significantly more often than expected.
pub data Preferred { lower: Text, upper: Text, observed: Int, expected: F64, tail_probability: F64 }

// Each matrix is indexed as [from][to], like an analysis's. A cell is possible if its expected
// count is above zero.
pub type OrderTest {
  // The scheme, which gives the order of the rows and of the columns.
  pub readonly facies: List<Text>,
  pub readonly level: F64,
  pub readonly verdict: Verdict,
  // Observed less expected, over the square root of expected. It's 0 if a cell isn't possible.
  pub readonly residuals: List<List<F64>>,
  pub readonly chi_square: F64,
  pub readonly degrees_of_freedom: Int,
  pub readonly p_value: F64,
  // How likely each cell's count, or a larger one, is by chance (Harper, 1984). It's 1 if a cell
  // isn't possible.
  pub readonly tail_probabilities: List<List<F64>>,
  // If the verdict is ordered, the cells whose tail probability is at or below the level. The most
  // often observed comes first, and ties are in the scheme's order, by lower and then upper facies.
  pub readonly preferred: List<Preferred>,
  pub readonly possible_cells: Int,
  // How many of those are expected fewer than 5 times. If many are, the p-value is rough.
  pub readonly small_cells: Int,
  // How many of the tested transitions span lost core.
  pub readonly across_gaps: Int,
}
  claim tails.is_in_range(@p_value)
  claim every row in @tail_probabilities {
    every tail in row { tails.is_in_range(tail) }
  }
  claim @degrees_of_freedom >= 0 and (@verdict is :untestable) == (@degrees_of_freedom == 0)
  claim (@verdict is :ordered) == (@p_value <= @level)
  claim is_square(@residuals, @facies.size) and is_square(@tail_probabilities, @facies.size)
  claim @verdict is :ordered or @preferred.is_empty()
  // No arrow is drawn for a transition that only rounding puts above chance.
  claim every step in @preferred { F64(step.observed) - step.expected > 0.25 }

// Tests the observed counts against chance, by chi-square. The verdict is ordered if the p-value is
// at or below the significance level. Rare facies make noise look ordered too often, so group them
// first.
pub fn test_order(analysis: Analysis, level: F64) -> OrderTest fails BadLevel {
  claim succeeds == (0.0 < level < 0.5)
  claim if succeeds {
    result.facies == analysis.facies
      and result.level == level
      and result.across_gaps == analysis.across_gaps
  }

  claim if succeeds and result.verdict is :ordered {
    are_preferred(result.preferred, analysis, result.tail_probabilities, level)
  }

  if not (0.0 < level < 0.5) { fail BadLevel { level } }

  size = analysis.facies.size
  possible = analysis.expected.flat_map(row => row.filter(count => count > 0.0))
  degrees_of_freedom = freedom_of(analysis, possible.size)
  is_testable = degrees_of_freedom > 0
  residuals = if is_testable { residuals_of(analysis) } else { all_cells(size, 0.0) }
  chi_square = residuals.sum(row => row.sum(residual => residual * residual))
  p_value = if is_testable { tails.chi_square(chi_square, degrees_of_freedom) } else { 1.0 }
  verdict: Verdict = if not is_testable {
    :untestable
  } else if p_value <= level {
    :ordered
  } else {
    :not_shown
  }

  tail_probabilities = if is_testable { tails_of(analysis) } else { all_cells(size, 1.0) }
  OrderTest {
    facies: analysis.facies,
    level,
    verdict,
    residuals,
    chi_square,
    degrees_of_freedom,
    p_value,
    tail_probabilities,
    preferred: if verdict is :ordered {
      preferred_in(analysis, tail_probabilities, level)
    } else {
      []
    },
    possible_cells: possible.size,
    small_cells: possible.count(count => count < small_count),
    across_gaps: analysis.across_gaps,
  }
}

// Returns the degrees of freedom, which are 0 if the totals allow only one matrix.
fn freedom_of(analysis: Analysis, possible_cells: Size) -> Int {
  if analysis.total == 0 { return 0 }
  observed = analysis.observed
  rows = observed.count(row => row.any(count => count > 0))
  columns = List.filled_by(observed.size, to => to).count(to => observed.any(row => row[to] > 0))
  max(possible_cells - rows - columns + 1, 0)
}

fn all_cells(size: Size, value: F64) -> List<List<F64>> {
  List.filled(size, List.filled(size, value))
}

fn residuals_of(analysis: Analysis) -> List<List<F64>> {
  size = analysis.facies.size
  List.filled_by(size, from => List.filled_by(size, to => {
    expected = analysis.expected[from][to]
    if expected > 0.0 { analysis.differences[from][to] / expected.sqrt() } else { 0.0 }
  }))
}

fn tails_of(analysis: Analysis) -> List<List<F64>> {
  claim is_square(result, analysis.facies.size)
  claim every row in result {
    every tail in row { tails.is_in_range(tail) }
  }

  List.filled_by(
    analysis.facies.size,
    from => row_tails(analysis.observed[from], analysis.expected[from]),
  )
}

// Keep this inline. It's called from a closure, so `stet add` would otherwise leave its guards
// unproved, for a package that's built on this one but doesn't test for order (test/wrapped.sh).
inline fn row_tails(observed: [Int], expected: [F64]) -> List<F64> {
  proved require observed.size == expected.size and observed.sum() <= chain.max_total
  proved require every count in observed { count >= 0 }

  claim result.size == observed.size and every tail in result { tails.is_in_range(tail) }

  trials = observed.sum()

  // The expected counts add up to the trials, but for the fit's rounding. Dividing by their own sum
  // cancels that where one cell has nearly all of the row, and a million trials would magnify it.
  whole = expected.sum()
  List.filled_by(observed.size, to => {
    if expected[to] > 0.0 {
      tails.binomial(observed[to], trials, expected[to] / whole)
    } else {
      1.0
    }
  })
}

fn preferred_in(
  analysis: Analysis,
  tail_probabilities: [List<F64>],
  level: F64,
) -> List<Preferred> {
  proved require is_square(tail_probabilities, analysis.facies.size)

  claim are_preferred(result, analysis, tail_probabilities, level)

  var found = List<Preferred>()
  for from, lower in analysis.facies {
    // Every row before this one is done.
    invariant lists_cells_before(from, 0, found, analysis, tail_probabilities, level)

    for to, upper in analysis.facies {
      invariant lists_cells_before(from, to, found, analysis, tail_probabilities, level)

      observed = analysis.observed[from][to]
      expected = analysis.expected[from][to]
      tail_probability = tail_probabilities[from][to]
      if tail_probability <= level and F64(observed) - expected > least_excess {
        found.push(Preferred { lower, upper, observed, expected, tail_probability })
      }
    }
  }

  // The sort is stable, so ties stay in the scheme's order.
  found.sort_with((a, b) => a.observed > b.observed)
  found
}

// Whether a list has just the cells that beat chance at this level, with the most observed first.
spec fn are_preferred(
  steps: [Preferred],
  analysis: Analysis,
  tail_probabilities: [List<F64>],
  level: F64,
) -> Bool {
  lists_cells_before(analysis.facies.size, 0, steps, analysis, tail_probabilities, level)
    and every at in 1..steps.size { steps[at - 1].observed >= steps[at].observed }
}

// Whether a list has only cells that beat chance, and has all of those that come before this one.
spec fn lists_cells_before(
  row: Int,
  column: Int,
  steps: [Preferred],
  analysis: Analysis,
  tail_probabilities: [List<F64>],
  level: F64,
) -> Bool {
  size = analysis.facies.size
  is_square(tail_probabilities, size)
    and (every step in steps {
      beats_chance(step, level) and any from in 0..size {
        any to in 0..size {
          identical(step, cell_at(from, to, analysis, tail_probabilities))
        }
      }
    })
    and every from in 0..size {
      every to in 0..size {
        cell = cell_at(from, to, analysis, tail_probabilities)
        if (from < row or (from == row and to < column)) and beats_chance(cell, level) {
          any step in steps { identical(step, cell) }
        }
      }
    }
}

spec fn cell_at(
  from: Int,
  to: Int,
  analysis: Analysis,
  tail_probabilities: [List<F64>],
) -> Preferred {
  require is_square(tail_probabilities, analysis.facies.size)
  require 0 <= from < analysis.facies.size, 0 <= to < analysis.facies.size

  Preferred {
    lower: analysis.facies[from],
    upper: analysis.facies[to],
    observed: analysis.observed[from][to],
    expected: analysis.expected[from][to],
    tail_probability: tail_probabilities[from][to],
  }
}

spec fn beats_chance(step: Preferred, level: F64) -> Bool {
  step.tail_probability <= level and F64(step.observed) - step.expected > 0.25
}
