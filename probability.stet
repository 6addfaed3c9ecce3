// Turns counts of transitions into probabilities.

// Returns each count's share of its row's total, or zeros for a row that has no transitions.
pub fn row_probabilities(counts: [Int]) -> List<F64> {
  total = counts.sum()
  counts.map(count => share(F64(count), total))
}

// Returns each probability less the one that chance gives. A row's expected counts have the same
// total as its observed ones, so that's the difference of the counts as a share of the total.
pub fn row_differences(counts: [Int], count_differences: [F64]) -> List<F64> {
  total = counts.sum()
  count_differences.map(difference => share(difference, total))
}

fn share(part: F64, total: Int) -> F64 {
  if total == 0 { 0.0 } else { part / F64(total) }
}

expect row_probabilities([0, 3, 1]) == [0.0, 0.75, 0.25]
expect row_probabilities([0, 0, 0]) == [0.0, 0.0, 0.0]
