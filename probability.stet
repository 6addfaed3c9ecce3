// Turns counts of transitions into probabilities.

// Returns each count's share of its row's total, or zeros for a row that has no transitions.
pub fn row_probabilities(counts: [Int]) -> List<F64> {
  total = counts.sum()
  counts.map(count => if total == 0 { 0.0 } else { F64(count) / F64(total) })
}

expect row_probabilities([0, 3, 1]) == [0.0, 0.75, 0.25]
expect row_probabilities([0, 0, 0]) == [0.0, 0.0, 0.0]
