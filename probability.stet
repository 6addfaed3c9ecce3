// Turns counts of transitions into probabilities.

part proofs/probability

import ./chance
import ./lists { max_list_size }

// Returns each count's share of its row's total, or zeros for a row that has no transitions.
//
// The caller passes the total for the sake of importers. Summing here would need a limit.
// With Int.max_value() as that limit, their releases can fail (test/no_panic.sh), and with a
// constant, `stet add` can leave the sum unproved (test/wrapped.sh).
pub fn row_probabilities(counts: [Int], total: Int) -> List<F64> {
  proved require every count in counts { count >= 0 }
  proved require total == counts.sum()

  claim are_probabilities(result, counts)

  row = counts.map(count => share(F64(count), total))
  proof if total > 0 { shares_sum_to_one(row, counts, total) }
  row
}

// Whether a row is all zeros if nothing was counted, and otherwise has each count's share, and sums
// to one within rounding.
pub spec fn are_probabilities(row: [F64], counts: [Int]) -> Bool {
  total = counts.sum()
  if row.size != counts.size or not (0 <= total <= Int.max_value()) { return false }
  if total == 0 {
    return every probability in row { probability == 0.0 }
  }

  (every to, count in counts { row[to] == F64(count) / F64(total) })
    and (row.sum() - 1.0).abs() <= F64(row.size) * 1e-13
}

// Returns each probability less the one that chance gives. A row's expected counts have the same
// total as its observed ones, so that's the difference of the counts as a share of the total.
// The caller passes that total, for the same reason as in row_probabilities.
pub fn row_differences(counts: [Int], total: Int, count_differences: [F64]) -> List<F64> {
  proved require every count in counts { count >= 0 }
  proved require total == counts.sum()

  claim every expected: List<F64> {
    if chance.are_differences(count_differences, counts, expected) {
      are_differences(result, counts, expected)
    }
  }

  count_differences.map(difference => share(difference, total))
}

// Whether each cell is finite, and is observed less expected as a share of the row's total. A row
// that has no transitions is all zeros.
pub spec fn are_differences(row: [F64], counts: [Int], expected: [F64]) -> Bool {
  total = counts.sum()
  row.size == counts.size == expected.size
    and 0 <= total <= Int.max_value()
    and every to, difference in row {
      difference.is_finite()
        and identical(
          difference,
          if total == 0 { 0.0 } else { (F64(counts[to]) - expected[to]) / F64(total) },
        )
    }
}

fn share(part: F64, total: Int) -> F64 {
  if total == 0 { 0.0 } else { part / F64(total) }
}

expect row_probabilities([0, 3, 1], 4) == [0.0, 0.75, 0.25]
expect row_probabilities([0, 0, 0], 0) == [0.0, 0.0, 0.0]
