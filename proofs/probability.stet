// Bounds the rounding in a row of probabilities.

part of probability

spec fn are_shares(row: [F64], counts: [Int], total: Int) -> Bool {
  row.size == counts.size <= max_list_size
    and 1 <= total <= Int.max_value()
    and total == counts.sum()
    and every at, count in counts {
      0 <= count <= total and identical(row[at], F64(count) / F64(total))
    }
}

proof fn shares_sum_to_one(row: [F64], counts: [Int], total: Int) {
  require are_shares(row, counts, total)

  claim (row.sum() - 1.0).abs() <= F64(row.size) * 1e-13

  first_shares_sum(row, counts, total, row.size)
  whole_is_one(row.sum(), total, row.size)
}

proof fn first_shares_sum(row: [F64], counts: [Int], total: Int, size: Int) {
  require are_shares(row, counts, total), 0 <= size <= row.size

  claim 0 <= counts[..size].sum() <= total
  claim is_near_share(row[..size].sum(), counts[..size].sum(), total, size)
  decreases size

  if size > 0 {
    first_shares_sum(row, counts, total, size - 1)
    prove counts[..size].sum() == counts[..size - 1].sum() + counts[size - 1]
    prove counts[..size].sum() <= total
    prove identical(row[..size].sum(), row[..size - 1].sum() + row[size - 1])
    one_more_share(
      row[..size - 1].sum(),
      counts[..size - 1].sum(),
      counts[size - 1],
      total,
      size - 1,
    )
  }
}

// Whether a sum of this many terms is done / total, allowing for the rounding of each. That's
// about 1e-16, so 1e-14 leaves the prover room, as does the 1e-13 that's claimed of a whole row.
spec fn is_near_share(sum: F64, done: Int, total: Int, terms: Int) -> Bool {
  0 <= done <= total <= Int.max_value()
    and 0 <= terms <= max_list_size
    and (sum - F64(done) / F64(total)).abs() <= F64(terms) * 1e-14
}

proof fn whole_is_one(sum: F64, total: Int, terms: Int) {
  require total >= 1, terms >= 1, is_near_share(sum, total, total, terms)

  claim (sum - 1.0).abs() <= F64(terms) * 1e-13

  share_of_whole(total)
}

proof fn share_of_whole(total: Int) {
  require 1 <= total <= Int.max_value()

  claim (F64(total) / F64(total) - 1.0).abs() <= 1e-15
}

proof fn one_more_share(sum: F64, done: Int, count: Int, total: Int, terms: Int) {
  require is_near_share(sum, done, total, terms)
  require total >= 1, count >= 0, done + count <= total, terms < max_list_size

  claim is_near_share(sum + F64(count) / F64(total), done + count, total, terms + 1)

  share_is_small(done, total)
}

proof fn share_is_small(count: Int, total: Int) {
  require 0 <= count <= total, 1 <= total <= Int.max_value()

  claim 0.0 <= F64(count) / F64(total) <= 1.1
}

pub proof fn nothing_differs_by_zero(row: [F64], counts: [Int], expected: [F64], at: Int) {
  require are_differences(row, counts, expected), 0 <= at < row.size
  require counts[at] == 0, identical(expected[at], 0.0)

  claim row[at] == 0.0

  if counts.sum() > 0 { share_of_nothing(counts.sum()) }
}

proof fn share_of_nothing(total: Int) {
  require 1 <= total <= Int.max_value()

  claim (F64(0) - 0.0) / F64(total) == 0.0
}
