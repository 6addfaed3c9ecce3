// Bounds the floats in the fit, so that no divisor is zero and nothing overflows.

part of chance

// Whether a facies is at neither end of at least one of the transitions.
spec fn is_part(totals: Totals, total: F64) -> Bool {
  0.0 <= totals.outgoing <= max_count
    and 0.0 <= totals.incoming <= max_count
    and 1.0 <= total <= max_count
    and totals.outgoing + totals.incoming <= total - 1.0
}

// Whether a block is large enough to hold the transitions that have this facies at neither end.
// Floats as large as max_count are 1/16 apart, so the 0.2 allows for rounding the sum.
spec fn is_rest(totals: Totals, block: F64, total: F64) -> Bool {
  1.0 <= block <= max_block and totals.outgoing + totals.incoming + block >= total - 0.2
}

spec fn are_repeats(repeats: [F64]) -> Bool {
  every each in repeats { 0.0 <= each <= max_repeats }
}

// No transition has one facies at both ends.
proof fn ends_differ(observed: [List<Int>], at: Int) {
  require are_counts(observed), 0 <= at < observed.size

  claim observed[at].sum() + observed.sum(row => row[at]) <= observed.sum(row => row.sum())
}

proof fn parts_as_floats(outgoing: Int, incoming: Int, total: Int) {
  require 0 <= outgoing, 0 <= incoming, outgoing + incoming < total <= chain.max_total

  spec totals = Totals { outgoing: F64(outgoing), incoming: F64(incoming) }

  claim is_part(totals, F64(total))
    and is_rest(totals, F64(total - outgoing - incoming), F64(total))
}

proof fn sum_of_repeats(repeats: [F64]) {
  require repeats.size <= max_list_size, are_repeats(repeats)

  claim 0.0 <= repeats.sum() <= F64(repeats.size) * max_term
  decreases repeats.size

  if repeats.size > 0 {
    spec rest = repeats[..repeats.size - 1]
    sum_of_repeats(rest)
    prove identical(repeats.sum(), rest.sum() + repeats[rest.size])
  }
}
