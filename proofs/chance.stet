// Bounds the floats in the fit, so that no divisor is zero and nothing overflows.

part of chance

// Whether a facies is at neither end of at least one of the transitions.
spec fn is_part(totals: Totals, total: F64) -> Bool {
  0.0 <= totals.outgoing <= 3e14
    and 0.0 <= totals.incoming <= 3e14
    and 1.0 <= total <= 3e14
    and totals.outgoing + totals.incoming <= total - 1.0
}

// Whether a block is large enough to hold the transitions that have this facies at neither end.
spec fn is_rest(totals: Totals, block: F64, total: F64) -> Bool {
  1.0 <= block <= 1e17 and totals.outgoing + totals.incoming + block >= total - 0.2
}

spec fn are_repeats(repeats: [F64]) -> Bool {
  every each in repeats { 0.0 <= each <= 9e29 }
}

// No transition has one facies at both ends.
proof fn ends_differ(observed: [List<Int>], at: Int) {
  require are_counts(observed), 0 <= at < observed.size

  claim observed[at].sum() + observed.sum(row => row[at]) <= observed.sum(row => row.sum())
}

proof fn parts_as_floats(outgoing: Int, incoming: Int, total: Int) {
  require 0 <= outgoing, 0 <= incoming, outgoing + incoming < total <= 1 << 48

  spec totals = Totals { outgoing: F64(outgoing), incoming: F64(incoming) }

  claim is_part(totals, F64(total))
    and is_rest(totals, F64(total - outgoing - incoming), F64(total))
}

proof fn sum_of_repeats(repeats: [F64]) {
  require repeats.size <= 1 << 48, are_repeats(repeats)

  claim 0.0 <= repeats.sum() <= F64(repeats.size) * 1e31
  decreases repeats.size

  if repeats.size > 0 {
    spec rest = repeats[..repeats.size - 1]
    sum_of_repeats(rest)
    prove identical(repeats.sum(), rest.sum() + repeats[rest.size])
  }
}
