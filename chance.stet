// Works out the counts to expect if facies followed one another by chance.
//
// The model is quasi-independence (Powers and Easterling, 1982): off the diagonal, a cell is a
// factor for its row times a factor for its column, and rows and columns keep their observed
// totals.
//
// The usual way to fit it is to rescale rows and columns in turn, but when one facies takes part in
// nearly every transition, that takes more rounds the larger the study is. So this module asks
// how many times each facies would have followed itself, had that been possible. With those repeats
// put back, the matrix is an ordinary independent one:
//
//     cell[i][j] = (outgoing[i] + repeats[i]) * (incoming[j] + repeats[j]) / grand_total
//
// On the diagonal that's a quadratic, which gives a facies' repeats from the grand total. That
// leaves one unknown, which is found by bisection.

part proofs/chance

import ./chain { are_counts }
import ./lists { is_square, max_list_size }

// These bounds are only for the proof that the fit stays finite, and limit no study. Each is the
// worst case that follows from those above it, rounded up to leave room for rounding. The prover
// follows floats only up to 1e60.

// A study has at most chain.max_total transitions, which is about 2.8e14.
const max_count = 3e14

// A round of bisection adds at most max_count to the block, so 128 of them stay under 5.2e16.
const max_step = 4e14
const max_block = 1e17

// The hub's repeats are a product of two counts, over a block that's at least 1.
const max_hub_repeats = 9.1e28

// This is two counts, a block and the hub's repeats.
const max_grand_total = 1e29

// Another facies' repeats are twice a product of two counts, over a divisor that's above 0.2.
const max_repeats = 9e29

// A sum allows this much for each facies' repeats and their rounding. A whole list of those, with a
// count, is under 3e45.
const max_term = 1e31
const max_fitted_total = 1e50

// An expected count is a product of two counts with their repeats, over a total that's at least 1.
const max_expected = 9e59

// The numbers of transitions out of a facies and into it.
data Totals { outgoing: F64, incoming: F64 }

pub fn expected_counts(observed: [List<Int>]) -> List<List<F64>> {
  proved require are_counts(observed)

  claim are_expected(result, observed.size)

  outgoing = List.filled_by(observed.size, from => row_total(observed, from))
  incoming = List.filled_by(observed.size, to => column_total(observed, to))
  total = matrix_total(observed)
  prove every at in 0..observed.size { outgoing[at] + incoming[at] <= total } by {
    ends_differ(observed, at)
  }

  apart = List.filled_by(observed.size, at => total - outgoing[at] - incoming[at])

  // If every transition has the same facies at one end, no other matrix has these totals.
  if observed.is_empty() or apart.has(0) { return as_floats(observed) }
  fitted_counts(outgoing, incoming, total)
}

// Whether a matrix is square, has a zero diagonal, and has only finite cells that aren't negative.
pub spec fn are_expected(matrix: [List<F64>], size: Int) -> Bool {
  is_square(matrix, size) and every at, row in matrix {
    identical(row[at], 0.0) and every cell in row { 0.0 <= cell <= max_expected }
  }
}

fn as_floats(observed: [List<Int>]) -> List<List<F64>> {
  proved require are_counts(observed)

  claim are_expected(result, observed.size)

  observed.map(row => row.map(F64))
}

fn fitted_counts(outgoing: [Int], incoming: [Int], total: Int) -> List<List<F64>> {
  proved require outgoing.size == incoming.size >= 1 and total <= chain.max_total
  proved require every at in 0..outgoing.size {
    outgoing[at] >= 0 and incoming[at] >= 0 and outgoing[at] + incoming[at] < total
  }

  claim are_expected(result, outgoing.size)

  totals = List.filled_by(outgoing.size, at => Totals {
    outgoing: F64(outgoing[at]),
    incoming: F64(incoming[at]),
  })

  prove every at, each in totals { is_part(each, F64(total)) } by {
    parts_as_floats(outgoing[at], incoming[at], total)
  }

  hub = totals.find_max_by(least_grand_total) else panic("there's at least one facies")
  apart = total - outgoing[hub] - incoming[hub]
  independent_counts(totals, fit_repeats(totals, hub, F64(apart), F64(total)), F64(total))
}

// Returns the cells off the diagonal of the independent matrix that has these repeats.
fn independent_counts(totals: [Totals], repeats: [F64], total: F64) -> List<List<F64>> {
  proved require repeats.size == totals.size and are_repeats(repeats)
  proved require every each in totals { is_part(each, total) }
  proved require 1.0 <= total <= max_count

  claim are_expected(result, totals.size)

  proof sum_of_repeats(repeats)
  grand_total = total + repeats.sum()
  prove 1.0 <= grand_total <= max_fitted_total
  List.filled_by(totals.size, from => List.filled_by(totals.size, to => {
    if from == to { return 0.0 }
    (totals[from].outgoing + repeats[from]) * (totals[to].incoming + repeats[to]) / grand_total
  }))
}

fn matrix_total(observed: [List<Int>]) -> Int {
  proved require are_counts(observed)

  claim result == observed.sum(row => row.sum())

  var total = 0
  for from in 0..observed.size { total += row_total(observed, from) }
  total
}

// Keep this inline. It's called from a closure, so `stet add` would otherwise leave its index and
// its sum unproved, for a package that's built on this one but doesn't analyze (test/wrapped.sh).
inline fn row_total(observed: [List<Int>], from: Size) -> Int {
  proved require are_counts(observed) and from < observed.size

  claim result == observed[from].sum() and 0 <= result <= observed.sum(row => row.sum())

  prove every row in observed { 0 <= row.sum() }
  prove observed[from].sum() <= observed.sum(row => row.sum())
  observed[from].sum()
}

// Keep this inline too, for the same reason as row_total.
inline fn column_total(observed: [List<Int>], to: Size) -> Int {
  proved require are_counts(observed) and to < observed.size

  claim result == observed.sum(row => row[to]) and 0 <= result <= observed.sum(row => row.sum())

  prove every row in observed { 0 <= row[to] <= row.sum() }
  prove observed.sum(row => row[to]) <= observed.sum(row => row.sum())
  observed.sum(row => row[to])
}

// The smallest grand total for which a facies' quadratic has a root. The facies for which it's
// largest is the hub, and is the only one whose repeats can be the larger of the two roots.
fn least_grand_total(totals: Totals) -> F64 {
  totals.outgoing + totals.incoming + 2.0 * (totals.outgoing * totals.incoming).sqrt()
}

// Returns each facies' repeats. The unknown is the block, which is the sum of the cells outside the
// hub's row and column. It has to equal the transitions that are apart from the hub plus the other
// facies' repeats, and those repeats add up to no more than the total.
fn fit_repeats(totals: [Totals], hub: Size, apart: F64, total: F64) -> List<F64> {
  require hub < totals.size
  proved require every each in totals { is_part(each, total) }
  proved require is_rest(totals[hub], apart, total) and apart <= max_count

  claim result.size == totals.size and are_repeats(result)

  var low = apart, width = total

  // This narrows the range of any 64-bit total to less than a float can tell apart.
  for round in 0..128 {
    invariant 0.0 <= width <= max_count and apart <= low <= max_count + F64(round) * max_step

    width /= 2.0
    block = low + width
    prove apart <= block <= max_block
    var others = repeats_for(totals, hub, block)
    others[hub] = 0.0
    if apart + others.sum() > block { low = block }
  }

  prove apart <= low <= max_block
  prove is_rest(totals[hub], low, total)
  repeats_for(totals, hub, low)
}

fn repeats_for(totals: [Totals], hub: Size, block: F64) -> List<F64> {
  require hub < totals.size

  claim result.size == totals.size
  claim every total: F64 {
    if is_rest(totals[hub], block, total) and every each in totals { is_part(each, total) } {
      are_repeats(result)
    }
  }

  Totals { outgoing, incoming } = totals[hub]
  hub_repeats = outgoing * incoming / block
  grand_total = outgoing + incoming + block + hub_repeats
  prove every total: F64 {
    if is_rest(totals[hub], block, total) and is_part(totals[hub], total) {
      0.0 <= hub_repeats <= max_hub_repeats and total - 0.5 <= grand_total <= max_grand_total
    }
  }

  List.filled_by(totals.size, at => {
    if at == hub { hub_repeats } else { smaller_root(totals[at], grand_total) }
  })
}

// Solves repeats * grand_total = (outgoing + repeats) * (incoming + repeats), in the form that
// doesn't lose a small root to cancellation.
//
// The grand total is never less than the total, but rounding may take up to 0.5 from it. A facies'
// own counts are at least 1 less than the total, so the divisor still stays away from zero.
fn smaller_root(totals: Totals, grand_total: F64) -> F64 {
  claim every total: F64 {
    if is_part(totals, total) and total - 0.5 <= grand_total <= max_grand_total {
      0.0 <= result <= max_repeats
    }
  }

  product = totals.outgoing * totals.incoming
  if product == 0.0 { return 0.0 }
  rest = grand_total - totals.outgoing - totals.incoming

  // Rounding can take this just below zero, for a facies that ties with the hub.
  discriminant = max(rest * rest - 4.0 * product, 0.0)
  2.0 * product / (rest + discriminant.sqrt())
}

// Returns how many more times each of a row's transitions was seen than chance expects.
pub fn row_differences(observed: [Int], expected: [F64]) -> List<F64> {
  require observed.size == expected.size
  proved require every count in observed { count >= 0 }
  proved require every count in expected { 0.0 <= count <= max_expected }

  claim are_differences(result, observed, expected)

  List.filled_by(observed.size, to => F64(observed[to]) - expected[to])
}

// Whether each cell is finite, and is the observed count less the expected one.
pub spec fn are_differences(row: [F64], observed: [Int], expected: [F64]) -> Bool {
  row.size == observed.size == expected.size and every to, difference in row {
    difference.is_finite() and identical(difference, F64(observed[to]) - expected[to])
  }
}
