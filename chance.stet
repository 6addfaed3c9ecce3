// Works out the counts to expect if facies followed one another by chance.
//
// The model is quasi-independence (Powers and Easterling, 1982): off the diagonal, a cell is a
// factor for its row times a factor for its column, and rows and columns keep their observed
// totals.
//
// The usual way to fit it is to rescale rows and columns in turn, but when one facies takes part in
// nearly every transition, that takes more rounds the larger the study is. So this module asks
// how many times each facies would have followed itself, had that been possible. With those repeats
// put back, the matrix is an ordinary independent one:
//
//     cell[i][j] = (outgoing[i] + repeats[i]) * (incoming[j] + repeats[j]) / grand_total
//
// On the diagonal that's a quadratic, which gives a facies' repeats from the grand total. That
// leaves one unknown, which is found by bisection.

import ./chain { are_counts }

// The numbers of transitions out of a facies and into it.
data Totals { outgoing: F64, incoming: F64 }

pub fn expected_counts(observed: [List<Int>]) -> List<List<F64>> {
  proved require are_counts(observed)

  claim result.size == observed.size
  claim every at, row in result { row.size == observed.size and identical(row[at], 0.0) }

  outgoing = List.filled_by(observed.size, from => row_total(observed, from))
  incoming = List.filled_by(observed.size, to => column_total(observed, to))
  prove outgoing == observed.map(row => row.sum())
  prove outgoing.sum() == observed.sum(row => row.sum())
  prove every count in outgoing { count >= 0 }
  total = outgoing.sum()
  apart = List.filled_by(observed.size, at => total - outgoing[at] - incoming[at])

  // If every transition has the same facies at one end, no other matrix has these totals.
  if observed.is_empty() or apart.has(0) { return observed.map(row => row.map(F64)) }

  totals = List.filled_by(observed.size, at => Totals {
    outgoing: F64(outgoing[at]),
    incoming: F64(incoming[at]),
  })

  hub = totals.find_max_by(least_grand_total) else panic("there's at least one facies")
  repeats = fit_repeats(totals, hub, F64(apart[hub]), F64(total))
  grand_total = F64(total) + repeats.sum()
  List.filled_by(observed.size, from => List.filled_by(observed.size, to => {
    if from == to { return 0.0 }
    (totals[from].outgoing + repeats[from]) * (totals[to].incoming + repeats[to]) / grand_total
  }))
}

fn row_total(observed: [List<Int>], from: Size) -> Int {
  proved require are_counts(observed) and from < observed.size

  claim result == observed[from].sum() and 0 <= result <= observed.sum(row => row.sum())

  prove every row in observed { 0 <= row.sum() }
  prove observed[from].sum() <= observed.sum(row => row.sum())
  observed[from].sum()
}

fn column_total(observed: [List<Int>], to: Size) -> Int {
  proved require are_counts(observed) and to < observed.size

  claim result == observed.sum(row => row[to]) and 0 <= result <= observed.sum(row => row.sum())

  prove every row in observed { 0 <= row[to] <= row.sum() }
  prove observed.sum(row => row[to]) <= observed.sum(row => row.sum())
  observed.sum(row => row[to])
}

// The smallest grand total for which a facies' quadratic has a root. The facies for which it's
// largest is the hub, and is the only one whose repeats can be the larger of the two roots.
fn least_grand_total(totals: Totals) -> F64 {
  totals.outgoing + totals.incoming + 2.0 * (totals.outgoing * totals.incoming).sqrt()
}

// Returns each facies' repeats. The unknown is the block, which is the sum of the cells outside the
// hub's row and column. It has to equal the transitions that are apart from the hub plus the other
// facies' repeats, and those repeats add up to no more than the total.
fn fit_repeats(totals: [Totals], hub: Size, apart: F64, total: F64) -> List<F64> {
  require hub < totals.size

  claim result.size == totals.size

  var low = apart, high = apart + total

  // This narrows the range of any 64-bit total to less than a float can tell apart.
  for _ in 0..128 {
    block = (low + high) / 2.0
    var others = repeats_for(totals, hub, block)
    others[hub] = 0.0
    if apart + others.sum() > block { low = block } else { high = block }
  }

  repeats_for(totals, hub, low)
}

fn repeats_for(totals: [Totals], hub: Size, block: F64) -> List<F64> {
  require hub < totals.size

  claim result.size == totals.size

  Totals { outgoing, incoming } = totals[hub]
  hub_repeats = outgoing * incoming / block
  grand_total = outgoing + incoming + block + hub_repeats
  List.filled_by(totals.size, at => {
    if at == hub { hub_repeats } else { smaller_root(totals[at], grand_total) }
  })
}

// Solves repeats * grand_total = (outgoing + repeats) * (incoming + repeats), in the form that
// doesn't lose a small root to cancellation.
fn smaller_root(totals: Totals, grand_total: F64) -> F64 {
  product = totals.outgoing * totals.incoming
  if product == 0.0 { return 0.0 }
  rest = grand_total - totals.outgoing - totals.incoming

  // Rounding can take this just below zero, for a facies that ties with the hub.
  discriminant = max(rest * rest - 4.0 * product, 0.0)
  2.0 * product / (rest + discriminant.sqrt())
}

// Returns how many more times each of a row's transitions was seen than chance expects.
pub fn row_differences(observed: [Int], expected: [F64]) -> List<F64> {
  require observed.size == expected.size

  List.filled_by(observed.size, to => F64(observed[to]) - expected[to])
}
