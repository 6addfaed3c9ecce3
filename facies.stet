// Builds embedded Markov transition matrices from logged facies successions, and tests them for
// order.

pub module

// This covers the modules below too, but not the caller's lookup.
must not panic

part order, succession, proofs/facies

import ./chain
import ./chance
import ./logs { Region }
import ./probability
import ./tails
import ./thin

pub type Depth = logs.Depth
pub type Bed = logs.Bed
pub type Well = logs.Well
pub type Meaning = logs.Meaning
pub type BadLog = logs.BadLog
pub type Reason = logs.Reason

// The scheme lists this facies twice, so its transitions would have no one row.
pub data RepeatedFacies { name: Text }

RepeatedFacies is Shown {
  fn text(self) -> Text { "the facies scheme lists \"{@name}\" twice" }
}

// How thick a bed has to be to count, in the logs' own unit. It's checked when it's made, and not
// by an analysis, so a caller who gives none has no failure of its to handle.
pub type MinThickness { pub readonly value: Depth }
  claim @value >= 0

pub fn MinThickness.new(value: Depth) -> MinThickness fails NegativeMinimum {
  claim if value >= 0 { succeeds and result.value == value } else { fails }
  claim if fails NegativeMinimum(refused) { refused.minimum == value }

  if value < 0 { fail NegativeMinimum { minimum: value } }
  MinThickness { value }
}

const no_minimum = MinThickness { value: 0 }

pub data NegativeMinimum { minimum: Depth }

NegativeMinimum is Shown {
  fn text(self) -> Text {
    "the minimum thickness is {@minimum.text().without_trailing_zeros()}, but can't be negative"
  }
}

// Each matrix is indexed as [from][to], where from is the facies below and to is the one above.
pub type Analysis {
  // The scheme, which gives the order of the rows and of the columns.
  pub readonly facies: List<Text>,
  pub readonly observed: List<List<Int>>,
  // The counts to expect by chance, given how often each facies was left and entered.
  pub readonly expected: List<List<F64>>,
  // How likely each facies is to come next. A facies that nothing follows has a row of zeros.
  pub readonly probabilities: List<List<F64>>,
  // Observed less expected, so it's positive where a transition is more common than chance.
  // Rounding can leave a zero slightly to either side, so compare it with a threshold, and not with
  // zero.
  pub readonly differences: List<List<F64>>,
  // The same in probabilities, which some authors call the difference matrix. It's from -1 to 1,
  // within rounding.
  pub readonly probability_differences: List<List<F64>>,
  // The number of transitions in observed.
  pub readonly total: Int,
  // How many of those span lost core. It's zero unless analyze_across_gaps was used.
  pub readonly across_gaps: Int,
  // How many logged beds were thinner than the minimum. Lost core is never among them.
  pub readonly beds_left_out: Int,
}
  claim is_hollow(@observed, @facies.size, 0) and is_hollow(@expected, @facies.size, 0.0)
  claim every row in @expected {
    every count in row { count.is_finite() and count >= 0.0 }
  }
  claim @total == @observed.sum(row => row.sum())
  claim chain.are_counts(@observed)
  claim @probabilities.size == @observed.size and every from, counts in @observed {
    probability.are_probabilities(@probabilities[from], counts)
  }
  claim has_zero_diagonal(@probabilities, @facies.size)
  claim has_zero_diagonal(@differences, @facies.size)
  claim has_zero_diagonal(@probability_differences, @facies.size)
  claim every from, counts in @observed {
    chance.are_differences(@differences[from], counts, @expected[from])
  }
  claim every from, counts in @observed {
    probability.are_differences(@probability_differences[from], counts, @expected[from])
  }

// Whether a matrix is square, and has zero all along its diagonal.
spec fn is_hollow<T: Exact>(matrix: [List<T>], size: Int, zero: T) -> Bool {
  matrix.size == size and every at, row in matrix { row.size == size and identical(row[at], zero) }
}

// The same for floats that are worked out, whose zeros may have either sign.
spec fn has_zero_diagonal(matrix: [List<F64>], size: Int) -> Bool {
  matrix.size == size and every at, row in matrix { row.size == size and row[at] == 0.0 }
}

// Counts the upward transitions in all of the wells together. Lost core breaks the chain.
//
// The scheme lists the study's facies, and the lookup says what each of the logger's codes means.
//
// A bed that's thinner than the minimum is left out, and its neighbours are taken to touch.
// Touching beds of one facies are measured together. Lost core is never left out, however thin.
pub fn analyze(
  wells: [Well],
  scheme: [Text],
  lookup: readonly fn(Str) -> Meaning,
  minimum: MinThickness = no_minimum,
) -> Analysis fails RepeatedFacies | BadLog {
  claim succeeds == is_sound_study(wells, scheme, lookup)
  claim if fails RepeatedFacies(repeated) { scheme.count_of(repeated.name) > 1 }
  claim if fails BadLog(problem) {
    any well in wells { logs.is_problem_of(problem, well, scheme, lookup) }
  }

  claim if succeeds { result.facies == scheme and result.across_gaps == 0 }
  claim if succeeds { result.total == changes(wells, :whole, scheme, lookup) }
  claim if succeeds { has_only_changes(result.observed, wells, scheme, lookup) }

  // No succession is reported unless someone could have seen it in the core.
  claim if succeeds {
    every from, row in result.observed {
      every to, count in row {
        count == 0 or any well in wells { shows_contact(well, scheme[from], scheme[to], lookup) }
      }
    }
  }

  proof changes_are_contacts(wells, scheme, lookup)
  analyze_with(:broken, wells, scheme, lookup, minimum.value)
}

// Like analyze, but takes the beds on either side of lost core to be in contact. If they have the
// same facies they're merged, and otherwise that's a transition, which across_gaps counts too.
pub restricted fn analyze_across_gaps(
  wells: [Well],
  scheme: [Text],
  lookup: readonly fn(Str) -> Meaning,
  minimum: MinThickness = no_minimum,
) -> Analysis fails RepeatedFacies | BadLog {
  weakens "A transition across lost core was never seen, and the missing beds may be of any facies."

  claim succeeds == is_sound_study(wells, scheme, lookup)
  claim if fails RepeatedFacies(repeated) { scheme.count_of(repeated.name) > 1 }
  claim if fails BadLog(problem) {
    any well in wells { logs.is_problem_of(problem, well, scheme, lookup) }
  }

  claim if succeeds { result.facies == scheme }
  claim if succeeds {
    result.total == changes(wells, :whole, scheme, lookup) + result.across_gaps
  }

  claim if succeeds {
    result.across_gaps == gap_changes(wells, :whole, scheme, lookup)
  }

  claim if succeeds { has_gap_changes_too(result.observed, wells, scheme, lookup) }

  // Even across a gap, no succession is reported upside down or from one well to another.
  claim if succeeds {
    every from, row in result.observed {
      every to, count in row {
        count == 0 or any well in wells { shows_order(well, scheme[from], scheme[to], lookup) }
      }
    }
  }

  proof changes_go_upward(wells, scheme, lookup)
  analyze_with(:bridged, wells, scheme, lookup, minimum.value)
}

// This has to stay private, or an importer could bridge gaps in spite of a ban.
fn analyze_with(
  gaps: chain.Gaps,
  wells: [Well],
  scheme: [Text],
  lookup: readonly fn(Str) -> Meaning,
  minimum: Depth,
) -> Analysis {
  claim succeeds == is_sound_study(wells, scheme, lookup)
  claim if fails RepeatedFacies(repeated) { scheme.count_of(repeated.name) > 1 }
  claim if fails BadLog(problem) {
    any well in wells { logs.is_problem_of(problem, well, scheme, lookup) }
  }

  claim if succeeds { result.facies == scheme }
  claim if succeeds {
    result.total == changes(wells, :whole, scheme, lookup) + result.across_gaps
  }

  claim if succeeds and gaps is :broken {
    result.across_gaps == 0 and has_only_changes(result.observed, wells, scheme, lookup)
  }

  claim if succeeds and gaps is :bridged {
    result.across_gaps == gap_changes(wells, :whole, scheme, lookup)
      and has_gap_changes_too(result.observed, wells, scheme, lookup)
  }

  check_scheme(scheme)
  var found = List<chain.Transition>(), beds_left_out = 0
  for at, well in wells {
    invariant every step in found {
      step.from != step.to and step.from < scheme.size and step.to < scheme.size
    }

    invariant every region: Region {
      chain.unbroken(found, region) == changes(wells[..at], region, scheme, lookup)
    }

    invariant every region: Region {
      chain.bridging(found, region)
        == if gaps is :bridged { gap_changes(wells[..at], region, scheme, lookup) } else { 0 }
    }

    column = logs.read_column(well, scheme, lookup)
    recovered = column.size
    kept = thin.leave_out(column, minimum)
    beds_left_out += recovered - kept.size
    found.append(chain.transitions(kept, gaps))
  }

  summarize(found, scheme, beds_left_out)
}

fn summarize(found: [chain.Transition], scheme: [Text], beds_left_out: Int) -> Analysis {
  proved require every step in found {
    step.from != step.to and step.from < scheme.size and step.to < scheme.size
  }

  claim result.facies == scheme
  claim result.total == chain.unbroken(found, :whole) + result.across_gaps
  claim result.across_gaps == chain.bridging(found, :whole)
  claim every from, row in result.observed {
    every to, count in row {
      count == chain.unbroken(found, :cell(from, to)) + chain.bridging(found, :cell(from, to))
    }
  }

  observed = chain.count_matrix(found, scheme.size)
  expected = chance.expected_counts(observed)
  differences =
    List.filled_by(scheme.size, from => { chance.row_differences(observed[from], expected[from]) })

  probability_differences = List.filled_by(scheme.size, from => {
    probability.row_differences(observed[from], differences[from])
  })

  prove every at, row in probability_differences { row.size == scheme.size and row[at] == 0.0 } by {
    probability.nothing_differs_by_zero(row, observed[at], expected[at], at)
  }

  Analysis {
    facies: scheme,
    observed,
    expected,
    probabilities: observed.map(probability.row_probabilities),
    differences,
    probability_differences,
    total: found.size,
    across_gaps: found.count(step => step.spans_gap),
    beds_left_out,
  }
}

fn check_scheme(scheme: [Text]) {
  claim succeeds == has_no_repeats(scheme)
  claim if fails RepeatedFacies(repeated) { scheme.count_of(repeated.name) > 1 }

  for at, name in scheme {
    if scheme[..at].has(name) { fail RepeatedFacies { name } }
  }
}

spec fn is_sound_study(wells: [Well], scheme: [Text], lookup: readonly fn(Str) -> Meaning) -> Bool {
  has_no_repeats(scheme) and every well in wells { logs.is_sound(well, scheme, lookup) }
}

spec fn has_no_repeats(scheme: [Text]) -> Bool {
  every at, name in scheme {
    every earlier in 0..at { scheme[earlier] != name }
  }
}

// The number of changes of facies within the wells' recovered stretches.
spec fn changes(
  wells: [Well],
  region: Region,
  scheme: [Text],
  lookup: readonly fn(Str) -> Meaning,
) -> Int {
  wells.sum(well => logs.logged_changes(well.beds, region, scheme, lookup))
}

// Whether each cell counts its own changes within recovered stretches, and nothing else.
spec fn has_only_changes(
  observed: [List<Int>],
  wells: [Well],
  scheme: [Text],
  lookup: readonly fn(Str) -> Meaning,
) -> Bool {
  every from, row in observed {
    every to, count in row { count == changes(wells, :cell(from, to), scheme, lookup) }
  }
}

// The number of changes of facies across the wells' lost core.
spec fn gap_changes(
  wells: [Well],
  region: Region,
  scheme: [Text],
  lookup: readonly fn(Str) -> Meaning,
) -> Int {
  wells.sum(well => logs.logged_gap_changes(well.beds, region, scheme, lookup))
}

// Whether each cell counts its own changes, within stretches and across gaps, and nothing else.
spec fn has_gap_changes_too(
  observed: [List<Int>],
  wells: [Well],
  scheme: [Text],
  lookup: readonly fn(Str) -> Meaning,
) -> Bool {
  every from, row in observed {
    every to, count in row {
      count
        == changes(wells, :cell(from, to), scheme, lookup)
          + gap_changes(wells, :cell(from, to), scheme, lookup)
    }
  }
}

spec fn shows_contact(well: Well, from: Str, to: Str, lookup: readonly fn(Str) -> Meaning) -> Bool {
  any below in well.beds {
    any above in well.beds {
      below.top == above.base
        and lookup(below.code) is :facies(lower)
        and lower == from
        and lookup(above.code) is :facies(upper)
        and upper == to
    }
  }
}

// Whether a bed of one facies lies anywhere above a bed of the other.
spec fn shows_order(well: Well, from: Str, to: Str, lookup: readonly fn(Str) -> Meaning) -> Bool {
  any below in well.beds {
    any above in well.beds {
      above.base <= below.top
        and lookup(below.code) is :facies(lower)
        and lower == from
        and lookup(above.code) is :facies(upper)
        and upper == to
    }
  }
}
