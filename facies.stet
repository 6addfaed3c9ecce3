// Builds embedded Markov transition matrices from logged facies successions, and tests them for
// order.

pub module

// This covers the modules below too, but not the caller's lookup.
//
// Importers prove it again. They may fail to if a `proved require` calls ordinary code, even
// Int.max_value(), as test/no_panic.sh would show. And if a function that's called from a closure
// has a guard that needs claims, it has to be private and inline, as test/wrapped.sh would show.
must not panic

part order, succession, proofs/facies

import ./chain
import ./chance
import ./logs { Region }
import ./namesakes
import ./probability
import ./tails
import ./thin

pub type Depth = logs.Depth
pub type Bed = logs.Bed
pub type Well = logs.Well
pub type Meaning = logs.Meaning
pub type BadLog = logs.BadLog
pub type Reason = logs.Reason

// The scheme lists this facies twice, so its transitions would have no one row.
pub data RepeatedFacies { name: Text }

RepeatedFacies is Shown {
  fn text(self) -> Text { "the facies scheme lists \"{@name}\" twice" }
}

// How thick a bed has to be to count, in the logs' own unit. It's checked when it's made, and not
// by an analysis, so a caller who gives none never has to handle NegativeMinimum.
pub type MinThickness { pub readonly value: Depth }
  claim @value >= 0

pub fn MinThickness.new(value: Depth) -> MinThickness fails NegativeMinimum {
  claim if value >= 0 { succeeds and result.value == value } else { fails }
  claim if fails NegativeMinimum(refused) { refused.minimum == value }

  if value < 0 { fail NegativeMinimum { minimum: value } }
  MinThickness { value }
}

const no_minimum = MinThickness { value: 0 }

pub data NegativeMinimum { minimum: Depth }

NegativeMinimum is Shown {
  fn text(self) -> Text {
    "the minimum thickness is {@minimum.text().without_trailing_zeros()}, but can't be negative"
  }
}

// Each matrix is indexed as [from][to], where from is the facies below and to is the one above.
pub type Analysis {
  // The scheme, which gives the order of the rows and of the columns.
  pub readonly facies: List<Text>,
  pub readonly observed: List<List<Int>>,
  // The counts to expect by chance, given how often each facies was left and entered.
  pub readonly expected: List<List<F64>>,
  // How likely each facies is to come next. A facies that nothing follows has a row of zeros.
  pub readonly probabilities: List<List<F64>>,
  // Observed less expected, so it's positive where a transition is more common than chance.
  // Rounding can leave a zero slightly to either side, so compare it with a threshold, and not with
  // zero.
  pub readonly differences: List<List<F64>>,
  // The same in probabilities, which some authors call the difference matrix. It's from -1 to 1,
  // within rounding.
  pub readonly probability_differences: List<List<F64>>,
  // The number of transitions in observed.
  pub readonly total: Int,
  // How many of those span lost core. It's zero unless analyze_across_gaps was used.
  pub readonly across_gaps: Int,
  // How many logged beds were thinner than the minimum. Lost core is never among them.
  pub readonly beds_left_out: Int,
}
  claim is_hollow(@observed, @facies.size, 0) and is_hollow(@expected, @facies.size, 0.0)
  claim every row in @expected {
    every count in row { count.is_finite() and count >= 0.0 }
  }
  claim @total == @observed.sum(row => row.sum())
  claim chain.are_counts(@observed)
  claim @probabilities.size == @observed.size and every from, counts in @observed {
    probability.are_probabilities(@probabilities[from], counts)
  }
  claim has_zero_diagonal(@probabilities, @facies.size)
  claim has_zero_diagonal(@differences, @facies.size)
  claim has_zero_diagonal(@probability_differences, @facies.size)
  claim every from, counts in @observed {
    chance.are_differences(@differences[from], counts, @expected[from])
  }
  claim every from, counts in @observed {
    probability.are_differences(@probability_differences[from], counts, @expected[from])
  }

// Whether a matrix is square, and has zero all along its diagonal.
spec fn is_hollow<T: Exact>(matrix: [List<T>], size: Int, zero: T) -> Bool {
  matrix.size == size and every at, row in matrix { row.size == size and identical(row[at], zero) }
}

// The same for floats that are worked out, whose zeros may have either sign.
spec fn has_zero_diagonal(matrix: [List<F64>], size: Int) -> Bool {
  matrix.size == size and every at, row in matrix { row.size == size and row[at] == 0.0 }
}

// Counts the upward transitions in all of the wells together. Lost core breaks the chain.
//
// The scheme lists the study's facies, and the lookup says what each of the logger's codes means.
// Wells of one name may not overlap, and each is still its own chain.
//
// A bed that's thinner than the minimum is left out, and its neighbours are taken to touch.
// Touching beds of one facies are measured together. Lost core is never left out, however thin.
pub fn analyze(
  wells: [Well],
  scheme: [Text],
  lookup: readonly fn(Str) -> Meaning,
  minimum: MinThickness = no_minimum,
) -> Analysis fails RepeatedFacies | BadLog {
  claim succeeds == is_sound_study(wells, scheme, lookup)
  claim if fails RepeatedFacies(repeated) { scheme.count_of(repeated.name) > 1 }
  claim if fails BadLog(problem) { is_problem_in(problem, wells, scheme, lookup) }

  // No core is counted twice, however a well's log is split up or repeated.
  claim if succeeds { logs_each_depth_once(wells) }

  claim if succeeds { result.facies == scheme and result.across_gaps == 0 }
  claim if succeeds {
    counts_thick_beds(result, :broken, wells, scheme, lookup, minimum.value)
  }

  // With no minimum, every bed counts, just as it was logged.
  claim if succeeds and minimum.value == 0 {
    result.beds_left_out == 0
      and result.total == changes(wells, :whole, scheme, lookup)
      and has_only_changes(result.observed, wells, scheme, lookup)
  }

  // And no succession is reported unless someone could have seen it in the core.
  claim if succeeds and minimum.value == 0 {
    every from, row in result.observed {
      every to, count in row {
        count == 0 or any well in wells { shows_contact(well, scheme[from], scheme[to], lookup) }
      }
    }
  }

  // Whatever the minimum, none rests on a thin bed, or passes over a depth that wasn't recovered.
  claim if succeeds {
    every from, row in result.observed {
      every to, count in row {
        count == 0 or any well in wells {
          thin.shows_succession(
            logs.recovered(well.beds, scheme, lookup),
            minimum.value,
            false,
            from,
            to,
          )
        }
      }
    }
  }

  proof changes_are_successions(wells, scheme, lookup, minimum.value, false)
  proof zero_changes_nothing(wells, scheme, lookup)
  proof sound_studies_log_once(wells, scheme, lookup)
  proof changes_are_contacts(wells, scheme, lookup)
  analyze_with(:broken, wells, scheme, lookup, minimum.value)
}

// Like analyze, but takes the beds on either side of lost core to be in contact. If they have the
// same facies they're merged, and otherwise that's a transition, which across_gaps counts too.
pub restricted fn analyze_across_gaps(
  wells: [Well],
  scheme: [Text],
  lookup: readonly fn(Str) -> Meaning,
  minimum: MinThickness = no_minimum,
) -> Analysis fails RepeatedFacies | BadLog {
  weakens "A transition across lost core was never seen, and the missing beds may be of any facies."

  claim succeeds == is_sound_study(wells, scheme, lookup)
  claim if fails RepeatedFacies(repeated) { scheme.count_of(repeated.name) > 1 }
  claim if fails BadLog(problem) { is_problem_in(problem, wells, scheme, lookup) }

  claim if succeeds { logs_each_depth_once(wells) }
  claim if succeeds { result.facies == scheme }
  claim if succeeds {
    counts_thick_beds(result, :bridged, wells, scheme, lookup, minimum.value)
  }

  // With no minimum, every bed counts, just as it was logged.
  claim if succeeds and minimum.value == 0 {
    result.beds_left_out == 0
      and result.total == changes(wells, :whole, scheme, lookup) + result.across_gaps
      and result.across_gaps == gap_changes(wells, :whole, scheme, lookup)
      and has_gap_changes_too(result.observed, wells, scheme, lookup)
  }

  // Even across a gap, no succession is reported upside down or from one well to another.
  claim if succeeds and minimum.value == 0 {
    every from, row in result.observed {
      every to, count in row {
        count == 0 or any well in wells { shows_order(well, scheme[from], scheme[to], lookup) }
      }
    }
  }

  // That holds whatever the minimum, and none rests on a thin bed.
  claim if succeeds {
    every from, row in result.observed {
      every to, count in row {
        count == 0 or any well in wells {
          thin.shows_succession(
            logs.recovered(well.beds, scheme, lookup),
            minimum.value,
            true,
            from,
            to,
          )
        }
      }
    }
  }

  proof changes_are_successions(wells, scheme, lookup, minimum.value, false)
  proof changes_are_successions(wells, scheme, lookup, minimum.value, true)
  proof zero_changes_nothing(wells, scheme, lookup)
  proof sound_studies_log_once(wells, scheme, lookup)
  proof changes_go_upward(wells, scheme, lookup)
  analyze_with(:bridged, wells, scheme, lookup, minimum.value)
}

// This has to stay private, or an importer could bridge gaps in spite of a ban.
fn analyze_with(
  gaps: chain.Gaps,
  wells: [Well],
  scheme: [Text],
  lookup: readonly fn(Str) -> Meaning,
  minimum: Depth,
) -> Analysis {
  claim succeeds == is_sound_study(wells, scheme, lookup)
  claim if fails RepeatedFacies(repeated) { scheme.count_of(repeated.name) > 1 }
  claim if fails BadLog(problem) { is_problem_in(problem, wells, scheme, lookup) }

  claim if succeeds { result.facies == scheme }
  claim if succeeds {
    counts_thick_beds(result, gaps, wells, scheme, lookup, minimum)
  }

  claim if succeeds and minimum == 0 {
    result.beds_left_out == 0 and every well in wells { is_as_logged(well, scheme, lookup) }
  }

  check_scheme(scheme)
  var found = List<chain.Transition>(), left_out = List<logs.Layer>()
  for at, well in wells {
    invariant every region: Region {
      chain.unbroken(found, region)
        == thick_changes(wells[..at], false, region, scheme, lookup, minimum)
    }

    invariant every region: Region {
      chain.bridging(found, region)
        == if gaps is :bridged {
          thick_changes(wells[..at], true, region, scheme, lookup, minimum)
        } else {
          0
        }
    }

    invariant left_out.size == thin_beds(wells[..at], scheme, lookup, minimum)
    invariant if minimum == 0 {
      left_out.size == 0 and every done in wells[..at] { is_as_logged(done, scheme, lookup) }
    }

    found.append(well_transitions(gaps, well, scheme, lookup, minimum, edit left_out))
  }

  namesakes.check(wells)
  summarize(found, scheme, left_out.size)
}

// The whole log is checked before any bed is left out.
fn well_transitions(
  gaps: chain.Gaps,
  well: Well,
  scheme: [Text],
  lookup: readonly fn(Str) -> Meaning,
  minimum: Depth,
  edit left_out: List<logs.Layer>,
) -> List<chain.Transition> {
  spec layers = logs.recovered(well.beds, scheme, lookup)

  claim succeeds == logs.is_sound(well, scheme, lookup)
  claim if fails BadLog(problem) { logs.is_problem_of(problem, well, scheme, lookup) }
  claim if succeeds {
    every step in result {
      step.from != step.to and step.from < scheme.size and step.to < scheme.size
    }
  }

  claim if succeeds {
    every region: Region {
      chain.unbroken(result, region) == thin.changes(layers, minimum, false, region)
    }
  }

  claim if succeeds {
    every region: Region {
      chain.bridging(result, region)
        == if gaps is :bridged { thin.changes(layers, minimum, true, region) } else { 0 }
    }
  }

  claim if succeeds {
    left_out.size == (old left_out).size + thin.thin_count(layers, minimum)
  }

  claim if succeeds and minimum == 0 {
    left_out.size == (old left_out).size and is_as_logged(well, scheme, lookup)
  }

  column = logs.read_column(well, scheme, lookup)
  proof thin.remaining_is_right(column, layers, minimum)
  proof thin.no_facies_is_added(column, column.size, minimum, scheme.size)
  proof thin.nothing_goes_at_zero(column, column.size)
  chain.transitions(thin.leave_out(column, minimum, edit left_out), gaps)
}

fn summarize(found: [chain.Transition], scheme: [Text], beds_left_out: Int) -> Analysis {
  proved require every step in found {
    step.from != step.to and step.from < scheme.size and step.to < scheme.size
  }

  claim result.facies == scheme and result.beds_left_out == beds_left_out
  claim result.total == chain.unbroken(found, :whole) + result.across_gaps
  claim result.across_gaps == chain.bridging(found, :whole)
  claim every from, row in result.observed {
    every to, count in row {
      count == chain.unbroken(found, :cell(from, to)) + chain.bridging(found, :cell(from, to))
    }
  }

  observed = chain.count_matrix(found, scheme.size)
  expected = chance.expected_counts(observed)
  differences =
    List.filled_by(scheme.size, from => { chance.row_differences(observed[from], expected[from]) })

  probability_differences = List.filled_by(scheme.size, from => {
    probability.row_differences(observed[from], observed[from].sum(), differences[from])
  })

  prove every at, row in probability_differences { row.size == scheme.size and row[at] == 0.0 } by {
    probability.nothing_differs_by_zero(row, observed[at], expected[at], at)
  }

  Analysis {
    facies: scheme,
    observed,
    expected,
    probabilities: observed.map(row => probability.row_probabilities(row, row.sum())),
    differences,
    probability_differences,
    total: found.size,
    across_gaps: found.count(step => step.spans_gap),
    beds_left_out,
  }
}

fn check_scheme(scheme: [Text]) {
  claim succeeds == has_no_repeats(scheme)
  claim if fails RepeatedFacies(repeated) { scheme.count_of(repeated.name) > 1 }

  for at, name in scheme {
    if scheme[..at].has(name) { fail RepeatedFacies { name } }
  }
}

spec fn is_sound_study(wells: [Well], scheme: [Text], lookup: readonly fn(Str) -> Meaning) -> Bool {
  has_no_repeats(scheme)
    and namesakes.are_apart(wells)
    and every well in wells { logs.is_sound(well, scheme, lookup) }
}

spec fn is_problem_in(
  problem: BadLog,
  wells: [Well],
  scheme: [Text],
  lookup: readonly fn(Str) -> Meaning,
) -> Bool {
  namesakes.is_problem_of(problem, wells)
    or any well in wells { logs.is_problem_of(problem, well, scheme, lookup) }
}

// This goes by depths and not by pairs of beds, so that it shares no mistake with is_sound_study.
spec fn logs_each_depth_once(wells: [Well]) -> Bool {
  every name: Text, depth: Depth { times_logged(depth, name, wells) <= 1 }
}

// The number of beds that cover a depth, in all of the wells of one name.
spec fn times_logged(depth: Depth, name: Text, wells: [Well]) -> Int {
  wells.sum(well => {
    if well.name == name { well.beds.count(bed => bed.top <= depth < bed.base) } else { 0 }
  })
}

spec fn has_no_repeats(scheme: [Text]) -> Bool {
  every at, name in scheme {
    every earlier in 0..at { scheme[earlier] != name }
  }
}

// Whether an analysis counts the changes between the beds that are thick enough, each in its own
// cell, and nothing else, and says how many beds were too thin.
spec fn counts_thick_beds(
  analysis: Analysis,
  gaps: chain.Gaps,
  wells: [Well],
  scheme: [Text],
  lookup: readonly fn(Str) -> Meaning,
  minimum: Depth,
) -> Bool {
  analysis.beds_left_out == thin_beds(wells, scheme, lookup, minimum)
    and analysis.total
      == thick_changes(wells, false, :whole, scheme, lookup, minimum) + analysis.across_gaps
    and analysis.across_gaps
      == (if gaps is :bridged {
        thick_changes(wells, true, :whole, scheme, lookup, minimum)
      } else {
        0
      })
    and every from, row in analysis.observed {
      every to, count in row {
        count
          == thick_changes(wells, false, :cell(from, to), scheme, lookup, minimum)
            + if gaps is :bridged {
              thick_changes(wells, true, :cell(from, to), scheme, lookup, minimum)
            } else {
              0
            }
      }
    }
}

// The number of recovered beds that are thinner than the minimum.
spec fn thin_beds(
  wells: [Well],
  scheme: [Text],
  lookup: readonly fn(Str) -> Meaning,
  minimum: Depth,
) -> Int {
  wells.sum(well => thin.thin_count(logs.recovered(well.beds, scheme, lookup), minimum))
}

// The number of changes of facies between the other beds, either across lost core or not.
spec fn thick_changes(
  wells: [Well],
  spans_gap: Bool,
  region: Region,
  scheme: [Text],
  lookup: readonly fn(Str) -> Meaning,
  minimum: Depth,
) -> Int {
  wells.sum(
    well => thin.changes(logs.recovered(well.beds, scheme, lookup), minimum, spans_gap, region)
  )
}

// The number of changes of facies within the wells' recovered stretches.
spec fn changes(
  wells: [Well],
  region: Region,
  scheme: [Text],
  lookup: readonly fn(Str) -> Meaning,
) -> Int {
  wells.sum(well => logs.logged_changes(well.beds, region, scheme, lookup))
}

// Whether each cell counts its own changes within recovered stretches, and nothing else.
spec fn has_only_changes(
  observed: [List<Int>],
  wells: [Well],
  scheme: [Text],
  lookup: readonly fn(Str) -> Meaning,
) -> Bool {
  every from, row in observed {
    every to, count in row { count == changes(wells, :cell(from, to), scheme, lookup) }
  }
}

// The number of changes of facies across the wells' lost core.
spec fn gap_changes(
  wells: [Well],
  region: Region,
  scheme: [Text],
  lookup: readonly fn(Str) -> Meaning,
) -> Int {
  wells.sum(well => logs.logged_gap_changes(well.beds, region, scheme, lookup))
}

// Whether each cell counts its own changes, within stretches and across gaps, and nothing else.
spec fn has_gap_changes_too(
  observed: [List<Int>],
  wells: [Well],
  scheme: [Text],
  lookup: readonly fn(Str) -> Meaning,
) -> Bool {
  every from, row in observed {
    every to, count in row {
      count
        == changes(wells, :cell(from, to), scheme, lookup)
          + gap_changes(wells, :cell(from, to), scheme, lookup)
    }
  }
}

spec fn shows_contact(well: Well, from: Str, to: Str, lookup: readonly fn(Str) -> Meaning) -> Bool {
  any below in well.beds {
    any above in well.beds {
      below.top == above.base
        and lookup(below.code) is :facies(lower)
        and lower == from
        and lookup(above.code) is :facies(upper)
        and upper == to
    }
  }
}

// Whether a bed of one facies lies anywhere above a bed of the other.
spec fn shows_order(well: Well, from: Str, to: Str, lookup: readonly fn(Str) -> Meaning) -> Bool {
  any below in well.beds {
    any above in well.beds {
      above.base <= below.top
        and lookup(below.code) is :facies(lower)
        and lower == from
        and lookup(above.code) is :facies(upper)
        and upper == to
    }
  }
}
