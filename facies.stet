// Builds embedded Markov transition matrices from logged facies successions, and tests them for
// order.
//
// These are the two kinds of analysis. The rules that their claims name are in rules.stet.

pub module

// This covers the modules below too, but not the caller's lookup.
//
// Importers prove it again, and can fail to where our own proof passes. Two rules prevent that.
// - A `proved require` can't call ordinary code, even Int.max_value() (test/no_panic.sh).
// - If a function is called from a closure, and only claims can prove its guards, it has to be
//   private and inline (test/wrapped.sh).
must not panic

part analysis, order, pipeline, rules, succession, proofs/facies

import ./chain
import ./chance
import ./lists { is_square }
import ./logs { Region }
import ./lost_core { Contact, Gaps }
import ./namesakes
import ./probability
import ./tails
import ./thin

pub type Depth = logs.Depth
pub type Bed = logs.Bed
pub type Well = logs.Well
pub type Meaning = logs.Meaning
pub type BadLog = logs.BadLog
pub type Reason = logs.Reason

// The scheme lists this facies twice, so its transitions would have no one row.
pub data RepeatedFacies { name: Text }

RepeatedFacies is Shown {
  fn text(self) -> Text { "the facies scheme lists \"{@name}\" twice" }
}

// How thick a bed has to be to count, in the logs' own unit. It's checked when it's made, and not
// by an analysis, so a caller who gives none never has to handle NegativeMinimum.
pub type MinThickness { pub readonly value: Depth }
  claim @value >= 0

pub fn MinThickness.new(value: Depth) -> MinThickness fails NegativeMinimum {
  claim if value >= 0 { succeeds and result.value == value } else { fails }
  claim if fails NegativeMinimum(refused) { refused.minimum == value }

  if value < 0 { fail NegativeMinimum { minimum: value } }
  MinThickness { value }
}

const no_minimum = MinThickness { value: 0 }

pub data NegativeMinimum { minimum: Depth }

NegativeMinimum is Shown {
  fn text(self) -> Text {
    "the minimum thickness is {@minimum.text().without_trailing_zeros()}, but can't be negative"
  }
}

// Counts the upward transitions in all of the wells together. Lost core breaks the chain.
//
// The scheme lists the study's facies, and the lookup says what each of the logger's codes means.
// Wells of one name may not overlap, and each is still its own chain.
//
// A bed that's thinner than the minimum is left out, and its neighbours are taken to touch.
// Touching beds of one facies in one core are measured together. Lost core is never left out,
// however thin.
pub fn analyze(
  wells: [Well],
  scheme: [Text],
  lookup: readonly fn(Str) -> Meaning,
  minimum: MinThickness = no_minimum,
) -> Analysis fails RepeatedFacies | BadLog {
  claim succeeds == is_sound_study(wells, scheme, lookup)
  claim if fails RepeatedFacies(repeated) { scheme.count_of(repeated.name) > 1 }
  claim if fails BadLog(problem) { is_problem_in(problem, wells, scheme, lookup) }
  claim if succeeds { logs_each_depth_once(wells) }
  claim if succeeds { result.facies == scheme and result.across_gaps == 0 }
  claim if succeeds {
    counts_thick_beds(result, :broken, wells, scheme, lookup, minimum.value)
  }

  claim if succeeds {
    rests_on_thick_beds(result.observed, :broken, wells, scheme, lookup, minimum.value)
  }

  claim if succeeds and minimum.value == 0 {
    counts_every_bed(result, :broken, wells, scheme, lookup)
  }

  claim if succeeds and minimum.value == 0 {
    rests_on_logged_beds(result.observed, :broken, wells, scheme, lookup)
  }

  proof other_rules_follow(:broken, wells, scheme, lookup, minimum.value)
  analyze_with(:broken, wells, scheme, lookup, minimum.value)
}

// Like analyze, but lost core doesn't break the chain. If the beds on either side of it differ in
// facies, that's a transition, which across_gaps counts too. They're still measured apart.
pub restricted fn analyze_across_gaps(
  wells: [Well],
  scheme: [Text],
  lookup: readonly fn(Str) -> Meaning,
  minimum: MinThickness = no_minimum,
) -> Analysis fails RepeatedFacies | BadLog {
  weakens "A transition across lost core was never seen, and the missing beds may be of any facies."

  claim succeeds == is_sound_study(wells, scheme, lookup)
  claim if fails RepeatedFacies(repeated) { scheme.count_of(repeated.name) > 1 }
  claim if fails BadLog(problem) { is_problem_in(problem, wells, scheme, lookup) }
  claim if succeeds { logs_each_depth_once(wells) }
  claim if succeeds { result.facies == scheme }
  claim if succeeds {
    counts_thick_beds(result, :bridged, wells, scheme, lookup, minimum.value)
  }

  claim if succeeds {
    rests_on_thick_beds(result.observed, :bridged, wells, scheme, lookup, minimum.value)
  }

  claim if succeeds and minimum.value == 0 {
    counts_every_bed(result, :bridged, wells, scheme, lookup)
  }

  claim if succeeds and minimum.value == 0 {
    rests_on_logged_beds(result.observed, :bridged, wells, scheme, lookup)
  }

  proof other_rules_follow(:bridged, wells, scheme, lookup, minimum.value)
  analyze_with(:bridged, wells, scheme, lookup, minimum.value)
}
