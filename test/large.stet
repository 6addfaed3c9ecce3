// Runs a million beds of a hundred facies through both analyses, in a shuffled order, and
// through the test for order.
import facies { Analysis, Bed, Depth, Meaning, OrderTest, Well }
import random

const facies_count = 100
const bed_count = 1_000_000

fn meaning_of(code: Str) -> Meaning {
  if code == "lost" { :lost_core } else { :facies(code) }
}

// The facies follow one another in a cycle, and one bed in a thousand is lost.
fn deep_well(scheme: [Text]) -> Well {
  var beds = List.filled_by(bed_count, at => {
    code = if at % 1000 == 500 { "lost" } else { scheme[at % facies_count] }
    Bed { top: Depth(bed_count - at - 1), base: Depth(bed_count - at), code }
  })

  var rng = random.new(1)
  rng.shuffle(edit beds)
  Well { name: "deep", beds }
}

// Every cell is near its expected count, which is where a tail probability has the most terms.
fn random_well(scheme: [Text]) -> Well {
  var rng = random.new(2)
  beds = List.filled_by(bed_count, at => Bed {
    top: Depth(at),
    base: Depth(at + 1),
    code: scheme[rng.below(facies_count)],
  })

  Well { name: "random", beds }
}

fn timed_test(analysis: Analysis) -> OrderTest {
  start = Clock.monotonic()
  order = facies.test_order(analysis, 0.01)
  taken = Clock.monotonic() - start
  if taken > 1s { panic("the test for order took {taken}") }
  if order.degrees_of_freedom != 9701 { panic("{order.degrees_of_freedom} degrees of freedom") }
  order
}

fn main() {
  scheme = List.filled_by(facies_count, at => "F{at}")
  wells = [deep_well(scheme)]

  // Each of the thousand lost beds takes two transitions with it, and the option puts one back.
  broken = facies.analyze(wells, scheme, meaning_of)
  if broken.total != bed_count - 1 - 2000 { panic("counted {broken.total}") }
  bridged = facies.analyze_across_gaps(wells, scheme, meaning_of)
  if bridged.across_gaps != 1000 or bridged.total != broken.total + 1000 {
    panic("counted {bridged.across_gaps} of {bridged.total} across gaps")
  }

  for at, row in broken.differences {
    if not (row.sum().abs() <= 1e-6) { panic("chance changed the total of row {at}") }
    column = broken.differences.sum(each => each[at])
    if not (column.abs() <= 1e-6) { panic("chance changed the total of column {at}") }
  }

  cycle = facies.typical_succession(timed_test(broken), "F0")
  if cycle.facies != scheme or cycle.returns_to != "F0" { panic("the succession is {cycle}") }
  noise = timed_test(facies.analyze([random_well(scheme)], scheme, meaning_of))
  if noise.verdict is not :not_shown { panic("noise is {noise.verdict}, at {noise.p_value}") }
}
