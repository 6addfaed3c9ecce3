// Runs a million beds of a hundred facies through both analyses, in a shuffled order.
import facies { Bed, Depth, Meaning, Well }
import random

const facies_count = 100
const bed_count = 1_000_000

fn meaning_of(code: Str) -> Meaning {
  if code == "lost" { :lost_core } else { :facies(code) }
}

// The facies follow one another in a cycle, and one bed in a thousand is lost.
fn deep_well(scheme: [Text]) -> Well {
  var beds = List.filled_by(bed_count, at => {
    code = if at % 1000 == 500 { "lost" } else { scheme[at % facies_count] }
    Bed { top: Depth(bed_count - at - 1), base: Depth(bed_count - at), code }
  })

  var rng = random.new(1)
  rng.shuffle(edit beds)
  Well { name: "deep", beds }
}

fn main() {
  scheme = List.filled_by(facies_count, at => "F{at}")
  wells = [deep_well(scheme)]

  // Each of the thousand lost beds takes two transitions with it, and the option puts one back.
  broken = facies.analyze(wells, scheme, meaning_of)
  if broken.total != bed_count - 1 - 2000 { panic("counted {broken.total}") }
  bridged = facies.analyze_across_gaps(wells, scheme, meaning_of)
  if bridged.across_gaps != 1000 or bridged.total != broken.total + 1000 {
    panic("counted {bridged.across_gaps} of {bridged.total} across gaps")
  }

  for at, row in broken.differences {
    if not (row.sum().abs() <= 1e-6) { panic("chance changed the total of row {at}") }
    column = broken.differences.sum(each => each[at])
    if not (column.abs() <= 1e-6) { panic("chance changed the total of column {at}") }
  }
}
