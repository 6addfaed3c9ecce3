// Runs a million beds of a hundred facies through both analyses, in a shuffled order, with and
// without a minimum thickness, and through the test for order. Then it splits as many beds among
// 250,000 wells, which share names or don't.
import facies { Analysis, Bed, Depth, Meaning, MinThickness, OrderTest, Well }
import random

const facies_count = 100
const bed_count = 1_000_000

fn meaning_of(code: Str) -> Meaning {
  if code == "lost" { :lost_core } else { :facies(code) }
}

// The facies follow one another in a cycle, and one bed in a thousand is lost.
fn deep_well(scheme: [Text]) -> Well {
  var beds = List.filled_by(bed_count, at => {
    code = if at % 1000 == 500 { "lost" } else { scheme[at % facies_count] }
    Bed { top: Depth(bed_count - at - 1), base: Depth(bed_count - at), code }
  })

  var rng = random.new(1)
  rng.shuffle(edit beds)
  Well { name: "deep", beds }
}

// Every cell is near its expected count, which is where a tail probability has the most terms.
fn random_well(scheme: [Text]) -> Well {
  var rng = random.new(2)
  beds = List.filled_by(bed_count, at => Bed {
    top: Depth(at),
    base: Depth(at + 1),
    code: scheme[rng.below(facies_count)],
  })

  Well { name: "random", beds }
}

// Every other bed is a drape, and the beds between them follow one another in a cycle.
fn draped_well(scheme: [Text]) -> Well {
  beds = List.filled_by(bed_count, at => {
    base = Depth(bed_count - at / 2)
    if at % 2 == 0 {
      Bed { top: base - 0.99, base, code: scheme[at / 2 % facies_count] }
    } else {
      Bed { top: base - 1, base: base - 0.99, code: scheme[(at / 2 + 50) % facies_count] }
    }
  })

  Well { name: "draped", beds }
}

// Every bed is thin, but they're all of one facies.
fn laminated_well(scheme: [Text]) -> Well {
  beds = List.filled_by(bed_count, at => Bed {
    top: Depth.units(at),
    base: Depth.units(at + 1),
    code: scheme[0],
  })

  Well { name: "laminated", beds }
}

fn check_minimum(well: Well, scheme: [Text], minimum: Depth, total: Int, left_out: Int) {
  wells = [well]
  start = Clock.monotonic()
  _ = facies.analyze(wells, scheme, meaning_of)
  plain = Clock.monotonic() - start
  broken = facies.analyze(wells, scheme, meaning_of, MinThickness(minimum))
  taken = Clock.monotonic() - start - plain

  // This leaves room for a busy machine, but not for measuring a run once for each of its beds.
  if taken > plain * 2 + 1s {
    panic("{well.name} took {taken} with a minimum, and {plain} without")
  }

  bridged = facies.analyze_across_gaps(wells, scheme, meaning_of, MinThickness(minimum))
  for analysis in [broken, bridged] {
    if analysis.total != total or analysis.beds_left_out != left_out {
      panic("{well.name} counted {analysis.total}, and left out {analysis.beds_left_out}")
    }
  }
}

// Wells of four beds, in a shuffled order. They share this many names, and no depths.
fn short_wells(scheme: [Text], names: Int) -> List<Well> {
  var wells = List.filled_by(bed_count / 4, at => Well {
    name: "W-{at % names}",
    beds: List.filled_by(4, bed => Bed {
      top: Depth(4 * at + bed),
      base: Depth(4 * at + bed + 1),
      code: scheme[bed],
    }),
  })

  var rng = random.new(3)
  rng.shuffle(edit wells)
  wells
}

fn check_names(scheme: [Text], names: Int, limit: Duration) {
  var wells = short_wells(scheme, names)
  start = Clock.monotonic()
  total = facies.analyze(wells, scheme, meaning_of).total
  taken = Clock.monotonic() - start
  if total != bed_count / 4 * 3 { panic("wells of {names} names counted {total}") }
  if taken > limit { panic("wells of {names} names took {taken}") }

  wells.push(wells[0])
  _ = facies.analyze_across_gaps(wells, scheme, meaning_of) catch facies.BadLog(problem) {
    if problem.well == wells[0].name and problem.reason is :overlaps(_) { return }
    panic("{problem}")
  }

  panic("a well was counted twice, among wells of {names} names")
}

fn timed_test(analysis: Analysis) -> OrderTest {
  start = Clock.monotonic()
  order = facies.test_order(analysis, 0.01)
  taken = Clock.monotonic() - start
  if taken > 1s { panic("the test for order took {taken}") }
  if order.degrees_of_freedom != 9701 { panic("{order.degrees_of_freedom} degrees of freedom") }
  order
}

fn main() {
  scheme = List.filled_by(facies_count, at => "F{at}")
  wells = [deep_well(scheme)]

  // Each of the thousand lost beds takes two transitions with it, and the option puts one back.
  start = Clock.monotonic()
  broken = facies.analyze(wells, scheme, meaning_of)
  one_well = Clock.monotonic() - start
  if broken.total != bed_count - 1 - 2000 { panic("counted {broken.total}") }
  bridged = facies.analyze_across_gaps(wells, scheme, meaning_of)
  if bridged.across_gaps != 1000 or bridged.total != broken.total + 1000 {
    panic("counted {bridged.across_gaps} of {bridged.total} across gaps")
  }

  for at, row in broken.differences {
    if not (row.sum().abs() <= 1e-6) { panic("chance changed the total of row {at}") }
    column = broken.differences.sum(each => each[at])
    if not (column.abs() <= 1e-6) { panic("chance changed the total of column {at}") }
  }

  cycle = facies.typical_succession(timed_test(broken), "F0")
  if cycle.facies != scheme or cycle.returns_to != "F0" { panic("the succession is {cycle}") }
  noise = timed_test(facies.analyze([random_well(scheme)], scheme, meaning_of))
  if noise.verdict is not :not_shown { panic("noise is {noise.verdict}, at {noise.p_value}") }

  check_minimum(draped_well(scheme), scheme, 0.05, bed_count / 2 - 1, bed_count / 2)
  check_minimum(laminated_well(scheme), scheme, 1, 0, 0)
  check_minimum(laminated_well(scheme), scheme, 1.000001, 0, bed_count)

  // This leaves room for a busy machine, but not for comparing each well with the others.
  for names in [bed_count / 4, bed_count / 8, 500, 1] {
    check_names(scheme, names, one_well * 2 + 1s)
  }
}
