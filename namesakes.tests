// Tries wells that share a name as a caller would.
import ./facies
import ./fixtures {
  analysis_of, bed, deepest, either_analysis, lookup, named_apart, refusal_of, shallowest,
  short_scheme, well,
}
import ./lost_core { Gaps }

const lower_core: List<Bed> = [bed(13, 14, "S"), bed(12, 13, "M")]
const upper_core: List<Bed> = [bed(11, 12, "C"), bed(10, 11, "S")]

test "a log that shows no order is refused if it's given twice" {
  log = well(lower_core + upper_core)
  once = either_analysis([log])
  order = facies.test_order(once, 0.05)
  expect once.total == 3 and order.verdict is :not_shown and order.p_value.to_fixed(4) == "0.0833"
  expect either_analysis([log, log]) fails BadLog { well: "A-1", reason: :overlaps(_), .. }
}

test "wells whose names differ at all are never compared" {
  log = well(lower_core + upper_core)
  analysis = either_analysis([log, Well { ..log, name: each("A-2", "a-1", "A-1 ", "") }])
  expect analysis.observed == [[0, 2, 0], [0, 0, 2], [2, 0, 0]]

  order = facies.test_order(analysis, 0.05)
  expect order.verdict is :ordered and order.p_value.to_fixed(4) == "0.0143"
}

test "two cores of one well may touch, and each is its own chain" {
  analysis = either_analysis([well(lower_core), well(upper_core)])
  expect analysis.observed == [[0, 1, 0], [0, 0, 0], [1, 0, 0]]
  expect analysis.total == 2 and analysis.across_gaps == 0
}

test "a bed that's split between two cores is measured in each by itself" {
  gaps = each(Gaps.all)
  lower: List<Bed> = [bed(12.03, 13, "S"), bed(12, 12.03, "M")]
  upper: List<Bed> = [bed(11.97, 12, "M"), bed(11, 11.97, "C")]
  split = analysis_of([well(lower), well(upper)], gaps, 0.05)
  expect split.total == 0 and split.beds_left_out == 2

  whole = analysis_of([well(lower + upper)], gaps, 0.05)
  expect whole.observed == [[0, 1, 0], [0, 0, 1], [0, 0, 0]] and whole.beds_left_out == 0
}

test "the depths between two cores aren't lost core that can be counted across" {
  higher_core: List<Bed> = [bed(9, 10, "C"), bed(8, 9, "S")]
  apart = either_analysis([well(lower_core), well(higher_core)])
  expect apart.observed == [[0, 1, 0], [0, 0, 0], [1, 0, 0]] and apart.across_gaps == 0

  whole = [well(lower_core + higher_core)]
  expect analysis_of(whole, :broken) == apart
  bridged = analysis_of(whole, :bridged)
  expect bridged.observed == [[0, 1, 0], [0, 0, 1], [1, 0, 0]] and bridged.across_gaps == 1
}

test "an overlap above the datum is refused and named" {
  expect refusal_of([well([bed(-3, -1.5, "sand")]), well([bed(-1.75, 0, "mud")])])
    == `in well A-1, bed "sand" from -3 to -1.5 overlaps bed "mud" from -1.75 to 0`
}

test "the least overlap is refused and named, however the wells are listed" {
  wells = [
    well(lower_core),
    Well { name: "B-2", beds: lower_core + upper_core },
    well([bed(11, 12.000001, "C"), bed(10, 11, "S")]),
  ]

  expect refusal_of(each(wells, wells.reversed()))
    == `in well A-1, bed "C" from 11 to 12.000001 overlaps bed "M" from 12 to 13`
}

test "a thin bed or logged lost core can't overlap another core of its well" {
  code = each("M", "-")
  expect refusal_of([well([bed(10, 12, "S")]), well([bed(11, 11.01, code)])], 0.05)
    == "in well A-1, bed \"S\" from 10 to 12 overlaps bed \"{code}\" from 11 to 11.01"
}

test "one core may fill the depths that another didn't log" {
  wells = [well([bed(13, 14, "S"), bed(10, 11, "M")]), well([bed(11, 13, "C")])]
  expect facies.analyze(wells, short_scheme, lookup).total == 0
  expect facies.analyze_across_gaps(wells, short_scheme, lookup).observed
    == [[0, 1, 0], [0, 0, 0], [0, 0, 0]]
}

test "a problem within a well is reported before an overlap between two" {
  wells = [well(lower_core), well(lower_core), well([bed(1, 2, "?")])]
  expect either_analysis(wells) fails BadLog { reason: :unknown_code, .. }
}

test "many cores of one well may reach the furthest depths" {
  wells = [well([bed(1000, deepest, "S")]), well([]), well([bed(shallowest, -1000, "M")])]
    + List.filled_by(2000, at => well([bed(Depth(999 - at), Depth(1000 - at), "C")]))
  expect either_analysis(wells).total == 0

  extra = each(bed(shallowest, shallowest + 1, "-"), bed(deepest - 1, deepest, "-"))
  expect either_analysis(wells + [well([extra])]) fails BadLog { reason: :overlaps(_), .. }
}

// A bed to add to one of six wells, which have three names between them.
data Entry { place: Place, top: Top, thickness: Thickness, code: Code }

type Place = Int where 0 <= it < 6
type Top = Int where -10 <= it <= 10
type Thickness = Int where 1 <= it <= 4
type Code = Int where 0 <= it < 4

fn beds_under(name: Str, wells: [Well]) -> List<Bed> {
  wells.filter(well => well.name == name).flat_map(well => well.beds)
}

fn share_a_depth(a: Bed, b: Bed) -> Bool {
  for units in a.top.units..a.base.units {
    if b.top.units <= units < b.base.units { return true }
  }

  false
}

// Each bed that's refused is taken out again, so the wells fill up and their cores interleave.
test "a study is refused just when it logs a depth twice under one name" (entries: List<Entry>) {
  minimum = each<Depth>(0, 0.000002)
  gaps = each(Gaps.all)
  var wells =
    List.filled_by(6, at => Well { name: ["A-1", "A-1", "a-1", "A-1", "B", "B"][at], beds: [] })
  for entry in entries {
    name = wells[entry.place].name
    top = Depth.units(entry.top)
    new = bed(top, top + Depth.units(entry.thickness), ["S", "M", "C", "-"][entry.code])
    clashes = beds_under(name, wells).filter(other => share_a_depth(new, other))
    wells[entry.place].beds.push(new)
    if clashes.is_empty() {
      expect analysis_of(wells, gaps, minimum) == analysis_of(named_apart(wells), gaps, minimum)
    } else {
      expect analysis_of(wells, gaps, minimum) fails BadLog {
        well: named,
        bed: one,
        reason: :overlaps(other),
      }
        and named == name
        and ((one == new and clashes.has(other)) or (other == new and clashes.has(one)))
      _ = wells[entry.place].beds.pop()
    }
  }
}
