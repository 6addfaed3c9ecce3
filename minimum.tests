// Tries a minimum thickness as a caller would.
import ./facies { BadLog, Bed, Depth, MinThickness, NegativeMinimum, Well }
import ./fixtures { analysis_of, bed, either_analysis, lookup, named_apart, short_scheme, well }
import ./lost_core { Gaps }

const no_counts: List<List<Int>> = [[0, 0, 0], [0, 0, 0], [0, 0, 0]]

// Reads codes and thicknesses from the base up, as in "S 1, M 0.02". No bed covers a "gap".
fn logged(intervals: Str, take base: Depth = 100) -> Well {
  var beds = List<Bed>()
  for interval in intervals.split(',') {
    [code, thickness] = interval.words().list() else panic("an interval has two words")
    top = base - (Depth.read(thickness) else panic("a thickness is a number"))
    if code != "gap" { beds.push(bed(top, base, code)) }
    base = top
  }

  well(beds)
}

test "drapes in a sand are left out, but only if there's a minimum" {
  log = "S 1, M 0.02, S 0.8, M 0.01, X 0.5, M 2, C 0.3"
  plain = facies.analyze([logged(log)], short_scheme, lookup)
  expect plain.observed == [[0, 3, 0], [2, 0, 1], [0, 0, 0]] and plain.beds_left_out == 0
  expect analysis_of([logged(log)], :broken, 0) == plain

  analysis = analysis_of([logged(log)], :broken, 0.05)
  expect analysis.observed == [[0, 1, 0], [0, 0, 1], [0, 0, 0]]
  expect analysis.total == 2 and analysis.beds_left_out == 2
}

test "a thin bed's neighbours touch, with no gap between them" {
  log = "S 1, M 0.03, C 0.4"
  analysis = either_analysis([logged(log)], 0.05)
  expect analysis.observed == [[0, 0, 1], [0, 0, 0], [0, 0, 0]]
  expect analysis.beds_left_out == 1 and analysis.across_gaps == 0
}

test "thin beds in a row all go, and don't add up once what's between them has" {
  analysis = analysis_of([logged("S 1, M 0.03, C 0.04, F 0.03, X 1")], :broken, 0.05)
  expect analysis.observed == no_counts and analysis.beds_left_out == 3
}

// Sand, then a hundred laminae that have these codes by turns, then coal.
fn laminated(lowest: Str, next: Str) -> Well {
  logged("S 1, {"{lowest} 0.02, {next} 0.02, ".repeat(50)}C 1", base: 14)
}

test "a thick unit of laminae is left out whole, unless it has a facies of its own" {
  gaps = each(Gaps.all)
  lost = analysis_of([laminated("M", "S")], gaps, 0.05)
  expect lost.observed == [[0, 0, 1], [0, 0, 0], [0, 0, 0]] and lost.beds_left_out == 100

  kept = analysis_of([laminated("Hm", "Hs")], gaps, 0.05, short_scheme + ["heterolithic"])
  expect kept.observed == [[0, 0, 0, 1], [0, 0, 0, 0], [0, 0, 0, 0], [0, 0, 1, 0]]
  expect kept.beds_left_out == 0
}

test "exactly the minimum is thick enough" {
  wells = [well([bed(10.3, 11.3, "S"), bed(10.2, 10.3, "M"), bed(9.2, 10.2, "S")])]
  exact = facies.analyze(wells, short_scheme, lookup, MinThickness(0.1))
  expect exact.observed == [[0, 1, 0], [1, 0, 0], [0, 0, 0]] and exact.beds_left_out == 0

  above = facies.analyze(wells, short_scheme, lookup, MinThickness(0.100001))
  expect above.observed == no_counts and above.beds_left_out == 1
}

test "touching beds of one facies are measured together" {
  kept = analysis_of([logged("S 1, M 0.03, F 0.02, C 1")], :broken, 0.05)
  expect kept.observed == [[0, 1, 0], [0, 0, 1], [0, 0, 0]] and kept.beds_left_out == 0

  gone = analysis_of([logged("S 1, M 0.03, F 0.02, C 1")], :broken, 0.06)
  expect gone.observed == [[0, 0, 1], [0, 0, 0], [0, 0, 0]] and gone.beds_left_out == 2

  cap = analysis_of([logged("S 1, X 0.01, M 1")], :broken, 0.05)
  expect cap.observed == [[0, 1, 0], [0, 0, 0], [0, 0, 0]] and cap.beds_left_out == 0
}

test "thin beds go from the ends of wells, even if that leaves nothing" {
  wells = named_apart([logged("C 0.01, S 1, M 0.03"), logged("M 0.03, C 1, S 1")])
  ends = facies.analyze(wells, short_scheme, lookup, MinThickness(0.05))
  expect ends.observed == [[0, 0, 0], [0, 0, 0], [1, 0, 0]] and ends.beds_left_out == 3

  empty = facies.analyze(wells, short_scheme, lookup, MinThickness(5))
  expect empty.observed == no_counts and empty.beds_left_out == 6
  matrix =
    each(empty.expected, empty.probabilities, empty.differences, empty.probability_differences)
  expect matrix == List.filled(3, List.filled(3, 0.0))
  expect facies.test_order(empty, 0.05).verdict is :untestable
}

test "both kinds of analysis take a minimum" {
  log = "S 1, M 0.02, C 0.5, - 3, M 1, S 1"
  broken = analysis_of([logged(log)], :broken, 0.05)
  expect broken.observed == [[0, 0, 1], [1, 0, 0], [0, 0, 0]] and broken.beds_left_out == 1

  bridged = analysis_of([logged(log)], :bridged, 0.05)
  expect bridged.observed == [[0, 0, 1], [1, 0, 0], [0, 1, 0]] and bridged.beds_left_out == 1
  expect bridged.total == 3 and bridged.across_gaps == 1
}

test "a cycle shows once its drapes are left out" {
  log = List.filled(10, "S 0.5, M 0.01, X 0.5, M 1, C 1").join(", ")
  expect facies.analyze([logged(log)], short_scheme, lookup).observed
    == [[0, 20, 0], [10, 0, 10], [9, 0, 0]]

  analysis = analysis_of([logged(log)], :broken, 0.05)
  expect analysis.observed == [[0, 10, 0], [0, 0, 10], [9, 0, 0]] and analysis.beds_left_out == 10

  order = facies.test_order(analysis, 0.05)
  expect order.chi_square.to_fixed(3) == "29.004" and order.degrees_of_freedom == 1
  succession = facies.typical_succession(order, "sand")
  expect succession.facies == short_scheme and succession.returns_to == "sand"
}

test "a negative minimum is refused and named, before there are any wells" {
  expect MinThickness(-0.01) fails NegativeMinimum { minimum: -0.01 }
  expect MinThickness(-0.000001) fails NegativeMinimum { minimum: -0.000001 }
  expect "{NegativeMinimum { minimum: -0.01 }}"
    == "the minimum thickness is -0.01, but can't be negative"
}

test "a thin bed is checked like any other" {
  minimum = each<Depth>(0, 0.05)
  expect analysis_of([logged("S 1, Xx 0.01, M 1")], :broken, minimum) fails BadLog {
    bed: Bed { code: "Xx", .. },
    reason: :unknown_code,
    ..,
  }

  wells = [well([bed(1, 2, "S"), bed(1.5, 1.51, "M")])]
  expect facies.analyze(wells, short_scheme, lookup, MinThickness(minimum)) fails BadLog {
    reason: :overlaps(_),
    ..,
  }
}

test "lost core is still a gap when it's thinner than the minimum" {
  log = "S 1, {each("-", "gap")} 0.01, C 1"
  broken = analysis_of([logged(log)], :broken, 0.05)
  expect broken.observed == no_counts and broken.beds_left_out == 0

  bridged = analysis_of([logged(log)], :bridged, 0.05)
  expect bridged.observed == [[0, 0, 1], [0, 0, 0], [0, 0, 0]]
  expect bridged.across_gaps == 1 and bridged.beds_left_out == 0
}

test "depths that don't quite meet give no transitions and no failure, even with a minimum" {
  minimum = MinThickness(each<Depth>(0, 0.05))
  apart = [well([bed(10.00, 10.99, "M"), bed(11.00, 11.99, "S")])]
  expect facies.analyze(apart, short_scheme, lookup, minimum).observed == no_counts

  meeting = [well([bed(10.00, 11.00, "M"), bed(11.00, 12.00, "S")])]
  expect facies.analyze(meeting, short_scheme, lookup, minimum).observed
    == [[0, 1, 0], [0, 0, 0], [0, 0, 0]]
}

test "leaving out a bed beside lost core doesn't close the gap" {
  between = each("M 0.02, - 0.01", "- 0.01, M 0.02", "- 1, M 0.02, gap 1")
  broken = analysis_of([logged("S 1, {between}, C 1")], :broken, 0.05)
  expect broken.observed == no_counts and broken.beds_left_out == 1

  bridged = analysis_of([logged("S 1, {between}, C 1")], :bridged, 0.05)
  expect bridged.observed == [[0, 0, 1], [0, 0, 0], [0, 0, 0]]
  expect bridged.across_gaps == 1 and bridged.beds_left_out == 1
}

test "beds aren't measured together across a gap, even with the option" {
  analysis = analysis_of([logged("S 1, M 0.03, - 0.01, M 0.03, C 1")], :bridged, 0.05)
  expect analysis.observed == [[0, 0, 1], [0, 0, 0], [0, 0, 0]]
  expect analysis.across_gaps == 1 and analysis.beds_left_out == 2
}
