// Tries a minimum thickness as a caller would, beginning with the owner's cases.
import ./facies { Analysis, BadLog, Bed, Depth, Meaning, MinThickness, NegativeMinimum, Well }
import ./fixtures { bed, named_apart, well }

const scheme: List<Text> = ["sand", "mud", "coal"]
const no_counts: List<List<Int>> = [[0, 0, 0], [0, 0, 0], [0, 0, 0]]

fn lookup(code: Str) -> Meaning {
  match code {
    "St" | "Sr" => :facies("sand")
    "Fm" | "Fl" => :facies("mud")
    "C" => :facies("coal")
    "NR" => :lost_core
    else => :unknown
  }
}

// Reads codes and thicknesses from the base up, as in "St 1, Fm 0.02". A ? wasn't logged.
fn logged(intervals: Str) -> Well {
  var beds = List<Bed>(), base = Depth(100)
  for interval in intervals.split(',') {
    [code, thickness] = interval.words().list() else panic("an interval has two words")
    top = base - (Depth.read(thickness) else panic("a thickness is a number"))
    if code != "?" { beds.push(bed(top, base, code)) }
    base = top
  }

  well(beds)
}

fn analyzed(intervals: Str, minimum: Depth) -> Analysis {
  facies.analyze([logged(intervals)], scheme, lookup, MinThickness(minimum))
}

fn across_gaps(intervals: Str, minimum: Depth) -> Analysis {
  facies.analyze_across_gaps([logged(intervals)], scheme, lookup, MinThickness(minimum))
}

test "drapes in a sand are left out, but only if there's a minimum" {
  log = "St 1, Fm 0.02, St 0.8, Fm 0.01, Sr 0.5, Fm 2, C 0.3"
  plain = facies.analyze([logged(log)], scheme, lookup)
  expect plain.observed == [[0, 3, 0], [2, 0, 1], [0, 0, 0]] and plain.beds_left_out == 0
  expect analyzed(log, 0) == plain

  analysis = analyzed(log, 0.05)
  expect analysis.observed == [[0, 1, 0], [0, 0, 1], [0, 0, 0]]
  expect analysis.total == 2 and analysis.beds_left_out == 2
}

test "a thin bed's neighbours touch, with no gap between them" {
  log = "St 1, Fm 0.03, C 0.4"
  analysis = each(analyzed(log, 0.05), across_gaps(log, 0.05))
  expect analysis.observed == [[0, 0, 1], [0, 0, 0], [0, 0, 0]]
  expect analysis.beds_left_out == 1 and analysis.across_gaps == 0
}

test "thin beds in a row all go, and don't add up once what's between them has" {
  analysis = analyzed("St 1, Fm 0.03, C 0.04, Fl 0.03, Sr 1", 0.05)
  expect analysis.observed == no_counts and analysis.beds_left_out == 3
}

test "exactly the minimum is thick enough" {
  wells = [well([bed(10.3, 11.3, "St"), bed(10.2, 10.3, "Fm"), bed(9.2, 10.2, "St")])]
  exact = facies.analyze(wells, scheme, lookup, MinThickness(0.1))
  expect exact.observed == [[0, 1, 0], [1, 0, 0], [0, 0, 0]] and exact.beds_left_out == 0

  above = facies.analyze(wells, scheme, lookup, MinThickness(0.100001))
  expect above.observed == no_counts and above.beds_left_out == 1
}

test "touching beds of one facies are measured together" {
  kept = analyzed("St 1, Fm 0.03, Fl 0.02, C 1", 0.05)
  expect kept.observed == [[0, 1, 0], [0, 0, 1], [0, 0, 0]] and kept.beds_left_out == 0

  gone = analyzed("St 1, Fm 0.03, Fl 0.02, C 1", 0.06)
  expect gone.observed == [[0, 0, 1], [0, 0, 0], [0, 0, 0]] and gone.beds_left_out == 2

  cap = analyzed("St 1, Sr 0.01, Fm 1", 0.05)
  expect cap.observed == [[0, 1, 0], [0, 0, 0], [0, 0, 0]] and cap.beds_left_out == 0
}

test "thin beds go from the ends of wells, even if that leaves nothing" {
  wells = named_apart([logged("C 0.01, St 1, Fm 0.03"), logged("Fm 0.03, C 1, St 1")])
  ends = facies.analyze(wells, scheme, lookup, MinThickness(0.05))
  expect ends.observed == [[0, 0, 0], [0, 0, 0], [1, 0, 0]] and ends.beds_left_out == 3

  empty = facies.analyze(wells, scheme, lookup, MinThickness(5))
  expect empty.observed == no_counts and empty.beds_left_out == 6
  matrix =
    each(empty.expected, empty.probabilities, empty.differences, empty.probability_differences)
  expect matrix == List.filled(3, List.filled(3, 0.0))
  expect facies.test_order(empty, 0.05).verdict is :untestable
}

test "both kinds of analysis take a minimum" {
  log = "St 1, Fm 0.02, C 0.5, NR 3, Fm 1, St 1"
  broken = analyzed(log, 0.05)
  expect broken.observed == [[0, 0, 1], [1, 0, 0], [0, 0, 0]] and broken.beds_left_out == 1

  bridged = across_gaps(log, 0.05)
  expect bridged.observed == [[0, 0, 1], [1, 0, 0], [0, 1, 0]] and bridged.beds_left_out == 1
  expect bridged.total == 3 and bridged.across_gaps == 1
}

test "a cycle shows once its drapes are left out" {
  log = List.filled(10, "St 0.5, Fm 0.01, Sr 0.5, Fm 1, C 1").join(", ")
  expect facies.analyze([logged(log)], scheme, lookup).observed
    == [[0, 20, 0], [10, 0, 10], [9, 0, 0]]

  analysis = analyzed(log, 0.05)
  expect analysis.observed == [[0, 10, 0], [0, 0, 10], [9, 0, 0]] and analysis.beds_left_out == 10

  order = facies.test_order(analysis, 0.05)
  expect order.chi_square.to_fixed(3) == "29.004" and order.degrees_of_freedom == 1
  succession = facies.typical_succession(order, "sand")
  expect succession.facies == scheme and succession.returns_to == "sand"
}

test "a negative minimum is refused and named, before there are any wells" {
  expect MinThickness(-0.01) fails NegativeMinimum { minimum: -0.01 }
  expect MinThickness(-0.000001) fails NegativeMinimum { minimum: -0.000001 }
  expect "{NegativeMinimum { minimum: -0.01 }}"
    == "the minimum thickness is -0.01, but can't be negative"
}

test "a thin bed is checked like any other" {
  minimum = each<Depth>(0, 0.05)
  expect analyzed("St 1, Xx 0.01, Fm 1", minimum) fails BadLog {
    bed: Bed { code: "Xx", .. },
    reason: :unknown_code,
    ..,
  }

  wells = [well([bed(1, 2, "St"), bed(1.5, 1.51, "Fm")])]
  expect facies.analyze(wells, scheme, lookup, MinThickness(minimum)) fails BadLog {
    reason: :overlaps(_),
    ..,
  }
}

test "lost core is still a gap when it's thinner than the minimum" {
  log = "St 1, {each("NR", "?")} 0.01, C 1"
  broken = analyzed(log, 0.05)
  expect broken.observed == no_counts and broken.beds_left_out == 0

  bridged = across_gaps(log, 0.05)
  expect bridged.observed == [[0, 0, 1], [0, 0, 0], [0, 0, 0]]
  expect bridged.across_gaps == 1 and bridged.beds_left_out == 0
}

test "depths that don't quite meet give no transitions and no failure, even with a minimum" {
  minimum = MinThickness(each<Depth>(0, 0.05))
  apart = [well([bed(10.00, 10.99, "Fm"), bed(11.00, 11.99, "St")])]
  expect facies.analyze(apart, scheme, lookup, minimum).observed == no_counts

  meeting = [well([bed(10.00, 11.00, "Fm"), bed(11.00, 12.00, "St")])]
  expect facies.analyze(meeting, scheme, lookup, minimum).observed
    == [[0, 1, 0], [0, 0, 0], [0, 0, 0]]
}

test "leaving out a bed beside lost core doesn't close the gap" {
  between = each("Fm 0.02, NR 0.01", "NR 0.01, Fm 0.02", "NR 1, Fm 0.02, ? 1")
  broken = analyzed("St 1, {between}, C 1", 0.05)
  expect broken.observed == no_counts and broken.beds_left_out == 1

  bridged = across_gaps("St 1, {between}, C 1", 0.05)
  expect bridged.observed == [[0, 0, 1], [0, 0, 0], [0, 0, 0]]
  expect bridged.across_gaps == 1 and bridged.beds_left_out == 1
}

test "beds aren't measured together across a gap, even with the option" {
  analysis = across_gaps("St 1, Fm 0.03, NR 0.01, Fm 0.03, C 1", 0.05)
  expect analysis.observed == [[0, 0, 1], [0, 0, 0], [0, 0, 0]]
  expect analysis.across_gaps == 1 and analysis.beds_left_out == 2
}
