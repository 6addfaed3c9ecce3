import ./fixtures {
  bed, deepest, either_analysis, lookup, named_apart, refusal_of, rounded, scheme, shallowest,
  stacked, well,
}

fn stacked_analysis(columns: [Str]) -> Analysis {
  analyze(named_apart(columns.map(stacked)), scheme, lookup)
}

test "transitions are counted upward" {
  analysis = stacked_analysis(["SZMCSZS"])
  expect analysis.facies == scheme
  expect analysis.observed == [[0, 2, 0, 0], [1, 0, 1, 0], [0, 0, 0, 1], [1, 0, 0, 0]]
  expect analysis.total == 6
}

test "successive beds of one facies are merged, even under different codes" {
  expect stacked_analysis(["SSXSMMMXS"]).observed == stacked_analysis(["SMS"]).observed
  expect stacked_analysis(["SSXSMMMXS"]).total == 2
}

test "lost core breaks the chain, whether or not it was logged" {
  analysis = stacked_analysis([each("SZ MC", "SZ-MC", "-SZ- -MC-")])
  expect analysis.observed == [[0, 1, 0, 0], [0, 0, 0, 0], [0, 0, 0, 1], [0, 0, 0, 0]]
}

test "the thinnest gap breaks the chain" {
  expect analyze([well([bed(1, 2, "M"), bed(2.000001, 3, "S")])], scheme, lookup).total == 0
}

test "wells are pooled, but never joined, even where their depths meet" {
  expect stacked_analysis(["SM", "SM"]).observed[0][2] == 2
  expect analyze([well([bed(2, 3, "S")]), well([bed(1, 2, "M")])], scheme, lookup).total == 0
}

test "a study may have no wells, no beds or no facies" {
  expect stacked_analysis([]).observed == List.filled(4, List.filled(4, 0))
  expect stacked_analysis(["", "S", "--"]).total == 0
  expect analyze([stacked("-")], [], lookup).observed == []
}

test "one bad log refuses the whole study" {
  wells = [stacked("SM"), Well { ..stacked("S?"), name: "B-2" }]
  expect analyze(wells, scheme, lookup) fails BadLog { well: "B-2", reason: :unknown_code, .. }
}

test "a scheme that lists a facies twice is refused" {
  expect analyze([], ["sand", "mud", "sand"], lookup) fails RepeatedFacies { name: "sand" }
  expect "{RepeatedFacies { name: "sand" }}" == `the facies scheme lists "sand" twice`
}

test "a repeated facies is reported before a bad log" {
  expect either_analysis([well([bed(2, 1, "S")])], names: [
    "sand", "mud", "sand",
  ]) fails RepeatedFacies { name: "sand" }
}

test "in a well, no thickness is reported before an overlap, and that before an unknown code" {
  beds: List<Bed> = [bed(5, 6, "Xx"), bed(1, 3, "S"), bed(2, 4, "M")]
  expect refusal_of([well(beds)]) == `in well A-1, bed "S" from 1 to 3 overlaps bed "M" from 2 to 4`
  expect refusal_of([well(beds + [bed(8, 8, "C")])])
    == `in well A-1, bed "C" from 8 to 8 has a base that isn't deeper than its top`
}

test "the first well that has a problem is the one reported" {
  expect refusal_of([Well { name: "B-2", beds: [bed(5, 6, "Xx")] }, well([bed(8, 8, "C")])])
    == `in well B-2, bed "Xx" from 5 to 6 has a code that the lookup doesn't know`
}

test "the option counts one transition across each gap, and says how many" {
  wells = named_apart([stacked("SZ M- -CS"), stacked("-S M-")])
  analysis = analyze_across_gaps(wells, scheme, lookup)
  expect analysis.observed == [[0, 1, 1, 0], [0, 0, 1, 0], [0, 0, 0, 1], [1, 0, 0, 0]]
  expect analysis.total == 5 and analysis.across_gaps == 3
  expect analyze(wells, scheme, lookup).across_gaps == 0
}

test "a gap of any thickness breaks the chain, and the option counts upward across it" {
  (top, base) =
    each<(Depth, Depth)>((2, 2.000001), (2, 52), (-400, 12_000), (shallowest + 1, deepest - 1))

  var beds: List<Bed> = [bed(shallowest, top, "M"), bed(base, deepest, "S")]
  if each(false, true) { beds.push(bed(top, base, "-")) }
  expect analyze([well(beds)], scheme, lookup).total == 0

  analysis = analyze_across_gaps([well(beds)], scheme, lookup)
  expect analysis.observed[0][2] == 1 and analysis.total == 1 and analysis.across_gaps == 1
}

test "the option merges one facies across a gap, and doesn't join wells" {
  wells = [stacked("S-X S"), well([bed(1, 2, "M")])]
  analysis = analyze_across_gaps(wells, scheme, lookup)
  expect analysis.total == 0 and analysis.across_gaps == 0
}

test "probabilities are shares of a row, and zeros for a facies that nothing follows" {
  // Mud only ends a stretch, and there's no coal at all.
  expect stacked_analysis(["SZSZSZSM"]).probabilities
    == [[0.0, 0.75, 0.25, 0.0], [1.0, 0.0, 0.0, 0.0], [0.0, 0.0, 0.0, 0.0], [0.0, 0.0, 0.0, 0.0]]
}

test "a cycle stands out from chance, in counts and in probabilities" {
  analysis = stacked_analysis(["SZMSZMSZMSZMS"])
  expect rounded(analysis.expected, 6)[0] == "0.000000 2.000000 2.000000 0.000000"
  expect rounded(analysis.differences, 6)[0] == "0.000000 2.000000 -2.000000 0.000000"
  expect rounded(analysis.probability_differences, 6)[0] == "0.000000 0.500000 -0.500000 0.000000"
  expect rounded(analysis.probability_differences, 6)[1] == "-0.500000 0.000000 0.500000 0.000000"
  expect analysis.differences[3] == [0.0, 0.0, 0.0, 0.0]
  expect analysis.probability_differences[3] == [0.0, 0.0, 0.0, 0.0]
}

// Skips the logs, so that a study can be of any size. It has just what the test for order reads.
fn analysis_by_counts(observed: [List<Int>]) -> Analysis {
  expected = chance.expected_counts(observed)
  Analysis {
    ..stacked_analysis([]),
    observed,
    expected,
    differences: List.filled_by(4, from => chance.row_differences(observed[from], expected[from])),
    total: observed.sum(row => row.sum()),
  }
}

test "a test for order has no infinity or NaN, however lopsided the study" (picks: [u8; 12]) {
  sizes = [0, 0, 0, 1, 1, 2, 1_000_000, 1_000_000_000]
  observed = List.filled_by(4, from => List.filled_by(4, to => {
    if from == to { 0 } else { sizes[picks[3 * from + to - Int(to > from)] % 8] }
  }))

  order = test_order(analysis_by_counts(observed), 0.05)
  expect order.chi_square.is_finite() and 0.0 <= order.p_value <= 1.0
  expect order.residuals.all(row => row.all(residual => residual.is_finite()))
  expect order.tail_probabilities.all(row => row.all(tail => 0.0 <= tail <= 1.0))
}
