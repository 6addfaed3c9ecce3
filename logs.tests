import ./fixtures { bed, lookup, refusal_of, scheme, well }

fn column_of(beds: [Bed]) -> List<Layer> { read_column(well(beds), scheme, lookup) }

test "a column runs from base to top, whatever order it was logged in" {
  beds = [bed(-1, 0.5, "M"), bed(0.5, 2, "Z"), bed(2, 3, "S")]
  order = each([0, 1, 2], [2, 1, 0], [1, 2, 0])
  expect column_of(order.map(at => beds[at])) == [
    Layer { top: 2, base: 3, facies: 0 },
    Layer { top: 0.5, base: 2, facies: 1 },
    Layer { top: -1, base: 0.5, facies: 2 },
  ]
}

test "lost core is left out of the column" {
  expect column_of([bed(1, 2, "-"), bed(2, 3, "C")]) == [Layer { top: 2, base: 3, facies: 3 }]
  expect column_of([bed(1, 2, "-")]) == []
  expect column_of([]) == []
}

test "a bed that's upside down or has no thickness is refused" {
  bad = bed(5, each(5, 4), each("S", "-"))
  expect column_of([bed(1, 2, "M"), bad]) fails BadLog { reason: :no_thickness, .. }
}

test "overlapping beds are refused, even if one is lost core or has the same facies" {
  (top, base) = each<(Depth, Depth)>((1, 4), (2, 3), (0, 5), (3.999999, 6), (1, 2))
  other = bed(top, base, each("S", "M", "-"))
  expect column_of([bed(1, 4, "S"), bed(8, 9, "C"), other]) fails BadLog {
    reason: :overlaps(_),
    ..,
  }
}

test "a refusal names the well, the bed and what's wrong" {
  expect refusal_of([well([bed(1200, 1100.5, "S")])])
    == `in well A-1, bed "S" from 1200 to 1100.5 has a base that isn't deeper than its top`
  expect refusal_of([well([bed(1, 3, "S"), bed(2.25, 4, "M")])])
    == `in well A-1, bed "S" from 1 to 3 overlaps bed "M" from 2.25 to 4`
  expect refusal_of([well([bed(0, 10, "s")])])
    == `in well A-1, bed "s" from 0 to 10 has a code that the lookup doesn't know`
  expect refusal_of([well([bed(1, 2, "L")])])
    == `in well A-1, bed "L" from 1 to 2 maps to "limestone", which isn't in the facies scheme`
}
