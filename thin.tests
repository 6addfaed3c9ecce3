import ./fixtures { deepest, shallowest }

fn layer(top: Depth, base: Depth, facies: Size) -> Layer { Layer { top, base, facies } }

fn kept(column: [Layer], minimum: Depth) -> List<Layer> {
  var left_out = Tally()
  rest = leave_out(column, minimum, edit left_out)
  expect rest.size + left_out.size == column.size
  rest
}

test "a layer is stretched over the thin ones above it" {
  column = [layer(7, 10, 0), layer(6, 7, 1), layer(5, 6, 2), layer(2, 5, 3)]
  expect kept(column, 2) == [layer(5, 10, 0), layer(2, 5, 3)]
  expect kept(column, each<Depth>(0, 1)) == column
  expect kept(column, 4) == []
}

test "no layer is stretched over a gap" {
  column = [layer(7, 10, 0), layer(6, 7, 1), layer(5, 5.999999, 2), layer(2, 5, 3)]
  expect kept(column, 2) == [layer(6, 10, 0), layer(2, 5, 3)]
}

test "layers of one facies are measured together only if they touch" {
  expect find_thin([layer(2, 3, 0), layer(1, 2, 0), layer(0, 1, 1)], 2) == [false, false, true]
  expect find_thin([layer(2, 3, 0), layer(0.5, 1.999999, 0)], 2) == [true, true]
  expect find_thin([], 2) == []
}

test "a run can be thicker than any minimum" {
  expect find_thin([layer(0, deepest, 0), layer(shallowest, 0, 0)], deepest) == [false, false]
  expect find_thin([layer(1, deepest, 0), layer(shallowest, 1, 1)], deepest) == [true, false]
}
