// Shows that the code's counts are right: the layers that leave_out returns have just the changes
// that `changes` asks for. This is the proof behind counts_thick_beds in rules.stet.

part of thin

pub proof fn nothing_goes_at_zero(column: [Layer], size: Int) {
  require logs.is_column(column), 0 <= size <= column.size

  claim every layer in column { not is_thin(layer, column, 0) }
  claim remaining(column, size, 0) == column[..size]
  decreases size

  if size > 0 { nothing_goes_at_zero(column, size - 1) }
}

// The position of the highest thick layer among a column's lowest, or -1 if they're all thin.
spec fn highest_thick(column: [Layer], size: Int, minimum: Depth) -> Int {
  claim if 0 <= size <= column.size {
    -1 <= result < size
      and (result == -1 or not is_thin(column[result], column, minimum))
      and every at in result + 1..size { is_thin(column[at], column, minimum) }
  }

  decreases size

  if not (0 < size <= column.size) { return -1 }
  if is_thin(column[size - 1], column, minimum) {
    highest_thick(column, size - 1, minimum)
  } else {
    size - 1
  }
}

spec fn all_touch(column: [Layer], first: Int, last: Int) -> Bool {
  0 <= first
    and last < column.size
    and every at in first..last { column[at].top == column[at + 1].base }
}

proof fn gaps_are_local(column: [Layer], first: Int, last: Int) {
  require logs.is_column(column), 0 <= first < last < column.size

  claim has_gap(column[first], column[last], column) == not all_touch(column, first, last)
}

// The highest layer that remains is the highest thick one, stretched up to the first gap.
proof fn highest_remaining(column: [Layer], size: Int, minimum: Depth) {
  require logs.is_column(column), 0 <= size <= column.size

  spec kept = remaining(column, size, minimum)
  spec at = highest_thick(column, size, minimum)

  claim (kept.size == 0) == (at == -1)
  claim if kept.last() is some(layer) {
    layer.facies == column[at].facies
      and layer.top >= column[size - 1].top
      and (layer.top == column[size - 1].top) == all_touch(column, at, size - 1)
  }

  decreases size

  if size > 0 { highest_remaining(column, size - 1, minimum) }
}

// A layer can only follow the highest thick one below it.
proof fn follows_highest_thick(
  column: [Layer],
  at: Int,
  minimum: Depth,
  contact: Contact,
  region: Region,
) {
  require logs.is_column(column), 0 <= at < column.size

  spec above = column[at]

  claim column.count(below => is_change(below, above, column, minimum, contact, region)) == Int(
    not is_thin(above, column, minimum)
      and remaining(column, at, minimum).last() is some(layer)
      and logs.contact_at(layer.top, above.base) == contact
      and region.has_change(layer.facies, above.facies)
  )

  spec highest = highest_thick(column, at, minimum)
  highest_remaining(column, at, minimum)

  if highest >= 0 {
    gaps_are_local(column, highest, at)
    count_differs_at(
      column,
      highest,
      below => is_change(below, above, column, minimum, contact, region),
      _ => false,
    )
  }
}

proof fn remaining_changes(
  column: [Layer],
  size: Int,
  minimum: Depth,
  contact: Contact,
  region: Region,
) {
  require logs.is_column(column), 0 <= size <= column.size

  claim logs.column_changes(remaining(column, size, minimum), contact, region)
    == column[..size].sum(
      above => column.count(below => is_change(below, above, column, minimum, contact, region))
    )
  decreases size

  if size > 0 {
    remaining_changes(column, size - 1, minimum, contact, region)
    follows_highest_thick(column, size - 1, minimum, contact, region)
  }
}

proof fn thinness_ignores_order(a: [Layer], b: [Layer], minimum: Depth) {
  require is_permutation(a, b)

  claim every layer in a { is_thin(layer, a, minimum) == is_thin(layer, b, minimum) }
  claim thin_count(a, minimum) == thin_count(b, minimum)

  permutation_has_same_items(a, b)
}

proof fn changes_ignore_order(
  a: [Layer],
  b: [Layer],
  minimum: Depth,
  contact: Contact,
  region: Region,
) {
  require is_permutation(a, b)

  claim changes(a, minimum, contact, region) == changes(b, minimum, contact, region)

  permutation_has_same_items(a, b)
  thinness_ignores_order(a, b, minimum)
  prove every above in a {
    a.count(below => is_change(below, above, a, minimum, contact, region))
      == b.count(below => is_change(below, above, b, minimum, contact, region))
  } by {
    prove every below in a { has_gap(below, above, a) == has_gap(below, above, b) }
    prove every below in a {
      are_neighbours(below, above, a, minimum) == are_neighbours(below, above, b, minimum)
    }
  }
}

// What's left of a column has the changes that the same layers should have in any order.
pub proof fn remaining_is_right(column: [Layer], layers: [Layer], minimum: Depth) {
  require logs.is_column(column), is_permutation(column, layers)

  spec kept = remaining(column, column.size, minimum)

  claim thin_count(column, minimum) == thin_count(layers, minimum)
  claim every contact: Contact, region: Region {
    logs.column_changes(kept, contact, region) == changes(layers, minimum, contact, region)
  } by {
    remaining_changes(column, column.size, minimum, contact, region)
    changes_ignore_order(column, layers, minimum, contact, region)
  }

  thinness_ignores_order(column, layers, minimum)
}

pub proof fn no_facies_is_added(column: [Layer], size: Int, minimum: Depth, limit: Int) {
  require every layer in column { layer.facies < limit }

  claim every layer in remaining(column, size, minimum) { layer.facies < limit }
  decreases size

  if size > 0 { no_facies_is_added(column, size - 1, minimum, limit) }
}
