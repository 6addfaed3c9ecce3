// Finds the upward transitions in a column, and counts them in a matrix.

import ./logs { Layer, Region }

// Transitions are found in a list, which has room for this many.
pub const max_total = 1 << 48

pub data Transition { from: Size, to: Size, spans_gap: Bool }

// What lost core does to the chain.
pub type Gaps = broken | bridged

// Returns the changes of facies from base to top. Successive layers of one facies give none, which
// is what merges them.
pub fn transitions(column: [Layer], gaps: Gaps) -> List<Transition> {
  claim every step in result {
    step.from != step.to and (gaps is :bridged or not step.spans_gap)
  }

  claim every region: Region {
    unbroken(result, region) == logs.column_changes(column, region)
  }

  claim if gaps is :bridged {
    every region: Region {
      bridging(result, region) == logs.column_gap_changes(column, region)
    }
  }

  var found = List<Transition>()
  for at, above in column {
    below = column.get(at - 1) else continue
    spans_gap = below.top != above.base
    if below.facies != above.facies and (gaps is :bridged or not spans_gap) {
      found.push(Transition { from: below.facies, to: above.facies, spans_gap })
    }
  }

  found
}

// Returns a square matrix, with a row for the facies below and a column for the one above.
pub fn count_matrix(found: [Transition], size: Size) -> List<List<Int>> {
  proved require every step in found { step.from < size and step.to < size }

  claim result.size == size and every row in result { row.size == size }
  claim every from in 0..size {
    every to in 0..size {
      result[from][to] == found.count(step => step.from == from and step.to == to)
    }
  }

  claim result.sum(row => row.sum()) == found.size
  claim if every step in found { step.from != step.to } { are_counts(result) }

  var counts = List.filled(size, List.filled(size, 0))
  for step in found { counts[step.from][step.to] += 1 }
  counts
}

// Whether a matrix is square, has a zero diagonal, and could count a list of transitions.
pub spec fn are_counts(matrix: [List<Int>]) -> Bool {
  matrix.sum(row => row.sum()) <= max_total and every at, row in matrix {
    row.size == matrix.size and row[at] == 0 and every count in row { count >= 0 }
  }
}

// The number of transitions in a region that span no gap.
pub spec fn unbroken(found: [Transition], region: Region) -> Int {
  found.count(step => not step.spans_gap and region.has_change(step.from, step.to))
}

// The number of transitions in a region that span a gap.
pub spec fn bridging(found: [Transition], region: Region) -> Int {
  found.count(step => step.spans_gap and region.has_change(step.from, step.to))
}
