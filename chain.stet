// Finds the upward transitions in a column, and counts them in a matrix.

import ./logs { Layer }

pub data Transition { from: Size, to: Size }

// Returns the changes of facies from base to top. Successive layers of one facies give none, which
// is what merges them.
pub fn transitions(column: [Layer]) -> List<Transition> {
  var found = List<Transition>()
  for at in 1..column.size {
    below = column[at - 1]
    above = column[at]
    if below.facies != above.facies and below.top == above.base {
      found.push(Transition { from: below.facies, to: above.facies })
    }
  }

  found
}

// Returns a square matrix, with a row for the facies below and a column for the one above.
pub fn count_matrix(found: [Transition], size: Size) -> List<List<Int>> {
  require every step in found { step.from < size and step.to < size }

  var counts = List.filled(size, List.filled(size, 0))
  for step in found { counts[step.from][step.to] += 1 }
  counts
}
