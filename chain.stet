// Finds the upward transitions in a column, and counts them in a matrix.

import ./lists { is_square, max_list_size }
import ./logs { Layer, Region }
import ./lost_core { Contact, Gaps }

// The most transitions that a study can have, since they're gathered in a list.
pub const max_total = max_list_size

pub data Transition { from: Size, to: Size, contact: Contact }

// Returns the changes of facies from base to top. Successive layers of one facies give none, which
// is what merges them.
pub fn transitions(column: [Layer], gaps: Gaps) -> List<Transition> {
  claim every step in result { step.from != step.to }
  claim every contact: Contact, region: Region {
    count_in(result, contact, region)
      == gaps.counted(contact, logs.column_changes(column, contact, region))
  }

  var found = List<Transition>()
  for at, above in column {
    below = column.get(at - 1) else continue
    contact: Contact = if below.top == above.base { :touching } else { :across_gap }
    if below.facies != above.facies and (gaps is :bridged or contact is :touching) {
      found.push(Transition { from: below.facies, to: above.facies, contact })
    }
  }

  found
}

// Returns a square matrix, with a row for the facies below and a column for the one above.
pub fn count_matrix(found: [Transition], size: Size) -> List<List<Int>> {
  proved require every step in found { step.from < size and step.to < size }

  claim is_square(result, size)
  claim every from in 0..size {
    every to in 0..size {
      result[from][to] == found.count(step => step.from == from and step.to == to)
    }
  }

  claim result.sum(row => row.sum()) == found.size
  claim if every step in found { step.from != step.to } { are_counts(result) }

  var counts = List.filled(size, List.filled(size, 0))
  for step in found { counts[step.from][step.to] += 1 }
  counts
}

// Whether a matrix is square, has a zero diagonal, and could count a list of transitions.
pub spec fn are_counts(matrix: [List<Int>]) -> Bool {
  is_square(matrix, matrix.size)
    and matrix.sum(row => row.sum()) <= max_total
    and every at, row in matrix {
      row[at] == 0 and every count in row { count >= 0 }
    }
}

// The number of transitions in a region that have this contact.
pub spec fn count_in(found: [Transition], contact: Contact, region: Region) -> Int {
  found.count(step => step.contact == contact and region.has_change(step.from, step.to))
}
