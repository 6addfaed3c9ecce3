// Follows the preferred transitions upward from a facies.

part of facies

// The scheme has no facies of this name.
pub data UnknownFacies { name: Text }

UnknownFacies is Shown {
  fn text(self) -> Text { "\"{@name}\" isn't in the facies scheme" }
}

// The facies run from base to top. If the last leads back to one of them, returns_to names it.
pub data Succession { facies: List<Text>, returns_to: Text? }

// Starts at a facies, and keeps following the first preferred transition out of the current one,
// until there's none or it leads to a facies that was already visited.
pub fn typical_succession(order: OrderTest, start: Str) -> Succession fails UnknownFacies {
  claim terminates
  claim succeeds == order.facies.has(start)
  claim if fails UnknownFacies(unknown) { unknown.name == start }
  claim if succeeds { is_path(result.facies, start, order.preferred) }
  claim if succeeds {
    result.returns_to == next_after(result.facies[result.facies.size - 1], order.preferred)
  }

  claim if succeeds and result.returns_to is some(name) { result.facies.has(name) }

  // It never shows a step that the test didn't support.
  claim if succeeds {
    every at in 1..result.facies.size {
      any step in order.preferred {
        step.lower == result.facies[at - 1] and step.upper == result.facies[at]
      }
    }
  }

  if not order.facies.has(start) { fail UnknownFacies { name: start } }

  var visited: List<Text> = [start]
  loop {
    decreases order.preferred.count(step => not visited.has(step.upper))

    step = order.preferred.first_where(step => step.lower == visited[visited.size - 1])
      else return Succession { facies: visited, returns_to: none }
    if visited.has(step.upper) {
      return Succession { facies: visited, returns_to: step.upper }
    }

    visited.push(step.upper)
  }
}

// Whether a list goes from the start by first preferred transitions, and has no facies twice.
spec fn is_path(names: [Text], start: Str, preferred: [Preferred]) -> Bool {
  names.size >= 1 and names[0] == start and has_no_repeats(names) and every at in 1..names.size {
    next_after(names[at - 1], preferred) is some(next) and next == names[at]
  }
}

// Where the first listed transition out of a facies leads.
spec fn next_after(name: Text, preferred: [Preferred]) -> Text? {
  if preferred.find_where(step => step.lower == name) is some(at) {
    preferred[at].upper
  } else {
    none
  }
}
