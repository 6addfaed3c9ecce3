// Follows the preferred transitions upward from a facies.

part of facies

// The scheme has no facies of this name.
pub data UnknownFacies { name: Text }

UnknownFacies is Shown {
  fn text(self) -> Text { "\"{@name}\" isn't in the facies scheme" }
}

// The facies run from base to top. If the last leads back to one of them, returns_to names it.
pub data Succession { facies: List<Text>, returns_to: Text? }

// Starts at a facies, and keeps following the first preferred transition out of the current one,
// until there's none or it leads to a facies that was already visited.
pub fn typical_succession(order: OrderTest, start: Str) -> Succession fails UnknownFacies {
  if not order.facies.has(start) { fail UnknownFacies { name: start } }

  var visited: List<Text> = [start]
  loop {
    step = order.preferred.first_where(step => step.lower == visited[visited.size - 1])
      else return Succession { facies: visited, returns_to: none }
    if visited.has(step.upper) {
      return Succession { facies: visited, returns_to: step.upper }
    }

    visited.push(step.upper)
  }
}
