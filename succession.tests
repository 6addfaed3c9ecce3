import ./facies { Succession, UnknownFacies }
import ./fixtures { analysis_with, branching, clear_cycle, late_cycle, unused_facies }

fn succession_of(counts: [List<Int>], level: F64, start: Str) -> Succession {
  facies.typical_succession(facies.test_order(analysis_with(counts), level), start)
}

test "a cycle returns to its start" {
  expect succession_of(clear_cycle, 0.05, "B")
    == Succession { facies: ["B", "C", "A"], returns_to: "B" }
}

test "a cycle may return to a later facies, or to none at a stricter level" {
  visited: List<Text> = ["A", "B", "C", "D"]
  expect succession_of(late_cycle, 0.1, "A") == Succession { facies: visited, returns_to: "B" }
  expect succession_of(late_cycle, 0.05, "A") == Succession { facies: visited, returns_to: none }
}

test "at a tie the scheme's order decides, and a facies that nothing follows is the end" {
  expect succession_of(branching, 0.05, "A")
    == Succession { facies: ["A", "B", "D"], returns_to: "A" }
  expect succession_of(branching, 0.05, "C") == Succession { facies: ["C", "E"], returns_to: none }
}

test "at a branch the more often observed is followed" {
  var counts = copy branching
  counts[0] = [0, 10, 11, 0, 0]
  expect succession_of(counts, 0.05, "A").facies == ["A", "C", "E"]
}

test "with no preferred transition out of it, a facies stands alone" {
  expect succession_of(clear_cycle, 0.01, "B") == Succession { facies: ["B"], returns_to: none }
  expect succession_of(unused_facies, 0.05, "D") == Succession { facies: ["D"], returns_to: none }
  expect succession_of([[0, 7], [6, 0]], 0.49, "A")
    == Succession { facies: ["A"], returns_to: none }
}

test "a name outside the scheme is refused, and named" {
  expect succession_of(unused_facies, 0.05, "d") fails UnknownFacies { name: "d" }
  expect succession_of([], 0.05, "A") fails UnknownFacies { name: "A" }
  expect "{UnknownFacies { name: "d" }}" == `"d" isn't in the facies scheme`
}
