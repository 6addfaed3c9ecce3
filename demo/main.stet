// Analyzes two cores through a river's deposits. In a project of your own, import the package by
// the name that you added it under, as in "import lab/facies".
import facies { Bed, Meaning, OrderTest, Well }
import unicode

const scheme: List<Text> = ["gravel", "sand", "mud", "coal"]

// The logger's codes are finer than the study's scheme.
fn meaning_of(code: Str) -> Meaning {
  match code {
    "Gm" => :facies("gravel")
    "St" | "Sr" => :facies("sand")
    "Fl" | "Fm" => :facies("mud")
    "C" => :facies("coal")
    "NR" => :lost_core
    else => :unknown
  }
}

fn wells() -> List<Well> {
  north: List<Bed> = [
    Bed { top: 100.0, base: 101.2, code: "Fm" },
    Bed { top: 101.2, base: 103.0, code: "Sr" },
    Bed { top: 103.0, base: 105.5, code: "St" },
    Bed { top: 105.5, base: 106.0, code: "Gm" },
    Bed { top: 106.0, base: 106.4, code: "C" },
    Bed { top: 106.4, base: 108.0, code: "Fl" },
    Bed { top: 108.0, base: 110.1, code: "St" },
    Bed { top: 110.1, base: 111.0, code: "NR" },
    Bed { top: 111.0, base: 112.3, code: "Fm" },
    Bed { top: 112.3, base: 114.0, code: "Sr" },
    Bed { top: 114.0, base: 114.6, code: "Gm" },
  ]

  // Nothing was logged from 84.2 to 85.0, so that's lost core too.
  south: List<Bed> = [
    Bed { top: 80.0, base: 80.3, code: "C" },
    Bed { top: 80.3, base: 82.0, code: "Fm" },
    Bed { top: 82.0, base: 84.2, code: "St" },
    Bed { top: 85.0, base: 85.9, code: "Gm" },
    Bed { top: 85.9, base: 87.0, code: "Fl" },
    Bed { top: 87.0, base: 88.5, code: "Sr" },
    Bed { top: 88.5, base: 89.0, code: "Gm" },
  ]

  [Well { name: "North-1", beds: north }, Well { name: "South-2", beds: south }]
}

fn print_matrix(title: Str, matrix: [List<F64>], places: u8) {
  var rows: List<List<Text>> = [[title] + scheme]
  for from, row in matrix {
    rows.push([scheme[from]] + row.map(cell => cell.to_fixed(places)))
  }

  Console.print(unicode.format_table(rows, [:left] + scheme.map(_ => unicode.Align.right)))
}

fn print_order(order: OrderTest) {
  verdict = match order.verdict {
    :ordered => "ordered"
    :not_shown => "not shown to be ordered"
    :untestable => "untestable"
  }

  Console.print("At a level of {order.level}, the succession is {verdict}.")
  Console.print(
    "Chi-square is {order.chi_square.to_fixed(2)} on {order.degrees_of_freedom} degrees of freedom, and p is {order.p_value.to_fixed(4)}."
  )
  Console.print(
    "{order.small_cells} of {order.possible_cells} possible cells are small. If many are, p is rough."
  )
  for step in order.preferred {
    counts = "seen {step.observed}, expected {step.expected.to_fixed(2)}"
    tail = step.tail_probability.to_fixed(3)
    Console.print("Preferred: {step.lower} to {step.upper} ({counts}, tail probability {tail})")
  }

  succession = facies.typical_succession(order, "gravel")
  ending = if succession.returns_to is some(name) { ", and back to {name}" } else { "" }
  Console.print("The typical succession is {succession.facies.join(", ")}{ending}.")
}

fn main() {
  analysis = facies.analyze(wells(), scheme, meaning_of)
  Console.print("Each row is the facies below, and each column is the one above it.\n")
  print_matrix("Observed", analysis.observed.map(row => row.map(F64)), 0)
  print_matrix("Expected", analysis.expected, 2)
  print_matrix("Difference", analysis.differences, 2)
  print_matrix("Probability", analysis.probabilities, 2)
  Console.print("{analysis.total} transitions were seen in recovered core.")

  bridged = facies.analyze_across_gaps(wells(), scheme, meaning_of)
  Console.print("Counting across lost core would add {bridged.across_gaps}.")

  thick = facies.analyze(wells(), scheme, meaning_of, facies.MinThickness(0.5))
  Console.print(
    "Without the {thick.beds_left_out} beds under 0.5 thick, there are {thick.total}.\n"
  )

  print_order(facies.test_order(analysis, 0.1))
}
