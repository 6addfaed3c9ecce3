import random
import ./facies { Analysis, BadLevel, OrderTest, Succession }
import ./fixtures {
  analysis_of, analysis_with, branching, clear_cycle, late_cycle, lettered_scheme, rounded, stacked,
  unused_facies,
}
import ./lost_core { Gaps }

fn tested(counts: [List<Int>], level: F64) -> OrderTest {
  facies.test_order(analysis_with(counts), level)
}

// Each preferred transition, as its lower facies and then its upper one.
fn arrows(order: OrderTest, between: Str = "") -> List<Text> {
  order.preferred.map(step => "{step.lower}{between}{step.upper}")
}

test "a clear cycle is ordered" {
  order = tested(clear_cycle, 0.05)
  expect order.facies == ["A", "B", "C"] and order.level == 0.05
  expect order.possible_cells == 6 and order.small_cells == 0
  expect rounded(order.residuals, 5)
    == ["0.00000 1.78885 -1.78885", "-1.78885 0.00000 1.78885", "1.78885 -1.78885 0.00000"]
  expect order.chi_square.is_near(19.2, 1e-12) and order.degrees_of_freedom == 1
  expect order.p_value.is_near(1.17713e-5, 5e-11) and order.verdict is :ordered
  expect rounded(order.tail_probabilities.map(row => row.map(tail => tail * 1024.0)), 6) == [
    "1024.000000 11.000000 1023.000000",
    "1023.000000 1024.000000 11.000000",
    "11.000000 1023.000000 1024.000000",
  ]
  expect arrows(order) == ["AB", "BC", "CA"]
}

test "a study can be ordered with nothing preferred" {
  order = tested(clear_cycle, 0.01)
  expect order.verdict is :ordered and order.preferred.is_empty()
}

test "a tail probability that's at the level is preferred, and one just above it isn't" {
  tail = tested(branching, 0.05).tail_probabilities[0][1]
  expect arrows(tested(branching, tail)).has("AB")
  expect not arrows(tested(branching, tail.nextafter(0.0))).has("AB")
}

test "a p-value that's at the level is ordered, and one just above it isn't" {
  p_value = tested(clear_cycle, 0.05).p_value
  expect tested(clear_cycle, p_value).verdict is :ordered
  expect tested(clear_cycle, p_value.nextafter(0.0)).verdict is :not_shown
}

test "a facies that never occurs changes nothing" {
  plain = tested(clear_cycle, 0.05)
  order = tested(unused_facies, 0.05)
  expect order.chi_square == plain.chi_square and order.p_value == plain.p_value
  expect order.degrees_of_freedom == 1 and order.possible_cells == 6 and order.small_cells == 0
  expect order.residuals == plain.residuals.map(row => row + [0.0]) + [List.filled(4, 0.0)]
  expect order.tail_probabilities
    == plain.tail_probabilities.map(row => row + [1.0]) + [List.filled(4, 1.0)]
  expect order.preferred == plain.preferred
}

test "the scheme's order only moves things round" {
  gaps = each(Gaps.all)
  wells = [stacked("SMCSMCS")]
  turned = analysis_of(wells, gaps, names: ["coal", "mud", "sand"])
  expect turned.observed == [[0, 0, 2], [2, 0, 0], [0, 2, 0]]

  orders = [facies.test_order(turned, 0.3), facies.test_order(analysis_of(wells, gaps), 0.3)]
  expect arrows(orders[0], " to ") == ["coal to sand", "mud to coal", "sand to mud"]
  expect arrows(orders[1], " to ") == ["sand to mud", "mud to coal", "coal to sand"]
  for order in orders {
    expect order.verdict is :ordered and order.p_value.to_fixed(4) == "0.0143"
    expect facies.typical_succession(order, "sand")
      == Succession { facies: ["sand", "mud", "coal"], returns_to: "sand" }
  }
}

test "one striking cell in noise doesn't show order" {
  order = tested(
    [[0, 6, 1, 1, 1], [1, 0, 2, 2, 2], [2, 1, 0, 2, 2], [2, 1, 2, 0, 2], [2, 1, 2, 2, 0]],
    0.05,
  )

  expect order.chi_square.to_fixed(4) == "8.5900" and order.degrees_of_freedom == 11
  expect order.p_value.to_fixed(5) == "0.65968" and order.verdict is :not_shown
  expect order.possible_cells == 20 and order.small_cells == 20
  expect order.tail_probabilities[0][1].to_fixed(5) == "0.02687" and order.preferred.is_empty()
}

test "a study may have a branch, a tie and a facies that nothing follows" {
  order = tested(branching, 0.05)
  expect order.possible_cells == 16 and order.small_cells == 15
  expect order.chi_square.to_fixed(3) == "101.863" and order.degrees_of_freedom == 8
  expect order.p_value.is_near(1.7758e-18, 5e-23)
  expect arrows(order) == ["BD", "AB", "AC", "CE", "DA"]
  expect order.preferred[1..3].map(
    step => "{step.observed} {step.expected.to_fixed(4)} {step.tail_probability.to_fixed(6)}"
  ) == ["10 4.7750 0.009936", "10 4.5526 0.006985"]
}

test "a cycle may leave out a facies" {
  order = tested(late_cycle, 0.1)
  expect order.chi_square.to_fixed(3) == "44.551" and order.degrees_of_freedom == 5
  expect arrows(order) == ["DB", "CD", "AB", "BC"]
  expect order.preferred[0].tail_probability.to_fixed(5) == "0.06510"
  expect arrows(tested(late_cycle, 0.05)) == ["CD", "AB", "BC"]
}

// Each comes with its numbers of possible and of small cells.
fn each_untestable() -> (Analysis, Int, Int) {
  (counts, possible, small) = each<(List<List<Int>>, Int, Int)>(
    ([[0, 0, 0], [1, 0, 0], [3, 2, 0]], 3, 3),
    ([[0, 5, 3], [5, 0, 0], [3, 0, 0]], 4, 2),
    ([[0, 7], [6, 0]], 2, 0),
    ([[0, 0, 0], [0, 0, 0], [0, 0, 0]], 0, 0),
    ([], 0, 0),
  )

  (analysis_with(counts), possible, small)
}

test "totals that allow only one matrix are untestable" {
  (analysis, possible, small) = each_untestable()
  size = analysis.facies.size
  order = facies.test_order(analysis, 0.49)
  expect order.verdict is :untestable
  expect order.chi_square.bits() == 0 and order.degrees_of_freedom == 0 and order.p_value == 1.0
  expect order.residuals == List.filled(size, List.filled(size, 0.0))
  expect order.tail_probabilities == List.filled(size, List.filled(size, 1.0))
  expect order.preferred.is_empty()
  expect order.possible_cells == possible and order.small_cells == small
}

test "a level that isn't above 0 and below 0.5 is refused, even with nothing to test" {
  analysis = if each(false, true) { each_untestable().0 } else { analysis_with(clear_cycle) }
  for level in [0.0, -0.0, -0.05, 0.5, 0.95, 5.0, F64.nan(), F64.infinity()] {
    expect facies.test_order(analysis, level) fails BadLevel { .. }
  }

  expect "{BadLevel { level: 0.95 }}"
    == "the significance level is 0.95, but must be above 0 and below 0.5"
}

test "a test says how many of its transitions span lost core" {
  wells = [stacked("SZM-".repeat(6))]
  broken = facies.test_order(facies.analyze(wells, ["sand", "silt", "mud"], fixtures.lookup), 0.05)
  expect broken.verdict is :untestable and broken.possible_cells == 2 and broken.across_gaps == 0

  analysis = facies.analyze_across_gaps(wells, ["sand", "silt", "mud"], fixtures.lookup)
  bridged = facies.test_order(analysis, 0.05)
  expect bridged.chi_square.to_fixed(3) == "17.011" and bridged.degrees_of_freedom == 1
  expect bridged.verdict is :ordered and bridged.across_gaps == 5
}

test "a large study that's close to chance can still be ordered" {
  analysis = analysis_with([[0, 150_400, 149_600], [149_600, 0, 150_400], [150_400, 149_600, 0]])
  order = facies.test_order(analysis, 0.05)
  expect order.chi_square.is_near(6.4, 1e-9) and order.degrees_of_freedom == 1
  expect order.p_value.to_fixed(6) == "0.011412" and order.verdict is :ordered
  expect order.tail_probabilities[0][1].to_fixed(6) == "0.072314" and order.preferred.is_empty()
  expect arrows(facies.test_order(analysis, 0.1)) == ["AB", "BC", "CA"]
}

// The figures come from a fit and tails that were worked out to 60 digits, by mpmath.
test "a million trials don't magnify the fit's rounding where two facies mostly alternate" {
  tails = tested([[0, 462_942, 0], [537_054, 0, 2], [2, 0, 0]], 0.05).tail_probabilities
  expect tails[0][1].is_near(0.38178683026, 1e-8) and tails[1][0].is_near(0.91274805612, 1e-8)
}

// The cycle makes the study ordered. D's row and column are just what chance gives.
test "a transition that's exactly at chance in an ordered study is never preferred" {
  for times in 1..=12 {
    cycle = 4 * times
    counts: List<List<Int>> = [
      [0, cycle, 0, times],
      [0, 0, cycle, times],
      [cycle, 0, 0, times],
      [times, times, times, 0],
    ]
    order = tested(counts, 0.5.nextafter(0.0))
    expect arrows(order) == ["AB", "BC", "CA"]
  }
}

// How many of 10,000 random wells of 100 beds are ordered at 0.05, if facies have these shares.
fn ordered_by_chance(shares: [Size]) -> Int {
  names = lettered_scheme(shares.size)
  var urn = List<Text>(), rng = random.new(1), ordered = 0
  for at, share in shares { urn.grow_by(share, names[at]) }
  for _ in 0..10_000 {
    codes = List.filled_by(100, _ => urn[rng.below(urn.size)]).join("")
    analysis = facies.analyze([stacked(codes)], names, code => :facies(code))
    ordered += Int(facies.test_order(analysis, 0.05).verdict is :ordered)
  }

  ordered
}

// README.md gives 14% and 5%. This allows one point to either side.
test "rare facies make noise look ordered too often, until they're grouped" {
  expect 1300 <= ordered_by_chance([30, 30, 20, 10, 4, 2, 2, 1, 1]) <= 1500
  expect 400 <= ordered_by_chance([30, 30, 20, 10, 10]) <= 600
}
