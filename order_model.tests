// Compares the test for order with a plain model, which is written from its definitions.
import random
import ./facies { Analysis, OrderTest, Preferred }
import ./fixtures { analysis_with, is_relatively_near }

fn plain_binomial_tail(count: Int, trials: Int, chance: F64) -> F64 {
  var tail = 0.0, ways = 1.0
  for hits in 0..=trials {
    if hits >= count {
      tail += ways * chance.powi(hits) * (1.0 - chance).powi(trials - hits)
    }

    ways *= F64(trials - hits) / F64(hits + 1)
  }

  tail
}

// One less the lower tail, by the series for the incomplete gamma function.
fn plain_p_value(chi_square: F64, degrees_of_freedom: Int) -> F64 {
  (shape, half) = (F64(degrees_of_freedom) / 2.0, chi_square / 2.0)
  var term = half.pow(shape) * (-half).exp() / (shape + 1.0).gamma(), lower = 0.0
  for at in 1..2000 {
    lower += term
    term *= half / (shape + F64(at))
  }

  1.0 - lower
}

fn expect_figures(order: OrderTest, analysis: Analysis) {
  var possible = 0, small = 0, rows = Set<Int>(), columns = Set<Int>()
  for from, row in analysis.expected {
    for to, expected in row {
      possible += Int(expected > 0.0)
      small += Int(0.0 < expected < 4.999999)
      if analysis.observed[from][to] > 0 {
        rows.add(from)
        columns.add(to)
      }
    }
  }

  freedom = possible - rows.size - columns.size + 1
  is_untestable = rows.is_empty() or freedom <= 0
  expect order.possible_cells == possible and order.small_cells == small

  var chi_square = 0.0
  for from, row in analysis.observed {
    for to, count in row {
      expected = analysis.expected[from][to]
      (residual, tail) = (order.residuals[from][to], order.tail_probabilities[from][to])
      if is_untestable or expected == 0.0 {
        expect residual == 0.0 and tail == 1.0
      } else {
        expect is_relatively_near(residual, (F64(count) - expected) / expected.sqrt())
        expect is_relatively_near(
          tail,
          plain_binomial_tail(count, row.sum(), expected / F64(row.sum())),
        )
        chi_square += residual * residual
      }
    }
  }

  if is_untestable {
    expect order.verdict is :untestable and order.degrees_of_freedom == 0
    expect order.chi_square == 0.0 and order.p_value == 1.0

    // It's said to be untestable because no other matrix has these totals.
    expect analysis.differences.all(
      row => row.all(difference => is_relatively_near(difference, 0.0))
    )
  } else {
    expect order.verdict == if order.p_value <= order.level { :ordered } else { :not_shown }
    expect order.degrees_of_freedom == freedom and is_relatively_near(order.chi_square, chi_square)
    expect is_relatively_near(order.p_value, plain_p_value(chi_square, freedom))
  }
}

// This has no margin for rounding, so it shows that the code's margin leaves nothing out.
fn plain_preferred(order: OrderTest, analysis: Analysis) -> List<Preferred> {
  var found = List<Preferred>()
  if order.verdict is not :ordered { return found }
  for observed in reverse 0..=analysis.total {
    for from, lower in analysis.facies {
      for to, upper in analysis.facies {
        expected = analysis.expected[from][to]
        tail_probability = order.tail_probabilities[from][to]
        if analysis.observed[from][to] == observed and tail_probability <= order.level {
          found.push(Preferred { lower, upper, observed, expected, tail_probability })
        }
      }
    }
  }

  found
}

fn expect_successions(order: OrderTest) {
  var next = Map<Text, Text>()
  for _, step in reverse order.preferred { next[step.lower] = step.upper }
  for start in order.facies {
    var visited = List<Text>(), current: Text? = start
    while current is some(name) and not visited.has(name) {
      visited.push(name)
      current = next.get(name)
    }

    succession = facies.typical_succession(order, start)
    expect succession.facies == visited and succession.returns_to == current
  }
}

fn expect_like_model(counts: [List<Int>], levels: [F64]) {
  analysis = analysis_with(counts)
  for level in levels {
    order = facies.test_order(analysis, level)
    expect_figures(order, analysis)
    expect order.preferred == plain_preferred(order, analysis)
    expect_successions(order)
  }
}

type SchemeSize = Int where 3 <= it <= 8

// Rounding comes nearest to making a transition preferred at the highest level that's allowed.
const highest_level = 0.5.nextafter(0.0)

test "the test for order agrees with the model, on sparse and full studies" (
  size: SchemeSize,
  seed: u64,
) {
  var rng = random.new(seed)
  rarity = 1 + rng.below(4)
  counts = List.filled_by(size, from => List.filled_by(size, to => {
    if from == to or rng.below(rarity) > 0 { 0 } else { rng.below(2 + rng.below(12)) }
  }))

  expect_like_model(counts, [1e-9, 0.05, highest_level])
}

test "it agrees on every study of three facies with a few of each transition" {
  sizes = [0, 1, 4]
  for pick in 0..729 {
    few = List.filled_by(6, at => sizes[pick / 3.pow(at) % 3])
    expect_like_model(
      [[0, few[0], few[1]], [few[2], 0, few[3]], [few[4], few[5], 0]],
      [highest_level],
    )
  }
}
