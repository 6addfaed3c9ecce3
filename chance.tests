import random
import ./fixtures { is_relatively_near }

fn all_near(a: [List<F64>], b: [List<F64>]) -> Bool {
  a.size == b.size and List.filled_by(a.size, i => i).all(i => {
    a[i].size == b[i].size
      and List.filled_by(a.size, j => j).all(j => is_relatively_near(a[i][j], b[i][j]))
  })
}

// Lays the counts out around an empty diagonal.
fn matrix_of(size: Size, counts: [Int]) -> List<List<Int>> {
  List.filled_by(size, i => List.filled_by(size, j => {
    if i == j {
      0
    } else {
      counts[i * (size - 1) + if j < i { j } else { j - 1 }]
    }
  }))
}

// The textbook's fit, by rescaling the rows and the columns in turn.
fn plain_fit(observed: [List<Int>]) -> List<List<F64>> {
  size = observed.size
  var fit = List.filled_by(size, i => List.filled_by(size, j => if i == j { 0.0 } else { 1.0 }))
  for _ in 0..1000 {
    for i in 0..size {
      sum = fit[i].sum()
      if sum > 0.0 {
        for j in 0..size { fit[i][j] *= F64(observed[i].sum()) / sum }
      }
    }

    for j in 0..size {
      sum = fit.sum(row => row[j])
      if sum > 0.0 {
        for i in 0..size { fit[i][j] *= F64(observed.sum(row => row[j])) / sum }
      }
    }
  }

  fit
}

fn expect_same_totals(observed: [List<Int>]) {
  expected = expected_counts(observed)
  for i, row in expected {
    expect row[i] == 0.0 and row.all(cell => cell.is_finite() and cell >= 0.0)
    expect is_relatively_near(row.sum(), F64(observed[i].sum()))
    expect is_relatively_near(expected.sum(other => other[i]), F64(observed.sum(other => other[i])))
  }
}

test "a strict cycle is expected to go either way" {
  expected = expected_counts([[0, 6, 0], [0, 0, 6], [6, 0, 0]])
  expect all_near(expected, [[0.0, 3.0, 3.0], [3.0, 0.0, 3.0], [3.0, 3.0, 0.0]])
}

test "counts that are already products of row and column factors are expected as they are" (
  rows: [u8; 5],
  columns: [u8; 5],
) {
  observed = List.filled_by(5, i => List.filled_by(5, j => {
    if i == j { 0 } else { Int(rows[i]) * Int(columns[j]) }
  }))

  expect all_near(expected_counts(observed), observed.map(row => row.map(F64)))
}

test "totals that allow only one matrix give that matrix" {
  expect expected_counts([]) == []
  expect expected_counts([[0]]) == [[0.0]]
  expect expected_counts([[0, 0], [0, 0]]) == [[0.0, 0.0], [0.0, 0.0]]
  expect expected_counts([[0, 5], [4, 0]]) == [[0.0, 5.0], [4.0, 0.0]]
  expect expected_counts([[0, 2, 0], [1, 0, 7], [0, 3, 0]])
    == [[0.0, 2.0, 0.0], [1.0, 0.0, 7.0], [0.0, 3.0, 0.0]]
}

type Few = Int where 0 <= it <= 4

test "the fit agrees with the textbook's" (counts: [Few; 12]) {
  observed = matrix_of(4, counts)
  total = counts.sum()
  is_forced = [0, 1, 2, 3].any(i => observed[i].sum() + observed.sum(row => row[i]) == total)

  // Where the totals force the matrix, the textbook's fit only creeps toward it.
  plain = if is_forced { observed.map(row => row.map(F64)) } else { plain_fit(observed) }
  expect all_near(expected_counts(observed), plain)
}

test "rows and columns keep their totals" (counts: [u16; 20]) {
  expect_same_totals(matrix_of(5, counts.map(Int)))
}

test "rows and columns keep their totals when some facies dwarf the others" {
  sizes = [0, 1, 2, 1_000_000]
  for pick in 0..4096 {
    expect_same_totals(matrix_of(3, List.filled_by(6, at => sizes[(pick >> (2 * at)) & 3])))
  }
}

test "rows and columns keep their totals when two large facies nearly tie" {
  sizes = [0, 1, 1_000_000, 1_000_001]
  for pick in 0..4096 {
    expect_same_totals(matrix_of(3, List.filled_by(6, at => sizes[(pick >> (2 * at)) & 3])))
  }
}

// The wrong hub would give counts that look right, since smaller_root clamps what has no root.
test "rows and columns keep their totals when two lopsided facies are rivals for the hub" {
  for back in 10..800 by 20 {
    for pick in 0..256 {
      few = List.filled_by(4, at => (pick >> (2 * at)) & 3)
      expect_same_totals([[0, few[0], few[1]], [few[2], 0, 800], [few[3], back, 0]])
    }
  }
}

type SchemeSize = Int where 4 <= it <= 12

// Only one matrix has both the observed totals and a factor for each row and for each column.
test "a larger study's fit keeps the totals, and favors no pair of facies" (
  size: SchemeSize,
  seed: u64,
) {
  var rng = random.new(seed)
  counts = List.filled_by(size * (size - 1), _ => rng.below(10.pow(rng.below(6))))
  observed = matrix_of(size, counts)
  expect_same_totals(observed)

  fit = expected_counts(observed)
  for a in 0..size {
    for b in 0..a {
      others = List.filled_by(size, at => at).filter(at => at != a and at != b)
      from_a = others.sum(to => fit[a][to])
      from_b = others.sum(to => fit[b][to])
      for to in others {
        expect is_relatively_near(fit[a][to] * from_b, fit[b][to] * from_a)
      }
    }
  }
}

type LargeSchemeSize = Int where 3 <= it <= 60
type Digits = Int where 1 <= it <= 5

// Any counts that have the totals of a matrix of products have that matrix as their exact fit.
test "the fit's error stays in proportion to the study, for many facies and huge counts" (
  size: LargeSchemeSize,
  digits: Digits,
  seed: u64,
) {
  var rng = random.new(seed)
  factors = List.filled_by(2 * size, _ => rng.below(10.pow(1 + rng.below(digits))))
  products = List.filled_by(size, i => List.filled_by(size, j => {
    if i == j { 0 } else { factors[i] * factors[size + j] }
  }))

  // Turning a cycle of three facies round changes no total.
  var observed = copy products
  for first in 0..size - 2 {
    cycle = [(first, first + 1), (first + 1, first + 2), (first + 2, first)]
    turned = cycle.map(((from, to)) => observed[from][to]).min() else panic("it has three steps")
    for (from, to) in cycle {
      observed[from][to] -= turned
      observed[to][from] += turned
    }
  }

  allowed = 1e-15 * F64(observed.sum(row => row.sum()))
  for i, row in expected_counts(observed) {
    for j, cell in row {
      exact = F64(products[i][j])
      expect (cell - exact).abs() <= allowed * exact
    }
  }
}
