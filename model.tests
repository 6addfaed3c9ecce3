// Compares the package with a plain model, which is written from SPEC.md and knows no depths.
import random
import ./chance
import ./facies { Analysis, Bed, Depth, Well }
import ./fixtures { bed, lookup, scheme }

// A piece of core, with the code that it's logged under and its row in the scheme.
table Piece  | code: Str? | row: Int? {
  sand       | "S"        | 0
  cross_beds | "X"        | 0
  silt       | "Z"        | 1
  mud        | "M"        | 2
  coal       | "C"        | 3
  lost       | "-"        | none
  not_logged | none       | none
}

// From a millionth of a unit of depth to more than a hundred million units.
data Thickness { digits: u8, magnitude: Magnitude }

type Magnitude = Int where 0 <= it <= 12

// A core's pieces from base to top.
type Core = List<(Piece, Thickness)>

fn logged(core: Core, seed: u64) -> Well {
  var beds = List<Bed>(), base = Depth.units(300)
  for (piece, thickness) in core {
    top = base - Depth.units((Int(thickness.digits) + 1) * 10.pow(thickness.magnitude))
    if piece.code is some(code) { beds.push(bed(top, base, code)) }
    base = top
  }

  var rng = random.new(seed)
  rng.shuffle(edit beds)
  Well { name: "model", beds }
}

// Splits a core into its recovered stretches.
fn stretches(core: Core) -> List<List<Int>> {
  var found: List<List<Int>> = [[]]
  for (piece, _) in core {
    if piece.row is some(row) { found[found.size - 1].push(row) } else { found.push([]) }
  }

  found
}

fn plain_counts(chains: [List<Int>]) -> List<List<Int>> {
  var counts = List.filled(4, List.filled(4, 0))
  for chain in chains {
    var merged = chain
    merged.dedup()
    for at in 1..merged.size { counts[merged[at - 1]][merged[at]] += 1 }
  }

  counts
}

fn is_near(a: F64, b: F64) -> Bool { (a - b).abs() <= 1e-9 }

fn expect_consistent(analysis: Analysis) {
  expect analysis.total == analysis.observed.sum(row => row.sum())

  // chance.tests checks the fit itself.
  expect analysis.expected == chance.expected_counts(analysis.observed)
  for from, row in analysis.observed {
    expect row[from] == 0 and analysis.expected[from][from] == 0.0
    outgoing = F64(row.sum())
    expect is_near(analysis.expected[from].sum(), outgoing)
    expect is_near(analysis.probabilities[from].sum(), if outgoing == 0.0 { 0.0 } else { 1.0 })
    for to, count in row {
      expected = analysis.expected[from][to]
      expect 0.0 <= expected <= outgoing + 1e-9
      expect analysis.differences[from][to] == F64(count) - expected
      (seen, by_chance) = if outgoing == 0.0 {
        (0.0, 0.0)
      } else {
        (F64(count) / outgoing, expected / outgoing)
      }

      expect analysis.probabilities[from][to] == seen
      expect is_near(analysis.probability_differences[from][to], seen - by_chance)
    }
  }
}

test "the counts are the changes within recovered stretches" (cores: List<Core>, seed: u64) {
  analysis = facies.analyze(cores.map(core => logged(core, seed)), scheme, lookup)
  expect analysis.observed == plain_counts(cores.flat_map(stretches))
  expect analysis.across_gaps == 0
  expect_consistent(analysis)
}

test "the option joins a well's stretches, and reports what that added" (
  cores: List<Core>,
  seed: u64,
) {
  analysis = facies.analyze_across_gaps(cores.map(core => logged(core, seed)), scheme, lookup)
  expect analysis.observed == plain_counts(cores.map(core => stretches(core).flat_map(s => s)))

  within_stretches = plain_counts(cores.flat_map(stretches)).sum(row => row.sum())
  expect analysis.across_gaps == analysis.total - within_stretches
  expect_consistent(analysis)
}
