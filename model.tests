// Compares the package with a plain model, which is written from the rules and knows no depths.
import random
import ./chance
import ./facies { Analysis, Bed, Depth, MinThickness, Well }
import ./fixtures { bed, lookup, named_apart, scheme }

// A piece of core, with the code that it's logged under and its row in the scheme.
table Piece  | code: Str? | row: Int? {
  sand       | "S"        | 0
  cross_beds | "X"        | 0
  silt       | "Z"        | 1
  mud        | "M"        | 2
  coal       | "C"        | 3
  lost       | "-"        | none
  not_logged | none       | none
}

// From a millionth of a unit of depth to more than a hundred million units.
data Thickness { digits: u8, magnitude: Magnitude }

fn Thickness.depth(self) -> Depth { Depth.units((Int(@digits) + 1) * 10.pow(@magnitude)) }

type Magnitude = Int where 0 <= it <= 12

// A core's pieces from base to top.
type Core = List<(Piece, Thickness)>

fn shuffled_well(core: Core, seed: u64) -> Well {
  var beds = List<Bed>(), base = Depth.units(300)
  for (piece, thickness) in core {
    top = base - thickness.depth()
    if piece.code is some(code) { beds.push(bed(top, base, code)) }
    base = top
  }

  var rng = random.new(seed)
  rng.shuffle(edit beds)
  Well { name: "model", beds }
}

fn shuffled_wells(cores: [Core], seed: u64) -> List<Well> {
  named_apart(cores.map(core => shuffled_well(core, seed)))
}

// Splits a core into its recovered stretches.
fn stretches(core: Core) -> List<List<Int>> {
  var found: List<List<Int>> = [[]]
  for (piece, _) in core {
    if piece.row is some(row) { found[found.size - 1].push(row) } else { found.push([]) }
  }

  found
}

fn plain_counts(chains: [List<Int>]) -> List<List<Int>> {
  var counts = List.filled(4, List.filled(4, 0))
  for chain in chains {
    var merged = chain
    merged.dedup()
    for at in 1..merged.size { counts[merged[at - 1]][merged[at]] += 1 }
  }

  counts
}

fn expect_consistent(analysis: Analysis) {
  expect analysis.total == analysis.observed.sum(row => row.sum())

  // chance.tests checks the fit itself.
  expect analysis.expected == chance.expected_counts(analysis.observed)
  for from, row in analysis.observed {
    expect row[from] == 0 and analysis.expected[from][from] == 0.0
    outgoing = F64(row.sum())
    expect analysis.expected[from].sum().is_near(outgoing, 1e-9)
    expect analysis.probabilities[from].sum().is_near(if outgoing == 0.0 { 0.0 } else { 1.0 }, 1e-9)
    for to, count in row {
      expected = analysis.expected[from][to]
      expect 0.0 <= expected <= outgoing + 1e-9
      expect analysis.differences[from][to] == F64(count) - expected
      (seen, by_chance) = if outgoing == 0.0 {
        (0.0, 0.0)
      } else {
        (F64(count) / outgoing, expected / outgoing)
      }

      expect analysis.probabilities[from][to] == seen
      expect analysis.probability_differences[from][to].is_near(seen - by_chance, 1e-9)
    }
  }
}

test "the counts are the changes within recovered stretches" (cores: List<Core>, seed: u64) {
  analysis = facies.analyze(shuffled_wells(cores, seed), scheme, lookup)
  expect analysis.observed == plain_counts(cores.flat_map(stretches))
  expect analysis.across_gaps == 0
  expect_consistent(analysis)
}

test "the option joins a well's stretches, and reports what that added" (
  cores: List<Core>,
  seed: u64,
) {
  analysis = facies.analyze_across_gaps(shuffled_wells(cores, seed), scheme, lookup)
  expect analysis.observed == plain_counts(cores.map(core => stretches(core).flat_map(s => s)))

  within_stretches = plain_counts(cores.flat_map(stretches)).sum(row => row.sum())
  expect analysis.across_gaps == analysis.total - within_stretches
  expect_consistent(analysis)
}

// A piece's thickness, with that of the pieces of its facies that run on above and below it.
fn measured(core: Core, at: Int) -> Depth {
  var low = at, high = at + 1
  while low > 0 and core[low - 1].0.row == core[at].0.row { low -= 1 }
  while high < core.size and core[high].0.row == core[at].0.row { high += 1 }
  core[low..high].sum(((_, thickness)) => thickness.depth())
}

// Deletes the thin pieces, as a user would by hand.
fn without_thin(core: Core, minimum: Depth) -> Core {
  var kept = Core()
  for at, (piece, thickness) in core {
    if piece.row is none or measured(core, at) >= minimum { kept.push((piece, thickness)) }
  }

  kept
}

fn expect_as_by_hand(cores: [Core], minimum: Depth, seed: u64) {
  wells = shuffled_wells(cores, seed)
  edited = cores.map(core => without_thin(core, minimum))
  left_out = cores.sum(core => core.size) - edited.sum(core => core.size)

  broken = facies.analyze(wells, scheme, lookup, MinThickness(minimum))
  expect broken.observed == plain_counts(edited.flat_map(stretches))
  expect broken.across_gaps == 0 and broken.beds_left_out == left_out
  expect_consistent(broken)

  bridged = facies.analyze_across_gaps(wells, scheme, lookup, MinThickness(minimum))
  expect bridged.observed == plain_counts(edited.map(core => stretches(core).flat_map(s => s)))
  expect bridged.across_gaps == bridged.total - broken.total and bridged.beds_left_out == left_out
  expect_consistent(bridged)
}

test "a minimum gives the counts of a log whose thin beds were deleted" (
  cores: List<Core>,
  minimum: Thickness,
  seed: u64,
) {
  expect_as_by_hand(cores, minimum.depth(), seed)
}

// Pieces of one to three millionths often add up to just the minimum, or to just less.
test "so it does when every bed is near the minimum" (pieces: List<(Piece, u8)>, seed: u64) {
  core = pieces.map(((piece, size)) => (piece, Thickness { digits: size % 3, magnitude: 0 }))
  for units in 0..=6 { expect_as_by_hand([core], Depth.units(units), seed) }
}

test "a minimum of zero changes nothing" (cores: List<Core>, seed: u64) {
  wells = shuffled_wells(cores, seed)
  broken = facies.analyze(wells, scheme, lookup)
  expect facies.analyze(wells, scheme, lookup, MinThickness(0)) == broken

  bridged = facies.analyze_across_gaps(wells, scheme, lookup)
  expect facies.analyze_across_gaps(wells, scheme, lookup, MinThickness(0)) == bridged
  expect broken.beds_left_out == 0 and bridged.beds_left_out == 0
}
