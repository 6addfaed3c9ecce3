// The schemes, the lookup and the helpers that the other tests share.
import ./facies { Analysis, MinThickness }
import ./logs { Bed, Depth, Meaning, Well }
import ./lost_core { Gaps }

pub const scheme: List<Text> = ["sand", "silt", "mud", "coal"]
pub const short_scheme: List<Text> = ["sand", "mud", "coal"]

pub const shallowest = Depth.units(Int.min_value())
pub const deepest = Depth.units(Int.max_value())

// Some codes share a facies, so beds can repeat under different codes. Limestone and heterolithic
// are in neither scheme.
pub fn lookup(code: Str) -> Meaning {
  match code {
    "S" | "X" | "sand" => :facies("sand")
    "Z" => :facies("silt")
    "M" | "F" | "mud" => :facies("mud")
    "C" => :facies("coal")
    "L" => :facies("limestone")
    "Hs" | "Hm" => :facies("heterolithic")
    "-" => :lost_core
    else => :unknown
  }
}

pub fn bed(top: Depth, base: Depth, code: Str) -> Bed { Bed { top, base, code } }

pub fn well(beds: [Bed]) -> Well { Well { name: "A-1", beds } }

// Makes a well with a bed for each letter, from base to top. A space is a depth that wasn't logged.
pub fn stacked(codes: Str) -> Well {
  var beds = List<Bed>()
  for at, code in codes.char_list() {
    base = Depth(1000 - at)
    if code != ' ' { beds.push(bed(base - 1, base, "{code}")) }
  }

  well(beds)
}

// Gives each well a name of its own, so that they may log the same depths.
pub fn named_apart(wells: [Well]) -> List<Well> {
  List.filled_by(wells.size, at => Well { name: "W-{at}", beds: wells[at].beds })
}

// Calls the public function that treats lost core in this way.
pub fn analysis_of(
  wells: [Well],
  gaps: Gaps,
  minimum: Depth = 0,
  names: [Text] = short_scheme,
) -> Analysis {
  match gaps {
    :broken => facies.analyze(wells, names, lookup, MinThickness(minimum))
    :bridged => facies.analyze_across_gaps(wells, names, lookup, MinThickness(minimum))
  }
}

// A test that calls this is run with each kind of analysis.
pub fn either_analysis(
  wells: [Well],
  minimum: Depth = 0,
  names: [Text] = short_scheme,
) -> Analysis {
  analysis_of(wells, each(Gaps.all), minimum, names)
}

pub fn refusal_of(wells: [Well], minimum: Depth = 0) -> Text {
  _ = either_analysis(wells, minimum) catch e { return "{e}" }
  "accepted"
}

// The scheme A, B, C and so on.
pub fn lettered_scheme(size: Size) -> List<Text> {
  List.filled_by(size, at => "{Char(u8('A' + at))}")
}

// Analyzes a two-bed well for each transition of a matrix, in a lettered scheme.
pub fn analysis_with(counts: [List<Int>]) -> Analysis {
  names = lettered_scheme(counts.size)
  var wells = List<Well>()
  for from, row in counts {
    for to, count in row { wells.grow_by(count, stacked(names[from] + names[to])) }
  }

  facies.analyze(named_apart(wells), names, code => :facies(code))
}

// Writes each row of a matrix on a line.
pub fn rounded(matrix: [List<F64>], places: u8) -> List<Text> {
  matrix.map(row => row.map(cell => cell.to_fixed(places)).join(" "))
}

// Unlike F64.is_near, this allows more error in a larger figure.
pub fn is_relatively_near(found: F64, exact: F64) -> Bool {
  (found - exact).abs() <= 1e-9 * (1.0 + exact.abs())
}

// The counts of some studies that show order.
pub const clear_cycle: List<List<Int>> = [[0, 9, 1], [1, 0, 9], [9, 1, 0]]
pub const unused_facies: List<List<Int>> = [[0, 9, 1, 0], [1, 0, 9, 0], [9, 1, 0, 0], [0, 0, 0, 0]]

pub const branching: List<List<Int>> = [
  [0, 10, 10, 0, 0],
  [0, 0, 0, 12, 0],
  [0, 0, 0, 0, 10],
  [9, 0, 0, 0, 3],
  [0, 0, 0, 0, 0],
]

pub const late_cycle: List<List<Int>> = [[0, 14, 2, 2], [1, 0, 12, 2], [2, 1, 0, 15], [3, 16, 1, 0]]
