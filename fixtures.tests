// A small study that the other tests share.
import ./facies { Analysis }
import ./logs { Bed, Depth, Meaning, Well }

pub const scheme: List<Text> = ["sand", "silt", "mud", "coal"]

// Two codes share a facies, so beds can repeat under different codes.
pub fn lookup(code: Str) -> Meaning {
  match code {
    "S" | "X" => :facies("sand")
    "Z" => :facies("silt")
    "M" => :facies("mud")
    "C" => :facies("coal")
    "L" => :facies("limestone")
    "-" => :lost_core
    else => :unknown
  }
}

pub fn bed(top: Depth, base: Depth, code: Str) -> Bed { Bed { top, base, code } }

pub fn well(beds: [Bed]) -> Well { Well { name: "A-1", beds } }

// Makes a well with a bed for each letter, from base to top. A space is a depth that wasn't logged.
pub fn stacked(codes: Str) -> Well {
  var beds = List<Bed>()
  for at, code in codes.char_list() {
    base = Depth(1000 - at)
    if code != ' ' { beds.push(bed(base - 1, base, "{code}")) }
  }

  well(beds)
}

// Gives each well a name of its own, so that they may log the same depths.
pub fn named_apart(wells: [Well]) -> List<Well> {
  List.filled_by(wells.size, at => Well { name: "W-{at}", beds: wells[at].beds })
}

// Analyzes a two-bed well for each transition of a matrix. The scheme is A, B, C and so on.
pub fn analysis_with(counts: [List<Int>]) -> Analysis {
  names = List.filled_by(counts.size, at => "{Char(u8('A' + at))}")
  var wells = List<Well>()
  for from, row in counts {
    for to, count in row { wells.grow_by(count, stacked(names[from] + names[to])) }
  }

  facies.analyze(named_apart(wells), names, code => :facies(code))
}

// The counts of some studies, whose figures the owner gave.
pub const clear_cycle: List<List<Int>> = [[0, 9, 1], [1, 0, 9], [9, 1, 0]]
pub const unused_facies: List<List<Int>> = [[0, 9, 1, 0], [1, 0, 9, 0], [9, 1, 0, 0], [0, 0, 0, 0]]

pub const branching: List<List<Int>> = [
  [0, 10, 10, 0, 0],
  [0, 0, 0, 12, 0],
  [0, 0, 0, 0, 10],
  [9, 0, 0, 0, 3],
  [0, 0, 0, 0, 0],
]

pub const late_cycle: List<List<Int>> = [[0, 14, 2, 2], [1, 0, 12, 2], [2, 1, 0, 15], [3, 16, 1, 0]]
