// A small study that the other tests share.
import ./logs { Bed, Depth, Meaning, Well }

pub const scheme: List<Text> = ["sand", "silt", "mud", "coal"]

// Two codes share a facies, so beds can repeat under different codes.
pub fn lookup(code: Str) -> Meaning {
  match code {
    "S" | "X" => :facies("sand")
    "Z" => :facies("silt")
    "M" => :facies("mud")
    "C" => :facies("coal")
    "L" => :facies("limestone")
    "-" => :lost_core
    else => :unknown
  }
}

pub fn bed(top: Depth, base: Depth, code: Str) -> Bed { Bed { top, base, code } }

pub fn well(beds: [Bed]) -> Well { Well { name: "A-1", beds } }

// Makes a well with a bed for each letter, from base to top. A space is a depth that wasn't logged.
pub fn stacked(codes: Str) -> Well {
  var beds = List<Bed>()
  for at, code in codes.char_list() {
    base = Depth(1000 - at)
    if code != ' ' { beds.push(bed(base - 1, base, "{code}")) }
  }

  well(beds)
}
