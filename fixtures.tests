// A small study that the other tests share.
import ./logs { Bed, Depth, Meaning, Well }

pub const scheme: List<Text> = ["sand", "silt", "mud", "coal"]

// Two codes share a facies, so beds can repeat under different codes.
pub fn lookup(code: Str) -> Meaning {
  match code {
    "S" | "X" => :facies("sand")
    "Z" => :facies("silt")
    "M" => :facies("mud")
    "C" => :facies("coal")
    "L" => :facies("limestone")
    "-" => :lost_core
    else => :unknown
  }
}

pub fn bed(top: Depth, base: Depth, code: Str) -> Bed { Bed { top, base, code } }

pub fn well(beds: [Bed]) -> Well { Well { name: "A-1", beds } }
