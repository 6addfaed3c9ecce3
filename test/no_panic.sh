#!/bin/sh
# An importer isn't warned of any guard, and can call every function from code that must not panic.
set -e

. test/support/importer.sh
enter_importer_of "$package" lab/facies

# An importer's release proves again that our code can't panic, and what else the program calls can
# decide whether it does. So this one calls all of the package, and much of std besides.
cat > src/main.stet <<END
must not panic

import csv
import json
import lab/facies { Bed, Depth, Well }

fn read_beds(text: Str) -> List<Bed> {
  csv.rows(text, ',').filter_map(row => {
    [top, base, code] = row else return none
    Bed {
      top: try Depth.read(top),
      base: try Depth.from_float(try base.to_float(), :half_even),
      code: code.trim().lower_ascii(),
    }
  })
}

fn own_sums(x: F64) -> List<F64> {
  [x.erf(), x.erfc(), x.gamma(), x.ln_gamma(), x.exp(), x.expm1(), x.ln(), x.log1p(), x.log10()]
    + [x.pow(x), x.cbrt(), x.hypot(x), x.sin(), x.tan(), x.asin(), x.atan2(x), x.tanh(), x.acosh()]
}

fn main() {
  wells = [Well { name: "A-1", beds: read_beds("1,2,mud\n3,4,Sand") }]
  scheme: List<Text> = ["sand", "mud"]
  broken = facies.analyze(wells, scheme, code => :facies(code)) catch e {
    Console.print("{e}")
    return
  }

  bridged = facies.analyze_across_gaps(wells, scheme, code => :facies(code))
  minimum = facies.MinThickness(Depth.read("0.5") else return)
  known = Set.of(scheme)
  _ = facies.analyze(wells, scheme, c => if known.has(c) { :facies(c) } else { :unknown }, minimum)
  _ = facies.analyze_across_gaps(wells, scheme, code => :facies(code), minimum)
  order = facies.test_order(bridged, 0.05)
  succession = facies.typical_succession(order, "sand")
  Log.line("{own_sums(order.p_value).sorted_by(x => x).map(x => x.to_fixed(3)).join(" ")}")
  Console.print("{broken.total} {bridged.total} {json.encode(succession.facies)}")
}
END
stet release
test "$(out/main)" = '0 1 ["sand"]'

# Releases a program that analyzes mud from the depth $1 on sand, and expects it to print $3 for $2.
expect_released() {
  cat > src/main.stet <<END
must not panic

import lab/facies { Bed, Depth, Well }

fn main() {
  top: Depth = $1
  beds = [Bed { top, base: 2, code: "mud" }, Bed { top: 2, base: 4, code: "sand" }]
  analysis = facies.analyze([Well { name: "A-1", beds }], ["sand", "mud"], code => :facies(code))
  answer = $2
  Console.print("{answer}")
}
END
  stet release
  test "$(out/main)" = "$3"
}

from_text='Depth.read("1.5") else return'
expect_released "$from_text" analysis.observed '[[0, 1], [0, 0]]'
expect_released "$from_text" 'facies.test_order(analysis, 0.05).verdict' untestable

sum='analysis.differences.sum(row => row.sum())'
expect_released 1.5 "$sum.erfc()" 1
expect_released 1.5 "($sum + 3.0).gamma()" 2
