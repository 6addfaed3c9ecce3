#!/bin/sh
# An importer isn't warned of any guard, and can call every function from code that must not panic.
set -e

package=$PWD
importer=$(mktemp -d)
trap 'rm -r "$importer"' EXIT
cd "$importer"
mkdir src
cp "$package/package.stet" .
stet add "$package" lab/facies > report 2>&1 || { cat report; exit 1; }
if grep 'unproved guard' report; then exit 1; fi

cat > src/main.stet <<END
must not panic

import lab/facies { Bed, Well }

fn main() {
  beds = [Bed { top: 1, base: 2, code: "mud" }, Bed { top: 3, base: 4, code: "sand" }]
  wells = [Well { name: "A-1", beds }]
  broken = facies.analyze(wells, ["sand", "mud"], code => :facies(code))
  bridged = facies.analyze_across_gaps(wells, ["sand", "mud"], code => :facies(code))
  minimum = facies.MinThickness(0.5)
  _ = facies.analyze(wells, ["sand", "mud"], code => :facies(code), minimum)
  _ = facies.analyze_across_gaps(wells, ["sand", "mud"], code => :facies(code), minimum)
  succession = facies.typical_succession(facies.test_order(bridged, 0.05), "sand")
  Console.print("{broken.total} {bridged.total} {succession.facies}")
}
END
stet prove

# Releases a program that analyzes mud from the depth $1 on sand, and expects it to print $3 for $2.
expect_released() {
  cat > src/main.stet <<END
must not panic

import lab/facies { Bed, Depth, Well }

fn main() {
  top: Depth = $1
  beds = [Bed { top, base: 2, code: "mud" }, Bed { top: 2, base: 4, code: "sand" }]
  analysis = facies.analyze([Well { name: "A-1", beds }], ["sand", "mud"], code => :facies(code))
  answer = $2
  Console.print("{answer}")
}
END
  stet release
  test "$(out/main)" = "$3"
}

from_text='Depth.read("1.5") else return'
expect_released "$from_text" analysis.observed '[[0, 1], [0, 0]]'
expect_released "$from_text" 'facies.test_order(analysis, 0.05).verdict' untestable

sum='analysis.differences.sum(row => row.sum())'
expect_released 1.5 "$sum.erfc()" 1
expect_released 1.5 "($sum + 3.0).gamma()" 2
