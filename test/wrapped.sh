#!/bin/sh
# A package that's built on this one can be added to a project, whose program must not panic.
set -e

package=$PWD
work=$(mktemp -d)
trap 'rm -r "$work"' EXIT

mkdir "$work/basin"
cd "$work/basin"
cp "$package/package.stet" .
stet add "$package" lab/facies > report 2>&1 || { cat report; exit 1; }
rm report

# Makes standard input the body of the package lab/basin, and adds that to a new project.
expect_added() {
  { printf 'pub module\n\nimport lab/facies\n\n'; cat; } > "$work/basin/basin.stet"
  cd "$(mktemp -d "$work/project.XXXXXX")"
  mkdir src
  cp "$package/package.stet" .
  stet add "$work/basin" lab/basin > report 2>&1 || { cat report; exit 1; }
  if grep -E 'error:|unproved' report; then exit 1; fi
}

expect_added <<END
pub fn total() -> Int fails facies.RepeatedFacies | facies.BadLog {
  beds = [facies.Bed { top: 1, base: 2, code: "mud" }, facies.Bed { top: 2, base: 4, code: "sand" }]
  facies.analyze([facies.Well { name: "A-1", beds }], ["sand", "mud"], code => :facies(code)).total
}
END

cat > src/main.stet <<END
must not panic

import lab/basin

fn main() { Console.print("{basin.total()}") }
END
stet release
test "$(out/main)" = 1
