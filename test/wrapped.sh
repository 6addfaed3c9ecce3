#!/bin/sh
# A package that's built on this one can be added to a project, whose program must not panic.
set -e

. test/support/importer.sh
enter_importer_of "$package" lab/facies
basin=$PWD
rmdir src

# Makes standard input the body of the package lab/basin, and adds that to a new project.
expect_added() {
  { printf 'pub module\n\nimport lab/facies\n\n'; cat; } > "$basin/basin.stet"
  enter_importer_of "$basin" lab/basin
}

expect_added <<END
pub fn total() -> Int fails facies.RepeatedFacies | facies.BadLog {
  beds = [facies.Bed { top: 1, base: 2, code: "mud" }, facies.Bed { top: 2, base: 4, code: "sand" }]
  facies.analyze([facies.Well { name: "A-1", beds }], ["sand", "mud"], code => :facies(code)).total
}
END

cat > src/main.stet <<END
must not panic

import lab/basin

fn main() { Console.print("{basin.total()}") }
END
stet release
test "$(out/main)" = 1

# What's checked of our code depends on which parts the package reaches. So this tries none of them,
# which leaves the most out of reach, and then each by itself, and then all together.
expect_added <<END
pub fn top_of(bed: facies.Bed) -> facies.Depth { bed.top }
END

refusals='facies.RepeatedFacies | facies.BadLog'
parts="\
pub fn minimum() -> facies.MinThickness fails facies.NegativeMinimum { facies.MinThickness(1) }
pub fn broken(wells: [facies.Well]) -> facies.Analysis fails $refusals { facies.analyze(wells, [], _ => :lost_core) }
pub fn bridged(wells: [facies.Well]) -> facies.Analysis fails $refusals { facies.analyze_across_gaps(wells, [], _ => :lost_core) }
pub fn order(analysis: facies.Analysis) -> facies.OrderTest fails facies.BadLevel { facies.test_order(analysis, 0.05) }
pub fn succession(tested: facies.OrderTest) -> facies.Succession fails facies.UnknownFacies { facies.typical_succession(tested, \"sand\") }"

echo "$parts" | while read -r part; do echo "$part" | expect_added; done
echo "$parts" | expect_added
