#!/bin/sh
# An importer that bans the option can use the rest of the package, but can't count across gaps.
# Nor can an importer pass a lookup that changes anything.
set -e

# Anything public could bridge gaps without being marked, even a constant that stores a function.
# So this lists every public name, and a new one has to be added here too.
test "$(grep -l '^pub module' ./*.stet)" = ./facies.stet
test "$(stet doc facies.stet --quiet | grep -Eo '^(pub|export) ([a-z]+ )+[A-Za-z0-9_.]+')" = "\
pub type Depth
pub type Bed
pub type Well
pub type Meaning
pub type BadLog
pub type Reason
pub data RepeatedFacies
pub type MinThickness
pub fn MinThickness.new
pub data NegativeMinimum
pub fn analyze
pub restricted fn analyze_across_gaps
pub type Analysis
pub data BadLevel
pub type Verdict
pub data Preferred
pub type OrderTest
pub fn test_order
pub data UnknownFacies
pub data Succession
pub fn typical_succession
pub type Depth
pub data Bed
pub data Well
pub type Meaning
pub data BadLog
pub type Reason"

. test/support/importer.sh
enter_importer_of "$package" lab/facies

# Writes a program that prints how many transitions the function $1 finds in a core with one gap.
# It tests them for order too. Any $2 follows the function's other arguments.
write_program() {
  cat > src/main.stet <<END
import lab/facies { Bed, Well }

fn main() {
  beds = [Bed { top: 1, base: 2, code: "mud" }, Bed { top: 3, base: 4, code: "sand" }]
  analysis = facies.$1([Well { name: "A-1", beds }], ["sand", "mud"], code => :facies(code)$2)
  _ = facies.typical_succession(facies.test_order(analysis, 0.05), "sand")
  Console.print("{analysis.total}")
}
END
}

expect_total() {
  stet build --dev -o program
  test "$(./program)" = "$1"
}

expect_refusal() {
  if stet build --dev -o program > report 2>&1; then
    echo "built a program that should have been refused for $1"
    exit 1
  fi
  grep "$1" report || { cat report; exit 1; }
}

minimum=', facies.MinThickness(0.5)'
write_program analyze_across_gaps
expect_total 1
write_program analyze_across_gaps "$minimum"
expect_total 1

cp package.stet unlimited
for banned in 'lab/facies.analyze_across_gaps' 'other opt-outs'; do
  { cat unlimited; printf 'limits src/main.stet\n  nobody may use %s\n' "$banned"; } > package.stet
  for more in '' "$minimum"; do
    write_program analyze_across_gaps "$more"
    expect_refusal 'over-limits.*analyze_across_gaps'
  done

  # It can still give a minimum.
  write_program analyze "$minimum"
  expect_total 0
done

write_program analyze
expect_total 0

# A program that gives no minimum has only these two failures to list or to match.
cat > src/main.stet <<END
import lab/facies { Analysis, BadLog, RepeatedFacies }

fn analysis() -> Analysis fails RepeatedFacies | BadLog { facies.analyze([], [], _ => :unknown) }

fn main() {
  total = analysis().total catch e {
    match e { RepeatedFacies(_) => -1; BadLog(_) => -2 }
  }

  Console.print("{total}")
}
END
expect_total 0

# A minimum can't be made without its check.
write_program analyze ', facies.MinThickness { value: -1 }'
expect_refusal 'error.*MinThickness'

# An importer can't go round the ban, by the code that the two functions share.
write_program analyze_with
expect_refusal 'not-public.*analyze_with'
printf 'import lab/facies/chain\n\nfn main() { _ = chain.transitions([], :bridged) }\n' > src/main.stet
expect_refusal 'not-listed.*chain'
printf 'import lab/facies\nimport lab/facies/proved\n\nfn main() { _ = proved.analyze_across_gaps_by_table([], [], Map(), facies.MinThickness(0)) }\n' \
  > src/main.stet
expect_refusal 'not-listed.*proved'

cat > src/main.stet <<END
import lab/facies

fn main() {
  var calls = 0
  _ = facies.analyze([], [], _ => { calls += 1; :unknown })
}
END
expect_refusal 'capture-edited'
