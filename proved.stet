// Has both analyses proved for any lookup. Nothing here is a lemma, as the files in proofs/ are.
// Stet looks for a file of just this name when it proves a library, so don't rename it.
//
// A function that takes a lookup is proved for the lookups that it's given. These calls give it one
// that reads an arbitrary table, which covers any lookup that always answers the same for one code.
import ./facies { Analysis, Meaning, MinThickness, Well }

pub fn analyze_by_table(
  wells: [Well],
  scheme: [Text],
  meanings: Map<Text, Meaning>,
  minimum: MinThickness,
) -> Analysis {
  facies.analyze(wells, scheme, code => meanings.get(code) else :unknown, minimum)
}

pub fn analyze_across_gaps_by_table(
  wells: [Well],
  scheme: [Text],
  meanings: Map<Text, Meaning>,
  minimum: MinThickness,
) -> Analysis {
  facies.analyze_across_gaps(wells, scheme, code => meanings.get(code) else :unknown, minimum)
}
