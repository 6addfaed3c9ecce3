# facies

A Stet package that builds embedded Markov transition matrices from logged facies successions. It
merges successive beds of one facies, counts upward transitions in one or more wells, and compares
them with chance. Lost core breaks the chain.

Add it to your project with `stet add PATH_TO_THIS_FOLDER lab/facies`.

```stet
import lab/facies { Bed, Meaning, Well }

fn meaning_of(code: Str) -> Meaning {
  match code {
    "St" | "Sr" => :facies("sand")
    "Fm" => :facies("mud")
    "NR" => :lost_core
    else => :unknown
  }
}

fn main() {
  beds: List<Bed> = [
    Bed { top: 10.0, base: 11.5, code: "Fm" },
    Bed { top: 11.5, base: 12.0, code: "Sr" },
    Bed { top: 12.0, base: 14.0, code: "St" },
    Bed { top: 14.0, base: 14.8, code: "NR" },
    Bed { top: 14.8, base: 16.0, code: "Fm" },
  ]

  analysis = facies.analyze([Well { name: "A-1", beds }], ["sand", "mud"], meaning_of)
  Console.print("{analysis.observed}")  // [[0, 1], [0, 0]]: mud lies on sand once.
}
```

demo/main.stet is a longer example, which prints its matrices as tables.

## What goes in
- **Wells,** whose beds may be in any order. Depth grows downward, in any unit. A `Depth` is an exact
  decimal with six places, which `Depth.read(text)` or `Depth.from_float(x, :half_even)` makes.
- **The scheme,** which lists the study's facies in the order that you want the rows and columns.
- **The lookup,** which maps a logger's code to a facies, `:lost_core` or `:unknown`. Depths between
  beds that no bed covers are lost core too, however thin.

The call fails with `BadLog`, which names the well and the bed, if a bed has no thickness, overlaps
another, has an unknown code or maps to a facies outside the scheme. It fails with `RepeatedFacies`
if the scheme lists a facies twice.

## What comes out
Each matrix is indexed as `[from][to]`, where `from` is the facies below.

| Field | What it holds |
|-|-|
| `facies` | The scheme |
| `observed` | The counts of upward transitions, in all of the wells together |
| `expected` | The counts expected by chance, under quasi-independence (Powers and Easterling, 1982) |
| `probabilities` | Each count's share of its row, or zeros if nothing follows that facies |
| `differences` | Observed less expected counts |
| `probability_differences` | Observed less expected probabilities |
| `total` | The number of transitions counted |
| `across_gaps` | How many of those span lost core |

The expected counts are fitted in floats, so a difference that should be zero can come out as 2e-16,
or print as -0.00. To pick out the transitions that beat chance, compare with a threshold, such as
0.01, and not with zero.

## Counting across lost core
`facies.analyze_across_gaps` takes the same arguments, and treats the beds on either side of a gap as
if they touched. Those transitions were never seen, so it's a marked option. To ban it, put this in
your package.stet. A ban on `other opt-outs` covers it too.

```
limits src/main.stet
  nobody may use lab/facies.analyze_across_gaps
```

## What's proved
These are proved for any lookup that always answers the same for one code.
- A call doesn't panic, unless your lookup does or memory runs out. You can call the package from a
  file that says `must not panic`. `stet add` checks this proof, so it may take half a minute.
- Every matrix has a row and a column for each facies, and zeros on its diagonal.
- Without the option, each cell counts exactly the places where a recovered bed of one facies lies
  directly on a bed of the other, in one well. So no transition spans missing core, and the total is
  the number of facies changes within recovered stretches.
- With the option, each cell also counts exactly the places where a recovered bed of one facies lies
  above a bed of the other with only lost core between them, however thick, in one well.
  `across_gaps` is the number of those places, and the total grows by just that much.
- Each probability is its count's share of the row, and a row sums to one, within 1e-13 times the
  number of facies. A facies with no transitions out of it has a row of zeros.
- The expected counts are finite and not negative. That they're the right ones is only tested.
- Each difference is finite, and is the observed count less the expected one. Each difference in
  probability is that divided by the row's observed total, or zero if the row has no transitions.
- A call fails exactly when one of the problems above is there. The failure names one that really
  is there, with its well and its bed, or with the facies that's repeated.

## What's only tested
- The values of the expected counts off the diagonal, which both kinds of difference depend on. They
  agree with iterative proportional fitting on four facies. On up to twelve, they keep the row and
  column totals and are a row's factor times a column's. Those tests allow an error of about 1e-9 of
  a value, and go up to a million transitions in a cell. The error grows with the study. Against
  exact answers, on up to sixty facies and billions of transitions, it's within 1e-15 of a value
  times the number of transitions.
- That the differences in probability lie from -1 to 1, within rounding.
- The wording of a failure's message.
- That a ban stops a program from being built, and that nothing else that's public goes round it.
- Speed. test/large.stet analyzes a million beds of a hundred facies twice, in about a second.
