# facies

A Stet package that builds embedded Markov transition matrices from logged facies successions. It
merges successive beds of one facies, counts upward transitions in one or more wells, and compares
them with chance. Lost core breaks the chain, and beds that are too thin to matter can be left out.
It then tests whether the order is real, and finds the typical succession.

Add it to your project with `stet add PATH_TO_THIS_FOLDER lab/facies`.

```stet
import lab/facies { Bed, Meaning, Well }

fn meaning_of(code: Str) -> Meaning {
  match code {
    "St" | "Sr" => :facies("sand")
    "Fm" => :facies("mud")
    "NR" => :lost_core
    else => :unknown
  }
}

fn main() {
  beds: List<Bed> = [
    Bed { top: 10.0, base: 11.5, code: "Fm" },
    Bed { top: 11.5, base: 12.0, code: "Sr" },
    Bed { top: 12.0, base: 14.0, code: "St" },
    Bed { top: 14.0, base: 14.8, code: "NR" },
    Bed { top: 14.8, base: 16.0, code: "Fm" },
  ]

  analysis = facies.analyze([Well { name: "A-1", beds }], ["sand", "mud"], meaning_of)
  Console.print("{analysis.observed}")  // [[0, 1], [0, 0]]: mud lies on sand once.
}
```

demo/main.stet is a longer example, which prints its matrices as tables and tests them for order.

## What goes in
- **Wells,** whose beds may be in any order. Depth grows downward, in any unit. A `Depth` is an exact
  decimal with six places, which `Depth.read(text)` or `Depth.from_float(x, :half_even)` makes.
  Wells with exactly the same name are cores of one well. They may touch or lie apart, and each is
  its own chain. Wells with different names are never compared, even A-1 and a-1.
- **The scheme,** which lists the study's facies in the order that you want the rows and columns.
- **The lookup,** which maps a logger's code to a facies, `:lost_core` or `:unknown`. Depths between
  beds that no bed covers are lost core too, however thin.

The call fails with `BadLog`, which names the well and the bed, if a bed has no thickness, overlaps
another, has an unknown code or maps to a facies outside the scheme. The bed that it overlaps may be
in any well of the same name, and either may be thin or logged lost core. So a log that's given
twice is refused. The call fails with `RepeatedFacies` if the scheme lists a facies twice.

**Depths have to meet exactly.** This log has a gap of 0.01, which is lost core. So it gives no
transitions and no failure, even with a minimum thickness.

```stet
beds: List<Bed> = [
  Bed { top: 10.00, base: 10.99, code: "Fm" },
  Bed { top: 11.00, base: 11.99, code: "St" },
]
```

Make each bed's base the next one's top. With 10.00 to 11.00, then 11.00 to 12.00, mud lies on sand
once.

## What comes out
Each matrix is indexed as `[from][to]`, where `from` is the facies below.

| Field | What it holds |
|-|-|
| `facies` | The scheme |
| `observed` | The counts of upward transitions, in all of the wells together |
| `expected` | The counts expected by chance, under quasi-independence (Powers and Easterling, 1982) |
| `probabilities` | Each count's share of its row, or zeros if nothing follows that facies |
| `differences` | Observed less expected counts |
| `probability_differences` | Observed less expected probabilities |
| `total` | The number of transitions counted |
| `across_gaps` | How many of those span lost core |
| `beds_left_out` | How many logged beds were thinner than the minimum, in all of the wells together, or 0 if there's no minimum |

The expected counts are fitted in floats, so a difference that should be zero can come out as 2e-16,
or print as -0.00. Random successions show large differences too, so to pick out the transitions
that beat chance, use the test for order.

## Leaving out thin beds
One logger records every mud drape in a sand, and another doesn't. To compare their wells, give
either kind of analysis a minimum thickness, in the logs' own unit.

```stet
beds: List<Bed> = [
  Bed { top: 8.0, base: 10.0, code: "Fm" },
  Bed { top: 10.0, base: 10.8, code: "Sr" },
  Bed { top: 10.8, base: 10.82, code: "Fm" },  // A drape
  Bed { top: 10.82, base: 12.0, code: "St" },
]

minimum = facies.MinThickness(0.05)
analysis = facies.analyze([Well { name: "A-2", beds }], ["sand", "mud"], meaning_of, minimum)
Console.print("{analysis.observed}")  // [[0, 1], [0, 0]], and not [[0, 2], [1, 0]]
Console.print("{analysis.beds_left_out}")  // 1
```

- A bed that's thinner than the minimum is left out, and what lies below and above it are taken to
  touch. If those have the same facies they merge, and otherwise that's one transition. Exactly the
  minimum is thick enough.
- Successive touching beds of one facies are measured together, even under different codes. They're
  measured once, on the log as given, so thin beds don't add up because something between them went.
- Several thin beds in a row all go, and so does one at the top or base of a well.
- **Lost core is never left out, however thin.** It still breaks the chain, or counts in
  `across_gaps`, and isn't counted in `beds_left_out`.
- Thin beds are checked like any others, so one can still get its log refused.

`MinThickness` takes a `Depth`, and fails with `NegativeMinimum`, which names it, if it's below zero.
The result can be tested for order like any other.

## Testing for order
`facies.test_order` takes an analysis and a significance level. It fails with `BadLevel` unless the
level is above 0 and below 0.5.

```stet
order = facies.test_order(analysis, 0.05)
Console.print("{order.verdict}, with p = {order.p_value}")
for step in order.preferred { Console.print("{step.lower} to {step.upper}") }

succession = facies.typical_succession(order, "sand")
Console.print(succession.facies.join(", "))
if succession.returns_to is some(name) { Console.print("and back to {name}") }
```

**Rare facies make noise look ordered too often, so group them before you test.** Of 2,000 random
wells of 100 beds, with nine facies in the shares 30, 30, 20, 10, 4, 2, 2, 1 and 1, 14% were ordered
at a level of 0.05. With the five rarest as one facies, about 5% were, as the level intends. To group
facies, have your lookup map their codes to one name in the scheme.

A probability is compared with the level as it's reported, with no tolerance. So one that equals the
level but for rounding, as a tail probability of 1/16 does at 0.0625, may fall on either side of it.

A cell is *possible* if its expected count is above zero.

| Field | What it holds |
|-|-|
| `verdict` | `:ordered` if the p-value is at or below the level, and otherwise `:not_shown`, unless it's `:untestable`. Rare facies make it `:ordered` too often, as above |
| `preferred` | If the verdict is ordered, the cells whose tail probability is at or below the level. These are the arrows for a facies relationship diagram |
| `residuals` | Observed less expected, over the square root of expected, or 0 if the cell isn't possible |
| `chi_square` | The sum of the squared residuals |
| `degrees_of_freedom` | The possible cells, less the rows and the columns that have transitions, plus one |
| `p_value` | The upper tail of the chi-square distribution |
| `tail_probabilities` | The binomial probability of at least the observed count, out of the row's total (Harper, 1984), or 1 if the cell isn't possible |
| `possible_cells` | The number of possible cells |
| `small_cells` | How many of those have an expected count below 4.999999. If many do, the p-value is rough |
| `facies`, `level`, `across_gaps` | The scheme, the level, and how many of the tested transitions span lost core |

Each `Preferred` has its `lower` and `upper` facies, `observed`, `expected` and `tail_probability`.
The most often observed comes first. Ties go by the lower facies' place in the scheme, then the
upper's.

With no transitions, or no degrees of freedom, the totals allow only one matrix, and the verdict is
`:untestable`. Chi-square, the degrees of freedom and the residuals are then exactly 0, and the
p-value and the tail probabilities exactly 1. That's so for any study of two facies, like the first
example.

`facies.typical_succession` starts at the facies that you name, and keeps following the first listed
preferred transition out of the current one. It stops when there's none, or when that leads to a
facies that it has visited, which `returns_to` then names. It fails with `UnknownFacies` if the name
isn't in the scheme.

## Counting across lost core
`facies.analyze_across_gaps` takes the same arguments, and treats the beds on either side of a gap
as if they touched. Those transitions were never seen, so it's a marked option. To ban it, put this
in your package.stet. A ban on `other opt-outs` covers it too. Neither stops you from giving a
minimum thickness, or from testing for order.

```
limits src/main.stet
  nobody may use lab/facies.analyze_across_gaps
```

## What's proved
These are proved for any lookup that always answers the same for one code.

**Refusals and panics**
- A call doesn't panic, unless your lookup does or memory runs out. `stet add` checks this proof,
  so it may take a minute. You can call the package from a file that says `must not panic`, directly
  or through a package that's built on it. Your project then proves it again, and that it manages to
  is only tested.
- An analysis fails exactly when it has one of the problems under "What goes in", whatever the
  minimum. The failure names a real one, with its well and bed, or with the repeated facies.
- A study that logs any depth twice under one well's name is refused. A refusal for overlap names
  two beds that really overlap, and were both logged under the name that it gives.
- A minimum is refused exactly when it's negative, a level when it isn't above 0 and below 0.5, and
  the start of a succession when it's outside the scheme. A refused minimum or start is named.

**The counts.** A bed is *thin* if it's thinner than the minimum, when measured together with the
touching beds of its facies. Beds on either side of lost core are measured apart, in both kinds of
analysis. With a minimum of zero no bed is thin. That giving none is the same is only tested.
- Every matrix of an analysis has a row and a column for each facies, and zeros on its diagonal.
- In `analyze`, each cell counts exactly the places in a well where a bed of one facies lies on a
  bed of the other, directly or with only thin beds between them, and neither is thin. So no
  transition uses a thin bed, spans lost core or joins two wells.
- `analyze_across_gaps` also counts exactly the places that have lost core between the two beds,
  however thick, and nothing else but thin beds. `across_gaps` is the number of those.
- `total` is the sum of the cells, and `beds_left_out` is the number of thin beds.
- Each probability is its count's share of the row, and a row sums to one, within 1e-13 times the
  number of facies. A facies with no transitions out of it has a row of zeros.

**The comparison with chance.** That the expected counts, p-values and other statistics are the right
ones is only tested. These rules are proved of the figures as they're reported.
- The expected counts are finite and not negative.
- Each difference is finite, and is the observed count less the expected one. Each difference in
  probability is that divided by the row's observed total, or zero if the row has no transitions.
- A test for order reports your level, and the analysis's scheme and `across_gaps`.
- No p-value or tail probability is below 0 or above 1, since each is clamped to that range. That
  none is NaN is only tested.
- The verdict is ordered exactly when the p-value is at or below the level, and untestable exactly
  when the degrees of freedom are 0. Nothing is preferred unless it's ordered.
- If it's ordered, the preferred transitions are the cells whose tail probability is at or below the
  level, and whose count beats the expected one by more than 0.25. Each has its own cell's names and
  figures, and the most often observed comes first. That margin is checked on every call, to keep out
  a cell that's above chance only by rounding. How large the rounding gets is only tested.
- A typical succession begins where you asked, takes the first listed preferred transition at each
  step, and lists no facies twice. It always ends, and only when there's no next step or that step
  leads to a facies that it has listed, which `returns_to` then names.

## What's only tested
- The values of the expected counts off the diagonal, which both kinds of difference depend on. They
  agree with iterative proportional fitting on four facies. On up to twelve, they keep the row and
  column totals and are a row's factor times a column's. Those tests allow an error of about 1e-9 of
  a value, and go up to a million transitions in a cell. The error grows with the study. Against
  exact answers, on up to sixty facies and billions of transitions, it's within 1e-15 of a value
  times the number of transitions.
- That the differences in probability lie from -1 to 1, within rounding.
- The figures of a test for order, including an untestable study's zeros and ones. They agree with a
  plain model on up to eight facies. For up to a million transitions, p-values and tail
  probabilities above 1e-100 are meant to be right to 0.01%. They're within 1e-7 of their value in
  some twenty cases that were worked out to 60 digits, which go up to a million trials and out to
  1e-100.
- That no figure of a test for order is infinite or NaN, with up to a billion transitions in a cell.
- The order of preferred transitions that tie, that none is listed twice, and that the margin of
  0.25 leaves none out. In theory, a tail probability below 0.5 takes a margin of more than 0.3.
- That giving no minimum thickness is the same as giving zero.
- The wording of a failure's message.
- That other projects can repeat the proof that no call panics. Programs that must not panic are
  released when they also read depths from text, read CSV, or use `erfc`, `gamma` and sixteen other
  float functions. Packages that use none, each or all of this one's functions are added cleanly.
- Which problem is reported when a study has several.
- That a ban stops a program from being built, and that nothing else that's public goes round it.
- Speed. test/large.stet analyzes a million beds of a hundred facies twenty times, in about five
  seconds. It fails if testing them for order takes more than a second. It also fails if an analysis
  takes a second more than twice as long with a minimum as without, or in 250,000 wells as in one,
  whether they share names or not. Timed by hand, a minimum adds a tenth to a quarter, and 250,000
  wells take a tenth to a quarter of a second.
