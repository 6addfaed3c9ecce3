# facies

This Stet package tests whether the facies in your cores follow one another in a real order, and
finds what that order is. That's evidence for a depositional model. You give it the logged beds of
one or more wells. It merges successive beds of one facies, counts how often each facies lies on
each other one, and compares those counts with chance. The method is known as embedded Markov chain
analysis.

## From beds to a typical succession
Add the package to your project with `stet add PATH_TO_THIS_FOLDER lab/facies`. That checks its
proofs, so it may take a minute. Then save this as src/main.stet, and run `stet run`.

```stet
import lab/facies { Bed, Meaning, Well }

// Says what each of the logger's codes means in this study.
fn meaning_of(code: Str) -> Meaning {
  match code {
    "St" | "Sr" => :facies("sand")
    "Fm" => :facies("mud")
    "C" => :facies("coal")
    "NR" => :lost_core
    else => :unknown
  }
}

fn main() {
  beds: List<Bed> = [
    Bed { top: 10.0, base: 11.5, code: "St" },
    Bed { top: 11.5, base: 11.9, code: "C" },
    Bed { top: 11.9, base: 13.0, code: "Fm" },
    Bed { top: 13.0, base: 13.8, code: "Sr" },
    Bed { top: 13.8, base: 15.2, code: "St" },
    Bed { top: 15.2, base: 15.5, code: "C" },
    Bed { top: 15.5, base: 17.0, code: "Fm" },
    Bed { top: 17.0, base: 18.4, code: "St" },
    Bed { top: 18.4, base: 19.0, code: "NR" },
    Bed { top: 19.0, base: 20.1, code: "Sr" },
    Bed { top: 20.1, base: 20.6, code: "C" },
    Bed { top: 20.6, base: 22.0, code: "Fm" },
    Bed { top: 22.0, base: 24.3, code: "St" },
    Bed { top: 24.3, base: 24.5, code: "C" },
    Bed { top: 24.5, base: 25.7, code: "Fm" },
    Bed { top: 25.7, base: 27.0, code: "Sr" },
    Bed { top: 27.0, base: 27.6, code: "C" },
    Bed { top: 27.6, base: 28.8, code: "Fm" },
    Bed { top: 28.8, base: 31.0, code: "St" },
  ]

  analysis = facies.analyze([Well { name: "A-1", beds }], ["sand", "mud", "coal"], meaning_of)
  Console.print("Counts: {analysis.observed}")

  order = facies.test_order(analysis, 0.05)
  Console.print("Verdict: {order.verdict}, with p = {order.p_value.to_fixed(4)}")
  Console.print("Small cells: {order.small_cells} of {order.possible_cells}")

  succession = facies.typical_succession(order, "sand")
  ending = if succession.returns_to is some(name) { ", and back to {name}" } else { "" }
  Console.print("Typical succession: {succession.facies.join(", ")}{ending}")
}
```

It prints this.

```text
Counts: [[0, 5, 0], [0, 0, 5], [5, 0, 0]]
Verdict: ordered, with p = 0.0001
Small cells: 6 of 6
Typical succession: sand, mud, coal, and back to sand
```

Each row is the facies below and each column is the one above, so mud lies on sand five times. That
is more order than chance explains at a level of 0.05, though the p-value is rough, since every cell
is small. demo/main.stet is a longer example, with two wells.

## What goes in
- **The wells** may list their beds in any order. Depth grows downward, in any unit. A `Depth` is an
  exact decimal with six places, which `Depth.read(text)` or `Depth.from_float(x, :half_even)`
  makes. Wells with exactly the same name are cores of one well. They may touch or lie apart, but no
  transition joins them. Wells with different names are never compared, even A-1 and a-1.
- **The scheme** lists the study's facies, in the order that you want the rows and columns.
- **The lookup** maps a logger's code to a facies, `:lost_core` or `:unknown`.

No transition is counted across lost core. Depths between beds that no bed covers are lost core too,
however thin, so **depths have to meet exactly.** Beds from 10.00 to 10.99 and from 11.00 to 11.99
give no transition and no failure, even with a minimum thickness. Make each base the next bed's top.

An analysis fails with `BadLog`, which names the well and the bed, if a bed has no thickness, has an
unknown code, maps to a facies outside the scheme, or overlaps a bed in any well of the same name.
That goes for thin beds and logged lost core too, and a log that's given twice is refused. It fails
with `RepeatedFacies` if the scheme lists a facies twice.

## What an analysis gives
| Field | What it holds |
|-|-|
| `facies` | The scheme |
| `observed`, `total` | The counts of upward transitions in all of the wells together, and their sum |
| `expected` | The counts expected by chance, under quasi-independence (Powers and Easterling, 1982) |
| `probabilities` | Each count's share of its row, or zeros if nothing follows that facies |
| `differences`, `probability_differences` | Observed less expected, in counts and in probabilities |
| `across_gaps` | How many transitions span lost core |
| `beds_left_out` | How many logged beds were thinner than the minimum |

The expected counts are fitted in floats, so a difference that should be zero can come out as 2e-16,
or print as -0.00. Random successions show large differences too, so use the test for order to pick
out the transitions that beat chance.

## Testing for order
`test_order` fails with `BadLevel` unless the significance level is above 0 and below 0.5. A cell is
*possible* if its expected count is above zero.

| Field | What it holds |
|-|-|
| `verdict` | `:ordered` if the p-value is at or below the level, and otherwise `:not_shown` or `:untestable` |
| `preferred` | If it's ordered, the transitions whose tail probability is at or below the level, each with its `lower` and `upper` facies, `observed`, `expected` and `tail_probability`. The most often observed comes first, and ties go by the scheme's order, lower facies first |
| `residuals` | Observed less expected, over the square root of expected, or 0 if the cell isn't possible |
| `chi_square`, `p_value` | The sum of the squared residuals, and its upper tail |
| `degrees_of_freedom` | The possible cells, less the rows and the columns that have transitions, plus one |
| `tail_probabilities` | The binomial probability of at least the observed count, out of the row's total (Harper, 1984), or 1 if the cell isn't possible |
| `possible_cells`, `small_cells` | How many cells are possible, and how many of those have an expected count below 4.999999. If many are small, the p-value is rough |
| `facies`, `level`, `across_gaps` | The scheme, the level, and how many of the tested transitions span lost core |

- **Rare facies make noise look ordered too often, so group them before you test,** by mapping their
  codes to one facies. Of 2,000 random wells of 100 beds, with nine facies in the shares 30, 30, 20,
  10, 4, 2, 2, 1 and 1, 14% were ordered at a level of 0.05. With the five rarest as one, about 5%
  were.
- A study is untestable if it has no transitions or no degrees of freedom, as any study of two
  facies is. Its chi-square, degrees of freedom and residuals are then exactly 0, and its p-value
  and tail probabilities exactly 1.
- A probability is compared with the level with no tolerance. So one that equals the level but for
  rounding, as 1/16 does at 0.0625, may fall on either side of it.

`typical_succession` starts at the facies that you name, and keeps following the first preferred
transition out of the current one. It stops when there's none, or when that leads to a facies that
it has visited, which `returns_to` then names. It fails with `UnknownFacies` if the start isn't in
the scheme.

## Leaving out thin beds
One logger records every mud drape in a sand, and another doesn't. To compare their wells, pass a
minimum such as `facies.MinThickness(0.05)` after the lookup, in the logs' own unit. That fails with
`NegativeMinimum` if it's below zero.

- A bed that's thinner than the minimum is left out, even at the top or base of a well. What lies
  below and above it then merge, or make one transition. Exactly the minimum is thick enough.
- Successive touching beds of one facies are measured together, even under different codes. They're
  measured once, on the log as given, so thin beds don't add up because something between them went.
- **Beds are never measured together across lost core, or from one core of a well to the next.** At
  a minimum of 0.05, a mud of 0.06 that's split evenly between two cores is left out of both.
- **A thick unit of thin alternating beds is left out whole,** so what lies below and above it seem
  to touch. To keep it, give its beds codes that map to a facies of its own, such as heterolithic.
- **Lost core is never left out, however thin,** and isn't counted in `beds_left_out`.

## Counting across lost core
`analyze_across_gaps` takes the same arguments as `analyze`, and also counts a transition wherever
the facies changes across lost core within one `Well`. Beds on either side of a gap are still
measured apart. Those transitions were never seen, so it's a marked option, which this bans in your
package.stet. A ban on `other opt-outs` covers it too. Neither stops you from using the rest.

```
limits src/main.stet
  nobody may use lab/facies.analyze_across_gaps
```

## What's proved
These are proved for any lookup that always answers the same for one code.

- A call doesn't panic, unless your lookup does or memory runs out.
- A call fails exactly when this page says that it does. A refused log, scheme, minimum or start is
  named, with a problem that it really has. No depth is accepted twice under one well's name.
- Each cell counts exactly the places in a well where one facies lies on another, with nothing but
  thin beds between them, and neither is thin. `analyze_across_gaps` adds exactly those that have
  lost core between them too. `total`, `across_gaps` and `beds_left_out` are exact, and with a
  minimum of zero every bed counts.
- An analysis's matrices are square, with zeros on the diagonal. Each probability is its count's
  share of the row. A row sums to one, within 1e-13 times the number of facies, or is all zeros if
  it has no transitions.
- The expected counts are finite and not negative. The differences are finite, and follow from the
  observed and expected counts as they're reported.
- The verdict follows from the reported p-value and degrees of freedom. No p-value or tail
  probability is below 0 or above 1, since each is clamped to that range.
- If the verdict is ordered, the preferred transitions are the cells whose reported tail probability
  is at or below the level, and whose count beats the expected one by more than 0.25, with the most
  often observed first. Otherwise there are none. That margin is checked on every call, to keep out
  a cell that's above chance only by rounding.
- A typical succession takes the steps described above, lists no facies twice, and always ends.

## What's only tested
- **That the expected counts are the right ones,** and so the differences too. They agree with
  iterative proportional fitting on four facies, and fit the model on up to twelve, to about 1e-9 of
  a value, with up to a million transitions in a cell. The error grows with the study. On up to
  sixty facies and billions of transitions, it's within 1e-15 of a value times the number of
  transitions.
- **That the figures of a test for order are the right ones,** even for an untestable study. They
  agree with a plain model on up to eight facies. For up to a million transitions, p-values and tail
  probabilities above 1e-100 are meant to be right to 0.01%, and some twenty cases are within 1e-7
  of their value. No figure is infinite or NaN, with up to a billion transitions in a cell.
- The differences in probability lie from -1 to 1, within rounding.
- Preferred transitions that tie are in the scheme's order, and none is listed twice. The margin of
  0.25 is more than the rounding, and leaves none out.
- Giving no minimum is the same as giving zero.
- Tests also cover the wording of a failure, and which of several problems is reported.
- A ban stops a program from being built, and nothing else that's public goes round it.
- You can call the package from a file that says `must not panic`, directly or through a package
  that's built on it. Your project then has to prove it again. That works for the programs that we
  try, which also read text and CSV and use eighteen float functions, and for packages that use
  none, each or all of this one's functions.
- A million beds of a hundred facies take about a quarter of a second to analyze, even in 250,000
  wells, and under a second to test for order. A minimum adds a tenth to a quarter to that time. The
  test only fails if a minimum or many wells take a second more than twice as long.
