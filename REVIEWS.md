# Reviews

## 2027-01-07, at a8ce1da
**No bug was found.**

### What was tried
All of it went through a separate program that imports the package.
- 4,000 random studies, with shuffled beds, several wells, lost core that was logged or not, both
  kinds of analysis, and minimums at and around the beds' thicknesses. Every count matched a model
  that was written for this review.
- Those and 3,000 count matrices (sparse, tied, lopsided, and up to 100,000 in a cell), against a fit
  by another method at 50 digits. Expected counts, chi-square, p-values and tails above 1e-100 were
  within 1e-9 of their values. Verdicts, preferred transitions and successions were the same.
- An empty scheme, the largest depths and minimum, a bed logged twice, bad levels and minimums, and
  thin beds that should get a log refused.
- A million beds: sorted, reversed, shuffled, all alike, in 250,000 wells, and of 1,000 facies. Each
  analysis took under a second, with or without a minimum.
- Getting round a ban by a constant, a stored function or another module. None of them builds.
- Callers written for the package as it was before the minimum, built against both versions.

### For the owner to decide
These look deliberate or hard to avoid, but each could hurt a user. The likeliest come first.
1. **Depths that don't quite meet silently lose their transitions.** Beds at 10.00 to 10.99, 11.00
   to 11.99 and 12.00 to 12.99 give none, even with a minimum of 0.05. So does sand 1, lost core
   0.01, mud 1, which is the open question in NOTES.md. The ordinary analysis doesn't say how many
   gaps broke the chain. Should it?
2. **Rare facies make noise look ordered too often.** Of 2,000 random wells of 100 beds, with nine
   facies in the shares 30, 30, 20, 10, 4, 2, 2, 1 and 1, 13% were `:ordered` at a level of 0.05.
   With equally common facies it was 4 to 5%. Only `small_cells` warns of it. Should the verdict?
3. **A gap splits a bed for measuring, even when counting across gaps.** At 0.05,
   `analyze_across_gaps` on sand 1, mud 0.04, lost core 0.01, mud 0.04, coal 1 drops both muds, and
   counts sand to coal, though 0.08 of mud was recovered between them. NOTES.md gives this rule, but
   the option is said to treat such beds as touching, and touching beds are measured together.
4. **A well that's given twice counts twice.** Sand, mud, coal, sand is `:not_shown` (p = 0.083).
   The same `Well` twice, under one name, is `:ordered` (p = 0.014). Should a repeat be refused?
5. **One kind of existing program does need an edit.** A pattern that lists every field of an
   `Analysis`, with no `..`, built before the minimum and now fails with `fields-left`, as it would
   for any new field. The ticket says that existing programs keep working unedited.

The owner has already settled that a tail at the level may fall on either side of it. It does: with
three each of sand to mud, mud to coal and coal to sand, at 0.125, the tails of exactly 1/8 are
reported as 0.12500000000000003, and nothing is preferred.

## 2027-01-07, a second review, at 8554cd9
**Two bugs were found.** In both, the proof that the package can't panic fails in someone else's
project. No wrong figure or real panic was found. The five points above are still open.

### Bugs
1. **A program that reads its depths as README.md says to can't be released under
   `must not panic`.** In a new project, after `stet add DIR lab/facies`, make this src/main.stet:

   ```stet
   must not panic

   import lab/facies { Bed, Depth, Well }

   fn main() {
     top = Depth.read("1.5") else return
     beds = [Bed { top, base: 2, code: "mud" }, Bed { top: 2, base: 4, code: "sand" }]
     analysis = facies.analyze([Well { name: "A-1", beds }], ["sand", "mud"], c => :facies(c))
     Console.print("{analysis.observed}")
   }
   ```

   - **The right answer:** `stet release` passes. README.md gives `Depth.read(text)` as a way to make
     a depth, and says "You can call the package from a file that says `must not panic`".
   - **What it did:** the release fails with "`analyze` may panic … It reaches a call of `panic` at
     deps/lab.facies/chance.stet:75, and 19 other places that may panic". `stet run` prints the
     right counts.
   - With `Depth(1)` or `Depth.from_float` in place of `Depth.read`, it's released. So is a program
     that calls `Depth.read` under `must not panic` with no analysis, and the one above under
     `must only panic explicitly`.
   - The proof fails in the same way if the importer itself calls `F64.gamma` or `F64.erfc`, as it
     might to turn a residual into a probability. With `erfc`, `test_order` was tried too, and is
     also refused. A comment in tails.stet knows of `erfc`, but README.md gives no exception.

2. **A package that's built on this one fails `stet add`, if it only analyzes.** Add lab/facies to a
   new package, whose only module is this basin.stet. Then run `stet add DIR lab/basin` in a third
   project.

   ```stet
   pub module

   import lab/facies { Bed, Well }

   pub fn total() -> Int fails facies.RepeatedFacies | facies.BadLog {
     beds = [Bed { top: 1, base: 2, code: "mud" }, Bed { top: 2, base: 4, code: "sand" }]
     facies.analyze([Well { name: "A-1", beds }], ["sand", "mud"], c => :facies(c)).total
   }
   ```

   - **The right answer:** it passes, as adding lab/facies itself does. README.md says that no call
     panics and that `stet add` checks that proof. basin's own `stet release` passes.
   - **What it did:** it exits with 3 and `NOT PROVED`. It gives five `unproved` errors, at
     order.stet:154, 160 and 161 and tails.stet:18 and 20, which each say "This is in package
     `lab/facies`. Its author needs to fix it."
   - This one does less harm. The package is installed anyway, and a program that calls `total` is
     released, even under `must not panic`. If basin calls `test_order` too, `stet add` passes.

### What was tried
All of it went through separate projects that import the package.
- Every matrix of three facies with counts from 0 to 6, and of four with counts of 0, 1 or 6, which
  is 649,090 in all. Also 500 of nearly a million transitions, with one huge cell, two rival facies,
  one facies in nearly every transition, or counts near chance. Against models written for this
  review, expected counts, p-values and tails above 1e-100 were within 2e-9 of their values. Degrees
  of freedom, verdicts, small cells, successions and preferred transitions, ties included, were the
  same.
- 49,942 of those in JavaScript and WebAssembly builds, which printed just what the native one did.
- Testing a million beds of 3 to 2,000 facies for order, in a cycle and at random. Each took under
  0.4 s, and p-values on up to four million degrees of freedom were within 2e-9 of their values.
- README.md's examples as they're written, with and without `must not panic`. Under it, also lookups
  that use a Map or random numbers, and some twenty other float functions. Those all pass.
- Counting across gaps from inside another package, which either kind of ban refuses. Changing the
  fields of a result or a minimum, which doesn't build. Four analyses from tasks at once.
- The messages for bad logs, schemes, minimums and levels, with depths that are zero, negative or
  round. Empty and non-ASCII facies names, and depths made from text and from summed floats.
