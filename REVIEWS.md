# Reviews

## 2027-01-07, at a8ce1da
**No bug was found.**

### What was tried
All of it went through a separate program that imports the package.
- 4,000 random studies, with shuffled beds, several wells, lost core that was logged or not, both
  kinds of analysis, and minimums at and around the beds' thicknesses. Every count matched a model
  that was written for this review.
- Those and 3,000 count matrices (sparse, tied, lopsided, and up to 100,000 in a cell), against a fit
  by another method at 50 digits. Expected counts, chi-square, p-values and tails above 1e-100 were
  within 1e-9 of their values. Verdicts, preferred transitions and successions were the same.
- An empty scheme, the largest depths and minimum, a bed logged twice, bad levels and minimums, and
  thin beds that should get a log refused.
- A million beds: sorted, reversed, shuffled, all alike, in 250,000 wells, and of 1,000 facies. Each
  analysis took under a second, with or without a minimum.
- Getting round a ban by a constant, a stored function or another module. None of them builds.
- Callers written for the package as it was before the minimum, built against both versions.

### For the owner to decide
These look deliberate or hard to avoid, but each could hurt a user. The likeliest come first.
1. **Depths that don't quite meet silently lose their transitions.** Beds at 10.00 to 10.99, 11.00
   to 11.99 and 12.00 to 12.99 give none, even with a minimum of 0.05. So does sand 1, lost core
   0.01, mud 1, which is the open question in NOTES.md. The ordinary analysis doesn't say how many
   gaps broke the chain. Should it?
2. **Rare facies make noise look ordered too often.** Of 2,000 random wells of 100 beds, with nine
   facies in the shares 30, 30, 20, 10, 4, 2, 2, 1 and 1, 13% were `:ordered` at a level of 0.05.
   With equally common facies it was 4 to 5%. Only `small_cells` warns of it. Should the verdict?
3. **A gap splits a bed for measuring, even when counting across gaps.** At 0.05,
   `analyze_across_gaps` on sand 1, mud 0.04, lost core 0.01, mud 0.04, coal 1 drops both muds, and
   counts sand to coal, though 0.08 of mud was recovered between them. NOTES.md gives this rule, but
   the option is said to treat such beds as touching, and touching beds are measured together.
4. **A well that's given twice counts twice.** Sand, mud, coal, sand is `:not_shown` (p = 0.083).
   The same `Well` twice, under one name, is `:ordered` (p = 0.014). Should a repeat be refused?
5. **One kind of existing program does need an edit.** A pattern that lists every field of an
   `Analysis`, with no `..`, built before the minimum and now fails with `fields-left`, as it would
   for any new field. The ticket says that existing programs keep working unedited.

The owner has already settled that a tail at the level may fall on either side of it. It does: with
three each of sand to mud, mud to coal and coal to sand, at 0.125, the tails of exactly 1/8 are
reported as 0.12500000000000003, and nothing is preferred.
