# Notes

## Open questions
- **Which model is "chance"?** SPEC.md doesn't say. The package uses quasi-independence (Powers and
  Easterling, 1982), whose expected counts have no diagonal and keep both the row totals and the
  column totals. The older formula of Gingerich (1969) keeps only the row totals, so a study that
  used it will get other numbers here.
- **Is the difference from chance in counts or in probabilities?** The literature has both, so the
  package returns both.
- **How does a log show lost core?** The package takes both ways: depths that no bed covers, and a
  bed whose code the lookup calls lost core. There's no tolerance, so the thinnest gap breaks the
  chain. A log that's written as 10.00 to 10.99, then 11.00 to 11.99, gives no transitions and no
  failure. The alternative is a tolerance that the caller chooses.
- **Should a difference that's only rounding be reported as zero?** It isn't now. The counts
  `[[0, 0, 0], [1, 0, 0], [3, 2, 0]]` are exactly what chance gives, but two of their differences are
  about 1e-16 above zero. Zeroing those needs a cutoff, which SPEC.md doesn't give.

## Rules that must always hold
1. No facies follows itself: the diagonal of the observed and of the expected counts is zero.
2. Unless I ask for it, no transition is counted across missing core. None is ever counted from one
   well to another.
3. Every change of facies within a recovered stretch is counted once, upward, in its own cell, so
   the total is the number of those changes.
4. If I do count across gaps, each change of facies across a gap of any thickness is counted once,
   upward. I'm told exactly how many transitions that added, and a program that bans the option
   can't be built with it.
5. Each row of probabilities sums to one within rounding. A facies with no transitions out of it
   gets a row of zeros, never a division by zero.
6. A log that can't be read in just one way is refused. No bed is silently dropped or guessed at.
   The refusal names a problem that's really there.
7. No result is infinite or NaN, and no expected count is negative. Each difference is observed less
   expected.
8. No log or scheme can make a call panic.

## Other rules
- With the option, one facies on both sides of a gap is merged, and adds nothing to `across_gaps`.
  Lost intervals that follow one another are a single gap.
- Each `Well` is its own chain, even if two have the same name.
- A bed that's logged as lost core is checked for thickness and overlap like any other.
- Codes and facies names are compared exactly, including case and spaces.
- If every transition has the same facies at one end, as it must with two facies, the totals allow
  only one matrix. The expected counts are then the observed ones, and every difference is zero.
- Only the first problem that's found is reported.
