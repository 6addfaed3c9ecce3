# Notes

## Open questions
None.

## Rules that must always hold
1. No facies follows itself: the diagonal of the observed and of the expected counts is zero.
2. Unless I ask for it, no transition is counted across missing core. None is ever counted from one
   well to another.
3. Every change of facies within a recovered stretch is counted once, upward, in its own cell, so
   the total is the number of those changes. With a minimum thickness, the changes are those between
   the beds that remain, here and in rule 4.
4. If I do count across gaps, each change of facies across a gap of any thickness is counted once,
   upward. I'm told exactly how many transitions that added, and a program that bans the option
   can't be built with it.
5. Each row of probabilities sums to one within rounding. A facies with no transitions out of it
   gets a row of zeros, never a division by zero.
6. A log that can't be read in just one way is refused. No bed is silently dropped or guessed at.
   The refusal names a problem that's really there.
7. No result is infinite or NaN, and no expected count is negative. Each difference is observed less
   expected.
8. No log or scheme can make a call panic.
9. A transition is preferred only if the verdict is ordered and it was observed more often than
   expected, never merely by rounding.
10. A typical succession takes only preferred transitions, and lists no facies twice.
11. No test for order panics or gives an infinity or NaN, and every p-value and tail probability
    lies from 0 to 1.
12. No bed takes part in a transition if it's thinner than the minimum. Successive touching beds of
    one facies are measured together, once, on the log as given.
13. With a minimum of zero, or none, no bed is left out and no answer changes.
14. A study that logs any depth twice under one well's name is refused, and a refusal for overlap
    names two beds that really overlap.
15. What README.md promises about panics holds in the programs and packages that use this one.

## Other rules
- With the option, one facies on both sides of a gap is merged, and adds nothing to `across_gaps`.
  Lost intervals that follow one another are a single gap.
- Beds of one facies on either side of a gap are measured apart, even with the option.
- A thin bed beside lost core is left out, and the gap stays.
- Wells of one name are compared only once every well has passed its own checks, so a problem within
  a well is reported before an overlap between two.
- A bed that's logged as lost core is checked for thickness and overlap like any other.
- Codes and facies names are compared exactly, including case and spaces.
- If every transition has the same facies at one end, as it must with two facies, the totals allow
  only one matrix. The expected counts are then the observed ones, and every difference is zero.
- Only the first problem that's found is reported.
- A result may gain fields, so a pattern that takes one apart should end with `..`.
- An untestable study still reports its possible cells, its small cells and its transitions across
  lost core. A bad level is refused even then.
- A probability that's too small for a float, below about 1e-323, is reported as 0.
