# Notes

## Rules that must always hold
1. No facies follows itself: the diagonal of the observed and of the expected counts is zero.
2. Unless I ask for it, no transition is counted across missing core. None is ever counted from one
   well to another.
3. Every change of facies within a recovered stretch is counted once, upward, in its own cell, so
   the total is the number of those changes. With a minimum thickness, the changes are those between
   the beds that remain, here and in rule 4.
4. If I do count across gaps, each change of facies across a gap of any thickness is counted once,
   upward. I'm told exactly how many transitions that added, and a program that bans the option
   can't be built with it.
5. No bed takes part in a transition if it's thinner than the minimum. Successive touching beds of
   one facies are measured together, once, on the log as given. With a minimum of zero, or none,
   every bed counts as it was logged.
6. A log that can't be read in just one way is refused, and so is a study that logs any depth twice
   under one well's name. No bed is silently dropped or guessed at. A refusal names a problem that's
   really there, such as two beds that really overlap.
7. Each row of probabilities sums to one within rounding. A facies with no transitions out of it
   gets a row of zeros, never a division by zero.
8. No figure of an analysis or of a test for order is infinite or NaN. No expected count is
   negative, each difference is observed less expected, and every p-value and tail probability lies
   from 0 to 1.
9. No input can make a call panic. What README.md promises about that holds in the programs and
   packages that use this one.
10. A transition is preferred only if the verdict is ordered and it was observed more often than
    expected, never merely by rounding.
11. A typical succession takes only preferred transitions, and lists no facies twice.

## Other rules
- With the option, one facies on both sides of a gap is merged, and adds nothing to `across_gaps`.
  Lost intervals that follow one another are a single gap.
- A thin bed beside lost core is left out, and the gap stays.
- Codes and facies names are compared exactly, including case and spaces.
- Only the first problem that's found is reported. The scheme is checked first, then each well in
  turn, and last the overlaps between wells of one name. Within a well, a bed with no thickness
  comes before an overlap, and an overlap before a bad code.
- If every transition has the same facies at one end, as it must with two facies, the totals allow
  only one matrix. The expected counts are then the observed ones, and every difference is zero.
- A result may gain fields, so a pattern that takes one apart should end with `..`.
- An untestable study still reports its possible cells, its small cells and its transitions across
  lost core. A bad level is refused even then.
- A probability that's too small for a float, below about 1e-323, is reported as 0.
