// The upper tails of the binomial and chi-square distributions.
//
// Terms are worked out as logarithms, since their powers and factorials would overflow a float.

import math { pi }

// Returns the probability of at least this many successes, if each trial has this chance of one.
pub fn binomial(count: Int, trials: Size, chance: F64) -> F64 {
  // Keep this a plain require, which proves the guards below without claims. With a proved one,
  // `stet add` refuses a package that's built on this one but doesn't test for order
  // (test/wrapped.sh). `must not panic` still has the caller prove it, so it never fails.
  require 0 <= count <= trials

  claim is_in_range(result)

  if count == 0 or chance == 1.0 { return 1.0 }
  miss = 1.0 - chance

  // At or below the mean, it's one less the probability of more failures than there were.
  tail = if F64(count) > F64(trials) * chance {
    far_tail(count, trials, chance, miss)
  } else {
    1.0 - far_tail(trials - count + 1, trials, miss, chance)
  }

  without_overshoot(tail)
}

// The binomial tail for a count above the mean. Its terms only shrink, so a few thousand of them
// are enough for a million trials.
fn far_tail(count: Size, trials: Size, chance: F64, miss: F64) -> F64 {
  // These are multiples of the first term, which may itself be too small for a float.
  var term = 1.0, sum = 1.0
  for successes in count..trials {
    term *= F64(trials - successes) * chance / (F64(successes + 1) * miss)
    if term < sum * F64.epsilon() { break }
    sum += term
  }

  (hits, misses) = (F64(count), F64(trials - count))
  ln_ways = ln_factorial(F64(trials)) - ln_factorial(hits) - ln_factorial(misses)
  (ln_ways + hits * chance.ln() + misses * miss.ln() + sum.ln()).exp()
}

// Returns the probability of a chi-square at least this large. For whole degrees of freedom that's
// a finite sum (Abramowitz and Stegun, 26.4.4 and 26.4.5), with a term for every two of them.
pub fn chi_square(statistic: F64, degrees_of_freedom: Int) -> F64 {
  proved require degrees_of_freedom >= 1

  claim is_in_range(result)

  half = statistic / 2.0
  if half == 0.0 { return 1.0 }
  ln_half = half.ln()
  (first_power, normal_tails) = if degrees_of_freedom % 2 == 0 {
    (0.0, 0.0)
  } else {
    (0.5, erfc(half.sqrt()))
  }

  var tail = normal_tails
  for at in 0..degrees_of_freedom / 2 {
    power = first_power + F64(at)
    tail += (power * ln_half - half - ln_factorial(power)).exp()
  }

  without_overshoot(tail)
}

// One less the error function. F64.erfc would do, but would change the last digits of p-values.
fn erfc(number: F64) -> F64 {
  if number < 3.0 { return 1.0 - number.erf() }

  // Further out, that would cancel. This continued fraction (7.1.14 in the same book) doesn't.
  var divisor = number
  for depth in reverse 1..40 { divisor = number + F64(depth) / 2.0 / divisor }
  (-number * number).exp() / (divisor * pi.sqrt())
}

fn ln_factorial(number: F64) -> F64 { (number + 1.0).ln_gamma() }

// Rounding can take a sum of probabilities just past one. A NaN would stay a NaN.
fn without_overshoot(probability: F64) -> F64 {
  claim is_in_range(result)

  probability.clamp(0.0, 1.0)
}

// Whether a probability is neither below zero nor above one. The prover can't follow exp or ln, so
// it's left to the tests to rule out a NaN.
pub spec fn is_in_range(probability: F64) -> Bool {
  probability.is_nan() or 0.0 <= probability <= 1.0
}
