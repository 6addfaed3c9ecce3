// A thousand times closer than the 0.01% that callers are promised.
fn is_close(found: F64, exact: F64) -> Bool { (found - exact).abs() <= 1e-7 * exact + 1e-300 }

type Trials = Int where 0 <= it <= 150

test "the binomial tail agrees with adding one trial at a time" (trials: Trials, share: u16) {
  chance = F64(share) / 65_535.0
  var exactly = List.filled(trials + 1, 0.0)
  exactly[0] = 1.0
  for _ in 0..trials {
    for count in reverse 1..trials + 1 {
      exactly[count] = exactly[count] * (1.0 - chance) + exactly[count - 1] * chance
    }

    exactly[0] *= 1.0 - chance
  }

  for count in 0..=trials {
    expect is_close(binomial(count, trials, chance), exactly[count..].sum())
  }
}

// The figures in this test and the next were worked out to 60 digits, by mpmath.
test "the binomial tail is right for a million trials, from the middle out to 1e-100" {
  (count, chance, exact) = each(
    (499_000, 0.5, 0.977303832),
    (500_000, 0.5, 0.5003989422),
    (500_001, 0.5, 0.4996010578),
    (510_600, 0.5, 4.795944529e-100),
    (12_100, 0.01, 4.622174932e-93),
    (1, 1e-12, 9.999995e-7),
    (8, 1e-18, 2.480089287e-101),
    (69, 1e-6, 2.175988677e-99),
    (999_990, 0.999999, 0.99999999),
    (1_000_000, 0.9998, 1.356489922e-87),
  )

  expect is_close(binomial(count, 1_000_000, chance), exact)
}

test "the chi-square tail is right for odd and even degrees of freedom, out to 1e-100" {
  (statistic, degrees_of_freedom, exact) = each(
    (1e-12, 1, 0.9999992021),
    (3.841459, 1, 0.04999999465),
    (450.0, 1, 7.212994172e-100),
    (450.0, 2, 1.921947728e-98),
    (470.0, 7, 2.246545364e-97),
    (9000.0, 9701, 0.9999998728),
    (9701.0, 9701, 0.4980906038),
    (12_900.0, 9700, 7.666164352e-97),
    (12_900.0, 9701, 8.843687108e-97),
    (1_001_000.0, 1_000_000, 0.2396768048),
  )

  expect is_close(chi_square(statistic, degrees_of_freedom), exact)
}

test "what's certain is exactly 1, and what's too rare for a float is 0" {
  expect binomial(0, 9, 0.3) == 1.0 and binomial(9, 9, 1.0) == 1.0
  expect binomial(1_000_000, 1_000_000, 0.5) == 0.0
  expect chi_square(0.0, each(1, 2, 3)) == 1.0
  expect chi_square(1e12, each(1, 2, 3)) == 0.0
}

test "a tail is never NaN, however extreme its figures are" {
  for exponent in -320..=300 by 20 {
    for degrees_of_freedom in [1, 2, 3, 4, 101] {
      expect 0.0 <= chi_square(F64.from_decimal(1, exponent), degrees_of_freedom) <= 1.0
    }
  }

  for chance in [0.0, 5e-324, 1e-50, 1e-16, 0.5, 1.0 - F64.epsilon(), 1.0] {
    for trials in [1, 2, 1000, 1_000_000_000] {
      for count in [0, 1, trials / 2, trials - 1, trials] {
        expect 0.0 <= binomial(count, trials, chance) <= 1.0
      }
    }
  }
}

test "erfc agrees with the library's, from 0 until it underflows" {
  for hundredths in 0..=3000 {
    number = F64(hundredths) / 100.0
    expect is_close(erfc(number), number.erfc())
  }
}
