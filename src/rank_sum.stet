// The Wilcoxon rank-sum (Mann-Whitney) test of one metric, which asks whether the canary is worse
// than the baseline by more than a tolerance.
import ./ranks

pub type Sample = F64 where -1e18 <= it <= 1e18, "must be from -1e18 to 1e18"
pub type Tolerance = F64 where 0.0 <= it <= 1e18, "must be from 0 to 1e18"

pub data Samples { baseline: List<Sample>, canary: List<Sample> }
  where not baseline.is_empty() and not canary.is_empty()

// The direction in which change is bad.
pub type Direction = increase | decrease | either

// A p-value is rounded once, so that all that's worked out from it is exact.
pub type Fraction = Decimal(12)
pub type Probability = Fraction where 0 <= it <= 1

pub fn p_value(samples: Samples, bad: Direction, tolerance: Tolerance) -> Probability {
  baseline = samples.baseline.map(fixed_point).sorted()
  canary = samples.canary.map(fixed_point).sorted()
  margin = fixed_point(tolerance)
  to_probability(match bad {
    :increase => p_of_exceeding(canary, baseline, margin)
    :decrease => p_of_exceeding(baseline, canary, margin)
    :either => {
      2.0 * min(p_of_exceeding(canary, baseline, margin), p_of_exceeding(baseline, canary, margin))
    }
  })
}

// Returns the p-value that this many samples would give if no two were tied, and every one of the
// canary's were worse than all of the baseline's by more than the tolerance.
pub fn p_value_of_worst_canary(samples: Samples, bad: Direction) -> Probability {
  (m, n) = (F64(samples.baseline.size), F64(samples.canary.size))
  estimate = normal_tail(excess: m * n, variance: m * n * (m + n + 1.0) / 3.0)
  chance = (ln_factorial(m) + ln_factorial(n) - ln_factorial(m + n)).exp()
  sides = if bad is :either { 2.0 } else { 1.0 }
  to_probability(sides * max(estimate, chance))
}

// Returns the number as it was written, in units of 1e-18, and drops any smaller digits. Adding a
// tolerance in floats would break ties: 0.1 + 0.7 comes to less than 0.8.
fn fixed_point(number: Sample) -> i128 {
  (digits, exponent) = number.decimal_digits() else panic("a sample is finite")
  var units = i128(digits)
  for _ in -18..exponent { units *= 10 }
  for _ in exponent..-18 { units /= 10 }
  units
}

// Returns the one-sided p-value for "`high` tends to exceed `low` by more than `margin`". Both
// lists are in ascending order.
fn p_of_exceeding(high: [i128], low: [i128], margin: i128) -> F64 {
  pool = high + low.map(value => value + margin)
  doubled = ranks.doubled_ranks(pool)
  mean = pool.size + 1

  // Taking the variance from the ranks themselves allows for ties.
  squares = doubled.sum(rank => F64(rank - mean).powi(2))
  if squares == 0.0 { return 1.0 }  // Every sample is the same.
  variance = squares * F64(high.size) * F64(low.size) / (F64(pool.size) * F64(pool.size - 1))
  excess = doubled[..high.size].sum() - high.size * mean

  // Where most samples tie, as error counts do at 0, the normal curve can be too low by many powers
  // of ten. The true p-value is at least the chance of the very split that was seen.
  chance = (ln_orderings(high) + ln_orderings(low) - ln_orderings(pool.sorted())).exp()
  max(normal_tail(excess: F64(excess), variance: variance), chance)
}

// Returns the chance that a sum of doubled ranks is at least `excess` above its mean, by the normal
// approximation. The continuity correction is half of a rank, which is 1 here.
fn normal_tail(excess: F64, variance: F64) -> F64 {
  z = (excess - 1.0) / variance.sqrt()
  (z / 2.0.sqrt()).erfc() / 2.0
}

// Returns the logarithm of the number of different orders in which these values could come.
fn ln_orderings(ascending: [i128]) -> F64 {
  ties = ascending.chunks_by(value => value)
  ln_factorial(F64(ascending.size)) - ties.sum(tie => ln_factorial(F64(tie.size)))
}

fn ln_factorial(n: F64) -> F64 { (n + 1.0).ln_gamma() }

// Twice a one-sided p-value can be over 1, and the two-sided one is then 1.
fn to_probability(p: F64) -> Probability {
  Fraction.from_float(min(p, 1.0), :half_even) else panic("a p-value is finite")
}
