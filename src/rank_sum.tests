fn samples_of(baseline: [F64], canary: [F64]) -> Samples {
  Samples { baseline: baseline.map(x => Sample(x)), canary: canary.map(x => Sample(x)) }
}

fn p_of(baseline: [F64], canary: [F64], bad: Direction, tolerance: Tolerance = 0.0) -> F64 {
  F64(p_value(samples_of(baseline, canary), bad, tolerance))
}

test "it agrees with published examples" {
  // From Hollander and Wolfe, as in the manual of R's wilcox.test, with exact = FALSE.
  x = [0.80, 0.83, 1.89, 1.04, 1.45, 1.38, 1.91, 1.64, 0.73, 1.46]
  y = [1.15, 0.88, 0.90, 0.74, 1.21]
  expect p_of(y, x, :increase).is_near(0.1223, 1e-4)

  // From the manual of SciPy's mannwhitneyu, with method="asymptotic".
  two_sided = p_of([20.0, 11.0, 17.0, 12.0], [19.0, 22.0, 16.0, 29.0, 24.0], :either)
  expect two_sided.is_near(0.11134688653314041, 1e-11)
}

test "only a change in the bad direction counts" {
  (low, high) = (List.filled_by(20, i => F64(i)), List.filled_by(20, i => F64(100 + i)))
  expect p_of(low, high, :increase) < 1e-6 and p_of(high, low, :increase) > 0.999
  expect p_of(high, low, :decrease) < 1e-6 and p_of(low, high, :decrease) > 0.999
  expect p_of(low, high, :either) < 1e-6 and p_of(high, low, :either) < 1e-6
}

test "a change of exactly the tolerance is tolerated, and a larger one isn't" {
  (low, high) = (List.filled(20, 0.1), List.filled(20, 0.8))
  expect p_of(low, high, each(:increase, :either), 0.7) == 1.0
  expect p_of(high, low, each(:decrease, :either), 0.7) == 1.0
  expect p_of(low, high, :increase, 0.699999999999999) < 1e-6
  expect p_of(high, low, :decrease, 0.699999999999999) < 1e-6
}

test "one error among many zeros is as likely to be the canary's as its share of the samples" {
  p = p_of(List.filled(990, 0.0), List.filled(9, 0.0) + [1.0], :increase)
  expect p.is_near(0.01, 1e-10)
}

test "samples are read as they were written, over their whole range" {
  expect fixed_point(-0.0) == 0 and fixed_point(5e-324) == 0 and fixed_point(1.9e-18) == 1
  expect fixed_point(-0.3) == -300_000_000_000_000_000
  expect fixed_point(1e18) == i128(1_000_000_000_000_000_000) * 1_000_000_000_000_000_000
  expect p_of([-1e18, 1e18], [1e18, -1e18], :either, 1e18) == 1.0
}

test "any samples have a p-value" (samples: Samples, bad: Direction, tolerance: Tolerance) {
  _ = p_value(samples, bad, tolerance)
}

// The textbook form of the test, which counts pairs and ranks nothing.
fn plain_p(high: [Int], low: [Int]) -> F64 {
  (m, n, total) = (F64(high.size), F64(low.size), F64(high.size + low.size))
  u = F64(high.sum(a => 2 * low.count(b => a > b) + low.count(b => a == b))) / 2.0

  var tie_term = 0.0, cubes = 0.0, chance = 1.0 / choose(high.size + low.size, high.size)
  for value in Set.of(high + low) {
    in_high = high.count(a => a == value)
    tied = in_high + low.count(b => b == value)
    if F64(tied) == total { return 1.0 }
    tie_term += F64(tied * tied * tied - tied)
    chance *= choose(tied, in_high)
    balance = (high + low).sum(other => (value - other).sign())
    cubes += F64(tied) * (F64(balance) / 2.0).powi(3)
  }

  if u == m * n { return chance }  // No other split is as extreme.
  variance = m * n / 12.0 * (total + 1.0 - tie_term / (total * (total - 1.0)))
  var z = (u - m * n / 2.0 - 0.5) / variance.sqrt()
  skew = cubes * m * n * (n - m) / (total * (total - 1.0) * (total - 2.0)) / variance.pow(1.5)
  if z > 0.0 and skew > 0.0 {
    z = min(z, 6.0 / skew * ((skew * z / 2.0).log1p() / 3.0).expm1() + skew / 6.0)
  }

  max(0.5 * (z / 2.0.sqrt()).erfc(), chance)
}

fn choose(n: Int, k: Int) -> F64 {
  var ways = 1.0
  for i in 0..k { ways *= F64(n - i) / F64(i + 1) }
  ways
}

// There are few of these, so that samples often tie.
type Tenths = Int where -6 <= it <= 6
type Side = List<Tenths> where 1 <= it.size <= 60

fn from_tenths(side: Side) -> List<F64> { side.map(tenths => F64(tenths) / 10.0) }

test "it agrees with the textbook form" (baseline: Side, canary: Side, bad: Direction, t: Tenths) {
  margin = t.abs()
  up = plain_p(canary, baseline.map(value => value + margin))
  down = plain_p(baseline.map(value => value - margin), canary)
  expected = match bad {
    :increase => up
    :decrease => down
    :either => min(1.0, 2.0 * min(up, down))
  }

  found = p_of(from_tenths(baseline), from_tenths(canary), bad, F64(margin) / 10.0)
  expect (found - expected).abs() < 1e-10
}

test "the worst canary's p-value is that of two sides that don't overlap" {
  baseline = List.filled_by(each(1, 2, 3, 10, 40), i => F64(i))
  canary = List.filled_by(each(1, 2, 3, 10, 40), i => F64(100 + i))
  (samples, bad) = (samples_of(baseline, canary), each(Direction.increase, Direction.either))
  expect p_value_of_worst_canary(samples, bad) == p_value(samples, bad, 0.0)
}

test "ties don't hide a canary that's worse in every sample" (baseline: Side, canary: Side) {
  samples = samples_of(from_tenths(baseline), from_tenths(canary).map(sample => sample + 10.0))
  expect p_value(samples, :increase, 1.0) <= p_value_of_worst_canary(samples, :increase)
}

test "nor do they where allowing for skew would raise the p-value" {
  samples = samples_of([1.0, -1.0, -4.0, -4.0, -3.0, 0.0, -2.0], [10.0, 11.0])
  expect p_value(samples, :increase, 0.0) == 0.027777777778  // That's 1 split of 36.
  expect p_value_of_worst_canary(samples, :increase) == 0.027777777778
}

test "nor do they when one side is small, and all but a few samples of each side are the same" {
  (baseline_size, canary_size) = (each(1, 2, 3, 10, 1000), each(1, 2, 3, 10, 1000))
  (baseline_odd, canary_odd) = (each(0, 1, 3), each(0, 1, 3))
  samples = samples_of(
    List.filled_by(baseline_size, i => if i < baseline_odd { -1.0 } else { 0.0 }),
    List.filled_by(canary_size, i => if i < canary_odd { 2.0 } else { 1.0 }),
  )
  expect p_value(samples, :increase, 0.0) <= p_value_of_worst_canary(samples, :increase)
}
