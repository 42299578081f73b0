import big { Nat }
import random
import ./numbers { floats, from_tenths, quotient, samples_of, span, whole }
import ./probability { Fraction }

fn p_of(baseline: [F64], canary: [F64], bad: Direction, tolerance: Tolerance = 0.0) -> F64 {
  F64(p_value(samples_of(baseline, canary), bad, tolerance))
}

// With no steps to count in, it has to approximate.
fn approximate_p_of(baseline: [F64], canary: [F64], bad: Direction) -> F64 {
  F64(p_value(samples_of(baseline, canary), bad, 0.0, max_steps: 0))
}

test "the rank-sum test agrees with published examples" {
  // From Hollander and Wolfe, as in the manual of R's wilcox.test.
  x = [0.80, 0.83, 1.89, 1.04, 1.45, 1.38, 1.91, 1.64, 0.73, 1.46]
  y = [1.15, 0.88, 0.90, 0.74, 1.21]
  expect p_of(y, x, :increase).is_near(0.1272, 1e-4)
  expect approximate_p_of(y, x, :increase).is_near(0.1272, 1e-3)

  // From the manual of SciPy's mannwhitneyu, with the method "exact".
  (females, males) = ([20.0, 11.0, 17.0, 12.0], [19.0, 22.0, 16.0, 29.0, 24.0])
  expect p_of(females, males, :either).is_near(0.1111111111111111, 1e-11)
  expect approximate_p_of(females, males, :either).is_near(0.1111, 3e-3)
}

test "only a change in the bad direction counts" {
  (low, high) = (span(0, 19), span(100, 119))
  expect p_of(low, high, :increase) < 1e-6 and p_of(high, low, :increase) > 0.999
  expect p_of(high, low, :decrease) < 1e-6 and p_of(low, high, :decrease) > 0.999
  expect p_of(low, high, :either) < 1e-6 and p_of(high, low, :either) < 1e-6
}

test "a change of exactly the tolerance is tolerated, and a larger one isn't" {
  (low, high) = (List.filled(20, 0.1), List.filled(20, 0.8))
  expect p_of(low, high, each(:increase, :either), 0.7) == 1.0
  expect p_of(high, low, each(:decrease, :either), 0.7) == 1.0
  expect p_of(low, high, :increase, 0.699999999999999) < 1e-6
  expect p_of(high, low, :decrease, 0.699999999999999) < 1e-6
}

test "one error among many zeros is as likely to be the canary's as its share of the samples" {
  (baseline, canary) = (List.filled(990, 0.0), List.filled(9, 0.0) + [1.0])
  expect p_of(baseline, canary, :increase).is_near(0.01, 1e-10)
  expect approximate_p_of(baseline, canary, :increase).is_near(0.01, 1e-10)
}

test "samples are read as they were written, over their whole range" {
  expect fixed_point(-0.0) == 0 and fixed_point(5e-324) == 0 and fixed_point(1.9e-18) == 1
  expect fixed_point(-0.3) == -300_000_000_000_000_000
  expect fixed_point(1e18) == i128(1_000_000_000_000_000_000) * 1_000_000_000_000_000_000
  expect p_of([-1e18, 1e18], [1e18, -1e18], :either, 1e18) == 1.0
}

test "any samples have a p-value" (samples: Samples, bad: Direction, tolerance: Tolerance) {
  _ = p_value(samples, bad, tolerance)
  _ = p_value(samples, bad, tolerance, max_steps: 0)
}

// The textbook form of the test, which counts pairs and ranks nothing.
fn plain_p(high: [Int], low: [Int]) -> F64 {
  (m, n, total) = (F64(high.size), F64(low.size), F64(high.size + low.size))
  u = F64(high.sum(a => 2 * low.count(b => a > b) + low.count(b => a == b))) / 2.0
  ties = (high + low).sorted().chunks_by(value => value).sum(tie => F64(tie.size.pow(3) - tie.size))
  variance = m * n / 12.0 * (total + 1.0 - ties / (total * (total - 1.0)))
  z = (u - m * n / 2.0 - 0.5) / variance.sqrt()
  0.5 * (z / 2.0.sqrt()).erfc()
}

fn choose(n: Int, k: Int) -> F64 {
  var ways = 1.0
  for i in 0..k { ways *= F64(n - i) / F64(i + 1) }
  ways
}

// There are few of these, so that samples often tie.
type Tenths = Int where -6 <= it <= 6
type Side = List<Tenths> where 1 <= it.size <= 60

// Moves each of the canary's samples one `step` at a time, as long as the tolerance lasts and some
// sample of the baseline is still better. Then it goes back to the last of the baseline's values
// that it was on, if the baseline has that one more than once.
fn forgiven(canary: [Int], baseline: [Int], tolerance: Int, step: Int) -> List<Int> {
  best = baseline.max_by(value => value * step) else panic("a baseline has samples")
  var counts = Map<Int, Int>()
  for value in baseline { counts.increment(value) }
  canary.map(sample => {
    var value = sample, met = List<Int>()
    for moved in 0..=tolerance {
      if moved > 0 and value * step < best * step { value += step }
      if counts.has(value) { met.push(value) }
    }

    if met.last() is some(last) and counts.get(last) != 1 { last } else { value }
  })
}

// The textbook's normal curve is only right for many samples, and not far out in the tail.
test "with many samples, the approximation agrees with the textbook form" (
  seed: u32,
  bad: Direction,
) {
  var rng = random.new(seed)
  spread = [100, 1000, 100_000][rng.below(3)]
  (margin, shift) = (rng.below(spread / 50), rng.below(spread / 10) - spread / 20)
  baseline = List.filled_by(400 + rng.below(200), _ => rng.below(spread))
  canary = List.filled_by(400 + rng.below(200), _ => rng.below(spread) + shift)

  up = plain_p(forgiven(canary, baseline, margin, step: -1), baseline)
  down = plain_p(baseline, forgiven(canary, baseline, margin, step: 1))
  expected = match bad {
    :increase => up
    :decrease => down
    :either => min(1.0, 2.0 * min(up, down))
  }

  found = p_of(floats(baseline), floats(canary), bad, F64(margin))
  expect (found - expected).abs() <= 0.02 * max(expected, 0.001)
}

test "the worst canary's p-value is that of two sides that don't overlap" {
  baseline = List.filled_by(each(1, 2, 3, 10, 40), i => F64(i))
  canary = List.filled_by(each(1, 2, 3, 10, 40), i => F64(100 + i))
  (samples, bad) = (samples_of(baseline, canary), each(Direction.increase, Direction.either))
  expect p_value_of_worst_canary(samples, bad) == p_value(samples, bad, 0.0)
}

test "ties don't hide a canary that's worse in every sample" (baseline: Side, canary: Side) {
  samples = samples_of(from_tenths(baseline), from_tenths(canary).map(sample => sample + 10.0))
  expect p_value(samples, :increase, 1.0) <= p_value_of_worst_canary(samples, :increase)
}

test "ties that skew the ranks don't hide a canary that's worse in every sample" {
  samples = samples_of([1.0, -1.0, -4.0, -4.0, -3.0, 0.0, -2.0], [10.0, 11.0])
  expect p_value(samples, :increase, 0.0) == 0.027777777777  // That's 1 split of 36.
  expect p_value_of_worst_canary(samples, :increase) == 0.027777777777
}

test "a small side, and sides that nearly all tie, don't hide a canary that's worse in every sample" {
  (baseline_size, canary_size) = (each(1, 2, 3, 10, 1000), each(1, 2, 3, 10, 1000))
  (baseline_odd, canary_odd) = (each(0, 1, 3), each(0, 1, 3))
  samples = samples_of(
    List.filled_by(baseline_size, i => if i < baseline_odd { -1.0 } else { 0.0 }),
    List.filled_by(canary_size, i => if i < canary_odd { 2.0 } else { 1.0 }),
  )
  expect p_value(samples, :increase, 0.0) <= p_value_of_worst_canary(samples, :increase)
}

// Counts the ways to pick `count` of these scores that add up to `target` or more, one by one.
fn count_picks(scores: [Int], count: Int, target: Int) -> Int {
  if count == 0 { return Int(target <= 0) }
  if count > scores.size { return 0 }
  count_picks(scores[1..], count - 1, target - scores[0]) + count_picks(scores[1..], count, target)
}

// The p-value by its definition: the share of all splits in which `high` wins by as much as it did.
// A sample scores 1 for each that it beats, and -1 for each that beats it.
fn true_p(high: [Int], low: [Int]) -> F64 {
  pool = high + low
  scores = pool.map(a => pool.sum(b => (a - b).sign()))
  F64(count_picks(scores, high.size, scores[..high.size].sum())) / choose(pool.size, high.size)
}

test "for every tie and split of up to eight samples, the p-value is the true chance" {
  size = each(2..=8)

  // The bits of `rises` say where the ascending pool goes up, and those of `split` pick the canary.
  for rises in 0..(1 << (size - 1)) {
    pool = List.filled_by(size, at => List.filled_by(at, bit => (rises >> bit) & 1).sum())
    for split in 1..((1 << size) - 1) {
      var baseline = List<Int>(), canary = List<Int>()
      for at, value in pool {
        if ((split >> at) & 1) == 1 { canary.push(value) } else { baseline.push(value) }
      }

      found = p_of(floats(baseline), floats(canary), :increase)
      expect (found - true_p(canary, baseline)).abs() < 1e-12
    }
  }
}

test "up to ten samples a side get the true p-value, for any direction and tolerance" (
  seed: u32,
  bad: Direction,
) {
  var rng = random.new(seed)
  spread = [2, 5, 20, 1000][rng.below(4)]
  margin = rng.below(spread / 2)
  baseline = List.filled_by(10 - rng.below(2) * rng.below(10), _ => rng.below(spread))
  canary =
    List.filled_by(10 - rng.below(2) * rng.below(10), _ => rng.below(2 * spread) - spread / 2)

  up = true_p(forgiven(canary, baseline, margin, step: -1), baseline)
  down = true_p(baseline, forgiven(canary, baseline, margin, step: 1))
  expected = match bad {
    :increase => up
    :decrease => down
    :either => min(1.0, 2.0 * min(up, down))
  }

  expect (p_of(floats(baseline), floats(canary), bad, F64(margin)) - expected).abs() < 1e-12
}

test "beside a steady baseline, a tolerance only clears the samples that are within it" (
  seed: u32,
) {
  var rng = random.new(seed)
  (bad, sign) = each((Direction.increase, 1), (Direction.decrease, -1))
  (usual, tolerance) = (rng.below(200) - 100, 1 + rng.below(5))
  baseline = List.filled(1 + rng.below(60), F64(usual))
  excesses = List.filled_by(1 + rng.below(60), _ => rng.below(2) * rng.below(10))
  canary = excesses.map(excess => F64(usual + sign * excess))
  cleared = excesses.map(excess => F64(usual + sign * if excess <= tolerance { 0 } else { excess }))
  expect p_of(baseline, canary, bad, F64(tolerance)) == p_of(baseline, cleared, bad)
}

test "if a baseline repeats each of its values, a tolerance under their spacing changes nothing" (
  seed: u32,
  bad: Direction,
) {
  var rng = random.new(seed)
  levels = 1 + rng.below(6)
  once = List.filled_by(1 + rng.below(20), _ => F64(rng.below(levels)))
  canary = List.filled_by(1 + rng.below(40), _ => F64(rng.below(levels + 2) - 1))
  tolerance = [1e-9, 0.001, 0.999][rng.below(3)]
  expect p_of(once + once, canary, bad, Tolerance(tolerance)) == p_of(once + once, canary, bad)
}

// README.md warns of this.
test "a tolerance can still hide a burst if it reaches a value that's better than the usual one" {
  baseline = List.filled(59, 1.0) + [0.0]
  canary = List.filled(24, 50.0) + List.filled(36, 1.0)
  expect p_of(baseline, canary, :increase, 0.999) < 1e-8
  expect p_of(baseline, canary, :increase, 1.0) > 0.5
}

// Returns as many zeros, ones and twos as `counts` says.
fn repeated(counts: [Int; 3]) -> List<F64> {
  List.filled(counts[0], 0.0) + List.filled(counts[1], 1.0) + List.filled(counts[2], 2.0)
}

// `true_p` for samples that have only three values, whose splits can be counted in groups.
fn true_p_of_counts(high: [Int; 3], low: [Int; 3]) -> F64 {
  (zeros, ones, twos) = (high[0] + low[0], high[1] + low[1], high[2] + low[2])
  scores = [-ones - twos, zeros - twos, zeros + ones]
  seen = high[0] * scores[0] + high[1] * scores[1] + high[2] * scores[2]
  var ways = 0.0
  for a in 0..=min(zeros, high.sum()) {
    for c in 0..=min(twos, high.sum() - a) {
      b = high.sum() - a - c
      if a * scores[0] + b * scores[1] + c * scores[2] >= seen {
        ways += choose(zeros, a) * choose(ones, b) * choose(twos, c)
      }
    }
  }

  ways / choose(zeros + ones + twos, high.sum())
}

test "a small canary with three values gets the true p-value, however large the baseline" {
  baseline = each([990, 7, 3], [20, 960, 20], [5, 20, 975], [100, 100, 100], [3000, 0, 0])
  size = each(2, 5, 12)
  for zeros in 0..=size {
    for twos in 0..=size - zeros {
      canary = [zeros, size - zeros - twos, twos]
      found = p_of(repeated(baseline), repeated(canary), :increase)
      expect (found - true_p_of_counts(canary, baseline)).abs() < 1e-10
    }
  }
}

// Counts the ways to make `zeros` of this many samples 0, and `twos` of the others 2.
fn placings(size: Int, zeros: Int, twos: Int) -> Nat {
  if zeros + twos > size { return Nat.zero() }
  var ways = whole(1)
  for i in 0..zeros { ways = quotient(ways.mul(whole(size - i)), whole(i + 1)) }
  for i in 0..twos {
    ways = quotient(ways.mul(whole(size - zeros - i)), whole(i + 1))
  }

  ways
}

// The true chance as a fraction, with no floats, for any number of ones and a few zeros and twos.
fn true_fraction(high: [Int; 3], low: [Int; 3]) -> (Nat, Nat) {
  (zeros, ones, twos) = (high[0] + low[0], high[1] + low[1], high[2] + low[2])
  var ways = Nat.zero()
  for a in 0..=zeros {
    for c in 0..=twos {
      if (c - high[2]) * (ones + twos) >= (a - high[0]) * (ones + zeros) {
        ways = ways.add(placings(high.sum(), a, c).mul(placings(low.sum(), zeros - a, twos - c)))
      }
    }
  }

  (ways, placings(zeros + ones + twos, zeros, twos))
}

// Holm's method multiplies a p-value by up to 200, and alpha has 12 places. So this tries each
// multiple at the lowest alpha that the true chance would fail at.
test "rounding never lifts an exact p-value over an alpha, however many samples there are" {
  set_time_limit(120s)
  (baseline_ones, canary_ones) =
    each((1, 1), (9, 3), (57, 1), (300, 200), (4000, 2), (3, 20_000), (60_000, 40_000))
  bad = each(Direction.all)
  var rng = random.new(1)
  for _ in 0..(if baseline_ones + canary_ones > 10_000 { 8 } else { 100 }) {
    baseline = [rng.below(5), baseline_ones, rng.below(3)]
    canary = [rng.below(3), canary_ones, rng.below(5)]
    ((up, all), (down, _)) = (true_fraction(canary, baseline), true_fraction(baseline, canary))
    ways = match bad {
      :increase => up
      :decrease => down
      :either => lesser(all, lesser(up, down).mul(whole(2)))
    }

    shown = p_value(samples_of(repeated(baseline), repeated(canary)), bad, 0.0)
    expect (shown - times_rounded_up(ways, all, 1)).abs() <= 0.000000000001
    for multiple in 1..=200 {
      alpha = times_rounded_up(ways, all, multiple)
      if alpha <= 0.5 { expect shown * multiple <= alpha }
    }
  }
}

fn lesser(a: Nat, b: Nat) -> Nat {
  if a.compare(b) < 0 { a } else { b }
}

// Returns `multiple` times the fraction `ways / all`, rounded up to 12 places.
fn times_rounded_up(ways: Nat, all: Nat, multiple: Int) -> Fraction {
  scaled = ways.mul(whole(multiple * 1_000_000_000_000))
  units = quotient(scaled.add(all).checked_sub(whole(1)) else panic("there's a split"), all)
  Fraction.units(Int(units.to_u64() else panic("a chance is at most 1")))
}

test "with a large canary and three values, the approximation is near the true chance" {
  baseline = each([1960, 20, 20], [20, 1960, 20], [400, 1200, 400], [700, 600, 700])
  usual = baseline.map(count => count * 3 / 40)
  moved = each(1, 3, 8, 15)
  canary = [usual[0], usual[1], usual[2] + moved]
  found = approximate_p_of(repeated(baseline), repeated(canary), :increase)
  truth = true_p_of_counts(canary, baseline)
  expect truth / 1.5 - 1e-12 <= found <= truth * 1.5 + 1e-12
}

// The normal curve gave these 0.049, 0.00000002, 0.093 and 0.00017.
test "ties neither raise a false alarm nor hide a regression" {
  (baseline, canary, expected) = each(
    ([316, 0, 7], [6, 1, 0], 0.159190471226),
    ([19, 974, 2], [1, 1, 3], 0.000187261749),
    ([6, 0, 0], [1, 2, 1], 0.033333333333),
    ([972, 7, 0], [17, 0, 4], 0.000001178852),
  )

  expect p_of(repeated(baseline), repeated(canary), :increase) == expected
}

// These are too many to count in the usual steps, so this allows more.
test "an error count's estimated alarm is within a factor of 1.5 of the true p-value" {
  var rng = random.new(1), alarms = 0
  (baseline_size, canary_size) = each((300, 30), (1000, 20), (500, 50))
  for _ in 0..40 {
    percent = 5 + rng.below(10)
    samples = samples_of(
      errors(edit rng, baseline_size, percent),
      errors(edit rng, canary_size, 2 * percent),
    )

    found = F64(p_value(samples, :increase, 0.0))
    if found > 0.05 { continue }
    counted = F64(p_value(samples, :increase, 0.0, max_steps: 1 << 40))
    estimated = F64(p_value(samples, :increase, 0.0, max_steps: 0))
    expect found / 1.5 <= counted <= found * 1.5 and estimated / 1.5 <= counted <= estimated * 1.5
    alarms += 1
  }

  expect alarms > 0
}

fn errors(edit rng: random.Rng, count: Int, percent: Int) -> List<F64> {
  List.filled_by(count, _ => if rng.below(100) < percent { F64(1 + rng.below(9)) } else { 0.0 })
}

type Shape = smooth | levels | rare_errors | usual_in_middle | usual_at_top | timeouts

// Returns the sample that's worse than `share` of a baseline of this shape, in which `odd` of the
// samples aren't at the usual value, and there are up to `levels` other values on each side of it.
fn sample_at(share: F64, shape: Shape, odd: F64, levels: F64) -> F64 {
  (above, below) = (max(0.0, share - 1.0 + odd) / odd, max(0.0, odd - share) / odd)
  match shape {
    :smooth => share
    :levels => (share * levels).floor()
    :rare_errors => (above * levels).ceil()
    :usual_in_middle => (above * levels).ceil() - (below * levels).ceil()
    :usual_at_top => -(below * levels).ceil()
    :timeouts => min(share, 1.0 - odd)
  }
}

// Returns a baseline, and a canary that's anything from the same to far worse.
fn any_samples(edit rng: random.Rng, shape: Shape, sizes: (Int, Int)) -> Samples {
  (odd, levels) = ([0.01, 0.03, 0.1, 0.3][rng.below(4)], [3.0, 9.0, 1e6][rng.below(3)])
  (worse, strays) = (300.0.pow(rng.float()), [0.0, 0.2, 0.5][rng.below(3)])
  baseline = List.filled_by(sizes.0, _ => rng.float())
  canary = List.filled_by(sizes.1, _ => {
    if rng.float() < strays { rng.float() } else { rng.float().pow(1.0 / worse) }
  })

  samples_of(
    baseline.map(share => sample_at(share, shape, odd, levels)),
    canary.map(share => sample_at(share, shape, odd, levels)),
  )
}

// A verdict can turn on a p-value as low as 0.000000005, so what matters is the ratio. One that's
// too high hides a regression, and one that's too low raises a false alarm.
test "whatever the samples' shape, the approximation is near the true chance, however small" {
  set_time_limit(120s)
  (shape, sizes) =
    (each(Shape.all), each((1000, 2), (600, 3), (200, 6), (60, 12), (22, 18), (4, 200)))
  var rng = random.new(1)
  for _ in 0..15 {
    samples = any_samples(edit rng, shape, sizes)
    counted = F64(p_value(samples, :increase, 0.0, max_steps: 1 << 40))
    found = F64(p_value(samples, :increase, 0.0, max_steps: 0))
    expect counted / 1.4 - 1e-12 <= found <= counted * 1.4 + 1e-12
  }
}
