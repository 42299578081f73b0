import big { Nat }
import random
import ./numbers { quotient, whole }

fn p_of(baseline_size: Size, place: Size, canary_size: Size, count: Size) -> Probability {
  p_value(Lineup { baseline_size, place, canary_size }, count)
}

fn choose(n: Int, k: Int) -> Nat {
  if k > n { return Nat.zero() }
  var ways = whole(1)
  for i in 0..min(k, n - k) { ways = quotient(ways.mul(whole(n - i)), whole(i + 1)) }
  ways
}

// Whether `found` is `ways / all` rounded down, or up if that raises it by under 2e-13 of itself.
fn is_rounding_of(found: Probability, ways: Nat, all: Nat) -> Bool {
  down = quotient(ways.mul(whole(1_000_000_000_000)), all)
  raised = quotient(ways.mul(whole(10_000_000_000_002)), all.mul(whole(10)))
  whole(found.units) == down or whole(found.units) == raised
}

test "for up to ten samples, the p-value is the share of all orders that put as many after the mark" {
  size = each(2..=10)
  canary_size = each(1..size)
  place = each(1..=size - canary_size)

  // From best to worst, each bit of `order` says whether that sample is the canary's.
  var counts = List<Int>()
  for order in 0..(1 << size) {
    var baseline_seen = 0, after_mark = 0
    for at in 0..size {
      if ((order >> at) & 1) == 0 {
        baseline_seen += 1
      } else if baseline_seen >= place {
        after_mark += 1
      }
    }

    if baseline_seen == size - canary_size { counts.push(after_mark) }
  }

  for count in 0..=canary_size {
    found = p_of(size - canary_size, place, canary_size, count)
    expect is_rounding_of(found, whole(counts.count(other => other >= count)), whole(counts.size))
  }
}

// This counts another way. `count` come after the mark just when the worst few of all the samples,
// as many as those and the baseline's that are after it, hold that many of the canary's.
fn is_true_chance(lineup: Lineup, count: Size) -> Bool {
  Lineup { baseline_size, place, canary_size } = lineup
  (size, worst) = (baseline_size + canary_size, count + baseline_size - place)

  // Either group can be the one that's drawn, so this takes the one that has fewer ways.
  (drawn, other) = if worst < min(baseline_size, canary_size) {
    (worst, canary_size)
  } else {
    (canary_size, worst)
  }

  var ways = Nat.zero()
  for both in count..=min(drawn, other) {
    ways = ways.add(choose(other, both).mul(choose(size - other, drawn - both)))
  }

  is_rounding_of(p_value(lineup, count), ways, choose(size, drawn))
}

test "the exceedance test's p-value is the true chance at every size" {
  set_time_limit(120s)
  (baseline_size, canary_size) =
    each((1, 999_999), (7, 999_993), (999_999, 1), (999_970, 30), (40, 5000), (300, 200))
  var rng = random.new(1)
  for _ in 0..(if canary_size > 10_000 { 4 } else { 20 }) {
    place = baseline_size - rng.below(baseline_size / 2 + 1)
    lineup = Lineup { baseline_size, place, canary_size }
    expect is_true_chance(lineup, 1 + rng.below(canary_size / 2 + 1))
  }
}

test "a far percentile's p-value is the true chance, with half a million samples a side" {
  lineup = Lineup { baseline_size: 500_000, place: 499_950, canary_size: 500_000 }
  expect is_true_chance(lineup, each(40, 70, 90, 120))
}

test "a chance that's a round number isn't rounded off it, however many samples there are" {
  expect p_of(1, 1, 999_999, 950_000) == 0.05
  expect p_of(999_999, 950_000, 1, 1) == 0.05
  expect p_of(999_999, 999_999, 1, 1) == 0.000001

  // By symmetry, most of the canary comes after the baseline's middle sample half of the time.
  expect p_of(499_999, 250_000, 499_999, 250_000) == 0.5
  expect p_of(499_999, 250_000, 500_001, 0) == 1 and p_of(499_999, 250_000, 500_001, 500_001) == 0
}
