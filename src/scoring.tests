import random
import ./numbers { floats, samples_of, span, times }
import ./percentiles { Percent }

fn metric(name: MetricName, weight: Weight, critical: Bool = false) -> Metric {
  Metric { name, weight, bad_direction: :increase, tolerance: 0.0, critical }
}

fn with_p(metric: Metric, p_value: Probability) -> Comparison {
  summary = Summary { count: 1, median: 0.0 }
  Comparison { metric, baseline: summary, canary: summary, p_value }
}

// Judges two metrics by the default thresholds. The first passes and the second fails.
fn outcome(passing: Weight, failing: Weight, critical: Bool = false) -> (Verdict, Score) {
  comparisons = [with_p(metric("a", passing), 0.5), with_p(metric("b", failing, critical), 0.001)]
  report = judge(comparisons, Thresholds {})
  (report.verdict, report.score)
}

test "a score that reaches a threshold earns its verdict, and rounding never lifts one to it" {
  expect outcome(95, 5) == (:pass, 95)
  expect outcome(94.9999, 5.0001) == (:marginal, 94.99)
  expect outcome(3, 1) == (:marginal, 75)
  expect outcome(2, 1) == (:fail, 66.66)
  expect outcome(0, 1) == (:fail, 0)
  expect outcome(1_000_000, 0.0001) == (:pass, 99.99)
}

test "a critical metric that fails vetoes a passing score, even if it has no weight" {
  expect outcome(99, 1, critical: true) == (:fail, 99)
  expect outcome(1, 0, critical: true) == (:fail, 100)
}

test "the step-down stops at the first metric that passes, and ties keep the plan's order" {
  report = judge(
    [
      with_p(metric("errors", 1, critical: true), 0.04),
      with_p(metric("memory", 1), 0.02),
      with_p(metric("latency", 1), 0.0125),
      with_p(metric("cpu", 1), 0.02),
    ],
    Thresholds {},
  )

  expect report.findings.map(it => it.comparison.metric.name)
    == ["latency", "memory", "cpu", "errors"]
  expect report.findings.map(it => it.adjusted_p_value) == [0.05, 0.06, 0.06, 0.06]
  expect report.findings.map(it => it.passed) == [false, true, true, true]
  expect report.verdict is :marginal
}

test "a summary has the count, the median and the number of glitches" {
  expect summarize([9.0, 1.0, 4.0], 3) == Summary { count: 3, median: 4.0, glitches: 0 }
  expect summarize([9.0, 1.0, 4.0, 2.0], 6) == Summary { count: 4, median: 3.0, glitches: 2 }
}

test "each side has its own summary" {
  comparison = compare(metric("m", 1), Samples { baseline: [9.0, 1.0, 4.0], canary: [7.0, 8.0] })
  expect comparison.baseline == Summary { count: 3, median: 4.0 }
  expect comparison.canary == Summary { count: 2, median: 7.5 }
}

test "a critical success rate that moves fails a release only in its bad direction" {
  (bad_direction, tolerance, canary_rate, verdict) = each(
    (Direction.decrease, 0.01, 0.2, Verdict.fail),
    (Direction.decrease, 0.01, 1.0, Verdict.pass),
    (Direction.decrease, 0.7, 0.2, Verdict.pass),
    (Direction.increase, 0.01, 0.2, Verdict.pass),
    (Direction.increase, 0.01, 1.0, Verdict.fail),
    (Direction.either, 0.01, 0.2, Verdict.fail),
    (Direction.either, 0.01, 1.0, Verdict.fail),
    (Direction.either, 0.1, 1.0, Verdict.pass),
  )

  successes = Metric { name: "successes", weight: 1, bad_direction, tolerance, critical: true }
  samples = samples_of(times(10, 0.9), times(10, canary_rate))
  expect judge([compare(successes, samples)], Thresholds {}).verdict == verdict
}

type Noise = smooth | few_values | rare_errors

fn draw(edit rng: random.Rng, noise: Noise, count: Int) -> List<Sample> {
  List.filled_by(count, _ => Sample(match noise {
    :smooth => F64(rng.below(1_000_000))
    :few_values => F64(rng.below(4))
    :rare_errors => if rng.below(30) == 0 { F64(1 + rng.below(9)) } else { 0.0 }
  }))
}

test "a canary that's the same as its baseline raises an alarm in no more than about 1 run of 20" {
  set_time_limit(120s)
  (noise, (baseline_size, canary_size)) = (each(Noise.all), each((20, 20), (100, 10), (300, 30)))
  var rng = random.new(1), alarms = 0
  for _ in 0..400 {
    comparisons = List.filled_by(20, _ => {
      baseline = draw(edit rng, noise, baseline_size)
      compare(metric("m", 1), Samples { baseline, canary: draw(edit rng, noise, canary_size) })
    })

    if judge(comparisons, Thresholds {}).score < 100 { alarms += 1 }
  }

  expect alarms <= 29  // That's the 20 that are due, and two standard deviations.
}

// Judges a critical metric with these samples, in a plan whose 39 other metrics haven't changed.
fn verdict_among_forty(baseline: [Int], canary: [Int]) -> Verdict {
  samples = samples_of(floats(baseline), floats(canary))
  others = List.filled(39, with_p(metric("other", 1), 0.5))
  judge([compare(metric("m", 1, critical: true), samples)] + others, Thresholds {}).verdict
}

test "one spike in a large baseline doesn't hide a canary that's far slower" {
  // The true chance is 7 splits of 4.5 billion.
  baseline = List.filled_by(2999, i => 10_000 + i) + [500_000]
  expect verdict_among_forty(baseline, [100_000, 100_001, 100_002]) is :fail
}

test "a few samples either side of the usual value don't raise a false alarm" {
  // The true chance is 0.003, which is to be expected of one metric in 40.
  baseline = List.filled(2909, 0) + List.filled_by(91, i => i - 45)
  expect verdict_among_forty(baseline, [-40, 0, 0, 0, 0, 8, 33, 45]) is :pass
}

test "a metric that's exactly at alpha fails with many samples too" {
  // The one error is the canary's in 1 split of 20.
  samples = samples_of(times(95_000, 0.0), times(4999, 0.0) + [1.0])
  report = judge([compare(metric("errors", 1, critical: true), samples)], Thresholds {})
  expect report.verdict is :fail and report.findings[0].adjusted_p_value == 0.05
}

test "a metric's p-value is its smallest test's times their number, and a limit isn't a test" {
  // By the rank sum, this is the worst split of 40. At 95, it's one of the worst two.
  samples = samples_of(span(1, 39), [100.0])
  expect compare(metric("m", 1), samples, [Entry { at: 95, limit: 0.0 }]).p_value == 0.025
  expect compare(metric("m", 1), samples, [Entry { at: 95, tolerance: 0.0 }]).p_value == 0.05

  entries = [Entry { at: 95, tolerance: 0.0 }, Entry { at: 99, tolerance: 500.0, limit: 0.0 }]
  of_three = compare(metric("m", 1), samples, entries)
  expect of_three.p_value == 0.075 and of_three.whole_p_value == 0.025

  forgiving = Metric { ..metric("m", 1), tolerance: 500.0 }
  expect compare(forgiving, samples, [Entry { at: 100, tolerance: 0.0 }]).p_value == 0.05
  expect compare(forgiving, samples, [Entry { at: 100, tolerance: 61.0 }]).p_value == 1
}

test "a metric that's past a limit fails though its baseline is as bad, and keeps its place" {
  (samples, critical) = (samples_of(span(1, 25), span(1, 25)), each(false, true))
  (limit, is_past) = each((Sample(23.0), false), (Sample(22.999), true))
  entries = [Entry { at: 56, limit: 14.0 }, Entry { at: 90, limit }]

  // The metric's tolerance is far more than the canary is past the limit by.
  limited = compare(Metric { ..metric("x", 1, critical), tolerance: 100.0 }, samples, entries)
  report = judge([limited, with_p(metric("y", 4), 0.3)], Thresholds {})
  expect report.findings.map(it => it.comparison.metric.name) == ["y", "x"]
  expect report.findings.map(it => it.adjusted_p_value) == [0.6, 1]
  expect report.findings.map(it => it.passed) == [true, not is_past]
  expect report.score == if is_past { 80 } else { 100 }
  expect report.verdict == if not is_past { :pass } else if critical { :fail } else { :marginal }
}

test "percentiles with tolerances raise no more false alarms, even where samples tie" {
  set_time_limit(120s)
  (noise, (baseline_size, canary_size)) = (each(Noise.all), each((30, 30), (300, 30)))
  entries = [Percent(50), Percent(90), Percent(100)].map(at => Entry { at, tolerance: 0.0 })
  var rng = random.new(1), alarms = 0
  for _ in 0..400 {
    baseline = draw(edit rng, noise, baseline_size)
    samples = Samples { baseline, canary: draw(edit rng, noise, canary_size) }
    if judge([compare(metric("m", 1), samples, entries)], Thresholds {}).score < 100 { alarms += 1 }
  }

  expect alarms <= 29  // That's the 20 that are due, and two standard deviations.
}

test "a glitch changes nothing but its side's number of glitches" (seed: u32, bad: Direction) {
  var rng = random.new(seed)
  plain = Metric { ..metric("m", 1), bad_direction: bad, tolerance: F64(rng.below(4)) / 2.0 }
  ranged = Metric { ..plain, valid_range: ValidRange { min: 0.0, max: 3.0 } }
  baseline = draw(edit rng, :few_values, 1 + rng.below(12))
  var samples = Samples { baseline, canary: draw(edit rng, :few_values, 1 + rng.below(12)) }
  entries = List.filled_by(if bad is :either { 0 } else { rng.below(4) }, place => Entry {
    at: Percent.units(10_000 - 1500 * place - rng.below(1500)),
    tolerance: F64(rng.below(4)) / 2.0,
    limit: F64(rng.below(4)),
  })

  var expected = Comparison { ..compare(plain, samples, entries), metric: ranged }
  other = with_p(metric("other", 4), 0.3)
  clean = judge([expected, other], Thresholds { alpha: 0.5 })
  for _ in 0..10 {
    found = compare(ranged, samples, entries)
    expect found == expected
    report = judge([found, other], Thresholds { alpha: 0.5 })
    expect report.verdict == clean.verdict and report.score == clean.score
    expect report.findings.map(it => (it.adjusted_p_value, it.passed))
      == clean.findings.map(it => (it.adjusted_p_value, it.passed))

    // A tolerance would move some of these into the range.
    glitch = Sample([-1e18, -1.0, -0.25, 3.25, 4.0, 1e18][rng.below(6)])
    if rng.below(2) == 0 {
      samples.baseline.insert(rng.below(samples.baseline.size + 1), glitch)
      expected.baseline.glitches += 1
    } else {
      samples.canary.insert(rng.below(samples.canary.size + 1), glitch)
      expected.canary.glitches += 1
    }
  }
}

test "a metric that was stored with mostly glitches is still compared, by its valid samples" {
  ranged = Metric { ..metric("m", 1), valid_range: ValidRange { min: 0.0 } }
  samples = samples_of(span(1, 39), times(999, -1.0) + [100.0])
  comparison = compare(ranged, samples, [Entry { at: 100, tolerance: 0.0 }])
  expect comparison.canary == Summary { count: 1, median: 100.0, glitches: 999 }
  expect comparison.p_value == 0.05
}

// Compares a metric whose valid samples are from -10 to 10, and returns its one entry's reading.
fn ranged_reading(entry: Entry, bad: Direction, baseline: [Int], canary: [Int]) -> Reading {
  valid_range = ValidRange { min: -10.0, max: 10.0 }
  ranged = Metric { ..metric("m", 1), bad_direction: bad, valid_range }
  compare(ranged, samples_of(floats(baseline), floats(canary)), [entry]).readings[0]
}

test "a canary sample that gets worse never helps an entry, so long as it stays valid" (
  seed: u32,
  at: Percent,
) {
  var rng = random.new(seed)
  (bad, sign) = each((Direction.increase, 1), (Direction.decrease, -1))
  entry = Entry { at, tolerance: F64(rng.below(4)), limit: F64(rng.below(21) - 10) }
  baseline = List.filled_by(rng.below(12), _ => rng.below(41) - 20) + [0]
  var canary = List.filled_by(1 + rng.below(12), _ => rng.below(41) - 20)
  var before = ranged_reading(entry, bad, baseline, canary + [0])
  for _ in 0..40 {
    place = rng.below(canary.size)
    was_valid = canary[place].abs() <= 10
    canary[place] += sign * (1 + rng.below(10))
    after = ranged_reading(entry, bad, baseline, canary + [0])
    if was_valid == (canary[place].abs() <= 10) {
      expect after.p_value is some(new) and before.p_value is some(was) and new <= was
      expect after.past_limit == true or before.past_limit == false
    }

    before = after
  }
}

// This is for the rules that glitches change no figure, and that a tolerance forgives what's within
// it. If the seven glitches counted, the baseline's median would be one of them.
test "an entry counts from the percentile of the valid baseline, however many glitches are better" {
  (bad, sign) = each((Direction.increase, 1), (Direction.decrease, -1))
  baseline = (List.filled(7, -99) + [2, 2, 2, 5, 5]).map(it => it * sign)
  canary = [2, 3, 3, 4, 7].map(it => it * sign)
  (at, shown, worse_count) = each((Percent(50), 2, 2), (Percent(60), 2, 2), (Percent(61), 5, 1))
  reading = ranged_reading(Entry { at, tolerance: 1.0 }, bad, baseline, canary)
  expect reading.baseline == F64(shown * sign) and reading.worse_count == worse_count
}
