// From each metric's samples to a comparison, and from all of the comparisons to a verdict.
import server/store
import ./glitches { ValidRange }
import ./holm
import ./measurements { Direction, Sample, Samples, Tolerance }
import ./percentiles { Entry, Reading }
import ./probability { Fraction, Probability }
import ./rank_sum

pub type MetricName = Text where 1 <= it.size <= 200
pub type Weight = Decimal(4) where 0 <= it <= 1_000_000
pub type Score = Decimal(2) where 0 <= it <= 100
pub type Alpha = Fraction where 0.000001 <= it <= 0.5

// One metric's line in the scoring plan, apart from its percentiles. Each of those is kept with its
// reading.
pub data Metric {
  name: MetricName,
  weight: Weight,
  bad_direction: Direction,
  tolerance: Tolerance,
  critical: Bool,
  valid_range: ValidRange? = none,
}

// A metric fails if its adjusted p-value is at most `alpha`. The other two are the lowest scores
// that earn those verdicts.
pub data Thresholds { alpha: Alpha = 0.05, pass_score: Score = 95, marginal_score: Score = 75 }
  where marginal_score <= pass_score, "marginal_score can't be over pass_score"

// The count and the median are those of a side's valid samples.
pub data Summary { count: Int, median: F64, glitches: Int = 0 }

// `p_value` comes from all of the metric's tests, and `whole_p_value` is the rank-sum test's own.
// That's none if it was saved before there were percentiles, when the two were the same.
pub data Comparison {
  metric: Metric,
  baseline: Summary,
  canary: Summary,
  p_value: Probability,
  whole_p_value: Probability? = none,
  readings: List<Reading> = [],
}

pub fn Comparison.is_past_limit(self) -> Bool {
  claim result == any reading in @readings { reading.past_limit is some(true) }

  @readings.any(reading => reading.past_limit == true)
}

pub fn compare(metric: Metric, samples: Samples, entries: [Entry] = []) -> Comparison {
  claim identical(result.metric, metric)
  claim glitches.leave_out(samples, metric.valid_range) is some(valid)
    and result.whole_p_value == rank_sum.p_value(valid, metric.bad_direction, metric.tolerance)
    and identical(result.baseline, summarize(valid.baseline, samples.baseline.size))
    and identical(result.canary, summarize(valid.canary, samples.canary.size))
    and identical(result.readings, percentiles.measure(entries, valid, metric.bad_direction))
  claim result.whole_p_value is some(whole)
    and is_combination(result.p_value, [whole] + result.readings.filter_map(it => it.p_value))

  // Without a percentile that has a tolerance, the rank-sum test alone gives the p-value.
  claim if entries.all(entry => entry.tolerance is none) { result.whole_p_value == result.p_value }

  // No sample goes uncounted.
  claim result.baseline.count + result.baseline.glitches == samples.baseline.size
  claim result.canary.count + result.canary.glitches == samples.canary.size

  valid = glitches.leave_out(samples, metric.valid_range)
    else panic("an upload has a valid sample on each side")
  whole_p_value = rank_sum.p_value(valid, metric.bad_direction, metric.tolerance)
  readings = percentiles.measure(entries, valid, metric.bad_direction)
  Comparison {
    metric,
    baseline: summarize(valid.baseline, samples.baseline.size),
    canary: summarize(valid.canary, samples.canary.size),
    p_value: combine([whole_p_value] + readings.filter_map(reading => reading.p_value)),
    whole_p_value,
    readings,
  }
}

// Adding a glitch anywhere in either side changes nothing but that side's number of glitches.
// Nothing calls this, and it's here to be proved.
pub fn glitch_changes_nothing(
  metric: Metric,
  samples: Samples,
  entries: [Entry],
  glitch: Sample,
  is_in_canary: Bool,
  place: Size,
) -> ProofOnly<Bool> {
  require not glitches.is_valid(glitch, metric.valid_range)
  require place <= if is_in_canary { samples.canary.size } else { samples.baseline.size }
  claim result

  var baseline = samples.baseline, canary = samples.canary
  if is_in_canary { canary.insert(place, glitch) } else { baseline.insert(place, glitch) }
  (glitched, range) = (Samples { baseline, canary }, metric.valid_range)
  if is_in_canary {
    proof glitch_is_left_out(samples.canary, glitched.canary, glitch, place, range)
  } else {
    proof glitch_is_left_out(samples.baseline, glitched.baseline, glitch, place, range)
  }

  (before, after) = (compare(metric, samples, entries), compare(metric, glitched, entries))
  prove identical(glitches.leave_out(glitched, range), glitches.leave_out(samples, range))
  var expected = before
  if is_in_canary { expected.canary.glitches += 1 } else { expected.baseline.glitches += 1 }
  proof_only(identical(after, expected))
}

proof fn glitch_is_left_out(
  was: [Sample],
  now: [Sample],
  glitch: Sample,
  place: Size,
  range: ValidRange?,
) {
  require place <= was.size and identical(now, was[..place] + [glitch] + was[place..])
  require not glitches.is_valid(glitch, range)
  claim identical(
    now.filter(it => glitches.is_valid(it, range)),
    was.filter(it => glitches.is_valid(it, range)),
  )

  filter_join(was[..place] + [glitch], was[place..], it => glitches.is_valid(it, range))
  filter_join(was[..place], [glitch], it => glitches.is_valid(it, range))
  filter_join(was[..place], was[place..], it => glitches.is_valid(it, range))
  prove identical(was[..place] + was[place..], was)
}

// It's the smallest of the tests' p-values, times their number, and at most 1.
spec fn is_combination(p_value: Probability, tests: [Probability]) -> Bool {
  tests.all(p => p_value <= p * tests.size)
    and (p_value == 1 or tests.any(p => p_value == p * tests.size))
}

// This is Bonferroni's correction, so a metric with more tests raises no more false alarms.
fn combine(tests: [Probability]) -> Probability {
  claim is_combination(result, tests)

  smallest = tests.min() else panic("a metric has its rank-sum test")
  min(1, smallest * tests.size)
}

fn summarize(valid: [Sample], uploaded: Size) -> Summary {
  require not valid.is_empty()
  claim result.count == valid.size and result.count + result.glitches == uploaded

  ascending = valid.sorted_by(sample => sample)
  count = valid.size
  median = (ascending[(count - 1) / 2] + ascending[count / 2]) / 2.0
  Summary { count, median, glitches: uploaded - count }
}

pub type Verdict = pass | marginal | fail

pub data Finding { comparison: Comparison, adjusted_p_value: Probability, passed: Bool }

pub fn Finding.is_veto(self) -> Bool { @comparison.metric.critical and not @passed }

// The findings are in the order that Holm's method tested them. Only `judge` makes a Report.
pub type Report {
  pub readonly verdict: Verdict,
  pub readonly score: Score,
  pub readonly findings: List<Finding>,
}
  claim every finding in @findings {
    if finding.comparison.metric.critical and not finding.passed { @verdict is :fail }
  }
  claim every finding in @findings {
    if finding.comparison.is_past_limit() { not finding.passed }
  }
  claim every step in 1..@findings.size {
    @findings[step - 1].adjusted_p_value <= @findings[step].adjusted_p_value
  }

pub Report is store.Row

pub fn judge(comparisons: [Comparison], thresholds: Thresholds) -> Report {
  require comparisons.any(comparison => comparison.metric.weight > 0)

  // Each metric is judged exactly once, smallest p-value first, by its Holm-adjusted p-value and
  // its limits.
  claim is_permutation(result.findings.map(finding => finding.comparison), comparisons)
  claim result.findings.map(finding => finding.comparison.p_value).is_sorted()
  claim holm.is_adjustment(
    result.findings.map(finding => finding.comparison.p_value),
    result.findings.map(finding => finding.adjusted_p_value),
  )
  claim every finding in result.findings {
    finding.passed
      == (finding.adjusted_p_value > thresholds.alpha and not finding.comparison.is_past_limit())
  }

  claim is_passing_share(result.score, result.findings)
  claim if result.findings.any(
    finding => finding.comparison.metric.critical and not finding.passed
  ) {
    result.verdict is :fail
  } else {
    (result.verdict is :pass) == (result.score >= thresholds.pass_score)
      and (result.verdict is :fail) == (result.score < thresholds.marginal_score)
  }

  // A release that gave no metric cause for alarm is never held back.
  claim if comparisons.all(it => it.p_value > thresholds.alpha and not it.is_past_limit()) {
    result.verdict is :pass and result.score == 100
  }

  // Clear evidence against a critical metric always stops a release, whatever the other metrics do.
  claim every comparison in comparisons {
    if comparison.metric.critical and comparison.p_value * comparisons.size <= thresholds.alpha {
      result.verdict is :fail
    }
  }

  // So does a critical metric that's past a limit, whatever its p-value.
  claim every comparison in comparisons {
    if comparison.metric.critical and comparison.is_past_limit() { result.verdict is :fail }
  }

  in_order = comparisons.sorted_by(comparison => comparison.p_value)
  adjusted = holm.adjust(in_order.map(comparison => comparison.p_value))
  findings = List.filled_by(in_order.size, step => Finding {
    comparison: in_order[step],
    adjusted_p_value: adjusted[step],
    passed: adjusted[step] > thresholds.alpha and not in_order[step].is_past_limit(),
  })

  prove if comparisons.all(it => it.p_value > thresholds.alpha and not it.is_past_limit()) {
    findings.all(finding => finding.passed)
  }

  score = score_of(findings)
  is_vetoed = findings.any(finding => finding.is_veto())
  Report { verdict: verdict_for(score, is_vetoed, thresholds), score, findings }
}

// The score is the passing metrics' percentage of the weight, rounded down to a hundredth.
spec fn is_passing_share(score: Score, findings: [Finding]) -> Bool {
  whole = findings.sum(finding => finding.comparison.metric.weight.units)
  part =
    findings.sum(finding => if finding.passed { finding.comparison.metric.weight.units } else { 0 })
  whole > 0 and score.units * whole <= 10_000 * part < (score.units + 1) * whole
}

fn score_of(findings: [Finding]) -> Score {
  proved require findings.any(finding => finding.comparison.metric.weight > 0)
  claim is_passing_share(result, findings)
  claim if findings.all(finding => finding.passed) { result == 100 }

  var total = 0, passing = 0
  for finding in findings {
    weight = finding.comparison.metric.weight.units
    total += weight
    if finding.passed { passing += weight }
  }

  hundredths = 10_000 * passing / total
  prove 0 <= hundredths <= 10_000  // So the range of a Score never has to stop one.
  Score.units(hundredths)
}

fn verdict_for(score: Score, is_vetoed: Bool, thresholds: Thresholds) -> Verdict {
  if is_vetoed or score < thresholds.marginal_score { return :fail }
  if score < thresholds.pass_score { :marginal } else { :pass }
}
