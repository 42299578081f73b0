// Judges one metric by its percentiles: against the baseline's, and against fixed limits.
import ./exceedance { Lineup }
import ./measurements { as_badness, fixed_point, Direction, Sample, Samples, Tolerance }
import ./probability { Probability }

pub type Percent = Decimal(2) where 50 <= it <= 100

// One of a metric's percentiles in the scoring plan.
pub data Entry { at: Percent, tolerance: Tolerance? = none, limit: Sample? = none }
  where tolerance is not none or limit is not none, "needs a tolerance or a limit"

// What an entry found. The count and the p-value are none if it has no tolerance, and `past_limit`
// is none if it has no limit.
pub data Reading {
  entry: Entry,
  baseline: Sample,
  canary: Sample,
  worse_count: Size?,
  p_value: Probability?,
  past_limit: Bool?,
}

// Takes a metric's valid samples, and returns a reading for each entry, in the same order.
pub fn measure(entries: [Entry], samples: Samples, bad: Direction) -> List<Reading> {
  require entries.is_empty() or bad is not :either
  claim result.size == entries.size
  claim every at, entry in entries {
    identical(
      result[at],
      read(entry, best_first(samples.baseline, bad), best_first(samples.canary, bad), bad),
    )
  }

  claim every at, entry in entries { (result[at].p_value is none) == (entry.tolerance is none) }

  if entries.is_empty() { return [] }
  (baseline, canary) = (best_first(samples.baseline, bad), best_first(samples.canary, bad))
  entries.map(entry => read(entry, baseline, canary, bad))
}

// Returns the p-value that an entry's test would give if it counted every one of the canary's.
pub fn p_value_of_worst_canary(at: Percent, samples: Samples) -> Probability {
  exceedance.p_value(lineup(at, samples.baseline.size, samples.canary.size), samples.canary.size)
}

// Returns the number as a decimal that's higher the worse it is.
fn badness_of(number: Sample, bad: Direction) -> i128 {
  claim if bad is :increase { result == fixed_point(number) }
  claim if bad is :decrease { result == -fixed_point(number) }

  as_badness(fixed_point(number), bad)
}

data Graded { sample: Sample, badness: i128 }

fn grade(side: [Sample], bad: Direction) -> List<Graded> {
  side.map(sample => Graded { sample, badness: badness_of(sample, bad) })
}

// The second key orders samples that differ only past the last place of their decimals.
fn best_first(side: [Sample], bad: Direction) -> List<Graded> {
  claim is_permutation(result, grade(side, bad))
  claim is_best_first(result)

  grade(side, bad)
    .sorted_by(it => (it.badness, if bad is :decrease { -it.sample } else { it.sample }))
}

spec fn is_best_first(side: [Graded]) -> Bool {
  every later in 0..side.size {
    every earlier in 0..later { side[earlier].badness <= side[later].badness }
  }
}

// Whether at least `at` percent of the side are no worse than `bound`.
spec fn is_within(side: [Graded], at: Percent, bound: i128) -> Bool {
  10_000 * side.count(it => it.badness <= bound) >= at.units * side.size
}

// Returns the best sample that at least `at` percent of the side are no worse than.
fn percentile(side: [Graded], at: Percent) -> Graded {
  proved require is_best_first(side) and not side.is_empty()
  claim any sample in side { identical(sample, result) }
  claim every bound: i128 { is_within(side, at, bound) == (result.badness <= bound) }

  side[place_of(at, side.size) - 1]
}

fn read(entry: Entry, baseline: [Graded], canary: [Graded], bad: Direction) -> Reading {
  proved require is_best_first(baseline) and is_best_first(canary)
  require not baseline.is_empty() and not canary.is_empty()
  claim identical(result.entry, entry)
  claim identical(result.baseline, percentile(baseline, entry.at).sample)
  claim identical(result.canary, percentile(canary, entry.at).sample)
  claim if entry.tolerance is some(tolerance) {
    result.worse_count is some(count)
      and count
        == count_over(canary, percentile(baseline, entry.at).badness, fixed_point(tolerance))
      and result.p_value == exceedance.p_value(lineup(entry.at, baseline.size, canary.size), count)
  } else {
    result.worse_count is none and result.p_value is none
  }

  // This is an entry's part of the rule in NOTES.md that a tolerance forgives what's within it.
  // Whichever sample the percentile is, one that's within the tolerance of the baseline's best is
  // never counted against the canary.
  claim if entry.tolerance is some(tolerance) and result.worse_count is some(count) {
    count <= count_over(canary, baseline[0].badness, fixed_point(tolerance))
  }

  claim if entry.limit is some(limit) {
    result.past_limit == not is_within(canary, entry.at, badness_of(limit, bad))
  } else {
    result.past_limit is none
  }

  (mark, own) = (percentile(baseline, entry.at), percentile(canary, entry.at))
  var reading = Reading {
    entry,
    baseline: mark.sample,
    canary: own.sample,
    worse_count: none,
    p_value: none,
    past_limit: none,
  }

  if entry.tolerance is some(tolerance) {
    allowed = mark.badness + fixed_point(tolerance)
    count = canary.count(it => it.badness > allowed)
    reading.worse_count = count
    reading.p_value = exceedance.p_value(lineup(entry.at, baseline.size, canary.size), count)
  }

  if entry.limit is some(limit) { reading.past_limit = own.badness > badness_of(limit, bad) }
  reading
}

spec fn count_over(side: [Graded], mark: i128, tolerance: i128) -> Int {
  side.count(it => it.badness - mark > tolerance)
}

// Places are counted from 1, and `at` has 10,000 units to the whole.
fn place_of(at: Percent, size: Size) -> Size {
  claim 10_000 * (result - 1) < at.units * size <= 10_000 * result

  Size((at.units * size).ceil_div(10_000))
}

fn lineup(at: Percent, baseline_size: Size, canary_size: Size) -> Lineup {
  Lineup { baseline_size, place: place_of(at, baseline_size), canary_size }
}

// Making canary samples worse never raises an entry's p-value, or brings it back within its limit,
// so long as they stay valid. Nothing calls this, and it's here to be proved.
pub fn worse_canary_never_helps(
  entry: Entry,
  was: Samples,
  now: Samples,
  bad: Direction,
) -> ProofOnly<Bool> {
  require bad is not :either and now.canary.size == was.canary.size
  proved require identical(now.baseline, was.baseline)
  proved require every at, sample in was.canary {
    badness_of(sample, bad) <= badness_of(now.canary[at], bad)
  }

  claim result

  (before, after) = (measure([entry], was, bad)[0], measure([entry], now, bad)[0])
  (graded_was, graded_now) = (grade(was.canary, bad), grade(now.canary, bad))
  (sorted_was, sorted_now) = (best_first(was.canary, bad), best_first(now.canary, bad))
  baseline = best_first(was.baseline, bad)
  mark = percentile(baseline, entry.at)
  prove every at, it in graded_was { it.badness <= graded_now[at].badness }
  (read_was, read_now) =
    (read(entry, baseline, sorted_was, bad), read(entry, baseline, sorted_now, bad))
  prove identical(before, read_was) and identical(after, read_now)
  if entry.tolerance is some(tolerance) {
    margin = fixed_point(tolerance)
    proof fewer_are_within(graded_was, graded_now, mark.badness + margin)
    prove count_over(graded_was, mark.badness, margin)
      <= count_over(graded_now, mark.badness, margin)
    prove count_over(sorted_was, mark.badness, margin)
      <= count_over(sorted_now, mark.badness, margin)
    if read_was.worse_count is some(lower) and read_now.worse_count is some(higher) {
      prove sorted_now.size == was.canary.size and sorted_was.size == was.canary.size
      prove lower == count_over(sorted_was, mark.badness, margin)
      prove higher == count_over(sorted_now, mark.badness, margin)
      prove lower <= higher <= was.canary.size
      sizes = lineup(entry.at, baseline.size, was.canary.size)
      proof exceedance.higher_count_is_no_likelier(sizes, lower, higher)
    }
  }

  if entry.limit is some(limit) {
    bound = badness_of(limit, bad)
    proof fewer_are_within(graded_was, graded_now, bound)
    prove sorted_now.count(it => it.badness <= bound) <= sorted_was.count(it => it.badness <= bound)
  }

  proof_only(
    (after.p_value else 0) <= (before.p_value else 0)
      and (after.past_limit == true or before.past_limit != true),
  )
}

proof fn fewer_are_within(was: [Graded], now: [Graded], bound: Int) {
  require now.size == was.size and every at, it in was { it.badness <= now[at].badness }
  claim now.count(it => it.badness <= bound) <= was.count(it => it.badness <= bound)

  if not was.is_empty() {
    fewer_are_within(was[..was.size - 1], now[..now.size - 1], bound)
  }
}
