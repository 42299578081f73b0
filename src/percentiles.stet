// Judges one metric by its percentiles: against the baseline's, and against fixed limits.
import ./exceedance { Race }
import ./rank_sum { fixed_point, Direction, Probability, Sample, Samples, Tolerance }

pub type Percent = Decimal(2) where 50 <= it <= 100

// One of a metric's percentiles in the scoring plan.
pub data Entry { at: Percent, tolerance: Tolerance? = none, limit: Sample? = none }
  where tolerance is not none or limit is not none, "needs a tolerance or a limit"

// What an entry found. The count and the p-value are none if it has no tolerance, and `past_limit`
// is none if it has no limit.
pub data Reading {
  entry: Entry,
  baseline: Sample,
  canary: Sample,
  worse_count: Size?,
  p_value: Probability?,
  past_limit: Bool?,
}

// Returns a reading for each entry, in the same order.
pub fn measure(entries: [Entry], samples: Samples, bad: Direction) -> List<Reading> {
  require entries.is_empty() or bad is not :either

  if entries.is_empty() { return [] }
  (baseline, canary) = (best_first(samples.baseline, bad), best_first(samples.canary, bad))
  entries.map(entry => read(entry, baseline, canary, bad))
}

// Returns the p-value that an entry's test would give if it counted every one of the canary's.
pub fn p_value_of_worst_canary(at: Percent, samples: Samples) -> Probability {
  exceedance.p_value(race(at, samples.baseline.size, samples.canary.size), samples.canary.size)
}

// Returns the number as a decimal that's higher the worse it is.
fn badness_of(number: Sample, bad: Direction) -> i128 {
  if bad is :decrease { -fixed_point(number) } else { fixed_point(number) }
}

data Graded { sample: Sample, badness: i128 }

// The second key orders samples that differ only past the last place of their decimals.
fn best_first(side: [Sample], bad: Direction) -> List<Graded> {
  graded = side.map(sample => Graded { sample, badness: badness_of(sample, bad) })
  graded.sorted_by(it => (it.badness, if bad is :decrease { -it.sample } else { it.sample }))
}

// Both sides are in order from best to worst.
fn read(entry: Entry, baseline: [Graded], canary: [Graded], bad: Direction) -> Reading {
  mark = baseline[place_of(entry.at, baseline.size) - 1]
  own = canary[place_of(entry.at, canary.size) - 1]
  var reading = Reading {
    entry,
    baseline: mark.sample,
    canary: own.sample,
    worse_count: none,
    p_value: none,
    past_limit: none,
  }

  if entry.tolerance is some(tolerance) {
    allowed = mark.badness + fixed_point(tolerance)
    count = canary.count(it => it.badness > allowed)
    reading.worse_count = count
    reading.p_value = exceedance.p_value(race(entry.at, baseline.size, canary.size), count)
  }

  if entry.limit is some(limit) { reading.past_limit = own.badness > badness_of(limit, bad) }
  reading
}

// Places are counted from 1, and `at` has 10,000 units to the whole.
fn place_of(at: Percent, size: Size) -> Size { Size((at.units * size).ceil_div(10_000)) }

fn race(at: Percent, baseline_size: Size, canary_size: Size) -> Race {
  Race { baseline_size, place: place_of(at, baseline_size), canary_size }
}
