// The Wilcoxon rank-sum (Mann-Whitney) test of one metric, which asks whether the canary is still
// worse than the baseline once it's been moved by a tolerance.
import ./estimate
import ./forgive
import ./measurements { fixed_point, Direction, Samples, Tolerance }
import ./probability { Probability }
import ./ranks
import ./splits

// This keeps an exact count to about a millisecond.
const max_counting_steps = 50_000

// The p-value is exact if it can be counted in `max_steps`, and is otherwise approximated.
pub fn p_value(
  samples: Samples,
  bad: Direction,
  tolerance: Tolerance,
  max_steps: Int = max_counting_steps,
) -> Probability {
  baseline = samples.baseline.map(fixed_point).sorted()
  canary = samples.canary.map(fixed_point).sorted()
  margin = fixed_point(tolerance)
  probability.from_float(match bad {
    :increase => p_of_exceeding(forgive.increase(canary, baseline, margin), baseline, max_steps)
    :decrease => p_of_exceeding(baseline, forgive.decrease(canary, baseline, margin), max_steps)
    :either => {
      2.0 * min(
        p_of_exceeding(forgive.increase(canary, baseline, margin), baseline, max_steps),
        p_of_exceeding(baseline, forgive.decrease(canary, baseline, margin), max_steps),
      )
    }
  })
}

// Returns the p-value that this many samples would give if every one of the canary's were worse
// than all of the baseline's by more than the tolerance.
pub fn p_value_of_worst_canary(samples: Samples, bad: Direction) -> Probability {
  sides = if bad is :either { 2.0 } else { 1.0 }
  probability.from_float(
    sides * splits.chance_of_no_overlap(samples.canary.size, samples.baseline.size)
  )
}

// Returns the one-sided p-value for "`high` tends to exceed `low`". Both are in ascending order.
fn p_of_exceeding(high: [i128], low: [i128], max_steps: Int) -> F64 {
  if high[0] > low[low.size - 1] { return splits.chance_of_no_overlap(high.size, low.size) }

  pool = ranks.doubled_ranks(high + low)
  (high_ranks, low_ranks, ascending) = (pool[..high.size], pool[high.size..], pool.sorted())
  splits.chance_of_reaching(ascending, high.size, high_ranks.sum(), max_steps)
    else estimate.p_of_exceeding(high_ranks, low_ranks, ascending)
}
