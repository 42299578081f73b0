// The Wilcoxon rank-sum (Mann-Whitney) test of one metric, which asks whether the canary is still
// worse than the baseline once it's been moved by a tolerance.
import ./estimate
import ./forgive
import ./measurements { fixed_point, Direction, Samples, Tolerance }
import ./probability { Probability }
import ./ranks
import ./splits

// This keeps an exact count to about a millisecond.
const max_counting_steps = 50_000

// The p-value is exact if it can be counted in `max_steps`, and is otherwise approximated.
pub fn p_value(
  samples: Samples,
  bad: Direction,
  tolerance: Tolerance,
  max_steps: Int = max_counting_steps,
) -> Probability {
  baseline = samples.baseline.map(fixed_point).sorted()
  canary = samples.canary.map(fixed_point).sorted()
  margin = fixed_point(tolerance)
  chances = bad.one_way_tests().map(way => {
    forgiven = forgive.apply(canary, baseline, margin, way)

    // A decrease swaps the sides. Negating them would change an estimate's digits.
    if way is :increase {
      p_of_exceeding(forgiven, baseline, max_steps)
    } else {
      p_of_exceeding(baseline, forgiven, max_steps)
    }
  })

  smallest = chances.min() else panic("a metric is tested in some direction")
  probability.from_float(F64(chances.size) * smallest)
}

// Returns the p-value that this many samples would give if every one of the canary's were worse
// than all of the baseline's by more than the tolerance.
pub fn p_value_of_worst_canary(samples: Samples, bad: Direction) -> Probability {
  chance = splits.chance_of_no_overlap(samples.canary.size, samples.baseline.size)
  probability.from_float(F64(bad.one_way_tests().size) * chance)
}

// Returns the one-sided p-value for "`high` tends to exceed `low`". Both are in ascending order.
fn p_of_exceeding(high: [i128], low: [i128], max_steps: Int) -> F64 {
  if high[0] > low[low.size - 1] { return splits.chance_of_no_overlap(high.size, low.size) }

  pool = ranks.doubled_ranks(high + low)
  (high_ranks, low_ranks, ascending) = (pool[..high.size], pool[high.size..], pool.sorted())
  splits.chance_of_reaching(ascending, high.size, high_ranks.sum(), max_steps)
    else estimate.p_of_exceeding(high_ranks, low_ranks, ascending)
}
