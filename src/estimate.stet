// Estimates the distribution of a rank sum, where splits.stet would take too long to count it.
import ./lumps
import ./saddlepoint

// Returns about the one-sided p-value for "`high` tends to exceed `low`". It takes the doubled
// ranks of each side and of their pool, all in ascending order.
pub fn p_of_exceeding(high: [Int], low: [Int], pool: [Int]) -> F64 {
  // The true p-value can't be under the chance of the very split that was seen. The estimate can,
  // where nearly all of `high` ties at the top.
  chance = (ln_orderings(high) + ln_orderings(low) - ln_orderings(pool)).exp()
  max(chance_of_reaching(pool, high.size, high.sum()), chance)
}

// Returns the logarithm of the number of different orders in which these values could come.
fn ln_orderings(ascending: [Int]) -> F64 {
  ties = ascending.chunks_by(value => value)
  ln_factorial(ascending.size) - ties.sum(tie => ln_factorial(tie.size))
}

// With a million samples, a chance from it has 9 good digits.
pub fn ln_factorial(n: Int) -> F64 { F64(n + 1).ln_gamma() }

// Returns about the chance that `count` of these ranks, drawn at random, reach `target` in all.
fn chance_of_reaching(ascending: [Int], count: Int, target: Int) -> F64 {
  require 0 < count < ascending.size

  // It's most accurate for the smaller side, whose sum is low just when the other's is high.
  if 2 * count <= ascending.size { return chance_for_smaller_side(ascending, count, target) }
  mirrored = ascending.reversed().map(rank => -rank)
  chance_for_smaller_side(mirrored, ascending.size - count, target - ascending.sum())
}

fn chance_for_smaller_side(ascending: [Int], count: Int, target: Int) -> F64 {
  if is_lumpy(ascending, count) { return lumps.chance_of_reaching(ascending, count, target) }
  saddlepoint.chance_of_reaching(ascending, count, target)
}

// The sums blur into a smooth curve if no tie has a twentieth of the ranks, or if a draw takes over
// 100 from outside of the largest tie on average.
fn is_lumpy(ascending: [Int], count: Int) -> Bool {
  tie = ascending.chunks_by(rank => rank).max_by(tie => tie.size) else panic("there are ranks")
  20 * tie.size >= ascending.size and count * (ascending.size - tie.size) <= 100 * ascending.size
}
