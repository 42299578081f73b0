// The exact distribution of a rank sum, over all of the ways to split pooled samples in two.

// For each number of ranks that a side has still to draw, the chance of each sum so far.
type Draws = Map<Int, Map<Int, F64>>

// Returns the chance that `count` of these ranks, drawn at random, add up to `target` or more.
// Returns none if that might take over `max_steps`.
//
// It deals out one tie at a time, from the highest, and stops following a draw once it's sure to
// reach the target or to miss it. So it's quick if the ranks are few or mostly tied.
pub fn chance_of_reaching(ascending: [Int], count: Int, target: Int, max_steps: Int) -> F64? {
  require 0 < count < ascending.size

  // Each tie has an equal share of the steps, so a count that's too long is given up early.
  ties = ascending.chunks_by(rank => rank).map(tie => tie.size)
  if ties.size > max_steps { return none }
  steps_per_tie = max_steps / ties.size

  lowest_sums = running_totals(ascending)
  var draws = Draws.of_pairs([(count, Map.of_pairs([(0, 1.0)]))])
  var rest = ascending.size, reached = 0.0
  for tied in reverse ties {
    rest -= tied
    var undecided = Draws(), steps = 0
    for wanted, sums in draws {
      ln_all_ways = ln_choose(rest + tied, wanted)
      for taken in max(0, wanted - rest)..=min(wanted, tied) {
        steps += sums.size + 4  // Working out the share costs about as much as four sums.
        if steps > steps_per_tie { return none }

        left = wanted - taken
        share = (ln_choose(tied, taken) + ln_choose(rest, left) - ln_all_ways).exp()
        (least, most) = (lowest_sums[left], lowest_sums[rest] - lowest_sums[rest - left])
        for sum_before, chance in sums {
          sum = sum_before + taken * ascending[rest]
          if sum + least >= target {
            reached += chance * share
          } else if sum + most >= target {
            undecided.get_or_insert(left, Map()).get_or_insert(sum, 0.0) += chance * share
          }
        }
      }
    }

    draws = undecided
  }

  reached
}

// Returns the sum of the first 0, 1, 2 and so on.
pub fn running_totals(numbers: [Int]) -> List<Int> {
  var totals: List<Int> = [0]
  for at, number in numbers { totals.push(totals[at] + number) }
  totals
}

pub fn ln_choose(n: Int, k: Int) -> F64 { ln_factorial(n) - ln_factorial(k) - ln_factorial(n - k) }

pub fn ln_factorial(n: Int) -> F64 { F64(n + 1).ln_gamma() }
