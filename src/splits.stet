// The exact distribution of a rank sum, over all of the ways to split pooled samples in two. Its
// chances are good to about 14 digits, which a verdict that's exactly at alpha needs.

// For each number of ranks that a side has still to draw, the chance of each sum so far.
type Draws = Map<Int, Map<Int, F64>>

// Returns the chance that `count` of these ranks, drawn at random, add up to `target` or more.
// Returns none if that might take over `max_steps`.
//
// It deals out one tie at a time, from the highest, and stops following a draw once it's sure to
// reach the target or to miss it. So it's quick if the ranks are few or mostly tied.
pub fn chance_of_reaching(ascending: [Int], count: Int, target: Int, max_steps: Int) -> F64? {
  require 0 < count < ascending.size

  // Each tie has an equal share of the steps, so a count that's too long is given up early.
  ties = ascending.chunks_by(rank => rank).map(tie => tie.size)
  if ties.size > max_steps { return none }
  steps_per_tie = max_steps / ties.size

  lowest_sums = running_totals(ascending)
  var draws = Draws.of_pairs([(count, Map.of_pairs([(0, 1.0)]))])
  var rest = ascending.size, reached = 0.0
  for tied in reverse ties {
    rest -= tied
    var undecided = Draws(), steps = 0
    for wanted, sums in draws {
      fewest = max(0, wanted - rest)
      choices = min(wanted, tied) - fewest + 1
      steps += choices * (sums.size + 4)  // Working out a share costs about as much as four sums.
      if steps > steps_per_tie { return none }

      for extra, share in shares(tied, rest, wanted, fewest, choices) {
        taken = fewest + extra
        left = wanted - taken
        (least, most) = (lowest_sums[left], lowest_sums[rest] - lowest_sums[rest - left])
        for sum_before, chance in sums {
          sum = sum_before + taken * ascending[rest]
          if sum + least >= target {
            reached += chance * share
          } else if sum + most >= target {
            undecided.get_or_insert(left, Map()).get_or_insert(sum, 0.0) += chance * share
          }
        }
      }
    }

    draws = undecided
  }

  reached
}

// A draw of `wanted` takes some of the `tied` ranks and some of the `rest`. Returns the chance of
// each number that it can take from the tie, from `fewest` up. Each is worked out from its
// neighbor, starting at the likeliest so that none overflows.
pub fn shares(tied: Int, rest: Int, wanted: Int, fewest: Int, choices: Int) -> List<F64> {
  rises = List.filled_by(choices - 1, extra => {
    (taken, left) = (fewest + extra, wanted - fewest - extra)
    F64((tied - taken) * left) / F64((taken + 1) * (rest - left + 1))
  })

  likeliest = rises.count(rise => rise > 1.0)
  var weights = List.filled(choices, 1.0)
  for at in likeliest..rises.size { weights[at + 1] = weights[at] * rises[at] }
  for at in reverse 0..likeliest { weights[at] = weights[at + 1] / rises[at] }
  total = weights.sum()
  weights.map(weight => weight / total)
}

// Of all the ways to split the pooled samples, just one gives a side all of the highest.
pub fn chance_of_no_overlap(high_count: Int, low_count: Int) -> F64 {
  var chance = 1.0
  for drawn in 1..=min(high_count, low_count) {
    chance *= F64(drawn) / F64(max(high_count, low_count) + drawn)
  }

  chance
}

// Returns the sum of the first 0, 1, 2 and so on.
pub fn running_totals(numbers: [Int]) -> List<Int> {
  var totals: List<Int> = [0]
  for at, number in numbers { totals.push(totals[at] + number) }
  totals
}
