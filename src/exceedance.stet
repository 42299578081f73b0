// The exceedance test, which asks whether more of the canary's samples are worse than one of the
// baseline's than chance would explain.
//
// It works in whole numbers. Near 1, the chances of two neighboring counts can differ by less than
// a float's error, and a higher count could then get the higher p-value.
import ./probability { Probability }

// The sizes of the two sides. With the baseline's samples lined up from best to worst, the one in
// `place` is the mark. The first is 1.
pub data Lineup { baseline_size: Size, place: Size, canary_size: Size }
  where 1 <= place <= baseline_size

// Returns the chance that `count` or more of the canary's samples come after the mark, if all the
// samples are different and in a random order.
pub fn p_value(lineup: Lineup, count: Size) -> Probability {
  require count <= lineup.canary_size

  likelihoods = likelihoods_of_counts(lineup)
  probability.from_share(likelihoods[count..].sum(), likelihoods.sum())
}

pub proof fn higher_count_is_no_likelier(lineup: Lineup, lower: Size, higher: Size) {
  require lower <= higher <= lineup.canary_size
  claim if p_value(lineup, lower) returns before and p_value(lineup, higher) returns after {
    after <= before
  }
}

// A chance, on a scale where the likeliest count has `top_likelihood`.
type Likelihood = i128 where it >= 0

// With the million samples that an upload may have, this times either half of an `odds` still fits
// in an i128, and all that the divisions drop comes to under 1e-14 of it.
const top_likelihood: Likelihood = 100_000_000_000_000_000_000_000_000

// Returns the likelihoods that exactly 0, 1, 2 and so on come after the mark.
// Each is worked out from its neighbor, starting at the likeliest so that none overflows.
fn likelihoods_of_counts(lineup: Lineup) -> List<Likelihood> {
  claim result.size == lineup.canary_size + 1

  var likeliest = 0
  while likeliest < lineup.canary_size {
    (next, this) = odds(lineup, likeliest)
    if next <= this { break }
    likeliest += 1
  }

  var likelihoods = List.filled(lineup.canary_size + 1, top_likelihood)
  for count in likeliest..lineup.canary_size {
    (next, this) = odds(lineup, count)
    likelihoods[count + 1] = likelihoods[count] * next / this
  }

  for count in reverse 0..likeliest {
    (next, this) = odds(lineup, count)
    likelihoods[count] = likelihoods[count + 1] * this / next
  }

  likelihoods
}

// Returns the odds of `count + 1` coming after the mark, against `count`. The orders that give a
// count are the ways to mix that many with the baseline's samples after the mark, times the ways to
// mix the rest with those before it.
fn odds(lineup: Lineup, count: Int) -> (Int, Int) {
  (before, after) = (lineup.place - 1, lineup.baseline_size - lineup.place)
  rest = lineup.canary_size - count
  ((count + 1 + after) * rest, (count + 1) * (rest + before))
}
