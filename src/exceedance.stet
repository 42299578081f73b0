// The exceedance test, which asks whether more of the canary's samples are worse than one of the
// baseline's than chance would explain.
//
// It works in whole numbers. Near 1, the chances of two neighboring counts can differ by less than
// a float's error, and a higher count could then get the higher p-value.
import ./probability { Probability }

// Of the baseline's samples from best to worst, the one in `place` is the mark. The first is 1.
pub data Race { baseline_size: Size, place: Size, canary_size: Size }
  where 1 <= place <= baseline_size

// Returns the chance that `count` or more of the canary's samples come after the mark, if all the
// samples are different and in a random order.
pub fn p_value(race: Race, count: Size) -> Probability {
  require count <= race.canary_size

  weights = weights_of_counts(race)
  probability.from_share(weights[count..].sum(), weights.sum())
}

pub proof fn higher_count_is_no_likelier(race: Race, lower: Size, higher: Size) {
  require lower <= higher <= race.canary_size
  claim if p_value(race, lower) returns before and p_value(race, higher) returns after {
    after <= before
  }
}

type Weight = i128 where it >= 0

// With the million samples that an upload may have, this times either half of an `odds` still fits
// in an i128, and all that the divisions drop comes to under 1e-14 of it.
const likeliest_weight: Weight = 100_000_000_000_000_000_000_000_000

// Returns weights in proportion to the chances that exactly 0, 1, 2 and so on come after the mark.
// Each is worked out from its neighbor, starting at the likeliest so that none overflows.
fn weights_of_counts(race: Race) -> List<Weight> {
  claim result.size == race.canary_size + 1

  var likeliest = 0
  while likeliest < race.canary_size {
    (next, this) = odds(race, likeliest)
    if next <= this { break }
    likeliest += 1
  }

  var weights = List.filled(race.canary_size + 1, likeliest_weight)
  for count in likeliest..race.canary_size {
    (next, this) = odds(race, count)
    weights[count + 1] = weights[count] * next / this
  }

  for count in reverse 0..likeliest {
    (next, this) = odds(race, count)
    weights[count] = weights[count + 1] * this / next
  }

  weights
}

// Returns the odds of `count + 1` coming after the mark, against `count`. The orders that give a
// count are the ways to mix that many with the baseline's samples after the mark, times the ways to
// mix the rest with those before it.
fn odds(race: Race, count: Int) -> (Int, Int) {
  (before, after) = (race.place - 1, race.baseline_size - race.place)
  rest = race.canary_size - count
  ((count + 1 + after) * rest, (count + 1) * (rest + before))
}
