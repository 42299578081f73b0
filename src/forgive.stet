// What a tolerance does to the canary's samples before they're tested against the baseline's. It
// moves each toward the good side, but stops at the baseline's best. It also stops at the best of
// the baseline's values that it reaches, if that one is repeated. Past either, a canary's ordinary
// samples would count in its favor, and could outvote a burst of bad ones.
import ./measurements { as_badness, Direction }

spec fn is_repeated(baseline: [i128], value: i128) -> Bool { baseline.count(it => it == value) > 1 }

// How much worse `value` is than `other`. It's negative if it's better.
spec fn worse_by(value: i128, other: i128, bad: Direction) -> Int {
  if bad is :increase { value - other } else { other - value }
}

// Returns the canary's samples as the tolerance leaves them, for one bad direction.
pub fn apply(canary: [i128], baseline: [i128], tolerance: i128, bad: Direction) -> List<i128> {
  require not baseline.is_empty() and tolerance >= 0 and bad is not :either
  proved require baseline.is_sorted()
  claim result.size == canary.size
  claim every at, sample in canary { result[at] == forgiven(sample, baseline, tolerance, bad) }
  claim if canary.is_sorted() { result.is_sorted() }

  moved = canary.map(sample => forgiven(sample, baseline, tolerance, bad))
  prove every at in 1..canary.size {
    if canary[at - 1] <= canary[at] { moved[at - 1] <= moved[at] }
  } by {
    keeps_order(canary[at - 1], canary[at], baseline, tolerance, bad)
  }

  moved
}

proof fn keeps_order(low: i128, high: i128, baseline: [i128], tolerance: i128, bad: Direction) {
  require not baseline.is_empty() and tolerance >= 0 and bad is not :either and baseline.is_sorted()
  claim if low <= high {
    forgiven(low, baseline, tolerance, bad) <= forgiven(high, baseline, tolerance, bad)
  }
}

fn forgiven(sample: i128, baseline: [i128], tolerance: i128, bad: Direction) -> i128 {
  proved require not baseline.is_empty() and tolerance >= 0 and bad is not :either
  proved require baseline.is_sorted()

  // A sample moves by the whole tolerance if there's room, unless it stops on a repeated value. It
  // never moves further, or the other way.
  claim 0 <= worse_by(sample, result, bad) <= tolerance
  claim if baseline.any(usual => worse_by(sample, usual, bad) >= tolerance) {
    worse_by(sample, result, bad) == tolerance or is_repeated(baseline, result)
  }

  // It counts as better than the whole baseline only if it's as it was uploaded.
  claim if baseline.all(usual => worse_by(result, usual, bad) < 0) { result == sample }

  // It's moved past a repeated value only if the tolerance reaches a better one of the baseline's.
  claim every usual in baseline {
    if is_repeated(baseline, usual)
        and worse_by(result, usual, bad) < 0 <= worse_by(sample, usual, bad) {
      baseline.any(it => worse_by(it, usual, bad) < 0 and worse_by(sample, it, bad) <= tolerance)
    }
  }

  // It never counts as worse than a baseline sample that it's within the tolerance of.
  claim every usual in baseline {
    if worse_by(sample, usual, bad) <= tolerance { worse_by(result, usual, bad) <= 0 }
  }

  best = as_badness(baseline[if bad is :increase { 0 } else { baseline.size - 1 }], bad)
  badness = as_badness(sample, bad)
  if badness < best { return sample }
  moved = as_badness(max(badness - tolerance, best), bad)
  stop = best_if_repeated(baseline, moved, bad) else return moved
  if as_badness(stop, bad) <= badness { stop } else { moved }
}

// Returns the best value that's no better than `bound`, if it's repeated.
fn best_if_repeated(ascending: [i128], bound: i128, bad: Direction) -> i128? {
  proved require ascending.is_sorted()
  claim if result is some(best) {
    worse_by(best, bound, bad) >= 0
      and is_repeated(ascending, best)
      and ascending.all(it => worse_by(it, bound, bad) < 0 or worse_by(it, best, bad) >= 0)
  } else {
    every value in ascending {
      if worse_by(value, bound, bad) >= 0 and is_repeated(ascending, value) {
        ascending.any(it => worse_by(it, bound, bad) >= 0 and worse_by(it, value, bad) < 0)
      }
    }
  }

  place = if bad is :increase {
    ascending.partition_point(it => it < bound)
  } else {
    ascending.partition_point(it => it <= bound) - 1
  }

  if 0 <= place < ascending.size and has_twin(ascending, place) { ascending[place] } else { none }
}

// Whether another of these values is the same as the one at `place`.
fn has_twin(ascending: [i128], place: Int) -> Bool {
  proved require ascending.is_sorted() and 0 <= place < ascending.size
  claim result == is_repeated(ascending, ascending[place])

  ascending.get(place - 1) == ascending[place] or ascending.get(place + 1) == ascending[place]
}
