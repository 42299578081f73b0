// What a tolerance does to the canary's samples before they're tested against the baseline's. It
// moves each toward the good side, but stops at the baseline's best. It also stops at the best of
// the baseline's values that it reaches, if that one is repeated. Past either, a canary's ordinary
// samples would count in its favor, and could outvote a burst of bad ones.

spec fn is_repeated(baseline: [i128], value: i128) -> Bool { baseline.count(it => it == value) > 1 }

// For a metric whose higher samples are worse.
pub fn increase(canary: [i128], baseline: [i128], tolerance: i128) -> List<i128> {
  require not baseline.is_empty() and tolerance >= 0
  proved require baseline.is_sorted()
  claim result.size == canary.size
  claim if canary.is_sorted() { result.is_sorted() }

  // A sample moves by the whole tolerance if there's room, unless it stops on a repeated value. It
  // never moves further, or the other way.
  claim every at, sample in canary {
    sample - tolerance <= result[at] <= sample
      and if baseline.any(usual => usual <= sample - tolerance) {
        result[at] == sample - tolerance or is_repeated(baseline, result[at])
      }
  }

  // A sample counts as better than the whole baseline only if it's as it was uploaded.
  claim every at, sample in canary {
    if baseline.all(usual => result[at] < usual) { result[at] == sample }
  }

  // It's moved past a repeated value only if the tolerance reaches a better one of the baseline's.
  claim every at, sample in canary {
    every usual in baseline {
      if is_repeated(baseline, usual) and result[at] < usual <= sample {
        baseline.any(better => sample - tolerance <= better < usual)
      }
    }
  }

  // It never counts as worse than a baseline sample that it's within the tolerance of.
  claim every at, sample in canary {
    every usual in baseline {
      if sample <= usual + tolerance { result[at] <= usual }
    }
  }

  best = baseline[0]
  canary.map(sample => {
    if sample < best { return sample }
    moved = max(sample - tolerance, best)
    if lowest_if_repeated(baseline, moved) is some(stop) and stop <= sample { stop } else { moved }
  })
}

// For a metric whose lower samples are worse. Its claims mirror those above.
pub fn decrease(canary: [i128], baseline: [i128], tolerance: i128) -> List<i128> {
  require not baseline.is_empty() and tolerance >= 0
  proved require baseline.is_sorted()
  claim result.size == canary.size
  claim if canary.is_sorted() { result.is_sorted() }
  claim every at, sample in canary {
    sample <= result[at] <= sample + tolerance
      and if baseline.any(usual => usual >= sample + tolerance) {
        result[at] == sample + tolerance or is_repeated(baseline, result[at])
      }
  }

  claim every at, sample in canary {
    if baseline.all(usual => result[at] > usual) { result[at] == sample }
  }

  claim every at, sample in canary {
    every usual in baseline {
      if is_repeated(baseline, usual) and result[at] > usual >= sample {
        baseline.any(better => sample + tolerance >= better > usual)
      }
    }
  }

  claim every at, sample in canary {
    every usual in baseline {
      if sample >= usual - tolerance { result[at] >= usual }
    }
  }

  best = baseline[baseline.size - 1]
  canary.map(sample => {
    if sample > best { return sample }
    moved = min(sample + tolerance, best)
    if highest_if_repeated(baseline, moved) is some(stop) and stop >= sample { stop } else { moved }
  })
}

// Returns the lowest value that's at least `floor`, if it's repeated.
fn lowest_if_repeated(ascending: [i128], floor: i128) -> i128? {
  proved require ascending.is_sorted()
  claim if result is some(lowest) {
    lowest >= floor
      and is_repeated(ascending, lowest)
      and ascending.all(it => it < floor or it >= lowest)
  } else {
    every value in ascending {
      if value >= floor and is_repeated(ascending, value) {
        ascending.any(it => floor <= it < value)
      }
    }
  }

  place = ascending.partition_point(it => it < floor)
  if place < ascending.size and has_twin(ascending, place) { ascending[place] } else { none }
}

// Returns the highest value that's at most `ceiling`, if it's repeated.
fn highest_if_repeated(ascending: [i128], ceiling: i128) -> i128? {
  proved require ascending.is_sorted()
  claim if result is some(highest) {
    highest <= ceiling
      and is_repeated(ascending, highest)
      and ascending.all(it => it > ceiling or it <= highest)
  } else {
    every value in ascending {
      if value <= ceiling and is_repeated(ascending, value) {
        ascending.any(it => ceiling >= it > value)
      }
    }
  }

  place = ascending.partition_point(it => it <= ceiling) - 1
  if place >= 0 and has_twin(ascending, place) { ascending[place] } else { none }
}

// Whether another of these values is the same as the one at `place`.
fn has_twin(ascending: [i128], place: Int) -> Bool {
  proved require ascending.is_sorted() and 0 <= place < ascending.size
  claim result == is_repeated(ascending, ascending[place])

  ascending.get(place - 1) == ascending[place] or ascending.get(place + 1) == ascending[place]
}
