// What a tolerance does to the canary's samples before they're tested against the baseline's. It
// moves each toward the good side, but stops at the baseline's best. Past that, a canary's ordinary
// samples would count in its favor, and could outvote a burst of bad ones.

spec fn is_repeated(baseline: [i128], value: i128) -> Bool { baseline.count(it => it == value) > 1 }

// For a metric whose higher samples are worse.
pub fn increase(canary: [i128], baseline: [i128], tolerance: i128) -> List<i128> {
  require not baseline.is_empty() and tolerance >= 0
  claim result.size == canary.size
  claim if canary.is_sorted() { result.is_sorted() }

  // A sample moves by the whole tolerance if there's room, unless it stops on a repeated value. It
  // never moves further, or the other way.
  claim every at, sample in canary {
    sample - tolerance <= result[at] <= sample
      and if baseline.any(usual => usual <= sample - tolerance) {
        result[at] == sample - tolerance or is_repeated(baseline, result[at])
      }
  }

  // A sample counts as better than the whole baseline only if it's as it was uploaded.
  claim every at, sample in canary {
    if baseline.all(usual => result[at] < usual) { result[at] == sample }
  }

  // It's moved past a repeated value only if the tolerance reaches a better one of the baseline's.
  claim every at, sample in canary {
    every usual in baseline {
      if is_repeated(baseline, usual) and result[at] < usual <= sample {
        baseline.any(better => sample - tolerance <= better < usual)
      }
    }
  }

  // It never counts as worse than a baseline sample that it's within the tolerance of.
  claim every at, sample in canary {
    every usual in baseline {
      if sample <= usual + tolerance { result[at] <= usual }
    }
  }

  best = baseline.min() else panic("a baseline has samples")
  canary.map(sample => if sample < best { sample } else { max(sample - tolerance, best) })
}

// For a metric whose lower samples are worse. Its claims mirror those above.
pub fn decrease(canary: [i128], baseline: [i128], tolerance: i128) -> List<i128> {
  require not baseline.is_empty() and tolerance >= 0
  claim result.size == canary.size
  claim if canary.is_sorted() { result.is_sorted() }
  claim every at, sample in canary {
    sample <= result[at] <= sample + tolerance
      and if baseline.any(usual => usual >= sample + tolerance) {
        result[at] == sample + tolerance or is_repeated(baseline, result[at])
      }
  }

  claim every at, sample in canary {
    if baseline.all(usual => result[at] > usual) { result[at] == sample }
  }

  claim every at, sample in canary {
    every usual in baseline {
      if is_repeated(baseline, usual) and result[at] > usual >= sample {
        baseline.any(better => sample + tolerance >= better > usual)
      }
    }
  }

  claim every at, sample in canary {
    every usual in baseline {
      if sample >= usual - tolerance { result[at] >= usual }
    }
  }

  best = baseline.max() else panic("a baseline has samples")
  canary.map(sample => if sample > best { sample } else { min(sample + tolerance, best) })
}
