import random
import ./numbers { from_tenths, samples_of, span, times }

fn reading_of(entry: Entry, baseline: [F64], canary: [F64], bad: Direction = :increase) -> Reading {
  measure([entry], samples_of(baseline, canary), bad)[0]
}

test "a percentile is the sample in its place from best to worst, rounded up" {
  // In floats, 0.56 * 25 is just over 14.
  (at, size, place) = each(
    (Percent(50), 1, 1),
    (Percent(50), 10, 5),
    (Percent(50.01), 10, 6),
    (Percent(56), 25, 14),
    (Percent(99.99), 10_000, 9999),
    (Percent(99.99), 9999, 9999),
    (Percent(100), 7, 7),
  )

  (entry, side) = (Entry { at, limit: 0.0 }, span(1, size))
  expect reading_of(entry, side.reversed(), [0.0]).baseline == F64(place)
  expect reading_of(entry, [0.0], side, :decrease).canary == F64(size + 1 - place)
}

test "a percentile is shown as it was uploaded, even where it's too small to be compared" {
  (entry, side) = (Entry { at: 100, limit: 0.0 }, [2e-20, 3e-20, 1e-20, 2e-20])
  reading = reading_of(entry, side, side)
  expect reading.canary == 3e-20 and reading.past_limit == false
  expect reading_of(entry, side, side, :decrease).canary == 1e-20
}

test "the ends of the range can be compared" {
  entry = Entry { at: 100, tolerance: 1e18, limit: -1e18 }
  reading = reading_of(entry, [-1e18], [0.0, 1e18])
  expect reading.worse_count == 1 and reading.past_limit == true
  mirrored = reading_of(entry, [-1e18], [0.0, -1e18], :decrease)
  expect mirrored.worse_count == 0 and mirrored.past_limit == false
}

// These are tenths, so that samples often tie, and floats would add them wrongly.
fn tenths(edit rng: random.Rng) -> List<Int> {
  List.filled_by(1 + rng.below(30), _ => rng.below(21) - 10)
}

// Takes the best sample out again and again, until `at` percent of them have been taken. A sample
// times `sign` is higher the worse it is.
fn plain_percentile(side: [Int], at: Percent, sign: Int) -> (Int, Size) {
  var left = copy side
  loop {
    best = left.remove(left.find_min_by(it => it * sign) else panic("`at` is at most 100"))
    taken = side.size - left.size
    if taken * 10_000 >= at.units * side.size { return (best, Size(taken)) }
  }
}

test "a reading is what the rules give in whole numbers" (seed: u32, at: Percent) {
  var rng = random.new(seed)
  (bad, sign) = each((Direction.increase, 1), (Direction.decrease, -1))
  (baseline, canary) = (tenths(edit rng), tenths(edit rng))
  (tolerance, limit) = (rng.below(8), rng.below(21) - 10)
  entry = Entry { at, tolerance: F64(tolerance) / 10.0, limit: F64(limit) / 10.0 }

  ((mark, place), (own, _)) =
    (plain_percentile(baseline, at, sign), plain_percentile(canary, at, sign))
  count = canary.count(it => (it - mark) * sign > tolerance)
  sizes = Lineup { baseline_size: baseline.size, place, canary_size: canary.size }
  expect reading_of(entry, from_tenths(baseline), from_tenths(canary), bad) == Reading {
    entry,
    baseline: F64(mark) / 10.0,
    canary: F64(own) / 10.0,
    worse_count: count,
    p_value: exceedance.p_value(sizes, count),
    past_limit: (own - limit) * sign > 0,
  }
}

test "a worse canary sample never raises the p-value, or brings it back within the limit" (
  seed: u32,
  at: Percent,
) {
  var rng = random.new(seed)
  (bad, sign) = each((Direction.increase, 1), (Direction.decrease, -1))
  entry = Entry { at, tolerance: F64(rng.below(8)) / 10.0, limit: F64(rng.below(21) - 10) / 10.0 }
  baseline = from_tenths(tenths(edit rng))
  var canary = tenths(edit rng), before = reading_of(entry, baseline, from_tenths(canary), bad)
  for _ in 0..40 {
    canary[rng.below(canary.size)] += sign * (1 + rng.below(10))
    after = reading_of(entry, baseline, from_tenths(canary), bad)
    expect after.p_value is some(new) and before.p_value is some(was) and new <= was
    expect after.past_limit == true or before.past_limit == false
    before = after
  }
}

test "the worst canary's p-value is that of one whose every sample is counted" (at: Percent) {
  samples = samples_of(span(1, each(1, 2, 39, 100)), times(each(1, 3, 50), 1000.0))
  expect measure([Entry { at, tolerance: 5.0 }], samples, :increase)[0].p_value
    == p_value_of_worst_canary(at, samples)
}
