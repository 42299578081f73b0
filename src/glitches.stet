// Tells a metric's valid samples from its monitor's glitches, such as a -1 for "no reading".
import ./measurements { fixed_point, Sample, Samples }

// The values that can be real. It includes its ends.
pub data ValidRange { min: Sample? = none, max: Sample? = none }
  where min is not none or max is not none, "needs a min or a max",
    if min is some(low) and max is some(high) { low <= high }, "min can't be over max"

pub fn is_valid(sample: Sample, valid_range: ValidRange?) -> Bool {
  claim result
    == ((if valid_range?.min is some(low) { fixed_point(low) <= fixed_point(sample) })
      and (if valid_range?.max is some(high) { fixed_point(sample) <= fixed_point(high) }))

  range = valid_range else return true
  units = fixed_point(sample)
  is_under = range.min is some(low) and units < fixed_point(low)
  is_over = range.max is some(high) and units > fixed_point(high)
  not is_under and not is_over
}

pub fn valid_of(side: [Sample], range: ValidRange?) -> List<Sample> {
  side.filter(sample => is_valid(sample, range))
}

// Returns each side's valid samples, or none if a side has none.
pub fn leave_out(samples: Samples, range: ValidRange?) -> Samples? {
  claim (result is not none)
    == (samples.baseline.any(it => is_valid(it, range))
      and samples.canary.any(it => is_valid(it, range)))
  claim if result is some(valid) {
    identical(valid.baseline, samples.baseline.filter(it => is_valid(it, range)))
      and identical(valid.canary, samples.canary.filter(it => is_valid(it, range)))
  }

  // Without a range, every sample is used.
  claim if range is none { result is some(valid) and identical(valid, samples) }

  (baseline, canary) = (valid_of(samples.baseline, range), valid_of(samples.canary, range))
  if baseline.is_empty() or canary.is_empty() { return none }
  Samples { baseline, canary }
}
