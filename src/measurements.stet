// A metric's samples, and how one is compared with another.

pub type Sample = F64 where -1e18 <= it <= 1e18, "must be from -1e18 to 1e18"
pub type Tolerance = F64 where 0.0 <= it <= 1e18, "must be from 0 to 1e18"

pub data Samples { baseline: List<Sample>, canary: List<Sample> }
  where not baseline.is_empty() and not canary.is_empty()

// The direction in which change is bad.
pub type Direction = increase | decrease | either

// Returns the directions that a metric is tested in, one at a time.
pub fn Direction.one_way_tests(self) -> List<Direction> {
  if self is :either { [:increase, :decrease] } else { [self] }
}

// Returns the number as it was written, in units of 1e-18, and drops any smaller digits. Adding a
// tolerance in floats would break ties: 0.1 + 0.7 comes to less than 0.8.
pub fn fixed_point(number: Sample) -> i128 {
  (digits, exponent) = number.decimal_digits() else panic("a sample is finite")
  var units = i128(digits)
  for _ in -18..exponent { units *= 10 }
  for _ in exponent..-18 { units /= 10 }
  units
}

// Returns a number that's higher the worse this one is. Given that, it returns this one again.
pub fn as_badness(units: i128, bad: Direction) -> i128 {
  if bad is :decrease { -units } else { units }
}
