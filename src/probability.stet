// P-values, and the rule for rounding them.
//
// A p-value is rounded once, so that all that's worked out from it is exact. It's rounded down,
// since Holm's method would multiply any excess, and pass a metric that's exactly at alpha.

pub type Fraction = Decimal(12)
pub type Probability = Fraction where 0 <= it <= 1

const units_in_one = 1_000_000_000_000

// A counted chance can come out just short, as 1/20 might at 0.04999999999999999, so it's raised by
// one part in this many before it's rounded down. Any multiple of it that was within an alpha of up
// to 0.5 gains at most a twentieth of the last place, which is too little to lift it over.
const margin_parts = 10_000_000_000_000

// Twice a one-sided p-value can be over 1, and the two-sided one is then 1.
pub fn from_float(chance: F64) -> Probability {
  raised = chance * (1.0 + 1.0 / F64(margin_parts))
  Fraction.from_float(min(raised, 1.0), :down) else panic("a p-value is finite")
}

// Returns `part / whole`. The whole has to be so large that these divisions drop next to nothing.
pub fn from_share(part: i128, whole: i128) -> Probability {
  last_place = (whole - whole / margin_parts) / units_in_one
  Fraction.units(Int(part / last_place))
}
