// The ways in which tests write samples, and whole numbers of any size.
import big { Nat }
import ./measurements { Sample, Samples }

// Returns each whole number from `first` to `last`.
pub fn span(first: Int, last: Int) -> List<F64> {
  List.filled_by(last - first + 1, i => F64(first + i))
}

pub fn times(count: Int, number: F64) -> List<F64> { List.filled(count, number) }

pub fn floats(numbers: [Int]) -> List<F64> { numbers.map(number => F64(number)) }

pub fn from_tenths(numbers: [Int]) -> List<F64> { numbers.map(tenths => F64(tenths) / 10.0) }

pub fn side_of(numbers: [F64]) -> List<Sample> { numbers.map(number => Sample(number)) }

pub fn samples_of(baseline: [F64], canary: [F64]) -> Samples {
  Samples { baseline: side_of(baseline), canary: side_of(canary) }
}

pub fn whole(n: Int) -> Nat { Nat.from_u64(u64(n)) }

pub fn quotient(a: Nat, b: Nat) -> Nat { a.div_rem(b)?.quotient else panic("a divisor isn't 0") }
