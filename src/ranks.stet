// Ranks, in which tied values share the average of their places. An average may end in a half, so
// every rank is doubled to keep it a whole number.

spec fn below(values: [i128], value: i128) -> Int { values.count(other => other < value) }
spec fn through(values: [i128], value: i128) -> Int { values.count(other => other <= value) }

// In ascending order, the values that equal `value` take the places from `first` to `last`, counted
// from 1. Twice their average is the sum of those two.
spec fn doubled_rank(values: [i128], value: i128) -> Int {
  (first, last) = (below(values, value) + 1, through(values, value))
  first + last
}

// Returns each value's doubled rank, in the order of `values`.
pub fn doubled_ranks(values: [i128]) -> List<Int> {
  claim result == values.map(value => doubled_rank(values, value))
  claim result.sum() == values.size * (values.size + 1)

  ascending = values.sorted()
  proof doubled_ranks_add_up(values)

  values.map(value => find_doubled_rank(ascending, value))
}

fn find_doubled_rank(ascending: [i128], value: i128) -> Int {
  proved require ascending.is_sorted()
  claim result == doubled_rank(ascending, value)

  start = ascending.partition_point(other => other < value)
  end = ascending.partition_point(other => other <= value)
  prove below(ascending[..start], value) == start and below(ascending[start..], value) == 0
  prove through(ascending[..end], value) == end and through(ascending[end..], value) == 0
  start + 1 + end
}

proof fn doubled_ranks_add_up(values: [i128]) {
  claim values.sum(value => doubled_rank(values, value)) == values.size * (values.size + 1)

  pairs_are_counted_once(values, values)
}

// In each pair of an x and a y, either y < x or x <= y.
proof fn pairs_are_counted_once(xs: [i128], ys: [i128]) {
  claim xs.sum(x => below(ys, x)) + ys.sum(y => through(xs, y)) == xs.size * ys.size

  last = xs.last() else return
  rest = xs[..xs.size - 1]
  pairs_are_counted_once(rest, ys)
  prove every y in ys { through(xs, y) == through(rest, y) + Int(last <= y) }
  prove ys.sum(y => through(xs, y)) == ys.sum(y => through(rest, y)) + ys.size - below(ys, last)
}

expect doubled_ranks([30, 10, 20]) == [6, 2, 4]
expect doubled_ranks([5, 7, 5, 1, 5, 7]) == [6, 11, 6, 2, 6, 11]
expect doubled_ranks([9, 9, 9, 9]) == [5, 5, 5, 5]
expect doubled_ranks([]).is_empty()
