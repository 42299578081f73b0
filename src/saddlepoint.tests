import ./splits { ln_choose }

fn chance_from(ascending: [Int], count: Int, target: Int) -> F64 {
  group = Group(ascending)
  chance_of_reaching([Draw { group, count }], target)
}

fn is_within(factor: F64, found: F64, truth: F64) -> Bool {
  truth / factor <= found <= truth * factor
}

test "a target that every draw reaches, or none, is answered exactly" {
  expect chance_from([2, 4, 6], 2, 6) == 1.0 and chance_from([2, 4, 6], 2, 11) == 0.0
  expect chance_from([4, 4, 4], 2, 8) == 1.0 and chance_from([2, 4, 6], each(0, 3), 13) == 0.0
}

test "three of 100,000 ranks are near the true chance, right up to the top" {
  ascending = List.filled_by(100_000, at => at)
  shortfall = each(0, 1, 5, 100, 3000, 90_000)

  // This is the number of ways to fall short of the highest sum by up to that much.
  ways = List.filled_by(shortfall + 1, by => (F64(by + 3).powi(2) / 12.0).round()).sum()
  found = chance_from(ascending, 3, 299_994 - shortfall)
  expect is_within(1.3, found, ways / ln_choose(100_000, 3).exp())
}

test "draws from two groups add up" {
  (low, high) = (Group(List.filled_by(100, at => at)), Group(List.filled_by(100, at => 500 + at)))
  shortfall = each(0, 3, 30, 90)
  draws = [Draw { group: low, count: 1 }, Draw { group: high, count: 1 }]
  truth = F64((shortfall + 1) * (shortfall + 2) / 2) / 10_000.0

  // The method is at its roughest for a draw of one, where it can be a tenth out for each group.
  expect is_within(1.25, chance_of_reaching(draws, 698 - shortfall), truth)
}

test "a draw that has to come wholly from a tie at the top is near the true chance" {
  ascending = List.filled_by(9000, at => at) + List.filled(1000, 9500)
  count = each(1, 3, 8)
  truth = (ln_choose(1000, count) - ln_choose(10_000, count)).exp()
  expect is_within(1.2, chance_from(ascending, count, 9500 * count), truth)
}

// A run of ranks that are `gap` apart, and follow the last run by `jump`. Some are tiny and some
// are huge.
data Run { jump: u16, gap: Gap, size: RunSize }
type Gap = Int where 0 <= it <= 2
type RunSize = Int where 1 <= it <= 300
type Runs = List<Run> where 1 <= it.size <= 4

fn group_of(runs: Runs) -> Group {
  var ascending = List<Int>()
  for run in runs {
    start = (ascending.last() else 0) + Int(run.jump)
    ascending.append(List.filled_by(run.size, at => start + at * run.gap))
  }

  Group(ascending)
}

test "any draws have a chance from 0 to 1" (a: Runs, b: Runs, counts: (u8, u8), shortfall: u32) {
  (first, second) = (group_of(a), group_of(b))
  draws = [
    Draw { group: first, count: Int(counts.0) % (first.size + 1) },
    Draw { group: second, count: Int(counts.1) % (second.size + 1) },
  ]

  (least, most) = (draws.sum(draw => draw.least()), draws.sum(draw => draw.most()))
  expect 0.0 <= chance_of_reaching(draws, most - Int(shortfall) % (most - least + 1)) <= 1.0
}

test "the search ends even where Newton's method goes back and forth" {
  (low, high) = (
    Group(List.filled(12, 0) + List.filled_by(12, at => 17 + at)),
    Group(List.filled_by(294, at => 2 * at) + [603] + List.filled(12, 629)),
  )

  draws = [Draw { group: low, count: 1 }, Draw { group: high, count: 30 }]
  expect 0.0 <= chance_of_reaching(draws, draws.sum(draw => draw.most()) - 14) < 1e-30
}
