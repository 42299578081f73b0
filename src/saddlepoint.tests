import ./estimate { ln_factorial }

fn ln_choose(n: Int, k: Int) -> F64 { ln_factorial(n) - ln_factorial(k) - ln_factorial(n - k) }

fn is_within(factor: F64, found: F64, truth: F64) -> Bool {
  truth / factor <= found <= truth * factor
}

test "a target that every draw reaches, or none, is answered exactly" {
  expect chance_of_reaching([2, 4, 6], 2, 6) == 1.0 and chance_of_reaching([2, 4, 6], 2, 11) == 0.0
  expect chance_of_reaching([4, 4, 4], 2, 8) == 1.0
    and chance_of_reaching([2, 4, 6], each(0, 3), 13) == 0.0
}

test "three of 100,000 ranks are near the true chance, right up to the top" {
  ascending = List.filled_by(100_000, at => at)
  shortfall = each(0, 1, 5, 100, 3000, 90_000)

  // This is the number of ways to fall short of the highest sum by up to that much.
  ways = List.filled_by(shortfall + 1, by => (F64(by + 3).powi(2) / 12.0).round()).sum()
  found = chance_of_reaching(ascending, 3, 299_994 - shortfall)
  expect is_within(1.3, found, ways / ln_choose(100_000, 3).exp())
}

test "a draw that has to come wholly from a tie at the top is near the true chance" {
  ascending = List.filled_by(9000, at => at) + List.filled(1000, 9500)
  count = each(1, 3, 8)
  truth = (ln_choose(1000, count) - ln_choose(10_000, count)).exp()
  expect is_within(1.2, chance_of_reaching(ascending, count, 9500 * count), truth)
}

// A run of ranks that are `gap` apart, and follow the last run by `jump`. Some are tiny and some
// are huge.
data Run { jump: u16, gap: Gap, size: RunSize }
type Gap = Int where 0 <= it <= 2
type RunSize = Int where 1 <= it <= 300
type Runs = List<Run> where 1 <= it.size <= 4

fn ranks_of(runs: Runs) -> List<Int> {
  var ascending = List<Int>()
  for run in runs {
    start = (ascending.last() else 0) + Int(run.jump)
    ascending.append(List.filled_by(run.size, at => start + at * run.gap))
  }

  ascending
}

test "any draw has a chance from 0 to 1" (runs: Runs, drawn: u8, shortfall: u32) {
  ascending = ranks_of(runs)
  count = Int(drawn) % (ascending.size + 1)
  (least, most) = (ascending.first_items(count).sum(), ascending.last_items(count).sum())
  target = most - Int(shortfall) % (most - least + 1)
  expect 0.0 <= chance_of_reaching(ascending, count, target) <= 1.0
}

test "the search for a root ends even where Newton's method goes back and forth" {
  // On this curve, it jumps from 1 to 3 and back again for ever.
  root = solve(1.0, 3.0, x => {
    height = (x - 2.0).abs().sqrt()
    (if x < 2.0 { -height } else { height }, 0.5 / height)
  })

  expect root.is_near(2.0, 1e-9)
}
