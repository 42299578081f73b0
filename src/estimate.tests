import random
import ./ranks

// Returns the ranks of a few common values, and of some strays around and between them.
fn lumpy_ranks(edit rng: random.Rng, common_count: Int) -> List<Int> {
  (usual_size, unevenness) = (50.0 + 600.0 * rng.float(), [1.1, 3.0, 20.0][rng.below(3)])
  var values = List<i128>()
  for common in 0..=common_count {
    strays = rng.below(2) * (1 + rng.below([3, 40][rng.below(2)]))
    for _ in 0..strays { values.push(1000 * common + 1 + rng.below(3 * strays)) }
    if common < common_count {
      size = (usual_size / unevenness.pow(rng.float())).to_int() else panic("a size is finite")
      values.grow_by(size + 30, 1000 * (common + 1))
    }
  }

  ranks.doubled_ranks(values).sorted()
}

// Returns the number of ways in which `count` of these ranks add up to 0, 1, 2 and so on.
fn ways_by_sum(ascending: [Int], count: Int) -> List<F64> {
  top = ascending[ascending.size - 1]
  var ways = List.filled_by(count + 1, drawn => List.filled(drawn * top + 1, 0.0))
  ways[0][0] = 1.0
  for tie in ascending.chunks_by(rank => rank) {
    for drawn in reverse 1..=count {
      var picks = 1.0
      for taken in 1..=min(drawn, tie.size) {
        picks *= F64(tie.size - taken + 1) / F64(taken)
        ways.edit_two(drawn - taken, drawn, (before, after) => {
          for sum, found in before { after[sum + taken * tie[0]] += picks * found }
        })
      }
    }
  }

  ways[count]
}

// Returns sums that a draw can have, each with its true chance of being reached. They're those on
// each side of twenty chances from 0.1 down to 0.0001, so many are at the edge of a lump.
fn targets(ways: [F64]) -> List<(Int, F64)> {
  all = ways.sum()
  var found = List<(Int, F64)>(), above = (ways.size, 0.0), level = 0.0001
  for sum, here in reverse ways {
    if here == 0.0 { continue }
    chance = above.1 + here / all
    if chance >= level { found.append([above, (sum, chance)]) }
    while level <= chance { level *= 1.43 }
    above = (sum, chance)
  }

  found.filter(((_, chance)) => 0.0001 <= chance <= 0.1)
}

test "with a small side, a few common values and some strays, the estimate is near the true chance" {
  set_time_limit(120s)
  (common_count, count) = (each(1, 2, 3, 4, 6), each(2, 3, 5, 8, 14, 25))
  var rng = random.new(u64(100 * common_count + count))
  for _ in 0..(if count > 10 { 3 } else { 10 }) {
    ascending = lumpy_ranks(edit rng, common_count)
    mirrored = ascending.reversed().map(rank => -rank)
    for (target, truth) in targets(ways_by_sum(ascending, count)) {
      expect truth / 1.4 <= chance_of_reaching(ascending, count, target) <= truth * 1.4

      // The same split, where the baseline is the small side.
      found = chance_of_reaching(mirrored, ascending.size - count, target - ascending.sum())
      expect truth / 1.4 <= found <= truth * 1.4
    }
  }
}

test "whatever the ranks and the target, the estimate is a chance" (
  values: List<u8>,
  tied: u8,
  count: u8,
  shortfall: u16,
) {
  pool = values.map(value => i128(value % 16)) + List.filled(2 + Int(tied), i128(7))
  (ascending, drawn) = (ranks.doubled_ranks(pool).sorted(), 1 + Int(count) % (pool.size - 1))
  target = ascending.last_items(drawn).sum() + 1 - Int(shortfall)
  expect 0.0 <= chance_of_reaching(ascending, drawn, target) <= 1.0 + 1e-12
}
