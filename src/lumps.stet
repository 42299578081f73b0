// Estimates the distribution of a rank sum where many samples tie, as error counts do at 0. The
// sums then fall into lumps that no smooth curve fits, by how many ranks are drawn from each tie
// and from the strays between them.
//
// It starts with all draws as one lump, and keeps dividing the one that's most in doubt. A lump's
// share of the draws is exact. Only those that still lie across the target when the steps run out
// are approximated, and by then they're small or smooth.
import ./saddlepoint { normal_tail }
import ./splits { running_totals, shares }

// This keeps an estimate to about a millisecond.
const max_steps = 6000

// Returns about the chance that `count` of these ranks, drawn at random, reach `target` in all.
pub fn chance_of_reaching(ascending: [Int], count: Int, target: Int) -> F64 {
  pool = Pool(ascending)
  var tally = Tally { target }, steps = 0
  tally.add([], [pool.part(0, ascending.size, count)], share: 1.0)
  while steps < max_steps and tally.undecided.pop(is_more_in_doubt) is some(lump) {
    var others = lump.parts
    widest = others.find_max_by(part => part.variance) else panic("an undecided lump has a part")
    for (halves, share) in pool.divide(others.swap_remove(widest)) {
      tally.add(others, halves, lump.share * share)
      steps += 1
    }
  }

  tally.reached + tally.undecided.unordered().sum(lump => lump.share * normal_tail(lump.z))
}

// A draw of `count` of the ranks from `start` up to `end`. The rest describes their sum.
data Part { start: Int, end: Int, count: Int, least: Int, most: Int, mean: F64, variance: F64 }

// The draws that are made of these parts. The target is `z` standard deviations over their mean.
data Lump { parts: List<Part>, share: F64, z: F64, doubt: F64 }

fn is_more_in_doubt(a: Lump, b: Lump) -> Bool { a.doubt > b.doubt }

// `reached` is the share of the lumps that are sure to reach the target.
type Tally { target: Int, reached: F64 = 0.0, undecided: Heap<Lump> = Heap() }

fn Tally.add(edit self, others: [Part], new: [Part], share: F64) {
  if others.sum(it => it.most) + new.sum(it => it.most) < @target { return }
  if others.sum(it => it.least) + new.sum(it => it.least) >= @target {
    @reached += share
    return
  }

  parts = others + new
  z = (F64(@target) - 0.5 - parts.sum(it => it.mean)) / parts.sum(it => it.variance).sqrt()

  // Doubt falls off much more slowly than the normal curve, since strays give a lump a long tail.
  doubt = share / (1.0 + z * z).powi(2)
  @undecided.push(Lump { parts, share, z, doubt }, is_more_in_doubt)
}

// The ranks, with the running totals of them and of their squares.
type Pool { ascending: [Int], sums: List<Int>, squares: List<Int> }

fn Pool.new(ascending: [Int]) -> Pool {
  squares = running_totals(ascending.map(rank => rank * rank))
  Pool { ascending, sums: running_totals(ascending), squares }
}

fn Pool.part(self, start: Int, end: Int, count: Int) -> Part {
  (size, sum) = (end - start, @sums[end] - @sums[start])
  spread = F64(i128(size) * (@squares[end] - @squares[start]) - i128(sum) * sum) / F64(size * size)
  Part {
    start,
    end,
    count,
    least: @sums[start + count] - @sums[start],
    most: @sums[end] - @sums[end - count],
    mean: F64(count) * F64(sum) / F64(size),
    variance: if size == 1 { 0.0 } else { spread * F64(count * (size - count)) / F64(size - 1) },
  }
}

// Cuts a part's ranks at their mean, which never cuts a tie, and soon separates one from its
// strays. Returns each way to share the draw between the two halves, with its chance.
fn Pool.divide(self, part: Part) -> List<([Part; 2], F64)> {
  require part.variance > 0.0

  Part { start, end, count, .. } = part
  (size, sum) = (end - start, @sums[end] - @sums[start])
  lower = @ascending[start..end].partition_point(rank => rank * size <= sum)
  (upper, cut) = (size - lower, start + lower)

  // A number from the upper half that's over `reach` from the usual one is too rare to show in a
  // p-value's 12 places.
  usual = count * upper / size
  reach = 8 * (count * upper * lower / (size * size) + 1).isqrt() + 16
  fewest = max(max(0, count - lower), usual - reach)
  choices = min(min(count, upper), usual + reach) - fewest + 1
  chances = shares(upper, lower, count, fewest, choices)
  List.filled_by(choices, extra => {
    taken = fewest + extra
    ([@part(start, cut, count - taken), @part(cut, end, taken)], chances[extra])
  })
}
