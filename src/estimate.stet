// Estimates the distribution of a rank sum, where splits.stet would take too long to count it.
import ./saddlepoint { Draw, Group }
import ./splits { ln_choose }

// Returns about the chance that `count` of these ranks, drawn at random, reach `target` in all.
pub fn chance_of_reaching(ascending: [Int], count: Int, target: Int) -> F64 {
  require 0 < count < ascending.size

  // It's most accurate for the smaller side, whose sum is low just when the other's is high.
  if 2 * count <= ascending.size { return chance_for_smaller_side(ascending, count, target) }
  mirrored = ascending.reversed().map(rank => -rank)
  chance_for_smaller_side(mirrored, ascending.size - count, target - ascending.sum())
}

fn chance_for_smaller_side(ascending: [Int], count: Int, target: Int) -> F64 {
  pool = Group(ascending)
  smooth = saddlepoint.chance_of_reaching([Draw { group: pool, count }], target)
  chance_by_lumps(ascending, count, target, negligible: smooth / 10_000.0) else smooth
}

// With more ranks than this drawn outside of the tie on average, the lumps are too many to matter.
const max_usual_outside = 50

// So a draw all but never has more than this.
const max_outside = 120

// With more than this many lumps across the target, they blur into a smooth curve.
const max_undecided = 20

// Where many samples tie, as error counts do at 0, the sums fall into lumps that no smooth curve
// fits: one for each number of ranks that can be drawn from above the tie and from below it. This
// works out each lump's share exactly, and approximates only within those that lie across the
// target. It returns none if the sums aren't that lumpy.
fn chance_by_lumps(ascending: [Int], count: Int, target: Int, negligible: F64) -> F64? {
  tie = try ascending.chunks_by(rank => rank).max_by(tie => tie.size)
  if 4 * tie.size < ascending.size { return none }
  if count * (ascending.size - tie.size) > max_usual_outside * ascending.size { return none }

  start = ascending.partition_point(rank => rank < tie[0])
  below = Group(ascending[..start])
  tied = Group(tie)
  above = Group(ascending[start + tie.size..])
  ln_all_ways = ln_choose(ascending.size, count)

  var reached = 0.0, undecided = List<(F64, [Draw; 3])>()
  for outside in max(0, count - tied.size)..=min(count, max_outside) {
    for higher in max(0, outside - below.size)..=min(outside, above.size) {
      lump = [
        Draw { group: below, count: outside - higher },
        Draw { group: tied, count: count - outside },
        Draw { group: above, count: higher },
      ]

      if lump.sum(draw => draw.most()) < target { continue }
      share = (lump.sum(draw => ln_choose(draw.group.size, draw.count)) - ln_all_ways).exp()
      if lump.sum(draw => draw.least()) >= target {
        reached += share
      } else if share > negligible {
        if undecided.size == max_undecided { return none }
        undecided.push((share, lump))
      }
    }
  }

  reached + undecided.sum(((share, lump)) => share * saddlepoint.chance_of_reaching(lump, target))
}
