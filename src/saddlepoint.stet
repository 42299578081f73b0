// Skovgaard's saddlepoint approximation to the chance that ranks drawn at random add up to a
// target. The normal curve can be out by a factor of millions in the tail. This stays close there,
// since it first tilts the draw toward the high ranks until the target is its mean.
import math { tau }

// Neighboring ranks that are treated as one. Its depth is how far they lie under the top rank.
data Band { depth: F64, size: F64 }

// The tail depends on the top ranks, so those are kept apart, and the bands widen further down. A
// million ranks make under 1,000 of them.
fn bands_of(ascending: [Int]) -> List<Band> {
  ascending
    .map(rank => F64(ascending[ascending.size - 1] - rank))
    .chunks_by(depth => (64.0 * depth.log1p()).floor())
    .map(band => Band { depth: band.sum() / F64(band.size), size: F64(band.size) })
}

// Returns the least that two of these ranks differ by, apart from ties.
fn least_gap(ascending: [Int]) -> Int {
  gaps = List.filled_by(ascending.size - 1, at => ascending[at + 1] - ascending[at])
  gaps.filter(gap => gap > 0).min() else panic("the ranks don't all tie")
}

// Returns about the chance that `count` of these ranks, drawn at random, reach `target` in all.
pub fn chance_of_reaching(ascending: [Int], count: Int, target: Int) -> F64 {
  require 0 <= count <= ascending.size

  if ascending.first_items(count).sum() >= target { return 1.0 }
  if ascending.last_items(count).sum() < target { return 0.0 }

  // The target is reached if the draw's depths add up to less than this. Half of a step is the
  // continuity correction.
  (bands, step) = (bands_of(ascending), F64(least_gap(ascending)))
  allowed = F64(count * ascending[ascending.size - 1] - target) + step / 2.0

  // The formula below divides by 0 at the mean, where the normal curve is good enough.
  level = tilted(bands, F64(count), 0.0)
  z = (level.mean - allowed) / level.variance.sqrt()
  if z < 0.05 { return normal_tail(z) }

  // No target needs a steeper tilt than this, which makes each step down e^40 times less likely.
  slope = solve(0.0, 40.0 / step, slope => {
    trial = tilted(bands, F64(count), slope)
    (allowed - trial.mean, trial.variance)
  })

  saddle = tilted(bands, F64(count), slope)
  rate = level.ln_weight - saddle.ln_weight - slope * allowed
  count_ratio = saddle.chance_of_count / level.chance_of_count
  w = (2.0 * rate).sqrt()
  u = 2.0 * (slope * step / 2.0).sinh() / step * saddle.variance.sqrt() / count_ratio

  // The second is Chernoff's bound, which is nearer if it takes the very highest sum to reach.
  min(normal_tail(w + (u / w).ln() / w), (-rate).exp() * count_ratio)
}

// A tilted draw takes each rank by the toss of its own coin, whose log odds fall by the slope for
// each unit of depth. The mean and the variance are of the depths' sum, given the right count.
data Tilted { ln_weight: F64, mean: F64, variance: F64, chance_of_count: F64 }

fn tilted(bands: [Band], count: F64, slope: F64) -> Tilted {
  // Find the log odds at the top that make the coins take `count` ranks on average.
  even = (count / (bands.sum(band => band.size) - count)).ln()
  top = solve(even, even + slope * bands[0].depth, trial => {
    coins = toss(bands, trial, slope)
    taken = coins.sum(coin => coin.taken)
    ((taken / count).ln(), coins.sum(coin => coin.variance) / taken)
  })

  coins = toss(bands, top, slope)
  count_variance = coins.sum(coin => coin.variance)
  center = coins.sum(coin => coin.variance * coin.depth) / count_variance
  Tilted {
    ln_weight: bands.sum(band => band.size * softplus(top - slope * band.depth)) - top * count,
    mean: coins.sum(coin => coin.taken * coin.depth),
    variance: coins.sum(coin => coin.variance * (coin.depth - center).powi(2)),
    chance_of_count: min(1.0, 1.0 / (tau * count_variance).sqrt()),
  }
}

// How many of one band's ranks are taken on average, and the variance of that.
data Coins { depth: F64, taken: F64, variance: F64 }

fn toss(bands: [Band], top: F64, slope: F64) -> List<Coins> {
  bands.map(band => {
    // A coin is never quite certain, so that there's always a variance to divide by.
    odds = (top - slope * band.depth).clamp(-200.0, 200.0).exp()
    taken = band.size * odds / (1.0 + odds)
    Coins { depth: band.depth, taken, variance: taken / (1.0 + odds) }
  })
}

// Returns ln(1 + e^x), without overflow.
fn softplus(x: F64) -> F64 { max(x, 0.0) + (-x.abs()).exp().log1p() }

// Returns where a rising function crosses 0, between `from` and `to`. `f` returns its value and its
// derivative. This is Newton's method, which can go back and forth for ever on an S-shaped curve.
// So it halves the range instead, unless the move stays inside and is under half of the last.
fn solve(from: F64, to: F64, f: fn(F64) -> (F64, F64)) -> F64 {
  var low = from, high = to, x = from, last_move = 2.0 * (to - from)
  while last_move > 1e-10 * x.abs() + 1e-18 {
    (value, derivative) = f(x)
    if value < 0.0 { low = x } else { high = x }
    newton = x - value / derivative
    is_useful = low <= newton <= high and (newton - x).abs() <= last_move / 2.0
    next = if is_useful { newton } else { (low + high) / 2.0 }
    last_move = (next - x).abs()
    x = next
  }

  x
}

pub fn normal_tail(z: F64) -> F64 { (z / 2.0.sqrt()).erfc() / 2.0 }
