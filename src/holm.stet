// Holm's step-down correction, which keeps the chance of any false alarm in a whole family of tests
// within the level that the adjusted p-values are compared with.
import ./probability { Probability }

// The smallest p-value is multiplied by the number of tests, the next by one less, and so on. Each
// is then raised to the one before it, and capped at 1.
pub spec fn is_adjustment(raw: [Probability], adjusted: [Probability]) -> Bool {
  adjusted.size == raw.size and every step in 0..raw.size {
    adjusted[step] == min(1, max(raw[step] * (raw.size - step), before(adjusted, step)))
  }
}

spec fn before(adjusted: [Probability], step: Int) -> Probability { adjusted.get(step - 1) else 0 }

// Returns the adjusted p-values. Both lists are in the order of testing, smallest first.
pub fn adjust(raw: [Probability]) -> List<Probability> {
  proved require raw.is_sorted()
  claim is_adjustment(raw, result)
  claim result.is_sorted() and every p in result { p <= 1 }

  // It never raises an alarm that the test alone wouldn't, or hides one that Bonferroni's cruder
  // correction would raise.
  claim every step in 0..raw.size { raw[step] <= result[step] <= raw[step] * raw.size }

  var adjusted = List<Probability>(), highest: Probability = 0
  for step, p in raw {
    invariant adjusted.size == step and highest == before(adjusted, step)

    highest = min(1, max(p * (raw.size - step), highest))
    adjusted.push(highest)
  }

  adjusted
}

expect adjust([0.005, 0.01, 0.03, 0.04]) == [0.02, 0.03, 0.06, 0.06]
expect adjust([0.02, 0.02, 0.02]) == [0.06, 0.06, 0.06]
expect adjust([0, 0.6, 0.7]) == [0, 1, 1]
expect adjust([]).is_empty()
