// Lemmas about rounding to a whole number of steps.

part of rounding

// Only the whole numbers of steps on either side of the truth can be its rounding.
proof fn tries_both_neighbors(rounding: Rounding, goal: Int, truth: Int, step: Int) {
  claim if step >= 1 and truth >= 0 {
    below = truth - truth % step
    rounding.may_reach(goal, truth, step)
      == ((below >= goal and rounding.keeps(below, truth, step))
        or (below + step >= goal and rounding.keeps(below + step, truth, step)))
  }

  if step >= 1 and truth >= 0 { index_splits(truth / step + 1, 0, step) }
}

internal proof fn more_may_reach_in_steps(
  rounding: Rounding,
  goal: Int,
  low: Int,
  high: Int,
  step: Int,
) {
  require step >= 1, 0 <= low <= high
  claim if rounding.may_reach(goal, low, step) { rounding.may_reach(goal, high, step) }

  tries_both_neighbors(rounding, goal, low, step)
}
