// Lemmas about the inputs for which a label keeps its promised accuracy.

part of accuracy

import ../rounding { more_may_reach_in_steps }
import ../significance {
  more_may_reach_significant, no_step_passes_the_last_digit, one_is_significant,
  significance_has_no_gap,
}

// The inputs that a label is accurate for form one unbroken range, which is why only the two ends
// of a run need judging.

pub proof fn rounding_has_no_gap(
  promise: Accuracy,
  shown: Quantity,
  unit_size: Int,
  first: Int,
  input: Int,
  last: Int,
) {
  // A label that showed part of a step could be a truncation of inputs on both sides of zero.
  require shown.digits.value() == 0 or shown.digits.value().abs() >= unit_size
  require unit_size >= 1, first <= input <= last
  claim if promise.keeps_rounding(shown, unit_size, first)
      and promise.keeps_rounding(shown, unit_size, last) {
    promise.keeps_rounding(shown, unit_size, input)
  }

  scale = power(10, shown.places)
  trimmed = power(10, Int(promise.decimals) - shown.places)
  prove first * scale <= input * scale <= last * scale
  prove shown.digits.value() == 0 or (shown.digits.value() * trimmed).abs() >= unit_size
  if promise.rounding is some(rounding) and promise.significant_digits is some(count) {
    significance_has_no_gap(rounding, count, shown, unit_size, first, input, last)
  }
}

pub proof fn limits_have_no_gap(
  promise: Accuracy,
  shown: Quantity,
  first: Int,
  input: Int,
  last: Int,
) {
  require first <= input <= last
  claim if promise.keeps_limits(shown, first) and promise.keeps_limits(shown, last) {
    promise.keeps_limits(shown, input)
  }

  scale = power(10, shown.places)
  prove first * scale <= input * scale <= last * scale
}

// An amount may round at least as far as a smaller one may.
pub proof fn more_may_reach(promise: Accuracy, goal: Int, low: Int, high: Int, unit_size: Int) {
  require unit_size >= 1, 0 <= low <= high
  claim if promise.may_reach(goal, low, unit_size) { promise.may_reach(goal, high, unit_size) }

  if promise.rounding is some(rounding) {
    if promise.significant_digits is some(count) {
      more_may_reach_significant(rounding, count, goal, low, high, unit_size)
    } else {
      scale = power(10, Int(promise.decimals))
      more_may_reach_in_steps(rounding, goal * scale, low * scale, high * scale, unit_size)
    }
  }
}

// Exactly 1 of a unit is the rounding of that unit's size, whatever is promised.
pub proof fn one_is_exact(promise: Accuracy, shown: Quantity, unit_size: Int, input: Int) {
  require unit_size >= 1, input.abs() == unit_size
  require shown.digits.value() == input * power(10, shown.places)
  claim promise.keeps_rounding(shown, unit_size, input)

  if promise.rounding is some(rounding) and promise.significant_digits is some(count) {
    one_is_significant(rounding, count, shown, unit_size, input)
  }
}

// Only a zero at the end of the decimals can get a true rounding blamed. The label's digits are its
// number times the unit's size.
pub proof fn only_a_last_zero_needs_more(
  promise: Accuracy,
  shown: Quantity,
  unit_size: Int,
  input: Int,
) {
  require unit_size >= 1, promise.decimals == 0
  require shown.places == 0 or shown.digits.value().abs() % (unit_size * 10) != 0
  claim if promise.rounding is some(rounding) and promise.significant_digits is some(count) {
    promise.keeps_rounding(shown, unit_size, input)
      == is_significant_rounding(rounding, count, shown, unit_size, input)
  }

  if shown.places > 0
      and promise.rounding is some(rounding)
      and promise.significant_digits is some(count) {
    truth = input * power(10, shown.places)
    no_step_passes_the_last_digit(
      rounding,
      count,
      shown.digits.value(),
      truth,
      unit_size,
      shown.places,
    )
  }
}
