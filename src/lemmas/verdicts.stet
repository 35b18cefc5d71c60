// Why it's enough to judge a label at the two ends of its run.

part of verdicts

import ../accuracy { limits_have_no_gap, one_is_exact, rounding_has_no_gap }
import ../carrying { nearer_inputs_carry }

pub proof fn ends_stand_for_the_run(scheme: Scheme, reading: Reading, run: Run) {
  require scheme.has_sound_units(), grammar.adds_up(scheme, reading)
  claim every input in run.first..=run.last { ends_stand_for(scheme, reading, run, input) } by {
    ends_stand_for_one(scheme, reading, run, input)
  }
}

// Any fault that the label has for this input, it also has at an end of the run.
spec fn ends_stand_for(scheme: Scheme, reading: Reading, run: Run, input: Int) -> Bool {
  (if has_wrong_direction(scheme, reading, input) {
    has_wrong_direction(scheme, reading, run.first)
      or has_wrong_direction(scheme, reading, run.last)
  })
    and (if has_false_bound(reading, input) {
      has_false_bound(reading, run.first) or has_false_bound(reading, run.last)
    })
    and (if is_misleading(scheme, reading, input) {
      is_misleading(scheme, reading, run.first) or is_misleading(scheme, reading, run.last)
    })
    and if is_inaccurate(scheme, reading, input) {
      is_inaccurate(scheme, reading, run.first) or is_inaccurate(scheme, reading, run.last)
    }
}

proof fn ends_stand_for_one(scheme: Scheme, reading: Reading, run: Run, input: Int) {
  require scheme.has_sound_units(), grammar.adds_up(scheme, reading), run.first <= input <= run.last
  claim ends_stand_for(scheme, reading, run, input)

  if reading.shape is :parts(parts) {
    shown = reading.quantity
    promise = promise_for(scheme, reading, parts)

    // No label shows part of a step, which rounding_has_no_gap requires.
    grammar.is_zero_or_a_step(scheme, parts, shown.digits.value().abs(), shown.places)

    // A promise that's kept at both ends is kept between them.
    true_roundings_have_no_gap(scheme, promise, parts, shown, run.first, input, run.last)
    limits_have_no_gap(promise, shown, run.first, input, run.last)
  }
}

proof fn true_roundings_have_no_gap(
  scheme: Scheme,
  promise: Accuracy,
  parts: Parts,
  shown: Quantity,
  first: Int,
  input: Int,
  last: Int,
) {
  spec rank = parts[parts.size - 1].rank

  require rank < scheme.units.size, first <= input <= last
  require shown.digits.value() == 0 or shown.digits.value().abs() >= scheme.units[rank].size

  claim if is_true_rounding(scheme, promise, parts, shown, first)
      and is_true_rounding(scheme, promise, parts, shown, last) {
    is_true_rounding(scheme, promise, parts, shown, input)
  }

  size = scheme.units[rank].size
  rounding_has_no_gap(promise, shown, size, first, input, last)

  // The carries and the roundings meet at the input that the label shows exactly.
  first_carries = is_carry(scheme, promise, rank, shown, first)
  last_carries = is_carry(scheme, promise, rank, shown, last)
  if first_carries or last_carries {
    exact = if shown.digits.value() < 0 { -size } else { size }

    // An end that carries lies between that input and zero.
    prove if first_carries { 0 < first < exact or exact < first < 0 }
    prove if last_carries { 0 < last < exact or exact < last < 0 }
    one_is_exact(promise, shown, size, exact)
    if first_carries and 0 < input < exact {
      nearer_inputs_carry(scheme, promise, rank, shown, first, input)
    }

    // Below zero, it's the last input that's furthest from the label.
    if last_carries and exact < input < 0 {
      nearer_inputs_carry(scheme, promise, rank, shown, last, input)
    }

    if input <= exact {
      rounding_has_no_gap(promise, shown, size, first, input, exact)
    }

    if input >= exact {
      rounding_has_no_gap(promise, shown, size, exact, input, last)
    }
  }
}
