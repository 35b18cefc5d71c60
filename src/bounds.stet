// Judges a label that states a bound, such as "20K+" or "<1 KB".

import ./quantity { Quantity }
import ./reading { Reading }
import ./verdicts

// Whether the label's bound, if it has one, is true of the input.
pub fn is_within_bound(reading: Reading, input: Int) -> Bool {
  qualifier = reading.qualifier else return true
  truth = Quantity.from_int(input)
  var is_below = truth.is_less_than(reading.quantity)
  var is_above = reading.quantity.is_less_than(truth)

  // The quantity is already negated, and the smallest Int can't be, so the order is turned around.
  if reading.is_negated() { swap(edit is_below, edit is_above) }
  match qualifier.means {
    :at_least => not is_below
    :more_than => is_above
    :at_most => not is_above
    :less_than => is_below
    :about => true
  }
}

// Whether the label counts as just under its quantity (-1), just over it (1) or neither.
pub fn nudge(reading: Reading) -> Int {
  claim result == verdicts.nudge(reading)

  inside = match reading.qualifier?.means {
    some(:less_than) => -1
    some(:more_than) => 1
    else => 0
  }

  if reading.is_negated() { -inside } else { inside }
}
