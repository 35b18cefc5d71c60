// Judges whether a label's digits are right for its input. This is the place to start reading about
// rounding: accuracy.stet holds a label to one promise, with the help of significance.stet and
// rounding.stet, and carrying.stet makes the exception for a carry.

import ./accuracy { Accuracy }
import ./carrying { carries }
import ./quantity { Quantity }
import ./reading { Parts, Reading }
import ./schemes { Scheme }
import ./verdicts

// The accuracy that this label is held to.
pub fn promise_for(scheme: Scheme, reading: Reading, parts: Parts) -> Accuracy {
  claim result == verdicts.promise_for(scheme, reading, parts)

  if reading.qualifier is some(bound) and bound.is_bound() {
    Accuracy {
      rounding: none,
      max_error: bound.max_error,
      max_relative_error: bound.max_relative_error,
    }
  } else {
    promise = scheme.units[parts[0].rank].accuracy else scheme.accuracy
    if parts.size == 1 { promise } else { Accuracy { ..promise, significant_digits: none } }
  }
}

// Whether the label is the promised rounding of the input, or a carry.
pub fn is_true_rounding(
  scheme: Scheme,
  promise: Accuracy,
  parts: Parts,
  shown: Quantity,
  input: Int,
) -> Bool {
  claim result == verdicts.is_true_rounding(scheme, promise, parts, shown, input)

  last = parts[parts.size - 1]
  unit_size = scheme.units[last.rank].size
  (promise.allows_decimals(last.numeral) and promise.allows_digits(shown, unit_size, input))
    or (parts.size == 1 and carries(scheme, promise, last.rank, shown, input))
}
