// Lemmas about carries.

part of carrying

import ../accuracy { more_may_reach }
import ../significance { a_reached_goal_is_close }

// The inputs that carry to a label run unbroken up to the one that it shows.
pub proof fn nearer_inputs_carry(
  scheme: Scheme,
  promise: Accuracy,
  rank: Int,
  shown: Quantity,
  far: Int,
  near: Int,
) {
  require 0 <= rank < scheme.units.size, is_carry(scheme, promise, rank, shown, far)
  require 0 < far <= near < scheme.units[rank].size or -scheme.units[rank].size < near <= far < 0
  claim is_carry(scheme, promise, rank, shown, near)

  if rank >= 1 and verdicts.late_from(scheme, rank - 1) is some(late) {
    more_may_reach(promise, late, far.abs(), near.abs(), scheme.units[rank - 1].size)
  }
}

// A carry is on its input's side of zero. Unless the unit before has a limit, it lies between the
// input and its rounding, so it's as close as significant digits promise.
pub proof fn a_carry_never_misleads(
  scheme: Scheme,
  promise: Accuracy,
  rank: Int,
  shown: Quantity,
  input: Int,
) {
  spec digits = shown.digits.value()
  spec truth = input * power(10, shown.places)

  claim if is_carry(scheme, promise, rank, shown, input) {
    ((digits > 0 and input > 0) or (digits < 0 and input < 0))
      and if promise.significant_digits is some(count)
          and scheme.units.get(rank - 1)?.limit is none {
            (digits - truth).abs() * power(10, count - 1) < truth.abs()
          }
  }

  if is_carry(scheme, promise, rank, shown, input)
      and promise.rounding is some(rounding)
      and promise.significant_digits is some(count)
      and scheme.units[rank - 1].limit is none {
    size = scheme.units[rank].size
    scale = power(10, shown.places)
    a_reached_goal_is_close(rounding, count, size, input.abs(), scheme.units[rank - 1].size)
    prove (digits - truth).abs() == (size - input.abs()) * scale
  }
}
