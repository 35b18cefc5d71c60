// A rounding that would be a late rollover may be shown as 1 of the next unit, so "1 hour" can
// stand for an input that rounds to 60 minutes.

import big { Integer, power }
import ./accuracy { Accuracy, more_may_reach }
import ./quantity { Quantity }
import ./schemes { Scheme }
import ./significance { a_reached_goal_is_close }
import ./verdicts { late_from }
import ./wording { rollover_point }

// Whether a label of one number, in the unit with that rank, is a carry from the unit before.
pub fn carries(scheme: Scheme, promise: Accuracy, rank: Size, shown: Quantity, input: Int) -> Bool {
  claim result == is_carry(scheme, promise, rank, shown, input)

  size = scheme.units[rank].size
  if rank == 0 or input == 0 or not -size < input < size { return false }
  if shown != Quantity.from_int(input.sign() * size) { return false }

  // Any zeros are judged at the last one shown, whatever digits are promised.
  rounding = promise.rounding else return false
  if shown.places > 0 and not rounding.allows_last_digit(shown, size, input) { return false }

  late = rollover_point(scheme, rank - 1) else panic("there's a unit after that one")
  promise.rounds_as_far_as(Integer.from_i128(late), input.abs(), scheme.units[rank - 1].size)
}

// The label is exactly 1 of its unit, and the input is on its side of zero but nearer. The input
// bears out any zeros, and may round to a number of the unit before that's late.
pub spec fn is_carry(
  scheme: Scheme,
  promise: Accuracy,
  rank: Int,
  shown: Quantity,
  input: Int,
) -> Bool {
  opaque
  rounding = promise.rounding else return false
  unit = scheme.units.get(rank) else return false
  before = scheme.units.get(rank - 1) else return false
  late = late_from(scheme, rank - 1) else return false
  label = shown.digits.value()
  scale = power(10, shown.places)
  ((label == unit.size * scale and 0 < input < unit.size)
      or (label == -unit.size * scale and -unit.size < input < 0))
    and (if shown.places > 0 { rounding.keeps(label, input * scale, unit.size) })
    and promise.may_reach(late, input.abs(), before.size)
}

// The inputs that carry to a label run unbroken up to the one that it shows.
pub proof fn nearer_inputs_carry(
  scheme: Scheme,
  promise: Accuracy,
  rank: Int,
  shown: Quantity,
  far: Int,
  near: Int,
) {
  require 0 <= rank < scheme.units.size, is_carry(scheme, promise, rank, shown, far)
  require 0 < far <= near < scheme.units[rank].size or -scheme.units[rank].size < near <= far < 0
  claim is_carry(scheme, promise, rank, shown, near)

  if rank >= 1 and late_from(scheme, rank - 1) is some(late) {
    more_may_reach(promise, late, far.abs(), near.abs(), scheme.units[rank - 1].size)
  }
}

// A carry is on its input's side of zero. Unless the unit before has a limit, it lies between the
// input and its rounding, so it's as close as significant digits promise.
pub proof fn a_carry_never_misleads(
  scheme: Scheme,
  promise: Accuracy,
  rank: Int,
  shown: Quantity,
  input: Int,
) {
  spec digits = shown.digits.value()
  spec truth = input * power(10, shown.places)

  claim if is_carry(scheme, promise, rank, shown, input) {
    ((digits > 0 and input > 0) or (digits < 0 and input < 0))
      and if promise.significant_digits is some(count)
          and scheme.units.get(rank - 1)?.limit is none {
            (digits - truth).abs() * power(10, count - 1) < truth.abs()
          }
  }

  if is_carry(scheme, promise, rank, shown, input)
      and promise.rounding is some(rounding)
      and promise.significant_digits is some(count)
      and scheme.units[rank - 1].limit is none {
    size = scheme.units[rank].size
    scale = power(10, shown.places)
    a_reached_goal_is_close(rounding, count, size, input.abs(), scheme.units[rank - 1].size)
    prove (digits - truth).abs() == (size - input.abs()) * scale
  }
}
