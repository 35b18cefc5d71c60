// A rounding that would be a late rollover may be shown as 1 of the next unit, so "1 hour" can
// stand for an input that rounds to 60 minutes.

import big { Integer, power }
import ./accuracy { Accuracy }
import ./quantity { Quantity }
import ./schemes { Scheme }
import ./verdicts
import ./wording { late_from }

part lemmas/carrying

// Whether a label of one number, in the unit with that rank, is a carry from the unit before.
pub fn carries(scheme: Scheme, promise: Accuracy, rank: Size, shown: Quantity, input: Int) -> Bool {
  claim result == is_carry(scheme, promise, rank, shown, input)

  size = scheme.units[rank].size
  if rank == 0 or input == 0 or not -size < input < size { return false }
  if shown != Quantity.from_int(input.sign() * size) { return false }

  // Any zeros are judged at the last one shown, whatever digits are promised.
  rounding = promise.rounding else return false
  if shown.places > 0 and not rounding.allows_last_digit(shown, size, input) { return false }

  late = late_from(scheme, rank - 1) else panic("there's a unit after that one")
  promise.rounds_as_far_as(Integer.from_i128(late), input.abs(), scheme.units[rank - 1].size)
}

// The label is exactly 1 of its unit, and the input is on its side of zero but nearer. The input
// bears out any zeros, and may round to a number of the unit before that's late.
pub spec fn is_carry(
  scheme: Scheme,
  promise: Accuracy,
  rank: Int,
  shown: Quantity,
  input: Int,
) -> Bool {
  opaque
  rounding = promise.rounding else return false
  unit = scheme.units.get(rank) else return false
  before = scheme.units.get(rank - 1) else return false
  late = verdicts.late_from(scheme, rank - 1) else return false
  label = shown.digits.value()
  scale = power(10, shown.places)
  ((label == unit.size * scale and 0 < input < unit.size)
      or (label == -unit.size * scale and -unit.size < input < 0))
    and (if shown.places > 0 { rounding.keeps(label, input * scale, unit.size) })
    and promise.may_reach(late, input.abs(), before.size)
}
