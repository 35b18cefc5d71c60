// Rounding to significant digits, where the size of a step depends on the input.

import big { Integer, NatDivision, power }
import ./quantity { Quantity, shifted }
import ./rounding { Rounded, Rounding }
import ./units { Positive }

part lemmas/significance

pub type SignificantDigits = Int where 1 <= it <= 20

// An input of 1 is over 10^-19 of any unit, so no twentieth digit is further than this after the
// point. Amounts here are multiplied by 10^finest_place, which makes every step a whole number.
const finest_place = 38

// Whether the amount shown comes of rounding the input's number of units to that many digits.
pub fn rounds_to_significant(
  rounding: Rounding,
  count: SignificantDigits,
  shown: Quantity,
  unit_size: Positive,
  input: Int,
) -> Bool {
  claim result == is_significant_rounding(rounding, count, shown, unit_size, input)
  claim never panics except ["deep recursion"]

  if input == 0 { return shown.digits.is_zero() }

  // These are also multiplied by 10^shown.places, as shown.digits is.
  label = shifted(shown.digits, finest_place)
  truth = shifted(shifted(Integer.from_int(input), shown.places), finest_place)
  finest = shifted(Integer.from_int(unit_size), shown.places)

  proof has_enough_digits(input, unit_size, power(10, shown.places), count)
  spare = spare_digits(count, truth, finest)
  proof drops_spare_digits(rounding, count, label.value(), truth.value(), finest.value(), spare)
  step = shifted(finest, spare)
  rounding.allows(label, truth, step) and divide(label, step).remainder.is_zero()
}

// Whether rounding the amount's number of units to that many digits may give the goal or more.
pub fn rounds_as_far_as_significant(
  rounding: Rounding,
  count: SignificantDigits,
  goal: Integer,
  amount: Positive,
  unit_size: Positive,
) -> Bool {
  claim result == may_reach_significant(rounding, count, goal.value(), amount, unit_size)

  truth = shifted(Integer.from_int(amount), finest_place)
  finest = Integer.from_int(unit_size)
  proof has_enough_digits(amount, unit_size, 1, count)
  spare = spare_digits(count, truth, finest)
  spec step = unit_size * power(10, spare)
  prove every label: Rounded {
    rounds_to(rounding, count, label.amount, truth.value(), unit_size)
      == (label.amount.abs() % step == 0 and rounding.keeps(label.amount, truth.value(), step))
  } by {
    drops_spare_digits(rounding, count, label.amount, truth.value(), unit_size, spare)
  }

  rounding.rounds_as_far_as(shifted(goal, finest_place), truth, shifted(finest, spare))
}

// How many more than `count` digits the truth has, in the finest steps.
fn spare_digits(count: SignificantDigits, truth: Integer, finest: Integer) -> Int {
  divide(truth, finest).quotient.decimal().size - count
}

fn divide(amount: Integer, step: Integer) -> NatDivision {
  amount.magnitude.div_rem(step.magnitude) else panic("a unit's size is at least 1")
}

// The same in a claim's unbounded arithmetic.

pub spec fn is_significant_rounding(
  rounding: Rounding,
  count: Int,
  shown: Quantity,
  unit_size: Int,
  input: Int,
) -> Bool {
  opaque
  scale = power(10, shown.places)
  label = shown.digits.value() * power(10, finest_place)
  truth = input * scale * power(10, finest_place)
  rounds_to(rounding, count, label, truth, unit_size * scale)
}

pub spec fn may_reach_significant(
  rounding: Rounding,
  count: Int,
  goal: Int,
  amount: Int,
  unit_size: Int,
) -> Bool {
  fine = power(10, finest_place)
  may_reach_scaled(rounding, count, goal * fine, amount * fine, unit_size)
}

spec fn may_reach_scaled(rounding: Rounding, count: Int, goal: Int, truth: Int, step: Int) -> Bool {
  any label: Rounded {
    label.amount >= goal and rounds_to(rounding, count, label.amount, truth, step)
  }
}

// The step grows tenfold until the truth has no more than `count` whole digits of it. The label is
// then a whole number of steps, and the truth rounds to it.
spec fn rounds_to(rounding: Rounding, count: Int, label: Int, truth: Int, step: Int) -> Bool {
  decreases max(truth.abs() + 1 - step, 0)

  if step < 1 { return false }
  if truth.abs() < step * power(10, count) {
    label.abs() % step == 0 and rounding.keeps(label, truth, step)
  } else {
    rounds_to(rounding, count, label, truth, step * 10)
  }
}
