// Rounding to significant digits, where the size of a step depends on the input.

import big { Integer, Nat, power }
import ./accuracy { Rounding }
import ./quantity { Quantity, shifted }

pub type SignificantDigits = Int where 1 <= it <= 20

// An input of 1 is over 10^-19 of any unit, so no twentieth digit is further than this after the
// point. Amounts here are multiplied by 10^finest_place, which makes every step a whole number.
const finest_place = 38

// Whether the amount shown comes of rounding the input's number of units to that many digits.
pub fn rounds_to_significant(
  rounding: Rounding,
  count: SignificantDigits,
  shown: Quantity,
  unit_size: Int,
  input: Int,
) -> Bool {
  claim if unit_size >= 1 {
    result == is_significant_rounding(rounding, count, shown, unit_size, input)
  }

  if input == 0 { return shown.digits.is_zero() }
  amount = shifted(Integer.from_int(input), finest_place)
  unit = Integer.from_int(unit_size)
  zeros = digit_count(divide(amount, unit).quotient) - count

  // These three are also multiplied by 10^shown.places, as shown.digits is.
  label = shifted(shown.digits, finest_place)
  truth = shifted(amount, shown.places)
  step = shifted(shifted(unit, zeros), shown.places)
  rounding.allows(label, truth, step) and divide(label, step).remainder.is_zero()
}

fn divide(amount: Integer, size: Integer) -> big.NatDivision {
  amount.magnitude.div_rem(size.magnitude) else panic("a unit's size is at least 1")
}

fn digit_count(number: Nat) -> Size { number.decimal().size }

// The same in a claim's unbounded arithmetic.

// The step is the unit times a power of ten, of which the input has just `count` whole digits.
pub spec fn is_significant_rounding(
  rounding: Rounding,
  count: Int,
  shown: Quantity,
  unit_size: Int,
  input: Int,
) -> Bool {
  opaque
  if input == 0 { return shown.digits.value() == 0 }
  amount = input * power(10, finest_place)
  label = shown.digits.value() * power(10, finest_place)
  scale = power(10, shown.places)
  any zeros: Int {
    step = unit_size * power(10, zeros)
    zeros >= 0
      and has_digits(amount, step, count)
      and label.abs() % (step * scale) == 0
      and rounding.keeps(label, amount * scale, step * scale)
  }
}

spec fn has_digits(amount: Int, step: Int, count: Int) -> Bool {
  step * power(10, count - 1) <= amount.abs() < step * power(10, count)
}
