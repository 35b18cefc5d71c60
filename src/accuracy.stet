// What a formatter promises about how close a label is to its input, and whether a label keeps
// that.

import big { Integer, power }
import ./quantity { Quantity, shifted }
import ./rounding { Rounding }
import ./significance {
  SignificantDigits, is_significant_rounding, may_reach_significant, rounds_as_far_as_significant,
  rounds_to_significant,
}
import ./units { Numeral, Positive }

part lemmas/accuracy

// 5% is 5 parts per 100.
pub data Share { parts: Int, per: Int } where 0 <= parts <= per and per >= 1

pub type Distance = Int where it >= 0

// A label has to keep every promise that isn't none.
pub data Accuracy {
  rounding: Rounding? = :nearest,

  // For a formatter that trims zeros. With 2, "1.5 KB" is held to the rounding of "1.50 KB", and
  // "1.234 KB" is wrong. With 0, a label may have any number of decimals.
  decimals: u8 = 0,
  max_error: Distance? = none,
  max_relative_error: Share? = none,  // As a share of the input.

  // With 2, "120K" is right for 123,456 and "123K" is wrong. It's for labels of one number.
  significant_digits: SignificantDigits? = none,
}

// Whether any decimals beyond the trimmed ones are zeros. The number is the label's last.
pub fn Accuracy.allows_decimals(self, number: Numeral) -> Bool {
  claim result == @keeps_decimals(number)

  last = number.decimals.bytes.find_last_where(digit => digit != '0') else return true
  @rounding is none or @decimals == 0 or last < @decimals
}

// Whether the input rounds to the label at the digits that are promised, and at the last one that
// it shows. The unit is the label's last.
pub fn Accuracy.allows_digits(self, shown: Quantity, unit_size: Positive, input: Int) -> Bool {
  claim result == @keeps_rounding(shown, unit_size, input)

  rounding = @rounding else return true
  if @significant_digits is some(count) {
    if not rounds_to_significant(rounding, count, shown, unit_size, input) { return false }

    // The zero of "120K" only holds a place, but the input has to bear out that of "1.20M".
    if shown.places == 0 { return true }
  }

  rounding.allows_last_digit(shown, unit_size, input, @decimals)
}

// Whether the amount may round to the goal or beyond it, when it's counted in a unit of that size.
pub fn Accuracy.rounds_as_far_as(
  self,
  goal: Integer,
  amount: Positive,
  unit_size: Positive,
) -> Bool {
  claim result == @may_reach(goal.value(), amount, unit_size)

  rounding = @rounding else return false
  if @significant_digits is some(count) {
    return rounds_as_far_as_significant(rounding, count, goal, amount, unit_size)
  }

  truth = shifted(Integer.from_int(amount), @decimals)
  rounding.rounds_as_far_as(shifted(goal, @decimals), truth, Integer.from_int(unit_size))
}

// Whether the label is within max_error and max_relative_error of the input.
pub fn Accuracy.allows_error(self, shown: Quantity, input: Int) -> Bool {
  claim result == @keeps_limits(shown, input)

  error = scaled_error(shown, input)
  if @max_error is some(most) and error.compare(shifted(Integer.from_int(most), shown.places)) > 0 {
    return false
  }

  share = @max_relative_error else return true
  error.mul_int(share.per).compare(scaled_input(shown, input).abs().mul_int(share.parts)) <= 0
}

// These two are multiplied by 10^shown.places, as shown.digits is, so nothing is ever divided.
fn scaled_input(shown: Quantity, input: Int) -> Integer {
  shifted(Integer.from_int(input), shown.places)
}

fn scaled_error(shown: Quantity, input: Int) -> Integer {
  shown.digits.sub(scaled_input(shown, input)).abs()
}

// The promises in a claim's unbounded arithmetic, with each fraction multiplied out.

pub spec fn Accuracy.keeps_decimals(self, number: Numeral) -> Bool {
  if @rounding is not none and @decimals >= 1 {
    every at in Int(@decimals)..number.decimals.size { number.decimals.bytes[at] == '0' }
  }
}

pub spec fn Accuracy.keeps_rounding(self, shown: Quantity, unit_size: Int, input: Int) -> Bool {
  opaque
  rounding = @rounding else return true
  scale = power(10, Int(@decimals) - shown.places)
  label = shown.digits.value() * scale
  truth = input * power(10, shown.places) * scale
  keeps_last_digit = rounding.keeps(label, truth, unit_size)
  count = @significant_digits else return keeps_last_digit
  is_significant_rounding(rounding, count, shown, unit_size, input)
    and if shown.places > 0 { keeps_last_digit }
}

pub spec fn Accuracy.may_reach(self, goal: Int, amount: Int, unit_size: Int) -> Bool {
  opaque
  rounding = @rounding else return false
  if @significant_digits is some(count) {
    return may_reach_significant(rounding, count, goal, amount, unit_size)
  }

  scale = power(10, Int(@decimals))
  rounding.may_reach(goal * scale, amount * scale, unit_size)
}

pub spec fn Accuracy.keeps_limits(self, shown: Quantity, input: Int) -> Bool {
  scale = power(10, shown.places)
  error = (shown.digits.value() - input * scale).abs()
  (if @max_error is some(most) { error <= most * scale })
    and if @max_relative_error is some(share) {
      error * share.per <= (input * scale).abs() * share.parts
    }
}
