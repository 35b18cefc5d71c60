// Rounds to significant digits or to decimals by long division, as a person would, which shares
// nothing with the package's arithmetic.

import labelcheck { Accuracy, Positive, Rounding, Scheme, SignificantDigits, Unit }
import ./helpers { faults_of }

// The number digits * 10^exponent.
pub data Number { digits: i128, exponent: Int }

// Equal numbers are the same once their zeros are trimmed.
pub fn Number.trimmed(self) -> Number {
  if @digits == 0 { return Number { digits: 0, exponent: 0 } }
  var number = self
  while number.digits % 10 == 0 {
    number = Number { digits: number.digits / 10, exponent: number.exponent + 1 }
  }

  number
}

// What input / size may round to. There are two answers for a tie, or if either way will do.
pub fn roundings(input: Int, size: Int, count: SignificantDigits, way: Rounding) -> List<Number> {
  if input == 0 { return [Number { digits: 0, exponent: 0 }] }
  sign = input.sign()
  var rest = i128(input) * sign, divisor = i128(size), exponent = 0
  while rest >= divisor * 10 {
    divisor *= 10
    exponent += 1
  }

  var digits = rest / divisor
  rest %= divisor
  while digits == 0 or "{digits}".size < count {
    digits = digits * 10 + rest * 10 / divisor
    rest = rest * 10 % divisor
    exponent -= 1
  }

  settle(digits, exponent, rest, divisor, sign, way)
}

// With these, the digits of any Int still fit in an i128.
pub type Decimals = Int where 0 <= it <= 18

// The same, to that many decimals.
pub fn decimal_roundings(input: Int, size: Int, decimals: Decimals, way: Rounding) -> List<Number> {
  amount = i128(input) * input.sign() * 10.pow(decimals)
  settle(amount / size, -decimals, amount % size, size, input.sign(), way)
}

// Ends a division whose digits leave rest / divisor over.
fn settle(
  digits: i128,
  exponent: Int,
  rest: i128,
  divisor: i128,
  sign: Int,
  way: Rounding,
) -> List<Number> {
  (goes_down, goes_up) = match way {
    :nearest => (rest * 2 <= divisor, rest * 2 >= divisor)
    :toward_zero => (true, false)
    :away_from_zero => (rest == 0, rest > 0)
    :either_way => (true, rest > 0)
  }

  var answers = List<Number>()
  if goes_down { answers.push(Number { digits: digits * sign, exponent }) }
  if goes_up {
    answers.push(Number { digits: (digits + 1) * sign, exponent })
  }

  answers
}

pub fn Number.label(self) -> Text {
  sign = if @digits < 0 { "-" } else { "" }
  digits = "{max(@digits, -@digits)}"
  if @exponent >= 0 { return sign + digits + "0".repeat(@exponent) }
  padded = digits.pad_start(1 - @exponent, '0')
  point = padded.size + @exponent
  "{sign}{padded[..point]}.{padded[point..]}"
}

fn expect_just(answers: [Number], input: Int, size: Positive, accuracy: Accuracy) {
  scheme = Scheme { units: [Unit.symbol("", size)], accuracy }
  for answer in answers { expect faults_of(scheme, answer.label(), input) == [] }

  // Some of these are a whole step away, and the rest have a digit too many.
  for tenths in -11..=11 {
    near = Number { digits: answers[0].digits * 10 + tenths, exponent: answers[0].exponent - 1 }
    is_right = answers.any(answer => answer.trimmed() == near.trimmed())
    expect faults_of(scheme, near.trimmed().label(), input)
      == if is_right { [] } else { [:misleading_precision(input)] }
  }
}

test "of the numbers near a rounding, just those that long division gives pass" (
  input: Int,
  size: Positive,
  count: SignificantDigits,
  way: Rounding,
) {
  accuracy = Accuracy { rounding: way, significant_digits: count }
  expect_just(roundings(input, size, count, way), input, size, accuracy)
}

type Promised = Decimals where it >= 1

test "the same goes for a rounding to trimmed decimals" (
  input: Int,
  size: Positive,
  decimals: Promised,
  way: Rounding,
) {
  accuracy = Accuracy { rounding: way, decimals: u8(decimals) }
  expect_just(decimal_roundings(input, size, decimals, way), input, size, accuracy)
}
