// Exact amounts. A label can show more than an Int holds, or more digits than a float does, so
// these are decimals of any size.

import big { Integer, power }

// The amount digits / 10^places, counted in whatever the formatter's input counts.
pub type Quantity { internal digits: Integer, internal places: Size = 0 }

pub fn Quantity.new(take digits: Integer, places: Size) -> Quantity { Quantity { digits, places } }
pub fn Quantity.from_int(amount: Int) -> Quantity { Quantity { digits: Integer.from_int(amount) } }

// Quantities are compared by amount, so 1.5 equals 1.50.
pub Quantity is Equal {
  fn equals(self, other: Self) -> Bool { not @is_less_than(other) and not other.is_less_than(self) }
}

pub fn Quantity.is_less_than(self, other: Quantity) -> Bool {
  claim result == is_less(self, other)

  shifted(@digits, other.places).compare(shifted(other.digits, @places)) < 0
}

// The order of two fractions, by cross-multiplying.
pub spec fn is_less(a: Quantity, b: Quantity) -> Bool {
  a.digits.value() * power(10, b.places) < b.digits.value() * power(10, a.places)
}

pub proof fn equal_amounts_are_equal(a: Quantity, b: Quantity) {
  claim (a == b) == not (is_less(a, b) or is_less(b, a))
}

// Returns number * 10^places.
pub fn shifted(number: Integer, places: Size) -> Integer {
  claim result.value() == number.value() * power(10, places)

  number.mul(Integer.from_int(10).pow(places))
}

pub Quantity is Shown {
  fn text(self) -> Text {
    sign = if @digits.negative { "-" } else { "" }
    digits = @digits.magnitude.decimal().pad_start(@places + 1, '0')
    point = digits.size - @places
    decimals = digits[point..]
    last =
      decimals.bytes.find_last_where(digit => digit != '0') else return "{sign}{digits[..point]}"

    "{sign}{digits[..point]}.{decimals[..last + 1]}"
  }
}
