// Facts about how many digits a number has. None of this runs.

import big { power }

pub proof fn has_more_digits(number: Int, digits: Int) {
  require number >= 0, digits >= 1
  decreases digits
  claim (digits < decimal(number).size) == (power(10, digits) <= number)

  if digits > 1 { has_more_digits(number / 10, digits - 1) }
}

pub proof fn counts_digits(amount: Int, step: Int, count: Int) {
  require amount >= 0, step >= 1, count >= 1
  claim (decimal(amount / step).size <= count) == (amount < step * power(10, count))

  has_more_digits(amount / step, count)
}
