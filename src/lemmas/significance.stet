// Lemmas about rounding to significant digits.

part of significance

import big { exponents_add }
import ../arithmetic { counts_digits }
import ../rounding { more_may_reach_in_steps }

// The finest step is fine enough for any input but 0.
proof fn has_enough_digits(input: Int, unit_size: Int, scale: Int, count: Int) {
  require input != 0, 1 <= unit_size <= Int.max_value(), scale >= 1, 1 <= count <= 20

  spec truth = input * scale * power(10, finest_place)

  claim truth.abs() >= unit_size * scale * power(10, count - 1)
  claim decimal(truth.abs() / (unit_size * scale)).size >= count

  prove unit_size * power(10, count - 1) <= power(10, finest_place)
  if count > 1 { counts_digits(truth.abs(), unit_size * scale, count - 1) }
}

// Counting the digits finds the same step as growing it does.
proof fn drops_spare_digits(
  rounding: Rounding,
  count: Int,
  label: Int,
  truth: Int,
  finest: Int,
  spare: Int,
) {
  require count >= 1, finest >= 1, spare >= 0, decimal(truth.abs() / finest).size == count + spare
  decreases spare

  spec step = finest * power(10, spare)

  claim rounds_to(rounding, count, label, truth, finest)
    == (label.abs() % step == 0 and rounding.keeps(label, truth, step))

  counts_digits(truth.abs(), finest, count)
  if spare > 0 {
    prove truth.abs() / (finest * 10) == truth.abs() / finest / 10
    drops_spare_digits(rounding, count, label, truth, finest * 10, spare - 1)
  }
}

// The inputs that round to a label form one unbroken range, though their steps may differ.
pub proof fn significance_has_no_gap(
  rounding: Rounding,
  count: Int,
  shown: Quantity,
  unit_size: Int,
  first: Int,
  input: Int,
  last: Int,
) {
  require unit_size >= 1, count >= 1, first <= input <= last
  claim if is_significant_rounding(rounding, count, shown, unit_size, first)
      and is_significant_rounding(rounding, count, shown, unit_size, last) {
    is_significant_rounding(rounding, count, shown, unit_size, input)
  }

  scale = power(10, shown.places)
  fine = power(10, finest_place)
  rounds_between(
    rounding,
    count,
    shown.digits.value() * fine,
    first * scale * fine,
    input * scale * fine,
    last * scale * fine,
    unit_size * scale,
  )
}

proof fn rounds_between(
  rounding: Rounding,
  count: Int,
  label: Int,
  low: Int,
  truth: Int,
  high: Int,
  step: Int,
) {
  require count >= 1, step >= 1, low <= truth <= high
  decreases max(truth.abs() + 1 - step, 0)
  claim if rounds_to(rounding, count, label, low, step)
      and rounds_to(rounding, count, label, high, step) {
    rounds_to(rounding, count, label, truth, step)
  }

  edge = step * power(10, count)
  stays_on_its_side(rounding, count, label, low, step)
  if truth.abs() >= edge {
    // An end that has a finer step rounds to the edge, which can stand in for it.
    from = if low.abs() < edge { label } else { low }
    to = if high.abs() < edge { label } else { high }
    if from <= truth <= to {
      rounds_between(rounding, count, label, from, truth, to, step * 10)
    }
  }
}

// Rounding never takes the truth across zero, or across the edge where its step grows.
proof fn stays_on_its_side(rounding: Rounding, count: Int, label: Int, truth: Int, step: Int) {
  require count >= 1, step >= 1
  decreases max(truth.abs() + 1 - step, 0)

  spec edge = step * power(10, count)

  claim if rounds_to(rounding, count, label, truth, step) {
    (if truth >= edge { label >= edge })
      and (if truth <= -edge { label <= -edge })
      and if truth.abs() < edge { label.abs() <= edge }
  }

  if truth.abs() >= edge { stays_on_its_side(rounding, count, label, truth, step * 10) }
}

pub proof fn more_may_reach_significant(
  rounding: Rounding,
  count: Int,
  goal: Int,
  low: Int,
  high: Int,
  unit_size: Int,
) {
  require count >= 1, unit_size >= 1, 0 <= low <= high
  claim if may_reach_significant(rounding, count, goal, low, unit_size) {
    may_reach_significant(rounding, count, goal, high, unit_size)
  }

  fine = power(10, finest_place)
  more_may_reach_scaled(rounding, count, goal * fine, low * fine, high * fine, unit_size)
}

proof fn more_may_reach_scaled(
  rounding: Rounding,
  count: Int,
  goal: Int,
  low: Int,
  high: Int,
  step: Int,
) {
  require count >= 1, step >= 1, 0 <= low <= high
  decreases max(high + 1 - step, 0)
  claim if may_reach_scaled(rounding, count, goal, low, step) {
    may_reach_scaled(rounding, count, goal, high, step)
  }

  edge = step * power(10, count)
  if high < edge {
    more_may_reach_in_steps(rounding, goal, low, high, step)
  } else if low >= edge {
    more_may_reach_scaled(rounding, count, goal, low, high, step * 10)
  } else {
    // The edge rounds to itself, and nothing under it rounds further.
    more_may_reach_in_steps(rounding, goal, low, edge, step)
    a_power_is_exact(rounding, count, edge, step * 10, count - 1)
    more_may_reach_scaled(rounding, count, goal, edge, high, step * 10)
  }
}

pub proof fn one_is_significant(
  rounding: Rounding,
  count: Int,
  shown: Quantity,
  unit_size: Int,
  input: Int,
) {
  require count >= 1, unit_size >= 1, input.abs() == unit_size
  require shown.digits.value() == input * power(10, shown.places)
  claim is_significant_rounding(rounding, count, shown, unit_size, input)

  scale = power(10, shown.places)
  a_power_is_exact(
    rounding,
    count,
    input * scale * power(10, finest_place),
    unit_size * scale,
    finest_place,
  )
}

// A power of ten has one significant digit, so it rounds to itself.
proof fn a_power_is_exact(rounding: Rounding, count: Int, truth: Int, step: Int, zeros: Int) {
  require count >= 1, step >= 1, zeros >= 0, truth.abs() == step * power(10, zeros)
  decreases zeros
  claim rounds_to(rounding, count, truth, truth, step)

  if zeros > 0 {
    a_power_is_exact(rounding, count, truth, step * 10, zeros - 1)
  }
}

// These are about the harm, in terms of the amount that a person would take from the label.

// A label that passes is zero only for 0. Otherwise it's on its input's side of zero, and is off by
// less than one part in 10^(count - 1).
pub proof fn a_rounding_never_misleads(
  rounding: Rounding,
  count: Int,
  shown: Quantity,
  unit_size: Int,
  input: Int,
) {
  require 1 <= count <= 20, 1 <= unit_size <= Int.max_value()

  spec scale = power(10, shown.places)
  spec digits = shown.digits.value()

  claim if is_significant_rounding(rounding, count, shown, unit_size, input) {
    (digits < 0) == (input < 0)
      and (digits == 0) == (input == 0)
      and if input != 0 {
        (digits - input * scale).abs() * power(10, count - 1) < (input * scale).abs()
      }
  }

  fine = power(10, finest_place)
  if input != 0 {
    has_enough_digits(input, unit_size, scale, count)
    stays_close(rounding, count, digits * fine, input * scale * fine, unit_size * scale)
    mul_monotonic(1, power(10, count - 1), (digits - input * scale).abs())
  }
}

// The same goes for anything between an amount and its rounding.
pub proof fn a_reached_goal_is_close(
  rounding: Rounding,
  count: Int,
  goal: Int,
  amount: Int,
  unit_size: Int,
) {
  require 1 <= count <= 20, 1 <= unit_size <= Int.max_value(), 1 <= amount <= goal
  claim if may_reach_significant(rounding, count, goal, amount, unit_size) {
    (goal - amount) * power(10, count - 1) < amount
  }

  fine = power(10, finest_place)
  prove every label: Rounded {
    if label.amount >= goal * fine
        and rounds_to(rounding, count, label.amount, amount * fine, unit_size) {
      (goal - amount) * power(10, count - 1) < amount
    }
  } by {
    stays_close(rounding, count, label.amount, amount * fine, unit_size)
    mul_monotonic((goal - amount) * fine, label.amount - amount * fine, power(10, count - 1))
  }
}

proof fn stays_close(rounding: Rounding, count: Int, label: Int, truth: Int, step: Int) {
  require count >= 1, step >= 1, truth.abs() >= step * power(10, count - 1)
  decreases max(truth.abs() + 1 - step, 0)
  claim if rounds_to(rounding, count, label, truth, step) {
    (label - truth).abs() * power(10, count - 1) < truth.abs()
  }

  if truth.abs() >= step * power(10, count) {
    stays_close(rounding, count, label, truth, step * 10)
  }
}

// A label whose last digit isn't zero is no multiple of a step that's larger than that digit's.
pub proof fn no_step_passes_the_last_digit(
  rounding: Rounding,
  count: Int,
  digits: Int,
  truth: Int,
  unit_size: Int,
  zeros: Int,
) {
  require count >= 1, unit_size >= 1, zeros >= 0, digits.abs() % (unit_size * 10) != 0

  spec fine = power(10, finest_place)
  spec step = unit_size * power(10, zeros)

  decreases max((truth * power(10, finest_place)).abs() + 1 - unit_size * power(10, zeros), 0)

  claim if rounds_to(rounding, count, digits * fine, truth * fine, step) {
    rounding.keeps(digits, truth, unit_size)
  }

  if (truth * fine).abs() >= step * power(10, count) {
    no_step_passes_the_last_digit(rounding, count, digits, truth, unit_size, zeros + 1)
  } else if zeros <= finest_place {
    exponents_add(10, zeros, finest_place - zeros)
    prove step <= unit_size * fine
  } else if (digits * fine).abs() % step == 0 {
    extra = power(10, zeros - finest_place - 1)
    exponents_add(10, finest_place + 1, zeros - finest_place - 1)
    steps = (digits * fine).abs() / step
    prove step == unit_size * 10 * extra * fine
    prove digits.abs() * fine == steps * step
    prove digits.abs() == steps * extra * (unit_size * 10)
    index_splits(steps * extra, 0, unit_size * 10)
  }
}
