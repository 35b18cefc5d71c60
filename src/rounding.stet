// The ways of rounding, once it's known which digit to round at.

import big { Integer }
import ./quantity { Quantity, shifted }
import ./units { Positive }

part lemmas/rounding

// How an input is rounded to the last digit that its label shows, or to its significant digits.
pub type Rounding =
  | nearest  // A tie may go either way.
  | toward_zero
  | away_from_zero
  | either_way

// Whether the truth may round to the label, if the labels beside it are a step away.
internal fn Rounding.allows(self, label: Integer, truth: Integer, step: Integer) -> Bool {
  claim result == @keeps(label.value(), truth.value(), step.value())

  error = label.sub(truth).abs()
  is_within_step = error.compare(step) < 0
  growth = label.abs().compare(truth.abs())
  match self {
    :nearest => error.mul_int(2).compare(step) <= 0
    :toward_zero => is_within_step and growth <= 0
    :away_from_zero => is_within_step and growth >= 0
    :either_way => is_within_step
  }
}

// Whether the input may round to the label at its last digit, once the label is padded with zeros
// to that many decimals. The unit is the label's last.
internal fn Rounding.allows_last_digit(
  self,
  shown: Quantity,
  unit_size: Positive,
  input: Int,
  decimals: u8 = 0,
) -> Bool {
  // These are scaled so that the last digit stands for one whole unit.
  padding = max(Int(decimals) - shown.places, 0)
  label = shifted(shown.digits, padding)
  truth = shifted(shifted(Integer.from_int(input), shown.places), padding)
  @allows(label, truth, Integer.from_int(unit_size))
}

// Whether the truth may round to a whole number of steps that comes to at least the goal.
internal fn Rounding.rounds_as_far_as(self, goal: Integer, truth: Integer, step: Integer) -> Bool {
  claim if step.value() >= 1 and truth.value() >= 0 {
    result == @may_reach(goal.value(), truth.value(), step.value())
  }

  division = truth.div_rem_floor(step) else panic("a step is at least 1")
  below = truth.sub(division.remainder)
  proof tries_both_neighbors(self, goal.value(), truth.value(), step.value())
  [below, below.add(step)].any(label => label.compare(goal) >= 0 and @allows(label, truth, step))
}

// The same in a claim's unbounded arithmetic.

internal spec fn Rounding.keeps(self, label: Int, truth: Int, step: Int) -> Bool {
  excess = label - truth
  match self {
    :nearest => -step <= 2 * excess <= step
    :toward_zero => -step < excess < step and label.abs() <= truth.abs()
    :away_from_zero => -step < excess < step and label.abs() >= truth.abs()
    :either_way => -step < excess < step
  }
}

// An `any` of Ints would only cover 64 bits.
pub spec data Rounded { amount: Int }

internal spec fn Rounding.may_reach(self, goal: Int, truth: Int, step: Int) -> Bool {
  step >= 1 and any label: Rounded {
    label.amount >= goal and label.amount.abs() % step == 0 and @keeps(label.amount, truth, step)
  }
}
