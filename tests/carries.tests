// Labels such as "1 hour", for a smaller input that would round to "60 minutes".

import labelcheck {
  Accuracy, Direction, Options, Positive, Qualifier, Rounding, Scheme, SignificantDigits, Unit,
  check,
}
import ./division { Decimals, decimal_roundings, roundings }
import ./helpers { faults, faults_of, is_right, only_misleads, promising }

fn two_digit_times() -> Scheme { promising(Scheme.durations(), 2) }

test "a rounding that reaches the next unit may carry into it" {
  expect is_right(two_digit_times(), each("1 hour", "1.0 hours"), each(3570, 3575, 3581))
  expect only_misleads(two_digit_times(), each("1 hour", "1.0 hours"), 3569)
  expect is_right(two_digit_times(), "1.0 days", 84_600)
  expect only_misleads(two_digit_times(), "1.0 days", 84_599)
}

test "the zeros of a carry must be borne out" {
  expect only_misleads(two_digit_times(), "1.00 hours", 3581)
}

test "a carry is on its input's side of zero" {
  expect is_right(two_digit_times(), "-1.0 hours", -3570)
  expect only_misleads(two_digit_times(), "-1.0 hours", 3570)
  expect only_misleads(two_digit_times(), "1 hour", each(-3570, 0))
}

test "limits on the error apply to a carry" {
  var scheme = two_digit_times()
  scheme.accuracy.max_error = 20
  expect faults_of(scheme, "1.0 hours", 3570) == [:inaccurate(3570)]
}

test "a carry is rounded in the way that's promised" {
  expect only_misleads(promising(Scheme.durations(), 2, :toward_zero), "1.0 hours", 3599)

  four_digits = promising(Scheme.binary_bytes(), 4)
  expect is_right(four_digits, "1.000 MiB", 1_048_064)
  expect only_misleads(four_digits, "1.000 MiB", 1_048_063)

  upward = promising(Scheme.binary_bytes(), 3, :away_from_zero)
  expect is_right(upward, "1.00 KiB", 1021)
  expect only_misleads(upward, "1.00 KiB", 1020)
}

test "either way, a label may carry if rounding up would be late" {
  scheme = promising(Scheme.durations(), 2, :either_way)
  expect is_right(scheme, each("1 hour", "59 minutes"), 3541)
  expect is_right(scheme, "59 minutes", 3540)
  expect only_misleads(scheme, "1 hour", 3540)
}

test "it's the label's own accuracy that rounds, and not that of the unit before" {
  var scheme = two_digit_times()
  scheme.units[1].accuracy = Accuracy { rounding: :toward_zero }
  expect is_right(scheme, "1 hour", 3570)

  scheme.units[1].accuracy = Accuracy { rounding: :away_from_zero }
  expect only_misleads(scheme, "1 hour", 3569)
}

fn calendar(limit: Positive?) -> Scheme {
  Scheme {
    units: [
      Unit.noun("day", "days", 1),
      Unit { ..Unit.noun("month", "months", 30), limit },
      Unit.noun("year", "years", 365),
    ],
    accuracy: Accuracy { rounding: :toward_zero },
  }
}

test "1 year cures 12 months" {
  expect is_right(calendar(12), "1 year", each(360, 364, 729))
  expect only_misleads(calendar(12), "1 year", each(359, 730))
  expect only_misleads(calendar(12), each("11 months", "1.0 years"), 360)
  expect faults_of(calendar(12), "12 months", 360) == [:late_rollover("months")]
}

test "a limit can take a carry further off than its digits would allow" {
  var scheme = two_digit_times()
  scheme.units[1].limit = 45
  expect is_right(scheme, "1 hour", 2670)
  expect only_misleads(scheme, "1 hour", 2669)
}

test "nothing carries that wouldn't be late" {
  expect only_misleads(calendar(each(none, 13)), "1 year", 360)

  var scheme = two_digit_times()
  scheme.units[1].limit = 120
  expect only_misleads(scheme, "1 hour", 3570)
}

test "the unit before is counted to the trimmed decimals, and zeros only to those shown" {
  var scheme = calendar(12)
  scheme.accuracy = Accuracy { decimals: 2 }
  expect is_right(scheme, each("1 year", "1.0 years"), 360)
  expect only_misleads(scheme, "1 year", 359)
  expect only_misleads(scheme, "1.00 years", 360)
}

test "only a label of one number carries, with or without a direction or about" {
  var scheme = calendar(12)
  scheme.directions = [Direction { after: " ago", side: :negative }]
  scheme.qualifiers = [Qualifier { before: "about ", means: :about }]
  expect is_right(scheme, each("1 year ago", "about 1 year ago"), -360)
  expect only_misleads(scheme, "1 year 0 months", 360)
}

test "a run may hold both carries and roundings" {
  expect faults(check(calendar(12), _ => "1 year", Options { from: 360, to: 729 })) == []
  expect faults(check(calendar(12), _ => "1 year", Options { from: 360, to: 730 }))
    == [:misleading_precision(730)]
}

type Precision = significant(SignificantDigits) | trimmed(Decimals)

fn Precision.accuracy(self, rounding: Rounding) -> Accuracy {
  match self {
    :significant(count) => Accuracy { rounding, significant_digits: count }
    :trimmed(decimals) => Accuracy { rounding, decimals: u8(decimals) }
  }
}

// The numbers that long division gives for the input in a unit of this size.
fn Precision.numbers(self, input: Int, size: Int, way: Rounding) -> List<Text> {
  answers = match self {
    :significant(count) => roundings(input, size, count, way)
    :trimmed(decimals) => decimal_roundings(input, size, decimals, way)
  }

  answers.map(answer => answer.trimmed().label())
}

// An input falls short of where its unit ends by this share, which is parts / 10^zeros.
data Shortfall { parts: Int, zeros: Int } where 0 <= parts <= 100 and 2 <= zeros <= 20

test "every input has a label that passes, and 1 of the next unit passes only if it's right" (
  sizes: [Positive; 2],
  limit: Positive?,
  precision: Precision,
  way: Rounding,
  shortfall: Shortfall,
) {
  (small, large) = (min(sizes[0], sizes[1]), max(sizes[0], sizes[1]))
  if small == large { return }
  scheme = Scheme {
    units: [Unit { ..Unit.symbol("a", small), limit }, Unit.symbol("b", large)],
    accuracy: precision.accuracy(way),
  }

  end = min(i128(limit else large) * small, i128(large - 1))
  share = end * shortfall.parts / 100 / 10.pow(shortfall.zeros - 2)
  (sign, one) = each((1, "1"), (-1, "-1"))
  input = sign * Int(end - share)

  // A formatter may show any of these, or carry if that one is late.
  var may_carry = false
  for number in precision.numbers(input, small, way) {
    found = faults_of(scheme, "{number}a", input)
    if found == [:late_rollover("a")] { may_carry = true } else { expect found == [] }
  }

  passes = may_carry or precision.numbers(input, large, way).has(one)
  expect faults_of(scheme, "{one}b", input)
    == if passes { [] } else { [:misleading_precision(input)] }
}
