// Labels such as "1 hour", for a smaller input that would round to "60 minutes".

import labelcheck { Accuracy, Direction, Options, Positive, Qualifier, Scheme, Unit, check }
import ./directions { faults, faults_of }
import ./significance { is_right, only_misleads, promising }

fn two_digit_times() -> Scheme { promising(Scheme.durations(), 2) }

test "a rounding that reaches the next unit may carry into it" {
  expect is_right(two_digit_times(), each("1 hour", "1.0 hours"), each(3570, 3575, 3581))
  expect only_misleads(two_digit_times(), each("1 hour", "1.0 hours"), 3569)
  expect is_right(two_digit_times(), "1.0 days", 84_600)
  expect only_misleads(two_digit_times(), "1.0 days", 84_599)
}

test "the zeros of a carry must be borne out" {
  expect only_misleads(two_digit_times(), "1.00 hours", 3581)
}

test "a carry is on its input's side of zero" {
  expect is_right(two_digit_times(), "-1.0 hours", -3570)
  expect only_misleads(two_digit_times(), "-1.0 hours", 3570)
  expect only_misleads(two_digit_times(), "1 hour", each(-3570, 0))
}

test "limits on the error apply to a carry" {
  var scheme = two_digit_times()
  scheme.accuracy.max_error = 20
  expect faults_of(scheme, "1.0 hours", 3570) == [:inaccurate(3570)]
}

test "a carry is rounded in the way that's promised" {
  expect only_misleads(promising(Scheme.durations(), 2, :toward_zero), "1.0 hours", 3599)

  four_digits = promising(Scheme.binary_bytes(), 4)
  expect is_right(four_digits, "1.000 MiB", 1_048_064)
  expect only_misleads(four_digits, "1.000 MiB", 1_048_063)

  upward = promising(Scheme.binary_bytes(), 3, :away_from_zero)
  expect is_right(upward, "1.00 KiB", 1021)
  expect only_misleads(upward, "1.00 KiB", 1020)
}

test "it's the label's own accuracy that rounds, and not that of the unit before" {
  var scheme = two_digit_times()
  scheme.units[1].accuracy = Accuracy { rounding: :toward_zero }
  expect is_right(scheme, "1 hour", 3570)

  scheme.units[1].accuracy = Accuracy { rounding: :away_from_zero }
  expect only_misleads(scheme, "1 hour", 3569)
}

fn calendar(limit: Positive?) -> Scheme {
  Scheme {
    units: [
      Unit.noun("day", "days", 1),
      Unit { ..Unit.noun("month", "months", 30), limit },
      Unit.noun("year", "years", 365),
    ],
    accuracy: Accuracy { rounding: :toward_zero },
  }
}

test "1 year cures 12 months" {
  expect is_right(calendar(12), "1 year", each(360, 364, 729))
  expect only_misleads(calendar(12), "1 year", each(359, 730))
  expect only_misleads(calendar(12), each("11 months", "1.0 years"), 360)
  expect faults_of(calendar(12), "12 months", 360) == [:late_rollover("months")]
}

test "nothing carries that wouldn't be late" {
  expect only_misleads(calendar(each(none, 13)), "1 year", 360)

  var scheme = two_digit_times()
  scheme.units[1].limit = 120
  expect only_misleads(scheme, "1 hour", 3570)
}

test "the unit before is counted to the trimmed decimals, and zeros only to those shown" {
  var scheme = calendar(12)
  scheme.accuracy = Accuracy { decimals: 2 }
  expect is_right(scheme, each("1 year", "1.0 years"), 360)
  expect only_misleads(scheme, "1 year", 359)
  expect only_misleads(scheme, "1.00 years", 360)
}

test "only a label of one number carries, with or without a direction or about" {
  var scheme = calendar(12)
  scheme.directions = [Direction { after: " ago", side: :negative }]
  scheme.qualifiers = [Qualifier { before: "about ", means: :about }]
  expect is_right(scheme, each("1 year ago", "about 1 year ago"), -360)
  expect only_misleads(scheme, "1 year 0 months", 360)
}

test "a run may hold both carries and roundings" {
  expect faults(check(calendar(12), _ => "1 year", Options { from: 360, to: 729 })) == []
  expect faults(check(calendar(12), _ => "1 year", Options { from: 360, to: 730 }))
    == [:misleading_precision(730)]
}
